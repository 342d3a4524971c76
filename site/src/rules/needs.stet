// What a visitor can want. Each need has a visa of the same name.

pub table Need | label: Str | wish: Str {
  party        | "Party"    | "something to celebrate"
  supper       | "Supper"   | "a square meal"
  doctor       | "Doctor"   | "medical attention"
  repairs      | "Repairs"  | "a machine mended"
  romance      | "Romance"  | "someone to love"
  family       | "Family"   | "a lost relative"
  work         | "Work"     | "a steady job"
  refuge       | "Refuge"   | "somewhere to hide"
}

// Needs come in pairs, and each is the next best thing to its twin.
pub fn Need.twin(self) -> Need {
  match self {
    :party => :supper
    :supper => :party
    :doctor => :repairs
    :repairs => :doctor
    :romance => :family
    :family => :romance
    :work => :refuge
    :refuge => :work
  }
}

claim every need: Need { need.twin() != need and need.twin().twin() == need }

pub table Fit | score: Int {
  unrelated   | 0
  close       | 1
  exact       | 2
}

// How well a scene or a visa that's about `subject` serves this need.
pub fn Need.fit(self, subject: Need) -> Fit {
  claim (result == :exact) == (subject == self)
  claim (result == :close) == (subject.twin() == self)

  if subject == self { :exact } else if subject == @twin() { :close } else { :unrelated }
}

expect Need.doctor.fit(:doctor).score > Need.doctor.fit(:repairs).score
expect Need.doctor.fit(:repairs).score > Need.doctor.fit(:party).score

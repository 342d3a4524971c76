// The player's way through a week. This is what's saved, since the edition gives all the rest.
import json { Json }
import ./calendar { CaseNumber, Day, day_of, visitors_per_day, weekday_visitors }
import ./needs { Need }
import ./shows { Show }
import ./week { Edition }
import ./worlds { World }

pub type Stage = memo | interview | stamped | postcards | review

// A home is stamped only where the passport is smudged.
pub data Ruling { asked: List<Show>, visa: Need, home: World? = none }

pub type Career {
  pub readonly edition: Edition,
  pub readonly stage: Stage,
  pub readonly number: CaseNumber,
  pub readonly asked: List<Show>,
  pub readonly rulings: List<Ruling>,
}
  // Each visitor gets exactly one visa: nobody is skipped, and nobody is stamped twice.
  claim @rulings.size == if @stage is :memo | :interview { @number } else { @number + 1 }
  claim @asked.size <= day_of(@number).questions
  claim if @stage is :postcards | :review { (@number + 1) % visitors_per_day == 0 }
  // Every Saturday visa is stamped with a home, and no other is.
  claim every number, ruling in @rulings { (ruling.home is none) == (number < weekday_visitors) }
  // No move changes the edition, or a visa that has been stamped.
  claim every method {
    @edition == old @edition
      and every number, ruling in old @rulings { @rulings.get(number) == ruling }
  }
  // No move takes back a question, which would let a visitor be asked more than the day allows.
  claim every method {
    if @number == old @number {
      every place, cue in old @asked { @asked.get(place) == cue }
    }
  }
  // No day ends without its postcards, though the review comes between Friday's and Saturday.
  claim every method {
    if day_of(@number) != day_of(old @number) {
      if @number < weekday_visitors { old @stage == :postcards } else { old @stage == :review }
    }
  }
  claim every method {
    if @stage == :review { old @stage is :postcards | :review }
  }
  // No move goes back to an earlier visitor, so Saturday can't be worked twice.
  claim every method { @number >= old @number }

pub Career is Json

pub fn Career.new(edition: Edition) -> Career {
  Career { edition, stage: :memo, number: 0, asked: [], rulings: [] }
}

pub fn Career.day(self) -> Day { day_of(@number) }

pub fn Career.questions_left(self) -> Int { @day().questions - @asked.size }

pub fn Career.can_ask(self, cue: Show) -> Bool {
  // Every visitor can be asked at least one question.
  claim if @stage == :interview and @asked.is_empty() { result }

  @stage == :interview and @questions_left() > 0 and not @asked.has(cue)
}

pub fn Career.ask(edit self, cue: Show) {
  // A question is spent only on a new card, in an interview that has one left.
  claim if old @stage == :interview
      and old @asked.size < old @day().questions
      and not old @asked.has(cue) {
    @asked == old @asked + [cue]
  } else {
    @asked == old @asked
  }

  claim @stage == old @stage and @number == old @number

  if @can_ask(cue) { @asked.push(cue) }
}

pub fn Career.stamp(edit self, visa: Need, home: World? = none) {
  // The case will be judged by the questions that were really asked.
  claim if old @stage == :interview and (home is not none) == (old @day() == :saturday) {
    @rulings == old @rulings + [Ruling { asked: old @asked, visa, home }]
  } else {
    identical(self, old self)
  }

  if @stage != :interview or (home is none) == (@day() == :saturday) { return }
  @rulings.push(Ruling { asked: @asked, visa, home })
  @stage = :stamped
}

// Goes on to whatever comes next. Only a stamp ends an interview.
pub fn Career.move_on(edit self) {
  claim @rulings == old @rulings
  claim if @number != old @number { @asked.is_empty() } else { @asked == old @asked }

  // Closing the desk brings the postcards, and only an interview or the review stays put.
  claim if old @stage == :stamped {
    (@stage == :postcards) == (@rulings.size % visitors_per_day == 0)
  }

  claim (@stage == old @stage) == (old @stage is :interview | :review)

  match @stage {
    :memo => @stage = :interview
    :stamped if (@number + 1) % visitors_per_day == 0 => @stage = :postcards
    :postcards if @number + 1 >= weekday_visitors => @stage = :review
    :stamped | :postcards => {
      @stage = if @stage == :stamped { :interview } else { :memo }
      @number += 1
      @asked = []
    }
    :interview | :review => {}
  }
}

pub fn Career.can_work_saturday(self) -> Bool { @stage == :review and @day() == :friday }

pub fn Career.work_saturday(edit self) {
  // Only Friday's review leads to Saturday's memo.
  claim if old @stage == :review and old @rulings.size == 15 {
    @stage == :memo and @day() == :saturday and @asked.is_empty() and @rulings == old @rulings
  } else {
    identical(self, old self)
  }

  if not @can_work_saturday() { return }
  @stage = :memo
  @number += 1
  @asked = []
}

// Postcards come after closing time, so today's visitors haven't written yet.
pub fn Career.postcards_delivered(self) -> Int {
  claim 0 <= result <= @rulings.size and result % visitors_per_day == 0

  // None comes early to give an answer away, and none is late.
  claim if @stage is :postcards | :review {
    result == @rulings.size
  } else {
    result == Int(@day()) * visitors_per_day
  }

  if @stage is :postcards | :review { @number + 1 } else { @number - @number % visitors_per_day }
}

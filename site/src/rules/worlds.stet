// Where visitors come from. They arrive in an instant, but television travels at the speed of
// light.

pub const this_year = 1999

pub type Year = Int where 1950 <= it <= this_year

pub table World | label: Str    | light_years: Int {
  sirius        | "Sirius"      | 9
  tau_ceti      | "Tau Ceti"    | 12
  altair        | "Altair"      | 17
  pavonis       | "Pavonis"     | 20
  vega          | "Vega"        | 25
  groombridge   | "Groombridge" | 30
  pollux        | "Pollux"      | 34
  arcturus      | "Arcturus"    | 37
}

// The year of the newest broadcasts that this world has seen.
pub fn World.latest_year(self) -> Int { this_year - @light_years }

pub fn World.has_received(self, aired: Year) -> Bool {
  // A broadcast covers one light-year in each year since it aired.
  claim result == (this_year - aired >= @light_years)

  aired <= @latest_year()
}

// A farther world never has a broadcast that a nearer one lacks.
pub proof fn farther_worlds_have_less(near: World, far: World, aired: Year) {
  require near.light_years <= far.light_years
  claim if far.has_received(aired) { near.has_received(aired) }
}

expect World.vega.has_received(1974)
expect not World.vega.has_received(1975)

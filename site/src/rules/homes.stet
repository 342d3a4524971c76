// What a passport says of a visitor's home. A smudged one doesn't say which of its two is true.
import ./worlds { World, Year }

pub type Homes = legible(home: World) | smudged(nearer: World, farther: World)

pub fn Homes.list(self) -> List<World> {
  match self {
    :legible(home) => [home]
    :smudged(nearer, farther) => [nearer, farther]
  }
}

pub fn Homes.has(self, world: World) -> Bool {
  claim result == @list().has(world)

  match self {
    :legible(home) => world == home
    :smudged(nearer, farther) => world == nearer or world == farther
  }
}

// How far a broadcast has got among a passport's homes. Only a smudged one has a nearer.
pub type Reach = everywhere | nearer_only | nowhere

pub fn Homes.reach(self, aired: Year) -> Reach {
  match self {
    :legible(home) if home.has_received(aired) => :everywhere
    :smudged(_, farther) if farther.has_received(aired) => :everywhere
    :smudged(nearer, _) if nearer.has_received(aired) => :nearer_only
    else => :nowhere
  }
}

expect [1965, 1966, 1974, 1975].map(aired => Homes.smudged(:vega, :pollux).reach(aired))
  == [:everywhere, :nearer_only, :nearer_only, :nowhere]

expect [1974, 1975].map(aired => Homes.legible(:vega).reach(aired)) == [:everywhere, :nowhere]

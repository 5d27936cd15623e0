// The lanes from school to home, and what changes from one evening to the next.
import random

pub type Side = left | right

pub table Side.opposite(self) -> Side {
  :left  => :right
  :right => :left
}

// The turnings, in the order that they're met. `yard` is measured along the way home from the bike
// shed. Where there's a pond, the wrong branch is a slipway into it.
pub table Turning | label: Str        | yard: Int | homeward: Side | has_pond: Bool {
  church_corner   | "Church Corner"   | 39        | :left          | false
  mallard_end     | "Mallard End"     | 80        | :left          | true
  marrow_cross    | "Marrow Cross"    | 126       | :right         | false
  vicars_dip      | "Vicar’s Dip"     | 169       | :left          | true
  gasworks_fork   | "Gasworks Fork"   | 214       | :right         | false
  drakes_passage  | "Drake’s Passage" | 261       | :left          | true
  bull_gate       | "Bull Gate"       | 304       | :right         | false
  last_resort     | "Last Resort"     | 350       | :left          | true
}

pub const home_yard = 403

// The turning that a rider at this yard is at, or will meet next.
pub fn next_turning(yard: Int) -> Turning? {
  claim if result is some(next) { next.yard >= yard }
  claim every turning: Turning {
    turning.yard < yard or (result is some(next) and next.yard <= turning.yard)
  }

  for turning in Turning.all {
    if turning.yard >= yard { return turning }
  }

  none
}

pub table Start | label: Str    | yard: Int {
  gate          | "school gate" | 14
  shed          | "bike shed"   | 0
}

pub table Start.other(self) -> Start {
  :gate => :shed
  :shed => :gate
}

// One value for each starting place.
pub data Pair<T> { gate: T, shed: T }

pub fn pair_of<T>(make: fn(Start) -> T) -> Pair<T> { Pair { gate: make(:gate), shed: make(:shed) } }

pub fn Pair.at<T>(self, start: Start) -> read T {
  match start {
    :gate => @gate
    :shed => @shed
  }
}

pub const turnings_known = 3
pub const thickest_fog_yards = 22
pub const thinnest_fog_yards = 32

// A few turnings are chalked up at each starting place, and whoever starts there learns them. As in
// duplicate bridge, the luck belongs to the place, so two riders who swap places swap luck too.
pub data Evening { number: Int, visibility_yards: Int, known: Pair<List<Turning>> }

pub fn Evening.new(seed: Int, number: Int) -> Evening {
  claim result.number == number
  claim thickest_fog_yards <= result.visibility_yards <= thinnest_fog_yards

  var rng = random.stream(seed, number)
  visibility_yards = rng.between(thickest_fog_yards, thinnest_fog_yards)
  gate = rng.sample(Turning.all, turnings_known).sorted_by(turning => turning.yard)
  shed = rng.sample(Turning.all, turnings_known).sorted_by(turning => turning.yard)
  Evening { number, visibility_yards, known: Pair { gate, shed } }
}

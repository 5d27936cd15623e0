// One cyclist in the fog: what they can see, and where a second's riding takes them.
import ./habits { Choice, Directions, Habit, Memory, Reflectors, View }
import ./village { Side, Turning }

// These speeds are in yards a second.
pub const riding_speed = 4
pub const groping_speed = 1

// A rider has to know the way by this far from a turning, or else get off and feel for the
// signpost.
pub const approach_yards = 8

// These are measured down a slipway from its turning.
pub const bank_yards = 12
pub const water_yards = 20

pub const soaking_seconds = 4

pub type Doing =
  | riding
  | following
  | groping   // wheeling the bicycle, so its pedals are still
  | luring    // riding down to the bank, on purpose
  | cranking  // standing on the bank, and turning the pedals by hand
  | misled    // riding down a slipway, which is too slimy to stop on without warning
  | wet(seconds_left: Int)
  | returning

// On a slipway, `yard` stays at the slipway's turning.
pub data Cyclist { yard: Size, slipway_yards: Size = 0, doing: Doing = :riding }

pub fn Cyclist.yards_from_home(self) -> Int { village.home_yard - @yard + @slipway_yards }

pub fn Cyclist.is_wet(self) -> Bool { @doing is :wet(_) }

fn Cyclist.faces_forward(self) -> Bool { @doing is not :wet(_) | :returning }

// How far ahead `other` is, if this cyclist's lamp is pointing at their back wheel, fog or no fog.
fn Cyclist.yards_behind(self, other: Cyclist) -> Int? {
  if not @faces_forward() or not other.faces_forward() { return none }

  have_parted = other.yard < @yard or (@slipway_yards > 0 and other.yard != @yard)
  yards = other.yard + other.slipway_yards - @yard - @slipway_yards
  if have_parted or yards <= 0 { none } else { yards }
}

// The branch that `other` has taken at the turning ahead of this cyclist, if they're beyond it.
fn Cyclist.branch_taken_by(self, other: Cyclist) -> Side? {
  if @slipway_yards > 0 { return none }

  turning = try village.next_turning(@yard)
  if other.yard > turning.yard { return turning.homeward }
  if other.yard == turning.yard and other.slipway_yards > 0 { return turning.homeward.opposite() }
  none
}

fn Cyclist.directions(self, known: [Turning]) -> Directions? {
  turning = try village.next_turning(@yard)
  is_touching_signpost = @doing is :groping and @yard == turning.yard
  if not known.has(turning) and not is_touching_signpost { return none }
  Directions { homeward: turning.homeward, has_pond: turning.has_pond }
}

fn Cyclist.reflectors_of(self, rival: Cyclist, visibility_yards: Int) -> Reflectors? {
  yards = try @yards_behind(rival)
  if yards > visibility_yards { return none }
  Reflectors { yards, branch: @branch_taken_by(rival), are_bobbing: rival.doing is not :groping }
}

// Apart from a memory of their splashes, this is the only way that anything about the rival reaches
// a rider's decisions.
pub fn Cyclist.look(self, rival: Cyclist, known: [Turning], visibility_yards: Int) -> View {
  View {
    directions: @directions(known),
    reflectors: @reflectors_of(rival, visibility_yards),
    sees_lamp_behind: rival.yards_behind(self) is some(yards) and yards <= visibility_yards,
  }
}

// Where the cyclist is one second later.
pub fn Cyclist.advance(self, habit: Habit, memory: Memory, view: View) -> Cyclist {
  match @doing {
    :riding | :following | :groping => {
      if village.next_turning(@yard) is some(turning) and turning.yard - @yard <= approach_yards {
        return @approach(turning, habit.choose(memory, view))
      }

      Cyclist { yard: @yard + riding_speed }
    }
    :luring if @slipway_yards + riding_speed < bank_yards => @coast_to(bank_yards)
    :luring => Cyclist { ..@coast_to(bank_yards), doing: :cranking }
    :cranking if view.sees_lamp_behind => self
    :misled if @slipway_yards + riding_speed < water_yards => @coast_to(water_yards)
    :misled => Cyclist { ..@coast_to(water_yards), doing: :wet(soaking_seconds) }
    :wet(seconds_left) if seconds_left > 1 => Cyclist { ..self, doing: :wet(seconds_left - 1) }
    :cranking | :wet(_) => Cyclist { ..self, doing: :returning }
    :returning if @slipway_yards >= riding_speed => Cyclist {
      ..self,
      slipway_yards: @slipway_yards - riding_speed,
    }
    :returning => Cyclist { yard: @yard + riding_speed - @slipway_yards }
  }
}

fn Cyclist.coast_to(self, limit: Size) -> Cyclist {
  Cyclist { ..self, slipway_yards: min(@slipway_yards + riding_speed, limit) }
}

fn Cyclist.approach(self, turning: Turning, choice: Choice) -> Cyclist {
  match choice {
    :grope => Cyclist { yard: min(@yard + groping_speed, turning.yard), doing: :groping }
    :ride(side) => @steer(turning, side, on_lane: :riding, on_slipway: :misled)
    :follow(side) => @steer(turning, side, on_lane: :following, on_slipway: :misled)
    :lure(side) => @steer(turning, side, on_lane: :riding, on_slipway: :luring)
  }
}

fn Cyclist.steer(self, turning: Turning, side: Side, on_lane: Doing, on_slipway: Doing) -> Cyclist {
  yard = @yard + riding_speed
  if yard <= turning.yard or side == turning.homeward { return Cyclist { yard, doing: on_lane } }
  Cyclist { yard: turning.yard, slipway_yards: yard - turning.yard, doing: on_slipway }
}

// Pedals that are turned by hand look just like pedals that are ridden.
pub proof fn the_trick_is_invisible(me: Cyclist, rival: Cyclist, known: [Turning], fog: Int) {
  claim me.look(Cyclist { ..rival, doing: :cranking }, known, fog)
    == me.look(Cyclist { ..rival, doing: :riding }, known, fog)
}

// Nor does standing on a slipway give the trick away. From the lane, a trickster shows the very
// dots that an honest rider would from as far along the way home, except that they bear the other
// way.
pub proof fn the_slipway_looks_like_the_lane(
  me: Cyclist,
  rival: Cyclist,
  known: [Turning],
  fog: Int,
) {
  require me.slipway_yards == 0
  require rival.doing is :luring | :cranking, 0 < rival.slipway_yards <= bank_yards

  claim if village.next_turning(me.yard) is some(turning) and rival.yard == turning.yard {
    honest = me.look(Cyclist { yard: rival.yard + rival.slipway_yards }, known, fog)
    me.look(rival, known, fog) == match honest.reflectors {
      some(dots) => View {
        ..honest,
        reflectors: Reflectors { ..dots, branch: turning.homeward.opposite() },
      }
      none => honest
    }
  }
}

spec fn yards_apart(a: Cyclist, b: Cyclist) -> Int {
  if a.yard == b.yard { return (a.slipway_yards - b.slipway_yards).abs() }
  (a.yard - b.yard).abs() + a.slipway_yards + b.slipway_yards
}

// Of two rivals who are both beyond the fog's limit, a rider can't tell one from the other.
pub proof fn fog_hides_all(me: Cyclist, a: Cyclist, b: Cyclist, known: [Turning], fog: Int) {
  require yards_apart(me, a) > fog, yards_apart(me, b) > fog

  claim me.look(a, known, fog) == me.look(b, known, fog)
}

// A rider has directions just when they remember the turning or have groped to its signpost.
pub proof fn no_second_sight(me: Cyclist, rival: Cyclist, known: [Turning], fog: Int) {
  claim (me.look(rival, known, fog).directions is not none)
    == (village.next_turning(me.yard) is some(turning)
      and (known.has(turning) or (me.doing is :groping and me.yard == turning.yard)))

  // What they're given is true, of the way home and of the pond.
  claim if me.look(rival, known, fog).directions is some(given) {
    village.next_turning(me.yard) is some(turning)
      and given.homeward == turning.homeward
      and given.has_pond == turning.has_pond
  }
}

// `advance` knows the village, but mustn't let on: a rider with no directions only gets past a
// turning by taking the branch that bobbing dots were seen to take.
pub proof fn nobody_guesses_the_way(me: Cyclist, habit: Habit, memory: Memory, view: View) {
  require me.doing is :riding | :following | :groping, view.directions is none

  claim if me.advance(habit, memory, view) returns next {
    if village.next_turning(me.yard) is some(turning)
        and (next.yard > turning.yard or next.slipway_yards > 0) {
      view.reflectors is some(dots)
        and dots.are_bobbing
        and dots.branch is some(side)
        and (side == turning.homeward) == (next.slipway_yards == 0)
    }
  }
}

// Nor may it overrule a rider, say by holding one back from a pond that they can't know about. Near
// any turning they do just what they chose from their view and memory, and elsewhere they ride on.
pub proof fn riders_do_as_they_choose(me: Cyclist, habit: Habit, memory: Memory, view: View) {
  require me.doing is :riding | :following | :groping, me.yard < village.home_yard

  claim if me.advance(habit, memory, view) returns next {
    if village.next_turning(me.yard) is some(turning) and turning.yard - me.yard <= approach_yards {
      carries_out(habit.choose(memory, view), turning, me, next)
    } else {
      next == Cyclist { yard: me.yard + riding_speed }
    }
  }
}

spec fn carries_out(choice: Choice, turning: Turning, me: Cyclist, next: Cyclist) -> Bool {
  yards = next.yard + next.slipway_yards - me.yard
  has_turned_off = next.slipway_yards > 0
  match choice {
    :grope => next.doing is :groping and yards == min(groping_speed, turning.yard - me.yard)
    :ride(side) | :follow(side) | :lure(side) => next.doing is not :groping
      and yards == riding_speed
      and has_turned_off == (me.yard + yards > turning.yard and side != turning.homeward)
      and (next.doing is :luring) == (has_turned_off and choice is :lure(_))
  }
}

// Whoever sets off into the pond didn't know the turning, and trusted a rival who was in sight down
// its slipway.
pub proof fn only_followers_get_wet(
  me: Cyclist,
  rival: Cyclist,
  habit: Habit,
  memory: Memory,
  known: [Turning],
  fog: Int,
) {
  require me.doing is not :misled | :wet(_)

  claim if me.look(rival, known, fog) returns view {
    if me.advance(habit, memory, view) returns next {
      if next.doing is :misled | :wet(_) {
        village.next_turning(me.yard) is some(turning)
          and not known.has(turning)
          and habit.trusts(memory)
          and rival.yard == turning.yard
          and rival.slipway_yards > 0
          and yards_apart(me, rival) <= fog
      }
    }
  }
}

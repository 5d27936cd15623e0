// Who can be where on a slipway, at any second of any match. From that follow who can get wet, and
// that a match ends.
import ./cyclist { Cyclist, bank_yards, riding_speed, soaking_seconds, water_yards }
import ./habits { Habit }
import ./race { Race, Rider }
import ./race_rules { goes_in_at, is_over, is_own_move, is_own_view, splashes }
import ./register { Pupil }
import ./village { Evening, Pair, Start, Turning }

spec fn is_at_pond(me: Cyclist) -> Bool {
  village.next_turning(me.yard) is some(turning) and turning.yard == me.yard and turning.has_pond
}

spec fn is_well_placed(me: Cyclist) -> Bool {
  match me.doing {
    :riding | :following | :groping => me.slipway_yards == 0
    :luring => is_at_pond(me) and 0 < me.slipway_yards < bank_yards
    :cranking => is_at_pond(me) and me.slipway_yards == bank_yards
    :misled => is_at_pond(me) and 0 < me.slipway_yards < water_yards
    :wet(seconds) =>
      is_at_pond(me) and me.slipway_yards == water_yards and 0 < seconds <= soaking_seconds
    :returning => is_at_pond(me) and me.slipway_yards <= water_yards
  }
}

// A trickster stays in the follower's sight until they draw level, and can't then get back to the
// lane before the splash.
spec fn is_led_on(me: Cyclist, rival: Cyclist, fog: Int) -> Bool {
  gap = rival.slipway_yards - me.slipway_yards
  rival.yard == me.yard and match rival.doing {
    :luring => 0 < gap <= fog
    :cranking => gap <= max(fog, 0)
    :returning => rival.slipway_yards + me.slipway_yards >= water_yards + riding_speed
    else => false
  }
}

spec fn is_lost(me: Cyclist, known: [Turning]) -> Bool {
  village.next_turning(me.yard) is some(turning) and not known.has(turning)
}

spec fn can_be(me: Cyclist, rival: Cyclist, habit: Habit, known: [Turning], fog: Int) -> Bool {
  is_well_placed(me)
    and (me.doing is not :misled or is_led_on(me, rival, fog))
    and (me.doing is not :misled | :wet(_) or (is_lost(me, known) and habit.follows is not :never))
}

pub spec fn is_possible(evening: Evening, pupils: Pair<Pupil>, frame: Pair<Rider>) -> Bool {
  (gate, shed) = (frame.gate.cyclist, frame.shed.cyclist)
  can_be(gate, shed, pupils.gate.habit, evening.known.gate, evening.visibility_yards)
    and can_be(shed, gate, pupils.shed.habit, evening.known.shed, evening.visibility_yards)
}

proof fn one_rider_stays_possible(
  me: Rider,
  rival: Rider,
  me_next: Cyclist,
  rival_next: Cyclist,
  habit: Habit,
  other: Habit,
  known: [Turning],
  rival_known: [Turning],
  fog: Int,
) {
  require can_be(me.cyclist, rival.cyclist, habit, known, fog)
  require can_be(rival.cyclist, me.cyclist, other, rival_known, fog)
  require me.view == me.cyclist.look(rival.cyclist, known, fog)
  require rival.view == rival.cyclist.look(me.cyclist, rival_known, fog)
  require me.cyclist.advance(habit, me.memory, me.view) returns _
  require rival.cyclist.advance(other, rival.memory, rival.view) returns _
  require me_next == me.cyclist.advance(habit, me.memory, me.view)
  require rival_next == rival.cyclist.advance(other, rival.memory, rival.view)
  claim can_be(me_next, rival_next, habit, known, fog)
}

pub proof fn stays_possible(
  evening: Evening,
  pupils: Pair<Pupil>,
  before: Pair<Rider>,
  after: Pair<Rider>,
) {
  require is_possible(evening, pupils, before)
  require is_own_view(evening, before), is_own_move(pupils, before, after)
  claim is_possible(evening, pupils, after)

  one_rider_stays_possible(
    before.gate, before.shed, after.gate.cyclist, after.shed.cyclist, pupils.gate.habit,
    pupils.shed.habit, evening.known.gate, evening.known.shed, evening.visibility_yards,
  )
  one_rider_stays_possible(
    before.shed, before.gate, after.shed.cyclist, after.gate.cyclist, pupils.shed.habit,
    pupils.gate.habit, evening.known.shed, evening.known.gate, evening.visibility_yards,
  )
}

// This counts down as a rider goes along the lane, or down a slipway and back.
spec fn steps_left(me: Cyclist) -> Int {
  at_this_yard = match me.doing {
    :riding | :following => 61
    :groping => 60
    :luring | :misled => 50 - me.slipway_yards
    :cranking => 25
    :wet(seconds) => 25 + seconds
    :returning => me.slipway_yards
  }

  100 * (village.home_yard + water_yards - me.yard) + at_this_yard
}

pub spec fn steps_left_for_both(frame: Pair<Rider>) -> Int {
  steps_left(frame.gate.cyclist) + steps_left(frame.shed.cyclist)
}

// Only a trickster ever waits, and two can't each be behind the other.
pub proof fn somebody_gets_on(
  evening: Evening,
  pupils: Pair<Pupil>,
  before: Pair<Rider>,
  after: Pair<Rider>,
) {
  require is_possible(evening, pupils, before), not is_over(before)
  require is_own_view(evening, before), is_own_move(pupils, before, after)
  claim 0 <= steps_left_for_both(after) < steps_left_for_both(before)

  gets_on(
    before.gate, before.shed.cyclist, after.gate.cyclist, pupils.gate.habit, evening.known.gate,
    evening.visibility_yards,
  )
  gets_on(
    before.shed, before.gate.cyclist, after.shed.cyclist, pupils.shed.habit, evening.known.shed,
    evening.visibility_yards,
  )
}

proof fn gets_on(
  me: Rider,
  rival: Cyclist,
  next: Cyclist,
  habit: Habit,
  known: [Turning],
  fog: Int,
) {
  require is_well_placed(me.cyclist), me.cyclist.yard - me.cyclist.slipway_yards < village.home_yard
  require me.view == me.cyclist.look(rival, known, fog)
  require me.cyclist.advance(habit, me.memory, me.view) returns _
  require next == me.cyclist.advance(habit, me.memory, me.view)
  claim steps_left(next) >= 0
  claim if me.cyclist.doing is :cranking and me.view.sees_lamp_behind {
    next == me.cyclist
  } else {
    steps_left(next) < steps_left(me.cyclist)
  }
}

// The only way toward the water is to follow bobbing dots, which belong to a rival on the slipway.
pub proof fn every_ducking_begins_by_following(ridden: Race, start: Start, second: Int) {
  require 1 <= second < ridden.frames.size

  spec before = ridden.frames[second - 1].at(start)
  spec rival = ridden.frames[second - 1].at(start.other()).cyclist
  spec after = ridden.frames[second].at(start).cyclist
  claim if after.doing is :wet(_) { before.cyclist.doing is :misled | :wet(_) }
  claim if after.doing is :misled and before.cyclist.doing is not :misled {
    before.view.directions is none
      and before.view.reflectors is some(dots)
      and dots.are_bobbing
      and rival.yard == after.yard
      and rival.doing is :luring | :cranking
  }
}

// Every splash is at a pond whose turning the victim didn't know. The rival is on the same slipway,
// which is shorter than the thickest fog, so a memory of the splash isn't news from beyond the fog.
pub proof fn every_splash_is_explained(ridden: Race, start: Start, second: Int) {
  require goes_in_at(ridden.frames, start, second)

  spec victim = ridden.frames[second].at(start).cyclist
  spec rival = ridden.frames[second].at(start.other()).cyclist
  claim is_at_pond(victim) and is_lost(victim, ridden.evening.known.at(start))
  claim rival.yard == victim.yard and rival.doing is :cranking | :returning
  claim (victim.slipway_yards - rival.slipway_yards).abs() <= village.thickest_fog_yards
}

// An exercise says so without looking.
pub proof fn who_never_follows_is_never_wet(ridden: Race, start: Start) {
  require ridden.pupils.at(start).habit.follows is :never
  claim splashes(ridden.frames, start) == 0
}

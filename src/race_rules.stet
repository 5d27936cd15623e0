// What it means for a match to be fairly ridden. Race's claims are made of these. They name the
// gate and the shed outright, so that they don't share a mix-up with the code that they judge.
import ./cyclist { Cyclist }
import ./habits { Habit }
import ./race { Race, Rider }
import ./register { Pupil }
import ./village { Evening, Pair, Start, home_yard }

pub spec fn is_lined_up(frame: Pair<Rider>) -> Bool {
  frame.gate.cyclist == Cyclist { yard: Start.gate.yard }
    and frame.shed.cyclist == Cyclist { yard: Start.shed.yard }
}

spec fn yards_to_go(rider: Rider) -> Int {
  home_yard - rider.cyclist.yard + rider.cyclist.slipway_yards
}

pub spec fn is_over(frame: Pair<Rider>) -> Bool {
  yards_to_go(frame.gate) <= 0 or yards_to_go(frame.shed) <= 0
}

// Each rider looks at the other through that evening's fog, knowing their own place's turnings.
pub spec fn is_own_view(evening: Evening, frame: Pair<Rider>) -> Bool {
  (gate, shed) = (frame.gate.cyclist, frame.shed.cyclist)
  frame.gate.view == gate.look(shed, evening.known.gate, evening.visibility_yards)
    and frame.shed.view == shed.look(gate, evening.known.shed, evening.visibility_yards)
}

spec fn moves_to(habit: Habit, before: Rider, after: Rider) -> Bool {
  before.cyclist.advance(habit, before.memory, before.view) returns _
    and before.cyclist.advance(habit, before.memory, before.view) == after.cyclist
}

// Each moves by their own habits, from what they saw and remembered a second ago.
pub spec fn is_own_move(pupils: Pair<Pupil>, before: Pair<Rider>, after: Pair<Rider>) -> Bool {
  moves_to(pupils.gate.habit, before.gate, after.gate)
    and moves_to(pupils.shed.habit, before.shed, after.shed)
}

pub spec fn goes_in(before: Rider, after: Rider) -> Bool {
  before.cyclist.doing is not :wet(_) and after.cyclist.doing is :wet(_)
}

spec fn one_if(condition: Bool) -> Int {
  if condition { 1 } else { 0 }
}

spec fn remembers(before: Rider, after: Rider, rival_goes_in: Bool) -> Bool {
  (was, now) = (before.memory, after.memory)
  begins_trick = before.cyclist.doing is not :luring and after.cyclist.doing is :luring
  now.tricks_tried == was.tricks_tried + one_if(begins_trick)
    and now.duckings_given == was.duckings_given + one_if(rival_goes_in)
    and now.duckings_suffered == was.duckings_suffered + one_if(goes_in(before, after))
    and now.matches_since_ducked
      == if goes_in(before, after) { 0 } else { was.matches_since_ducked }
}

// Each remembers their own tricks and both riders' splashes, and nothing else.
pub spec fn is_own_memory(before: Pair<Rider>, after: Pair<Rider>) -> Bool {
  remembers(before.gate, after.gate, goes_in(before.shed, after.shed))
    and remembers(before.shed, after.shed, goes_in(before.gate, after.gate))
}

// By how many yards the rider from the gate is nearer home, at each second.
pub spec fn gate_leads(frames: [Pair<Rider>]) -> [Int] {
  frames.map(frame => yards_to_go(frame.shed) - yards_to_go(frame.gate))
}

// Whoever was last strictly nearer home before this second. The gate begins in front.
pub spec fn leader_before(leads: [Int], second: Int) -> Start {
  if second <= 0 or second > leads.size { return :gate }

  lead = leads[second - 1]
  if lead > 0 { :gate } else if lead < 0 { :shed } else { leader_before(leads, second - 1) }
}

pub spec fn is_reversal(leads: [Int], second: Int) -> Bool {
  leader_before(leads, second + 1) != leader_before(leads, second)
}

pub spec fn reversals(leads: [Int]) -> [Int] {
  range_list(0, leads.size).filter(second => is_reversal(leads, second))
}

// Whoever is nearer home at the end has won.
pub spec fn has_won(frames: [Pair<Rider>], start: Start) -> Bool {
  last = frames.last() else return false
  match start {
    :gate => yards_to_go(last.gate) < yards_to_go(last.shed)
    :shed => yards_to_go(last.shed) < yards_to_go(last.gate)
  }
}

pub spec fn goes_in_at(frames: [Pair<Rider>], start: Start, second: Int) -> Bool {
  1 <= second < frames.size and match start {
    :gate => goes_in(frames[second - 1].gate, frames[second].gate)
    :shed => goes_in(frames[second - 1].shed, frames[second].shed)
  }
}

// How often this rider went into the pond, up to and including this second.
pub spec fn splashes_by(frames: [Pair<Rider>], start: Start, second: Int) -> Int {
  range_list(0, second + 1).count(earlier => goes_in_at(frames, start, earlier))
}

pub spec fn splashes(frames: [Pair<Rider>], start: Start) -> Int {
  splashes_by(frames, start, frames.size - 1)
}

// These two matches have the same evening and habits, and begin with the same memories.
spec fn are_set_up_alike(a: Race, b: Race) -> Bool {
  a.evening == b.evening
    and a.pupils.gate.habit == b.pupils.gate.habit
    and a.pupils.shed.habit == b.pupils.shed.habit
    and a.frames[0].gate.memory == b.frames[0].gate.memory
    and a.frames[0].shed.memory == b.frames[0].shed.memory
}

// Nothing else makes any difference to a match: not the riders' names, nor their places in a class.
pub proof fn names_make_no_difference(a: Race, b: Race) {
  require are_set_up_alike(a, b)
  claim a.frames == b.frames

  spec shared = min(a.frames.size, b.frames.size)
  prove every second in 0..shared { a.frames[second] == b.frames[second] } by {
    alike_at(a, b, second)
  }
}

proof fn alike_at(a: Race, b: Race, second: Int) {
  require are_set_up_alike(a, b), 0 <= second < min(a.frames.size, b.frames.size)
  claim a.frames[second] == b.frames[second]

  if second > 0 { alike_at(a, b, second - 1) }
}

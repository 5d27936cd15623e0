// One match: two pupils race home, a second at a time. (`match` is a keyword, hence Race.)
import ./cyclist { Cyclist }
import ./habits { Memory, View }
import ./pond_rules
import ./race_rules as rules
import ./register { Pupil }
import ./village { Evening, Pair, Start }

// One rider at one second. Their next move is decided from this and their habits.
pub data Rider { cyclist: Cyclist, memory: Memory, view: View }

pub type Race {
  pub readonly evening: Evening,
  pub readonly pupils: Pair<Pupil>,
  pub readonly frames: List<Pair<Rider>>,  // one for each second, until somebody is home
  pub readonly reversals: List<Int>,       // the seconds at which the lead changed hands
}
  claim not @frames.is_empty() and rules.is_lined_up(@frames[0])
  claim every frame in @frames { rules.is_own_view(@evening, frame) }
  claim every second in 1..@frames.size {
    rules.is_own_move(@pupils, @frames[second - 1], @frames[second])
      and rules.is_own_memory(@frames[second - 1], @frames[second])
  }

  claim every frame in @frames { pond_rules.is_possible(@evening, @pupils, frame) }

  // It ends as soon as somebody is home.
  claim every second, frame in @frames { rules.is_over(frame) == (second == @frames.size - 1) }

  claim @reversals == rules.reversals(rules.gate_leads(@frames))

  // An exercise relies on this, to name the winner from the number of reversals alone.
  claim if rules.has_won(@frames, :gate) { @reversals.size % 2 == 0 }
  claim if rules.has_won(@frames, :shed) { @reversals.size % 2 == 1 }

pub fn ride(evening: Evening, pupils: Pair<Pupil>, memories: Pair<Memory>) -> Race {
  claim terminates
  claim result.evening == evening and result.pupils == pupils
  claim result.frames[0].gate.memory == memories.gate
    and result.frames[0].shed.memory == memories.shed

  lined_up = village.pair_of(start => Cyclist { yard: start.yard })
  var frame = look_around(evening, lined_up, memories)
  var frames: List<Pair<Rider>> = [frame]
  while Start.all.all(start => frame.at(start).cyclist.yards_from_home() > 0) {
    decreases pond_rules.steps_left_for_both(frame)
    invariant not frames.is_empty() and frames[frames.size - 1] == frame
    invariant rules.is_lined_up(frames[0])
    invariant frames[0].gate.memory == memories.gate and frames[0].shed.memory == memories.shed
    invariant every seen in frames { rules.is_own_view(evening, seen) }
    invariant every seen in frames { pond_rules.is_possible(evening, pupils, seen) }
    invariant every second in 1..frames.size {
      rules.is_own_move(pupils, frames[second - 1], frames[second])
        and rules.is_own_memory(frames[second - 1], frames[second])
    }

    invariant every second in 0..frames.size - 1 { not rules.is_over(frames[second]) }

    spec before = frame
    frame = next_frame(evening, pupils, frame)
    proof pond_rules.stays_possible(evening, pupils, before, frame)
    proof pond_rules.somebody_gets_on(evening, pupils, before, frame)
    frames.push(frame)
  }

  reversals = changes_of_lead(frames.map(each_frame => gate_lead(each_frame)))
  Race { evening, pupils, frames, reversals }
}

fn look_around(evening: Evening, cyclists: Pair<Cyclist>, memories: Pair<Memory>) -> Pair<Rider> {
  claim rules.is_own_view(evening, result)
  claim result.gate.cyclist == cyclists.gate and result.shed.cyclist == cyclists.shed
  claim result.gate.memory == memories.gate and result.shed.memory == memories.shed

  village.pair_of(start => {
    me = cyclists.at(start)
    view = me.look(cyclists.at(start.other()), evening.known.at(start), evening.visibility_yards)
    Rider { cyclist: me, memory: memories.at(start), view }
  })
}

// Both riders move at once, so neither learns the other's move before making their own.
fn next_frame(evening: Evening, pupils: Pair<Pupil>, frame: Pair<Rider>) -> Pair<Rider> {
  claim rules.is_own_view(evening, result)
  claim rules.is_own_move(pupils, frame, result)
  claim rules.is_own_memory(frame, result)

  moved = village.pair_of(start => {
    rider = frame.at(start)
    rider.cyclist.advance(pupils.at(start).habit, rider.memory, rider.view)
  })

  splashes =
    village.pair_of(start => moved.at(start).is_wet() and not frame.at(start).cyclist.is_wet())
  memories = village.pair_of(start => {
    var memory = frame.at(start).memory
    if moved.at(start).doing is :luring and frame.at(start).cyclist.doing is not :luring {
      memory.tricks_tried += 1
    }

    if splashes.at(start.other()) { memory.duckings_given += 1 }
    if splashes.at(start) {
      memory.duckings_suffered += 1
      memory.matches_since_ducked = 0
    }

    memory
  })

  look_around(evening, moved, memories)
}

// By how many yards the rider from the gate is nearer home. It's negative if they're behind.
pub fn gate_lead(frame: Pair<Rider>) -> Int {
  frame.shed.cyclist.yards_from_home() - frame.gate.cyclist.yards_from_home()
}

// The gate begins in front, and drawing level isn't enough to take the lead.
fn changes_of_lead(gate_leads: [Int]) -> List<Int> {
  claim result == rules.reversals(gate_leads)
  claim (result.size % 2 == 0) == (rules.leader_before(gate_leads, gate_leads.size) == :gate)

  var seconds = List<Int>(), is_gate_leading = true
  for second, lead in gate_leads {
    invariant is_gate_leading == (rules.leader_before(gate_leads, second) == :gate)
    invariant is_gate_leading == (seconds.size % 2 == 0)
    invariant seconds
      == range_list(0, second).filter(earlier => rules.is_reversal(gate_leads, earlier))

    if lead != 0 and (lead > 0) != is_gate_leading {
      is_gate_leading = not is_gate_leading
      seconds.push(second)
    }
  }

  seconds
}

pub fn Race.seconds(self) -> Int { @frames.size - 1 }

pub fn Race.rider(self, start: Start, second: Int) -> Rider { @frames[second].at(start) }

// This is none for a dead heat.
pub fn Race.winner(self) -> Start? {
  claim (result == :gate) == rules.has_won(@frames, :gate)
  claim (result == :shed) == rules.has_won(@frames, :shed)

  lead = gate_lead(@frames[@seconds()])
  if lead > 0 { :gate } else if lead < 0 { :shed } else { none }
}

pub fn Race.winning_yards(self) -> Int { gate_lead(@frames[@seconds()]).abs() }

// How often this rider went into the pond in this match.
pub fn Race.duckings(self, start: Start) -> Int {
  claim result == rules.splashes(@frames, start)

  proof duckings_are_remembered(self, @frames.size - 1)
  @rider(start, @seconds()).memory.duckings_suffered - @rider(start, 0).memory.duckings_suffered
}

proof fn duckings_are_remembered(ridden: Race, second: Int) {
  require 0 <= second < ridden.frames.size

  spec (first, now) = (ridden.frames[0], ridden.frames[second])
  claim now.gate.memory.duckings_suffered
    == first.gate.memory.duckings_suffered + rules.splashes_by(ridden.frames, :gate, second)
  claim now.shed.memory.duckings_suffered
    == first.shed.memory.duckings_suffered + rules.splashes_by(ridden.frames, :shed, second)

  if second > 0 { duckings_are_remembered(ridden, second - 1) }
}

pub fn Race.splashes(self) -> Int { @duckings(:gate) + @duckings(:shed) }

// What this rider brings to their next match with the same rival.
pub fn Race.memory_afterward(self, start: Start) -> Memory {
  memory = @rider(start, @seconds()).memory
  Memory { ..memory, matches_since_ducked: memory.matches_since_ducked + 1 }
}

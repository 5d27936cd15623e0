// What it means for a league to be fairly held, in terms of the list of all its matches.
import ./habits { Memory, Pupil }
import ./race { Race, Rider }
import ./village { Pair }

pub spec fn meetings(matches: [Race], number: Int, pupils: Pair<Pupil>) -> Int {
  matches.count(ridden => ridden.evening.number == number and ridden.pupils == pupils)
}

// On this evening, every pair rode once from each starting place, and nobody rode alone.
pub spec fn is_full_evening(matches: [Race], number: Int) -> Bool {
  every gate: Pupil, shed: Pupil {
    meetings(matches, number, Pair { gate, shed }) == if gate == shed { 0 } else { 1 }
  }
}

spec fn is_carried_over(finisher: Rider, memory: Memory) -> Bool {
  was = finisher.memory
  memory.duckings_suffered == was.duckings_suffered
    and memory.duckings_given == was.duckings_given
    and memory.tricks_tried == was.tricks_tried
    and memory.matches_since_ducked == was.matches_since_ducked + 1
}

// This is what `me` came away with from the latest of these matches against this rival, if any.
pub spec fn recalls(matches: [Race], me: Pupil, rival: Pupil, memory: Memory) -> Bool {
  latest = matches.last() else return memory == Memory {}
  finish = latest.frames.last() else return false
  if latest.pupils == Pair { gate: me, shed: rival } { return is_carried_over(finish.gate, memory) }
  if latest.pupils == Pair { gate: rival, shed: me } { return is_carried_over(finish.shed, memory) }
  recalls(matches[..matches.size - 1], me, rival, memory)
}

// Both riders began each match with their own memory of that rival.
pub spec fn are_remembered(matches: [Race]) -> Bool {
  latest = matches.last() else return true
  start = latest.frames.first() else return false
  earlier = matches[..matches.size - 1]
  recalls(earlier, latest.pupils.gate, latest.pupils.shed, start.gate.memory)
    and recalls(earlier, latest.pupils.shed, latest.pupils.gate, start.shed.memory)
    and are_remembered(earlier)
}

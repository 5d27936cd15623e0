// Rides a league's matches, and carries what each pupil remembers from one to the next.
import ./fixture_list
import ./habits { Memory }
import ./league_rules as rules
import ./race { Race }
import ./register { Class, Pupil }
import ./village { Evening, Pair }

// What each pupil remembers of each rival, and the matches that taught them. `meet` is the only
// place where a league rides a match, so these are all of them.
pub type Memories {
  of_rival: Map<(Int, Int), Memory> = Map(),  // by their numbers
  pub readonly matches: ProofOnly<List<Race>> = proof_only([]),
}
  claim every me: Int, rival: Int {
    me == rival or rules.recalls(@matches, me, rival, @of_rival.get((me, rival)) else Memory {})
  }

  claim rules.are_remembered(@matches)

pub fn Memories.new() -> Memories {
  claim result.matches.is_empty()

  Memories {}
}

pub fn ride_evening(class: Class, evening: Evening, edit memories: Memories) -> List<Race> {
  // Every pair rides once from each starting place, in the same fog and with the same directions.
  claim every gate in class, shed in class {
    result.count(ridden => ridden.pupils == Pair { gate, shed }) == if gate == shed { 0 } else { 1 }
  }

  claim every ridden in result {
    ridden.evening == evening and rules.are_classmates(class, ridden.pupils)
  }

  claim rules.are_in_order(result)
  claim result.size == class.size * (class.size - 1)
  claim memories.matches == old memories.matches + result

  fixtures = fixture_list.for_class(class)
  var races = List<Race>()
  for index, pupils in fixtures {
    invariant races.size == index and every at, ridden in races { ridden.pupils == fixtures[at] }
    invariant every gate in class, shed in class {
      races.count(ridden => ridden.pupils == Pair { gate, shed })
        == fixtures[..index].count(other => other == Pair { gate, shed })
    }

    races.push(meet(evening, pupils, edit memories))
  }

  races
}

fn meet(evening: Evening, pupils: Pair<Pupil>, edit memories: Memories) -> Race {
  require pupils.gate.number != pupils.shed.number
  claim result.evening == evening and result.pupils == pupils
  claim memories.matches == old memories.matches + [result]

  keys = village.pair_of(start => (pupils.at(start).number, pupils.at(start.other()).number))
  before = village.pair_of(start => memories.of_rival.get(keys.at(start)) else Memory {})
  ridden = race.ride(evening, pupils, before)
  memories.of_rival[keys.gate] = ridden.memory_afterward(:gate)
  memories.of_rival[keys.shed] = ridden.memory_afterward(:shed)
  memories.matches = proof_only(memories.matches + [ridden])
  ridden
}

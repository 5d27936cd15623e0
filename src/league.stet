// The whole class over many evenings. `meetings` rides the matches, `scoring` adds them up and
// `replay_choice` picks one to show.
import ./league_rules as rules
import ./meetings { Memories }
import ./race { Race }
import ./register { Class, Pupil }
import ./replay_choice { BestSoFar }
import ./scoring { Standing, Tally }
import ./village { Evening }

pub type EveningCount = Int where it >= 1, "has to be at least 1"
pub type Place = Int where it >= 1, "has to be at least 1"

// Nobody in any class is placed lower, so a table that goes down to here is the whole table.
pub const lowest_place: Place = register.max_pupils

pub data League {
  class: Class,
  seed: Int,
  evenings: EveningCount,
  standings: List<Standing>,  // best first
  finest: Race,
  return_match: Race,              // the same two riders on the same evening, from the other places
  matches: ProofOnly<List<Race>>,  // all that were ridden, in order
}

pub fn League.match_count(self) -> Int { @evenings * @class.size * (@class.size - 1) }

pub fn League.standing_of(self, pupil: Pupil) -> Standing {
  @standings.first_where(standing => standing.pupil == pupil) else panic("everyone has a standing")
}

// Riders who are level on points share a place.
pub fn League.place_of(self, standing: Standing) -> Int {
  claim result == rules.place(standing, @standings)

  1 + @standings.count(other => other.points() > standing.points())
}

// The rows whose place is `top` or better.
pub fn League.leaders(self, top: Place) -> List<Standing> {
  claim result == @standings.filter(standing => rules.place(standing, @standings) <= top)

  // Nobody is left out who did as well as somebody who is listed.
  claim every listed in result, other in @standings {
    result.has(other) or rules.has_more_points(listed, other)
  }

  // Nor is anybody if there are places enough for the class, as there are by default.
  claim if @standings.size == @class.size and (top >= @class.size or top == lowest_place) {
    result == @standings
  }

  @standings.filter(standing => @place_of(standing) <= top)
}

// It reads no clock and no outside randomness, so the same options always give the same league.
pub fn hold(class: Class, seed: Int, evenings: EveningCount) -> League uses nothing {
  claim result.class == class and result.seed == seed and result.evenings == evenings
  claim rules.are_all_matches(class, evenings, result.matches)
  claim every ridden in result.matches { ridden.evening == Evening(seed, ridden.evening.number) }
  claim rules.are_remembered(result.matches)
  claim rules.is_table(class, result.standings, result.matches)
  claim rules.is_finest(result.finest, result.matches)
  claim rules.is_return_match(result.return_match, result.finest, result.matches)

  var memories = Memories(), tally = Tally(class), best = BestSoFar()
  for done in 0..evenings {
    invariant rules.are_all_matches(class, done, memories.matches)
    invariant tally.class == class and tally.matches == memories.matches
    invariant best.matches == memories.matches

    spec earlier = memories.matches
    races = meetings.ride_evening(class, Evening(seed, done + 1), edit memories)
    proof rules.one_more_evening(class, earlier, races, done + 1)
    tally.add(races)
    best.consider(races)
  }

  (finest, return_match) = best.into_pair()
  League {
    class,
    seed,
    evenings,
    standings: tally.into_table(),
    finest,
    return_match,
    matches: memories.matches,
  }
}

// The whole class over many evenings. `meetings` rides the matches, `scoring` adds them up and
// `replay_choice` picks one to show.
import ./league_rules as rules
import ./meetings { Memories }
import ./race { Race }
import ./register { Class, Pupil }
import ./replay_choice
import ./scoring { Standing }
import ./village { Evening }

pub type EveningCount = Int where it >= 1, "has to be at least 1"
pub type Place = Int where it >= 1, "has to be at least 1"

// Nobody in any class is placed lower, so a table that goes down to here is the whole table.
pub const lowest_place: Place = register.max_pupils

pub data League {
  class: Class,
  seed: Int,
  evenings: EveningCount,
  standings: List<Standing>,  // best first
  finest: Race,
  return_match: Race,              // the same two riders on the same evening, from the other places
  matches: ProofOnly<List<Race>>,  // all that were ridden, in order
}

pub fn League.match_count(self) -> Int { @evenings * @class.size * (@class.size - 1) }

pub fn League.standing_of(self, pupil: Pupil) -> Standing {
  @standings.first_where(standing => standing.pupil == pupil) else panic("everyone has a standing")
}

// Riders who are level on points share a place.
pub fn League.place_of(self, standing: Standing) -> Int {
  claim result == rules.place(standing, @standings)

  1 + @standings.count(other => other.points() > standing.points())
}

// The rows whose place is `top` or better.
pub fn League.leaders(self, top: Place) -> List<Standing> {
  claim result == @standings.filter(standing => rules.place(standing, @standings) <= top)

  // Nobody is left out who did as well as somebody who is listed.
  claim every listed in result, other in @standings {
    result.has(other) or rules.has_more_points(listed, other)
  }

  // Nor is anybody if there are places enough for the class, as there are by default.
  claim if @standings.size == @class.size and (top >= @class.size or top == lowest_place) {
    result == @standings
  }

  @standings.filter(standing => @place_of(standing) <= top)
}

// It reads no clock and no outside randomness, so the same options always give the same league.
pub fn hold(class: Class, seed: Int, evenings: EveningCount) -> League uses nothing {
  claim result.class == class and result.seed == seed and result.evenings == evenings
  claim result.matches.size == class.size * (class.size - 1) * evenings
  claim every ridden in result.matches { rules.are_classmates(class, ridden.pupils) }
  claim every ridden in result.matches {
    1 <= ridden.evening.number <= evenings
      and ridden.evening == Evening(seed, ridden.evening.number)
  }

  claim every number in 1..=evenings { rules.is_full_evening(class, result.matches, number) }
  claim rules.are_in_order(result.matches)
  claim rules.are_remembered(result.matches)

  // The table has a row for each pupil, which adds up their matches.
  claim result.standings.size == class.size
  claim every pupil in class {
    result.standings.count(standing => standing.pupil == pupil) == 1
  }

  claim every standing in result.standings { rules.adds_up(standing, result.matches) }
  claim every standing in result.standings { rules.lists_victims(class, standing, result.matches) }
  claim rules.duckings_balance(result.standings, result.matches)
  claim every standing in result.standings {
    if standing.pupil.habit.follows is :nobody { standing.duckings_suffered == 0 }
  }

  claim every row in 1..result.standings.size {
    rules.may_be_above(result.standings[row - 1], result.standings[row])
  }

  // The match to replay was ridden, and none had more reversals.
  claim rules.is_finest(result.finest, result.matches)
  claim rules.is_return_match(result.return_match, result.finest, result.matches)

  var memories = Memories()
  var standings =
    class.map(pupil => Standing { pupil, duckings_by_victim: List.filled(class.size, 0) })
  var best: (Race, Race)? = none
  for done in 0..evenings {
    invariant every ridden in memories.matches {
      1 <= ridden.evening.number <= done and ridden.evening == Evening(seed, ridden.evening.number)
    }

    invariant every number in 1..=done { rules.is_full_evening(class, memories.matches, number) }
    invariant rules.are_in_order(memories.matches)

    // The table and the best match so far are right for the evenings that are done.
    invariant rules.is_tally(class, standings, memories.matches)
    invariant (best is none) == (done == 0)
    invariant if best is some((so_far, its_return)) {
      rules.is_finest(so_far, memories.matches)
        and rules.is_return_match(its_return, so_far, memories.matches)
    }

    spec earlier = memories.matches
    races = meetings.ride_evening(class, Evening(seed, done + 1), edit memories)
    proof rules.one_more_evening(class, earlier, races, done + 1)
    for index, ridden in races {
      invariant rules.is_tally(class, standings, earlier + races[..index])

      scoring.score(class, edit standings, ridden, proof_only(earlier + races[..index]))
    }

    candidate = replay_choice.finest_of(races)
    if best is some((so_far, _)) and not replay_choice.is_finer(candidate, so_far) { continue }
    best = (candidate, replay_choice.return_match_of(candidate, races))
  }

  (finest, return_match) = best else panic("a league has at least one evening")
  proof rules.one_row_each(class, standings, memories.matches)
  proof rules.duckings_add_up(class, standings, memories.matches)
  proof rules.wary_rows_are_dry(standings, memories.matches)
  League {
    class,
    seed,
    evenings,
    standings: scoring.ranked(standings),
    finest,
    return_match,
    matches: memories.matches,
  }
}

// The whole class over many evenings: who meets whom, the table, and the match to replay.
import ./habits { Memory }
import ./league_rules as rules
import ./race { Race }
import ./register { Class, Pupil }
import ./village { Evening, Pair, Start }

pub type EveningCount = Int where it >= 1, "has to be at least 1"
pub type Place = Int where it >= 1, "has to be at least 1"

// Nobody in any class is placed lower, so a table that goes down to here is the whole table.
pub const lowest_place: Place = register.max_pupils

pub data Standing {
  pupil: Pupil,
  won: Size = 0,
  drawn: Size = 0,
  lost: Size = 0,
  duckings_suffered: Size = 0,
  duckings_by_victim: List<Size> = [],  // how often this pupil ducked each, by their numbers
}

pub fn Standing.points(self) -> Int { 2 * @won + @drawn }

pub fn Standing.duckings_given(self) -> Int {
  // The league's claims are about this sum, so they hold of the column that's printed.
  claim result == @duckings_by_victim.sum()

  @duckings_by_victim.sum()
}

// The numbers of a row, as both Table 1 and the results give them.
pub fn Standing.columns(self) -> List<Int> {
  [@won, @drawn, @lost, @duckings_given(), @duckings_suffered, @points()]
}

pub data League {
  class: Class,
  seed: Int,
  evenings: EveningCount,
  standings: List<Standing>,  // best first
  finest: Race,
  return_match: Race,              // the same two riders on the same evening, from the other places
  matches: ProofOnly<List<Race>>,  // all that were ridden, in order
}

pub fn League.match_count(self) -> Int { @evenings * @class.size * (@class.size - 1) }

pub fn League.standing_of(self, pupil: Pupil) -> Standing {
  @standings.first_where(standing => standing.pupil == pupil) else panic("everyone has a standing")
}

// Riders who are level on points share a place.
pub fn League.place_of(self, standing: Standing) -> Int {
  claim result == rules.place(standing, @standings)

  1 + @standings.count(other => other.points() > standing.points())
}

// The rows whose place is `top` or better.
pub fn League.leaders(self, top: Place) -> List<Standing> {
  claim result == @standings.filter(standing => rules.place(standing, @standings) <= top)

  // Nobody is left out who did as well as somebody who is listed.
  claim every listed in result, other in @standings {
    result.has(other) or rules.has_more_points(listed, other)
  }

  // Nor is anybody if there are places enough for the class, as there are by default.
  claim if @standings.size == @class.size and (top >= @class.size or top == lowest_place) {
    result == @standings
  }

  @standings.filter(standing => @place_of(standing) <= top)
}

// What each pupil remembers of each rival, and the matches that taught them. `meet` is the only
// place where a league rides a match, so these are all of them.
type Memories {
  of_rival: Map<(Int, Int), Memory> = Map(),  // by their numbers
  matches: ProofOnly<List<Race>> = proof_only([]),
}
  claim every me: Int, rival: Int {
    me == rival or rules.recalls(@matches, me, rival, @of_rival.get((me, rival)) else Memory {})
  }

  claim rules.are_remembered(@matches)

// It reads no clock and no outside randomness, so the same options always give the same league.
pub fn hold(class: Class, seed: Int, evenings: EveningCount) -> League uses nothing {
  claim result.class == class and result.seed == seed and result.evenings == evenings
  claim result.matches.size == class.size * (class.size - 1) * evenings
  claim every ridden in result.matches { rules.are_classmates(class, ridden.pupils) }
  claim every ridden in result.matches {
    1 <= ridden.evening.number <= evenings
      and ridden.evening == Evening(seed, ridden.evening.number)
  }

  claim every number in 1..=evenings { rules.is_full_evening(class, result.matches, number) }
  claim rules.are_in_order(result.matches)
  claim rules.are_remembered(result.matches)

  // The table has a row for each pupil, which adds up their matches.
  claim result.standings.size == class.size
  claim every pupil in class {
    result.standings.count(standing => standing.pupil == pupil) == 1
  }

  claim every standing in result.standings { rules.adds_up(standing, result.matches) }
  claim every standing in result.standings { rules.lists_victims(class, standing, result.matches) }
  claim rules.duckings_balance(result.standings, result.matches)
  claim every standing in result.standings {
    if standing.pupil.habit.follows is :nobody { standing.duckings_suffered == 0 }
  }

  claim every row in 1..result.standings.size {
    rules.may_be_above(result.standings[row - 1], result.standings[row])
  }

  // The match to replay was ridden, and none had more reversals.
  claim rules.is_finest(result.finest, result.matches)
  claim rules.is_return_match(result.return_match, result.finest, result.matches)

  var memories = Memories {}
  var standings =
    class.map(pupil => Standing { pupil, duckings_by_victim: List.filled(class.size, 0) })
  var best: (Race, Race)? = none
  for done in 0..evenings {
    invariant every ridden in memories.matches {
      1 <= ridden.evening.number <= done and ridden.evening == Evening(seed, ridden.evening.number)
    }

    invariant every number in 1..=done { rules.is_full_evening(class, memories.matches, number) }
    invariant rules.are_in_order(memories.matches)

    // The table and the best match so far are right for the evenings that are done.
    invariant rules.is_tally(class, standings, memories.matches)
    invariant (best is none) == (done == 0)
    invariant if best is some((so_far, its_return)) {
      rules.is_finest(so_far, memories.matches)
        and rules.is_return_match(its_return, so_far, memories.matches)
    }

    spec earlier = memories.matches
    races = ride_evening(class, Evening(seed, done + 1), edit memories)
    proof rules.one_more_evening(class, earlier, races, done + 1)
    for index, ridden in races {
      invariant rules.is_tally(class, standings, earlier + races[..index])

      score(class, edit standings, ridden, proof_only(earlier + races[..index]))
    }

    candidate = finest_of(races)
    if best is some((so_far, _)) and not is_finer(candidate, so_far) { continue }
    best = (candidate, return_match_of(candidate, races))
  }

  (finest, return_match) = best else panic("a league has at least one evening")
  proof rules.one_row_each(class, standings, memories.matches)
  proof rules.duckings_add_up(class, standings, memories.matches)
  proof rules.wary_rows_are_dry(standings, memories.matches)
  League {
    class,
    seed,
    evenings,
    standings: ranked(standings),
    finest,
    return_match,
    matches: memories.matches,
  }
}

fn all_fixtures(class: Class) -> List<Pair<Pupil>> {
  claim result.size == class.size * (class.size - 1)
  claim rules.lists_all_before(class, result, class.size, 0)

  var fixtures = List<Pair<Pupil>>()
  for row, gate in class {
    invariant rules.lists_all_before(class, fixtures, row, 0)

    for column, shed in class {
      invariant fixtures.size == row * (class.size - 1) + column - if row < column { 1 } else { 0 }
      invariant rules.lists_all_before(class, fixtures, row, column)

      if row != column { fixtures.push(Pair { gate, shed }) }
    }
  }

  fixtures
}

fn ride_evening(class: Class, evening: Evening, edit memories: Memories) -> List<Race> {
  // Every pair rides once from each starting place, in the same fog and with the same directions.
  claim every gate in class, shed in class {
    result.count(ridden => ridden.pupils == Pair { gate, shed }) == if gate == shed { 0 } else { 1 }
  }

  claim every ridden in result {
    ridden.evening == evening and rules.are_classmates(class, ridden.pupils)
  }

  claim rules.are_in_order(result)
  claim result.size == class.size * (class.size - 1)
  claim memories.matches == old memories.matches + result

  fixtures = all_fixtures(class)
  var races = List<Race>()
  for index, pupils in fixtures {
    invariant races.size == index and every at, ridden in races { ridden.pupils == fixtures[at] }
    invariant every gate in class, shed in class {
      races.count(ridden => ridden.pupils == Pair { gate, shed })
        == fixtures[..index].count(other => other == Pair { gate, shed })
    }

    races.push(meet(evening, pupils, edit memories))
  }

  races
}

fn meet(evening: Evening, pupils: Pair<Pupil>, edit memories: Memories) -> Race {
  require pupils.gate.number != pupils.shed.number
  claim result.evening == evening and result.pupils == pupils
  claim memories.matches == old memories.matches + [result]

  keys = village.pair_of(start => (pupils.at(start).number, pupils.at(start.other()).number))
  before = village.pair_of(start => memories.of_rival.get(keys.at(start)) else Memory {})
  ridden = race.ride(evening, pupils, before)
  memories.of_rival[keys.gate] = ridden.memory_afterward(:gate)
  memories.of_rival[keys.shed] = ridden.memory_afterward(:shed)
  memories.matches = proof_only(memories.matches + [ridden])
  ridden
}

fn ranked(take standings: List<Standing>) -> List<Standing> {
  proved require every row, standing in standings { standing.pupil.number == row }
  claim is_permutation(result, old standings)
  claim every row in 1..result.size { rules.may_be_above(result[row - 1], result[row]) }

  standings.sort_by(standing => (-standing.points(), standing.duckings_suffered))
  standings
}

fn score(class: Class, edit standings: [Standing], ridden: Race, earlier: ProofOnly<List<Race>>) {
  proved require rules.are_classmates(class, ridden.pupils)
    and rules.is_tally(class, standings, earlier)
  claim rules.is_tally(class, standings, earlier + [ridden])

  spec before = standings
  (gate, shed) = (ridden.pupils.gate.number, ridden.pupils.shed.number)
  standings[gate].add(class, ridden, :gate, earlier)
  standings[shed].add(class, ridden, :shed, earlier)
  prove every row in 0..class.size {
    row == gate or row == shed or rules.is_row_for(class, before[row], earlier + [ridden])
  } by {
    if row != gate and row != shed {
      rules.bystander_is_unchanged(class, before[row], earlier, ridden)
    }
  }
}

fn Standing.add(
  edit self,
  class: Class,
  ridden: Race,
  start: Start,
  earlier: ProofOnly<List<Race>>,
) {
  proved require rules.are_classmates(class, ridden.pupils) and ridden.pupils.at(start) == @pupil
  proved require rules.is_row_for(class, self, earlier)
  claim @pupil == old @pupil and rules.is_row_for(class, self, earlier + [ridden])

  match ridden.winner() {
    none => @drawn += 1
    some(winner) if winner == start => @won += 1
    some(_) => @lost += 1
  }

  rival = start.other()
  @duckings_suffered += ridden.duckings(start)
  @duckings_by_victim[ridden.pupils.at(rival).number] += ridden.duckings(rival)
}

// Reversals decide, and then having a splash. A record that's only equaled stays with the match
// that set it, when the victim had less reason to know better.
fn is_finer(a: Race, b: Race) -> Bool {
  claim if a.reversals.size > b.reversals.size { result }
  claim if a.reversals.size < b.reversals.size { not result }

  (a.reversals.size, a.splashes() > 0) > (b.reversals.size, b.splashes() > 0)
}

fn finest_of(races: [Race]) -> Race {
  require not races.is_empty()
  claim races.has(result)
  claim every ridden in races { ridden.reversals.size <= result.reversals.size }

  var best = 0
  for index, ridden in races {
    if is_finer(ridden, races[best]) { best = index }
  }

  races[best]
}

fn return_match_of(ridden: Race, races: [Race]) -> Race {
  claim races.has(result)
  claim result.pupils.gate == ridden.pupils.shed and result.pupils.shed == ridden.pupils.gate

  swapped = Pair { gate: ridden.pupils.shed, shed: ridden.pupils.gate }
  races.first_where(other => other.pupils == swapped) else panic("every pair rides both ways")
}

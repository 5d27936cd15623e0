// What it means for a league to be fairly held, in terms of the list of all its matches.
import ./habits { Memory }
import ./pond_rules
import ./race { Race, Rider }
import ./race_rules { has_won, splashes }
import ./register { Class, Pupil }
import ./scoring { Standing }
import ./village { Pair, Start }

pub spec fn meetings(matches: [Race], number: Int, pupils: Pair<Pupil>) -> Int {
  matches.count(ridden => ridden.evening.number == number and ridden.pupils == pupils)
}

// On this evening, every pair rode once from each starting place, and nobody rode alone.
pub spec fn is_full_evening(class: [Pupil], matches: [Race], number: Int) -> Bool {
  every gate in class, shed in class {
    meetings(matches, number, Pair { gate, shed }) == if gate == shed { 0 } else { 1 }
  }
}

// Matches go by evening, and then in the class's order, by gate rider and then by shed rider.
pub spec fn comes_before(a: Race, b: Race) -> Bool {
  if a.evening.number != b.evening.number { return a.evening.number < b.evening.number }
  if a.pupils.gate.number != b.pupils.gate.number {
    return a.pupils.gate.number < b.pupils.gate.number
  }

  a.pupils.shed.number < b.pupils.shed.number
}

pub spec fn are_in_order(matches: [Race]) -> Bool {
  every index in 1..matches.size { comes_before(matches[index - 1], matches[index]) }
}

pub spec fn are_classmates(class: [Pupil], pupils: Pair<Pupil>) -> Bool {
  (gate, shed) = (pupils.gate, pupils.shed)
  gate.number < class.size
    and shed.number < class.size
    and gate.number != shed.number
    and class[gate.number] == gate
    and class[shed.number] == shed
}

// These are the matches of this many full evenings, in order, and there are no others.
pub spec fn are_all_matches(class: [Pupil], evenings: Int, matches: [Race]) -> Bool {
  matches.size == class.size * (class.size - 1) * evenings
    and (every ridden in matches {
      are_classmates(class, ridden.pupils) and 1 <= ridden.evening.number <= evenings
    })
    and (every number in 1..=evenings { is_full_evening(class, matches, number) })
    and are_in_order(matches)
}

pub proof fn one_more_evening(class: [Pupil], earlier: [Race], races: [Race], tonight: Int) {
  require every ridden in earlier { ridden.evening.number < tonight }
  require every ridden in races { ridden.evening.number == tonight }
  require every number in 1..tonight { is_full_evening(class, earlier, number) }
  require every gate in class, shed in class {
    races.count(ridden => ridden.pupils == Pair { gate, shed }) == if gate == shed { 0 } else { 1 }
  }

  claim every number in 1..=tonight { is_full_evening(class, earlier + races, number) }

  prove every number in 1..tonight { is_full_evening(class, earlier + races, number) }
}

spec fn is_before(pupils: Pair<Pupil>, row: Int, column: Int) -> Bool {
  pupils.gate.number < row or (pupils.gate.number == row and pupils.shed.number < column)
}

// These are the fixtures before that of pupil `row` against pupil `column`, once each and in order.
pub spec fn lists_all_before(
  class: [Pupil],
  fixtures: [Pair<Pupil>],
  row: Int,
  column: Int,
) -> Bool {
  (every pupils in fixtures {
    are_classmates(class, pupils) and is_before(pupils, row, column)
  })
    and (every at in 1..fixtures.size {
      is_before(fixtures[at - 1], fixtures[at].gate.number, fixtures[at].shed.number)
    })
    and every gate in class, shed in class {
      fixtures.count(pupils => pupils == Pair { gate, shed })
        == if gate != shed and is_before(Pair { gate, shed }, row, column) { 1 } else { 0 }
    }
}

spec fn is_carried_over(finisher: Rider, memory: Memory) -> Bool {
  was = finisher.memory
  memory.duckings_suffered == was.duckings_suffered
    and memory.duckings_given == was.duckings_given
    and memory.tricks_tried == was.tricks_tried
    and memory.matches_since_ducked == was.matches_since_ducked + 1
}

// This is what `me` came away with from the latest of these matches against this rival, if any.
// Both go by their numbers.
pub spec fn recalls(matches: [Race], me: Int, rival: Int, memory: Memory) -> Bool {
  latest = matches.last() else return memory == Memory {}
  finish = latest.frames.last() else return false
  (gate, shed) = (latest.pupils.gate.number, latest.pupils.shed.number)
  if gate == me and shed == rival { return is_carried_over(finish.gate, memory) }
  if gate == rival and shed == me { return is_carried_over(finish.shed, memory) }
  recalls(matches[..matches.size - 1], me, rival, memory)
}

// Both riders began each match with their own memory of that rival.
pub spec fn are_remembered(matches: [Race]) -> Bool {
  latest = matches.last() else return true
  start = latest.frames.first() else return false
  earlier = matches[..matches.size - 1]
  (gate, shed) = (latest.pupils.gate.number, latest.pupils.shed.number)
  recalls(earlier, gate, shed, start.gate.memory)
    and recalls(earlier, shed, gate, start.shed.memory)
    and are_remembered(earlier)
}

spec fn place_in(ridden: Race, pupil: Pupil) -> Start? {
  if ridden.pupils.gate == pupil {
    :gate
  } else if ridden.pupils.shed == pupil {
    :shed
  } else {
    none
  }
}

spec fn rival_place_in(ridden: Race, pupil: Pupil) -> Start? {
  if ridden.pupils.gate == pupil {
    :shed
  } else if ridden.pupils.shed == pupil {
    :gate
  } else {
    none
  }
}

pub spec fn wins(ridden: Race, pupil: Pupil) -> Bool {
  place_in(ridden, pupil) is some(start) and has_won(ridden.frames, start)
}

pub spec fn loses(ridden: Race, pupil: Pupil) -> Bool {
  rival_place_in(ridden, pupil) is some(start) and has_won(ridden.frames, start)
}

pub spec fn draws(ridden: Race, pupil: Pupil) -> Bool {
  place_in(ridden, pupil) is not none and not wins(ridden, pupil) and not loses(ridden, pupil)
}

pub spec fn own_splashes(ridden: Race, pupil: Pupil) -> Int {
  if place_in(ridden, pupil) is some(start) { splashes(ridden.frames, start) } else { 0 }
}

pub spec fn rival_splashes(ridden: Race, pupil: Pupil) -> Int {
  if rival_place_in(ridden, pupil) is some(start) { splashes(ridden.frames, start) } else { 0 }
}

pub spec fn adds_up(standing: Standing, matches: [Race]) -> Bool {
  pupil = standing.pupil
  standing.won == matches.count(ridden => wins(ridden, pupil))
    and standing.drawn == matches.count(ridden => draws(ridden, pupil))
    and standing.lost == matches.count(ridden => loses(ridden, pupil))
    and standing.duckings_suffered == matches.sum(ridden => own_splashes(ridden, pupil))
}

// How often the pupil with number `victim` went in, if this was a match against `pupil`.
pub spec fn splashes_of_victim(ridden: Race, pupil: Pupil, victim: Int) -> Int {
  if ridden.pupils.gate == pupil and ridden.pupils.shed.number == victim {
    splashes(ridden.frames, :shed)
  } else if ridden.pupils.shed == pupil and ridden.pupils.gate.number == victim {
    splashes(ridden.frames, :gate)
  } else {
    0
  }
}

pub spec fn duckings(matches: [Race], trickster: Pupil, victim: Int) -> Int {
  matches.sum(ridden => splashes_of_victim(ridden, trickster, victim))
}

pub spec fn lists_victims(class: [Pupil], standing: Standing, matches: [Race]) -> Bool {
  standing.duckings_by_victim.size == class.size
    and every victim, count in standing.duckings_by_victim {
      count == duckings(matches, standing.pupil, victim)
    }
}

pub spec fn is_row_for(class: [Pupil], standing: Standing, matches: [Race]) -> Bool {
  adds_up(standing, matches) and lists_victims(class, standing, matches)
}

pub proof fn bystander_is_unchanged(
  class: [Pupil],
  standing: Standing,
  earlier: [Race],
  ridden: Race,
) {
  require is_row_for(class, standing, earlier)
  require standing.pupil != ridden.pupils.gate and standing.pupil != ridden.pupils.shed
  claim is_row_for(class, standing, earlier + [ridden])
}

// In one match, only the rival counts toward a sum over the class.
proof fn one_rival(class: Class, ridden: Race, pupil: Pupil) {
  require are_classmates(class, ridden.pupils),
    pupil.number < class.size,
    class[pupil.number] == pupil
  claim class.sum(rival => splashes_of_victim(ridden, pupil, rival.number))
    == rival_splashes(ridden, pupil)
  claim class.sum(rival => splashes_of_victim(ridden, rival, pupil.number))
    == own_splashes(ridden, pupil)

  spec at = if ridden.pupils.gate == pupil {
    ridden.pupils.shed.number
  } else {
    ridden.pupils.gate.number
  }

  sum_differs_at(class, at, rival => splashes_of_victim(ridden, pupil, rival.number), _ => 0)
  sum_differs_at(class, at, rival => splashes_of_victim(ridden, rival, pupil.number), _ => 0)
}

proof fn rivals_add_up(class: Class, matches: [Race], pupil: Pupil) {
  require every ridden in matches { are_classmates(class, ridden.pupils) }
  require pupil.number < class.size, class[pupil.number] == pupil
  claim class.sum(rival => duckings(matches, pupil, rival.number))
    == matches.sum(ridden => rival_splashes(ridden, pupil))
  claim class.sum(rival => duckings(matches, rival, pupil.number))
    == matches.sum(ridden => own_splashes(ridden, pupil))

  prove every ridden in matches {
    class.sum(rival => splashes_of_victim(ridden, pupil, rival.number))
        == rival_splashes(ridden, pupil)
      and class.sum(rival => splashes_of_victim(ridden, rival, pupil.number))
        == own_splashes(ridden, pupil)
  } by {
    one_rival(class, ridden, pupil)
  }

  sum_by_rows_or_columns(
    class,
    matches,
    (rival, ridden) => splashes_of_victim(ridden, pupil, rival.number),
    rival => duckings(matches, pupil, rival.number),
    ridden => rival_splashes(ridden, pupil),
  )
  sum_by_rows_or_columns(
    class,
    matches,
    (rival, ridden) => splashes_of_victim(ridden, rival, pupil.number),
    rival => duckings(matches, rival, pupil.number),
    ridden => own_splashes(ridden, pupil),
  )
}

proof fn stays_dry(matches: [Race], pupil: Pupil) {
  require pupil.habit.follows is :never
  claim matches.sum(ridden => own_splashes(ridden, pupil)) == 0

  prove every ridden in matches { own_splashes(ridden, pupil) == 0 } by {
    if place_in(ridden, pupil) is some(start) {
      pond_rules.who_never_follows_is_never_wet(ridden, start)
    }
  }
}

// Who ducked whom adds up to the table's two columns: all the splashes of a pupil's rivals, and all
// of their own.
pub spec fn duckings_balance(standings: [Standing], matches: [Race]) -> Bool {
  every standing in standings {
    standing.duckings_by_victim.sum()
        == matches.sum(ridden => rival_splashes(ridden, standing.pupil))
      and standing.duckings_suffered == duckings_of(standing.pupil.number, standings)
  }
}

pub spec fn duckings_of(victim: Int, standings: [Standing]) -> Int {
  standings.sum(trickster => trickster.duckings_by_victim.get(victim) else 0)
}

// Until the end, the standings are in the class's order.
pub spec fn is_tally(class: [Pupil], standings: [Standing], matches: [Race]) -> Bool {
  standings.size == class.size and every row, standing in standings {
    standing.pupil == class[row] and is_row_for(class, standing, matches)
  }
}

pub proof fn one_row_each(class: Class, standings: [Standing], matches: [Race]) {
  require is_tally(class, standings, matches)
  claim every pupil in class { standings.count(standing => standing.pupil == pupil) == 1 }
}

pub proof fn duckings_add_up(class: Class, standings: [Standing], matches: [Race]) {
  require is_tally(class, standings, matches)
  require every ridden in matches { are_classmates(class, ridden.pupils) }
  claim duckings_balance(standings, matches)

  prove every standing in standings {
    standing.duckings_by_victim.sum()
      == matches.sum(ridden => rival_splashes(ridden, standing.pupil))
  } by {
    rivals_add_up(class, matches, standing.pupil)
  }

  prove every standing in standings {
    standing.duckings_suffered == duckings_of(standing.pupil.number, standings)
  } by {
    rivals_add_up(class, matches, standing.pupil)
    prove standings.map(trickster => trickster.duckings_by_victim.get(standing.pupil.number) else 0)
      == class.map(rival => duckings(matches, rival, standing.pupil.number))
  }
}

pub proof fn wary_rows_are_dry(standings: [Standing], matches: [Race]) {
  require every standing in standings { adds_up(standing, matches) }
  claim every standing in standings {
    if standing.pupil.habit.follows is :never { standing.duckings_suffered == 0 }
  } by {
    if standing.pupil.habit.follows is :never { stays_dry(matches, standing.pupil) }
  }
}

// More points come first, at two for a win and one for a dead heat, then the drier rider, and then
// whoever is listed first in the class.
pub spec fn may_be_above(a: Standing, b: Standing) -> Bool {
  advantage = 2 * (a.won - b.won) + a.drawn - b.drawn
  if advantage != 0 { return advantage > 0 }
  if a.duckings_suffered != b.duckings_suffered { return a.duckings_suffered < b.duckings_suffered }
  a.pupil.number < b.pupil.number
}

// The table has a row for each pupil, which adds up their matches, and the best come first.
pub spec fn is_table(class: [Pupil], standings: [Standing], matches: [Race]) -> Bool {
  standings.size == class.size
    and (every pupil in class { standings.count(standing => standing.pupil == pupil) == 1 })
    and (every standing in standings { is_row_for(class, standing, matches) })
    and duckings_balance(standings, matches)
    and (every standing in standings {
      if standing.pupil.habit.follows is :never { standing.duckings_suffered == 0 }
    })
    and every row in 1..standings.size { may_be_above(standings[row - 1], standings[row]) }
}

pub spec fn has_more_points(a: Standing, b: Standing) -> Bool {
  2 * a.won + a.drawn > 2 * b.won + b.drawn
}

pub spec fn place(standing: Standing, standings: [Standing]) -> Int {
  1 + standings.count(other => has_more_points(other, standing))
}

pub spec fn is_finest(finest: Race, matches: [Race]) -> Bool {
  matches.has(finest) and every ridden in matches { ridden.reversals.size <= finest.reversals.size }
}

pub spec fn is_return_match(other: Race, first: Race, matches: [Race]) -> Bool {
  matches.has(other)
    and other.evening == first.evening
    and other.pupils == Pair { gate: first.pupils.shed, shed: first.pupils.gate }
}

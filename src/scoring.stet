// The rows of the league table: adding matches to them, and putting them in order.
import ./league_rules as rules
import ./race { Race }
import ./register { Class, Pupil }
import ./village { Start }

pub data Standing {
  pupil: Pupil,
  won: Size = 0,
  drawn: Size = 0,
  lost: Size = 0,
  duckings_suffered: Size = 0,
  duckings_by_victim: List<Size> = [],  // how often this pupil ducked each, by their numbers
}

pub fn Standing.points(self) -> Int { 2 * @won + @drawn }

pub fn Standing.duckings_given(self) -> Int {
  // The league's claims are about this sum, so they hold of the column that's printed.
  claim result == @duckings_by_victim.sum()

  @duckings_by_victim.sum()
}

// The numbers of a row, as both Table 1 and the results give them.
pub fn Standing.columns(self) -> List<Int> {
  [@won, @drawn, @lost, @duckings_given(), @duckings_suffered, @points()]
}

// A row for each pupil, in the class's order, and the matches that they add up.
pub type Tally {
  pub readonly class: Class,
  standings: List<Standing>,
  pub readonly matches: ProofOnly<List<Race>>,
}
  claim rules.is_tally(@class, @standings, @matches)
  claim every ridden in @matches { rules.are_classmates(@class, ridden.pupils) }

pub fn Tally.new(class: Class) -> Tally {
  claim result.class == class and result.matches.is_empty()

  standings = class.map(pupil => Standing { pupil, duckings_by_victim: List.filled(class.size, 0) })
  Tally { class, standings, matches: proof_only([]) }
}

pub fn Tally.add(edit self, races: [Race]) {
  proved require every ridden in races { rules.are_classmates(@class, ridden.pupils) }
  claim @class == old @class and @matches == old @matches + races

  for index, ridden in races {
    score(@class, edit @standings, ridden, proof_only(@matches + races[..index]))
  }

  @matches = proof_only(@matches + races)
}

pub fn Tally.into_table(take self) -> List<Standing> {
  claim rules.is_table(old @class, result, old @matches)

  proof rules.one_row_each(@class, @standings, @matches)
  proof rules.duckings_add_up(@class, @standings, @matches)
  proof rules.wary_rows_are_dry(@standings, @matches)
  ranked(@standings)
}

fn ranked(take standings: List<Standing>) -> List<Standing> {
  proved require every row, standing in standings { standing.pupil.number == row }
  claim is_permutation(result, old standings)
  claim every row in 1..result.size { rules.may_be_above(result[row - 1], result[row]) }

  standings.sort_by(standing => (-standing.points(), standing.duckings_suffered))
  standings
}

fn score(class: Class, edit standings: [Standing], ridden: Race, earlier: ProofOnly<List<Race>>) {
  proved require rules.are_classmates(class, ridden.pupils)
    and rules.is_tally(class, standings, earlier)
  claim rules.is_tally(class, standings, earlier + [ridden])

  spec before = standings
  (gate, shed) = (ridden.pupils.gate.number, ridden.pupils.shed.number)
  standings[gate].add(class, ridden, :gate, earlier)
  standings[shed].add(class, ridden, :shed, earlier)
  prove every row in 0..class.size {
    row == gate or row == shed or rules.is_row_for(class, before[row], earlier + [ridden])
  } by {
    if row != gate and row != shed {
      rules.bystander_is_unchanged(class, before[row], earlier, ridden)
    }
  }
}

fn Standing.add(
  edit self,
  class: Class,
  ridden: Race,
  start: Start,
  earlier: ProofOnly<List<Race>>,
) {
  proved require rules.are_classmates(class, ridden.pupils) and ridden.pupils.at(start) == @pupil
  proved require rules.is_row_for(class, self, earlier)
  claim @pupil == old @pupil and rules.is_row_for(class, self, earlier + [ridden])

  match ridden.winner() {
    none => @drawn += 1
    some(winner) if winner == start => @won += 1
    some(_) => @lost += 1
  }

  rival = start.other()
  @duckings_suffered += ridden.duckings(start)
  @duckings_by_victim[ridden.pupils.at(rival).number] += ridden.duckings(rival)
}

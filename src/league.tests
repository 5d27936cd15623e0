import ./habits { Memory }
import ./register { Regular, usual_class }
import ./samples { FewHabits, splashes }
import ./village { Pair, Start }

type FewEvenings = Int where 1 <= it <= 3

// Every match of a league, ridden without the league's own bookkeeping. A rider's memory is
// whatever they came away with from the last match against that rival.
fn all_races(class: Class, seed: Int, evenings: Int) -> List<Race> {
  var races = List<Race>()
  for number in 1..=evenings {
    for gate in class {
      for shed in class {
        if gate == shed { continue }
        memories = Pair { gate: recall(races, gate, shed), shed: recall(races, shed, gate) }
        races.push(race.ride(Evening(seed, number), Pair { gate, shed }, memories))
      }
    }
  }

  races
}

fn recall(races: [Race], me: Pupil, rival: Pupil) -> Memory {
  for _, ridden in reverse races {
    if ridden.pupils == Pair { gate: me, shed: rival } { return ridden.memory_afterward(:gate) }
    if ridden.pupils == Pair { gate: rival, shed: me } { return ridden.memory_afterward(:shed) }
  }

  Memory {}
}

fn standing_from(class: Class, races: [Race], pupil: Pupil) -> Standing {
  var standing = Standing { pupil, duckings_by_victim: List.filled(class.size, 0) }
  for ridden in races {
    start = Start.all.first_where(place => ridden.pupils.at(place) == pupil) else continue
    mine = ridden.rider(start, ridden.seconds()).cyclist.yards_from_home()
    theirs = ridden.rider(start.other(), ridden.seconds()).cyclist.yards_from_home()
    if mine < theirs { standing.won += 1 }
    if mine == theirs { standing.drawn += 1 }
    if mine > theirs { standing.lost += 1 }
    standing.duckings_suffered += splashes(ridden, start)
    victim = class.find(ridden.pupils.at(start.other())) else panic("a stranger rode")
    standing.duckings_by_victim[victim] += splashes(ridden, start.other())
  }

  standing
}

fn rivals_splashes(races: [Race], pupil: Pupil) -> Int {
  races.sum(ridden => {
    Start.all
      .filter(start => ridden.pupils.at(start) == pupil)
      .sum(start => splashes(ridden, start.other()))
  })
}

test "the usual eight's table and finest match agree with a plain model" (
  seed: Int,
  evenings: FewEvenings,
) {
  set_time_limit(120s)
  check_against_model(usual_class, seed, evenings)
}

test "any class's table and finest match agree with a plain model" (
  habits: FewHabits,
  seed: Int,
  evenings: FewEvenings,
) {
  set_time_limit(120s)
  check_against_model(samples.class_with(habits), seed, evenings)
}

fn check_against_model(class: Class, seed: Int, evenings: FewEvenings) {
  league = hold(class, seed, evenings)
  races = all_races(class, seed, evenings)

  expect league.match_count() == races.size
  expect league.standings.sorted_by(standing => standing.pupil.number)
    == class.map(pupil => standing_from(class, races, pupil))
  expect league.standings.all(it => it.duckings_given() == rivals_splashes(races, it.pupil))
  expect league.standings
    .map(it => (-2 * it.won - it.drawn, it.duckings_suffered, it.pupil.number))
    .is_sorted()

  most = races.map(ridden => ridden.reversals.size).max() else panic("no matches")
  contenders = races.filter(ridden => ridden.reversals.size == most)
  first_wet =
    contenders.first_where(ridden => splashes(ridden, :gate) + splashes(ridden, :shed) > 0)
  expect league.finest == (first_wet else contenders[0])

  expect races.has(league.return_match)
  expect league.return_match.evening == league.finest.evening
  expect league.return_match.pupils.gate == league.finest.pupils.shed
  expect league.return_match.pupils.shed == league.finest.pupils.gate
}

test "of riders who are level on points, the drier is listed first" {
  var ties = 0
  for seed in 1..=8 {
    standings = hold(usual_class, seed, 1).standings
    for index in 1..standings.size {
      (above, below) = (standings[index - 1], standings[index])
      if above.points() != below.points() { continue }

      expect above.duckings_suffered <= below.duckings_suffered
      if above.duckings_suffered < below.duckings_suffered { ties += 1 }
    }
  }

  expect ties > 0
}

test "Wendy stays dry, and nobody ducks Brian twice" {
  races = all_races(usual_class, each(1..=3), 20)
  expect standing_from(usual_class, races, Regular.wendy.pupil()).duckings_suffered == 0
  expect standing_from(usual_class, races, Regular.brian.pupil()).duckings_suffered > 0
  expect usual_class.all(
    rival => recall(races, Regular.brian.pupil(), rival).duckings_suffered <= 1
  )
}

test "a class's table adds up what each pair would do alone, under other names" (
  habits: FewHabits,
  seed: Int,
) {
  set_time_limit(120s)
  class = samples.class_with(habits)
  together = hold(class, seed, 6)
  for me in class {
    var totals = List.filled(6, 0)
    for rival in class {
      if rival == me { continue }

      listed = [me, rival].sorted_by(pupil => pupil.number)
      pair: Class = [
        Pupil { number: 0, whole_name: "Zed", habit: listed[0].habit },
        Pupil { number: 1, whole_name: "Amy", habit: listed[1].habit },
      ]
      alone = hold(pair, seed, 6).standing_of(pair[if me == listed[0] { 0 } else { 1 }])
      expect together.standing_of(me).duckings_by_victim[rival.number] == alone.duckings_given()
      for column, number in alone.columns() { totals[column] += number }
    }

    expect together.standing_of(me).columns() == totals
  }
}

test "the leaders are the first rows, and whoever is level with the last of those" (
  habits: FewHabits,
  seed: Int,
) {
  set_time_limit(120s)
  season = hold(samples.class_with(habits), seed, 1)
  rows = season.standings
  for top in 1..=6 {
    var count = min(top, rows.size)
    while count < rows.size and rows[count].points() == rows[count - 1].points() { count += 1 }
    expect season.leaders(top) == rows[..count]
  }
}

import ./habits { Habit }
import ./league { lowest_place }
import ./register { Regular, usual_class }
import ./samples { one_evening }

// The texts of some SVG, each with the x that it's set at.
fn cells_of(svg: Str) -> List<(Text, Text)> {
  svg.split_text("<text x='").list()[1..].map(element => {
    content = element.cut('>').1 else panic("a tag is closed")
    ("{element.cut('\'').0}", "{content.cut('<').0}")
  })
}

fn without_tags(svg: Str) -> Text { svg.split('<').filter_map(part => part.cut('>').1).join("") }

// What's printed under a heading, from top to bottom.
fn column(season: League, heading: Str) -> List<Text> {
  cells = cells_of(draw(season, lowest_place, 1160).svg.text())
  (x, _) = cells.first_where(((_, text)) => text == heading) else panic("no such heading")
  cells.filter(((other_x, _)) => other_x == x)[1..].map(((_, text)) => text)
}

fn rows_of(season: League) -> List<Text> {
  season.standings.map(standing => row(season, standing, 1160).svg.into_text())
}

test "every number is under its own heading" {
  season = League {
    ..one_evening,
    standings: [
      Standing {
        pupil: Regular.cyril.pupil(),
        won: 1200,
        drawn: 3,
        lost: 4,
        duckings_by_victim: [2, 0, 3],
        duckings_suffered: 6,
      },
      Standing {
        pupil: Regular.tim.pupil(),
        won: 7,
        drawn: 8,
        lost: 9,
        duckings_by_victim: [0, 1, 9],
        duckings_suffered: 11,
      },
    ],
  }

  expect column(season, "Rider") == ["Cynical Cyril", "Trusting Tim"]
  expect column(season, "Habit")
    == ["Follows nobody. Tricks everybody.", "Follows anyone. Plays no tricks."]
  expect column(season, "Won") == ["1,200", "7"]
  expect column(season, "Drawn") == ["3", "8"]
  expect column(season, "Lost") == ["4", "9"]
  expect column(season, "Ducked others") == ["5", "10"]
  expect column(season, "Got wet") == ["6", "11"]
  expect column(season, "Points") == ["2,403", "22"]
}

test "riders who are level on points share the higher place" {
  season = League {
    ..one_evening,
    standings: [
      Standing { pupil: Regular.tim.pupil(), won: 5 },
      Standing { pupil: Regular.wendy.pupil(), won: 4, drawn: 2 },
      Standing { pupil: Regular.brian.pupil(), won: 4, drawn: 1 },
      Standing { pupil: Regular.cyril.pupil(), won: 3 },
      Standing { pupil: Regular.tessa.pupil(), won: 3, duckings_suffered: 1 },
      Standing { pupil: Regular.fergus.pupil(), drawn: 6, duckings_suffered: 2 },
      Standing { pupil: Regular.sylvia.pupil() },
    ],
  }

  expect rows_of(season).map(svg => cells_of(svg)[0].1) == ["1", "1", "3", "4", "4", "4", "7"]
}

test "the two riders of the replayed match are picked out" {
  banded = rows_of(one_evening).filter(svg => svg.contains("<rect"))
  pupils = one_evening.finest.pupils
  expect banded.map(svg => cells_of(svg)[1].1).sorted()
    == [pupils.gate.whole_name, pupils.shed.whole_name].sorted()
}

test "a habit from a file is put in words that give its N" {
  habits: List<Habit> = [
    Habit { follows: :always, tricks: :never },
    Habit { follows: :never, tricks: :always },
    Habit { follows: :until(1), tricks: :after(37) },
    Habit { follows: :sulks(1), tricks: :spare(99) },
    Habit { follows: :quits, tricks: :quits },
  ]
  cells = habits.map(
    habit => habit_cell(Pupil { number: 0, whole_name: "Sly Sylvia", habit }, 0).svg.into_text()
  )
  expect cells.map(svg => without_tags(svg)) == [
    "Follows anyone. Plays no tricks.",
    "Follows nobody. Tricks everybody.",
    "Follows a rival until ducked once. Tricks a rival after being ducked 37 times.",
    "Follows, but sulks for 1 match if ducked. Tricks until failures exceed successes by 99.",
    "Follows a rival when quits, or better. Tricks a rival until they are quits.",
  ]
}

test "the habits move over for a long name, and the widest are set smaller" {
  (name, habit_at, cell) = each(
    ("Zoë", 240, ">Zoë</text>"),
    ("W".repeat(12), 246, ">WWWWWWWWWWWW</text>"),
    ("{"W".repeat(11)} {"W".repeat(12)}", 345, "<tspan font-size='12'>WWW"),
  )
  season = league.hold(samples.class_of([("Al", :tim), (name, :tim)]), 1, 1)
  svg = draw(season, lowest_place, 1160).svg.into_text()
  expect svg.count("<text x='{habit_at}'") == 3 and svg.contains(cell)
}

// Fergus and Tim share first place.
test "a shortened table has the leaders' rows, and its note counts the others" {
  season = league.hold(usual_class, 165, 20)
  whole = rows_of(season)
  (top, count, ending) = each(
    (1, 2, " 6 others also rode."),
    (2, 2, " 6 others also rode."),
    (3, 3, " 5 others also rode."),
    (7, 7, " 1 other also rode."),
    (8, 8, ""),
    (100, 8, ""),
  )
  svg = draw(season, top, 1160).svg.into_text()
  expect svg.count("class='standing'") == count and whole[..count].all(it => svg.contains(it))
  expect without_tags(svg).trim().ends_with("and a dead heat one.{ending}")
}

// The league as plain text for a spreadsheet, with tabs between the fields. No name has a tab.
import ./league { League, Standing }
import ./race { Race }

// It uses no ports, so the same league always gives the same results.
pub fn render(season: League) -> Text uses nothing {
  var text = ""
  for standing in season.standings { text.add(row(season, standing)) }
  for trickster in season.class {
    for number, count in season.standing_of(trickster).duckings_by_victim {
      if count == 0 { continue }
      text.add("ducked\t{trickster.short_name()}\t{season.class[number].short_name()}\t{count}\n")
    }
  }

  text + replay_line(season.finest)
}

fn row(season: League, standing: Standing) -> Text {
  numbers = standing.columns().map(number => "{number}")
  "{season.place_of(standing)}\t{standing.pupil.name}\t{numbers.join("\t")}\n"
}

fn replay_line(ridden: Race) -> Text {
  (gate, shed) = (ridden.pupils.gate.short_name(), ridden.pupils.shed.short_name())
  "replay\t{ridden.evening.number}\t{gate}\t{shed}\t{ridden.reversals.size}\n"
}

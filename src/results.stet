// The league as plain text for a spreadsheet, with tabs between the fields. No name has a tab.
import ./league { League, Place }
import ./race { Race }
import ./register { Pupil }
import ./scoring { Standing }

// It uses no ports, so the same league always gives the same results.
pub fn render(season: League, top: Place) -> Text uses nothing {
  listed = season.leaders(top)
  var text = ""
  for standing in listed { text.add(row(season, standing)) }
  for trickster in season.class {
    for number, count in season.standing_of(trickster).duckings_by_victim {
      victim = season.class[number]
      if count == 0 or not is_either_listed(listed, trickster, victim) { continue }
      text.add("ducked\t{field(trickster.short_name())}\t{field(victim.short_name())}\t{count}\n")
    }
  }

  text + replay_line(season.finest)
}

// A row's two columns count its duckings with every rival, listed or not. The `ducked` lines have
// to add up to them, so a line is only left out if both of its pupils are.
fn is_either_listed(listed: [Standing], trickster: Pupil, victim: Pupil) -> Bool {
  listed.any(standing => standing.pupil == trickster or standing.pupil == victim)
}

fn row(season: League, standing: Standing) -> Text {
  numbers = standing.columns().map(number => "{number}")
  "{season.place_of(standing)}\t{field(standing.pupil.whole_name)}\t{numbers.join("\t")}\n"
}

fn replay_line(ridden: Race) -> Text {
  (gate, shed) = (ridden.pupils.gate.short_name(), ridden.pupils.shed.short_name())
  "replay\t{ridden.evening.number}\t{field(gate)}\t{field(shed)}\t{ridden.reversals.size}\n"
}

// A name as a spreadsheet has to be given it, so that it's neither run as a formula nor read as a
// quotation.
fn field(name: Str) -> Text {
  inert: Text = if name.get(0) is some('=' | '+' | '-' | '@') { "'{name}" } else { name }
  if inert.has('"') { "\"{inert.replace("\"", "\"\"")}\"" } else { inert }
}

// Table 1.
import markup
import ./habits { Following, Tricking }
import ./layout { Block, faint_ink, ink, tint }
import ./league { League, Standing }
import ./register { Pupil }
import ./words { times }

const row_height = 27
const first_number_x = 660
const column_width = 98
const headings: List<Text> = ["Won", "Drawn", "Lost", "Ducked others", "Got wet", "Points"]

pub fn draw(season: League, width: Int) -> Block {
  rule: Html = "<path d='M0 0H{width}' stroke='{ink}'/>"
  rows = season.standings.map(standing => row(season, standing, width))
  layout.stack([
    layout.heading(
      "Table 1. The league after {season.evenings.with_noun("evening", "evenings")}",
      width,
    ),
    header(),
    layout.stack(rows),
    Block { svg: rule, height: 6 },
    layout.paragraph(
      "Every evening each pair raced twice over the same lanes, once from each starting place. "
        + "A win is worth two points, and a dead heat one.",
      width,
      size: 14,
    ),
  ])
}

fn header() -> Block {
  svg: Html = """
    <g font-size='14' font-style='italic' fill='{faint_ink}'>
    <text x='42' y='12'>Rider</text><text x='240' y='12'>Habit</text>{cells(headings, 12)}
    </g>
    """
  Block { svg, height: 20 }
}

fn row(season: League, standing: Standing, width: Int) -> Block {
  is_replayed =
    standing.pupil == season.finest.pupils.gate or standing.pupil == season.finest.pupils.shed
  band: Html = if is_replayed {
    "<rect width='{width}' height='{row_height - 1}' fill='{tint}'/>"
  } else {
    ""
  }

  svg: Html = """
    {band}<g class='standing' font-size='16'>
    <text x='24' y='19' text-anchor='end'>{season.place_of(standing)}</text>
    <text x='42' y='19' font-weight='bold'>{standing.pupil.name}</text>
    <text x='240' y='19' font-style='italic'>{habit_in_words(standing.pupil)}</text>
    {cells(standing.columns().map(number => number.with_commas()), 19)}</g>
    """
  Block { svg, height: row_height }
}

fn habit_in_words(pupil: Pupil) -> Text {
  if pupil.regular is some(regular) { return regular.description }
  "{following_in_words(pupil.habit.follows)} {tricking_in_words(pupil.habit.tricks)}"
}

fn following_in_words(follows: Following) -> Text {
  match follows {
    :everybody => "Follows anyone."
    :nobody => "Follows nobody."
    :until(duckings) => "Follows a rival until ducked {times(duckings)}."
    :sulks(matches) => "Follows, but sulks for {matches.with_noun("match", "matches")} if ducked."
    :quits => "Follows a rival when quits, or better."
  }
}

fn tricking_in_words(tricks: Tricking) -> Text {
  match tricks {
    :everybody => "Tricks everybody."
    :nobody => "Plays no tricks."
    :after(duckings) => "Tricks a rival after being ducked {times(duckings)}."
    :spare(failures) => "Tricks until failures exceed successes by {failures}."
    :quits => "Tricks a rival until they are quits."
  }
}

fn cells(texts: [Text], y: Int) -> List<Html> {
  var parts = List<Html>()
  for index, text in texts {
    parts.push(
      "<text x='{first_number_x + index * column_width}' y='{y}' text-anchor='end'>{text}</text>"
    )
  }

  parts
}

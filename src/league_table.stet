// Table 1.
import markup
import ./habits { Following, Tricking }
import ./layout { Block, faint_ink, ink, tint }
import ./league { League, Place }
import ./page_safe
import ./register { Class, Pupil }
import ./scoring { Standing }
import ./typeface
import ./words { times }

const name_x = 42
const name_gap = 12
const min_habit_x = 240
const max_habit_x = 345
const first_number_x = 660
const column_width = 98
const headings: List<Text> = ["Won", "Drawn", "Lost", "Ducked others", "Got wet", "Points"]

pub fn draw(season: League, top: Place, width: Int) -> Block {
  rule: Html = "<path d='M0 0H{width}' stroke='{ink}'/>"
  rows = season.leaders(top).map(standing => row(season, standing, width).with_break_above())
  layout.stack([
    layout.heading(
      "Table 1. The league after {season.evenings.with_noun("evening", "evenings")}",
      width,
    ),
    header(habit_x(season.class)),
    layout.stack(rows),
    Block { svg: rule, height: 6 },
    layout.paragraph(note(season.standings.size - rows.size), width, size: 14),
  ])
}

fn note(left_out: Int) -> Text {
  rules = "Every evening each pair raced twice over the same lanes, once from each starting place. "
    + "A win is worth two points, and a dead heat one."
  if left_out == 0 { rules } else { "{rules} {left_out.with_noun("other", "others")} also rode." }
}

// The habits move over for long names, as far as they can without meeting the numbers.
fn habit_x(class: Class) -> Int {
  widest = class.map(pupil => typeface.width(page_safe.whole_name(pupil), 16, :bold)).max()
    else panic("a class has pupils")
  (name_x + widest + name_gap).clamp(min_habit_x, max_habit_x)
}

fn header(habit_at: Int) -> Block {
  svg: Html = """
    <g font-size='14' font-style='italic' fill='{faint_ink}'>
    <text x='{name_x}' y='12'>Rider</text><text x='{habit_at}' y='12'>Habit</text>{cells(headings, 12)}
    </g>
    """
  Block { svg, height: 20 }
}

fn row(season: League, standing: Standing, width: Int) -> Block {
  habit_at = habit_x(season.class)
  habit = habit_cell(standing.pupil, habit_at)
  baseline = habit.height / 2 + 6
  name = page_safe.whole_name(standing.pupil)
  name_size = typeface.smaller_size(name, habit_at - name_gap - name_x, 16, :bold)
  is_replayed =
    standing.pupil == season.finest.pupils.gate or standing.pupil == season.finest.pupils.shed
  band: Html = if is_replayed {
    "<rect width='{width}' height='{habit.height - 1}' fill='{tint}'/>"
  } else {
    ""
  }

  svg: Html = """
    {band}<g class='standing' font-size='16'>
    <text x='24' y='{baseline}' text-anchor='end'>{season.place_of(standing)}</text>
    <text x='{name_x}' y='{baseline}' font-weight='bold'>{typeface.set(name, name_size)}</text>
    {habit.svg}
    {cells(standing.columns().map(number => number.with_commas()), baseline)}</g>
    """
  Block { svg, height: habit.height }
}

// The usual eight's own words take one line. Anyone else has a line for each half of their habit.
fn habit_cell(pupil: Pupil, x: Int) -> Block {
  if pupil.regular is some(regular) {
    return Block {
      svg: "<text x='{x}' y='19' font-style='italic'>{regular.description}</text>",
      height: 27,
    }
  }

  (follows, tricks) =
    (following_in_words(pupil.habit.follows), tricking_in_words(pupil.habit.tricks))
  Block {
    svg: "<text x='{x}' y='15' font-style='italic' font-size='14'>{follows} <tspan x='{x}' y='31'>{tricks}</tspan></text>",
    height: 38,
  }
}

fn following_in_words(follows: Following) -> Text {
  match follows {
    :always => "Follows anyone."
    :never => "Follows nobody."
    :until(duckings) => "Follows a rival until ducked {times(duckings)}."
    :sulks(matches) => "Follows, but sulks for {matches.with_noun("match", "matches")} if ducked."
    :quits => "Follows a rival when quits, or better."
  }
}

fn tricking_in_words(tricks: Tricking) -> Text {
  match tricks {
    :always => "Tricks everybody."
    :never => "Plays no tricks."
    :after(duckings) => "Tricks a rival after being ducked {times(duckings)}."
    :spare(failures) => "Tricks until failures exceed successes by {failures}."
    :quits => "Tricks a rival until they are quits."
  }
}

fn cells(texts: [Text], y: Int) -> List<Html> {
  var parts = List<Html>()
  for index, text in texts {
    parts.push(
      "<text x='{first_number_x + index * column_width}' y='{y}' text-anchor='end'>{text}</text>"
    )
  }

  parts
}

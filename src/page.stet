// The textbook page, as one SVG.
import markup
import ./arrows
import ./exercises
import ./figure_fog
import ./figure_method
import ./figure_truth
import ./layout { Block, faint_ink, ink, paper }
import ./league { League, Place }
import ./league_table
import ./page_safe
import ./race { Race }
import ./replay { Replay }
import ./story
import ./survey
import ./village { Start }
import ./words

const title = "Follow Me Into the Pond"
const margin = 40
const text_width = 1160

// Chromium rounds a width of 100% up, to a little more than it prints.
const print_style: Html = """
  <style>@media print \{
  svg:root \{ width: 99%; height: calc(100vh * var(--height) / var(--first-sheet)) }
  }</style>
  """

// It uses no ports, so the same league always gives the same page.
pub fn render(season: League, top: Place) -> Text uses markup.any_html {
  body = layout.stack([
    masthead(season),
    introduction(season),
    layout.space(18),
    figures(season.finest),
    layout.space(20),
    arrows.key(season.finest, text_width),
    layout.space(20),
    league_table.draw(season, top, text_width),
    layout.space(24),
    exercises.draw(season, top, text_width),
  ])
  width = text_width + 2 * margin
  height = body.height + 2 * margin
  sheet = first_sheet(width, height, body.breaks.map(y => margin + y))
  document: Html = """
    <svg xmlns='http://www.w3.org/2000/svg' viewBox='0 0 {width} {height}' width='{width}' height='{height}'
     font-family='Times New Roman, Times, Liberation Serif, serif' fill='{ink}'
     style='--height: {height}; --first-sheet: {sheet}'>
    <title>{title}</title>
    {print_style}
    <rect width='{width}' height='{height}' fill='{paper}'/>
    {body.placed(margin, margin)}</svg>

    """
  document.xml()
}

// How much of the page's height is printed on the first sheet. A browser cuts a picture wherever
// the sheet ends, even through a line of type, so this ends at a break. It's long enough that
// upright Letter or A4 has room for the page's width, and that no class fills a second sheet.
fn first_sheet(width: Int, height: Int, breaks: [Int]) -> Int {
  breaks.first_where(y => y >= width * 3 / 2) else height
}

expect first_sheet(100, 240, [140, 160, 200]) == 160 and first_sheet(100, 170, [140]) == 170

fn masthead(season: League) -> Block {
  svg: Html = """
    <g font-size='13' letter-spacing='2' fill='{faint_ink}'>
    <text y='4'>ELEMENTARY DECEPTION FOR SCHOOLS</text>
    <text x='{text_width}' y='4' text-anchor='end'>WORKED EXAMPLE No. {season.seed}</text>
    </g>
    <path d='M0 13H{text_width}' stroke='{ink}' stroke-width='2'/>
    <text y='58' font-size='40' font-weight='bold'>{title}</text>
    """
  Block { svg, height: 72 }
}

fn introduction(season: League) -> Block {
  principle =
    "A cyclist who is lost in fog may feel for the signpost, which is slow, or follow the "
      + "amber pedal reflectors ahead, which is usually safe."
  layout.paragraph("{principle} {setting(season)}", text_width, size: 17)
}

fn setting(season: League) -> Text {
  ridden = season.finest
  evening = ridden.evening
  known = village.pair_of(start => words.listed(evening.known.at(start).map(it => it.label)))
  names = village.pair_of(start => page_safe.whole_name(ridden.pupils.at(start)))
  matches = "the league’s {season.match_count().with_commas()} matches"
  record = if ridden.reversals.is_empty() {
    "The lead never changed hands, in this or any other of {matches}"
  } else {
    "The lead changed hands {words.times(ridden.reversals.size)}, which none of {matches} bettered"
  }

  "On evening {evening.number.with_commas()}, nobody could see beyond {evening.visibility_yards} yards. "
    + "{names.gate} (mustard) set off from the {Start.gate.label}, knowing only {known.gate}. "
    + "{names.shed} (teal) set off from the {Start.shed.label}, "
    + "{Start.gate.yard - Start.shed.yard} yards behind, knowing only {known.shed}. "
    + "{record}, and {story.outcome(ridden)}."
}

fn figures(ridden: Race) -> Block {
  film = Replay(ridden)
  left = layout.stack([figure_fog.draw(ridden, film), layout.space(32), figure_method.draw(ridden)])
  layout.beside(left, figure_truth.draw(ridden, film), text_width - survey.width)
}

// The textbook page, as one SVG.
import markup
import ./arrows
import ./exercises
import ./figure_fog
import ./figure_truth
import ./layout { Block, faint_ink, ink, paper }
import ./league { League }
import ./league_table
import ./race { Race }
import ./replay { Replay }
import ./survey

const title = "Follow Me Into the Pond"
const margin = 40
const text_width = 1160

pub fn render(season: League) -> Text {
  body = layout.stack([
    masthead(season),
    figures(season.finest),
    layout.space(20),
    arrows.key(season.finest, text_width),
    layout.space(20),
    league_table.draw(season, text_width),
    layout.space(24),
    exercises.draw(season, text_width),
  ])
  width = text_width + 2 * margin
  height = body.height + 2 * margin
  document: Html = """
    <svg xmlns='http://www.w3.org/2000/svg' viewBox='0 0 {width} {height}' width='{width}' height='{height}'
     font-family='Times New Roman, Times, Liberation Serif, serif' fill='{ink}'>
    <title>{title}</title>
    <rect width='{width}' height='{height}' fill='{paper}'/>
    {body.placed(margin, margin)}</svg>

    """
  document.xml()
}

fn masthead(season: League) -> Block {
  svg: Html = """
    <g font-size='13' letter-spacing='2' fill='{faint_ink}'>
    <text y='4'>ELEMENTARY DECEPTION FOR SCHOOLS</text>
    <text x='{text_width}' y='4' text-anchor='end'>WORKED EXAMPLE No. {season.seed}</text>
    </g>
    <path d='M0 13H{text_width}' stroke='{ink}' stroke-width='2'/>
    <text y='58' font-size='40' font-weight='bold'>{title}</text>
    """
  Block { svg, height: 72 }
}

fn figures(ridden: Race) -> Block {
  film = Replay(ridden)
  layout.beside(
    figure_fog.draw(ridden, film),
    figure_truth.draw(ridden, film),
    text_width - survey.width,
  )
}

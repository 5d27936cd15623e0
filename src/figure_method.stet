// Figure 3: how the trick is done.
import markup
import ./layout { Block, faint_ink, ink }
import ./race { Race }
import ./story

// The jumper is the only part with no stroke of its own, so it takes its color from outside.
const drawing: Html = embed "art/method.svg"
const width = 340
const height = 180

// It's posed by whoever first tries the trick in this match.
pub fn draw(ridden: Race) -> Block {
  trick = story.incidents(ridden).first_where(it => it.deed is :trick(_, _))
  jumper = trick.map(it => layout.color_of(it.rider).fill) else faint_ink
  svg: Html = """
    <g stroke='{jumper}'>{drawing}</g><rect width='{width}' height='{height}' fill='none' stroke='{ink}'/>
    """
  caption = layout.paragraph("The method. Compare Figure 1.", width, size: 15, lead_in: "Figure 3.")
  layout.stack([Block { svg, height: height + 8 }, caption])
}

// Figure 2: the match from above, with the fog left out.
import markup
import ./arrows
import ./layout { Block, ink }
import ./race { Race }
import ./scenery
import ./survey

pub fn draw(ridden: Race) -> Block {
  svg: Html = """
    <g id='figure-2'>{scenery.draw()}{arrows.on_map(ridden)}
    <rect width='{survey.width}' height='{survey.height}' fill='none' stroke='{ink}'/></g>
    """
  caption = layout.paragraph(
    "The truth, from above. The fog has been removed for clarity. "
      + "{ridden.pupils.gate.first_name} is shown in mustard and {ridden.pupils.shed.first_name} in teal.",
    survey.width,
    size: 15,
    lead_in: "Figure 2.",
  )
  layout.stack([Block { svg, height: survey.height + 8 }, caption])
}

// The lettered arrows and the splashes on the map, and the key to them.
import markup
import ./cyclist { water_yards }
import ./layout { Block, bright_paper }
import ./page_safe
import ./race { Race }
import ./story { Incident }
import ./survey { Point, Pose, coordinates }
import ./typeface

// An arrow runs through `points`, and has its letter at the tail.
fn route(incident: Incident) -> List<Point> {
  turning = incident.turning
  match incident.deed {
    :overtaking(_) =>
      [-15, -12, -9, -6, -3].map(yards => survey.on_lane(turning.yard + yards).aside(-22))
    :trick(_, _) => [(7.0, -62.0), (9.5, -55.0), (11.0, -46.0), (11.7, -37.0)].map(
      ((yards, aside)) => survey.on_wrong_branch(turning, yards).aside(aside)
    )
    :ducking(_) => [(4.5, 21.0), (9.0, 19.0), (13.0, 17.0), (16.0, 14.0)].map(
      ((yards, aside)) => survey.on_wrong_branch(turning, yards).aside(aside)
    )
  }
}

pub fn on_map(ridden: Race) -> Html {
  var parts = List<Html>()
  for incident in story.incidents(ridden) {
    if incident.deed is :ducking(_) { parts.push(splash(ridden, incident)) }
    parts.push(arrow(incident))
  }

  Html.join(parts)
}

fn arrow(incident: Incident) -> Html {
  points = route(incident)
  tip = points[points.size - 1]
  head = Pose { at: tip, heading: (tip - points[points.size - 2]).normalize_or_zero() }
  color = layout.color_of(incident.rider)
  """
    <g class='arrow'><path d='M{points.map(at => coordinates(at)).join("L")}' fill='none'
     stroke='{color.line}' stroke-width='2.6' stroke-linejoin='round'/>
    <path d='M6 0L-6-5.5L-3.5 0L-6 5.5z' fill='{color.line}'
     transform='translate({coordinates(tip)}) rotate({head.degrees().to_fixed(0)})'/>
    {badge(incident, points[0])}</g>

    """
}

fn badge(incident: Incident, at: Point) -> Html {
  color = layout.color_of(incident.rider)
  """
    <g transform='translate({coordinates(at)})'><circle r='9.5' fill='{bright_paper}' stroke='{color.line}' stroke-width='2'/>
    <text y='4.5' text-anchor='middle' font-size='14' font-weight='bold'>{incident.letter}</text></g>
    """
}

// A label goes beside its splash, or above or below if the name is long. Either way, it has to
// leave room for that of the splash across the pond.
const room_beside_splash = 56
const room_over_splash = 136

// The name is set at this size if it fits. `typeface` only measures whole sizes, so it's measured
// at the next one up, which errs on the safe side.
const splash_name_size = 11.5
const splash_measuring_size = 12

fn splash(ridden: Race, incident: Incident) -> Html {
  at = survey.on_wrong_branch(incident.turning, F64(water_yards)).at
  name = "({page_safe.rider_name(ridden, incident.rider)})"
  (is_left, is_high) = (at.x < survey.pond_center.x, at.y < survey.pond_center.y)
  (label_x, label_y) = if typeface.width(name, splash_measuring_size) <= room_beside_splash {
    (if is_left { 42 } else { -42 }, if is_high { 10 } else { -16 })
  } else {
    (0, if is_high { 29 } else { -34 })
  }

  size = typeface.smaller_size(name, room_over_splash, splash_measuring_size).map(it => F64(it))
    else splash_name_size
  """
    <g class='splash' transform='translate({coordinates(at)})'>
    <path d='M0-17L3-8L11-14L8-5L18-4L9 2L15 11L5 8L2 18L-3 8L-12 13L-8 4L-18 0L-8-4L-12-13L-3-8z'
     fill='#fff' stroke='#12706f' stroke-linejoin='round'/>
    <g transform='translate({label_x} {label_y})' text-anchor='middle' font-size='13'>
    <text font-weight='bold'>Splash</text><text y='13' font-size='{size}'>{name}</text></g></g>

    """
}

// Two columns, which are read down and then across.
pub fn key(ridden: Race, width: Int) -> Block {
  if ridden.reversals.is_empty() { return layout.space(0) }

  column_width = (width - layout.gutter) / 2
  entries = story.incidents(ridden).map(incident => key_entry(ridden, incident, column_width))
  half = entries.size.ceil_div(2)
  layout.stack([
    layout.heading("Key to the arrows, each of which is a change of lead", width),
    layout.beside(
      layout.stack(entries[..half]),
      layout.stack(entries[half..]),
      column_width + layout.gutter,
    ),
  ])
}

fn key_entry(ridden: Race, incident: Incident, width: Int) -> Block {
  indent = 30
  words = layout.paragraph(
    incident.sentence(ridden),
    width - indent,
    size: 15,
    lead_in: "{incident.turning.label}, {incident.second} s.",
  )
  Block {
    svg: "<g class='key'>{badge(incident, survey.point(11, 10))}{words.placed(indent, 0)}</g>",
    height: words.height + 8,
  }
}

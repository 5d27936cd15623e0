// Figure 2: the match from above, with the fog left out.
import markup
import ./arrows
import ./cyclist { Doing }
import ./direction
import ./layout { Block, faint_ink, ink }
import ./page_safe
import ./race { Race }
import ./replay { Replay }
import ./scenery
import ./strip
import ./survey { Point, Pose }
import ./typeface
import ./village { Start }

pub fn draw(ridden: Race, film: Replay) -> Block {
  riders = Start.all.map(start => rider(ridden, film, start))
  svg: Html = """
    <g id='figure-2'>{scenery.draw()}{arrows.on_map(ridden)}{riders}
    <rect width='{survey.width}' height='{survey.height}' fill='none' stroke='{ink}'/></g>
    """
  caption = layout.paragraph(
    "The truth, from above. The fog has been removed for clarity, and time passes more slowly near the pond.",
    survey.width,
    size: 15,
    lead_in: "Figure 2.",
  )
  layout.stack([Block { svg, height: survey.height }, commentary(ridden, film), caption])
}

fn rider(ridden: Race, film: Replay, start: Start) -> Html {
  cyclists = ridden.frames.map(frame => frame.at(start).cyclist)
  poses = cyclists.map(it => survey.pose_of(it))
  color = layout.color_of(start)

  // Each keeps to one side of the lane, so that both can be seen when they pass.
  side = match start {
    :gate => -4
    :shed => 4
  }

  bicycle: Html = """
    <g transform='translate(0 {side}) scale(1.15)' stroke='{ink}' stroke-linecap='round'>
    <path d='M12 0L42-9Q46 0 42 9z' fill='{color.fill}' opacity='.3' stroke='none'/>
    <path d='M-14 0H13' stroke-width='2.6'/><path d='M7-6.5V6.5' stroke-width='1.6'/>
    <path d='M-2-6L7-5.5M-2 6L7 5.5' stroke='{color.line}' stroke-width='2.6'/>
    <ellipse cx='-3' rx='5.5' ry='7.5' fill='{color.fill}'/><circle cx='-1' r='3.6' fill='#fffaf0'/></g>
    """
  turned = film.turning(unwound_degrees(poses), bicycle)
  cranking = film.showing(cyclists.map(it => it.doing is :cranking), spinning_ring(color.line))
  ripples = film.showing(cyclists.map(it => it.is_wet()), ripple)
  sprite: Html = "{ripples}{cranking}{turned}{name_tag(ridden, film, start)}"
  "<g class='rider'>{film.moving(poses.map(pose => pose.at), sprite)}</g>"
}

// Each angle is within half a turn of the one before, so that no bicycle spins the long way round.
fn unwound_degrees(poses: [Pose]) -> List<F64> {
  var angles = List<F64>(), previous = 0.0
  for pose in poses {
    previous = pose.degrees() + 360 * ((previous - pose.degrees()) / 360).round()
    angles.push(previous)
  }

  angles
}

fn spinning_ring(color: Str) -> Html {
  spin: Html = """
    <animateTransform attributeName='transform' type='rotate' to='360' dur='1.6s' repeatCount='indefinite'/>
    """
  "<circle r='17' fill='none' stroke='{color}' stroke-width='2' stroke-dasharray='8 5.35'>{spin}</circle>"
}

const ripple: Html = """
  <circle r='24' fill='none' stroke='#fff' stroke-width='3'>
  <animate attributeName='r' values='10;36' dur='.7s' repeatCount='indefinite'/>
  <animate attributeName='stroke-opacity' values='1;0' dur='.7s' repeatCount='indefinite'/></circle>
  """

const tag_rise = 25.0
const tag_type_size = 12

// The two tags go on opposite sides of the lane, so that neither hides the other.
fn name_tag(ridden: Race, film: Replay, start: Start) -> Html {
  name = page_safe.rider_name(ridden, start)
  color = layout.color_of(start)
  half_width = tag_half_width(name)
  offsets = ridden.frames.map(frame => {
    me = frame.at(start).cyclist
    heading = survey.pose_of(me).heading * if me.doing is :returning { -1.0 } else { 1.0 }
    on_the_left: Start = if frame.shed.cyclist.doing is :luring | :cranking { :shed } else { :gate }
    side = if start == on_the_left { -1.0 } else { 1.0 }
    offset = survey.point(-heading.y * F64(half_width + 16), heading.x * tag_rise) * side
    kept_on_map(offset, survey.pose_of(me).at, F64(half_width))
  })

  tag: Html = """
    <rect x='{-half_width}' y='-8' width='{2 * half_width}' height='16' rx='8' fill='{color.fill}' stroke='{color.line}'/>
    <text y='4' text-anchor='middle' font-size='{tag_type_size}' font-weight='bold' fill='{color.lettering}'>{name}</text>
    """
  film.moving(offsets, tag)
}

// Six pixels for each character, with room for the round ends, suits an ordinary name. Wide letters
// would run out of that, so the name is also measured, and gets at least a narrow margin.
fn tag_half_width(name: Str) -> Int {
  by_count = 7 + 3 * direction.count_without_marks(name)
  by_measure = 3 + typeface.width(name, tag_type_size, :bold) / 2
  max(by_count, by_measure)
}

// A tag that's too long to go beside its rider, at the edge of the map, goes above or below.
fn kept_on_map(offset: Point, rider_at: Point, half_width: F64) -> Point {
  x = offset.x.clamp(half_width - rider_at.x, F64(survey.width) - half_width - rider_at.x)
  if x == offset.x {
    offset
  } else {
    survey.point(x, if offset.y < 0 { -tag_rise } else { tag_rise })
  }
}

table describe(doing: Doing) -> Str {
  :riding    => "is riding home."
  :following => "is following the dots."
  :groping   => "is feeling for the signpost."
  :luring    => "is slipping down to the bank."
  :cranking  => "is turning the pedals by hand."
  :misled    => "is riding on with confidence."
  :wet(_)    => "is in the pond."
  :returning => "is going back to the lane."
}

// A strip under the map, with a clock and what each rider is doing.
fn commentary(ridden: Race, film: Replay) -> Block {
  lines = Start.all.map(start => running_line(ridden, film, start))
  clock = film.saying(List.filled_by(ridden.frames.size, second => "{second} s"), 45)
  svg: Html = """
    {strip.background(survey.width)}{lines}
    <g id='clock' transform='translate({survey.width - 12} {strip.baseline})' text-anchor='end' fill='{faint_ink}'>{clock}</g>
    """
  Block { svg, height: strip.height_with_gap }
}

fn running_line(ridden: Race, film: Replay, start: Start) -> Html {
  name = page_safe.rider_name(ridden, start)
  var lines = ridden.frames.map(frame => "{name} {describe(frame.at(start).cyclist.doing)}")
  if ridden.rider(start, ridden.seconds()).cyclist.yards_from_home() <= 0 {
    lines[ridden.seconds()] = "{name} is home."
  }

  """
    <g class='commentary' transform='translate({strip.text_x + 370 * Int(start)} {strip.baseline})'>
    {strip.dot(start, 0, 0)}{film.saying(lines, 335)}</g>
    """
}

// Figure 1: what the follower sees. It's drawn from the follower's own View and position, so it
// can't give away anything that they couldn't tell.
import markup
import ./cyclist { Cyclist }
import ./habits { Reflectors }
import ./layout { Block, ink }
import ./page_safe
import ./race { Race, Rider }
import ./replay { Replay }
import ./strip
import ./survey { Point, point }
import ./village { Pair, Start }

const width = 340
const height = 320
const horizon = 125

// The fog, the two pedals (in units of half the distance between them), and the pond from within.
const fog: Html = embed "art/fog.svg"
const bobbing_pedals: Html = embed "art/bobbing_pedals.svg"

const still_pedals: Html =
  "<use href='#reflector' x='-1' y='-.4'/><use href='#reflector' x='1' y='.4'/>"

const duck_at_eye_level: Html = embed "art/duck_at_eye_level.svg"

pub fn draw(ridden: Race, film: Replay) -> Block {
  starts = ridden.frames.map(frame => follower(frame))
  followers = List.filled_by(starts.size, second => ridden.rider(starts[second], second))
  lines = List.filled_by(starts.size, second => {
    "{page_safe.rider_name(ridden, starts[second])} sees {describe(followers[second])}."
  })

  markers = Start.all.map(start => {
    film.showing(starts.map(it => it == start), strip.dot(start, strip.text_x, strip.baseline))
  })

  pond = film.showing(followers.map(rider => rider.cyclist.is_wet()), duck_at_eye_level)
  svg: Html = """
    <g id='figure-1'><clipPath id='window'><rect width='{width}' height='{height}'/></clipPath>
    <g clip-path='url(#window)'>{fog}
    <g id='dots'>{dots(followers, ridden.evening.visibility_yards, film)}</g><g id='duck-met'>{pond}</g></g>
    <rect width='{width}' height='{height}' fill='none' stroke='{ink}'/>
    <g transform='translate(0 {height})'>{strip.background(width)}
    {markers}<g id='sighting' transform='translate({strip.text_x} {strip.baseline})'>{film.saying(lines, width - 40)}</g></g></g>
    """
  caption = layout.paragraph(
    "What the follower sees. When the riders change places, so does the artist.",
    width,
    size: 15,
    lead_in: "Figure 1.",
  )
  layout.stack([Block { svg, height: height + strip.height_with_gap }, caption])
}

// Whoever is being fooled, or else has dots in front of them, or else is farther from home.
fn follower(frame: Pair<Rider>) -> Start {
  Start.all.first_where(start => frame.at(start).cyclist.doing is :misled | :wet(_))
    else Start.all.first_where(start => frame.at(start).view.reflectors is not none)
    else if race.gate_lead(frame) < 0 { Start.gate } else { Start.shed }
}

fn describe(rider: Rider) -> Text {
  if rider.cyclist.is_wet() { return "a duck" }

  seen = rider.view.reflectors else return "fog"
  if not seen.are_bobbing { return "two dots, quite still" }
  if seen.branch is some(side) {
    "two dots bearing {side.name}"
  } else {
    "two dots rising and falling"
  }
}

// Where the midpoint of the pedals is drawn, and half the distance between them.
data Perspective { at: Point, size: F64 }

fn perspective(viewer: Cyclist, seen: Reflectors) -> Perspective {
  size = 440 / F64(seen.yards + 5)
  var swing = 0.0
  if seen.branch is some(side) {
    turning = village.next_turning(viewer.yard) else panic("a branch has a turning")
    share_beyond_turning = F64(seen.yards - (turning.yard - viewer.yard)) / F64(seen.yards)
    swing = share_beyond_turning * match side {
      :left => -85.0
      :right => 85.0
    }
  }

  Perspective { at: point(F64(width / 2) + swing, F64(horizon) + size), size }
}

// Dots that are out of sight still need a place. They fade in where they're about to be seen, and
// otherwise stay where they last were.
fn perspectives_of(followers: [Rider]) -> List<Perspective> {
  in_sight =
    followers.map(rider => rider.view.reflectors.map(seen => perspective(rider.cyclist, seen)))
  var shown = List<Perspective>()
  for second, now in in_sight {
    next = if second + 1 < in_sight.size { in_sight[second + 1] } else { none }
    place = now else next else shown.last() else panic("the start is in sight")
    shown.push(place)
  }

  shown
}

fn dots(followers: [Rider], visibility_yards: Int, film: Replay) -> Html {
  sightings = followers.map(rider => rider.view.reflectors)
  perspectives = perspectives_of(followers)
  opacities = sightings.map(seen => {
    seen.map(it => 1 - 0.65 * (F64(it.yards) / F64(visibility_yards)).powi(2)) else 0.0
  })

  are_still = sightings.map(seen => seen is some(it) and not it.are_bobbing)
  bobbing = film.showing(are_still.map(is_still => not is_still), bobbing_pedals)
  pedals: Html = "{bobbing}{film.showing(are_still, still_pedals)}"
  scaled = film.scaling(perspectives.map(it => it.size), pedals)
  film.fading(opacities, film.moving(perspectives.map(it => it.at), scaled))
}

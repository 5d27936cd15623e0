// The village from above, with nobody in it.
import markup
import ./cyclist { water_yards }
import ./layout { bright_paper, ink }
import ./survey { Point, coordinates, point }
import ./village { Turning }

const landmarks: Html = embed "art/landmarks.svg"
const dead_end_yards = 12

pub fn draw() -> Html {
  """
    <rect width='{survey.width}' height='{survey.height}' fill='#f3e9c6'/>
    <g fill='none' stroke-linecap='round' stroke-linejoin='round'>
    <path d='{way_home()}' stroke='#9a8748' stroke-width='22'/>
    <path d='{wrong_branches()}' stroke='#9a8748' stroke-width='16'/>
    <path id='wrong-branches' d='{wrong_branches()}' stroke='#f8f1d9' stroke-width='14'/>
    <path id='way-home' d='{way_home()}' stroke='{bright_paper}' stroke-width='19.5'/>
    </g>
    <path id='pond' d='{pond()}' fill='#b4dad6' stroke='#3d8f8a' stroke-width='1.5'/>
    {gate()}{landmarks}{Turning.all.map(turning => name_of(turning))}{scale_bar()}
    """
}

fn way_home() -> Text {
  curves = survey.lanes.map(lane => "Q{coordinates(lane.bend)} {coordinates(lane.to)}")
  "M{coordinates(survey.lanes[0].from)}{curves.join("")}"
}

fn wrong_branches() -> Text {
  var path = ""
  for turning in Turning.all {
    yards = if turning.has_pond { water_yards } else { dead_end_yards }
    path.add("M{coordinates(survey.on_wrong_branch(turning, 0).at)}")
    path.add("L{coordinates(survey.on_wrong_branch(turning, F64(yards)).at)}")
  }

  path
}

// A smooth curve through the shore's points (a Catmull-Rom spline).
fn pond() -> Text {
  shore = survey.shore()
  var path = "M{coordinates(shore[0])}"
  for index in 0..shore.size {
    before = shore[(index - 1).floor_mod(shore.size)]
    from = shore[index]
    to = shore[(index + 1) % shore.size]
    after = shore[(index + 2) % shore.size]
    path.add("C{coordinates(from + (to - before) / 6)} {coordinates(to - (after - from) / 6)}")
    path.add(" {coordinates(to)}")
  }

  path + "Z"
}

fn gate() -> Html {
  pose = survey.on_lane(village.Start.gate.yard)
  """
    <path d='M{coordinates(pose.aside(-14))}L{coordinates(pose.aside(14))}' stroke='#6b5d34'
     stroke-width='6' stroke-dasharray='5 18'/>
    """
}

// These keep clear of the places where arrows and letters may go.
table name_position(turning: Turning) -> Point {
  :church_corner  => point(86, 222)
  :mallard_end    => point(240, 206)
  :marrow_cross   => point(448, 120)
  :vicars_dip     => point(628, 178)
  :gasworks_fork  => point(630, 316)
  :drakes_passage => point(606, 458)
  :bull_gate      => point(458, 552)
  :last_resort    => point(232, 426)
}

fn name_of(turning: Turning) -> Html {
  """
    <text transform='translate({coordinates(name_position(turning))})' text-anchor='middle'
     font-size='13' font-style='italic'>{turning.label}</text>
    """
}

fn scale_bar() -> Html {
  ten_yards = 10 * survey.pixels_per_yard
  """
    <g transform='translate(660 556)' font-size='12' text-anchor='middle'>
    <rect width='{ten_yards * 2}' height='4' fill='{bright_paper}' stroke='{ink}'/>
    <rect width='{ten_yards}' height='4'/>
    <text y='-5'>0</text><text x='{ten_yards}' y='-5'>10</text>
    <text x='{ten_yards * 2 - 6}' y='-5' text-anchor='start'>20 yards</text></g>
    """
}

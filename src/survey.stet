// Where everything lies on the map, in pixels from its top left corner.
import vectors { Vec2 }
import ./cyclist { Cyclist, bank_yards, water_yards }
import ./village { Turning }

pub type Point = Vec2<F64>

pub fn point(x: F64, y: F64) -> Point { Vec2 { x, y } }

// As SVG's path data and transforms take it.
pub fn coordinates(at: Point) -> Text { "{at.x.to_fixed(1)} {at.y.to_fixed(1)}" }

pub const width = 800
pub const height = 580
pub const pixels_per_yard = 4.0

// A place, and the unit vector that something there points along.
pub data Pose { at: Point, heading: Point }

// Moves sideways, to the right for a positive distance.
pub fn Pose.aside(self, pixels: F64) -> Point { @at + point(-@heading.y, @heading.x) * pixels }

pub fn Pose.degrees(self) -> F64 { @heading.y.atan2(@heading.x).to_degrees() }

// The way home has a quadratic curve up to each turning, and one more to the door.
pub data Lane { from: Point, bend: Point, to: Point }

pub const lanes: List<Lane> = [
  Lane { from: point(85, 60), bend: point(60, 145), to: point(145, 190) },
  Lane { from: point(145, 190), bend: point(225, 160), to: point(305, 180) },
  Lane { from: point(305, 180), bend: point(355, 90), to: point(450, 80) },
  Lane { from: point(450, 80), bend: point(550, 95), to: point(560, 195) },
  Lane { from: point(560, 195), bend: point(650, 225), to: point(690, 310) },
  Lane { from: point(690, 310), bend: point(665, 415), to: point(550, 410) },
  Lane { from: point(550, 410), bend: point(510, 495), to: point(420, 515) },
  Lane { from: point(420, 515), bend: point(305, 510), to: point(300, 405) },
  Lane { from: point(300, 405), bend: point(200, 350), to: point(110, 450) },
]

// Clockwise from east.
table wrong_branch_degrees(turning: Turning) -> F64 {
  :church_corner  => 85
  :mallard_end    => 52
  :marrow_cross   => -38
  :vicars_dip     => 140
  :gasworks_fork  => 20
  :drakes_passage => 228
  :bull_gate      => 145
  :last_resort    => 315
}

pub fn on_wrong_branch(turning: Turning, yards: F64) -> Pose {
  angle = wrong_branch_degrees(turning).to_radians()
  heading = point(angle.cos(), angle.sin())
  Pose { at: lanes[Int(turning)].to + heading * (yards * pixels_per_yard), heading }
}

// The last lane runs on past the door, since a winner doesn't stop dead.
pub fn on_lane(yard: Int) -> Pose {
  (index, end) = match village.next_turning(yard) {
    some(turning) => (Int(turning), turning.yard)
    none => (lanes.size - 1, village.home_yard)
  }

  begin = if index == 0 { 0 } else { Turning.all[index - 1].yard }
  fraction = F64(yard - begin) / F64(end - begin)
  lane = lanes[index]
  near = lane.from.mix(lane.bend, fraction)
  far = lane.bend.mix(lane.to, fraction)
  Pose { at: near.mix(far, fraction), heading: (far - near).normalize_or_zero() }
}

// A trickster stands this far to the left of the slipway, out of the follower's way.
const bank_pixels = 22.0

pub fn pose_of(rider: Cyclist) -> Pose {
  if rider.doing is :riding | :following | :groping { return on_lane(rider.yard) }

  turning = village.next_turning(rider.yard) else panic("a slipway begins at a turning")
  pose = on_wrong_branch(turning, F64(rider.slipway_yards))
  if rider.doing is :misled | :wet(_) { return pose }

  // The bank is the way out of the pond, too.
  nearness_to_bank = if rider.slipway_yards <= bank_yards {
    F64(rider.slipway_yards) / F64(bank_yards)
  } else {
    F64(water_yards - rider.slipway_yards) / F64(water_yards - bank_yards)
  }

  heading = if rider.doing is :returning { -pose.heading } else { pose.heading }
  Pose { at: pose.aside(-bank_pixels * nearness_to_bank), heading }
}

pub const pond_center = point(428, 296)
const shore_yards = 15.5

// The pond's outline, clockwise. It crosses each slipway between the bank and the splash.
pub fn shore() -> List<Point> {
  [
    on_wrong_branch(:mallard_end, shore_yards).at,
    point(392, 202),
    point(455, 196),
    on_wrong_branch(:vicars_dip, shore_yards).at,
    point(556, 300),
    on_wrong_branch(:drakes_passage, shore_yards).at,
    point(462, 392),
    point(400, 398),
    on_wrong_branch(:last_resort, shore_yards).at,
    point(296, 298),
  ]
}

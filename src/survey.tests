import ./village { Side }

fn is_in_pond(at: Point) -> Bool {
  outline = shore()
  List.filled_by(outline.size, index => index).all(index => {
    (outline[(index + 1) % outline.size] - outline[index]).cross(at - outline[index]) > 0
  })
}

test "the lanes join up, and each is drawn to scale within a yard" {
  for index, lane in lanes {
    begin = if index == 0 { 0 } else { Turning.all[index - 1].yard }
    end = if index < Turning.all.size { Turning.all[index].yard } else { village.home_yard }
    expect (on_lane(begin).at - lane.from).length() < 0.001

    var pixels = 0.0
    for yard in begin..end { pixels += (on_lane(yard + 1).at - on_lane(yard).at).length() }
    expect (pixels / pixels_per_yard - F64(end - begin)).abs() < 1
  }
}

test "the branches are drawn on the sides that the riders see" {
  turning = each(Turning.all)
  arriving = on_lane(turning.yard).heading

  // The page's y axis points down, so a positive cross product is a turn to the right.
  homeward: Side = if arriving.cross(on_lane(turning.yard + 1).heading) > 0 {
    :right
  } else {
    :left
  }

  wrong: Side = if arriving.cross(on_wrong_branch(turning, 1).heading) > 0 { :right } else { :left }
  expect homeward == turning.homeward and wrong == turning.homeward.opposite()
}

test "a wet rider is drawn in the pond, and a trickster beside it" {
  turning = each(Turning.all.filter(it => it.has_pond))
  expect is_in_pond(pose_of(Cyclist { yard: turning.yard, slipway_yards: 20, doing: :wet(4) }).at)
  expect not is_in_pond(
    pose_of(Cyclist { yard: turning.yard, slipway_yards: 12, doing: :cranking }).at
  )
}

test "the way home is dry" {
  for yard in 0..=village.home_yard { expect not is_in_pond(on_lane(yard).at) }
}

test "angles take the short way round" {
  poses = [170.0, -170.0, -90.0, 10.0].map(degrees => {
    heading = survey.point(degrees.to_radians().cos(), degrees.to_radians().sin())
    Pose { at: survey.point(0, 0), heading }
  })

  expect unwound_degrees(poses).map(angle => angle.round()) == [170.0, 190.0, 270.0, 370.0]
}

test "a long tag stays on the map, and off its own rider" {
  expect kept_on_map(survey.point(-47, -7), survey.point(85, 60), 31) == survey.point(-47, -7)
  expect kept_on_map(survey.point(-88, -7), survey.point(85, 60), 75) == survey.point(-10, -25)
  expect kept_on_map(survey.point(88, 7), survey.point(690, 310), 75) == survey.point(35, 25)
}

test "a tag is sized by its characters, unless its letters are too wide for that" {
  expect tag_half_width("Tim") == 16
  expect tag_half_width("WWW") == 21
}

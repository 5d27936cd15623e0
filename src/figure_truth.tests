test "angles take the short way round" {
  poses = [170.0, -170.0, -90.0, 10.0].map(degrees => {
    heading = survey.point(degrees.to_radians().cos(), degrees.to_radians().sin())
    Pose { at: survey.point(0, 0), heading }
  })

  expect unwound_degrees(poses).map(angle => angle.round()) == [170.0, 190.0, 270.0, 370.0]
}

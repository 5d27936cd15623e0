import ./samples { AnyRace }

test "Brian sees dots all the way to the water, and then a duck" {
  var seen = samples.brian_ducked().frames.map(frame => describe(frame.at(follower(frame))))
  seen.dedup()
  expect seen[..8] == [
    "two dots rising and falling",
    "two dots bearing left",
    "two dots rising and falling",
    "two dots bearing right",
    "two dots rising and falling",
    "fog",
    "a duck",
    "fog",
  ]
}

test "nearer dots are farther apart, and a branch puts them on its own side" {
  viewer = Cyclist { yard: 76 }
  seen = Reflectors { yards: 14, branch: none, are_bobbing: true }
  expect perspective(viewer, Reflectors { ..seen, yards: 13 }).size > perspective(viewer, seen).size
  expect perspective(viewer, seen).at.x == 170
  expect perspective(viewer, Reflectors { ..seen, branch: :left }).at.x < 150
  expect perspective(viewer, Reflectors { ..seen, branch: :right }).at.x > 190
}

test "the dots stay inside the figure" (sample: AnyRace) {
  for frame in sample.ride().frames {
    rider = frame.at(follower(frame))
    shown = perspective(rider.cyclist, rider.view.reflectors else continue)
    expect shown.size < shown.at.x < F64(width) - shown.size
      and shown.at.y + shown.size < F64(height)
  }
}

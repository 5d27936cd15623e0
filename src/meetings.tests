import ./register { Regular }

test "with equal habits, a change of places changes nothing but the names" (seed: Int) {
  // Tim and Brian behave alike until somebody tricks them, and neither does.
  var memories = Memories {}
  there = meet(
    Evening(seed, 1),
    Pair { gate: Regular.tim.pupil(), shed: Regular.brian.pupil() },
    edit memories,
  )
  back = meet(
    Evening(seed, 1),
    Pair { gate: Regular.brian.pupil(), shed: Regular.tim.pupil() },
    edit memories,
  )
  expect there.frames.map(frame => race.gate_lead(frame))
    == back.frames.map(frame => race.gate_lead(frame))
}

expect next_turning(0) == :church_corner
expect next_turning(39) == :church_corner
expect next_turning(40) == :mallard_end
expect next_turning(351) is none

test "the turnings are in order, and too far apart for anyone to see past two" {
  for index in 1..Turning.all.size {
    expect Turning.all[index].yard - Turning.all[index - 1].yard > thinnest_fog_yards
  }
}

test "each rider knows only some of the turnings" (seed: Int, number: Size) {
  evening = Evening(seed, number)
  expect 22 <= evening.visibility_yards <= 32
  for start in Start.all { expect Set.of(evening.known.at(start)).size == 3 }
}

test "evenings differ, and a seed repeats them" {
  expect Evening(1, 1) == Evening(1, 1)
  expect Evening(1, 1).known != Evening(1, 2).known
  expect Evening(1, 1).known != Evening(2, 1).known
}

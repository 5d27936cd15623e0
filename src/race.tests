import ./samples { AnyRace }
import ./village { Turning }

expect changes_of_lead([14, 2, -1, -5, 3]) == [2, 4]
expect changes_of_lead([14, 0, 0, 4]) == []
expect changes_of_lead([14, 0, -4, 0, -1, 0]) == [2]

test "between two who know the way, the head start decides" {
  ridden = samples.staged(:tim, Turning.all, :wendy, Turning.all)
  expect ridden.winner() == :gate and ridden.winning_yards() == 14
  expect ridden.seconds() == 98 and ridden.reversals == []
}

test "following keeps up with a leader who knows the way, and groping doesn't" {
  expect samples.staged(:wendy, Turning.all, :tim, []).winning_yards() == 14
  expect samples.staged(:tim, Turning.all, :wendy, []).winning_yards() > 100
}

test "a ducking is two reversals, and both riders remember it" {
  ridden = samples.brian_ducked()
  expect ridden.winner() == :gate and ridden.reversals.size == 2
  expect ridden.memory_afterward(:shed) == Memory { duckings_suffered: 1, matches_since_ducked: 1 }
  expect ridden.memory_afterward(:gate)
    == Memory { duckings_given: 1, tricks_tried: 1, matches_since_ducked: 1 }
}

test "a trick that fails costs the lead" {
  ridden = samples.trick_wasted()
  expect ridden.winner() == :shed and ridden.reversals.size == 1
  expect ridden.duckings(:shed) == 0 and ridden.memory_afterward(:gate).tricks_tried == 1
}

test "nobody jumps, outruns a bicycle or leaves the lane except at a pond" (sample: AnyRace) {
  ridden = sample.ride()
  for start in Start.all {
    for second in 1..=ridden.seconds() {
      before = ridden.rider(start, second - 1).cyclist
      after = ridden.rider(start, second).cyclist
      yards = after.yard - before.yard + (after.slipway_yards - before.slipway_yards).abs()
      expect after.yard >= before.yard and yards <= if after.doing is :groping { 1 } else { 4 }
      if after.slipway_yards > 0 {
        expect Turning.all.any(turning => turning.yard == after.yard and turning.has_pond)
      }
    }
  }
}

test "every splash is behind a turned pedal, and in sight of the one who turned it" (
  sample: AnyRace,
) {
  ridden = sample.ride()
  for start in Start.all {
    var splashes = 0
    for second in 1..=ridden.seconds() {
      victim = ridden.rider(start, second).cyclist
      if not victim.is_wet() or ridden.rider(start, second - 1).cyclist.is_wet() { continue }

      splashes += 1
      rival = ridden.rider(start.other(), second).cyclist
      expect rival.yard == victim.yard
      expect victim.slipway_yards - rival.slipway_yards <= ridden.evening.visibility_yards
      expect ridden.frames[second - 4..second].any(
        frame => frame.at(start.other()).cyclist.doing is :cranking
      )
    }

    expect ridden.duckings(start) == splashes
  }
}

test "the reversals are the changes of sign in the lead" (sample: AnyRace) {
  ridden = sample.ride()
  var signs = ridden.frames.map(frame => gate_lead(frame).sign()).filter(sign => sign != 0)
  signs.dedup()
  expect ridden.reversals.size == signs.size - 1
}

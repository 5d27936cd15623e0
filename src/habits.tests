import ./register { Regular }
import ./samples { dots_to_the_right, tempting_view }

const pursued = View {
  directions: Directions { homeward: :left, has_pond: true },
  sees_lamp_behind: true,
}

fn followers(memory: Memory) -> List<Regular> {
  Regular.all.filter(pupil => pupil.habit().choose(memory, tempting_view) == :follow(:right))
}

fn tricksters(memory: Memory) -> List<Regular> {
  Regular.all.filter(pupil => pupil.habit().choose(memory, pursued) == :lure(:right))
}

test "on first meeting, six of the usual eight follow and three trick" {
  expect followers(Memory {}) == [:tim, :brian, :fergus, :tessa, :sylvia, :roderick]
  expect tricksters(Memory {}) == [:sylvia, :cyril, :roderick]
}

test "just after a ducking, only Tim and Roderick follow, and Tessa tricks too" {
  memory = Memory { duckings_suffered: 1 }
  expect followers(memory) == [:tim, :roderick]
  expect tricksters(memory) == [:tessa, :sylvia, :cyril, :roderick]
}

test "Fergus sulks through the next four matches, and Brian for ever" {
  expect followers(Memory { duckings_suffered: 1, matches_since_ducked: 4 }) == [:tim, :roderick]
  expect followers(Memory { duckings_suffered: 1, matches_since_ducked: each(5, 5000) })
    == [:tim, :fergus, :roderick]
}

test "Tessa makes peace once she's quits" {
  memory = Memory { duckings_suffered: 2, duckings_given: 2, tricks_tried: 9 }
  expect followers(memory).has(:tessa) and not tricksters(memory).has(:tessa)
}

test "Sylvia gives up when her failures outnumber her successes by three" {
  expect tricksters(Memory { tricks_tried: 2 }).has(:sylvia)
  expect not tricksters(Memory { tricks_tried: 3 }).has(:sylvia)
  expect tricksters(Memory { tricks_tried: 4, duckings_given: 1 }).has(:sylvia)
  expect not tricksters(Memory { tricks_tried: 5, duckings_given: 1 }).has(:sylvia)
}

test "dots that are still, or short of the turning, show nobody the way" {
  dots = each(
    Reflectors { ..dots_to_the_right, are_bobbing: false },
    Reflectors { ..dots_to_the_right, branch: none },
  )
  expect Regular.tim.habit().choose(Memory {}, View { reflectors: dots }) == :grope
}

test "nobody plays the trick to an empty lane" (habit: Habit, memory: Memory) {
  expect habit.choose(memory, View { ..pursued, sees_lamp_behind: false }) == :ride(:left)
}

test "`until N` stops following at the Nth ducking, where `after N` begins to trick" {
  count = each(1, 2, 3, 99)
  habit = Habit { follows: :until(count), tricks: :after(count) }
  before = Memory { duckings_suffered: count - 1, duckings_given: 200, tricks_tried: 200 }
  expect habit.trusts(before) and not habit.would_trick(before)

  after = Memory { duckings_suffered: count + each(0, 1), matches_since_ducked: 5000 }
  expect not habit.trusts(after) and habit.would_trick(after)
}

test "`sulks N` lasts for the rest of that match and the next N" {
  count = each(1, 2, 99)
  habit = Habit { follows: :sulks(count), tricks: :never }
  expect habit.trusts(Memory {})
  expect [0, count, count + 1].map(matches => {
    habit.trusts(Memory { duckings_suffered: 1, matches_since_ducked: matches })
  }) == [false, false, true]
}

test "`spare N` tricks while the failures are fewer than the successes plus N" {
  (count, worked) = (each(1, 2, 99), each(0, 7))
  habit = Habit { follows: :never, tricks: :spare(count) }
  expect [worked + count - 1, worked + count].map(failed => {
    habit.would_trick(Memory { duckings_given: worked, tricks_tried: worked + failed })
  }) == [true, false]
}

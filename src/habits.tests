const dots_to_the_right = Reflectors { yards: 12, branch: :right, are_bobbing: true }
const lost = View { reflectors: dots_to_the_right }

const pursued = View {
  directions: Directions { homeward: :left, has_pond: true },
  sees_lamp_behind: true,
}

fn followers(memory: Memory) -> List<Pupil> {
  Pupil.all.filter(pupil => pupil.choose(memory, lost) == :follow(:right))
}

fn tricksters(memory: Memory) -> List<Pupil> {
  Pupil.all.filter(pupil => pupil.choose(memory, pursued) == :lure(:right))
}

test "on first meeting" {
  expect followers(Memory {}) == [:tim, :brian, :fergus, :tessa, :sylvia, :roderick]
  expect tricksters(Memory {}) == [:sylvia, :cyril, :roderick]
}

test "just after a ducking" {
  memory = Memory { duckings_suffered: 1 }
  expect followers(memory) == [:tim, :roderick]
  expect tricksters(memory) == [:tessa, :sylvia, :cyril, :roderick]
}

test "Fergus sulks through the next four matches, and Brian for ever" {
  expect followers(Memory { duckings_suffered: 1, matches_since_ducked: 4 }) == [:tim, :roderick]
  expect followers(Memory { duckings_suffered: 1, matches_since_ducked: each(5, 5000) })
    == [:tim, :fergus, :roderick]
}

test "Tessa makes peace once she's quits" {
  memory = Memory { duckings_suffered: 2, duckings_given: 2, tricks_tried: 9 }
  expect followers(memory).has(:tessa) and not tricksters(memory).has(:tessa)
}

test "Sylvia gives up when her failures outnumber her successes by three" {
  expect tricksters(Memory { tricks_tried: 2 }).has(:sylvia)
  expect not tricksters(Memory { tricks_tried: 3 }).has(:sylvia)
  expect tricksters(Memory { tricks_tried: 4, duckings_given: 1 }).has(:sylvia)
  expect not tricksters(Memory { tricks_tried: 5, duckings_given: 1 }).has(:sylvia)
}

test "dots that are still, or short of the turning, show nobody the way" {
  dots = each(
    Reflectors { ..dots_to_the_right, are_bobbing: false },
    Reflectors { ..dots_to_the_right, branch: none },
  )
  expect Pupil.tim.choose(Memory {}, View { reflectors: dots }) == :grope
}

test "nobody plays the trick to an empty lane" (pupil: Pupil, memory: Memory) {
  expect pupil.choose(memory, View { ..pursued, sees_lamp_behind: false }) == :ride(:left)
}

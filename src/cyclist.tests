import ./register { Regular }

// Mallard End, at yard 80, has a pond to the right and the way home to the left.
const trickster = Cyclist { yard: 80, slipway_yards: 12, doing: :cranking }

fn view_from(me: Cyclist, rival: Cyclist) -> View { me.look(rival, [], 25) }

// The cyclist's next seconds, while the rival stays put.
fn ride(pupil: Regular, from: Cyclist, rival: Cyclist, seconds: Int) -> List<Cyclist> {
  var me = from, path = List<Cyclist>()
  for _ in 0..seconds {
    me = me.advance(pupil.habit(), Memory {}, view_from(me, rival))
    path.push(me)
  }

  path
}

test "reflectors show up to the fog's limit, and so does a lamp" {
  me = Cyclist { yard: 50 }
  expect view_from(me, Cyclist { yard: 75 })
    == View { reflectors: Reflectors { yards: 25, branch: none, are_bobbing: true } }
  expect view_from(me, Cyclist { yard: 25 }) == View { sees_lamp_behind: true }
  expect view_from(me, Cyclist { yard: each(24, 50, 76) }) == View {}
}

test "reflectors show which branch was taken, and whether the pedals turn" {
  me = Cyclist { yard: 74 }
  expect view_from(me, trickster).reflectors
    == Reflectors { yards: 18, branch: :right, are_bobbing: true }
  expect view_from(me, Cyclist { yard: 92 }).reflectors
    == Reflectors { yards: 18, branch: :left, are_bobbing: true }
  expect view_from(me, Cyclist { yard: 80, doing: :groping }).reflectors
    == Reflectors { yards: 6, branch: none, are_bobbing: false }
}

test "riders on different branches don't see each other" {
  expect view_from(trickster, Cyclist { yard: 81 }) == View {}
  expect view_from(Cyclist { yard: 81 }, trickster) == View {}
}

test "Wendy gropes to the signpost, and then takes the right branch" {
  path = ride(:wendy, Cyclist { yard: 76 }, trickster, 5)
  expect path.map(me => me.yard) == [77, 78, 79, 80, 84]
  expect path[4] == Cyclist { yard: 84 }
}

test "Tim follows the dots into the pond, and comes back" {
  path = ride(:tim, Cyclist { yard: 76 }, trickster, 16)
  expect path.map(me => me.slipway_yards)
    == [0, 4, 8, 12, 16, 20, 20, 20, 20, 20, 16, 12, 8, 4, 0, 0]
  expect path.count(me => me.is_wet()) == 4
  expect path[15] == Cyclist { yard: 84 }
}

test "Cyril rides down to the bank, and cranks for as long as he sees a lamp" {
  path = ride(:cyril, Cyclist { yard: 80, doing: :groping }, Cyclist { yard: 75 }, 6)
  expect path.map(me => me.doing) == [:luring, :luring, :cranking, :cranking, :cranking, :cranking]
  expect path[5] == trickster
  expect ride(:cyril, trickster, Cyclist { yard: 84 }, 1)[0].doing == :returning
}

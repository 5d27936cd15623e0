import ./class_file
import ./league
import ./register { usual_class }
import ./samples { AnyRace, tempting_view }

fn told(ridden: Race) -> List<Text> {
  incidents(ridden).map(it => "{it.letter} {it.turning.label}: {it.sentence(ridden)}")
}

expect told(samples.brian_ducked()) == [
  "A Mallard End: Cyril gives up the lead, to stand by the pond and turn the pedals by hand.",
  "B Mallard End: Brian follows the dots past Cyril, and enters the water.",
]

expect told(samples.trick_wasted()) == [
  "A Mallard End: Cyril gives up the lead, to stand by the pond and turn the pedals by hand. Wendy knows the way, and rides by.",
]

expect told(samples.staged(:tim, [], :wendy, Turning.all))
  == ["A Church Corner: Wendy knows the way, and passes Tim, who does not."]

test "a follower who has been fooled before is said to remember it" {
  ridden = samples.staged(:cyril, [:church_corner, :mallard_end, :vicars_dip], :brian, [])
  expect told(ridden)[2].ends_with("Brian, who has seen this before, consults the signpost.")
  expect told(samples.staged(:cyril, Turning.all, :wendy, [:church_corner]))[0]
    .ends_with("by hand. Wendy consults the signpost.")
}

fn entry(ridden: Race, letter: Str) -> Text {
  told(ridden).first_where(line => line.starts_with("{letter} ")) else panic("no such letter")
}

// Tim and Roderick follow anyone, and Tessa has got even.
test "a rider who would follow again isn't said to have seen this before" {
  (seed, letter, ending) = each(
    (93, "E", "Tim consults the signpost."),
    (15, "E", "Roderick consults the signpost."),
    (12, "B", "Tessa consults the signpost."),
    (15, "J", "Sylvia, who has seen this before, consults the signpost."),
    (165, "I", "Brian, who has seen this before, consults the signpost."),
  )
  expect entry(league.hold(usual_class, seed, 20).finest, letter).ends_with("by hand. {ending}")
}

test "a pupil from a file who always follows isn't said to have seen this before" {
  class =
    class_file.parse("Ben: follows always; tricks spare 2\nFinn: follows sulks 2; tricks after 1")
  expect entry(league.hold(class, 165, 1).finest, "J").ends_with("Ben consults the signpost.")
}

// This counts the splashes on the map, and tempts the rider to see what they'd do.
test "just those who were ducked, and would now ignore the dots, have seen it before" (
  sample: AnyRace,
) {
  ridden = sample.ride()
  for it in incidents(ridden) {
    start = it.rider.other()
    was_ducked = sample.pasts.at(start).suffered > 0
      or ridden.frames[..it.second + 1].any(frame => frame.at(start).cyclist.is_wet())
    choice =
      ridden.pupils.at(start).habit.choose(ridden.rider(start, it.second).memory, tempting_view)
    expect it.sentence(ridden).contains("seen this before")
      == (it.deed is :trick(_, some(:signpost)) and was_ducked and choice == :grope)
  }
}

expect outcome(samples.staged(:tim, Turning.all, :wendy, Turning.all)) == "Tim won by 14 yards"

test "every trick and every ducking has its letter" (sample: AnyRace) {
  ridden = sample.ride()
  for start in Start.all {
    mine = incidents(ridden).filter(it => it.rider == start)
    before = ridden.rider(start, 0).memory
    after = ridden.memory_afterward(start)
    expect mine.count(it => it.deed is :trick(_, _)) == after.tricks_tried - before.tricks_tried
    expect mine.count(it => it.deed is :trick(_, none)) == ridden.duckings(start.other())
    expect mine.count(it => it.deed is :ducking(_)) == ridden.duckings(start)
  }
}

test "whoever is said to use the signpost did, and whoever knows the way didn't" (sample: AnyRace) {
  ridden = sample.ride()
  for it in incidents(ridden) {
    (rider, guide) = match it.deed {
      :overtaking(guide) => (it.rider, guide)
      :trick(_, some(guide)) => (it.rider.other(), guide)
      :trick(_, none) | :ducking(_) => continue
    }

    is_lost = ridden.frames.any(frame => {
      me = frame.at(rider).cyclist
      me.doing is :groping and me.yard == it.turning.yard
    })

    expect is_lost == (guide == :signpost)
  }
}

import ./league { lowest_place }
import ./register { Regular, usual_class }
import ./samples { AnyRace, one_evening, tempting_view }
import ./scoring { Standing }
import ./village { Turning }

fn set_out(exercises: [Exercise]) -> List<Text> {
  exercises.flat_map(exercise => [exercise.question, exercise.answer])
}

fn who_is_wiser(season: League) -> Exercise {
  better_policy(season, lowest_place) else panic("it was left out")
}

// Brian reaches the approach to Mallard End at 18 s, the turning at 20 s and the water at 25 s.
// Cyril reaches the bank at 20 s, and stops cranking at 24 s, a second after Brian draws level.
test "the exercises on Brian's ducking give its place, its seconds and its lesson" {
  ridden = samples.brian_ducked()
  expect set_out(about_the_pond(ridden)) == [
    "Why is Brian wet?",
    "At Mallard End, Brian did not know the way, and followed Cyril’s reflectors (B). They were not going anywhere.",
    "A bicycle goes 4 yards a second. At A, Cyril turns the pedals for 4 seconds. How far does Cyril travel?",
    "0 yards. Pupils who put 16 have made the same mistake as Brian.",
    "Using Figure 1 only, find the pond.",
    "Brian finds it in 25 seconds.",
    "Brian has now been ducked once by Cyril. Would Brian follow Cyril next time?",
    "No. This is called education.",
  ]
  expect parity(ridden).answer.starts_with("2 is even, so Cyril won.")
  expect the_duck(ridden).answer.ends_with("interrupted once.")
  expect other_way_round(ridden).answer.ends_with("Brian went in once.")
}

// The two matches end differently, and no two numbers in the standings are alike.
test "each exercise is answered from its own match, or its own part of the table" {
  season = League {
    ..one_evening,
    finest: samples.brian_ducked(),
    return_match: samples.staged(:brian, Turning.all, :cyril, Turning.all),
    standings: [
      Standing { pupil: Regular.wendy.pupil(), won: 9, drawn: 1, lost: 4, duckings_by_victim: [2] },
      Standing {
        pupil: Regular.tim.pupil(),
        won: 3,
        drawn: 6,
        lost: 5,
        duckings_by_victim: [0, 8],
        duckings_suffered: 11,
      },
    ],
  }

  exercises = set_for(season, lowest_place)
  expect exercises[..4] == about_the_pond(season.finest)
  expect set_out(exercises[4..]) == [
    "Cyril sets off in front, and the lead changes hands twice. Without looking, say who wins.",
    "2 is even, so Cyril won. The margin was 106 yards.",
    "How far does each rider go out of the way, counting both directions?",
    "Cyril 24 yards and Brian 40 yards.",
    "They also rode these lanes that evening with Brian starting in front. Predict the result.",
    "In that match Brian won by 14 yards. Both stayed dry.",
    "Wendy trusts nobody, and has never been in the pond. Tim trusts everybody, and has been in it 11 times. Use Table 1 to say who is wiser.",
    "Wendy, by 7 points. She had suspected as much.",
    "(Harder.) Describe the match from the point of view of a duck.",
    "Accept any answer in which the duck is interrupted once.",
  ]
}

test "the lesson counts the duckings of earlier matches too" {
  first = samples.staged(:cyril, [:church_corner, :mallard_end], :tim, [])
  second =
    race.ride(first.evening, first.pupils, village.pair_of(start => first.memory_afterward(start)))
  expect samples.splashes(first, :shed) == 1 and samples.splashes(second, :shed) == 1
  expect set_out([lesson(second, :shed)])
    == ["Tim has now been ducked twice by Cyril. Would Tim follow Cyril next time?", "Yes."]
}

test "the lesson is about the first victim, and says what they'd really do" (sample: AnyRace) {
  ridden = sample.ride()
  splash = ridden.frames.first_where(
    frame => frame.gate.cyclist.is_wet() or frame.shed.cyclist.is_wet()
  ) else return
  start: Start = if splash.gate.cyclist.is_wet() { :gate } else { :shed }
  (victim, rival) = (ridden.pupils.at(start), ridden.pupils.at(start.other()))
  total = sample.pasts.at(start).suffered + samples.splashes(ridden, start)
  exercise = about_the_pond(ridden).last() else panic("no exercises")
  expect exercise.question.starts_with(
    "{victim.short_name()} has now been ducked {times(total)} by {rival.short_name()}."
  )

  would_follow =
    victim.habit.choose(ridden.memory_afterward(start), tempting_view) == :follow(:right)
  expect exercise.answer == if would_follow { "Yes." } else { "No. This is called education." }
}

test "the return match's answer says who went in, and how often" (sample: AnyRace) {
  ridden = sample.ride()
  answer = other_way_round(ridden).answer
  expect answer.ends_with("Both stayed dry.")
    == Start.all.all(start => samples.splashes(ridden, start) == 0)
  for start in Start.all {
    (name, count) = (ridden.pupils.at(start).short_name(), samples.splashes(ridden, start))
    expect answer.contains("{name} went in") == (count > 0)
    if count > 0 { expect answer.contains("{name} went in {times(count)}") }
  }
}

test "the exercises on a dry match say that nobody is wet" {
  wasted = samples.trick_wasted()
  expect set_out(about_the_pond(wasted))
    == ["Why is nobody wet?", "The trick was tried once, but the follower kept to the lane."]
  expect parity(wasted).answer.starts_with("1 is odd, so Wendy won.")

  plain = samples.staged(:tim, Turning.all, :wendy, Turning.all)
  expect about_the_pond(plain)[0].answer.starts_with("Nobody tried the trick.")
  expect other_way_round(plain).answer == "In that match Tim won by 14 yards. Both stayed dry."
  expect the_duck(plain).answer == "Nothing happened."
  expect set_out([parity(plain)]) == [
    "Tim sets off in front, and the lead never changes hands. Without looking, say who wins.",
    "0 is even, so Tim won. The margin was 14 yards.",
  ]
}

test "a dry match counts its tricks, and not its overtakings" {
  overtaken = samples.staged(:tim, [], :wendy, Turning.all)
  expect overtaken.reversals.size == 1
  expect about_the_pond(overtaken)[0].answer.starts_with("Nobody tried the trick.")

  // Cyril passes Wendy at Church Corner, and wastes a trick on her at Mallard End.
  both = samples.staged(:wendy, Turning.all[1..], :cyril, [:church_corner, :mallard_end])
  expect both.reversals.size == 2
  expect about_the_pond(both)[0].answer.starts_with("The trick was tried once,")
}

test "the wiser rider is the one with more points" {
  (tim_wins, verdict) =
    each((7, "Tim, by 4 points."), (5, "They are level"), (4, "Wendy, by 2 points."))
  standings: List<Standing> = [
    Standing { pupil: Regular.tim.pupil(), won: tim_wins },
    Standing { pupil: Regular.wendy.pupil(), won: 5 },
  ]
  expect who_is_wiser(League { ..one_evening, standings }).answer.starts_with(verdict)
}

// Wendy is proved never to be wet, but Tim may be dry too.
test "all that's said of Tim and Wendy is borne out by Table 1" {
  tim = Standing {
    pupil: Regular.tim.pupil(),
    won: each(0..=2),
    drawn: each(0..=2),
    duckings_suffered: each(0..=3),
  }

  wendy = Standing { pupil: Regular.wendy.pupil(), won: 1, drawn: 1 }
  exercise = who_is_wiser(League { ..one_evening, standings: [tim, wendy] })
  wettings = ["not been in it either", "been in it once", "been in it twice", "been in it 3 times"]
  expect exercise.question.contains(
    "Tim trusts everybody, and has {wettings[tim.duckings_suffered]}."
  )

  // The three verdicts and then the remarks, each with whether it's so.
  lead = tim.points() - wendy.points()
  margin = if lead.abs() == 1 { "1 point" } else { "{lead.abs()} points" }
  is_tim_wetter = tim.duckings_suffered > wendy.duckings_suffered
  statements: List<(Text, Bool)> = [
    ("Tim, by {margin}.", lead > 0),
    ("Wendy, by {margin}.", lead < 0),
    ("They are level on points,", lead == 0),
    ("though not on laundry.", is_tim_wetter),
    ("and equally dry.", not is_tim_wetter),
    ("No points are given for being dry.", true),
    ("She had suspected as much.", lead < 0),
  ]

  // The answer is the one true verdict and a true remark, and nothing else.
  truths = statements.filter(it => it.1).map(it => it.0)
  expect truths[1..].any(remark => exercise.answer == "{truths[0]} {remark}")
}

test "Tim and Wendy aren't told apart by their laundry when both are dry" {
  season = league.hold(usual_class, 275, 1)
  (tim, wendy) =
    (season.standing_of(Regular.tim.pupil()), season.standing_of(Regular.wendy.pupil()))
  expect tim.points() == wendy.points()
  expect tim.duckings_suffered == 0 and wendy.duckings_suffered == 0
  expect who_is_wiser(season).answer == "They are level on points, and equally dry."
}

test "a trick is 24 yards out of the way, and a ducking 40" (sample: AnyRace) {
  ridden = sample.ride()
  expected = Start.all.map(start => {
    tricks =
      ridden.memory_afterward(start).tricks_tried - ridden.rider(start, 0).memory.tricks_tried
    "{ridden.pupils.at(start).short_name()} {24 * tricks + 40 * ridden.duckings(start)} yards"
  })

  expect detours(ridden).answer == "{expected[0]} and {expected[1]}."
}

test "the argument from parity names the real winner" (sample: AnyRace) {
  ridden = sample.ride()
  if ridden.winner() is some(winner) {
    expect (winner == :gate) == (ridden.reversals.size % 2 == 0)
    expect parity(ridden).answer.contains("so {ridden.pupils.at(winner).short_name()} won.")
  } else {
    expect parity(ridden).answer.ends_with("it was a dead heat.")
  }
}

test "everyone who is wet is asked about" (sample: AnyRace) {
  ridden = sample.ride()
  questions = about_the_pond(ridden).map(exercise => exercise.question)
  wet = Start.all.filter(start => ridden.duckings(start) > 0)
  expect questions.count(question => question.ends_with(" wet?")) == max(wet.size, 1)
  expect wet.all(start => questions.has("Why is {ridden.pupils.at(start).short_name()} wet?"))
}

test "who is wiser is asked of the first who never follows and the first who always does" {
  class = samples.class_of([
    ("Brian", :brian),
    ("Big Al", :roderick),
    ("Wary Wendy", :cyril),
    ("Bo", :tim),
    ("Di", :wendy),
  ])
  season = league.hold(class, 1, 20)
  (al, wendy) = (season.standing_of(class[1]), season.standing_of(class[2]))
  expect who_is_wiser(season).question.starts_with(
    "Wendy trusts nobody, and has never been in the pond. Al trusts everybody, and has been in it {al.duckings_suffered} times."
  )

  // This Wendy isn't the usual one, so she isn't "she".
  standings: List<Standing> = [Standing { ..wendy, won: 2, drawn: 0 }, Standing { pupil: al.pupil }]
  expect who_is_wiser(League { ..season, standings }).answer
    == "Wendy, by 4 points. Wendy had suspected as much."
}

test "who is wiser isn't asked unless one pupil never follows and another always does" {
  class =
    samples.class_of([("Al", each(Regular.tim, Regular.wendy, Regular.tessa)), ("Bo", :brian)])
  exercises = set_for(league.hold(class, 1, 1), lowest_place)
  expect not exercises.any(exercise => exercise.question.contains("wiser"))
  expect exercises[exercises.size - 1].question.starts_with("(Harder.)")
}

test "under a shortened table, who is wiser is asked of the first in the class who are listed" {
  (first, second) = each((Regular.wendy, Regular.tim), (Regular.tim, Regular.wendy))
  class = samples.class_of([("Al", first), ("Bo", second), ("Cy", first), ("Di", second)])

  // The table is the class upside down.
  standings = class.reversed().map(pupil => Standing { pupil, won: pupil.number })
  season = League { ..league.hold(class, 1, 1), standings }
  expect better_policy(season, 1) is none

  (top, names) = each((2, "Cy Di"), (3, "Bo Cy"), (4, "Al Bo"))
  exercise = better_policy(season, top) else panic("it was left out")
  expect class
      .map(it => it.whole_name)
      .filter(name => exercise.question.contains("{name} trusts"))
      .join(" ")
    == names
}

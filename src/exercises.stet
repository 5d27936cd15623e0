// The questions at the foot of the page. Every answer is worked out from the match or the table.
import ./cyclist { riding_speed }
import ./layout { Block }
import ./league { League, Place }
import ./page_safe
import ./race { Race }
import ./story { Incident }
import ./village { Start }
import ./words { listed, times }

data Exercise { question: Text, answer: Text }

pub fn draw(season: League, top: Place, width: Int) -> Block {
  column = (width - layout.gutter) / 2
  var rows: List<Block> = [
    layout.beside(
      layout.heading("Exercises", column),
      layout.heading("Answers (for the use of teachers)", column),
      column + layout.gutter,
    ).with_break_above(),
  ]
  for index, exercise in set_for(season, top) {
    question = numbered(index + 1, exercise.question, column)
    answer = numbered(index + 1, exercise.answer, column)
    row = layout.beside(question, answer, column + layout.gutter)

    // The first keeps its heading.
    rows.push(if index == 0 { row } else { row.with_break_above() })
  }

  layout.stack(rows)
}

fn numbered(number: Int, text: Str, width: Int) -> Block {
  indent = 30
  body = layout.paragraph(text, width - indent)
  Block {
    svg: "<g class='exercise'><text y='16' font-weight='bold'>{number}.</text>{body.placed(indent, 0)}</g>",
    height: body.height + 8,
  }
}

fn set_for(season: League, top: Place) -> List<Exercise> {
  ridden = season.finest
  var exercises =
    about_the_pond(ridden) + [parity(ridden), detours(ridden), other_way_round(season.return_match)]
  if better_policy(season, top) is some(exercise) { exercises.push(exercise) }
  exercises + [the_duck(ridden)]
}

fn about_the_pond(ridden: Race) -> List<Exercise> {
  incidents = story.incidents(ridden)
  duckings = incidents.filter(it => it.deed is :ducking(_))
  first = duckings.first() else return [why_dry(incidents)]

  victims = Set.of(duckings.map(it => it.rider)).keys()
  victims.map(victim => why_wet(ridden, duckings.filter(it => it.rider == victim))) + [
    distance_cranked(ridden, incidents),
    find_the_pond(ridden, first),
    lesson(ridden, first.rider),
  ]
}

fn why_dry(incidents: [Incident]) -> Exercise {
  tricks = incidents.count(it => it.deed is :trick(_, _))
  answer = if tricks == 0 {
    "Nobody tried the trick. It does happen."
  } else {
    "The trick was tried {times(tricks)}, but the follower kept to the lane."
  }

  Exercise { question: "Why is nobody wet?", answer }
}

// The duckings are all of one rider.
fn why_wet(ridden: Race, duckings: [Incident]) -> Exercise {
  first = duckings[0]
  victim = page_safe.rider_name(ridden, first.rider)
  trickster = page_safe.rider_name(ridden, first.rider.other())
  var answer = "At {first.turning.label}, {victim} did not know the way, and followed "
    + "{trickster}’s reflectors ({first.letter}). "
    + "They were not going anywhere."
  if duckings.size > 1 {
    places = duckings[1..].map(it => "{it.turning.label} ({it.letter})")
    answer.add(" The result was confirmed at {listed(places)}.")
  }

  Exercise { question: "Why is {victim} wet?", answer }
}

fn distance_cranked(ridden: Race, incidents: [Incident]) -> Exercise {
  successes = incidents.filter_map(it => {
    if it.deed is :trick(seconds, none) { some((it, seconds)) } else { none }
  })

  (trick, seconds) = successes.first() else panic("a ducking takes a trick")
  name = page_safe.rider_name(ridden, trick.rider)
  Exercise {
    question: "A bicycle goes {riding_speed} yards a second. At {trick.letter}, {name} turns the pedals "
      + "for {seconds.with_noun("second", "seconds")}. How far does {name} travel?",
    answer: "0 yards. Pupils who put {riding_speed * seconds} have made the same mistake as "
      + "{page_safe.rider_name(ridden, trick.rider.other())}.",
  }
}

fn find_the_pond(ridden: Race, ducking: Incident) -> Exercise {
  :ducking(second) = ducking.deed else panic("only a ducking finds the pond")
  Exercise {
    question: "Using Figure 1 only, find the pond.",
    answer: "{page_safe.rider_name(ridden, ducking.rider)} finds it in {second} seconds.",
  }
}

fn lesson(ridden: Race, start: Start) -> Exercise {
  victim = page_safe.rider_name(ridden, start)
  rival = page_safe.rider_name(ridden, start.other())
  memory = ridden.memory_afterward(start)
  would_follow = ridden.pupils.at(start).habit.trusts(memory)
  Exercise {
    question: "{victim} has now been ducked {times(memory.duckings_suffered)} by {rival}. "
      + "Would {victim} follow {rival} next time?",
    answer: if would_follow { "Yes." } else { "No. This is called education." },
  }
}

fn parity(ridden: Race) -> Exercise {
  count = ridden.reversals.size
  margin = ridden.winning_yards().with_noun("yard", "yards")
  reason = "{count} is {if count % 2 == 0 { "even" } else { "odd" }}"
  changes = if count == 0 { "never changes hands" } else { "changes hands {times(count)}" }
  Exercise {
    question: "{page_safe.rider_name(ridden, :gate)} sets off in front, and the lead {changes}. "
      + "Without looking, say who wins.",
    answer: match ridden.winner() {
      none => "{reason}, but this is no help, as it was a dead heat."
      some(winner) =>
        "{reason}, so {page_safe.rider_name(ridden, winner)} won. The margin was {margin}."
    },
  }
}

fn detours(ridden: Race) -> Exercise {
  distances = Start.all.map(start => {
    yards = ridden.frames.map(frame => frame.at(start).cyclist.slipway_yards)
    total =
      List.filled_by(ridden.seconds(), second => (yards[second + 1] - yards[second]).abs()).sum()
    "{page_safe.rider_name(ridden, start)} {total} yards"
  })

  Exercise {
    question: "How far does each rider go out of the way, counting both directions?",
    answer: "{listed(distances)}.",
  }
}

fn other_way_round(other: Race) -> Exercise {
  wettings = Start.all
    .filter(start => other.duckings(start) > 0)
    .map(start => "{page_safe.rider_name(other, start)} went in {times(other.duckings(start))}")
  sequel = if wettings.is_empty() { "Both stayed dry" } else { listed(wettings) }
  Exercise {
    question: "They also rode these lanes that evening with "
      + "{page_safe.rider_name(other, :gate)} starting in front. Predict the result.",
    answer: "In that match {story.outcome(other)}. {sequel}.",
  }
}

// This is none unless Table 1 lists somebody who never follows, and somebody who always does.
fn better_policy(season: League, top: Place) -> Exercise? {
  in_class_order = season.leaders(top).sorted_by(it => it.pupil.number)
  wary = try in_class_order.first_where(it => it.pupil.habit.follows is :never)
  trusting = try in_class_order.first_where(it => it.pupil.habit.follows is :always)
  (wary_name, trusting_name) =
    (page_safe.short_name(wary.pupil), page_safe.short_name(trusting.pupil))
  advantage = trusting.points() - wary.points()
  margin = advantage.abs().with_noun("point", "points")
  wettings = if trusting.duckings_suffered == 0 {
    "has not been in it either"
  } else {
    "has been in it {times(trusting.duckings_suffered)}"
  }

  suspecter = if wary.pupil.regular == :wendy { "She" } else { wary_name }
  Exercise {
    question: "{wary_name} trusts nobody, and has never been in the pond. "
      + "{trusting_name} trusts everybody, and {wettings}. Use Table 1 to say who is wiser.",
    answer: match advantage.sign() {
      1 => "{trusting_name}, by {margin}. No points are given for being dry."
      0 if trusting.duckings_suffered == 0 => "They are level on points, and equally dry."
      0 => "They are level on points, though not on laundry."
      else => "{wary_name}, by {margin}. {suspecter} had suspected as much."
    },
  }
}

fn the_duck(ridden: Race) -> Exercise {
  splashes = ridden.splashes()
  Exercise {
    question: "(Harder.) Describe the match from the point of view of a duck.",
    answer: if splashes == 0 {
      "Nothing happened."
    } else {
      "Accept any answer in which the duck is interrupted {times(splashes)}."
    },
  }
}

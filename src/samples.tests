// Views, matches, classes and a league for the tests of several modules.
import ./habits { Habit, Memory, Reflectors, View }
import ./league { League }
import ./race { Race }
import ./register { Class, Pupil, Regular, usual_class }
import ./village { Evening, Pair, Start, Turning }

pub const dots_to_the_right = Reflectors { yards: 12, branch: :right, are_bobbing: true }

// What a lost rider sees behind a trickster. Whoever trusts the rival follows to the right.
pub const tempting_view = View { reflectors: dots_to_the_right }

// A first meeting, on an evening when each rider knows just the given turnings.
pub fn staged(gate: Regular, gate_knows: [Turning], shed: Regular, shed_knows: [Turning]) -> Race {
  known = Pair { gate: copy gate_knows, shed: copy shed_knows }
  evening = Evening { number: 1, visibility_yards: 28, known }
  pupils = Pair { gate: gate.pupil(), shed: shed.pupil() }
  race.ride(evening, pupils, Pair { gate: Memory {}, shed: Memory {} })
}

// Cyril knows the way and Brian doesn't, so Brian goes in at the first pond.
pub fn brian_ducked() -> Race { staged(:cyril, Turning.all, :brian, []) }

// Cyril tries the trick on Wendy, who knows the way and never sees him again.
pub fn trick_wasted() -> Race {
  staged(:cyril, [:church_corner, :mallard_end], :wendy, Turning.all)
}

// How often a rider went in, counted from the frames and not from anyone's memory.
pub fn splashes(ridden: Race, start: Start) -> Int {
  ridden.frames.count(frame => frame.at(start).cyclist.doing == :wet(4))
}

// These are kept small, so that generated pasts are often level with each other.
type Few = Int where 0 <= it <= 6

pub data Past { suffered: Few, given: Few, failed: Few, since: Few }

fn Past.memory(self) -> Memory {
  Memory {
    duckings_suffered: @suffered,
    duckings_given: @given,
    tricks_tried: @given + @failed,
    matches_since_ducked: @since,
  }
}

// Any match that a league could hold, for a test to take as a generated parameter.
pub data AnyRace { seed: Int, habits: Pair<Habit>, pasts: Pair<Past> }

pub fn AnyRace.ride(self) -> Race {
  pupils = Pair {
    gate: Pupil { number: 0, whole_name: "Gate Gus", habit: @habits.gate },
    shed: Pupil { number: 1, whole_name: "Shed Sid", habit: @habits.shed },
  }

  race.ride(Evening(@seed, 1), pupils, village.pair_of(start => @pasts.at(start).memory()))
}

// Pupils with these names, who each behave like one of the usual eight.
pub fn class_of(entries: [(Text, Regular)]) -> Class {
  List.filled_by(entries.size, number => {
    Pupil { number, whole_name: entries[number].0, habit: entries[number].1.habit() }
  })
}

// Any small class, for a test to take as a generated parameter.
pub type FewHabits = List<Habit> where 2 <= it.size <= 5

pub fn class_with(habits: [Habit]) -> Class {
  List.filled_by(habits.size, number => Pupil {
    number,
    whole_name: "Pupil P{number}",
    habit: habits[number],
  })
}

// A short league, for a test to use as it is or to put its own matches and rows in.
pub const one_evening: League = league.hold(usual_class, 1, 1)

pub const usual_file = """
  Trusting Tim: follows always; tricks never
  Wary Wendy: follows never; tricks never
  Once Bitten Brian: follows until 1; tricks never
  Forgiving Fergus: follows sulks 4; tricks never
  Tit-for-Tat Tessa: follows quits; tricks quits
  Sly Sylvia: follows until 1; tricks spare 3
  Cynical Cyril: follows never; tricks always
  Rotten Roderick: follows always; tricks always
  """

// The longest name, short name and N, two short names that differ only in case, and a comment that
// looks like a pupil.
pub const edge_file = """
  Wilhelminaé Featherstone: follows sulks 99; tricks spare 1
  Big Sam: follows always; tricks always
  #1 Fan: follows always; tricks always
  Little sam: follows until 2; tricks after 1
  """

pub const alike_file = """
  =Al: follows always; tricks always
  '=Al: follows sulks 1; tricks always
  """

pub const right_to_left_file = """
  محمد: follows always; tricks always
  فاطمة: follows always; tricks always
  """

// A class file that goes through every kind of habit.
pub fn varied_file(size: Int) -> Text {
  var file = ""
  for number in 1..=size {
    follows: List<Text> = ["always", "never", "quits", "until {number}", "sulks {number}"]
    tricks: List<Text> = ["never", "always", "spare {number}", "quits", "after {number}", "never"]
    file.add("Pupil No.{number}: follows {follows[number % 5]}; tricks {tricks[number % 6]}\n")
  }

  file
}

import ./register { usual_class }
import ./samples { FewHabits }

const ann = "Ann: follows always; tricks never\n"

fn with_name(name: Str) -> Text { "{ann}{name}: follows never; tricks never" }

fn with_habit(habit: Str) -> Text { "{ann}Bob: {habit}" }

fn crowd(size: Int) -> Text {
  List.filled_by(size, number => "P{number}: follows quits; tricks quits\n").join("")
}

test "the usual eight can be written out" {
  expect parse(samples.usual_file) == usual_class.map(pupil => Pupil { ..pupil, regular: none })
}

test "any habits are read back as they were written" (habits: FewHabits) {
  class = samples.class_with(habits)
  lines = class.map(pupil => {
    follows = match pupil.habit.follows {
      :always => "always"
      :never => "never"
      :until(count) => "until {count}"
      :sulks(count) => "sulks {count}"
      :quits => "quits"
    }

    tricks = match pupil.habit.tricks {
      :always => "always"
      :never => "never"
      :after(count) => "after {count}"
      :spare(count) => "spare {count}"
      :quits => "quits"
    }

    "{pupil.whole_name}: follows {follows}; tricks {tricks}"
  })

  expect parse(lines.join("\n")) == class
}

test "a byte order mark, Windows line ends, blank lines, comments and extra spaces are ignored" {
  untidy = "\u{feff}  Patient   Zoë :  follows  until  3 ;tricks after 2 \r\n\r\n \t\n# A: b\r\n  # c\n{ann}"
  expect parse(untidy) == parse("Patient Zoë: follows until 3; tricks after 2\n{ann}")
  expect parse(untidy)[0].whole_name == "Patient Zoë"
}

test "a name is kept as it was written, and is measured in characters" {
  name =
    each("X", "ann", "Ann Other", "No. #1; <b> & \"c\"", "é".repeat(11) + " " + "花".repeat(12))
  expect parse(with_name(name))[1].whole_name == name
}

test "a bad name is refused" {
  (name, problem): (Text, Problem) = each(
    ("", :no_name),
    ("  ", :no_name),
    ("é".repeat(12) + " " + "e".repeat(12), :long_name),
    ("A " + "é".repeat(13), :long_short_name),
    ("Big\tBob", :control_in_name),
    ("Bob\t", :control_in_name),
    ("B\rob", :control_in_name),
    ("Bob\u{0}", :control_in_name),
    ("Bob\u{7f}", :control_in_name),
    ("Bob\u{85}", :control_in_name),
    ("Mary Ann", :same_short_name),
    ("Bob: Jr", :bad_following),
  )
  expect parse(with_name(name)) fails BadFile { line: 2, .. }
  _ = parse(with_name(name)) catch e { expect e.problem == problem }
}

test "an accent that's typed apart from its letter doesn't make another name" {
  expect parse(with_name("Zoë") + "\nZoe\u{308}: follows never; tricks never") fails BadFile {
    line: 3,
    problem: :same_short_name,
  }
}

test "a bad habit is refused" {
  (habit, problem): (Text, Problem) = each(
    ("", :bad_form),
    ("follows always", :bad_form),
    ("follows blindly; tricks never", :bad_following),
    ("tricks never; follows always", :bad_following),
    ("follows after 1; tricks never", :bad_following),
    ("follows until; tricks never", :bad_following),
    ("follows always 1; tricks never", :bad_following),
    ("follows always;", :bad_tricking),
    ("follows always; tricks sulks 1", :bad_tricking),
    ("follows always; tricks never;", :bad_tricking),
    ("follows always; tricks never # why", :bad_tricking),
  )
  expect parse(with_habit(habit)) fails BadFile { line: 2, .. }
  _ = parse(with_habit(habit)) catch e { expect e.problem == problem }
}

test "N is a whole number from 1 to 99" {
  habit = each(
    "follows until N; tricks never",
    "follows sulks N; tricks never",
    "follows never; tricks after N",
    "follows never; tricks spare N",
  )
  expect ["1", "99"].all(count => parse(with_habit(habit.replace("N", count))).size == 2)

  count = each("0", "100", "-1", "+1", "1.0", "one", "18446744073709551617")
  expect parse(with_habit(habit.replace("N", count))) fails BadFile { line: 2, problem: :bad_count }
}

test "a class has 2 to 32 pupils" {
  expect parse(crowd(2)).size == 2 and parse(crowd(32)).size == 32
  expect parse(crowd(each(0, 1))) fails BadFile { line: none, problem: :too_few }
  expect parse("# Form 3B\n" + crowd(40)) fails BadFile { line: 34, problem: :too_many }
}

test "the first bad line is reported, counting every line" {
  latin_1: [u8] = ['#', 0xeb, '\n']
  expect parse(concat(["#\r\n\r\n", ann, latin_1, "Bob\n"])) fails BadFile {
    line: 4,
    problem: :not_utf8,
  }

  expect parse(concat(["#\r\n\r\nBob\n", latin_1])) fails BadFile { line: 3, problem: :bad_form }
}

test "no class file makes the parser panic" (before: List<u8>, name: Text) {
  _ = parse(concat([before, with_name(name)])) catch _ { return }
}

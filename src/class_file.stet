// Reads a class from a teacher's file, which has a line such as this for each pupil:
//
//     Once Bitten Brian: follows until 1; tricks never
import unicode
import ./habits { Count, Following, Habit, Tricking, max_count, min_count }
import ./register { Class, Pupil, max_pupils, min_pupils }

const max_name_chars = 24
const max_short_name_chars = 12

pub table Problem | message: Str {
  not_utf8        | "this isn't UTF-8"
  bad_form        | "expected NAME: follows HABIT; tricks HABIT"
  no_name         | "there's no name before the colon"
  control_in_name | "the name has a tab or another control character"
  long_name       | "the name has more than {max_name_chars} characters"
  long_short_name | "the name's last word has more than {max_short_name_chars} characters"
  same_short_name | "the name's last word is the same as an earlier pupil's"
  bad_following   | "expected follows always, never, until N, sulks N or quits"
  bad_tricking    | "expected tricks always, never, after N, spare N or quits"
  bad_count       | "N has to be a whole number from {min_count} to {max_count}"
  too_many        | "a class can't have more than {max_pupils} pupils"
  too_few         | "a class needs at least {min_pupils} pupils"
}

// Lines are counted from 1. There's none if it's the file as a whole that's wrong.
pub data BadFile { line: Int?, problem: Problem }

pub fn BadFile.message(self) -> Text {
  line = @line else return @problem.message
  "line {line}: {@problem.message}"
}

pub fn parse(file: [u8]) -> Class {
  // Nobody is taken for one of the usual eight, and the page can tell everybody apart.
  claim if succeeds { are_newcomers(result) }

  var pupils = List<Pupil>(), line_number = 0
  for line in (file.strip_prefix("\u{feff}") else file).split('\n') {
    invariant pupils.size <= max_pupils and are_newcomers(pupils)

    line_number += 1
    enroll(edit pupils, line) catch problem { fail BadFile { line: line_number, problem } }
  }

  if pupils.size < min_pupils { fail BadFile { line: none, problem: :too_few } }
  pupils
}

spec fn are_newcomers(pupils: [Pupil]) -> Bool {
  every number, pupil in pupils {
    pupil.number == number
      and pupil.regular is none
      and every earlier in 0..number { pupils[earlier].short_name() != pupil.short_name() }
  }
}

fn enroll(edit pupils: List<Pupil>, line: [u8]) {
  text = line.utf8() else fail Problem.not_utf8
  if text.trim().is_empty() or text.trim().starts_with("#") { return }

  (name, some(habit)) = text.cut(':') else fail Problem.bad_form
  pupil = Pupil { number: pupils.size, whole_name: parse_name(name), habit: parse_habit(habit) }
  if pupil.short_name().char_count() > max_short_name_chars { fail Problem.long_short_name }
  if pupils.any(other => is_namesake(other, pupil)) { fail Problem.same_short_name }
  if pupils.size >= max_pupils { fail Problem.too_many }
  pupils.push(pupil)
}

// An accent looks the same on the page whether it was typed with its letter or after it.
fn is_namesake(a: Pupil, b: Pupil) -> Bool {
  unicode.nfc(a.short_name()) == unicode.nfc(b.short_name())
}

fn parse_name(written: Str) -> Text {
  name = written.split(' ').filter(word => not word.is_empty()).join(" ")
  if name.is_empty() { fail Problem.no_name }
  if name.char_count() > max_name_chars { fail Problem.long_name }
  if name.char_list().any(c => c is '\u{0}'..='\u{1f}' | '\u{7f}'..='\u{9f}') {
    fail Problem.control_in_name
  }

  name
}

fn parse_habit(text: Str) -> Habit {
  (follows, some(tricks)) = text.cut(';') else fail Problem.bad_form
  Habit { follows: parse_following(follows), tricks: parse_tricking(tricks) }
}

fn parse_following(text: Str) -> Following {
  match text.words().list() {
    ["follows", "always"] => :always
    ["follows", "never"] => :never
    ["follows", "until", count] => :until(parse_count(count))
    ["follows", "sulks", count] => :sulks(parse_count(count))
    ["follows", "quits"] => :quits
    else => fail Problem.bad_following
  }
}

// `words` drops the carriage return of a Windows line end, too.
fn parse_tricking(text: Str) -> Tricking {
  match text.words().list() {
    ["tricks", "always"] => :always
    ["tricks", "never"] => :never
    ["tricks", "after", count] => :after(parse_count(count))
    ["tricks", "spare", count] => :spare(parse_count(count))
    ["tricks", "quits"] => :quits
    else => fail Problem.bad_tricking
  }
}

fn parse_count(digits: Str) -> Count {
  number = digits.parse_digits(10) else fail Problem.bad_count
  Count.of(number) else fail Problem.bad_count
}

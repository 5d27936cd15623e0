// pond [--class FILE] [--seed N] [--evenings N] [--top N] [--results] [--out FILE]
import cli
import io
import system
import ./class_file { BadFile }
import ./league { EveningCount, League, Place, lowest_place }
import ./page
import ./register { Class }
import ./results

// Holds a league of cyclists in fog, and writes its finest match as an animated SVG.
data Options {
  class: cli.File?,             // the pupils, one to a line, in place of the usual eight
  seed: Int = 165,              // chooses each evening's fog, and which turnings are known
  evenings: EveningCount = 20,  // how many evenings the league lasts
  top: Place = lowest_place,    // list only the pupils whose place is N or better
  results: Bool,                // write plain text for a spreadsheet, in place of the SVG
  out: cli.File?,               // save it here, and don't print it
}

Options is cli.Cli {
  class as "-c --class FILE",
  seed as "-s --seed N",
  evenings as "-e --evenings N",
  top as "-t --top N",
  results as "-r --results",
  out as "-o --out FILE"
}

// This league was held for the options that were read, and `top` is theirs too.
spec fn is_as_asked(season: League, top: Place) -> Bool {
  any cli.read<Options>(_, _, _, _, _) returned options {
    any read_class(given) returned class {
      given == options
        and top == options.top
        and league.hold(class, options.seed, options.evenings) returned season
    }
  }
}

// The only page and the only results are of that league, so `league.hold`'s claims apply to them.
claim before page.render(season, top) { is_as_asked(season, top) }
claim before results.render(season, top) { is_as_asked(season, top) }

// Nothing is written until the disk has said that the output isn't the class file. A class that
// comes from a terminal or a pipe has no file to lose.
claim before io.save_or_print(out, _) {
  any cli.read<Options>(_, _, _, _, _) returned options {
    if options.class is some(class) {
      io.is_same_file(class.path(), destination(out)) returned false
        or any io.stat(path) returned found {
          identical(path, class.path()) and found?.kind != :file
        }
    }
  }
}

claim never uses files except [io.read, io.stat, io.is_same_file, io.save_or_print]
claim never uses Stdout except [io.save_or_print, cli.read, cli.report]  // cli prints the help.

// With no --out, the shell may still send the output to the class file, as `>>` does.
fn destination(out: Path?) -> Path { out else "/dev/stdout" }

// Only an ordinary file can be lost. A device may well be both the class and the output, as a
// terminal is when the class is typed in.
fn would_overwrite_class(options: Options) -> Bool {
  class = options.class else return false
  io.is_same_file(class.path(), destination(options.out?.path()))
    and io.stat(class.path())?.kind == :file
}

fn read_class(options: Options) -> Class {
  file = options.class else return register.usual_class
  class_file.parse(io.read(file.path()))
}

type OutputIsClassFile {}

fn run(options: Options) {
  if would_overwrite_class(options) { fail OutputIsClassFile {} }

  season = league.hold(read_class(options), options.seed, options.evenings)
  text = if options.results {
    results.render(season, options.top)
  } else {
    page.render(season, options.top)
  }

  io.save_or_print(options.out?.path(), add => add(text))
}

fn main() -> u8 {
  options = cli.read<Options>("pond") catch e { return cli.report(e) }
  run(options) catch e {
    return match e {
      BadFile(bad) => io.report(2, "pond: {system.unquoted_line(bad.message())}")
      OutputIsClassFile(_) => io.report(2, "pond: the output can't go to the class file")
      io.Error(reason) => io.report(1, "pond: {reason}")
    }
  }

  0
}

// pond [--class FILE] [--seed N] [--evenings N] [--results] [--out FILE]
import cli
import io
import system
import ./class_file { BadFile }
import ./league { EveningCount }
import ./page
import ./register { Class }
import ./results

// Holds a league of cyclists in fog, and writes its finest match as an animated SVG.
data Options {
  class: cli.File?,             // the pupils, one to a line, in place of the usual eight
  seed: Int = 165,              // chooses each evening's fog, and which turnings are known
  evenings: EveningCount = 20,  // how many evenings the league lasts
  results: Bool,                // write plain text for a spreadsheet, in place of the SVG
  out: cli.File?,               // save it here, and don't print it
}

Options is cli.Cli {
  class as "-c --class FILE",
  seed as "-s --seed N",
  evenings as "-e --evenings N",
  results as "-r --results",
  out as "-o --out FILE"
}

// The only page is that of the league that the options ask for, so `league.hold`'s claims apply to
// it.
claim before page.render(season, _) {
  any cli.read<Options>(_, _, _, _, _) returned options {
    any class_for(given) returned class {
      given == options and league.hold(class, options.seed, options.evenings) returned season
    }
  }
}

// So are the only results.
claim before results.render(season) {
  any cli.read<Options>(_, _, _, _, _) returned options {
    any class_for(given) returned class {
      given == options and league.hold(class, options.seed, options.evenings) returned season
    }
  }
}

fn class_for(options: Options) -> Class {
  file = options.class else return register.usual_class
  class_file.parse(io.read(file.path()))
}

fn main() -> u8 {
  options = cli.read<Options>("pond") catch e { return cli.report(e) }
  class = class_for(options) catch e {
    return match e {
      BadFile(bad) => io.report(2, "pond: {system.unquoted_line(bad.message())}")
      io.Error(reason) => io.report(1, "pond: {reason}")
    }
  }

  season = league.hold(class, options.seed, options.evenings)
  text = if options.results {
    results.render(season)
  } else {
    page.render(season, league.lowest_place)
  }

  io.save_or_print(options.out?.path(), add => add(text)) catch e {
    return io.report(1, "pond: {e}")
  }

  0
}

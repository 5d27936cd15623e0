// pond [--seed N] [--evenings N] [--out FILE]
import cli
import io
import ./league { EveningCount }
import ./page
import ./register

// Holds a league of cyclists in fog, and writes its finest match as an animated SVG.
data Options {
  seed: Int = 165,              // chooses each evening's fog, and which turnings are known
  evenings: EveningCount = 20,  // how many evenings the league lasts
  out: cli.File?,               // save the SVG here, and don't print it
}

Options is cli.Cli {
  seed as "-s --seed N", evenings as "-e --evenings N", out as "-o --out FILE"
}

// The only page is that of the league that the options ask for, so `league.hold`'s claims apply to
// it.
claim before page.render(season) {
  any cli.read<Options>(_, _, _, _, _) returned options {
    league.hold(register.usual_class, options.seed, options.evenings) returned season
  }
}

fn main() -> u8 {
  options = cli.read<Options>("pond") catch e { return cli.report(e) }
  svg = page.render(league.hold(register.usual_class, options.seed, options.evenings))
  io.save_or_print(options.out?.path(), add => add(svg)) catch e {
    return io.report(1, "pond: {e}")
  }

  0
}

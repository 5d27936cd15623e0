// These tests run the real main on a simulated machine. They try its options and where its output
// goes. The main_*.tests files each take one other subject, and share the helpers here.
import server/scenarios { CommandResult, read_file, run_command, write_file }
import ./register { usual_class }

pub fn with_tool(scene: fn()) { scenarios.run(main, autostart: false, scene) }

// What a run that prints these lines gives. A test writes a bar for each tab.
pub fn printing(lines: Str) -> CommandResult {
  CommandResult { stdout: lines.replace("|", "\t") + "\n" }
}

// Writes a class file, and runs the command on it with --results and these other options.
pub fn expect_results(file: Str, options: Str, expected: CommandResult) {
  with_tool(() => {
    write_file("class.txt", file)
    expect run_command("-c class.txt -r {options}") == expected
  })
}

test "with no options, it's Brian who is wet" with scenarios {
  with_tool(() => { expect run_command("").stdout.contains("Why is Brian wet?") })
}

test "the seed chooses the league" with scenarios {
  with_tool(() => {
    expect run_command("-e 1 -s -7").stdout
      == page.render(league.hold(usual_class, -7, 1), lowest_place)
    expect league.hold(usual_class, -7, 1).standings != league.hold(usual_class, 7, 1).standings
  })
}

test "a bad option is refused" with scenarios {
  with_tool(() => {
    refused = run_command(each("--evenings 0", "--evenings -1", "--seed fog", "--ducks"))
    expect refused.exit_code == 2 and refused.stdout == "" and refused.stderr != ""
  })
}

test "the command prints one SVG, or saves the same one" with scenarios {
  with_tool(() => {
    printed = run_command("--evenings 2")
    expect printed.exit_code == 0 and printed.stderr == ""
    expect printed.stdout.starts_with("<svg ") and printed.stdout.ends_with("</svg>\n")
    expect printed.stdout.contains("The league after 2 evenings")
    expect run_command("--evenings 2 --out pond.svg") == CommandResult {}
    expect read_file("pond.svg") == printed.stdout
  })
}

test "a file that can't be saved is reported" with scenarios {
  with_tool(() => {
    expect run_command("-e 1 -o missing/pond.svg") == CommandResult {
      exit_code: 1,
      stderr: "pond: \"missing/pond.svg\": no such file or folder\n",
    }
  })
}

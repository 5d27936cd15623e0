// These tests run the real main on a simulated machine.
import server/scenarios { CommandResult, read_file, run_command }
import ./register { usual_class }

fn with_tool(scene: fn()) { scenarios.run(main, autostart: false, scene) }

test "it prints one SVG, or saves the same one" with scenarios {
  with_tool(() => {
    printed = run_command("--evenings 2")
    expect printed.exit_code == 0 and printed.stderr == ""
    expect printed.stdout.starts_with("<svg ") and printed.stdout.ends_with("</svg>\n")
    expect printed.stdout.contains("The league after 2 evenings")
    expect run_command("--evenings 2 --out pond.svg") == CommandResult {}
    expect read_file("pond.svg") == printed.stdout
  })
}

test "the seed chooses the league" with scenarios {
  with_tool(() => {
    expect run_command("-e 1 -s -7").stdout == page.render(league.hold(usual_class, -7, 1))
    expect league.hold(usual_class, -7, 1).standings != league.hold(usual_class, 7, 1).standings
  })
}

test "a bad option is refused" with scenarios {
  with_tool(() => {
    refused = run_command(each("--evenings 0", "--evenings -1", "--seed fog", "--ducks"))
    expect refused.exit_code == 2 and refused.stdout == "" and refused.stderr != ""
  })
}

test "a file that can't be saved is reported" with scenarios {
  with_tool(() => {
    expect run_command("-e 1 -o missing/pond.svg") == CommandResult {
      exit_code: 1,
      stderr: "pond: \"missing/pond.svg\": no such file or folder\n",
    }
  })
}

test "with no options, it's Brian who is wet" with scenarios {
  with_tool(() => { expect run_command("").stdout.contains("Why is Brian wet?") })
}

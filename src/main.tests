// These tests run the real main on a simulated machine.
import server/scenarios { CommandResult, read_file, run_command, write_file }
import ./register { usual_class }

fn with_tool(scene: fn()) { scenarios.run(main, autostart: false, scene) }

test "it prints one SVG, or saves the same one" with scenarios {
  with_tool(() => {
    printed = run_command("--evenings 2")
    expect printed.exit_code == 0 and printed.stderr == ""
    expect printed.stdout.starts_with("<svg ") and printed.stdout.ends_with("</svg>\n")
    expect printed.stdout.contains("The league after 2 evenings")
    expect run_command("--evenings 2 --out pond.svg") == CommandResult {}
    expect read_file("pond.svg") == printed.stdout
  })
}

test "the seed chooses the league" with scenarios {
  with_tool(() => {
    expect run_command("-e 1 -s -7").stdout == page.render(league.hold(usual_class, -7, 1))
    expect league.hold(usual_class, -7, 1).standings != league.hold(usual_class, 7, 1).standings
  })
}

test "a bad option is refused" with scenarios {
  with_tool(() => {
    refused = run_command(each("--evenings 0", "--evenings -1", "--seed fog", "--ducks"))
    expect refused.exit_code == 2 and refused.stdout == "" and refused.stderr != ""
  })
}

test "a file that can't be saved is reported" with scenarios {
  with_tool(() => {
    expect run_command("-e 1 -o missing/pond.svg") == CommandResult {
      exit_code: 1,
      stderr: "pond: \"missing/pond.svg\": no such file or folder\n",
    }
  })
}

test "with no options, it's Brian who is wet" with scenarios {
  with_tool(() => { expect run_command("").stdout.contains("Why is Brian wet?") })
}

test "a class from a file replaces the usual eight" with scenarios {
  with_tool(() => {
    write_file(
      "3b.txt",
      "Ann: follows always; tricks never\nSmith & <Sons>: follows never; tricks always\n",
    )
    page = run_command("-c 3b.txt").stdout
    expect page.count("class='standing'") == 2 and page.contains(">Smith &amp; &lt;Sons&gt;<")
    expect page.contains("Why is Ann wet?") and not page.contains("Brian")
  })
}

test "a bad class is refused, and nothing is printed or saved" with scenarios {
  (file, message) = each(
    (
      "# Two of a name\nBig Sam: follows always; tricks never\n\nLittle Sam: follows never; tricks never\n"
        + "Jo: follows blindly; tricks never\n",
      "line 4: the name's last word is the same as an earlier pupil's",
    ),
    (
      "Ann: follows until 99; tricks never\nBob: follows until 0; tricks never\n",
      "line 2: N has to be a whole number from 1 to 99",
    ),
    ("Ann: follows always; tricks never\n", "a class needs at least 2 pupils"),
  )
  options = each("", " --out kept.svg")
  with_tool(() => {
    write_file("class.txt", file)
    write_file("kept.svg", "kept")
    expect run_command("--class class.txt{options}")
      == CommandResult { exit_code: 2, stderr: "pond: {message}\n" }
    expect read_file("kept.svg") == "kept"
  })
}

test "a class that can't be read is reported" with scenarios {
  with_tool(() => {
    expect run_command("-c missing.txt -o pond.svg")
      == CommandResult { exit_code: 1, stderr: "pond: \"missing.txt\": no such file or folder\n" }
    expect read_file("pond.svg") is none
  })
}

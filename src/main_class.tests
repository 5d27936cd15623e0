// The command's --class: what it reads, what it refuses, and that it never writes over the file.
import server/scenarios { CommandResult, read_file, run_command, write_file }
import ./main { printing, with_tool }
import ./samples

const form_3b = "Ben: follows always; tricks spare 2\nFinn: follows sulks 2; tricks after 1\n"

const results_of_3b = printing("""
  1|Ben|30|0|10|1|51|60
  2|Finn|10|0|30|51|1|20
  ducked|Ben|Finn|1
  ducked|Finn|Ben|51
  replay|1|Ben|Finn|10
  """)

test "a class from a file replaces the usual eight" with scenarios {
  with_tool(() => {
    write_file(
      "3b.txt",
      "Ann: follows always; tricks never\nSmith & <Sons>: follows never; tricks always\n",
    )
    page = run_command("-c 3b.txt").stdout
    expect page.count("class='standing'") == 2 and page.contains(">Smith &amp; &lt;Sons&gt;<")
    expect page.contains("Why is Ann wet?") and not page.contains("Brian")
  })
}

test "a class that can't be read is reported" with scenarios {
  with_tool(() => {
    expect run_command(each("-c missing.txt -o pond.svg", "--class missing.txt --results"))
      == CommandResult { exit_code: 1, stderr: "pond: \"missing.txt\": no such file or folder\n" }
    expect read_file("pond.svg") is none
  })
}

test "a bad class is refused, and nothing is printed or saved" with scenarios {
  (file, message) = each(
    (
      "# Two of a name\nBig Sam: follows always; tricks never\n\nLittle Sam: follows never; tricks never\n"
        + "Jo: follows blindly; tricks never\n",
      "line 4: the name's last word is the same as an earlier pupil's",
    ),
    (
      "Ann: follows until 99; tricks never\nBob: follows until 0; tricks never\n",
      "line 2: N has to be a whole number from 1 to 99",
    ),
    (
      "Ann: follows always; tricks never\nAWilhelminaé Featherstone: follows never; tricks never\n",
      "line 2: the name has more than 24 characters",
    ),
    (
      "Ann: follows always; tricks never\nFeatherstones: follows never; tricks never\n",
      "line 2: the name's last word has more than 12 characters",
    ),
    (
      "Patient Zoë: follows always; tricks never\nAnn: follows never; tricks never\n"
        + "Hasty Zoe\u{308}: follows quits; tricks quits\n",
      "line 3: the name's last word is the same as an earlier pupil's",
    ),
    (
      "# One too many\n" + samples.varied_file(33),
      "line 34: a class can't have more than 32 pupils",
    ),
    ("Ann: follows always; tricks never\n", "a class needs at least 2 pupils"),
  )
  options = each("", " --results", " --out kept.svg", " -r -o kept.svg")
  with_tool(() => {
    write_file("class.txt", file)
    write_file("kept.svg", "kept")
    expect run_command("--class class.txt{options}")
      == CommandResult { exit_code: 2, stderr: "pond: {message}\n" }
    expect read_file("kept.svg") == "kept"
  })
}

test "the class file is refused as the output, and is still there to be read" with scenarios {
  (path, arguments) = each(
    ("3b.txt", "--class 3b.txt --results --out 3b.txt"),
    ("forms/3b.txt", "-c forms/3b.txt -o ./forms/../forms/3b.txt"),
  )
  with_tool(() => {
    write_file(path, form_3b)
    refused = run_command(arguments)
    expect refused.exit_code == 2 and refused.stdout == "" and refused.stderr.contains("class file")
    expect read_file(path) == form_3b
    expect run_command("--class {path} --results") == results_of_3b
  })
}

test "a copy of the class file is replaced like any other file" with scenarios {
  with_tool(() => {
    write_file("3b.txt", form_3b)
    write_file("copy/3b.txt", form_3b)
    expect run_command("-c 3b.txt -r -o copy/3b.txt") == CommandResult {}
    expect read_file("copy/3b.txt") == results_of_3b.stdout and read_file("3b.txt") == form_3b
  })
}

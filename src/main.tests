// These tests run the real main on a simulated machine.
import server/scenarios { CommandResult, read_file, run_command, write_file }
import ./register { usual_class }
import ./samples

fn with_tool(scene: fn()) { scenarios.run(main, autostart: false, scene) }

test "it prints one SVG, or saves the same one" with scenarios {
  with_tool(() => {
    printed = run_command("--evenings 2")
    expect printed.exit_code == 0 and printed.stderr == ""
    expect printed.stdout.starts_with("<svg ") and printed.stdout.ends_with("</svg>\n")
    expect printed.stdout.contains("The league after 2 evenings")
    expect run_command("--evenings 2 --out pond.svg") == CommandResult {}
    expect read_file("pond.svg") == printed.stdout
  })
}

test "the seed chooses the league" with scenarios {
  with_tool(() => {
    expect run_command("-e 1 -s -7").stdout
      == page.render(league.hold(usual_class, -7, 1), lowest_place)
    expect league.hold(usual_class, -7, 1).standings != league.hold(usual_class, 7, 1).standings
  })
}

test "a bad option is refused" with scenarios {
  with_tool(() => {
    refused = run_command(each("--evenings 0", "--evenings -1", "--seed fog", "--ducks"))
    expect refused.exit_code == 2 and refused.stdout == "" and refused.stderr != ""
  })
}

test "a file that can't be saved is reported" with scenarios {
  with_tool(() => {
    expect run_command("-e 1 -o missing/pond.svg") == CommandResult {
      exit_code: 1,
      stderr: "pond: \"missing/pond.svg\": no such file or folder\n",
    }
  })
}

test "with no options, it's Brian who is wet" with scenarios {
  with_tool(() => { expect run_command("").stdout.contains("Why is Brian wet?") })
}

test "a class from a file replaces the usual eight" with scenarios {
  with_tool(() => {
    write_file(
      "3b.txt",
      "Ann: follows always; tricks never\nSmith & <Sons>: follows never; tricks always\n",
    )
    page = run_command("-c 3b.txt").stdout
    expect page.count("class='standing'") == 2 and page.contains(">Smith &amp; &lt;Sons&gt;<")
    expect page.contains("Why is Ann wet?") and not page.contains("Brian")
  })
}

test "a bad class is refused, and nothing is printed or saved" with scenarios {
  (file, message) = each(
    (
      "# Two of a name\nBig Sam: follows always; tricks never\n\nLittle Sam: follows never; tricks never\n"
        + "Jo: follows blindly; tricks never\n",
      "line 4: the name's last word is the same as an earlier pupil's",
    ),
    (
      "Ann: follows until 99; tricks never\nBob: follows until 0; tricks never\n",
      "line 2: N has to be a whole number from 1 to 99",
    ),
    ("Ann: follows always; tricks never\n", "a class needs at least 2 pupils"),
  )
  options = each("", " --results", " --out kept.svg", " -r -o kept.svg")
  with_tool(() => {
    write_file("class.txt", file)
    write_file("kept.svg", "kept")
    expect run_command("--class class.txt{options}")
      == CommandResult { exit_code: 2, stderr: "pond: {message}\n" }
    expect read_file("kept.svg") == "kept"
  })
}

test "a class that can't be read is reported" with scenarios {
  with_tool(() => {
    expect run_command("-c missing.txt -o pond.svg")
      == CommandResult { exit_code: 1, stderr: "pond: \"missing.txt\": no such file or folder\n" }
    expect read_file("pond.svg") is none
  })
}

// These tests write a bar for each tab.
fn printing(lines: Str) -> CommandResult {
  CommandResult { stdout: lines.replace("|", "\t") + "\n" }
}

// Writes a class file, and runs the command on it with --results and these other options.
fn expect_results(file: Str, options: Str, expected: CommandResult) {
  with_tool(() => {
    write_file("class.txt", file)
    expect run_command("-c class.txt -r {options}") == expected
  })
}

test "the usual eight's results are the same from a file, printed or saved" with scenarios {
  expected = printing("""
    1|Forgiving Fergus|193|2|85|0|16|388
    1|Trusting Tim|194|0|86|0|124|388
    3|Tit-for-Tat Tessa|187|0|93|21|23|374
    4|Once Bitten Brian|181|1|98|0|3|363
    5|Sly Sylvia|176|1|103|59|3|353
    6|Wary Wendy|100|1|179|0|0|201
    7|Cynical Cyril|47|0|233|82|0|94
    8|Rotten Roderick|37|5|238|81|74|79
    ducked|Tessa|Sylvia|1
    ducked|Tessa|Roderick|20
    ducked|Sylvia|Tim|50
    ducked|Sylvia|Brian|1
    ducked|Sylvia|Fergus|1
    ducked|Sylvia|Tessa|1
    ducked|Sylvia|Roderick|6
    ducked|Cyril|Tim|24
    ducked|Cyril|Brian|1
    ducked|Cyril|Fergus|7
    ducked|Cyril|Tessa|1
    ducked|Cyril|Sylvia|1
    ducked|Cyril|Roderick|48
    ducked|Roderick|Tim|50
    ducked|Roderick|Brian|1
    ducked|Roderick|Fergus|8
    ducked|Roderick|Tessa|21
    ducked|Roderick|Sylvia|1
    replay|1|Cyril|Brian|9
    """)
  with_tool(() => {
    write_file("usual.txt", samples.usual_file)
    expect run_command("--results") == expected
    expect run_command("--class usual.txt --results") == expected
    expect run_command("-r -o results.tsv") == CommandResult {}
    expect read_file("results.tsv") == expected.stdout
  })
}

test "the results of an untidy file" with scenarios {
  file = "\u{feff}# Form 3B\r\n"
    + "\r\n"
    + "Patient  Zoë :  follows until 3 ;tricks after 2\r\n"
    + "Moody O'Brien: follows sulks 1; tricks spare 1\r\n"
    + "  Smith & <Sons>: follows always; tricks always  \r\n"
    + "Honest Ida: follows quits; tricks never"
  expected = printing("""
    1|Moody O'Brien|981|11|208|534|335|1973
    2|Honest Ida|643|13|544|0|2|1299
    3|Patient Zoë|517|11|672|750|6|1045
    4|Smith & <Sons>|229|25|946|185|1126|483
    ducked|Zoë|O'Brien|154
    ducked|Zoë|<Sons>|596
    ducked|O'Brien|Zoë|3
    ducked|O'Brien|<Sons>|530
    ducked|O'Brien|Ida|1
    ducked|<Sons>|Zoë|3
    ducked|<Sons>|O'Brien|181
    ducked|<Sons>|Ida|1
    replay|182|O'Brien|<Sons>|12
    """)
  expect_results(file, "--seed 7 --evenings 200", expected)
}

test "two of that class do the same to each other alone, under other names" with scenarios {
  file = "Ann: follows sulks 1; tricks spare 1\n" + "Bob: follows always; tricks always\n"
  expected = printing("""
    1|Ann|267|6|127|530|181|540
    2|Bob|127|6|267|181|530|260
    ducked|Ann|Bob|530
    ducked|Bob|Ann|181
    replay|182|Ann|Bob|12
    """)
  expect_results(file, "--seed 7 --evenings 200{each("", " --top 100")}", expected)
}

test "pupils who are level in every way are listed in the file's order" with scenarios {
  file = "Zed: follows never; tricks never\n"
    + "Amy: follows never; tricks never\n"
    + "Max: follows never; tricks never\n"
  expected = printing("""
    1|Zed|2|0|2|0|0|4
    1|Amy|2|0|2|0|0|4
    1|Max|2|0|2|0|0|4
    replay|1|Zed|Amy|0
    """)
  expect_results(file, "--seed 1 --evenings 1", expected)
}

test "a top that isn't a whole number from 1 up is refused" with scenarios {
  arguments = each("--top 0", "--results --top three", "-t -1", "-t 1.5", "--top=", "--top")
  with_tool(() => {
    refused = run_command(arguments)
    expect refused.exit_code == 2 and refused.stdout == "" and refused.stderr.contains("--top")
  })
}

test "pupils who share a place stay or go together" with scenarios {
  file = """
    Zed: follows never; tricks never
    Trusting Tom: follows always; tricks never
    Amy: follows never; tricks never
    Kind Kit: follows until 2; tricks never
    Max: follows never; tricks never
    """
  top_one = printing("""
    1|Trusting Tom|128|0|32|0|0|256
    1|Kind Kit|128|0|32|0|0|256
    replay|1|Tom|Kit|5
    """)
  top_three = printing("""
    1|Trusting Tom|128|0|32|0|0|256
    1|Kind Kit|128|0|32|0|0|256
    3|Zed|48|0|112|0|0|96
    3|Amy|48|0|112|0|0|96
    3|Max|48|0|112|0|0|96
    replay|1|Tom|Kit|5
    """)
  (top, expected) = each(("--top 1", top_one), ("-t 3", top_three))
  expect_results(file, "--seed 165 --evenings 20 {top}", expected)
}

test "two who are left out lose their duckings of each other, but keep their replay"
    with scenarios {
  file = """
    Rex: follows always; tricks always
    Careful Clare: follows never; tricks never
    Roy: follows always; tricks always
    """
  expected = printing("""
    1|Careful Clare|78|2|0|0|0|158
    replay|19|Rex|Roy|10
    """)
  expect_results(file, "--seed 165 --evenings 20 --top 1", expected)
}

test "two who are listed keep their duckings of each other" with scenarios {
  file = """
    Ann: follows sulks 1; tricks spare 1
    Slow Sid: follows never; tricks never
    Bob: follows always; tricks spare 1
    """
  expected = printing("""
    1|Bob|64|0|16|1|51|128
    2|Ann|49|0|31|51|1|98
    ducked|Ann|Bob|51
    ducked|Bob|Ann|1
    replay|10|Ann|Bob|10
    """)
  expect_results(file, "--seed 7 --evenings 20 --top 2", expected)
}

test "duckings by and of those who are left out stay, if a listed row counts them" with scenarios {
  expected = printing("""
    1|Forgiving Fergus|193|2|85|0|16|388
    1|Trusting Tim|194|0|86|0|124|388
    3|Tit-for-Tat Tessa|187|0|93|21|23|374
    ducked|Tessa|Sylvia|1
    ducked|Tessa|Roderick|20
    ducked|Sylvia|Tim|50
    ducked|Sylvia|Fergus|1
    ducked|Sylvia|Tessa|1
    ducked|Cyril|Tim|24
    ducked|Cyril|Fergus|7
    ducked|Cyril|Tessa|1
    ducked|Roderick|Tim|50
    ducked|Roderick|Fergus|8
    ducked|Roderick|Tessa|21
    replay|1|Cyril|Brian|9
    """)
  with_tool(() => { expect run_command("-r -t 3") == expected })
}

// Wendy is sixth, and Brian fourth.
test "the page is shortened too, unless nobody is left out" with scenarios {
  with_tool(() => {
    short = run_command("--top 3").stdout
    expect short.count("class='standing'") == 3 and short.contains("5 others also rode.")
    expect short.contains("Why is Brian wet?") and not short.contains("wiser")
    expect run_command("--top 6").stdout.contains("wiser")
    expect run_command("--top 8") == run_command("")
  })
}

const form_3b = "Ben: follows always; tricks spare 2\nFinn: follows sulks 2; tricks after 1\n"

const results_of_3b = printing("""
  1|Ben|30|0|10|1|51|60
  2|Finn|10|0|30|51|1|20
  ducked|Ben|Finn|1
  ducked|Finn|Ben|51
  replay|1|Ben|Finn|10
  """)

test "the class file is refused as the output, and is still there to be read" with scenarios {
  (path, arguments) = each(
    ("3b.txt", "--class 3b.txt --results --out 3b.txt"),
    ("forms/3b.txt", "-c forms/3b.txt -o ./forms/../forms/3b.txt"),
  )
  with_tool(() => {
    write_file(path, form_3b)
    refused = run_command(arguments)
    expect refused.exit_code == 2 and refused.stdout == "" and refused.stderr.contains("class file")
    expect read_file(path) == form_3b
    expect run_command("--class {path} --results") == results_of_3b
  })
}

test "a copy of the class file is replaced like any other file" with scenarios {
  with_tool(() => {
    write_file("3b.txt", form_3b)
    write_file("copy/3b.txt", form_3b)
    expect run_command("-c 3b.txt -r -o copy/3b.txt") == CommandResult {}
    expect read_file("copy/3b.txt") == results_of_3b.stdout and read_file("3b.txt") == form_3b
  })
}

test "a name with a double quote is quoted in the results" with scenarios {
  file = """
    "Big" Al: follows always; tricks never
    "Bo: follows never; tricks always
    Fast "Eddie": follows until 2; tricks after 1
    """
  expected = printing("""
    1|\"\"\"Big"" Al"|58|0|22|0|24|116
    2|"Fast ""Eddie\"\"\"|39|0|41|0|2|78
    3|\"\"\"Bo"|23|0|57|26|0|46
    ducked|\"\"\"Bo"|Al|24
    ducked|\"\"\"Bo"|\"\"\"Eddie\"\"\"|2
    replay|17|\"\"\"Bo"|Al|9
    """)
  expect_results(file, "", expected)
}

test "a name that begins like a formula gets an apostrophe" with scenarios {
  file = """
    =1+1: follows always; tricks always
    Little @sam: follows sulks 1; tricks spare 2
    -Jo "J" Lee: follows quits; tricks quits
    +Mary-Ann O'Neil: follows always; tricks never
    """
  expected = printing("""
    1|"'-Jo ""J"" Lee"|22|0|8|11|11|44
    2|'+Mary-Ann O'Neil|19|0|11|0|28|38
    3|'=1+1|10|0|20|25|22|20
    4|Little @sam|9|0|21|35|10|18
    ducked|'=1+1|'@sam|5
    ducked|'=1+1|Lee|6
    ducked|'=1+1|O'Neil|14
    ducked|'@sam|'=1+1|16
    ducked|'@sam|Lee|5
    ducked|'@sam|O'Neil|14
    ducked|Lee|'=1+1|6
    ducked|Lee|'@sam|5
    replay|4|'@sam|'=1+1|8
    """)
  expect_results(file, "--seed 7 --evenings 5", expected)
}

test "the apostrophe goes inside the quotes, and a name's own is left alone" with scenarios {
  file = """
    ="Hi": follows always; tricks always
    'Arry: follows never; tricks always
    """
  expected = printing("""
    1|'Arry|24|0|16|48|0|48
    ducked|'Arry|"'=""Hi\"\"\"|48
    replay|17|"'=""Hi\"\"\"|'Arry|9
    """)
  expect_results(file, "--top 1", expected)
}

test "a right-to-left name gains nothing in the results" with scenarios {
  file = """
    محمد: follows always; tricks always
    فاطمة: follows always; tricks always
    """
  expected = printing("""
    1|محمد|20|0|20|46|46|40
    1|فاطمة|20|0|20|46|46|40
    ducked|محمد|فاطمة|46
    ducked|فاطمة|محمد|46
    replay|19|محمد|فاطمة|10
    """)
  expect_results(file, "", expected)
}

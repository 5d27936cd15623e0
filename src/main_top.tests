// The command's --top, in the results and on the page.
import server/scenarios { run_command }
import ./main { expect_results, printing, with_tool }
import ./samples

test "a top that isn't a whole number from 1 up is refused" with scenarios {
  arguments = each("--top 0", "--results --top three", "-t -1", "-t 1.5", "--top=", "--top")
  with_tool(() => {
    refused = run_command(arguments)
    expect refused.exit_code == 2 and refused.stdout == "" and refused.stderr.contains("--top")
  })
}

test "pupils who share a place stay or go together under --top" with scenarios {
  file = """
    Zed: follows never; tricks never
    Trusting Tom: follows always; tricks never
    Amy: follows never; tricks never
    Kind Kit: follows until 2; tricks never
    Max: follows never; tricks never
    """
  top_one = printing("""
    1|Trusting Tom|128|0|32|0|0|256
    1|Kind Kit|128|0|32|0|0|256
    replay|1|Tom|Kit|5
    """)
  top_three = printing("""
    1|Trusting Tom|128|0|32|0|0|256
    1|Kind Kit|128|0|32|0|0|256
    3|Zed|48|0|112|0|0|96
    3|Amy|48|0|112|0|0|96
    3|Max|48|0|112|0|0|96
    replay|1|Tom|Kit|5
    """)
  (top, expected) = each(("--top 1", top_one), ("-t 3", top_three))
  expect_results(file, "--seed 165 --evenings 20 {top}", expected)
}

test "two pupils whom --top leaves out lose their duckings of each other, but keep their replay"
    with scenarios {
  file = """
    Rex: follows always; tricks always
    Careful Clare: follows never; tricks never
    Roy: follows always; tricks always
    """
  expected = printing("""
    1|Careful Clare|78|2|0|0|0|158
    replay|19|Rex|Roy|10
    """)
  expect_results(file, "--seed 165 --evenings 20 --top 1", expected)
}

test "two pupils whom --top lists keep their duckings of each other" with scenarios {
  file = """
    Ann: follows sulks 1; tricks spare 1
    Slow Sid: follows never; tricks never
    Bob: follows always; tricks spare 1
    """
  expected = printing("""
    1|Bob|64|0|16|1|51|128
    2|Ann|49|0|31|51|1|98
    ducked|Ann|Bob|51
    ducked|Bob|Ann|1
    replay|10|Ann|Bob|10
    """)
  expect_results(file, "--seed 7 --evenings 20 --top 2", expected)
}

test "duckings by and of those whom --top leaves out stay, if a listed row counts them"
    with scenarios {
  expected = printing("""
    1|Forgiving Fergus|193|2|85|0|16|388
    1|Trusting Tim|194|0|86|0|124|388
    3|Tit-for-Tat Tessa|187|0|93|21|23|374
    ducked|Tessa|Sylvia|1
    ducked|Tessa|Roderick|20
    ducked|Sylvia|Tim|50
    ducked|Sylvia|Fergus|1
    ducked|Sylvia|Tessa|1
    ducked|Cyril|Tim|24
    ducked|Cyril|Fergus|7
    ducked|Cyril|Tessa|1
    ducked|Roderick|Tim|50
    ducked|Roderick|Fergus|8
    ducked|Roderick|Tessa|21
    replay|1|Cyril|Brian|9
    """)
  with_tool(() => { expect run_command("-r -t 3") == expected })
}

// Wendy is sixth, and Brian fourth.
test "--top shortens the page, unless nobody is left out" with scenarios {
  with_tool(() => {
    short = run_command("--top 3").stdout
    expect short.count("class='standing'") == 3 and short.contains("5 others also rode.")
    expect short.contains("Why is Brian wet?") and not short.contains("wiser")
    expect run_command("--top 6").stdout.contains("wiser")
    expect run_command("--top 8") == run_command("")
  })
}

test "--top 1 lists all six who share first place in the largest class" with scenarios {
  leaders = [4, 12, 17, 22, 24, 29]
  var lines = leaders.map(leader => "1|Pupil No.{leader}|88|0|36|0|12|176")
  for trickster in [1, 2, 7, 8, 13, 14, 19, 20, 25, 26, 31, 32] {
    for victim in leaders { lines.push("ducked|No.{trickster}|No.{victim}|1") }
  }

  lines.push("replay|1|No.2|No.7|10")
  expect_results(samples.varied_file(32), "-e 2 --top 1", printing(lines.join("\n")))
}

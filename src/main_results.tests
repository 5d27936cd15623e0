// The command's --results: the rows, the duckings and the replay.
import server/scenarios { CommandResult, read_file, run_command, write_file }
import ./main { expect_results, printing, with_tool }
import ./samples

test "the usual eight's results are the same from a file, printed or saved" with scenarios {
  expected = printing("""
    1|Forgiving Fergus|193|2|85|0|16|388
    1|Trusting Tim|194|0|86|0|124|388
    3|Tit-for-Tat Tessa|187|0|93|21|23|374
    4|Once Bitten Brian|181|1|98|0|3|363
    5|Sly Sylvia|176|1|103|59|3|353
    6|Wary Wendy|100|1|179|0|0|201
    7|Cynical Cyril|47|0|233|82|0|94
    8|Rotten Roderick|37|5|238|81|74|79
    ducked|Tessa|Sylvia|1
    ducked|Tessa|Roderick|20
    ducked|Sylvia|Tim|50
    ducked|Sylvia|Brian|1
    ducked|Sylvia|Fergus|1
    ducked|Sylvia|Tessa|1
    ducked|Sylvia|Roderick|6
    ducked|Cyril|Tim|24
    ducked|Cyril|Brian|1
    ducked|Cyril|Fergus|7
    ducked|Cyril|Tessa|1
    ducked|Cyril|Sylvia|1
    ducked|Cyril|Roderick|48
    ducked|Roderick|Tim|50
    ducked|Roderick|Brian|1
    ducked|Roderick|Fergus|8
    ducked|Roderick|Tessa|21
    ducked|Roderick|Sylvia|1
    replay|1|Cyril|Brian|9
    """)
  with_tool(() => {
    write_file("usual.txt", samples.usual_file)
    expect run_command("--results") == expected
    expect run_command("--class usual.txt --results") == expected
    expect run_command("-r -o results.tsv") == CommandResult {}
    expect read_file("results.tsv") == expected.stdout
  })
}

test "an untidy class file gives the results of the pupils in it" with scenarios {
  file = "\u{feff}# Form 3B\r\n"
    + "\r\n"
    + "Patient  Zoë :  follows until 3 ;tricks after 2\r\n"
    + "Moody O'Brien: follows sulks 1; tricks spare 1\r\n"
    + "  Smith & <Sons>: follows always; tricks always  \r\n"
    + "Honest Ida: follows quits; tricks never"
  expected = printing("""
    1|Moody O'Brien|981|11|208|534|335|1973
    2|Honest Ida|643|13|544|0|2|1299
    3|Patient Zoë|517|11|672|750|6|1045
    4|Smith & <Sons>|229|25|946|185|1126|483
    ducked|Zoë|O'Brien|154
    ducked|Zoë|<Sons>|596
    ducked|O'Brien|Zoë|3
    ducked|O'Brien|<Sons>|530
    ducked|O'Brien|Ida|1
    ducked|<Sons>|Zoë|3
    ducked|<Sons>|O'Brien|181
    ducked|<Sons>|Ida|1
    replay|182|O'Brien|<Sons>|12
    """)
  expect_results(file, "--seed 7 --evenings 200", expected)
}

// Ann and Bob have the habits of O'Brien and <Sons> in the test above.
test "a pair's duckings are the same alone, under other names, as in a larger class"
    with scenarios {
  file = "Ann: follows sulks 1; tricks spare 1\n" + "Bob: follows always; tricks always\n"
  expected = printing("""
    1|Ann|267|6|127|530|181|540
    2|Bob|127|6|267|181|530|260
    ducked|Ann|Bob|530
    ducked|Bob|Ann|181
    replay|182|Ann|Bob|12
    """)
  expect_results(file, "--seed 7 --evenings 200{each("", " --top 100")}", expected)
}

test "pupils who are level in every way are listed in the file's order" with scenarios {
  file = "Zed: follows never; tricks never\n"
    + "Amy: follows never; tricks never\n"
    + "Max: follows never; tricks never\n"
  expected = printing("""
    1|Zed|2|0|2|0|0|4
    1|Amy|2|0|2|0|0|4
    1|Max|2|0|2|0|0|4
    replay|1|Zed|Amy|0
    """)
  expect_results(file, "--seed 1 --evenings 1", expected)
}

test "the usual eight's results for one evening with a negative seed" with scenarios {
  expected = printing("""
    1|Trusting Tim|11|0|3|0|3|22
    1|Once Bitten Brian|11|0|3|0|3|22
    1|Forgiving Fergus|11|0|3|0|3|22
    4|Tit-for-Tat Tessa|10|0|4|0|3|20
    5|Wary Wendy|6|0|8|0|0|12
    6|Cynical Cyril|4|0|10|8|0|8
    7|Sly Sylvia|3|0|11|6|2|6
    8|Rotten Roderick|0|0|14|5|5|0
    ducked|Sylvia|Tim|1
    ducked|Sylvia|Brian|1
    ducked|Sylvia|Fergus|1
    ducked|Sylvia|Tessa|1
    ducked|Sylvia|Roderick|2
    ducked|Cyril|Tim|1
    ducked|Cyril|Brian|1
    ducked|Cyril|Fergus|1
    ducked|Cyril|Tessa|1
    ducked|Cyril|Sylvia|1
    ducked|Cyril|Roderick|3
    ducked|Roderick|Tim|1
    ducked|Roderick|Brian|1
    ducked|Roderick|Fergus|1
    ducked|Roderick|Tessa|1
    ducked|Roderick|Sylvia|1
    replay|1|Sylvia|Roderick|6
    """)
  with_tool(() => {
    expect run_command("--seed -7 --evenings 1 --results") == expected
  })
}

test "a class at the edges of what's accepted gets its results" with scenarios {
  expected = printing("""
    1|Wilhelminaé Featherstone|15|0|1|13|2|30
    2|Little sam|6|0|10|12|4|12
    3|Big Sam|3|0|13|3|22|6
    ducked|Featherstone|Sam|11
    ducked|Featherstone|sam|2
    ducked|Sam|Featherstone|1
    ducked|Sam|sam|2
    ducked|sam|Featherstone|1
    ducked|sam|Sam|11
    replay|1|Featherstone|Sam|8
    """)
  expect_results(samples.edge_file, "-s 3 -e 4", expected)
}

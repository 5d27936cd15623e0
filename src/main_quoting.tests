// How the command writes awkward names in its results.
import server/scenarios
import ./main { expect_results, printing }
import ./samples

test "a name with a double quote is quoted in the results" with scenarios {
  file = """
    "Big" Al: follows always; tricks never
    "Bo: follows never; tricks always
    Fast "Eddie": follows until 2; tricks after 1
    """
  expected = printing("""
    1|\"\"\"Big"" Al"|58|0|22|0|24|116
    2|"Fast ""Eddie\"\"\"|39|0|41|0|2|78
    3|\"\"\"Bo"|23|0|57|26|0|46
    ducked|\"\"\"Bo"|Al|24
    ducked|\"\"\"Bo"|\"\"\"Eddie\"\"\"|2
    replay|17|\"\"\"Bo"|Al|9
    """)
  expect_results(file, "", expected)
}

test "a name that begins like a formula gets an apostrophe" with scenarios {
  file = """
    =1+1: follows always; tricks always
    Little @sam: follows sulks 1; tricks spare 2
    -Jo "J" Lee: follows quits; tricks quits
    +Mary-Ann O'Neil: follows always; tricks never
    """
  expected = printing("""
    1|"'-Jo ""J"" Lee"|22|0|8|11|11|44
    2|'+Mary-Ann O'Neil|19|0|11|0|28|38
    3|'=1+1|10|0|20|25|22|20
    4|Little @sam|9|0|21|35|10|18
    ducked|'=1+1|'@sam|5
    ducked|'=1+1|Lee|6
    ducked|'=1+1|O'Neil|14
    ducked|'@sam|'=1+1|16
    ducked|'@sam|Lee|5
    ducked|'@sam|O'Neil|14
    ducked|Lee|'=1+1|6
    ducked|Lee|'@sam|5
    replay|4|'@sam|'=1+1|8
    """)
  expect_results(file, "--seed 7 --evenings 5", expected)
}

test "an added apostrophe goes inside the quotes, and a name's own is left alone" with scenarios {
  file = """
    ="Hi": follows always; tricks always
    'Arry: follows never; tricks always
    """
  expected = printing("""
    1|'Arry|24|0|16|48|0|48
    ducked|'Arry|"'=""Hi\"\"\"|48
    replay|17|"'=""Hi\"\"\"|'Arry|9
    """)
  expect_results(file, "--top 1", expected)
}

test "a right-to-left name gains nothing in the results" with scenarios {
  expected = printing("""
    1|محمد|20|0|20|46|46|40
    1|فاطمة|20|0|20|46|46|40
    ducked|محمد|فاطمة|46
    ducked|فاطمة|محمد|46
    replay|19|محمد|فاطمة|10
    """)
  expect_results(samples.right_to_left_file, "", expected)
}

test "=Al and '=Al are both accepted, and are written alike" with scenarios {
  expected = printing("""
    1|'=Al|3|0|3|6|3|6
    1|'=Al|3|0|3|3|6|6
    ducked|'=Al|'=Al|3
    ducked|'=Al|'=Al|6
    replay|1|'=Al|'=Al|10
    """)
  expect_results(samples.alike_file, "-e 3", expected)
}

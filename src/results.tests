import csv
import ./class_file { BadFile }
import ./league { lowest_place }
import ./register { Class }

table Piece  | typed: Str {
  quote      | "\""
  apostrophe | "'"
  equals     | "="
  plus       | "+"
  minus      | "-"
  at         | "@"
  space      | " "
  comma      | ","
  letter     | "ש"
}

type FewPieces = List<Piece> where it.size <= 4
data AnyName { before: FewPieces, after: FewPieces }

fn AnyName.around(self, letter: Str) -> Text {
  [@before, @after].map(pieces => pieces.map(it => it.typed).join("")).join(letter)
}

fn is_formula(cell: Str) -> Bool { ["=", "+", "-", "@"].any(sign => cell.starts_with(sign)) }

fn rogues(names: [Text]) -> Class {
  class_file.parse(names.map(name => "{name}: follows always; tricks always\n").join(""))
}

fn sheet_of(class: Class) -> List<List<Text>> {
  csv.rows(render(league.hold(class, 165, 2), lowest_place), '\t')
}

// The sheet is compared with that of the same pupils under harmless names.
test "a spreadsheet reads any name in its own cell, and never as a formula" (
  a: AnyName,
  b: AnyName,
) {
  class = rogues([a.around("A"), b.around("B")]) catch BadFile { problem: :same_short_name, .. } {
    return
  }

  plain = rogues(["Plain Ann", "Plain Bob"])
  var renamed = Map<Text, Text>()
  for number, pupil in class {
    renamed[plain[number].whole_name] = pupil.whole_name
    renamed[plain[number].short_name()] = pupil.short_name()
  }

  (sheet, plain_sheet) = (sheet_of(class), sheet_of(plain))
  expect sheet.map(cells => cells.size) == [8, 8, 4, 4, 5]
  for line, cells in sheet {
    for column, cell in cells {
      plain_cell = plain_sheet[line][column]
      meant = renamed.get(plain_cell) else plain_cell
      expect not is_formula(cell)
      expect cell == meant or (is_formula(meant) and cell == "'{meant}")
    }
  }
}

fn cells_in(list: Str) -> List<List<Text>?> { rows_in(list, ',').map(row => copy row.cells) }

test "a cell with text after its closing quote is read as it's written" {
  cell = each(`"The Pit" north`, `"The Pit,"north`, `"The ""Big"" Pit" north`, `"Pit" or "Hole"`)
  expect cells_in("a,{cell},b\nc") == [["a", cell, "b"], ["c"]]
}

test "a row knows its first line, and how many of its lines aren't blank" {
  rows = rows_in("a\n\n\"b\n\nc\",d\ne,\"f\n,,\ng,\"h\"\ni\n", ',')
  expect rows.map(row => (row.number, row.line_count, row.cells is none))
    == [(1, 1, false), (2, 0, false), (3, 2, false), (6, 3, true)]
}

fn filled(rows: List<List<Text>>) -> List<List<Text>> {
  rows.filter(cells => not cells.all(cell => cell.is_blank()))
}

test "a list that the csv library can read has the same cells here" (picks: List<u8>) {
  separator: Separator = each(',', '\t', ';')
  ending = each("\n", "\r\n")
  pieces = ["a", "é", " ", "\t", ",", ";", ending, `"`, `""`, `"b"`, `"b,;""c"`, "\"b{ending}c\""]
  list = each("", "\u{feff}") + picks.map(at => "{pieces[at % pieces.size]}").join("")
  repaired =
    csv.repair(list, separator, csv.Leniency { quotes: :allow_bare, trim_around_quotes: true })
  expected = csv.rows(repaired, separator) catch _ { return }
  expect filled(rows_in(list, separator).map(row => row.cells else panic("the row is read")))
    == filled(expected.map(cells => cells.map(cell => cell.replace("\r\n", "\n"))))
}

import ../test_helpers/descriptions { outcomes_of }
import ../test_helpers/sample_studies { study_of }
import ./paste_button { button_text }
import ./pasting { read_pasted }
import ./spacing { tidy_spaces }
import ./studies { empty_study }

fn cells_in(list: Str) -> List<List<Text>> { rows_in(list, ',').map(row => copy row.cells) }

test "a cell with text after its closing quote is read as it's written" {
  cell = each(`"The Pit" north`, `"The Pit,"north`, `"The ""Big"" Pit" north`, `"Pit" or "Hole"`)
  expect cells_in("a,{cell},b\nc") == [["a", cell, "b"], ["c"]]
}

test "a row knows its first line, and how many of its lines aren't blank" {
  rows = rows_in("a\n\n\"b\n\nc\",d\ne,\"f\n,,\ng,\"h\"\ni\n", ',')
  expect rows.map(row => (row.number, row.line_count, row.fault == :unclosed))
    == [(1, 1, false), (2, 0, false), (3, 2, false), (6, 3, true)]
}

fn filled(rows: List<List<Text>>) -> List<List<Text>> {
  rows.filter(cells => not cells.all(cell => cell.is_blank()))
}

test "a list that the csv library can read has the same cells here" (picks: List<u8>) {
  separator: Separator = each(',', '\t', ';')
  ending = each("\n", "\r\n")
  pieces = ["a", "é", " ", "\t", ",", ";", ending, `"`, `""`, `"b"`, `"b,;""c"`, "\"b{ending}c\""]
  list = each("", "\u{feff}") + picks.map(at => "{pieces[at % pieces.size]}").join("")
  repaired =
    csv.repair(list, separator, csv.Leniency { quotes: :allow_bare, trim_around_quotes: true })
  expected = csv.rows(repaired, separator) catch _ { return }
  rows = rows_in(list, separator)
  expect rows.all(row => row.fault is none)
  expect filled(rows.map(row => copy row.cells))
    == filled(expected.map(cells => cells.map(cell => cell.replace("\r\n", "\n"))))
}

test "a quoted cell may have several lines" {
  expect outcomes_of("A\tAus bus\t9\t8\t\"Bed 3,\nnorth face\"\nB\tAus bus\t7\t6")
    == ["A|Aus bus|9–8|Bed 3, north face", "B|Aus bus|7–6|"]
}

test "a quote that's closed on its own line costs no line, and no character of its cell" (
  inside: List<u8>,
  after: u8,
) {
  separator = each(",", ", ", "\t", ";")
  pieces = ["The", " Pit", separator, `""`]
  ending = [" north", "north", "'s", ` or "Hole"`, ` 6"`][after % 5]
  cell = "\"{inside.map(at => "{pieces[at % pieces.size]}").join("")}\"{ending}"
  rows = [
    ["Site", "Find", "Taxon", "Max", "Min"],
    [cell, "A1", "Aus one", "9", "8"],
    ["Ohio", "A2", "Aus one", "7", "6"],
  ]
  study = study_of(rows.map(row => row.join(separator)).join("\n"))
  expect study.finds.map(it => it.locality) == [tidy_spaces(cell), "Ohio"]
}

test "a ditto mark doesn't make the next line a part of a locality" {
  expect outcomes_of("A, Aus bus, 9, 8, Cliff\nB, Aus bus, 7, 6, \"\nC, Aus bus, 99, 88, \"") == [
    "A|Aus bus|9–8|Cliff",
    "2: A quote mark makes one cell of this line and the next. Take it out, or write out what it stands for.",
  ]
}

test "a ditto mark doesn't give a find the next line's cells, even if it takes in no ages" {
  expect study_of("A,Aus bus,9,8,\"\n\",Aus bus,99,88,Cliff").finds == []
}

test "the lines that a quote mark in a header takes in are counted as skipped" {
  list = "Find,Taxon,Max,Min,\"Site\nA,Aus one,9,8\nB,Aus one,9,8,Cliff\"\nC,Aus one,9,8"
  expect button_text(read_pasted(list, empty_study).lines) == "Add 1 find, skip 2 lines"
}

type Quote = alone | opening | closing | around | around_a_word | doubled

fn Quote.put_on(self, cell: Str) -> Text {
  match self {
    :alone => `"`
    :opening => "\"{cell}"
    :closing => "{cell}\""
    :around => "\"{cell}\""
    :around_a_word => "\"{cell}\" too"
    :doubled => "\"\"{cell}"
  }
}

test "wherever quote marks fall, each line that isn't blank is added or is counted as skipped" (
  quotes: List<(u8, u8, Quote)>,
  blank_lines: List<u8>,
) {
  separator = each(",", ", ", "\t", ";")
  var rows = List.filled_by(6, at => ["L{at}", "Aus one", "9{at}", "8{at}", "Cliff"].list())
  for (row, column, quote) in quotes[..min(quotes.size, 4)] {
    edit cell = rows[row % 6][column % 5]
    cell = quote.put_on(copy cell)
  }

  var lines = rows.map(row => row.join(separator))
  for at in blank_lines {
    lines.insert(at % lines.size, ["", " ", separator.repeat(4)][at % 3])
  }

  // Under "Box", the last column isn't a locality, so it can't take in the cells after it.
  if each(false, true) {
    lines.insert(0, ["Find", "Taxon", "Max", "Min", each("Site", "Box")].join(separator))
  }

  text = lines.join(each("\n", "\r\n", "\r"))
  added = study_of(text).finds.size
  skipping = if added == 6 { "" } else { ", skip {(6 - added).with_noun("line", "lines")}" }
  expect button_text(read_pasted(text, empty_study).lines)
    == "Add {added.with_noun("find", "finds")}{skipping}"
}

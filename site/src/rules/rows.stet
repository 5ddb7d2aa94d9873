// Splits a pasted list into rows and cells. The csv library gives up on some cells that start with
// a quoted word, such as `"The ""Big"" Pit" north`, and doesn't say which lines a row took in.
import csv { Separator }

pub data Row {
  // The line that it starts on.
  number: Int,
  // How many of its lines aren't blank. A quoted cell may have several.
  line_count: Int,
  // It's none if a quote mark leaves no way to tell where the row ends. That row has all the rest.
  cells: List<Text>?,
}

pub fn rows_in(list: Str, separator: Separator) -> List<Row> {
  text = (list.strip_prefix("\u{feff}") else list)
    .replace("\r\r\n", "\n")
    .replace("\r\n", "\n")
    .replace("\r", "\n")
  var rows = List<Row>(), start = 0, number = 1
  while start < text.size {
    var end = start
    cells = read_row(text, edit end, separator)
    lines = text[start..end].split('\n').list()
    line_count = lines.count(line => not line.replace("{Char(separator)}", "").is_blank())
    rows.push(Row { number, line_count, cells })
    number += lines.size
    start = end + 1
  }

  rows
}

// Moves `at` to the end of the row's last line.
fn read_row(text: Str, edit at: Int, separator: Separator) -> List<Text>? {
  var cells = List<Text>()
  loop {
    (cell, end) = cell_at(text, at, separator) else {
      at = text.size
      return none
    }

    cells.push(cell)
    at = end
    if text.get(at) != separator { return cells }
    at += 1
  }
}

// Returns the cell that starts here, and where it ends.
fn cell_at(text: Str, start: Int, separator: Separator) -> (Text, Int)? {
  var opening = start
  while text.get(opening) is some(' ' | '\t') and text[opening] != separator { opening += 1 }
  if text.get(opening) != '"' {
    end = cell_end(text, opening, separator)
    return (text[start..end], end)
  }

  closing = try closing_quote(text, opening)
  end = cell_end(text, closing, separator)
  inside = text[opening + 1..closing]
  if text[closing + 1..end].is_blank() { return (inside.replace(`""`, `"`), end) }

  // With more text after it, the quote is only a part of the cell, as in `"The Pit" north`.
  if inside.has('\n') { none } else { (text[start..end], end) }
}

fn cell_end(text: Str, from: Int, separator: Separator) -> Int {
  var at = from
  while at < text.size and text[at] != separator and text[at] != '\n' { at += 1 }
  at
}

// Between quotes, two quote marks stand for one.
fn closing_quote(text: Str, opening: Int) -> Int? {
  var at = opening + 1
  loop {
    at += try text[at..].find('"')
    if text.get(at + 1) != '"' { return at }
    at += 2
  }
}

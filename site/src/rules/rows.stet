// Splits a pasted list into rows and cells. The csv library gives up on some cells that start with
// a quoted word, such as `"The ""Big"" Pit" north`, and doesn't say which lines a row took in.
import csv { Separator }
import ./mistakes { Mistake }
import ./separators { has_two_ages }

// What a stray quote mark can do to a row. One that's unclosed leaves no way to tell where the row
// ends, so that row has all the rest of the lines, and no cells.
pub type QuoteFault = unclosed | runs_lines_together

table QuoteFault.message(self) -> Str {
  :unclosed            => "Nothing from here on can be read, because a quote isn’t closed on its line."
  :runs_lines_together => "A quote mark makes one cell of this line and the next. Take it out, or write out what it stands for."
}

pub data Row {
  // The line that it starts on.
  number: Int,
  // How many of its lines aren't blank. A quoted cell may have several.
  line_count: Int,
  cells: List<Text>,
  fault: QuoteFault?,
}

pub fn Row.is_blank(self) -> Bool { @fault is none and @cells.all(cell => cell.is_blank()) }

// A cell that the row lacks is empty.
pub fn Row.cell(self, at: Int?) -> Text { @cells.get(at else return "") else "" }

pub fn Row.cells_from(self, start: Int) -> [Text] { @cells[min(start, @cells.size)..] }

pub fn Row.check_quotes(self) {
  if @fault is some(fault) { fail Mistake { message: fault.message() } }
}

// Joins the last cells, which a text's own commas have parted. Quotes would have gone round all of
// such a text, so if its first cell has several lines, the later cells are another line's.
pub fn Row.joined_from(self, start: Int) -> Text {
  if @cell(start).has('\n') and @cells_from(start + 1).any(it => not it.is_blank()) {
    fail Mistake { message: QuoteFault.runs_lines_together.message() }
  }

  @cells_from(start).filter(it => not it.is_blank()).join(", ")
}

// What's left to refuse if the row's first line is put to use, as a header's is.
pub fn Row.lines_taken_in(self) -> Row? {
  if @fault is none { none } else { Row { ..self, line_count: @line_count - 1 } }
}

pub fn rows_in(list: Str, separator: Separator) -> List<Row> {
  text = (list.strip_prefix("\u{feff}") else list)
    .replace("\r\r\n", "\n")
    .replace("\r\n", "\n")
    .replace("\r", "\n")
  var rows = List<Row>(), start = 0, number = 1
  while start < text.size {
    var end = start
    cells = read_row(text, edit end, separator)
    lines = text[start..end].split('\n').list()
    line_count = lines.count(line => not line.replace("{Char(separator)}", "").is_blank())
    fault = fault_in(cells, separator)
    rows.push(Row { number, line_count, cells: cells else [], fault })
    number += lines.size
    start = end + 1
  }

  rows
}

// A quoted cell may have several lines, but so does all that lies between two ditto marks.
fn fault_in(row: List<Text>?, separator: Separator) -> QuoteFault? {
  cells = row else return :unclosed
  holds_a_row =
    cells.any(cell => cell.has('\n') and cell.lines().any(line => has_two_ages(line, separator)))
  if holds_a_row { :runs_lines_together } else { none }
}

// Moves `at` to the end of the row's last line.
fn read_row(text: Str, edit at: Int, separator: Separator) -> List<Text>? {
  var cells = List<Text>()
  loop {
    (cell, end) = cell_at(text, at, separator) else {
      at = text.size
      return none
    }

    cells.push(cell)
    at = end
    if text.get(at) != separator { return cells }
    at += 1
  }
}

// Returns the cell that starts here, and where it ends.
fn cell_at(text: Str, start: Int, separator: Separator) -> (Text, Int)? {
  var opening = start
  while text.get(opening) is some(' ' | '\t') and text[opening] != separator { opening += 1 }
  if text.get(opening) != '"' {
    end = cell_end(text, opening, separator)
    return (text[start..end], end)
  }

  closing = try closing_quote(text, opening)
  end = cell_end(text, closing, separator)
  inside = text[opening + 1..closing]
  if text[closing + 1..end].is_blank() { return (inside.replace(`""`, `"`), end) }

  // With more text after it, the quote is only a part of the cell, as in `"The Pit" north`.
  if inside.has('\n') { none } else { (text[start..end], end) }
}

fn cell_end(text: Str, from: Int, separator: Separator) -> Int {
  var at = from
  while at < text.size and text[at] != separator and text[at] != '\n' { at += 1 }
  at
}

// Between quotes, two quote marks stand for one.
fn closing_quote(text: Str, opening: Int) -> Int? {
  var at = opening + 1
  loop {
    at += try text[at..].find('"')
    if text.get(at + 1) != '"' { return at }
    at += 2
  }
}

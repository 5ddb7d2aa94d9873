// Takes the parts of an entry from a row, by their position or as a header says.
import ./entries { Entry }
import ./identifications { Known }
import ./mistakes { Mistake }
import ./name_columns { NameColumns }
import ./rows { Row }
import ./times { age_in, names_a_time, time_in }

pub type Layout = by_position | under(Columns) | under_unknown_header

// Where each part of an entry is in a row.
pub data Columns {
  label: Int?,
  names: NameColumns,
  oldest: Int,
  youngest: Int,
  locality: Int?,
  count: Size,
}

pub fn Layout.entry(self, row: Row, known: Known) -> Entry {
  row.check_quotes()
  match self {
    :by_position => entry_by_position(row)
    :under(columns) => columns.entry(row, known)
    :under_unknown_header => fail Mistake {
      message: "The header isn’t understood. It needs columns called Taxon, Oldest and Youngest, with ages in millions of years.",
    }
  }
}

fn entry_by_position(row: Row) -> Entry {
  // The label is optional, so the place of the first age says if there is one.
  has_label = row.cells.size > 3 and time_in(row.cells[1]) is none
  first = if has_label { 1 } else { 0 }

  // After an age that's a number, a name such as Ludlow is more likely a place.
  if names_a_time(row.cell(first + 2)) and names_a_time(row.cell(first + 3)) {
    fail Mistake { message: "There are more than two ages. A header would tell which is which." }
  }

  Entry {
    label: if has_label { row.cells[0] } else { "" },
    identification: row.cell(first),
    oldest: row.cell(first + 1),
    youngest: row.cell(first + 2),
    locality: locality_from(row, first + 3),
  }
}

fn Columns.entry(self, row: Row, known: Known) -> Entry {
  is_too_long = row.cells_from(@count).any(cell => not cell.is_blank())
  if is_too_long and @locality != @count - 1 {
    fail Mistake {
      message: "There are more cells than the header has. Write decimals with a point, and put quotes round a cell that has a comma.",
    }
  }

  Entry {
    label: row.cell(@label),
    identification: @names.read(row, known),
    oldest: row.cell(@oldest),
    youngest: row.cell(@youngest),
    locality: if is_too_long { locality_from(row, @count - 1) } else { row.cell(@locality) },
  }
}

// A locality at the end of a row may have commas. If it starts with a number, one of the commas was
// an age's, as in "372,2".
fn locality_from(row: Row, start: Int) -> Text {
  if row.cells_from(start).first_where(it => not it.is_blank()) is some(first)
      and (first.trim().to_float() is not none or age_in(first) is not none) {
    fail Mistake { message: "There are more than two ages. Write decimals with a point." }
  }

  row.joined_from(start)
}

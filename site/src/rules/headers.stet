// Recognizes a list's headers, and which column each heading gives.
import ./layouts { Columns, Layout }
import ./name_columns { NameColumn, NameColumns }
import ./rows { Row }
import ./spacing { tidy_spaces }
import ./times { time_in }

// In each list of headings, the best comes first. The Paleobiology Database's are among them.
const name_headings: List<Text> = [
  "identified as", "identification", "accepted name", "taxon", "species", "name", "identified name",
  "genus",
]

const oldest_headings: List<Text> = ["oldest", "oldest age", "max ma", "max age", "max"]
const youngest_headings: List<Text> = ["youngest", "youngest age", "min ma", "min age", "min"]
const needed_headings = name_headings + oldest_headings + youngest_headings

const label_headings: List<Text> = [
  "find", "label", "specimen", "catalog", "catalogue", "id", "occurrence no",
]

// One of each, as in "Specimen No.", also heads the labels.
const numbered_things: List<Text> = ["find", "specimen", "catalog", "catalogue", "occurrence"]
const number_words: List<Text> = ["no", "number", "id", "#"]

const locality_headings: List<Text> = ["locality", "site", "formation", "place", "notes", "note"]

// The rows from one header to the next, or from the top of the list to its first header.
pub data Section { layout: Layout, rows: List<Row> = [] }

pub fn Section.has_header_without_labels(self) -> Bool {
  @layout is :under(columns) and columns.label is none
}

// Leaves out blank rows, and the headers that are understood.
pub fn sections_in(take rows: List<Row>) -> List<Section> {
  var sections = List<Section>(), current = Section { layout: :by_position }
  for row in take rows {
    if row.is_blank() { continue }
    headings = row.cells.map(heading_in)
    if columns_under(headings) is some(columns) {
      sections.push(replace(edit current, Section { layout: :under(columns) }))
      if row.lines_taken_in() is some(lost) { current.rows.push(lost) }
    } else if is_like_a_header(headings, current.layout) {
      sections.push(replace(edit current, Section { layout: :under_unknown_header, rows: [row] }))
    } else {
      current.rows.push(row)
    }
  }

  sections.push(current)
  sections
}

// Returns none unless the row is a header.
fn columns_under(headings: [Text]) -> Columns? {
  identifying = name_columns(headings)
  Columns {
    label: label_column(headings),
    names: NameColumns {
      best: try identifying.first(),
      others: identifying[1..] + hedging_columns(headings),
      identified_name: column(headings, ["identified name"]),
    },
    oldest: try column(headings, oldest_headings),
    youngest: try column(headings, youngest_headings),
    locality: column(headings, locality_headings),
    count: headings.size,
  }
}

// It has a heading and no age. Under a header, "species" and "genus" may just be a find's rank.
fn is_like_a_header(headings: [Text], layout: Layout) -> Bool {
  has_heading = headings.any(heading => {
    is_rank = layout is :under(_) and heading is "species" | "genus"
    not is_rank and needed_headings.has(heading)
  })

  has_heading
    and headings.count(heading => not heading.is_empty()) >= 3
    and headings.all(heading => time_in(heading) is none)
}

fn heading_in(cell: Text) -> Text {
  tidy_spaces(cell.lower_ascii().replace("_", " ").replace("(ma)", ""))
}

fn label_column(headings: [Text]) -> Int? {
  if column(headings, label_headings) is some(at) { return at }
  headings.find_where(heading => {
    joined = heading.replace(" ", "").replace(".", "")
    numbered_things.any(
      thing => joined.strip_prefix(thing) is some(rest) and number_words.has(rest)
    )
  })
}

// The columns that identify a find, with the best first.
fn name_columns(headings: [Text]) -> List<NameColumn> {
  wholes = name_headings.filter_map(heading => column(headings, [heading]))
  (some(genus), some(species)) = (column(headings, ["genus"]), column(headings, ["species"]))
    else return wholes.map(at => NameColumn.whole(at))
  wholes.filter(at => at != genus and at != species).map(at => NameColumn.whole(at))
    + [:split(genus, species)]
}

// The columns that can only add a hedge: one that repeats a heading, and one that's kept for marks.
// The Paleobiology Database's are called "species_reso" and so on.
fn hedging_columns(headings: [Text]) -> List<NameColumn> {
  var columns = List<NameColumn>()
  for at, heading in headings {
    if name_headings.has(heading) and headings[..at].has(heading) { columns.push(:whole(at)) }
    if heading.ends_with("qualifier") or heading.ends_with(" reso") { columns.push(:qualifier(at)) }
  }

  columns
}

fn column(headings: [Text], choices: [Text]) -> Int? {
  for choice in choices {
    if headings.find_where(heading => heading == choice) is some(at) { return at }
  }

  none
}

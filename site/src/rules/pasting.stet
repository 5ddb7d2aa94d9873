// Reads a list of finds that's pasted from a spreadsheet or a CSV file.
import unicode
import ./entries { Entry }
import ./finds { Find }
import ./identifications { Known, is_known_or_plain }
import ./mistakes { Mistake }
import ./name_columns { NameColumn, NameColumns }
import ./rows { Row, rows_in }
import ./separators { separator_of }
import ./spacing { tidy_spaces }
import ./studies { Study }
import ./times { age_in, names_a_time, time_in }

const name_headings: List<Text> = [
  "identified as", "identification", "accepted name", "taxon", "species", "name", "identified name",
  "genus",
]

const oldest_headings: List<Text> = ["oldest", "oldest age", "max ma", "max age", "max"]
const youngest_headings: List<Text> = ["youngest", "youngest age", "min ma", "min age", "min"]
const needed_headings = name_headings + oldest_headings + youngest_headings

const label_headings: List<Text> = [
  "find", "label", "specimen", "catalog", "catalogue", "id", "occurrence no",
]

// One of each, as in "Specimen No.", also heads the labels.
const numbered_things: List<Text> = ["find", "specimen", "catalog", "catalogue", "occurrence"]
const number_words: List<Text> = ["no", "number", "id", "#"]

pub type Outcome =
  | added(Find)
  | replacing(find: Find, saved: Find)
  | unchanged(Find)
  | refused(Text)

// What a pasted line would do to the study. A quote mark may have joined later lines to it, and
// `line_count` includes those that aren't blank.
pub data Line { key number: Int, line_count: Int, outcome: Outcome }

// What a whole list would do.
pub data Pasted { lines: List<Line>, has_header_without_labels: Bool }

// The find that the line was read as, unless it was refused.
pub spec fn Outcome.find(self) -> Find? {
  match self {
    :added(find) | :replacing(find, _) | :unchanged(find) => find
    :refused(_) => none
  }
}

// A new find has no saved find's label, and one that replaces another names the one with its label.
pub spec fn Outcome.is_true_of(self, saved: [Find]) -> Bool {
  match self {
    :added(find) => every it in saved { unicode.name_key(it.label) != unicode.name_key(find.label) }
    :replacing(find, it) =>
      saved.has(it) and unicode.name_key(it.label) == unicode.name_key(find.label)
    :unchanged(_) | :refused(_) => true
  }
}

fn Line.find(self) -> Find? {
  match @outcome {
    :added(find) | :replacing(find, _) => find
    :unchanged(_) | :refused(_) => none
  }
}

pub fn read_pasted(text: Str, study: Study) -> Pasted {
  // Whatever is pasted, in whatever order, no line changes the rank that a later one is read with.
  claim if study.known_taxa() returns known {
    every line in result.lines {
      if line.outcome.find() is some(find) { is_known_or_plain(find.taxon, known) }
    }
  }

  // A saved find is lost only to a later one with its label, so none goes without being named.
  claim every line in result.lines { line.outcome.is_true_of(study.finds) }

  var intake = Intake(study), layout = Layout.by_position, lines = List<Line>()
  var has_header_without_labels = false
  spec known = intake.known
  spec held = intake.held
  for row in rows_in(text, separator_of(text)) {
    invariant every line in lines { line.outcome.is_unlabeled() or line.outcome.fits(held) }
    invariant every _, taxon in intake.known { is_known_or_plain(taxon, known) }

    if row.is_blank() { continue }
    names = row.cells.map(heading_in)
    var rest = copy row
    if columns_named(names) is some(columns) {
      if columns.label is none { has_header_without_labels = true }
      layout = :under(columns)
      rest = row.lines_taken_in() else continue
    } else if is_like_a_header(names, layout) {
      layout = :under_unknown_header
    }

    outcome = intake.admit(entry_in(rest, layout, intake.known)) catch e {
      Outcome.refused(e.message)
    }

    lines.push(Line { number: rest.number, line_count: rest.line_count, outcome })
  }

  intake.label_the_rest(edit lines)
  Pasted { lines, has_header_without_labels }
}

type Layout = by_position | under(Columns) | under_unknown_header

// Where each part of an entry is in a row.
data Columns {
  label: Int?,
  names: NameColumns,
  oldest: Int,
  youngest: Int,
  locality: Int?,
  count: Size,
}

fn entry_in(row: Row, layout: Layout, known: Known) -> Entry {
  row.check_quotes()
  match layout {
    :by_position => entry_by_position(row)
    :under(columns) => columns.entry(row, known)
    :under_unknown_header => fail Mistake {
      message: "The header isn’t understood. It needs columns called Taxon, Oldest and Youngest, with ages in millions of years.",
    }
  }
}

fn entry_by_position(row: Row) -> Entry {
  // The label is optional, so the place of the first age says if there is one.
  has_label = row.cells.size > 3 and time_in(row.cells[1]) is none
  first = if has_label { 1 } else { 0 }

  // After an age that's a number, a name such as Ludlow is more likely a place.
  if names_a_time(row.cell(first + 2)) and names_a_time(row.cell(first + 3)) {
    fail Mistake { message: "There are more than two ages. A header would tell which is which." }
  }

  Entry {
    label: if has_label { row.cells[0] } else { "" },
    identification: row.cell(first),
    oldest: row.cell(first + 1),
    youngest: row.cell(first + 2),
    locality: locality_from(row, first + 3),
  }
}

// A locality at the end of a row may have commas. If it starts with a number, one of the commas was
// an age's, as in "372,2".
fn locality_from(row: Row, start: Int) -> Text {
  if row.cells_from(start).first_where(it => not it.is_blank()) is some(first)
      and (first.trim().to_float() is not none or age_in(first) is not none) {
    fail Mistake { message: "There are more than two ages. Write decimals with a point." }
  }

  row.joined_from(start)
}

// Returns none unless the row is a header. The Paleobiology Database's names are among these.
fn columns_named(names: [Text]) -> Columns? {
  identifying = name_columns(names)
  Columns {
    label: label_column(names),
    names: NameColumns {
      best: try identifying.first(),
      others: identifying[1..] + hedging_columns(names),
      identified_name: column(names, ["identified name"]),
    },
    oldest: try column(names, oldest_headings),
    youngest: try column(names, youngest_headings),
    locality: column(names, ["locality", "site", "formation", "place", "notes", "note"]),
    count: names.size,
  }
}

// It has a heading and no age. Under a header, "species" and "genus" may just be a find's rank.
fn is_like_a_header(names: [Text], layout: Layout) -> Bool {
  has_heading = names.any(name => {
    is_rank = layout is :under(_) and name is "species" | "genus"
    not is_rank and needed_headings.has(name)
  })

  has_heading
    and names.count(name => not name.is_empty()) >= 3
    and names.all(name => time_in(name) is none)
}

fn heading_in(cell: Text) -> Text {
  tidy_spaces(cell.lower_ascii().replace("_", " ").replace("(ma)", ""))
}

fn label_column(names: [Text]) -> Int? {
  if column(names, label_headings) is some(at) { return at }
  names.find_where(name => {
    joined = name.replace(" ", "").replace(".", "")
    numbered_things.any(
      thing => joined.strip_prefix(thing) is some(rest) and number_words.has(rest)
    )
  })
}

// The columns that identify a find, with the best first.
fn name_columns(names: [Text]) -> List<NameColumn> {
  wholes = name_headings.filter_map(heading => column(names, [heading]))
  (some(genus), some(species)) = (column(names, ["genus"]), column(names, ["species"]))
    else return wholes.map(at => NameColumn.whole(at))
  wholes.filter(at => at != genus and at != species).map(at => NameColumn.whole(at))
    + [:split(genus, species)]
}

// The columns that can only add a hedge: one that repeats a heading, and one that's kept for marks.
// The Paleobiology Database's are called "species_reso" and so on.
fn hedging_columns(names: [Text]) -> List<NameColumn> {
  var columns = List<NameColumn>()
  for at, name in names {
    if name_headings.has(name) and names[..at].has(name) { columns.push(:whole(at)) }
    if name.ends_with("qualifier") or name.ends_with(" reso") { columns.push(:qualifier(at)) }
  }

  columns
}

fn column(names: [Text], choices: [Text]) -> Int? {
  for choice in choices {
    if names.find_where(name => name == choice) is some(at) { return at }
  }

  none
}

fn Columns.entry(self, row: Row, known: Known) -> Entry {
  is_too_long = row.cells_from(@count).any(cell => not cell.is_blank())
  if is_too_long and @locality != @count - 1 {
    fail Mistake {
      message: "There are more cells than the header has. Write decimals with a point, and put quotes round a cell that has a comma.",
    }
  }

  Entry {
    label: row.cell(@label),
    identification: @names.read(row, known),
    oldest: row.cell(@oldest),
    youngest: row.cell(@youngest),
    locality: if is_too_long { locality_from(row, @count - 1) } else { row.cell(@locality) },
  }
}

// What's known while a list is read, which grows with each line.
type Intake {
  known: Known,
  // The study's finds, by the key of their labels.
  held: Map<Text, Find>,
  pasted_labels: Set<Text> = Set(),
}

fn Intake.new(study: Study) -> Intake {
  claim every find in study.finds { result.held.has(unicode.name_key(find.label)) }
  claim every key, find in result.held {
    study.finds.has(find) and key == unicode.name_key(find.label)
  }

  held = Map.of(study.finds, find => (unicode.name_key(find.label), find))
  Intake { known: study.known_taxa(), held }
}

spec fn Outcome.is_unlabeled(self) -> Bool { self is :added(find) and find.label.is_empty() }

// As `is_true_of`, with the saved finds filed by label.
spec fn Outcome.fits(self, held: Map<Text, Find>) -> Bool {
  match self {
    :added(find) => not held.has(unicode.name_key(find.label))
    :replacing(find, saved) => held.get(unicode.name_key(find.label)) == saved
    :unchanged(_) | :refused(_) => true
  }
}

fn Intake.admit(edit self, entry: Entry) -> Outcome {
  claim if succeeds {
    result.find() is some(find) and entry.gives(find, old @known)
  }

  claim every _, taxon in @known { is_known_or_plain(taxon, old @known) }

  claim identical(@held, old @held)
  claim if succeeds { result.is_unlabeled() or result.fits(@held) }

  find = entry.read(@known)
  label = unicode.name_key(find.label)
  if not find.label.is_empty() and not @pasted_labels.add(label) {
    fail Mistake { message: "An earlier line has the label “{find.label}” too." }
  }

  @known[unicode.name_key(find.taxon.name)] = find.taxon
  if find.label.is_empty() { return :added(find) }
  held = @held.get(label) else return :added(find)
  if find == (Find { ..held, is_set_aside: false }) {
    :unchanged(find)
  } else {
    :replacing(find, held)
  }
}

// A line with no label is a saved find that's just like it, or else gets a label. This comes last,
// so that neither the find nor the label is one that a later line has.
fn Intake.label_the_rest(self, edit lines: List<Line>) {
  claim lines.size == old lines.size
  claim every at, line in old lines {
    lines[at].outcome.find()?.taxon == line.outcome.find()?.taxon
      and lines[at].outcome.find()?.age == line.outcome.find()?.age
  }

  claim every at, line in old lines {
    if line.outcome.is_unlabeled() or line.outcome.fits(@held) { lines[at].outcome.fits(@held) }
  }

  var unmatched = @unclaimed_finds(), number = 1
  for edit line in lines {
    :added(find) = edit line.outcome else continue
    if not find.label.is_empty() { continue }
    if edit unmatched.get(find) is some(count) and count > 0 {
      count -= 1
      line.outcome = :unchanged(copy find)
      continue
    }

    while @is_taken("Find {number}") { number += 1 }
    find.label = "Find {number}"
    number += 1
  }
}

fn Intake.is_taken(self, label: Str) -> Bool {
  key = unicode.name_key(label)
  @held.has(key) or @pasted_labels.has(key)
}

// How many of the study's finds could be the one that a line with no label means.
fn Intake.unclaimed_finds(self) -> Map<Find, Int> {
  var counts = Map<Find, Int>()
  for label, find in @held {
    if @pasted_labels.has(label) { continue }
    counts.get_or_insert(Find { ..find, label: "", is_set_aside: false }, 0) += 1
  }

  counts
}

// The finds that are new, or that replace saved ones.
pub fn finds_in(pasted: Pasted) -> List<Find> { pasted.lines.filter_map(line => line.find()) }

// The words on the button that takes the list into the study.
pub fn Pasted.offer(self) -> Text {
  added = @lines.count(line => line.outcome is :added(_))
  replaced = @lines.count(line => line.outcome is :replacing(_, _))
  skipped = @lines.sum(line => if line.outcome is :refused(_) { line.line_count } else { 0 })
  var text = match (added, replaced) {
    (_, 0) => "Add {added.with_noun("find", "finds")}"
    (0, _) => "Replace {replaced.with_noun("find", "finds")}"
    else => "Add {added.with_noun("find", "finds")}, replace {replaced}"
  }

  if skipped > 0 { text.add(", skip {skipped.with_noun("line", "lines")}") }
  text
}

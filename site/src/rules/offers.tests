// Before a list is added, its button says truly what will become of the study and of each line.
import ../test_helpers/sample_studies { after_pasting, study_of }
import ./pasting { read_pasted }
import ./spacing { tidy_spaces }
import ./studies { empty_study }

// The finds that are added, those that are replaced and the lines that are skipped, as a curator
// would read them from the button.
fn promised(offer: Str) -> (Int, Int, Int) {
  counts = Map.of(offer.lower_ascii().split(',').list(), part => {
    words = part.words().list()
    (Text(words[0]), words[1].to_int() else panic("a number follows each verb"))
  })

  (counts.get("add") else 0, counts.get("replace") else 0, counts.get("skip") else 0)
}

// There are few of each part, so that lists often share a label or a whole find.
data Specimen { label: u8, is_aus: Bool, is_old: Bool, has_locality: Bool }

fn Specimen.line(self) -> Text {
  labels = ["", "1", "A1", "a1", "Find 1", "find  2"]
  taxon = if @is_aus { "Aus one" } else { "Bus sp." }
  ages = if @is_old { "100,96" } else { "80,75" }
  "{labels[@label % labels.size]},{taxon},{ages},{if @has_locality { "Ohio" } else { "" }}"
}

fn list_of(specimens: [Specimen]) -> Text { specimens.map(it => it.line()).join("\n") }

test "the button counts the finds that the study gains, and the saved ones that it loses" (
  earlier: List<Specimen>,
  specimens: List<Specimen>,
) {
  var before = study_of(list_of(earlier))
  if each(false, true) { before.set_aside("A1", true) }
  pasted = read_pasted(list_of(specimens), before)
  after = after_pasting(list_of(specimens), before)
  lost = before.finds.filter(find => not after.finds.has(find))
  (added, replaced, _) = promised(pasted.offer())
  expect (added, replaced) == (after.finds.size - before.finds.size, lost.size)

  // The preview shows each of them.
  shown = pasted.lines.filter_map(line => {
    :replacing(_, saved) = line.outcome else return none
    saved
  })

  expect Set.of(shown) == Set.of(lost)
}

test "the button leaves out a count of none, unless it would do nothing" {
  study = study_of("A,Aus one,9,8\nB,Aus one,9,8")
  (list, offer) = each(
    ("", "Add 0 finds"),
    ("A,Aus one,9,8\nbad", "Add 0 finds, skip 1 line"),
    ("A,Aus one,7,6\nB,Aus one,7,6", "Replace 2 finds"),
    ("A,Aus one,7,6\nbad\nworse", "Replace 1 find, skip 2 lines"),
    ("A,Aus one,7,6\nC,Aus one,9,8\nAus one,5,4\nbad", "Add 2 finds, replace 1, skip 1 line"),
  )
  expect read_pasted(list, study).offer() == offer
}

type Quote = alone | opening | closing | around | around_a_word | doubled

fn Quote.put_on(self, cell: Str) -> Text {
  match self {
    :alone => `"`
    :opening => "\"{cell}"
    :closing => "{cell}\""
    :around => "\"{cell}\""
    :around_a_word => "\"{cell}\" too"
    :doubled => "\"\"{cell}"
  }
}

test "wherever quote marks fall, each line that isn't blank is added or is counted as skipped" (
  quotes: List<(u8, u8, Quote)>,
  blank_lines: List<u8>,
) {
  separator = each(",", ", ", "\t", ";")
  var rows = List.filled_by(6, at => ["L{at}", "Aus one", "9{at}", "8{at}", "Cliff"].list())
  for (row, column, quote) in quotes[..min(quotes.size, 4)] {
    edit cell = rows[row % 6][column % 5]
    cell = quote.put_on(copy cell)
  }

  var lines = rows.map(row => row.join(separator))
  for at in blank_lines {
    lines.insert(at % lines.size, ["", " ", separator.repeat(4)][at % 3])
  }

  if each(false, true) {
    lines.insert(0, ["Find", "Taxon", "Max", "Min", "Site"].join(separator))
  }

  text = lines.join(each("\n", "\r\n", "\r"))
  (added, _, skipped) = promised(read_pasted(text, empty_study).offer())
  expect added == study_of(text).finds.size and added + skipped == 6
}

test "a quote that's closed on its own line costs no line, and no character of its cell" (
  inside: List<u8>,
  after: u8,
) {
  separator = each(",", ", ", "\t", ";")
  pieces = ["The", " Pit", separator, `""`]
  ending = [" north", "north", "'s", ` or "Hole"`, ` 6"`][after % 5]
  cell = "\"{inside.map(at => "{pieces[at % pieces.size]}").join("")}\"{ending}"
  rows = [
    ["Site", "Find", "Taxon", "Max", "Min"],
    [cell, "A1", "Aus one", "9", "8"],
    ["Ohio", "A2", "Aus one", "7", "6"],
  ]
  study = study_of(rows.map(row => row.join(separator)).join("\n"))
  expect study.finds.map(it => it.locality) == [tidy_spaces(cell), "Ohio"]
}

test "the lines that a quote mark in a header takes in are counted as skipped" {
  list = "Find,Taxon,Max,Min,\"Site\nA,Aus one,9,8\nB,Aus one,9,8,Cliff\"\nC,Aus one,9,8"
  expect read_pasted(list, empty_study).offer() == "Add 1 find, skip 2 lines"
}

test "blank lines at the top of a list don't hide what parts its cells" {
  blank = each("\n", ";;;;\n", ";;;;\r")
  list = "{blank.repeat(25)}A;Aus one;9;8;Cliff, north, top, east, bed 3, layer 2"
  expect read_pasted(list, empty_study).offer() == "Add 1 find"
}

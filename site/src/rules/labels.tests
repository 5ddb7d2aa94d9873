// A label is how a list corrects a find, so it has to be read from the right column.
import random
import ../test_helpers/sample_studies { after_pasting }
import ./pasting { finds_in, read_pasted }
import ./studies { empty_study }

// The first of these that a header has is its column of labels.
const plain = ["Find", "Label", "Specimen", "Catalog", "Catalogue", "ID", "occurrence_no"]
const things = ["Find", "Specimen", "Catalog", "Catalogue", "Occurrence"]
const numbers = ["No", "Number", "ID", "#"]

const others = [
  "Sample", "Sample No.", "No.", "Label ID", "Specimen type", "Specimen notes", "Old find no",
  "I.D.",
]

// Puts spaces, underscores, full stops and capitals anywhere in a heading.
fn respelled(heading: Str, seed: Int) -> Text {
  var rng = random.new(u64(seed)), text = ""
  fillers = ["", "", "", "", "", " ", "\u{a0}", "_", ".", ". "]
  for letter in heading.chars {
    text.add(if rng.below(2) == 0 { "{letter}".upper_ascii() } else { "{letter}".lower_ascii() })
    text.add(fillers[rng.below(fillers.size)])
  }

  text
}

// Each row has a different cell under each of these headings, so its label says which was read.
fn list_under(headings: [Text], ages: Str) -> Text {
  cells = List.filled_by(headings.size, at => "Column {at}")
  "{(headings + ["Taxon,Oldest,Youngest"]).join(",")}\n{(cells + ["Aus one,{ages}"]).join(",")}"
}

test "a corrected list leaves no old age behind, however its labels are headed" (seed: u32) {
  heading = respelled("{things[each(0..things.size)]}{numbers[each(0..numbers.size)]}", seed)
  var study = empty_study
  for ages in ["100,96", "90,86"] { study = after_pasting(list_under([heading], ages), study) }

  expect study.finds.map(it => "{it.label} {it.age.text()}") == ["Column 0 90–86"]
}

type Heading = plain(u8) | numbered(u8, u8) | other(u8)

fn Heading.text(self) -> Text {
  match self {
    :plain(at) => plain[at % plain.size]
    :numbered(thing, number) => "{things[thing % things.size]} {numbers[number % numbers.size]}."
    :other(at) => others[at % others.size]
  }
}

test "labels come from the best plain heading, or the leftmost numbered one, or none" (
  headings: List<Heading>,
) {
  texts = headings.map(it => it.text())
  best = plain.filter_map(it => texts.find(it)).first()
  meant = if best is none { headings.find_where(it => it is :numbered(_, _)) } else { best }
  pasted = read_pasted(list_under(texts, "100,96"), empty_study)
  expect finds_in(pasted).map(it => it.label)
    == [if meant is some(at) { "Column {at}" } else { "Find 1" }]
  expect pasted.has_header_without_labels == (meant is none)
}

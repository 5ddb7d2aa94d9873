import random
import ../test_helpers/descriptions { outcomes_of }
import ../test_helpers/sample_studies { after_pasting, study_of }
import ./pasting { read_pasted }
import ./studies { empty_study }

// Which rows are headers.

test "any kind of space around a heading is ignored" {
  expect outcomes_of("Genus\u{a0},Species,Oldest,Youngest\nAus,bus,9,8") == ["Find 1|Aus bus|9–8|"]
}

test "rows aren't read by position under a header that isn't understood" {
  text = each(
    "Taxon,Oldest (ka),Youngest (ka)\nMammuthus primigenius,40,30",
    "Genus,Species,FAD,LAD\nVelociraptor,mongoliensis,75,71",
    "Species,Identified as,From,To\nAus cf. bus,Aus bus,75,71",
  )
  expect study_of(text).finds == []
}

// A heading that's understood, one that isn't, and what the column holds.
const catalogue = [
  ("Specimen", "Reg. no.", "A1"),
  ("Taxon", "Fossil", "Aus bus"),
  ("Oldest", "Oldest (ka)", "40"),
  ("Youngest", "LAD", "30"),
]

test "under a header in any order, a row is read as it says, or else refused" (seed: u32) {
  var rng = random.new(seed), columns = catalogue.list()
  rng.shuffle(edit columns)
  odd = columns[rng.below(4)].0
  headings = columns.map(it => if it.0 == odd { it.1 } else { it.0 })
  earlier = each("", "Find,Taxon,Oldest,Youngest\n", "Finds of 1998\n")
  text = "{earlier}{headings.join(",")}\n{columns.map(it => it.2).join(",")}"
  read = study_of(text).finds.map(it => "{it.taxon.identification()} {it.age.text()}")
  expect read == if odd == "Specimen" { ["Aus bus 40–30"] } else { [] }
}

test "a find that has a rank and no ages isn't taken for a header" {
  expect outcomes_of("Find,Taxon,Rank,Oldest,Youngest\nA,Aus bus,species,,\nB,Aus bus,species,9,8")
    == ["2: The oldest age is missing.", "B|Aus bus|9–8|"]
}

// Which column has the labels. A label is how a list corrects a find, so it has to be the right
// one.

test "a list that's pasted again corrects the finds that are labeled under Specimen No." {
  heading = each("Specimen No.", "Catalog number", "catalogNumber", "specimen_id", "Specimen #")
  list = "{heading},Taxon,Oldest,Youngest\nA1,Aus one,100,96\nB1,Bus two,80,75"
  var study = study_of(list)
  study = after_pasting(list.replace("100,96", "90,86"), study)
  expect study.finds.map(it => "{it.label} {it.age.text()}") == ["A1 90–86", "B1 80–75"]
}

// The first of these that a header has is its column of labels.
const plain = ["Find", "Label", "Specimen", "Catalog", "Catalogue", "ID", "occurrence_no"]
const things = ["Find", "Specimen", "Catalog", "Catalogue", "Occurrence"]
const numbers = ["No", "Number", "ID", "#"]

const others = [
  "Sample", "Sample No.", "No.", "Label ID", "Specimen type", "Specimen notes", "Old find no",
  "I.D.",
]

// Puts spaces, underscores, full stops and capitals anywhere in a heading.
fn respelled(heading: Str, seed: Int) -> Text {
  var rng = random.new(u64(seed)), text = ""
  fillers = ["", "", "", "", "", " ", "\u{a0}", "_", ".", ". "]
  for letter in heading.chars {
    text.add(if rng.below(2) == 0 { "{letter}".upper_ascii() } else { "{letter}".lower_ascii() })
    text.add(fillers[rng.below(fillers.size)])
  }

  text
}

// Each row has a different cell under each of these headings, so its label says which was read.
fn list_under(headings: [Text], ages: Str) -> Text {
  cells = List.filled_by(headings.size, at => "Column {at}")
  "{(headings + ["Taxon,Oldest,Youngest"]).join(",")}\n{(cells + ["Aus one,{ages}"]).join(",")}"
}

test "a corrected list leaves no old age behind, however its labels are headed" (seed: u32) {
  heading = respelled("{things[each(0..things.size)]}{numbers[each(0..numbers.size)]}", seed)
  var study = empty_study
  for ages in ["100,96", "90,86"] { study = after_pasting(list_under([heading], ages), study) }

  expect study.finds.map(it => "{it.label} {it.age.text()}") == ["Column 0 90–86"]
}

type Heading = plain(u8) | numbered(u8, u8) | other(u8)

fn Heading.text(self) -> Text {
  match self {
    :plain(at) => plain[at % plain.size]
    :numbered(thing, number) => "{things[thing % things.size]} {numbers[number % numbers.size]}."
    :other(at) => others[at % others.size]
  }
}

test "labels come from the best plain heading, or the leftmost numbered one, or none" (
  headings: List<Heading>,
) {
  texts = headings.map(it => it.text())
  best = plain.filter_map(it => texts.find(it)).first()
  meant = if best is none { headings.find_where(it => it is :numbered(_, _)) } else { best }
  pasted = read_pasted(list_under(texts, "100,96"), empty_study)
  expect pasted.finds_to_save().map(it => it.label)
    == [if meant is some(at) { "Column {at}" } else { "Find 1" }]
  expect pasted.has_header_without_labels == (meant is none)
}

import random
import ../test_helpers/descriptions { first_appearance, outcomes_of }
import ../test_helpers/sample_studies { after_pasting, study_of }
import ./timescale { epochs, periods, stages }

test "a line with no label gets one that's free" {
  text = "Aus bus, 100, 90, Quarry\nFind 1, Aus sp., 80, 70"
  expect outcomes_of(text) == ["Find 2|Aus bus|100–90|Quarry", "Find 1|Aus indet.|80–70|"]
}

test "each bad line is named, and the good ones are still read" {
  expect outcomes_of("A, Aus bus, 90, 100\n\nB, Aus bus, 9, 8\nb, Aus bus, 7, 6\nAus bus") == [
    "1: The oldest age, 90 Ma, is younger than the youngest, 100 Ma.",
    "B|Aus bus|9–8|",
    "4: An earlier line has the label “b” too.",
    "5: The oldest age is missing.",
  ]
}

test "stages that are the wrong way round don't give an exact age" {
  expect outcomes_of("A8, Aus bus, Famennian, Frasnian\nA9, Aus bus, Frasnian, Famennian") == [
    "1: “Famennian” to “Frasnian” leaves no range of ages. Put the older one first.",
    "A9|Aus bus|382.7–358.9|",
  ]
}

test "a decimal comma among commas isn't taken for the next age" {
  expect outcomes_of("Aus bus, 372,2, 359")
    == ["1: There are more than two ages. Write decimals with a point."]
}

test "pasting a list again adds nothing" {
  text = "A, Aus bus, 9, 8\nCus dus, 5, 4\nCus dus, 5, 4"
  study = study_of(text)
  expect study.finds.size == 3
  expect outcomes_of(text, study: study) == ["unchanged", "unchanged", "unchanged"]
  expect outcomes_of("a, Aus bus, 9, 7\nCus dus, 5, 3", study: study)
    == ["corrected a", "Find 3|Cus dus|5–3|"]
}

test "a name has one spelling and one rank throughout a list" {
  study = study_of("Aus bus, 9, 8\naus BUS, 7, 6\nAus bus indet., 20, 10")
  expect study.finds.map(it => it.taxon.name) == ["Aus bus", "Aus bus"]
}

test "whatever is pasted, the study stays sound" (cells: List<u8>, stray: Text) {
  pieces = [
    "Aus bus",
    "aus",
    "Aus sp.",
    "Node 1",
    "9",
    "8",
    "A",
    "",
    ",",
    ",",
    ",",
    "\n",
    "\"",
    stray,
  ]
  expect study_of(cells.map(at => "{pieces[at % pieces.size]}").join("")).is_sound()
}

expect outcomes_of("Genus\u{a0},Species,Oldest,Youngest\nAus,bus,9,8") == ["Find 1|Aus bus|9–8|"]

test "rows aren't read by position under a header that isn't understood" {
  text = each(
    "Taxon,Oldest (ka),Youngest (ka)\nMammuthus primigenius,40,30",
    "Genus,Species,FAD,LAD\nVelociraptor,mongoliensis,75,71",
    "Species,Identified as,From,To\nAus cf. bus,Aus bus,75,71",
  )
  expect study_of(text).finds == []
}

// A heading that's understood, one that isn't, and what the column holds.
const catalogue = [
  ("Specimen", "Reg. no.", "A1"),
  ("Taxon", "Fossil", "Aus bus"),
  ("Oldest", "Oldest (ka)", "40"),
  ("Youngest", "LAD", "30"),
]

test "under a header in any order, a row is read as it says, or else refused" (seed: u32) {
  var rng = random.new(seed), columns = catalogue.list()
  rng.shuffle(edit columns)
  odd = columns[rng.below(4)].0
  headings = columns.map(it => if it.0 == odd { it.1 } else { it.0 })
  earlier = each("", "Find,Taxon,Oldest,Youngest\n", "Finds of 1998\n")
  text = "{earlier}{headings.join(",")}\n{columns.map(it => it.2).join(",")}"
  read = study_of(text).finds.map(it => "{it.taxon.identification()} {it.age.text()}")
  expect read == if odd == "Specimen" { ["Aus bus 40–30"] } else { [] }
}

test "a find that has a rank and no ages isn't taken for a header" {
  expect outcomes_of("Find,Taxon,Rank,Oldest,Youngest\nA,Aus bus,species,,\nB,Aus bus,species,9,8")
    == ["2: The oldest age is missing.", "B|Aus bus|9–8|"]
}

test "a decimal comma among commas isn't taken for the next age, with a header or a unit" {
  text = each(
    "Taxon,Oldest,Youngest\nAus bus,372,2,359",
    "Taxon,Oldest,Youngest,Locality\nAus bus,372,2,359,Quarry",
    "Aus bus, 372,2, 359 Ma",
  )
  expect study_of(text).finds == []
}

expect outcomes_of("Taxon,Oldest,Youngest,Locality\nAus bus,9,8,Ellesmere Island, Nunavut")
  == ["Find 1|Aus bus|9–8|Ellesmere Island, Nunavut"]

test "a row is read whole, or else refused, wherever it has a comma" {
  header =
    each("", "Find,Taxon,Oldest,Youngest,Locality\n", "Find,Taxon,Oldest,Youngest,Locality,Box\n")
  point = each(".", ",")
  unit = each("", " Ma")
  (oldest, youngest) = each(("372.2", "359"), ("372", "359.5"), ("372.2", "1.5"))
  locality = each("Quarry", "Quarry, north")
  ages = "{oldest}{unit},{youngest}{unit}".replace(".", point)
  box = if header.contains("Box") { ",Top" } else { "" }
  read = study_of("{header}A1,Aus bus,{ages},{locality}{box}").finds
    .map(it => "{it.age.text()} {it.locality}")

  // Only a comma in the last cell can be told from those that part the cells.
  is_clear = point == "." and (box.is_empty() or not locality.has(','))
  expect read == if is_clear { ["{oldest}–{youngest} {locality}"] } else { [] }
}

test "a line with no label isn't taken for a find that the same list corrects" {
  var study = study_of("A1, Aus bus, 9, 8")
  (corrected, other) = ("A1, Aus bus, 7, 6", "Aus bus, 9, 8")
  study = after_pasting(each("{corrected}\n{other}", "{other}\n{corrected}"), study)
  expect study.finds.size == 2 and first_appearance(study, "Aus bus") == "9–8"
}

type Label = none_given | a | b | c

fn list_of(rows: [(Label, Bool)]) -> Text {
  rows
    .map(((label, is_old)) => {
      "{if label == :none_given { "" } else { label.name }}, Aus bus, {if is_old { 9 } else { 7 }}, 6"
    })
    .join("\n")
}

test "each line that's read has a find of its own in the study, and a second paste adds none" (
  earlier: List<(Label, Bool)>,
  rows: List<(Label, Bool)>,
) {
  var study = study_of(list_of(earlier))
  pasted = read_pasted(list_of(rows), study)
  study = after_pasting(list_of(rows), study)
  ages = pasted.lines.filter_map(line => match line.outcome {
    :added(it) | :replacing(it, _) | :unchanged(it) => it.age
    :refused(_) => none
  })

  for age in ages {
    expect study.finds.count(it => it.age == age) >= ages.count(it => it == age)
  }

  expect finds_in(read_pasted(list_of(rows), study)) == []
}

expect outcomes_of("A2, Aus Marsh, 1877, Kimmeridgian, Tithonian") == ["1: {third_stage}"]

test "a list that's pasted again corrects the finds that are labeled under Specimen No." {
  heading = each("Specimen No.", "Catalog number", "catalogNumber", "specimen_id", "Specimen #")
  list = "{heading},Taxon,Oldest,Youngest\nA1,Aus one,100,96\nB1,Bus two,80,75"
  var study = study_of(list)
  study = after_pasting(list.replace("100,96", "90,86"), study)
  expect study.finds.map(it => "{it.label} {it.age.text()}") == ["A1 90–86", "B1 80–75"]
}

const third_stage = "There are more than two ages. A header would tell which is which."

test "with no header, a third stage isn't taken for the locality" {
  text = """
    A1, Aus one, Cretaceous, Campanian, Maastrichtian
    A2, Aus bus Marsh, 1877, Kimmeridgian, Tithonian
    A3, Aus one, 425, 423, Ludlow
    A4, Aus one, Gorstian, Ludfordian, Much Wenlock
    Specimen,Taxon,Oldest,Youngest,Locality
    A5,Aus one,Gorstian,Ludfordian,Ludlow
    """
  expect outcomes_of(text) == [
    "1: {third_stage}",
    "2: {third_stage}",
    "A3|Aus one|425–423|Ludlow",
    "A4|Aus one|427.4–423|Much Wenlock",
    "A5|Aus one|427.4–423|Ludlow",
  ]
}

test "a range that's written in names is never cut short at a cell that might be its end" (
  one: u8,
  other: u8,
) {
  times = periods + epochs + stages
  (second, third) = (times[one % times.size], times[other % times.size])
  label = each("", "A1,")
  written = each(copy third.name, " {third.name.upper_ascii().replace(" ", "\u{a0}")} ")
  row = "{label}Aus one,{each("Hadean", "4600")},{second.name},{written}{each("", ",Cliff")}"
  expect outcomes_of(row) == ["1: {third_stage}"]

  // A header says which cells are the ages.
  header = "{if label.is_empty() { "" } else { "Find," }}Taxon,Oldest,Youngest,Locality"
  expect study_of("{header}\n{row}").finds.map(it => it.age.youngest) == [second.span.youngest]
}

import ../test_helpers/descriptions { outcomes_of }
import ../test_helpers/sample_studies { study_of }
import ./timescale { epochs, periods, stages }

// Commas that part no cells.

test "a decimal comma among commas isn't taken for the next age" {
  expect outcomes_of("Aus bus, 372,2, 359")
    == ["1: There are more than two ages. Write decimals with a point."]
}

test "a decimal comma among commas isn't taken for the next age, with a header or a unit" {
  text = each(
    "Taxon,Oldest,Youngest\nAus bus,372,2,359",
    "Taxon,Oldest,Youngest,Locality\nAus bus,372,2,359,Quarry",
    "Aus bus, 372,2, 359 Ma",
  )
  expect study_of(text).finds == []
}

test "a locality in the last column keeps its commas" {
  expect outcomes_of("Taxon,Oldest,Youngest,Locality\nAus bus,9,8,Ellesmere Island, Nunavut")
    == ["Find 1|Aus bus|9–8|Ellesmere Island, Nunavut"]
}

test "a row is read whole, or else refused, wherever it has a comma" {
  header =
    each("", "Find,Taxon,Oldest,Youngest,Locality\n", "Find,Taxon,Oldest,Youngest,Locality,Box\n")
  point = each(".", ",")
  unit = each("", " Ma")
  (oldest, youngest) = each(("372.2", "359"), ("372", "359.5"), ("372.2", "1.5"))
  locality = each("Quarry", "Quarry, north")
  ages = "{oldest}{unit},{youngest}{unit}".replace(".", point)
  box = if header.contains("Box") { ",Top" } else { "" }
  read = study_of("{header}A1,Aus bus,{ages},{locality}{box}").finds
    .map(it => "{it.age.text()} {it.locality}")

  // Only a comma in the last cell can be told from those that part the cells.
  is_clear = point == "." and (box.is_empty() or not locality.has(','))
  expect read == if is_clear { ["{oldest}–{youngest} {locality}"] } else { [] }
}

// A third stage.

const third_stage = "There are more than two ages. A header would tell which is which."

test "with no header, a third stage isn't taken for the locality" {
  text = """
    A1, Aus one, Cretaceous, Campanian, Maastrichtian
    A2, Aus bus Marsh, 1877, Kimmeridgian, Tithonian
    A3, Aus one, 425, 423, Ludlow
    A4, Aus one, Gorstian, Ludfordian, Much Wenlock
    Specimen,Taxon,Oldest,Youngest,Locality
    A5,Aus one,Gorstian,Ludfordian,Ludlow
    """
  expect outcomes_of(text) == [
    "1: {third_stage}",
    "2: {third_stage}",
    "A3|Aus one|425–423|Ludlow",
    "A4|Aus one|427.4–423|Much Wenlock",
    "A5|Aus one|427.4–423|Ludlow",
  ]
}

test "an author's year and two stages are refused for the ages, and not for the name" {
  expect outcomes_of("A2, Aus Marsh, 1877, Kimmeridgian, Tithonian") == ["1: {third_stage}"]
}

test "a range that's written in names is never cut short at a cell that might be its end" (
  one: u8,
  other: u8,
) {
  times = periods + epochs + stages
  (second, third) = (times[one % times.size], times[other % times.size])
  label = each("", "A1,")
  written = each(copy third.name, " {third.name.upper_ascii().replace(" ", "\u{a0}")} ")
  row = "{label}Aus one,{each("Hadean", "4600")},{second.name},{written}{each("", ",Cliff")}"
  expect outcomes_of(row) == ["1: {third_stage}"]

  // A header says which cells are the ages.
  header = "{if label.is_empty() { "" } else { "Find," }}Taxon,Oldest,Youngest,Locality"
  expect study_of("{header}\n{row}").finds.map(it => it.age.youngest) == [second.span.youngest]
}

import ../test_helpers/samples { group_taxon, knowing, species_taxon }
import ./timescale { epochs, periods, stages }

fn ages(oldest: Str, youngest: Str) -> Text {
  entry = Entry { identification: "Tiktaalik roseae", oldest, youngest }
  entry.read(Map()).age.text() catch e { e.message }
}

test "an age is a number, with or without its unit, or a stage" {
  expect ages("381", "375.5 Ma") == "381–375.5"
  expect ages("381,25", "381.25") == "381.25"
  expect ages("Givetian", "Frasnian") == "387.7–372.2"
  expect ages("Frasnian", "Famennian") == "382.7–358.9"
  expect ages("375", "Frasnian") == "375–372.2"
}

test "ages that are the wrong way round, missing or unclear are refused" {
  expect ages("375", "381") == "The oldest age, 375 Ma, is younger than the youngest, 381 Ma."
  expect ages("375", " ") == "The youngest age is missing."
  expect ages("1,200", "1").starts_with("“1,200” isn’t an age")
}

// Stages that meet share a boundary, so in the wrong order they would leave just that one age.
test "a stage's name never gives an exact age" {
  expect ages("Famennian", "Frasnian")
    == "“Famennian” to “Frasnian” leaves no range of ages. Put the older one first."
  expect ages("Famennian", "372.2").contains("leaves no range")
  expect ages("372.2", "Frasnian").contains("leaves no range")
}

test "two names from the time scale give all the time that they allow, or are refused" {
  named = periods + epochs + stages
  older = named[each(0..named.size)]
  for younger in named {
    (oldest, youngest) = (older.span.oldest, younger.span.youngest)
    entry = Entry { identification: "Aus", oldest: older.name, youngest: younger.name }
    if oldest > youngest {
      expect entry.read(Map()).age == Span { oldest, youngest }
    } else {
      expect entry.read(Map()) fails Mistake { .. }
    }
  }
}

test "a find reads back from its entry" (age: Span, is_broad: Bool) {
  taxa = [group_taxon("Crown birds"), species_taxon("Tiktaalik roseae")]
  taxon = if is_broad { taxa[0] } else { taxa[1] }
  find = Find { label: "A 1", taxon, age, locality: "Here" }
  expect Entry.of(find).read(knowing(taxa)) == find
}

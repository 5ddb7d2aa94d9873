import ./timescale { epochs, periods, stages }

const tiktaalik = Taxon { name: "Tiktaalik roseae", rank: :species }
const birds = Taxon { name: "Crown birds", rank: :group }

fn known() -> Known {
  Map.of([tiktaalik, birds], taxon => (unicode.name_key(taxon.name), taxon))
}

fn ages(oldest: Str, youngest: Str) -> Text {
  entry = Entry { identification: "Tiktaalik roseae", oldest, youngest }
  entry.read(known()).age.text() catch e { e.message }
}

expect identify(" tiktaalik\u{a0}ROSEAE ", known()) == tiktaalik
expect identify("Tiktaalik\u{2009}roseae", known()) == tiktaalik
expect identify("Tiktaalik\u{202f}cf. roseae", known()) == Taxon { name: "Tiktaalik", rank: :group }
expect identify("Hyneria lindae", known()).rank == :species

test "a hedged or one-word identification is of a group" {
  written = each(
    "Tiktaalik",
    "Tiktaalik sp.",
    "Tiktaalik SP A",
    "Tiktaalik indet.",
    "Tiktaalik cf. roseae",
    "Tiktaalik roseae?",
  )
  expect identify(written, known()) == Taxon { name: "Tiktaalik", rank: :group }
}

test "a hedged find is never given to a species" {
  written = each(
    "cf. Tiktaalik roseae",
    "?Tiktaalik roseae",
    "Tiktaalik roseae indet.",
    "Unidentified fish",
  )
  expect identify(written, known()) fails Mistake { .. }
}

expect identify(each("", "Node 2", "Node 2 indet."), known()) fails Mistake { .. }

// A mark of a new name needs a name, and doesn't hide a doubt that's inside it or after it.
expect identify(each("n. sp.", "gen. et sp. nov.", "Node 2 n. sp."), known()) fails Mistake { .. }

expect identify(each("Aus bus sp. nov.?", "Aus sp. nov. A"), known()).rank == :group
expect identify("Aus (cf. n. sp.)", known()) fails Mistake { .. }

expect identify("Tiktaalik roseae gen. nov. sp. nov.", known()) == tiktaalik

// A subgenus needn't be in the study to be doubted, and a doubt inside its brackets leaves the
// genus.
expect identify(each("Ostrea (Lopha)?", "Ostrea (Lopha) cf."), known()) fails Mistake { .. }

expect identify(each("Ostrea (Lopha?)", "Ostrea (cf. Lopha)"), known())
  == Taxon { name: "Ostrea", rank: :group }

test "a name that the study has isn't refused for a mark in square brackets" {
  saved = Taxon { name: "Aus [cf.]", rank: :species }
  expect identify(saved.name, Map.of([saved], it => (unicode.name_key(it.name), it))) == saved
}

test has_epithet {
  "Aus sancti\u{2011}ludovici" => true
  "AUS (BUS) CUS"              => true
  "AUS (Bus) CUS"              => false
  "Aus (Bus) (Cus)"            => false
  "Aus (Marsh 1877)"           => false
  "Aus \u{308}bus"             => false
}

test whole_name {
  "Aus", "aus bus"   => "aus bus"
  "AUS", "Aus bus"   => "Aus bus"
  "Aus", "Aus"       => "Aus"
  "aus", "aus"       => "aus"
  "Aus", "aus"       => "Aus aus"
  "Aus", "Australis" => "Aus Australis"
  "Aus?", "Aus bus"  => "Aus? Aus bus"
}

expect ages("381", "375.5 Ma") == "381–375.5"
expect ages("381,25", "381.25") == "381.25"
expect ages("Givetian", "Frasnian") == "387.7–372.2"
expect ages("375", "381") == "The oldest age, 375 Ma, is younger than the youngest, 381 Ma."
expect ages("375", " ") == "The youngest age is missing."
expect ages("1,200", "1").starts_with("“1,200” isn’t an age")

// Stages that meet share a boundary, so in the wrong order they would leave just that one age.
expect ages("Famennian", "Frasnian")
  == "“Famennian” to “Frasnian” leaves no range of ages. Put the older one first."

expect ages("Famennian", "372.2").contains("leaves no range")
expect ages("372.2", "Frasnian").contains("leaves no range")
expect ages("Frasnian", "Famennian") == "382.7–358.9"
expect ages("375", "Frasnian") == "375–372.2"

test "two names from the time scale give all the time that they allow, or are refused" {
  named = periods + epochs + stages
  older = named[each(0..named.size)]
  for younger in named {
    (oldest, youngest) = (older.span.oldest, younger.span.youngest)
    entry = Entry { identification: "Aus", oldest: older.name, youngest: younger.name }
    if oldest > youngest {
      expect entry.read(Map()).age == Span { oldest, youngest }
    } else {
      expect entry.read(Map()) fails Mistake { .. }
    }
  }
}

test "a find reads back from its entry" (age: Span, is_broad: Bool) {
  taxon = if is_broad { birds } else { tiktaalik }
  find = Find { label: "A 1", taxon, age, locality: "Here" }
  expect Entry.of(find).read(known()) == find
}

test "whatever comes after a hedge, the find isn't of a species" (before: Text, after: Text) {
  mark = each(" cf.", " (aff.", " sp.1", "(indet.)", "?")
  expect not is_species("{before}{mark}{after}", known())
}

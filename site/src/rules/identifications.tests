import ../test_helpers/samples { group_taxon, knowing, species_taxon }

const tiktaalik = species_taxon("Tiktaalik roseae")

fn known() -> Known { knowing([tiktaalik, group_taxon("Crown birds")]) }

expect identify(" tiktaalik\u{a0}ROSEAE ", known()) == tiktaalik
expect identify("Tiktaalik\u{2009}roseae", known()) == tiktaalik
expect identify("Tiktaalik\u{202f}cf. roseae", known()) == group_taxon("Tiktaalik")
expect identify("Hyneria lindae", known()).rank == :species

test "a hedged or one-word identification is of a group" {
  written = each(
    "Tiktaalik",
    "Tiktaalik sp.",
    "Tiktaalik SP A",
    "Tiktaalik indet.",
    "Tiktaalik cf. roseae",
    "Tiktaalik roseae?",
  )
  expect identify(written, known()) == group_taxon("Tiktaalik")
}

test "a hedged find is never given to a species" {
  written = each(
    "cf. Tiktaalik roseae",
    "?Tiktaalik roseae",
    "Tiktaalik roseae indet.",
    "Unidentified fish",
  )
  expect identify(written, known()) fails Mistake { .. }
}

expect identify(each("", "Node 2", "Node 2 indet."), known()) fails Mistake { .. }

// A mark of a new name needs a name, and doesn't hide a doubt that's inside it or after it.
expect identify(each("n. sp.", "gen. et sp. nov.", "Node 2 n. sp."), known()) fails Mistake { .. }

expect identify(each("Aus bus sp. nov.?", "Aus sp. nov. A"), known()).rank == :group
expect identify("Aus (cf. n. sp.)", known()) fails Mistake { .. }

expect identify("Tiktaalik roseae gen. nov. sp. nov.", known()) == tiktaalik

// A subgenus needn't be in the study to be doubted, and a doubt inside its brackets leaves the
// genus.
expect identify(each("Ostrea (Lopha)?", "Ostrea (Lopha) cf."), known()) fails Mistake { .. }

expect identify(each("Ostrea (Lopha?)", "Ostrea (cf. Lopha)"), known()) == group_taxon("Ostrea")

test "a name that the study has isn't refused for a mark in square brackets" {
  saved = species_taxon("Aus [cf.]")
  expect identify(saved.name, knowing([saved])) == saved
}

test has_epithet {
  "Aus sancti\u{2011}ludovici" => true
  "AUS (BUS) CUS"              => true
  "AUS (Bus) CUS"              => false
  "Aus (Bus) (Cus)"            => false
  "Aus (Marsh 1877)"           => false
  "Aus \u{308}bus"             => false
}

test whole_name {
  "Aus", "aus bus"   => "aus bus"
  "AUS", "Aus bus"   => "Aus bus"
  "Aus", "Aus"       => "Aus"
  "aus", "aus"       => "aus"
  "Aus", "aus"       => "Aus aus"
  "Aus", "Australis" => "Aus Australis"
  "Aus?", "Aus bus"  => "Aus? Aus bus"
}

test "whatever comes after a hedge, the find isn't of a species" (before: Text, after: Text) {
  mark = each(" cf.", " (aff.", " sp.1", "(indet.)", "?")
  expect not is_species("{before}{mark}{after}", known())
}

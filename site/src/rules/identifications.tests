// Worked examples of each rule. identification_forms.tests generates the ways to write a name.
import ../test_helpers/descriptions {
  first_appearance, gap_of, outcomes_of, refused_as_doubtful, refused_as_malformed,
}
import ../test_helpers/sample_studies { after_pasting, study_of }
import ../test_helpers/samples { group_taxon, knowing, species_taxon }
import ./studies { empty_study }

const tiktaalik = species_taxon("Tiktaalik roseae")

fn known() -> Known { knowing([tiktaalik, group_taxon("Crown birds")]) }

// Names with no mark.

test "a name is the study's whatever its capitals and spaces, or else is new" {
  expect identify(" tiktaalik\u{a0}ROSEAE ", known()) == tiktaalik
  expect identify("Tiktaalik\u{2009}roseae", known()) == tiktaalik
  expect identify("Tiktaalik\u{202f}cf. roseae", known()) == group_taxon("Tiktaalik")
  expect identify("Hyneria lindae", known()).rank == :species
}

test "a blank isn't a name, and nor is an unnamed group's number" {
  expect identify(each("", "Node 2", "Node 2 indet."), known()) fails Mistake { .. }
}

test "a subgenus is a group, with or without a mark" {
  text = "Aus (Bus), 9, 8\nAus (Bus) sp., 7, 6\nAus (Bus) cus, 5, 4"
  expect outcomes_of(text)
    == ["Find 1|Aus (Bus) indet.|9–8|", "Find 2|Aus (Bus) indet.|7–6|", "Find 3|Aus (Bus) cus|5–4|"]
  expect outcomes_of("identified_name,accepted_name,max_ma,min_ma\nAus (Bus),Aus bus,9,8")
    == ["Find 1|Aus (Bus) indet.|9–8|"]
}

test "a find of a genus doesn't date a species whose name has been cut to that genus" {
  var study = study_of("A1, Tiktaalik roseae, 379, 375")
  _ = study.rename_taxon("Tiktaalik roseae", "Tiktaalik")
  text = each("Tiktaalik, 390, 385", "Genus,Species,Oldest,Youngest\nTiktaalik,,390,385")
  expect outcomes_of(text, study: study)[0].ends_with("Give that species its full name first.")
  study = after_pasting(text, study)
  expect first_appearance(study, "Tiktaalik") == "379–375"
}

// Hedges.

test "a hedged or one-word identification is of a group" {
  written = each(
    "Tiktaalik",
    "Tiktaalik sp.",
    "Tiktaalik SP A",
    "Tiktaalik indet.",
    "Tiktaalik cf. roseae",
    "Tiktaalik roseae?",
  )
  expect identify(written, known()) == group_taxon("Tiktaalik")
}

test "a hedged find is never given to a species" {
  written = each(
    "cf. Tiktaalik roseae",
    "?Tiktaalik roseae",
    "Tiktaalik roseae indet.",
    "Unidentified fish",
  )
  expect identify(written, known()) fails Mistake { .. }
}

test "whatever comes after a hedge, the find isn't of a species" (before: Text, after: Text) {
  mark = each(" cf.", " (aff.", " sp.1", "(indet.)", "?")
  expect not is_species("{before}{mark}{after}", known())
}

test "a hedge counts in brackets, and with no space after it" {
  text = """
    B1, Theropoda (indet.), 160, 150
    B2, Allosaurus sp.1, 155, 150
    B3, Allosaurus cf.fragilis, 155, 150
    B4, Mammuthus affinis, 2, 1
    """
  expect outcomes_of(text) == [
    "B1|Theropoda indet.|160–150|",
    "B2|Allosaurus indet.|155–150|",
    "B3|Allosaurus indet.|155–150|",
    "B4|Mammuthus affinis|2–1|",
  ]
}

test "a doubtful find doesn't date its species, whichever is pasted first" {
  (doubtful, sure) = ("A1, Allosaurus fragilis (?), 160, 158", "A2, Allosaurus fragilis, 155, 150")
  study = study_of(each("{doubtful}\n{sure}", "{sure}\n{doubtful}"))
  expect Set.of(study.finds.map(it => "{it.label} {it.taxon.identification()}"))
    == Set.of(["A1 Allosaurus indet.", "A2 Allosaurus fragilis"])
  expect first_appearance(study, "Allosaurus fragilis") == "155–150"
  expect first_appearance(study, "Allosaurus") == "160–158"
}

test "a group whose name could be a species' takes finds only once it's in the study" {
  text = "C1, Crown birds indet., 67, 66\nC2, Crown birds cf. Vegavis, 69, 68"
  why = "“Crown birds” could be a species’ name. If it is, write “Crown sp.” If it’s a group’s, add it with New group first."
  expect outcomes_of(text) == ["1: {why}", "2: {why}"]

  var study = empty_study
  _ = study.add_group("Crown birds")
  expect outcomes_of(text, study: study)
    == ["C1|Crown birds indet.|67–66|", "C2|Crown birds indet.|69–68|"]
}

// Doubted groups.

test "a doubtful find doesn't date the group that it doubts" {
  var study = study_of("", tree: "(Tiktaalik_roseae,Tetrapoda);")
  text = """
    T1, Tiktaalik roseae, 379, 375
    T2, Tetrapoda indet., 365, 361
    T3, Tetrapoda (?), 391, 389
    """
  expect outcomes_of(text, study: study)[2] == refused_as_doubtful("Tetrapoda (?)", line: 3)
  study = after_pasting(text, study)
  expect first_appearance(study, "Tetrapoda") == "365–361"
  expect gap_of(study, "Tetrapoda") == "10–18" and gap_of(study, "Tiktaalik roseae") == "0"
}

test "a group's name with only doubt after it is refused" {
  name = each("Tetrapoda ?", "Tetrapoda cf.", "Tetrapoda (?) indet.", "Ostrea (Lopha) (?)")
  expect outcomes_of("A, {name}, 9, 8") == [refused_as_doubtful(name)]
}

test "doubt about a species still gives its genus" {
  name = each("Allosaurus ? fragilis", "Allosaurus fragilis (?)", "Allosaurus sp.?")
  expect outcomes_of("A, {name}, 9, 8") == ["A|Allosaurus indet.|9–8|"]
}

test "a group with a name like a species' takes only the finds that are sure of it" {
  study = study_of("", tree: "(Homo_sapiens_idaltu,Homo_sapiens_sapiens)Homo_sapiens;")
  name = each("Homo sapiens (?)", "Homo sapiens?")
  expect outcomes_of("A, {name}, 9, 8\nB, Homo sapiens, 9, 8", study: study)
    == [refused_as_doubtful(name), "B|Homo sapiens indet.|9–8|"]
}

test "a subgenus needn't be in the study to be doubted, and a doubt inside it leaves the genus" {
  expect identify(each("Ostrea (Lopha)?", "Ostrea (Lopha) cf."), known()) fails Mistake { .. }
  expect identify(each("Ostrea (Lopha?)", "Ostrea (cf. Lopha)"), known()) == group_taxon("Ostrea")
}

test "a name that the study has isn't refused for a mark in square brackets" {
  saved = species_taxon("Aus [cf.]")
  expect identify(saved.name, knowing([saved])) == saved
}

// Marks of a new name.

test "a new species is a species, with or without the mark that says it's new" {
  text = """
    N1, Tiktaalik roseae gen. et sp. nov., 379, 375
    N2, Tiktaalik roseae, 378, 376
    N3, Tiktaalik roseae n. sp., 377, 376
    N4, Tiktaalik n. sp., 383, 380
    """
  expect outcomes_of(text) == [
    "N1|Tiktaalik roseae|379–375|",
    "N2|Tiktaalik roseae|378–376|",
    "N3|Tiktaalik roseae|377–376|",
    "N4|Tiktaalik indet.|383–380|",
  ]
  expect first_appearance(study_of(text), "Tiktaalik roseae") == "379–376"
}

test "a mark of a new name is ignored at the end, and is a hedge anywhere else" {
  expect identify("Tiktaalik roseae gen. nov. sp. nov.", known()) == tiktaalik
  expect outcomes_of("Aus n. sp. bus, 9, 8") == ["Find 1|Aus indet.|9–8|"]
}

test "a mark of a new name needs a name, and doesn't hide a doubt that's inside it or after it" {
  expect identify(each("n. sp.", "gen. et sp. nov.", "Node 2 n. sp."), known()) fails Mistake { .. }
  expect identify(each("Aus bus sp. nov.?", "Aus sp. nov. A"), known()).rank == :group
  expect identify("Aus (cf. n. sp.)", known()) fails Mistake { .. }
}

// How a new species is spelled.

test "a broad find doesn't become a species that doesn't exist" {
  name = each(
    "Theropoda [indet.]",
    "Allosaurus sp1",
    "Allosaurus Marsh 1877",
    "Allosaurus [cf.] fragilis",
    "Taxon A",
  )
  expect outcomes_of("A, {name}, 9, 8") == [refused_as_malformed(name)]
}

test "an author's name isn't a species' own word" {
  expect outcomes_of("A2, Aus Marsh, 1877, Kimmeridgian") == [refused_as_malformed("Aus Marsh")]
}

test "a species may have a subgenus, accents, hyphens, a third word or no small letter" {
  name = each(
    "Ostrea (Lopha) marshii",
    "Ichthyostega stensiöi",
    "Pecten sancti-ludovici",
    "Homo sapiens idaltu",
    "TYRANNOSAURUS REX",
  )
  expect outcomes_of("A, {name}, 9, 8") == ["A|{name}|9–8|"]
}

test "an informal species takes finds once it has come in with its tree" {
  study = study_of("X1, Taxon A, 10, 9\nX2, Taxon B, 6, 4", tree: "(Taxon_A,Taxon_B);")
  expect study.finds.map(it => it.taxon.rank) == [:species, :species]
  expect gap_of(study, "Taxon B") == "3–6"
}

test has_epithet {
  "Aus sancti\u{2011}ludovici" => true
  "AUS (BUS) CUS"              => true
  "AUS (Bus) CUS"              => false
  "Aus (Bus) (Cus)"            => false
  "Aus (Marsh 1877)"           => false
  "Aus \u{308}bus"             => false
}

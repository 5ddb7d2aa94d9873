// Starts from the taxon that a curator means, writes it in each form and layout that README.md
// lists, and expects to read that taxon back.
import unicode
import ../test_helpers/sample_studies { after_pasting, study_of }
import ../test_helpers/samples { find, group_taxon, knowing, species_taxon }
import ./entries { Entry }
import ./finds { Taxon }
import ./identifications { identify }
import ./pasting { read_pasted }
import ./studies { Study, empty_study }

// What's meant is none if the find can't be placed in any taxon, and has to be refused.
data Written { genus: Text, rest: Text, meant: Taxon? }

fn Written.whole(self) -> Text { "{@genus} {@rest}".trim() }

// Some of these begin as a mark does, and in two the species begins as its genus does.
const names = [
  ("Allosaurus", "fragilis"),
  ("Mammuthus", "affinis"),
  ("Genyornis", "spelaeus"),
  ("Bison", "bison"),
  ("Mya", "myaeformis"),
]

const doubt_marks = ["cf.", "aff."]
const broad_marks = ["indet.", "sp.", "spp.", "gen. et sp. indet.", "incertae sedis"]

const new_marks = [
  "sp. nov.", "n. sp.", "gen. nov.", "n. gen.", "gen. et sp. nov.", "n. gen. n. sp.",
]

fn spellings(marks: [Str], after: Str) -> List<Text> {
  marks.flat_map(mark => [
    "{mark} {after}",
    "{mark.upper_ascii()} {after}",
    "{mark.replace(".", "")} {after}",
    "{mark} {after}".replace(". ", "."),
    "({mark}) {after}",
    "({mark}){after}",
    "({"{mark} {after}".trim()})",
    "( {mark} {after} )",
    "({mark} {after})".replace(". ", "."),
  ])
}

fn firm(genus: Str, epithet: Str) -> List<Written> {
  [Written { genus, rest: epithet, meant: species_taxon("{genus} {epithet}") }]
}

fn broad(genus: Str) -> List<Written> {
  rests = [""] + spellings(broad_marks, "") + spellings(broad_marks, "1")
  rests.map(rest => Written { genus, rest, meant: group_taxon(genus) })
}

fn with_doubt(genus: Str, epithet: Str) -> List<Written> {
  rests = spellings(doubt_marks, epithet)
    + ["? {epithet}", "?{epithet}", "{epithet}?", "(?) {epithet}", "{epithet}(?)"]
    + spellings(doubt_marks, "").map(mark => "{epithet} {mark}".trim())
    + ["?", "(?)", "( ? )", "sp. nov.?", "n. sp. (?)"].map(mark => "{epithet} {mark}")
  genera = spellings(doubt_marks, genus) + ["?{genus}", "{genus}?", "{genus}(?)"]
  rests.map(rest => Written { genus, rest, meant: group_taxon(genus) })
    + genera.map(doubted => Written { genus: doubted, rest: epithet, meant: none })
}

// Nothing tells "Aus bus indet." from "Crown birds indet.", so it needs a group of that name.
fn broad_after_species(genus: Str, epithet: Str) -> List<Written> {
  spellings(broad_marks, "").map(mark => Written { genus, rest: "{epithet} {mark}", meant: none })
}

// Saying that a name is new neither adds a hedge nor takes one away.
fn called_new(forms: [Written], marks: [Text]) -> List<Written> {
  forms.flat_map(it => marks.map(mark => Written { ..it, rest: "{it.rest} {mark}".trim() }))
}

fn forms(genus: Str, epithet: Str) -> List<Written> {
  usual = firm(genus, epithet)
    + broad(genus)
    + with_doubt(genus, epithet)
    + broad_after_species(genus, epithet)
  bare = firm(genus, epithet) + [Written { genus, rest: "", meant: group_taxon(genus) }]
  usual + called_new(usual, ["sp. nov."]) + called_new(bare, spellings(new_marks, ""))
}

fn layouts(written: Written, accepted: Str) -> List<Text> {
  (whole, genus, rest) = (written.whole(), written.genus, written.rest)
  [
    "{whole}, 9, 8",
    "A\t{whole}\t9\t8",
    "Specimen,Species,Oldest,Youngest\nA,{whole},9,8",
    "accepted_name,genus,max_ma,min_ma\n{whole},{genus},9,8",
    "identified_name,max_ma,min_ma\n{whole},9,8",
    "identified_name,accepted_name,max_ma,min_ma\n{whole},{accepted},9,8",
    "Specimen,Genus,Species,Oldest,Youngest\nA,{genus},{rest},9,8",
    "species\tmax\tmin\tGENUS\n{whole}\t9\t8\t{genus}",
    "Genus,Species,Taxon,Oldest,Youngest\nAus,bus,{whole},9,8",
    "Genus,Species,Name,Oldest,Youngest\n,,{whole},9,8",
  ]
}

// A name may be new to the study, or its species may have finds already.
fn studies(genus: Str, epithet: Str) -> List<Study> {
  [empty_study, study_of("{genus} {epithet}, 2, 1")]
}

fn is_read_as(list: Str, study: Study, meant: Taxon?) -> Bool {
  pasted = read_pasted(list, study)
  pasted.lines.size == 1 and pasted.finds_to_save().first()?.taxon == meant
}

test "a find is of the taxon that's meant, however it's written and laid out" {
  (genus, epithet) = names[each(0..names.size)]
  for study in studies(genus, epithet) {
    misread = forms(genus, epithet).flat_map(
      it => layouts(it, "{genus} {epithet}").filter(list => not is_read_as(list, study, it.meant))
    )
    expect misread == []
  }
}

test "with a blank genus, only a species' whole name is read" {
  (genus, epithet) = names[each(0..names.size)]
  header = "Genus,Species,Oldest,Youngest"
  misread = forms(genus, epithet).filter(it => {
    meant = if it.meant?.rank == :species { it.meant } else { none }
    not is_read_as("{header}\n,{it.whole()},9,8", empty_study, meant)
      or not is_read_as("{header}\n,{it.rest},9,8", empty_study, none)
  })

  expect misread == []
}

test "a find with a hedge in any column never dates a species" {
  headings = [
    "Identified as", "Identification", "accepted_name", "identified_name", "Taxon", "Name",
  ]
  first = headings[each(0..headings.size)]
  seconds = ["Species", "Genus,Species"] + headings.filter(it => it != first)
  second = seconds[each(0..seconds.size)]
  sure = firm("Aus", "bus")[0]
  var lists = List<Text>()
  for marked in broad("Aus").filter(it => not it.rest.is_empty()) + with_doubt("Aus", "bus") {
    for (one, other) in [(marked, sure), (sure, marked)] {
      cells = if second == "Genus,Species" { "{other.genus},{other.rest}" } else { other.whole() }
      lists.push("{first},{second},Oldest,Youngest\n{one.whole()},{cells},9,8")
    }
  }

  expect lists.filter(
    list => not is_read_as(list, empty_study, group_taxon("Aus"))
      and not is_read_as(list, empty_study, none)
  ) == []
}

// A heading, with a cell that's sure of Aus bus and one that isn't.
const identifying_columns = [
  ("Identified as", "Aus bus", "Aus cf. bus"),
  ("Identification", "Aus bus", "Aus bus?"),
  ("Accepted name", "Aus bus", "Aus sp."),
  ("Identified name", "Aus bus", "Aus aff. bus"),
  ("Taxon", "Aus bus", "Aus indet."),
  ("Name", "Aus bus", "Aus bus (?)"),
  ("Species", "Aus bus", "cf. bus"),
  ("Genus", "Aus", "Aus?"),
  ("Qualifier", "", "cf."),
  ("identificationQualifier", "", "aff. bus"),
  ("species reso", "n. sp.", "?"),
]

test "under any headings, however they're spaced, a hedge in one column is enough" (
  picks: List<(u8, u8)>,
  hedged: u8,
) {
  spaces = [" ", "_", "  ", "\u{a0}", "\u{2009}"]
  var headings = List<Text>(), sure = List<Text>(), marked = List<Text>()
  for at, (pick, spacing) in picks {
    (heading, firm_cell, hedged_cell) = identifying_columns[pick % identifying_columns.size]
    headings.push("{heading} ".replace(" ", spaces[spacing % spaces.size]))
    sure.push(firm_cell)
    marked.push(if at == hedged % picks.size { hedged_cell } else { firm_cell })
  }

  header = "{headings.join(",")},Oldest,Youngest,Taxon"
  expect is_read_as("{header}\n{sure.join(",")},9,8,Aus bus", empty_study, species_taxon("Aus bus"))
  list = "{header}\n{marked.join(",")},9,8,Aus bus"
  expect picks.is_empty()
    or is_read_as(list, empty_study, group_taxon("Aus"))
    or is_read_as(list, empty_study, none)
}

test "an accepted name replaces one that's out of date, but not one that has a doubt" {
  rows = with_doubt("Aus", "bus").map(it => (it.whole(), "Cus", it.meant))
    + broad("Aus").map(it => (it.whole(), "Cus", some(group_taxon("Cus"))))
    + [
      "",
      "Aus affinis",
      "Aus bus sp. nov.",
      "n. gen. Aus n. sp. bus",
      "Aus n. gen. bus n. sp.",
    ].map(it => ("{it}", "Cus dus", some(species_taxon("Cus dus"))))
  misread = rows.filter(((identified, accepted, meant)) => {
    list = "identified_name,accepted_name,max_ma,min_ma\n{identified},{accepted},9,8"
    not is_read_as(list, empty_study, meant)
  })

  expect misread == []
}

// Returns the taxon of each label. The lines are pasted all at once, or one after another.
fn filed(lines: [Text], is_one_list: Bool) -> Map<Text, Taxon> {
  var study = empty_study
  for list in if is_one_list { [lines.join("\n")].list() } else { lines.list() } {
    study = after_pasting(list, study)
  }

  Map.of(study.finds, find => (find.label, find.taxon))
}

test "a find that's pasted first doesn't take a species' own finds from it" {
  is_one_list = each(true, false)
  misread = forms("Aus", "bus").filter(it => {
    (marked, sure) = ("A1, {it.whole()}, 160, 158", "A2, Aus bus, 155, 150")
    [filed([marked, sure], is_one_list), filed([sure, marked], is_one_list)].any(
      taxa => taxa.get("A1") != it.meant or taxa.get("A2") != species_taxon("Aus bus")
    )
  })

  expect misread == []
}

test "in a list of any forms, each find is of the taxon that's meant" (
  picks: List<(Bool, u16)>,
  is_one_list: Bool,
) {
  // Few of the forms are a species', so half of the lines are drawn from just those.
  all = forms("Aus", "bus")
  sure = all.filter(it => it.meant?.rank == :species)
  drawn =
    picks.map(((is_sure, at)) => if is_sure { sure[at % sure.size] } else { all[at % all.size] })
  taxa = filed(List.filled_by(drawn.size, at => "A{at}, {drawn[at].whole()}, 9, 8"), is_one_list)
  for at, it in drawn { expect taxa.get("A{at}") == it.meant }
}

// A group of each kind. Those with a name like a species' are groups only in a study that has them.
const groups = ["Tetrapoda", "Ostrea (Lopha)", "Homo sapiens", "Crown group birds", "Clade [N]"]

fn study_with_groups() -> Study {
  var study = empty_study
  for name in groups { _ = study.add_group(name) }
  study
}

// Each way to put one of these marks after a name, or after another mark.
fn attached(marks: [Str]) -> List<Text> {
  frames = [" _", "\u{a0}_", "(_)", " (_)", " ( _ )", "[_]", " [_]", " [ _ ]"]
  spelled = marks.flat_map(mark => ["{mark}", mark.upper_ascii(), mark.replace(".", "")])
  frames.flat_map(frame => spelled.map(mark => frame.replace("_", mark)))
}

fn doubts() -> List<Text> {
  attached(["?", "cf.", "aff."]) + ["?", "?indet.", " ?sp.", " cf.sp.", " (aff. n. sp.)", " cf.?"]
}

fn is_refused_as_doubtful(list: Str, study: Study) -> Bool {
  advice = "is doubtful. Name a wider group that it surely belongs to."
  read_pasted(list, study).lines is [line]
    and line.outcome is :refused(why)
    and why.ends_with(advice)
}

test "a group with doubt after it is refused, however it's written and laid out" {
  (name, study) = (groups[each(0..groups.size)], study_with_groups())
  lists = doubts().flat_map(doubt => {
    joined = layouts(Written { genus: "{name}{doubt}", rest: "", meant: none }, name)
    repeated = "Genus,Species,Max,Min\n{name},{name}{doubt},9,8"
    joined + [repeated]
  })

  expect lists.filter(list => not is_refused_as_doubtful(list, study)) == []
}

test "of the marks after a group, the first says whether it's doubted" (later: List<u16>) {
  (marks, study) = (doubts() + attached(broad_marks) + attached(new_marks), study_with_groups())
  tail = later.map(at => copy marks[at % marks.size]).join("")
  for name in groups {
    for doubt in ["?", " (?)", " cf.", " [aff.]"] {
      expect is_refused_as_doubtful("{name}{doubt}{tail}, 9, 8", study)
    }

    for rest in ["sp.", "(indet.)", "n. sp. A", "cf. bus", "? bus"] {
      expect is_read_as("{name} {rest}{tail}, 9, 8", study, group_taxon(name))
    }
  }
}

test "doubt in a Species cell is about the genus, unless it's just a question mark" {
  (name, study) = (groups[each(0..groups.size)], study_with_groups())
  misread = doubts().filter(doubt => {
    list = "Genus,Species,Oldest,Youngest\n{name},{doubt},9,8"
    if unicode.trim(doubt) == "?" { return not is_read_as(list, study, group_taxon(name)) }
    not is_refused_as_doubtful(list, study)
  })

  expect misread == []
}

test "a group is refused if any column doubts it, and read if the doubt is about a member" {
  (name, study) = (groups[each(0..groups.size)], study_with_groups())
  headings = ["Identified as", "accepted_name", "identified_name", "Taxon", "Name", "Genus"]
  doubtful: List<Text> = ["{name} (?)", "{name}?", "cf. {name}", "?{name} sp.", "{name}? bus"]
  harmless: List<Text> = [name, "{name} sp.?", "{name} cf. bus"]
  var misread = List<Text>()
  for first in headings {
    for second in headings[..] + ["Qualifier", "genus_reso"] {
      bare: List<Text> = if headings.has(second) { [] } else { ["?", "cf.", "(aff.)"] }
      for sure in ["{name}", "{name} indet."] {
        for other in doubtful + bare + harmless {
          list = "{first},{second},Oldest,Youngest\n{sure},{other},9,8"
          is_dated = is_read_as(list, study, group_taxon(name))
          if is_dated != harmless.has(other) { misread.push(list) }
        }
      }
    }
  }

  expect misread == []
}

type Letter = plain | accented | with_loose_accent | after_hyphen

// What spoils a species' word, wherever in it that goes.
const blemishes = ["1", "[", "]", "_", "/", "*", "'", "–", "--", "×", "A", "Ö"]

fn epithet_of(letters: [Letter]) -> Text {
  spelled = letters.map(letter => match letter {
    :plain => "u"
    :accented => "ö"
    :with_loose_accent => "n\u{308}"
    :after_hyphen => "-s"
  })

  "b{spelled.join("")}"
}

test "a new species is made just when its own word is all letters, pasted or edited" (
  before: List<Letter>,
  after: List<Letter>,
  pick: u8,
  ending: u8,
  has_subgenus: Bool,
) {
  genus = if has_subgenus { "Aus (Cus)" } else { "Aus" }
  more = ["", " dus", " Marsh 1877"][ending % 3]
  (start, end, blemish) = (epithet_of(before), epithet_of(after), blemishes[pick % blemishes.size])
  good = Written {
    genus,
    rest: "{start}{end}{more}",
    meant: species_taxon("{genus} {start}{end}{more}"),
  }

  capitals = Written {
    genus: unicode.upper(genus),
    rest: unicode.upper(good.rest),
    meant: species_taxon(unicode.upper(good.whole())),
  }

  words = ["{blemish}{start}", "{start}{blemish}{end}", "{start}{blemish}", "-{start}", "{start}-"]
  spoiled = words.map(word => Written { genus, rest: "{word}{more}", meant: none })
  saved = find("a", 9, 8)
  for it in spoiled + [good, capitals] {
    expect layouts(it, it.whole()).filter(list => not is_read_as(list, empty_study, it.meant)) == []
    entry = Entry { ..Entry.of(saved), identification: it.whole() }
    expect (some(entry.correct(saved, Map()).taxon) catch _ { none }) == it.meant
  }

  // A name that the study has is taken however it's written.
  for it in spoiled {
    taxon = species_taxon(it.whole())
    expect identify(taxon.name, knowing([taxon])) == taxon
  }
}

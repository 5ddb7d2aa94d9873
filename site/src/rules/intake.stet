// Takes a list's finds in one at a time, and matches them with the saved ones by their labels.
import unicode
import ./entries { Entry }
import ./finds { Find }
import ./identifications { Known, is_known_or_plain }
import ./mistakes { Mistake }
import ./studies { Study }

pub type Outcome =
  | added(Find)
  | replacing(find: Find, saved: Find)
  | unchanged(Find)
  | refused(Text)

// What a pasted line would do to the study. A quote mark may have joined later lines to it, and
// `line_count` includes those that aren't blank.
pub data Line { key number: Int, line_count: Int, outcome: Outcome }

// The find that the line was read as, unless it was refused.
pub spec fn Outcome.find_read(self) -> Find? {
  match self {
    :added(find) | :replacing(find, _) | :unchanged(find) => find
    :refused(_) => none
  }
}

// One that's unchanged was read, but is in the study already.
pub fn Outcome.find_to_save(self) -> Find? {
  match self {
    :added(find) | :replacing(find, _) => find
    :unchanged(_) | :refused(_) => none
  }
}

// A new find has no saved find's label, and one that replaces another names the one with its label.
pub spec fn Outcome.is_true_of(self, saved: [Find]) -> Bool {
  match self {
    :added(find) => every it in saved { unicode.name_key(it.label) != unicode.name_key(find.label) }
    :replacing(find, it) =>
      saved.has(it) and unicode.name_key(it.label) == unicode.name_key(find.label)
    :unchanged(_) | :refused(_) => true
  }
}

// What's known while a list is read, which grows with each line.
pub type Intake {
  pub readonly known: Known,
  // The study's finds, by the key of their labels.
  pub readonly held: Map<Text, Find>,
  pasted_labels: Set<Text> = Set(),
}

pub fn Intake.new(study: Study) -> Intake {
  claim every find in study.finds { result.held.has(unicode.name_key(find.label)) }
  claim every key, find in result.held {
    study.finds.has(find) and key == unicode.name_key(find.label)
  }

  held = Map.of(study.finds, find => (unicode.name_key(find.label), find))
  Intake { known: study.known_taxa(), held }
}

pub spec fn Outcome.is_unlabeled(self) -> Bool { self is :added(find) and find.label.is_empty() }

// As `is_true_of`, with the saved finds filed by label. It's opaque because the proof of
// `read_pasted` takes a long search if the prover looks inside it first.
pub spec fn Outcome.fits(self, held: Map<Text, Find>) -> Bool {
  opaque
  match self {
    :added(find) => not held.has(unicode.name_key(find.label))
    :replacing(find, saved) => held.get(unicode.name_key(find.label)) == saved
    :unchanged(_) | :refused(_) => true
  }
}

pub fn Intake.admit(edit self, entry: Entry) -> Outcome {
  claim if succeeds {
    result.find_read() is some(find) and entry.gives(find, old @known)
  }

  claim every _, taxon in @known { is_known_or_plain(taxon, old @known) }

  claim identical(@held, old @held)
  claim if succeeds { result.is_unlabeled() or result.fits(@held) }

  find = entry.read(@known)
  label = unicode.name_key(find.label)
  if not find.label.is_empty() and not @pasted_labels.add(label) {
    fail Mistake { message: "An earlier line has the label “{find.label}” too." }
  }

  @known[unicode.name_key(find.taxon.name)] = find.taxon
  if find.label.is_empty() { return :added(find) }
  held = @held.get(label) else return :added(find)
  if find == (Find { ..held, is_set_aside: false }) {
    :unchanged(find)
  } else {
    :replacing(find, held)
  }
}

// A line with no label is a saved find that's just like it, or else gets a label. This comes last,
// so that neither the find nor the label is one that a later line has.
pub fn Intake.label_the_rest(self, edit lines: List<Line>) {
  claim lines.size == old lines.size
  claim every at, line in old lines {
    lines[at].outcome.find_read()?.taxon == line.outcome.find_read()?.taxon
      and lines[at].outcome.find_read()?.age == line.outcome.find_read()?.age
  }

  claim every at, line in old lines {
    if line.outcome.is_unlabeled() or line.outcome.fits(@held) { lines[at].outcome.fits(@held) }
  }

  var unmatched = @unclaimed_finds(), number = 1
  for edit line in lines {
    :added(find) = edit line.outcome else continue
    if not find.label.is_empty() { continue }
    if edit unmatched.get(find) is some(count) and count > 0 {
      count -= 1
      line.outcome = :unchanged(copy find)
      continue
    }

    while @is_taken("Find {number}") { number += 1 }
    find.label = "Find {number}"
    number += 1
  }
}

fn Intake.is_taken(self, label: Str) -> Bool {
  key = unicode.name_key(label)
  @held.has(key) or @pasted_labels.has(key)
}

// How many of the study's finds could be the one that a line with no label means.
fn Intake.unclaimed_finds(self) -> Map<Find, Int> {
  var counts = Map<Find, Int>()
  for label, find in @held {
    if @pasted_labels.has(label) { continue }
    counts.get_or_insert(Find { ..find, label: "", is_set_aside: false }, 0) += 1
  }

  counts
}

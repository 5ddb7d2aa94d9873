import ../test_helpers/sample_studies { after_pasting }
import ../test_helpers/samples { find, group, species }
import ./branches { max_levels }
import ./entries { Entry }
import ./newick { read_newick }
import ./pasting { read_pasted }

// The first tree has a and b unplaced, and the second is G(a b).
fn two_trees() -> Study {
  var study = empty_study
  study.add_finds([find("a", 100, 90), find("b", 70, 60)])
  study.add_tree(Tree { name: "Paired", tops: [group("G", [species("a"), species("b")])] })
  study
}

fn names(study: Study) -> List<Text> {
  study.trees.map(tree => tree.taxa().map(taxon => taxon.name).join(" "))
}

test "a new find's taxon is listed in every tree" {
  var study = two_trees()
  study.add_finds([find("c", 5, 4), find("G", 9, 8)])
  expect names(study) == ["a b c G", "G a b c"]
}

test "a find that's added again is corrected, and stays set aside" {
  var study = two_trees()
  study.set_aside("a100-90", true)
  study.add_finds([Find { ..find("a", 99, 98), label: "A100-90" }])
  expect study.finds.map(it => (it.age.oldest, it.is_set_aside)) == [(99, true), (70, false)]
}

test "a species keeps its finds when it's renamed" {
  var study = two_trees()
  expect study.rename_taxon("a", "  new   name ") == "new name"
  expect names(study) == ["new name b", "G new name b"]
  expect study.finds_of("new name").size == 1
  expect study.rename_taxon("b", "B") == "B"
}

test "a name can't be blank, taken or a placeholder's" {
  var study = two_trees()
  expect study.rename_taxon("a", " ") fails NameError.blank
  expect study.rename_taxon("a", "g") fails NameError.taken("G")
  expect study.add_group("node 7") fails NameError.reserved
  expect study.rename_tree("First tree") fails NameError.taken("First tree")
  expect study == two_trees()
}

test "a deleted species takes its finds, and a deleted group leaves its members" {
  var study = two_trees()
  study.remove_taxon("a")
  expect names(study) == ["b", "G b"] and study.finds.size == 1
  study.remove_taxon("G")
  expect names(study) == ["b", "b"]
}

test "the deepest tree is saved and read back" {
  var deep = species("a"), study = empty_study
  for level in 1..max_levels { deep = group("G{level}", [deep]) }
  study.add_tree(Tree { name: "Deep", tops: [deep] })
  expect read_study(write_study(study)) == study
}

test "a damaged study isn't read" {
  text = write_study(two_trees())
  damage =
    each((`"oldest":100`, `"oldest":1`), (`"shown":1`, `"shown":2`), (`"G"`, `"a"`), ("}", ""))
  expect read_study(text.replace(damage.0, damage.1)) is none
}

type Name = a | b | c | g | h

type Edit =
  | add(Name)
  | name_group(Name)
  | rename(u8, Name)
  | pair(u8, u8)
  | remove(u8)
  | fork
  | drop
  | show(u8)

fn Study.apply(edit self, change: Edit) {
  listed = @tree().taxa().map(taxon => taxon.name) + ["gone"]
  match change {
    :add(name) => {
      taxon = @known_taxa().get(name.name) else Taxon { name: name.name, rank: :species }
      @add_finds([Find { ..find("a", 2, 1), label: name.name, taxon }])
    }
    :name_group(name) => _ = @add_group(name.name.upper_ascii())
    :rename(at, name) => _ = @rename_taxon(listed[at % listed.size], name.name)
    :pair(at, to) => @move_branch(listed[at % listed.size], :beside(listed[to % listed.size]))
    :remove(at) => @remove_taxon(listed[at % listed.size])
    :fork => @add_tree(copy @tree())
    :drop => @remove_tree()
    :show(at) => @shown = at % @trees.size
  }
}

test "a study can be saved and read back after any edits" (changes: List<Edit>) {
  var study = two_trees()
  for change in changes {
    study.apply(change) catch _ { continue }
    expect read_study(write_study(study)) == study
  }
}

test "after any edits, a taxon takes a new name or new capitals just as they're typed" (
  changes: List<Edit>,
) {
  var study = two_trees()
  for change in changes {
    study.apply(change) catch _ { continue }
  }

  for taxon in study.tree().taxa().filter(it => not is_placeholder(it.name)) {
    for typed in ["Unused", taxon.name.upper_ascii(), taxon.name.lower_ascii()] {
      var next = copy study
      _ = next.rename_taxon(taxon.name, typed)
      expect next.tree().branch(typed)?.taxon.rank == taxon.rank and next.is_sound()
    }
  }
}

// Text from a paper or a web page may have any kind of space.
const spaces = [" ", " ", " ", "\u{a0}", "\u{2009}", "\u{202f}", "\u{3000}", "\u{2009} "]

// Names that collide in every way: by capitals, by rank, and with a group that has no name.
const stems = ["Aus", "aus", "Aus bus", "AUS BUS", "Aus (Bus)", "Cus dus", "Node 1", "node 2"]
const endings = ["", "", "", " sp.", " indet.", " (?)", "?", " cf. bus", " n. sp."]

data Typed { stem: u8, ending: u8, space: u8 }

fn Typed.text(self) -> Text {
  ending = endings[@ending % endings.size].replace(" ", spaces[@space % spaces.size])
  "{stems[@stem % stems.size]}{ending}"
}

type Step =
  | paste(label: Name?, Typed)
  | correct(u8, Typed)
  | paste_tree(Typed, Typed, Typed)
  | new_group(Typed)
  | retype(u8, Typed)
  | other(Edit)

// Takes a step by the same calls as the page makes.
fn Study.take_step(edit self, step: Step) {
  listed = @tree().taxa().map(taxon => taxon.name) + ["gone"]
  match step {
    :paste(label, name) => self = after_pasting("{label?.name else ""}, {name.text()}, 9, 8", self)
    :correct(at, name) => {
      saved = @finds.get(at % max(1, @finds.size)) else return
      entry = Entry { ..Entry.of(saved), identification: name.text() }
      @add_finds([entry.correct(saved, @known_taxa())])
    }
    :paste_tree(one, two, both) => {
      tops = read_newick("(('{one.text()}','{two.text()}'),a)'{both.text()}';", @known_taxa())
      @add_tree(Tree { name: "Pasted", tops })
    }
    :new_group(name) => _ = @add_group(name.text())
    :retype(at, name) => _ = @rename_taxon(listed[at % listed.size], name.text())
    :other(change) => @apply(change)
  }
}

// `write_study` panics if a study isn't sound, and the page would then undo the curator's edit.
test "a study can be saved and read back whatever is pasted and typed" (steps: List<Step>) {
  var study = two_trees()
  study.move_branch("a", :beside("G"))
  for step in steps {
    study.take_step(step) catch _ { continue }
    expect read_study(write_study(study)) == study
  }
}

test "a thin space doesn't let a find into a group that has no name" {
  var study = two_trees()
  study.move_branch("a", :beside("G"))
  expect read_pasted("Node 1\u{2009} sp., 9, 8", study).finds_to_save() == []
}

test "a saved copy's unnamed group doesn't clash with one that's made in another tree" {
  var study = two_trees()
  study.trees[1] = study.trees[1].renamed("G", "node 1")
  study.shown = 0
  study = read_study(write_study(study)) else panic("the copy opens")
  study.move_branch("a", :beside("b"))
  expect read_study(write_study(study)) == study
}

test "a group's capitals can be corrected when another tree has it too" {
  var study = two_trees()
  study.add_tree(copy study.tree())
  expect study.rename_taxon("G", "g") == "g"
  expect names(study) == ["a b", "g a b", "g a b"]
}

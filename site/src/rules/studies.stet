// A study is what the page saves: one set of finds, and the trees that are proposed for them.
import json { Json }
import unicode
import ./branches { Branch, Place, Tree, has_distinct_names, has_same_taxa, is_placeholder, tally }
import ./finds { Find, Taxon }
import ./placing { placed_by_genus }
import ./spacing { tidy_spaces }

// The fields have no defaults, or any JSON file at all would open as an empty study.
pub data Study {
  title: Text,
  finds: List<Find>,
  trees: List<Tree>,
  // The position of the tree that's on show.
  shown: Int,
} where 0 <= shown < trees.size

pub Study is Json

pub const empty_study = Study {
  title: "Untitled study",
  finds: [],
  trees: [Tree { name: "First tree" }],
  shown: 0,
}

pub type NameError = blank | reserved | taken(Text)

pub fn Study.tree(self) -> read Tree { @trees[@shown] }

pub fn Study.finds_of(self, name: Str) -> List<Find> {
  @finds.filter(find => find.taxon.name == name)
}

// The taxa of every tree, by `unicode.name_key`.
pub fn Study.known_taxa(self) -> Map<Text, Taxon> {
  Map.of(@trees.flat_map(tree => tree.taxa()), taxon => (unicode.name_key(taxon.name), taxon))
}

// Each find has a label of its own and a place in every tree, so that the trees' totals can be
// compared. A name means the same taxon in all of them, though each has its own unnamed groups.
pub fn Study.is_sound(self) -> Bool {
  known = @known_taxa()
  Set.of(@finds.map(find => unicode.name_key(find.label))).size == @finds.size
    and @finds.all(find => not is_placeholder(find.taxon.name))
    and @trees.all(tree => {
      taxa = Set.of(tree.taxa())
      tree.is_sound()
        and @finds.all(find => taxa.has(find.taxon))
        and tree.taxa().all(
          taxon => is_placeholder(taxon.name) or known.get(unicode.name_key(taxon.name)) == taxon
        )
    })
}

// A find whose taxon a tree lacked would date nothing there.
pub spec fn places_all(tops: [Branch], finds: [Find]) -> Bool {
  every find in finds { tally(tops, find.taxon) > 0 }
}

pub fn read_study(text: Str) -> Study? {
  study = try json.try_decode<Study>(text)
  if study.is_sound() { study } else { none }
}

// An edit that broke the study stops here, and not when the curator next tries to open it.
pub fn write_study(study: Study) -> Text {
  require study.is_sound()

  json.encode_deep(study) catch _ { panic("a tree has at most max_levels levels") }
}

// A find takes the place of one that has its label, so pasting a list again repeats nothing.
pub fn Study.add_finds(edit self, finds: [Find]) {
  claim every tree in @trees { places_all(tree.tops, @finds) }

  // A find is saved as it was read, and only a later one that has its label takes its place.
  claim every saved in @finds {
    any it in old @finds + finds { is_saved_as(it, saved) }
  }

  claim every at, find in old @finds + finds {
    is_replaced(old @finds + finds, at) or (any saved in @finds { is_saved_as(find, saved) })
  }

  spec all = @finds + finds
  var by_label = Map<Text, Find>()
  for done, find in @finds {
    invariant every _, saved in by_label {
      any it in all { is_saved_as(it, saved) }
    }

    invariant are_filed(by_label, all, done)

    by_label[unicode.name_key(find.label)] = find
  }

  for done, find in finds {
    invariant every _, saved in by_label {
      any it in all { is_saved_as(it, saved) }
    }

    invariant are_filed(by_label, all, @finds.size + done)

    label = unicode.name_key(find.label)
    by_label[label] = Find { ..find, is_set_aside: by_label.get(label)?.is_set_aside else false }
  }

  @finds = by_label.values()
  @list_every_taxon()
}

pub spec fn is_saved_as(find: Find, saved: Find) -> Bool {
  saved == Find { ..find, is_set_aside: saved.is_set_aside }
}

pub spec fn is_replaced(finds: [Find], at: Int) -> Bool {
  require 0 <= at < finds.size

  any later in at + 1..finds.size {
    unicode.name_key(finds[later].label) == unicode.name_key(finds[at].label)
  }
}

spec fn are_filed(by_label: Map<Text, Find>, finds: [Find], end: Int) -> Bool {
  require end <= finds.size

  every at in 0..end {
    is_replaced(finds, at)
      or (by_label.get(unicode.name_key(finds[at].label)) is some(saved)
        and is_saved_as(finds[at], saved))
  }
}

// A taxon that a tree lacks goes at its top, where it waits to be placed.
fn Study.list_every_taxon(edit self) {
  claim @finds == old @finds and (every tree in @trees { places_all(tree.tops, @finds) })

  for edit tree in @trees { list_taxa(@finds, edit tree) }
}

fn list_taxa(finds: [Find], edit tree: Tree) {
  claim places_all(tree.tops, finds)

  var listed = Set.of(tree.taxa())
  for at, find in finds {
    invariant every taxon in listed { tally(tree.tops, taxon) > 0 }
    invariant places_all(tree.tops, finds[..at])

    if listed.add(find.taxon) { tree.tops.push(Branch { taxon: find.taxon }) }
  }
}

pub fn Study.set_aside(edit self, label: Str, is_set_aside: Bool) {
  for edit find in @finds {
    if find.label == label { find.is_set_aside = is_set_aside }
  }
}

pub fn Study.remove_find(edit self, label: Str) { @finds.retain(find => find.label != label) }

pub fn Study.move_branch(edit self, name: Str, place: Place) {
  claim if fails { identical(self, old self) }
  claim @finds == old @finds and @shown == old @shown and @trees.size == old @trees.size
  claim every at, tree in old @trees { at == @shown or @trees[at] == tree }
  claim if has_distinct_names((old self).tree().tops) {
    has_same_taxa(@tree().tops, (old self).tree().tops)
  }

  @trees[@shown] = @tree().moved(name, place)
}

pub fn Study.place_by_genus(edit self, unticked: Set<Text>) {
  claim @finds == old @finds and @shown == old @shown and @trees.size == old @trees.size
  claim every at, tree in old @trees { at == @shown or @trees[at] == tree }

  // That's the tree whose total the dialog shows.
  claim @tree() == placed_by_genus((old self).tree(), unticked)

  @trees[@shown] = placed_by_genus(@tree(), unticked)
}

// Returns the group's name, as it's spelled in any other tree that has it.
pub fn Study.add_group(edit self, typed: Str) -> Text {
  taxon = @free_name(Taxon { name: tidy_spaces(typed), rank: :group }, [@shown])
  @trees[@shown].tops.push(Branch { taxon })
  taxon.name
}

// Returns the new name.
pub fn Study.rename_taxon(edit self, name: Str, typed: Str) -> Text {
  // No name turns a broad find into a species' one.
  claim @finds.size == old @finds.size
  claim every at, find in old @finds {
    @finds[at].taxon.rank == find.taxon.rank and @finds[at].age == find.age
  }

  taxon = (@tree().branch(name) else return name).taxon

  // A name has one spelling throughout the study, so new capitals go to every tree.
  is_respelled = unicode.name_key(tidy_spaces(typed)) == unicode.name_key(name)
  sharing = if is_respelled { @every_tree() } else { @trees_that_share(name) }

  // The taxon's own name isn't in its way, since the change may be just to its capitals.
  var others = copy self
  for at in sharing { others.trees[at] = others.trees[at].renamed(name, "") }
  renamed = others.free_name(Taxon { ..taxon, name: tidy_spaces(typed) }, sharing)
  for at in sharing { @trees[at] = @trees[at].renamed(name, renamed.name) }
  for edit find in @finds {
    if find.taxon == taxon { find.taxon = renamed }
  }

  renamed.name
}

// Deletes a taxon and its own finds. A group's members stay, and take its place.
pub fn Study.remove_taxon(edit self, name: Str) {
  for at in @trees_that_share(name) { @trees[at] = @trees[at].dissolved(name) }
  @finds.retain(find => find.taxon.name != name)
}

// A taxon that has finds belongs to the whole study. Any other is just a part of one tree.
fn Study.trees_that_share(self, name: Str) -> List<Int> {
  if @finds_of(name).is_empty() { [@shown] } else { @every_tree() }
}

fn Study.every_tree(self) -> List<Int> { List.filled_by(@trees.size, at => Int(at)) }

// Fails unless the taxon can be added to these trees.
fn Study.free_name(self, taxon: Taxon, trees: [Int]) -> Taxon {
  if taxon.name.is_empty() { fail NameError.blank }
  if is_placeholder(taxon.name) { fail NameError.reserved }
  known = @known_taxa().get(unicode.name_key(taxon.name)) else return taxon
  if known.rank != taxon.rank or trees.any(at => @trees[at].taxa().has(known)) {
    fail NameError.taken(known.name)
  }

  known
}

// Adds a tree and shows it. If its name is taken, it gets a number.
pub fn Study.add_tree(edit self, tree: Tree) {
  claim @finds == old @finds and (every it in @trees { places_all(it.tops, @finds) })

  var name = copy tree.name, number = 1
  while @trees.any(other => other.name == name) {
    number += 1
    name = "{tree.name} {number}"
  }

  @trees.push(Tree { ..tree, name })
  @shown = @trees.size - 1
  @list_every_taxon()
}

pub fn Study.rename_tree(edit self, typed: Str) {
  name = tidy_spaces(typed)
  if name.is_empty() { fail NameError.blank }
  if name != @tree().name and @trees.any(tree => tree.name == name) { fail NameError.taken(name) }
  @trees[@shown].name = name
}

pub fn Study.retitle(edit self, typed: Str) {
  title = tidy_spaces(typed)
  if title.is_empty() { fail NameError.blank }
  @title = title
}

// The last tree stays.
pub fn Study.remove_tree(edit self) {
  if @trees.size == 1 { return }
  at = @shown
  @shown = max(0, at - 1)
  _ = @trees.remove(at)
}

// A study is what the page saves: one set of finds, and the trees that are proposed for them.
import json { Json }
import unicode
import ./branches { Branch, Place, Tree, is_placeholder }
import ./finds { Find, Taxon }

// The fields have no defaults, or any JSON file at all would open as an empty study.
pub data Study {
  title: Text,
  finds: List<Find>,
  trees: List<Tree>,
  // The position of the tree that's on show.
  shown: Int,
} where 0 <= shown < trees.size

pub Study is Json

pub const empty_study = Study {
  title: "Untitled study",
  finds: [],
  trees: [Tree { name: "First tree" }],
  shown: 0,
}

pub type NameError = blank | reserved | taken(Text)

pub fn Study.tree(self) -> read Tree { @trees[@shown] }

pub fn Study.finds_of(self, name: Str) -> List<Find> {
  @finds.filter(find => find.taxon.name == name)
}

// The taxa of every tree, by `unicode.name_key`.
pub fn Study.known_taxa(self) -> Map<Text, Taxon> {
  Map.of(@trees.flat_map(tree => tree.taxa()), taxon => (unicode.name_key(taxon.name), taxon))
}

// Each find has a label of its own and a place in every tree, so that the trees' totals can be
// compared. A name means the same taxon in all of them.
pub fn Study.is_sound(self) -> Bool {
  known = @known_taxa()
  Set.of(@finds.map(find => unicode.name_key(find.label))).size == @finds.size
    and @finds.all(find => not is_placeholder(find.taxon.name))
    and @trees.all(tree => {
      taxa = Set.of(tree.taxa())
      tree.is_sound()
        and @finds.all(find => taxa.has(find.taxon))
        and tree.taxa().all(taxon => known.get(unicode.name_key(taxon.name)) == taxon)
    })
}

pub fn read_study(text: Str) -> Study? {
  study = try json.try_decode<Study>(text)
  if study.is_sound() { study } else { none }
}

pub fn write_study(study: Study) -> Text {
  json.encode_deep(study) catch _ { panic("a tree has at most max_levels levels") }
}

// A find takes the place of one that has its label, so pasting a list again repeats nothing.
pub fn Study.add_finds(edit self, finds: [Find]) {
  var by_label = Map.of(@finds, find => (unicode.name_key(find.label), find))
  for find in finds {
    label = unicode.name_key(find.label)
    by_label[label] = Find { ..find, is_set_aside: by_label.get(label)?.is_set_aside else false }
  }

  @finds = by_label.values()
  @list_every_taxon()
}

// A taxon that a tree lacks goes at its top, where it waits to be placed.
fn Study.list_every_taxon(edit self) {
  for edit tree in @trees {
    var listed = Set.of(tree.taxa())
    for find in @finds {
      if listed.add(find.taxon) { tree.tops.push(Branch { taxon: find.taxon }) }
    }
  }
}

pub fn Study.set_aside(edit self, label: Str, is_set_aside: Bool) {
  for edit find in @finds {
    if find.label == label { find.is_set_aside = is_set_aside }
  }
}

pub fn Study.remove_find(edit self, label: Str) { @finds.retain(find => find.label != label) }

pub fn Study.move_branch(edit self, name: Str, place: Place) {
  @trees[@shown] = @tree().moved(name, place)
}

// Returns the group's name, as it's spelled in any other tree that has it.
pub fn Study.add_group(edit self, typed: Str) -> Text {
  taxon = @free_name(Taxon { name: tidy_name(typed), rank: :group }, [@shown])
  @trees[@shown].tops.push(Branch { taxon })
  taxon.name
}

// Returns the new name.
pub fn Study.rename_taxon(edit self, name: Str, typed: Str) -> Text {
  taxon = (@tree().branch(name) else return name).taxon
  sharing = @trees_that_share(name)

  // The taxon's own name isn't in its way, since the change may be just to its capitals.
  var others = copy self
  for at in sharing { others.trees[at] = others.trees[at].renamed(name, "") }
  renamed = others.free_name(Taxon { ..taxon, name: tidy_name(typed) }, sharing)
  for at in sharing { @trees[at] = @trees[at].renamed(name, renamed.name) }
  for edit find in @finds {
    if find.taxon == taxon { find.taxon = renamed }
  }

  renamed.name
}

// Deletes a taxon and its own finds. A group's members stay, and take its place.
pub fn Study.remove_taxon(edit self, name: Str) {
  for at in @trees_that_share(name) { @trees[at] = @trees[at].dissolved(name) }
  @finds.retain(find => find.taxon.name != name)
}

// A taxon that has finds belongs to the whole study. Any other is just a part of one tree.
fn Study.trees_that_share(self, name: Str) -> List<Int> {
  if @finds_of(name).is_empty() { [@shown] } else { List.filled_by(@trees.size, at => Int(at)) }
}

// Fails unless the taxon can be added to these trees.
fn Study.free_name(self, taxon: Taxon, trees: [Int]) -> Taxon {
  if taxon.name.is_empty() { fail NameError.blank }
  if is_placeholder(taxon.name) { fail NameError.reserved }
  known = @known_taxa().get(unicode.name_key(taxon.name)) else return taxon
  if known.rank != taxon.rank or trees.any(at => @trees[at].taxa().has(known)) {
    fail NameError.taken(known.name)
  }

  known
}

// Adds a tree and shows it. If its name is taken, it gets a number.
pub fn Study.add_tree(edit self, tree: Tree) {
  var name = copy tree.name, number = 1
  while @trees.any(other => other.name == name) {
    number += 1
    name = "{tree.name} {number}"
  }

  @trees.push(Tree { ..tree, name })
  @shown = @trees.size - 1
  @list_every_taxon()
}

pub fn Study.rename_tree(edit self, typed: Str) {
  name = tidy_name(typed)
  if name.is_empty() { fail NameError.blank }
  if name != @tree().name and @trees.any(tree => tree.name == name) { fail NameError.taken(name) }
  @trees[@shown].name = name
}

pub fn Study.retitle(edit self, typed: Str) {
  title = tidy_name(typed)
  if title.is_empty() { fail NameError.blank }
  @title = title
}

// The last tree stays.
pub fn Study.remove_tree(edit self) {
  if @trees.size == 1 { return }
  at = @shown
  @shown = max(0, at - 1)
  _ = @trees.remove(at)
}

// Leaves one space between words. Text that's copied from a paper often has no-break spaces.
pub fn tidy_name(typed: Str) -> Text {
  unicode.trim(typed).replace("\u{a0}", " ").words().list().join(" ")
}

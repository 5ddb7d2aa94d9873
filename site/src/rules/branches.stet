// A proposed family tree, as an outline of species inside groups. It knows nothing of ages.
import json { Json }
import unicode
import ./finds { Taxon }

// Trees are saved as nested JSON, which can't be of any depth.
pub const max_levels = 100

pub data Branch { taxon: Taxon, members: List<Branch> = [] }
  where taxon.rank == :group or members.is_empty()

pub Branch is Json

// Branches at the top aren't sisters. No relationship has been proposed for them yet.
pub data Tree { name: Text, tops: List<Branch> = [] }
pub Tree is Json

// Where a branch can go. `beside` makes it the sister of another, in a new group of their own.
pub type Place = before(Text) | inside(Text) | beside(Text) | top

pub type MoveError = no_such_branch | into_itself | into_species | too_deep

// Every taxon in the branches, in the outline's order.
pub fn taxa_in(branches: [Branch]) -> List<Taxon> {
  var taxa = List<Taxon>()
  add_taxa(branches, edit taxa)
  taxa
}

fn add_taxa(branches: [Branch], edit taxa: List<Taxon>) {
  for branch in branches {
    taxa.push(branch.taxon)
    add_taxa(branch.members, edit taxa)
  }
}

pub fn Tree.taxa(self) -> List<Taxon> { taxa_in(@tops) }

pub fn Tree.branch(self, name: Str) -> Branch? { find_in(@tops, name) }

fn find_in(branches: [Branch], name: Str) -> Branch? {
  for branch in branches {
    if branch.taxon.name == name { return branch }
    if find_in(branch.members, name) is some(found) { return found }
  }

  none
}

pub fn levels(branches: [Branch]) -> Int {
  branches.map(branch => 1 + levels(branch.members)).max() else 0
}

// No two taxa have the same name, whatever its capitals, and the tree can be saved.
pub fn Tree.is_sound(self) -> Bool {
  taxa = @taxa()
  names = Set.of(taxa.map(taxon => unicode.name_key(taxon.name)))
  names.size == taxa.size and levels(@tops) <= max_levels
}

// A group that nobody has named is called "Node" and a number.
pub fn is_placeholder(name: Str) -> Bool {
  name.lower_ascii().strip_prefix("node ")?.parse_digits(10) is not none
}

pub fn placeholder(number: Int) -> Taxon { Taxon { name: "Node {number}", rank: :group } }

fn free_placeholder(taxa: [Taxon]) -> Taxon {
  taken = Set.of(taxa)
  var number = 1
  while taken.has(placeholder(number)) { number += 1 }
  placeholder(number)
}

// Returns the tree with a branch moved, along with all that's in it.
pub fn Tree.moved(self, name: Str, place: Place) -> Tree {
  branch = @branch(name) else fail MoveError.no_such_branch
  if place is :before(target) | :inside(target) | :beside(target) {
    host = @branch(target) else fail MoveError.no_such_branch
    if find_in([branch], target) is not none { fail MoveError.into_itself }
    if place is :inside(_) and host.taxon.rank == :species { fail MoveError.into_species }
  }

  tops = tidied(@without(name).with_branch(branch, place).tops)
  if levels(tops) > max_levels { fail MoveError.too_deep }
  Tree { name: @name, tops }
}

// Adds a branch that isn't in the tree yet, at a place that is.
pub fn Tree.with_branch(self, branch: Branch, place: Place) -> Tree {
  match place {
    :top => Tree { name: @name, tops: @tops + [branch] }
    :before(sister) => @replacing(sister, it => [branch, it])
    :inside(group) => @replacing(group, it => [Branch { ..it, members: it.members + [branch] }])
    :beside(sister) => {
      taxon = free_placeholder(@taxa() + taxa_in([branch]))
      @replacing(sister, it => [Branch { taxon, members: [it, branch] }])
    }
  }
}

fn Tree.without(self, name: Str) -> Tree { @replacing(name, _ => []) }

// Takes one taxon out. A group's members take its place.
pub fn Tree.dissolved(self, name: Str) -> Tree {
  Tree { name: @name, tops: tidied(@replacing(name, it => it.members).tops) }
}

pub fn Tree.renamed(self, name: Str, new_name: Str) -> Tree {
  @replacing(name, it => [Branch { ..it, taxon: Taxon { ..it.taxon, name: new_name } }])
}

fn Tree.replacing(self, name: Str, change: fn(Branch) -> List<Branch>) -> Tree {
  Tree { name: @name, tops: replace_in(@tops, name, change) }
}

fn replace_in(branches: [Branch], name: Str, change: fn(Branch) -> List<Branch>) -> List<Branch> {
  var changed = List<Branch>()
  for branch in branches {
    if branch.taxon.name == name {
      changed.append(change(branch))
    } else {
      changed.push(Branch {
        taxon: branch.taxon,
        members: replace_in(branch.members, name, change),
      })
    }
  }

  changed
}

// Drops the unnamed groups that no longer say anything: one with fewer than two members, and one
// that's the only member of another group.
pub fn tidied(branches: [Branch]) -> List<Branch> {
  var kept = List<Branch>()
  for branch in branches {
    var members = tidied(branch.members)
    if members is [only] and is_placeholder(only.taxon.name) { members = copy only.members }
    if is_placeholder(branch.taxon.name) and members.size < 2 {
      kept.append(members)
    } else {
      kept.push(Branch { taxon: branch.taxon, members })
    }
  }

  kept
}

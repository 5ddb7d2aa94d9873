// A proposed family tree, as an outline of species inside groups. It knows nothing of ages.
import json { Json }
import unicode
import ./finds { Taxon }

// Trees are saved as nested JSON, which can't be of any depth.
pub const max_levels = 100

pub data Branch { taxon: Taxon, members: List<Branch> = [] }
  where taxon.rank == :group or members.is_empty()

pub Branch is Json

// Branches at the top aren't sisters. No relationship has been proposed for them yet.
pub data Tree { name: Text, tops: List<Branch> = [] }
pub Tree is Json

// Where a branch can go. `beside` makes it the sister of another, in a new group of their own.
pub type Place = before(Text) | inside(Text) | beside(Text) | top

pub type MoveError = no_such_branch | into_itself | into_species | too_deep

// How many times the taxon is in these branches, at any depth.
pub spec fn tally(branches: [Branch], taxon: Taxon) -> Int {
  claim result >= 0

  branches.sum(it => (if it.taxon == taxon { 1 } else { 0 }) + tally(it.members, taxon))
}

pub spec fn uses(branches: [Branch], name: Text) -> Int {
  tally(branches, Taxon { name, rank: :species }) + tally(branches, Taxon { name, rank: :group })
}

pub spec fn has_distinct_names(branches: [Branch]) -> Bool {
  every name: Text { uses(branches, name) <= 1 }
}

// Only groups that have no name may come or go.
pub spec fn has_same_taxa(after: [Branch], before: [Branch]) -> Bool {
  every taxon: Taxon {
    is_placeholder(taxon.name) or tally(after, taxon) == tally(before, taxon)
  }
}

// Every taxon in the branches, in the outline's order.
pub fn taxa_in(branches: [Branch]) -> List<Taxon> {
  claim every taxon: Taxon { result.count_of(taxon) == tally(branches, taxon) }

  var taxa = List<Taxon>()
  add_taxa(branches, edit taxa)
  taxa
}

fn add_taxa(branches: [Branch], edit taxa: List<Taxon>) {
  claim every taxon: Taxon {
    taxa.count_of(taxon) == (old taxa).count_of(taxon) + tally(branches, taxon)
  }

  for at, branch in branches {
    invariant every taxon: Taxon {
      taxa.count_of(taxon) == (old taxa).count_of(taxon) + tally(branches[..at], taxon)
    }

    taxa.push(branch.taxon)
    add_taxa(branch.members, edit taxa)
  }
}

pub fn Tree.taxa(self) -> List<Taxon> { taxa_in(@tops) }

pub fn Tree.branch(self, name: Str) -> Branch? { find_in(@tops, name) }

fn find_in(branches: [Branch], name: Str) -> Branch? {
  claim (result is none) == (uses(branches, name) == 0)
  claim if result is some(found) {
    found.taxon.name == name and tally(branches, found.taxon) > 0
  }

  claim if result is some(found) and uses(branches, name) == 1 {
    every taxon: Taxon { tally([found], taxon) == tally_under(branches, name, taxon) }
  }

  for at, branch in branches {
    invariant uses(branches[..at], name) == 0

    proof split_at(branches, at, name)
    if branch.taxon.name == name { return branch }
    if find_in(branch.members, name) is some(found) { return found }
  }

  none
}

// How many times the taxon is in a branch that has this name.
spec fn tally_under(branches: [Branch], name: Text, taxon: Taxon) -> Int {
  claim 0 <= result <= tally(branches, taxon)
  claim if uses(branches, name) == 0 { result == 0 }

  branches.sum(it => if it.taxon.name == name {
    tally([it], taxon)
  } else {
    tally_under(it.members, name, taxon)
  })
}

proof fn split_at(branches: [Branch], at: Int, name: Text) {
  require 0 <= at < branches.size

  spec before = branches[..at]
  spec after = branches[at + 1..]
  spec it = branches[at]
  claim every taxon: Taxon {
    tally(branches, taxon) == tally(before, taxon) + tally([it], taxon) + tally(after, taxon)
  }

  claim every taxon: Taxon {
    tally_under(branches, name, taxon)
      == tally_under(before, name, taxon)
        + tally_under([it], name, taxon)
        + tally_under(after, name, taxon)
  }
}

pub fn levels(branches: [Branch]) -> Int {
  branches.map(branch => 1 + levels(branch.members)).max() else 0
}

// No two taxa have the same name, whatever its capitals, and the tree can be saved.
pub fn Tree.is_sound(self) -> Bool {
  taxa = @taxa()
  names = Set.of(taxa.map(taxon => unicode.name_key(taxon.name)))
  names.size == taxa.size and levels(@tops) <= max_levels
}

// A group that nobody has named is called "Node" and a number.
pub fn is_placeholder(name: Str) -> Bool {
  name.lower_ascii().strip_prefix("node ")?.parse_digits(10) is not none
}

pub fn placeholder(number: Int) -> Taxon { Taxon { name: "Node {number}", rank: :group } }

fn free_placeholder(taxa: [Taxon]) -> Taxon {
  claim is_placeholder(result.name) and (every taxon in taxa { taxon.name != result.name })

  taken = Set.of(taxa.map(taxon => taxon.name.lower_ascii()))
  var number = 1
  while taken.has(placeholder(number).name.lower_ascii()) { number += 1 }
  placeholder(number)
}

// Returns the tree with a branch moved, along with all that's in it.
pub fn Tree.moved(self, name: Str, place: Place) -> Tree {
  claim if succeeds and has_distinct_names(@tops) {
    has_same_taxa(result.tops, @tops) and has_distinct_names(result.tops)
  }

  // A move that makes sense is made, unless the tree would be too deep.
  claim if has_distinct_names(@tops)
      and @branch(name) is some(branch)
      and place.suits(branch, @tops) {
    succeeds or fails MoveError.too_deep
  }

  branch = @branch(name) else fail MoveError.no_such_branch
  if place is :before(target) | :inside(target) | :beside(target) {
    host = @branch(target) else fail MoveError.no_such_branch
    if find_in([branch], target) is not none { fail MoveError.into_itself }
    if place is :inside(_) and host.taxon.rank == :species { fail MoveError.into_species }
  }

  rest = @without(name)
  prove if has_distinct_names(@tops) {
    every taxon: Taxon {
      tally(rest.tops, taxon) + tally([branch], taxon) == tally(@tops, taxon)
    }
  }

  tops = tidied(rest.with_branch(branch, place).tops)
  if levels(tops) > max_levels { fail MoveError.too_deep }
  Tree { name: @name, tops }
}

// The place is in the tree and outside the branch, and isn't the inside of a species.
pub spec fn Place.suits(self, branch: Branch, tops: [Branch]) -> Bool {
  match self {
    :top => true
    :before(sister) | :beside(sister) => uses(tops, sister) > 0 and uses([branch], sister) == 0
    :inside(name) => tally(tops, Taxon { name, rank: :group }) > 0 and uses([branch], name) == 0
  }
}

// Adds a branch that isn't in the tree yet, at a place that is.
pub fn Tree.with_branch(self, branch: Branch, place: Place) -> Tree {
  claim if every name: Text { uses(@tops, name) + uses([branch], name) <= 1 } {
    has_distinct_names(result.tops)
  }

  match place {
    :top => Tree { name: @name, tops: @tops + [branch] }
    :before(sister) => @changing(sister, :put_before(branch))
    :inside(group) => @changing(group, :put_inside(branch))
    :beside(sister) =>
      @changing(sister, :pair(branch, free_placeholder(@taxa() + taxa_in([branch]))))
  }
}

fn Tree.without(self, name: Str) -> Tree { @changing(name, :remove) }

// Takes one taxon out. A group's members take its place.
pub fn Tree.dissolved(self, name: Str) -> Tree {
  claim every taxon: Taxon {
    taxon.name == name
      or is_placeholder(taxon.name)
      or tally(result.tops, taxon) == tally(@tops, taxon)
  }

  Tree { name: @name, tops: tidied(@changing(name, :dissolve).tops) }
}

pub fn Tree.renamed(self, name: Str, new_name: Str) -> Tree { @changing(name, :rename(new_name)) }

// What can be done to one branch.
type Change =
  | remove
  | dissolve
  | rename(Text)
  | put_before(Branch)
  | put_inside(Branch)
  | pair(Branch, group: Taxon)

// Returns what takes the branch's place.
fn Change.apply(self, it: Branch) -> List<Branch> {
  match self {
    :remove => []
    :dissolve => it.members
    :rename(name) => [Branch { ..it, taxon: Taxon { ..it.taxon, name } }]
    :put_before(branch) => [branch, it]
    :put_inside(branch) => [Branch { ..it, members: it.members + [branch] }]
    :pair(branch, group) => [Branch { taxon: group, members: [it, branch] }]
  }
}

// Says how many more times the taxon is in the branches once the change is made to the one that's
// named.
spec fn Change.adds(self, more: Int, taxon: Taxon, branches: [Branch], name: Text) -> Bool {
  count = uses(branches, name)
  match self {
    :remove => more == -tally_under(branches, name, taxon)
    :dissolve => taxon.name == name or more == 0
    :rename(new_name) => taxon.name == name or taxon.name == new_name or more == 0
    :put_before(branch) | :put_inside(branch) =>
      count > 1 or more == (if count == 0 { 0 } else { tally([branch], taxon) })
    :pair(branch, group) => count > 1
      or more
        == (if count == 0 {
          0
        } else {
          tally([branch], taxon) + (if taxon == group { 1 } else { 0 })
        })
  }
}

fn Tree.changing(self, name: Str, change: Change) -> Tree {
  Tree { name: @name, tops: change_in(@tops, name, change) }
}

fn change_in(branches: [Branch], name: Str, change: Change) -> List<Branch> {
  claim every taxon: Taxon {
    change.adds(tally(result, taxon) - tally(branches, taxon), taxon, branches, name)
  }

  var changed = List<Branch>()
  for at, branch in branches {
    invariant every taxon: Taxon {
      change.adds(tally(changed, taxon) - tally(branches[..at], taxon), taxon, branches[..at], name)
    }

    if branch.taxon.name == name {
      changed.append(change.apply(branch))
    } else {
      changed.push(Branch { taxon: branch.taxon, members: change_in(branch.members, name, change) })
    }
  }

  changed
}

// Drops the unnamed groups that no longer say anything: one with fewer than two members, and one
// that's the only member of another group.
pub fn tidied(branches: [Branch]) -> List<Branch> {
  claim has_same_taxa(result, branches)
  claim every taxon: Taxon { tally(result, taxon) <= tally(branches, taxon) }

  var kept = List<Branch>()
  for at, branch in branches {
    invariant has_same_taxa(kept, branches[..at])
    invariant every taxon: Taxon { tally(kept, taxon) <= tally(branches[..at], taxon) }

    var members = tidied(branch.members)
    if members is [only] and is_placeholder(only.taxon.name) { members = copy only.members }
    if is_placeholder(branch.taxon.name) and members.size < 2 {
      kept.append(members)
    } else {
      kept.push(Branch { taxon: branch.taxon, members })
    }
  }

  kept
}

// Makes the moves that are proposed for the waiting species and genera.
import ./branches { Branch, Tree, has_distinct_names, has_same_taxa, is_placeholder, tally }
import ./finds { Taxon }
import ./genera { Move, are_all_called, first_word, proposals_for }

part proofs/placing

// Some branch holds both a and b, but not c. This tells every relationship in an outline, since a
// may be b, and c may be a taxon that it lacks.
pub spec fn are_closer(branches: [Branch], a: Taxon, b: Taxon, c: Taxon) -> Bool {
  claim if result { tally(branches, a) > 0 }

  any it in branches {
    (tally([it], a) > 0 and tally([it], b) > 0 and tally([it], c) == 0)
      or are_closer(it.members, a, b, c)
  }
}

// The named taxa that weren't waiting are related just as they were.
pub spec fn keeps_relationships(after: [Branch], before: [Branch]) -> Bool {
  every a: Taxon, b: Taxon, c: Taxon {
    if is_settled(a, before) and is_settled(b, before) and is_settled(c, before) {
      are_closer(after, a, b, c) == are_closer(before, a, b, c)
    }
  }
}

pub spec fn is_settled(taxon: Taxon, tops: [Branch]) -> Bool {
  not is_placeholder(taxon.name) and not tops.has(Branch { taxon })
}

// Wherever the genus is, every named taxon inside it has its first word.
pub spec fn holds_only_kin(branches: [Branch], genus: Taxon) -> Bool {
  claim if tally(branches, genus) == 0 { result }

  every it in branches {
    (it.taxon != genus or are_all_called(it.members, first_word(genus)))
      and holds_only_kin(it.members, genus)
  }
}

pub spec fn fills_only_with_kin(after: [Branch], before: [Branch]) -> Bool {
  every top in before {
    if top.members.is_empty() and tally(before, top.taxon) == 1 { holds_only_kin(after, top.taxon) }
  }
}

// Places all that's proposed, but for the first words that are unticked.
pub fn placed_by_genus(tree: Tree, unticked: Set<Text>) -> Tree {
  claim has_same_taxa(result.tops, tree.tops)
  claim keeps_relationships(result.tops, tree.tops)
  claim fills_only_with_kin(result.tops, tree.tops)

  var moves = List<Move>()
  for proposal in proposals_for(tree.tops) {
    if proposal.outcome is :moves(more) and not unticked.has(proposal.word) { moves.extend(more) }
  }

  Tree { name: tree.name, tops: after_moves(tree.tops, moves) }
}

fn after_moves(tops: [Branch], moves: [Move]) -> List<Branch> {
  claim has_same_taxa(result, tops)
  claim keeps_relationships(result, tops)
  claim fills_only_with_kin(result, tops)

  staying = without_movers(tops, moves)
  var left = moves.list()
  placed = with_species(with_genera(staying, edit left), edit left)
  if not left.is_empty() { panic("each move's goal is in the tree") }
  placed
}

fn without_movers(tops: [Branch], moves: [Move]) -> List<Branch> {
  claim gains(tops, result, [], moves) and relates_alike(result, tops, moves)
  claim every top in result { tops.has(top) }
  claim every move in moves { tops.has(Branch { taxon: move.taxon }) }

  var staying = tops.list()
  for at, move in moves {
    invariant gains(tops, staying, [], moves[..at])
    invariant every top in staying { tops.has(top) }
    invariant every top in tops {
      staying.has(top) or (top.members.is_empty() and pending(moves, top.taxon) > 0)
    }

    invariant every done in moves[..at] { tops.has(Branch { taxon: done.taxon }) }

    _ = staying.remove(staying.find(Branch { taxon: move.taxon }) else panic("the taxon waits"))
  }

  staying
}

// Each move is taken out of `left` as it's made.
fn with_genera(branches: [Branch], edit left: List<Move>) -> List<Branch> {
  claim result.size == branches.size
  claim gains(result, branches, left, old left) and relates_alike(result, branches, old left)
  claim every genus: Taxon {
    if is_bare(branches, genus) { holds_only_kin(result, genus) }
  }

  var changed = List<Branch>()
  for at, branch in branches {
    invariant gains(changed, branches[..at], left, old left)
    invariant relates_alike(changed, branches[..at], old left)

    changed.push(with_genus(branch, edit left))
  }

  changed
}

fn with_genus(branch: Branch, edit left: List<Move>) -> Branch {
  claim gains([result], [branch], left, old left) and relates_alike([result], [branch], old left)
  claim every genus: Taxon {
    if is_bare([branch], genus) { holds_only_kin([result], genus) }
  }

  prove every genus: Taxon {
    if is_bare([branch], genus) {
      is_bare(branch.members, genus)
        and holds_only_kin(branch.members, genus)
        and holds_only_kin([branch], genus)
    }
  }

  found = left.find_where(it => it.goal is :around(held) and held == branch)
    else return Branch { taxon: branch.taxon, members: with_genera(branch.members, edit left) }

  members = if is_placeholder(branch.taxon.name) { branch.members } else { [branch] }
  prove are_all_called(members, first_word(left[found].taxon))
  Branch { taxon: left.remove(found).taxon, members }
}

fn with_species(branches: [Branch], edit left: List<Move>) -> List<Branch> {
  claim gains(result, branches, left, old left) and relates_alike(result, branches, old left)
  claim keeps_kin(result, branches) and result.size == branches.size

  var changed = List<Branch>()
  for at, branch in branches {
    invariant gains(changed, branches[..at], left, old left)
    invariant relates_alike(changed, branches[..at], old left)
    invariant keeps_kin(changed, branches[..at])

    spec earlier = left
    var members = with_species(branch.members, edit left)
    proof keeps_kin_inside(Branch { taxon: branch.taxon, members }, branch)
    while left.find_where(it => it.goal is :inside(host) and host == branch.taxon) is some(found) {
      invariant gains(members, branch.members, left, earlier)
      invariant relates_alike(members, branch.members, earlier)
      invariant branch.taxon.rank == :group or members.is_empty()
      invariant keeps_kin([Branch { taxon: branch.taxon, members }], [branch])

      members.push(Branch { taxon: left.remove(found).taxon })
    }

    changed.push(Branch { taxon: branch.taxon, members })
  }

  changed
}

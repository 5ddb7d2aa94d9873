// Makes the moves that are proposed for the waiting species and genera.
import ./branches { Branch, Tree, is_placeholder }
import ./genera { Move, proposals_for }

// Places all that's proposed, but for the first words that are unticked.
pub fn placed_by_genus(tree: Tree, unticked: Set<Text>) -> Tree {
  var moves = List<Move>()
  for proposal in proposals_for(tree.tops) {
    if proposal.outcome is :moves(more) and not unticked.has(proposal.word) { moves.extend(more) }
  }

  Tree { name: tree.name, tops: after_moves(tree.tops, moves) }
}

fn after_moves(tops: [Branch], moves: [Move]) -> List<Branch> {
  var staying = tops.list(), left = moves.list()
  for move in moves {
    _ = staying.remove(staying.find(Branch { taxon: move.taxon }) else panic("the taxon waits"))
  }

  placed = with_species(with_genera(staying, edit left), edit left)
  if not left.is_empty() { panic("each move's goal is in the tree") }
  placed
}

// Each move is taken out of `left` as it's made.
fn with_genera(branches: [Branch], edit left: List<Move>) -> List<Branch> {
  var changed = List<Branch>()
  for branch in branches {
    if left.find_where(it => it.goal is :around(held) and held == branch) is some(found) {
      members = if is_placeholder(branch.taxon.name) { branch.members } else { [branch] }
      changed.push(Branch { taxon: left.remove(found).taxon, members })
    } else {
      changed.push(Branch { taxon: branch.taxon, members: with_genera(branch.members, edit left) })
    }
  }

  changed
}

fn with_species(branches: [Branch], edit left: List<Move>) -> List<Branch> {
  var changed = List<Branch>()
  for branch in branches {
    var members = with_species(branch.members, edit left)
    while left.find_where(it => it.goal is :inside(host) and host == branch.taxon) is some(found) {
      members.push(Branch { taxon: left.remove(found).taxon })
    }

    changed.push(Branch { taxon: branch.taxon, members })
  }

  changed
}

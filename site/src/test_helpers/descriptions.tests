// Says what the rules gave in a line of text, which a test can compare.
import ../rules/ages { Length, in_millions }
import ../rules/genera { Proposal }

// A length with every digit, so that a test of the rules isn't blunted by the page's shortening.
pub fn in_full(length: Length) -> Text {
  (least, most) = (in_millions(length.least), in_millions(length.most))
  if least == most { least } else { "{least}–{most}" }
}

pub fn proposal_text(proposal: Proposal) -> Text {
  match proposal.outcome {
    :moves(moves) => moves
      .map(move => match move.goal {
        :around(branch) => "{move.taxon.name} around {branch.taxon.name}"
        :inside(host) => "{move.taxon.name} in {host.name}"
      })
      .join(", ")
    :held_back(:other_name(other)) => "{proposal.name} held by {other.name}"
    :held_back(:different_pieces) => "{proposal.name} in pieces"
    :held_back(:too_deep) => "{proposal.name} too deep"
  }
}

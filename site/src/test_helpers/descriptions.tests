// Says what the rules gave in a line of text, which a test can compare.
import ../rules/ages { Length, in_millions }
import ../rules/finds { Evidence }
import ../rules/genera { Proposal }
import ../rules/pasting { read_pasted }
import ../rules/studies { Study, empty_study }
import ../rules/surveys { survey }

// A length with every digit, so that a test of the rules isn't blunted by the page's shortening.
pub fn in_full(length: Length) -> Text {
  (least, most) = (in_millions(length.least), in_millions(length.most))
  if least == most { least } else { "{least}–{most}" }
}

pub fn proposal_text(proposal: Proposal) -> Text {
  match proposal.outcome {
    :moves(moves) => moves
      .map(move => match move.goal {
        :around(branch) => "{move.taxon.name} around {branch.taxon.name}"
        :inside(host) => "{move.taxon.name} in {host.name}"
      })
      .join(", ")
    :held_back(:other_name(other)) => "{proposal.name} held by {other.name}"
    :held_back(:different_pieces) => "{proposal.name} in pieces"
    :held_back(:too_deep) => "{proposal.name} too deep"
  }
}

// What would become of each line of a list. One that's refused starts with its number.
pub fn outcomes_of(text: Str, study: Study = empty_study) -> List<Text> {
  read_pasted(text, study).lines.map(line => match line.outcome {
    :added(it) => "{it.label}|{it.taxon.identification()}|{it.age.text()}|{it.locality}"
    :replacing(it, _) => "corrected {it.label}"
    :unchanged(_) => "unchanged"
    :refused(why) => "{line.number}: {why}"
  })
}

pub fn refused_as_doubtful(name: Str, line: Int = 1) -> Text {
  "{line}: “{name}” is doubtful. Name a wider group that it surely belongs to."
}

pub fn refused_as_malformed(name: Str, line: Int = 1) -> Text {
  "{line}: “{name}” isn’t written as a species’ name. Write a species as “Allosaurus fragilis”, and a broader find as “Allosaurus sp.”"
}

pub fn first_appearance(study: Study, name: Str) -> Text? {
  survey(study.tree(), Evidence(study.finds)).readings.get(name)?.first.text()
}

pub fn gap_of(study: Study, name: Str) -> Text? {
  in_full(try survey(study.tree(), Evidence(study.finds)).readings.get(name)?.ghost?.length())
}

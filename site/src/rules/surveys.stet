// Puts the rules together, to say all that the page shows about one tree.
import ./ages { Length, Span }
import ./branches { Branch, Tree }
import ./clades { Clade, date_all, fossils }
import ./finds { Evidence, Find }
import ./ghosts { Ghost, ghost_of }
import ./histories { History, missing }
import ./key_finds { KeyFind, Reliance, key_finds }
import ./outlines { missing_inside, same_gaps }
import ./totals { total }

// What the finds say about a taxon that has any, in itself or in its members.
pub data Reading {
  first: Span,
  // When its members had split by, if any of them has fossils.
  split: Span?,
  ghost: Ghost?,
  // The sisters whose first appearances bound the ghost lineage. There are two if each sets one
  // end.
  rivals: List<Text>,
}

pub data Survey {
  // By the taxon's name, in the outline's order.
  readings: Map<Text, Reading>,
  total: Length,
  key_finds: List<KeyFind>,
  // How many branches at the top have fossils. The total has no gaps between them.
  pieces: Int,
}

pub fn survey(tree: Tree, evidence: Evidence) -> Survey {
  claim is_total_of(result.total, tree.tops, evidence)
  claim result.pieces == tree.tops.count(top => not fossils(top, evidence).is_empty())

  clades = date_all(tree.tops, evidence)
  proof same_gaps(clades, tree.tops, evidence)
  var readings = Map<Text, Reading>()
  for clade in clades {
    readings[clade.taxon.name] = Reading {
      first: clade.first,
      split: clade.split(),
      ghost: none,
      rivals: [],
    }

    read_members(clade, edit readings)
  }

  Survey { readings, total: total_of(clades), key_finds: key_finds(clades), pieces: clades.size }
}

// The one or two finds that a taxon's date rests on, if there are any.
pub fn Survey.supports_of(self, name: Str) -> List<(Find, Reliance)> {
  @key_finds.filter_map(
    key => (copy key.find, copy (try key.reliances.first_where(it => it.taxon.name == name)))
  )
}

fn read_members(group: Clade, edit readings: Map<Text, Reading>) {
  for at, member in group.members {
    ghost = ghost_of(group, at)
    rivals = if ghost is some(it) { rivals_of(group, at, it.sister) } else { [] }
    readings[member.taxon.name] = Reading {
      first: member.first,
      split: member.split(),
      ghost,
      rivals,
    }

    read_members(member, edit readings)
  }
}

fn rivals_of(group: Clade, at: Size, sister: Span) -> List<Text> {
  var by_oldest = "", by_youngest = ""
  for other, member in group.members {
    if other == at { continue }
    if member.first == sister { return [member.taxon.name] }
    if member.first.oldest == sister.oldest { by_oldest = member.taxon.name }
    if member.first.youngest == sister.youngest { by_youngest = member.taxon.name }
  }

  [by_oldest, by_youngest]
}

// Whatever the finds' true ages are, the range holds all that's missing inside the branches.
pub spec fn is_total_of(length: Length, branches: [Branch], evidence: Evidence) -> Bool {
  every history: History {
    length.has(branches.sum(branch => missing_inside(branch, evidence, history)))
  }
}

// The missing history inside these branches, which aren't taken to be sisters.
pub fn missing_in(branches: [Branch], evidence: Evidence) -> Length {
  claim is_total_of(result, branches, evidence)

  clades = date_all(branches, evidence)
  proof same_gaps(clades, branches, evidence)
  total_of(clades)
}

// Separate clades have no find in common, so their ranges do simply add up.
fn total_of(clades: [Clade]) -> Length {
  claim every history: History { result.has(clades.sum(clade => missing(clade, history))) }

  var sum = Length {}
  for at, clade in clades {
    invariant every history: History { sum.has(clades[..at].sum(it => missing(it, history))) }

    length = total(clade)
    sum = Length { least: sum.least + length.least, most: sum.most + length.most }
  }

  sum
}

// What the total would be if one more find were set aside.
pub fn missing_without(tree: Tree, finds: [Find], label: Str) -> Length {
  missing_in(tree.tops, Evidence(finds.filter(find => find.label != label)))
}

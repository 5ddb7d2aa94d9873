// The dates and the gap that the page shows on each row of an outline.
import ./ages { Span }
import ./branches { Branch }
import ./clades { Clade, fossils, is_date_of, mirrors, mirrors_all, with_fossils }
import ./finds { Evidence }
import ./ghosts { Ghost, ghost_of, is_first_sister, is_ghost_of }
import ./histories { History }
import ./outlines { all_fossils, oldest_age, same_fossils }

part proofs/readings

// What the finds say about a taxon that has any, in itself or in its members.
pub data Reading {
  first: Span,
  // When its members had split by, if any of them has fossils.
  split: Span?,
  ghost: Ghost?,
  // The sisters whose first appearances bound the ghost lineage. There are two if each sets one
  // end.
  sister_names: List<Text>,
}

// Just the branches that have fossils are read, at any depth, and each is read rightly. Those at
// the top have no sisters.
pub spec fn are_readings_of(
  readings: Map<Text, Reading>,
  tops: [Branch],
  evidence: Evidence,
) -> Bool {
  (every name: Text {
    readings.has(name) == (any top in tops { is_dated(name, top, evidence) })
  })
    and (every name, reading in readings {
      any top in tops { describes(reading, name, top, [], evidence) }
    })
}

// This branch, or one inside it, has the name and has fossils.
pub spec fn is_dated(name: Str, branch: Branch, evidence: Evidence) -> Bool {
  (branch.taxon.name == name and not fossils(branch, evidence).is_empty())
    or (any member in branch.members { is_dated(name, member, evidence) })
}

// This branch, or one inside it, has the name and the reading.
pub spec fn describes(
  reading: Reading,
  name: Str,
  branch: Branch,
  sisters: [Branch],
  evidence: Evidence,
) -> Bool {
  (branch.taxon.name == name and is_reading_of(reading, branch, sisters, evidence))
    or (any at, member in branch.members {
      describes(reading, name, member, branch.members.without(at), evidence)
    })
}

// Each date is that of the finds that it's about: the branch's, its members' or its sisters'.
pub spec fn is_reading_of(
  reading: Reading,
  branch: Branch,
  sisters: [Branch],
  evidence: Evidence,
) -> Bool {
  is_date_of(reading.first, fossils(branch, evidence))
    and is_date_of(reading.split, all_fossils(branch.members, evidence))
    and is_date_of(reading.ghost?.sister, all_fossils(sisters, evidence))
    and (if reading.ghost is some(ghost) { ghost.own == reading.first })
}

// Whatever the true ages are, a row's date holds its true first appearance, and its gap holds the
// time by which its sisters' oldest find is older than its own.
pub proof fn holds_the_truth(
  reading: Reading,
  branch: Branch,
  sisters: [Branch],
  evidence: Evidence,
  history: History,
) {
  require is_reading_of(reading, branch, sisters, evidence)

  spec from = oldest_age(all_fossils(sisters, evidence), history)
  spec to = oldest_age(fossils(branch, evidence), history)
  claim reading.first.has(to)
  claim if reading.ghost is some(ghost) {
    ghost.length().has(max(0, from - to))
  } else {
    from <= to
  }
}

// By the taxon's name, in the outline's order.
pub fn readings_of(tops: [Clade]) -> Map<Text, Reading> {
  claim every name: Text {
    result.has(name) == (any top in tops { top.taxon.name == name or has_member(top, name) })
  }

  claim every name, reading in result {
    any top in tops { reads_top(reading, name, top) }
  }

  var readings = Map<Text, Reading>()
  for at, top in tops {
    invariant every name: Text {
      readings.has(name) == (any it in tops[..at] { it.taxon.name == name or has_member(it, name) })
    }

    readings[top.taxon.name] = Reading {
      first: top.first,
      split: top.split(),
      ghost: none,
      sister_names: [],
    }

    read_members(top, edit readings)
  }

  readings
}

fn read_members(group: Clade, edit readings: Map<Text, Reading>) {
  claim every name: Text {
    readings.has(name) == ((old readings).has(name) or has_member(group, name))
  }

  claim every name, reading in readings {
    (old readings).get(name) == reading or reads_member(reading, name, group)
  }

  for at, member in group.members {
    invariant every name: Text {
      readings.has(name)
        == ((old readings).has(name)
          or (any it in group.members[..at] { it.taxon.name == name or has_member(it, name) }))
    }

    ghost = ghost_of(group, at)
    sister_names = if ghost is some(it) { names_of_first_sisters(group, at, it.sister) } else { [] }
    readings[member.taxon.name] = Reading {
      first: member.first,
      split: member.split(),
      ghost,
      sister_names,
    }

    read_members(member, edit readings)
  }
}

fn names_of_first_sisters(group: Clade, at: Size, sister: Span) -> List<Text> {
  var by_oldest = "", by_youngest = ""
  for other, member in group.members {
    if other == at { continue }
    if member.first == sister { return [member.taxon.name] }
    if member.first.oldest == sister.oldest { by_oldest = member.taxon.name }
    if member.first.youngest == sister.youngest { by_youngest = member.taxon.name }
  }

  [by_oldest, by_youngest]
}

// The same again for dated clades, which is what the code walks.
pub spec fn has_member(group: Clade, name: Str) -> Bool {
  any member in group.members { member.taxon.name == name or has_member(member, name) }
}

pub spec fn has_dates_of(reading: Reading, name: Str, clade: Clade) -> Bool {
  clade.taxon.name == name and reading.first == clade.first and reading.split == clade.split()
}

pub spec fn reads_top(reading: Reading, name: Str, top: Clade) -> Bool {
  (has_dates_of(reading, name, top) and reading.ghost is none) or reads_member(reading, name, top)
}

pub spec fn reads_member(reading: Reading, name: Str, group: Clade) -> Bool {
  any at, member in group.members {
    reads_member(reading, name, member)
      or (has_dates_of(reading, name, member)
        and (if reading.ghost is some(ghost) {
          is_ghost_of(ghost, group, at)
        } else {
          group.members.size == 1
        }))
  }
}

// What's read from the dated clades is true of the outline that they mirror.
part of readings

pub proof fn same_readings(
  readings: Map<Text, Reading>,
  clades: [Clade],
  tops: [Branch],
  evidence: Evidence,
) {
  require mirrors_all(clades, tops, evidence)
  require every name: Text {
    readings.has(name) == (any top in clades { top.taxon.name == name or has_member(top, name) })
  }

  require every name, reading in readings {
    any top in clades { reads_top(reading, name, top) }
  }

  claim are_readings_of(readings, tops, evidence)

  prove every name: Text {
    (any top in clades { top.taxon.name == name or has_member(top, name) })
      == (any top in tops { is_dated(name, top, evidence) })
  } by {
    same_names(name, clades, tops, evidence)
  }

  spec dated = with_fossils(tops, evidence)
  prove every name, reading in readings {
    any top in tops { describes(reading, name, top, [], evidence) }
  } by {
    prove every at, top in clades {
      if reads_top(reading, name, top) { describes(reading, name, dated[at], [], evidence) }
    } by {
      same_top(reading, name, top, dated[at], evidence)
    }
  }
}

proof fn same_names(name: Str, clades: [Clade], branches: [Branch], evidence: Evidence) {
  require mirrors_all(clades, branches, evidence)
  claim (any it in clades { it.taxon.name == name or has_member(it, name) })
    == (any it in branches { is_dated(name, it, evidence) })

  spec dated = with_fossils(branches, evidence)
  prove every at, clade in clades {
    (clade.taxon.name == name or has_member(clade, name)) == is_dated(name, dated[at], evidence)
  } by {
    same_name(name, clade, dated[at], evidence)
  }

  prove every it in branches {
    if is_dated(name, it, evidence) { not fossils(it, evidence).is_empty() }
  } by {
    dated_has_fossils(name, it, evidence)
  }
}

proof fn same_name(name: Str, clade: Clade, branch: Branch, evidence: Evidence) {
  require mirrors(clade, branch, evidence)
  claim (clade.taxon.name == name or has_member(clade, name)) == is_dated(name, branch, evidence)

  spec dated = with_fossils(branch.members, evidence)
  prove every at, it in clade.members {
    (it.taxon.name == name or has_member(it, name)) == is_dated(name, dated[at], evidence)
  } by {
    same_name(name, it, dated[at], evidence)
  }

  prove every it in branch.members {
    if is_dated(name, it, evidence) { not fossils(it, evidence).is_empty() }
  } by {
    dated_has_fossils(name, it, evidence)
  }
}

proof fn dated_has_fossils(name: Str, branch: Branch, evidence: Evidence) {
  claim if is_dated(name, branch, evidence) { not fossils(branch, evidence).is_empty() }

  prove every it in branch.members {
    if is_dated(name, it, evidence) { not fossils(it, evidence).is_empty() }
  } by {
    dated_has_fossils(name, it, evidence)
  }
}

proof fn same_top(reading: Reading, name: Str, clade: Clade, branch: Branch, evidence: Evidence) {
  require mirrors(clade, branch, evidence), reads_top(reading, name, clade)
  claim describes(reading, name, branch, [], evidence)

  if reads_member(reading, name, clade) {
    same_member(reading, name, clade, branch, [], evidence)
  } else {
    same_split(clade, branch, evidence)
  }
}

proof fn same_member(
  reading: Reading,
  name: Str,
  group: Clade,
  branch: Branch,
  sisters: [Branch],
  evidence: Evidence,
) {
  require mirrors(group, branch, evidence), reads_member(reading, name, group)
  claim describes(reading, name, branch, sisters, evidence)

  prove every at, member in group.members {
    if reads_member(reading, name, member)
        or (has_dates_of(reading, name, member)
          and (if reading.ghost is some(ghost) {
            is_ghost_of(ghost, group, at)
          } else {
            group.members.size == 1
          })) {
      describes(reading, name, branch, sisters, evidence)
    }
  } by {
    spec place = place_of(at, branch.members, evidence)
    spec others = branch.members.without(place)
    if reads_member(reading, name, member) {
      same_member(reading, name, member, branch.members[place], others, evidence)
    } else {
      same_split(member, branch.members[place], evidence)
      same_sisters(
        reading.ghost?.sister,
        group.members,
        with_fossils(branch.members, evidence),
        at,
        evidence,
      )
      same_fossils(others, evidence)
    }
  }
}

// Where the branch is that's at this position among those with fossils.
spec fn place_of(at: Int, branches: [Branch], evidence: Evidence) -> Int {
  require 0 <= at < with_fossils(branches, evidence).size
  claim 0 <= result < branches.size
  claim identical(branches[result], with_fossils(branches, evidence)[at])
  claim with_fossils(branches[..result], evidence) == with_fossils(branches, evidence)[..at]
  claim with_fossils(branches[result + 1..], evidence) == with_fossils(branches, evidence)[at + 1..]

  if fossils(branches[0], evidence).is_empty() { return 1 + place_of(at, branches[1..], evidence) }
  if at == 0 { 0 } else { 1 + place_of(at - 1, branches[1..], evidence) }
}

proof fn same_split(clade: Clade, branch: Branch, evidence: Evidence) {
  require mirrors(clade, branch, evidence)
  claim is_date_of(clade.split(), all_fossils(branch.members, evidence))

  spec dated = with_fossils(branch.members, evidence)
  prove is_first_sister(clade.split(), clade.members, -1, clade.members.size)
  prove every at, it in clade.members { is_date_of(it.first, fossils(dated[at], evidence)) }
  prove is_date_of(clade.split(), all_fossils(dated, evidence))
  same_fossils(branch.members, evidence)
}

proof fn same_sisters(first: Span?, clades: [Clade], dated: [Branch], at: Int, evidence: Evidence) {
  require 0 <= at < clades.size,
    clades.size == dated.size,
    is_first_sister(first, clades, at, clades.size)
  require every i, it in clades { is_date_of(it.first, fossils(dated[i], evidence)) }
  claim is_date_of(first, all_fossils(dated.without(at), evidence))
}

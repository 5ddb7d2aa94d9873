// The finds that stand alone are those that a date rests on, in a clade as in its outline.
part of key_finds

proof fn dated_by_its_finds(clade: Clade) {
  claim is_date_of(clade.first, finds_in(clade))

  prove every member in clade.members { is_date_of(member.first, finds_in(member)) } by {
    dated_by_its_finds(member)
  }
}

proof fn changes_if_alone(finds: [Find], at: Size, reliance: Reliance) {
  require stands_alone(finds, at),
    is_date_of(reliance.date, finds),
    is_date_of(reliance.without, finds.without(at))
  claim change_without(finds[at], reliance.taxon, finds) == [reliance]
  claim every i, other in finds { i == at or other != finds[at] }

  // This is why a find that stands alone changes the date.
  picked_if_it_matters(finds, at, reliance.date, reliance.without)
  prove plain_date(finds) == reliance.date
}

proof fn alone_if_it_changes(find: Find, taxon: Taxon, finds: [Find]) {
  claim change_without(find, taxon, finds).is_empty()
    or (any at, it in finds { it == find and stands_alone(finds, at) })

  if finds.find_where(it => it == find) is some(at) and plain_date(finds) is some(date) {
    picked_if_it_matters(finds, at, date, plain_date(finds.without(at)))
  }
}

pub proof fn same_key_finds(clades: [Clade], tops: [Branch], evidence: Evidence) {
  require mirrors_all(clades, tops, evidence)
  claim every find: Find {
    clades.flat_map(clade => resting_in(find, clade))
      == tops.flat_map(top => resting_on(find, top, evidence))
  } by {
    spec dated = with_fossils(tops, evidence)
    prove every at, clade in clades {
      resting_in(find, clade) == resting_on(find, dated[at], evidence)
    } by {
      same_reliances(find, clade, dated[at], evidence)
    }

    joined_match(clades, dated, it => resting_in(find, it), it => resting_on(find, it, evidence))
    undated_add_nothing(find, tops, evidence)
  }
}

proof fn same_reliances(find: Find, clade: Clade, branch: Branch, evidence: Evidence) {
  require mirrors(clade, branch, evidence)
  claim resting_in(find, clade) == resting_on(find, branch, evidence)

  spec dated = with_fossils(branch.members, evidence)
  prove every at, member in clade.members {
    resting_in(find, member) == resting_on(find, dated[at], evidence)
  } by {
    same_reliances(find, member, dated[at], evidence)
  }

  joined_match(
    clade.members,
    dated,
    it => resting_in(find, it),
    it => resting_on(find, it, evidence),
  )
  undated_add_nothing(find, branch.members, evidence)
  same_finds(clade, branch, evidence)
}

proof fn same_finds(clade: Clade, branch: Branch, evidence: Evidence) {
  require mirrors(clade, branch, evidence)
  claim finds_in(clade) == fossils(branch, evidence)

  spec dated = with_fossils(branch.members, evidence)
  prove every at, member in clade.members { finds_in(member) == fossils(dated[at], evidence) } by {
    same_finds(member, dated[at], evidence)
  }

  joined_match(clade.members, dated, it => finds_in(it), it => fossils(it, evidence))
  same_fossils(branch.members, evidence)
}

proof fn undated_add_nothing(find: Find, branches: [Branch], evidence: Evidence) {
  claim with_fossils(branches, evidence).flat_map(it => resting_on(find, it, evidence))
    == branches.flat_map(it => resting_on(find, it, evidence))

  if branches.size > 0 {
    undated_add_nothing(find, branches[..branches.size - 1], evidence)
    undated_rests_on_nothing(find, branches[branches.size - 1], evidence)
  }
}

proof fn undated_rests_on_nothing(find: Find, branch: Branch, evidence: Evidence) {
  claim if fossils(branch, evidence).is_empty() { resting_on(find, branch, evidence).is_empty() }

  prove every it in branch.members {
    if fossils(it, evidence).is_empty() { resting_on(find, it, evidence).is_empty() }
  } by {
    undated_rests_on_nothing(find, it, evidence)
  }
}

proof fn joined_match<T: Exact>(
  clades: [Clade],
  branches: [Branch],
  f: fn(Clade) -> [T],
  g: fn(Branch) -> [T],
) {
  require clades.size == branches.size, every at, clade in clades { f(clade) == g(branches[at]) }
  claim clades.flat_map(f) == branches.flat_map(g)

  if clades.size > 0 { joined_match(clades[1..], branches[1..], f, g) }
}

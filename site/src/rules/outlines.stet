// What's missing from an outline, defined from just its branches and their finds. Nothing here
// runs. It doesn't use the dated clades, so a branch that was lost in dating a tree would still
// count.
import ./branches { Branch }
import ./clades { Clade, fossils, mirrors, mirrors_all, with_fossils }
import ./finds { Evidence, Find }
import ./histories { History, appeared, missing, split_by, true_age }

// Every find that counts in any of these branches.
pub spec fn all_fossils(branches: [Branch], evidence: Evidence) -> [Find] {
  branches.flat_map(branch => fossils(branch, evidence))
}

// The true age of the oldest find.
pub spec fn oldest_age(finds: [Find], history: History) -> Int {
  claim every find in finds { true_age(find, history) <= result }
  claim if finds.is_empty() {
    result == 0
  } else {
    any find in finds { true_age(find, history) == result }
  }

  if finds.size == 0 { return 0 }
  max(oldest_age(finds[..finds.size - 1], history), true_age(finds[finds.size - 1], history))
}

// Each member that has fossils counts once, from when the first of them appears to when it does.
pub spec fn missing_inside(branch: Branch, evidence: Evidence, history: History) -> Int {
  split = oldest_age(all_fossils(branch.members, evidence), history)
  branch.members.sum(member => {
    own = fossils(member, evidence)
    gap = split - oldest_age(own, history)
    if own.is_empty() { 0 } else { gap + missing_inside(member, evidence, history) }
  })
}

// So the dated clades have just the gaps that the outline has.
pub proof fn same_gaps(clades: [Clade], branches: [Branch], evidence: Evidence) {
  require mirrors_all(clades, branches, evidence)
  claim every history: History {
    clades.sum(clade => missing(clade, history))
      == branches.sum(branch => missing_inside(branch, evidence, history))
  } by {
    same_sum(clades, branches, evidence, history)
  }
}

proof fn same_sum(clades: [Clade], branches: [Branch], evidence: Evidence, history: History) {
  require mirrors_all(clades, branches, evidence)
  claim clades.sum(clade => missing(clade, history))
    == branches.sum(branch => missing_inside(branch, evidence, history))

  spec dated = with_fossils(branches, evidence)
  prove every at, clade in clades {
    missing(clade, history) == missing_inside(dated[at], evidence, history)
  } by {
    same_gap(clade, dated[at], evidence, history)
  }

  sums_match(clades, dated, it => missing(it, history), it => missing_inside(it, evidence, history))
  prove every branch in branches {
    if fossils(branch, evidence).is_empty() { missing_inside(branch, evidence, history) == 0 }
  }
}

proof fn same_gap(clade: Clade, branch: Branch, evidence: Evidence, history: History) {
  require mirrors(clade, branch, evidence)
  claim missing(clade, history) == missing_inside(branch, evidence, history)

  spec dated = with_fossils(branch.members, evidence)
  spec split = split_by(clade, history)
  prove every at, member in clade.members {
    appeared(member, history) == oldest_age(fossils(dated[at], evidence), history)
      and missing(member, history) == missing_inside(dated[at], evidence, history)
  } by {
    same_appearance(member, dated[at], evidence, history)
    same_gap(member, dated[at], evidence, history)
  }

  same_appearance(clade, branch, evidence, history)
  sums_match(
    clade.members,
    dated,
    it => split - appeared(it, history) + missing(it, history),
    it => split
      - oldest_age(fossils(it, evidence), history)
      + missing_inside(it, evidence, history),
  )
}

proof fn same_appearance(clade: Clade, branch: Branch, evidence: Evidence, history: History) {
  require mirrors(clade, branch, evidence)
  claim split_by(clade, history) == oldest_age(all_fossils(branch.members, evidence), history)
  claim appeared(clade, history) == oldest_age(fossils(branch, evidence), history)

  spec dated = with_fossils(branch.members, evidence)
  prove every at, member in clade.members {
    appeared(member, history) == oldest_age(fossils(dated[at], evidence), history)
  } by {
    same_appearance(member, dated[at], evidence, history)
  }

  same_fossils(branch.members, evidence)
  same_split(clade, dated, evidence, history)
}

proof fn same_split(clade: Clade, dated: [Branch], evidence: Evidence, history: History) {
  require clade.members.size == dated.size
  require every at, member in clade.members {
    appeared(member, history) == oldest_age(fossils(dated[at], evidence), history)
  }

  claim split_by(clade, history) == oldest_age(all_fossils(dated, evidence), history)

  spec oldest = oldest_age(all_fossils(dated, evidence), history)
  prove every it in dated { oldest_age(fossils(it, evidence), history) <= oldest }
}

pub proof fn same_fossils(branches: [Branch], evidence: Evidence) {
  claim all_fossils(with_fossils(branches, evidence), evidence) == all_fossils(branches, evidence)

  if branches.size > 0 { same_fossils(branches[..branches.size - 1], evidence) }
}

proof fn sums_match(
  clades: [Clade],
  branches: [Branch],
  f: fn(Clade) -> Int,
  g: fn(Branch) -> Int,
) {
  require clades.size == branches.size, every at, clade in clades { f(clade) == g(branches[at]) }
  claim clades.sum(f) == branches.sum(g)

  if clades.size > 0 { sums_match(clades[1..], branches[1..], f, g) }
}

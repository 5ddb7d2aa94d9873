// Dates a tree from its finds.
import ./ages { Span, first_of }
import ./branches { Branch }
import ./finds { Evidence, Find, Taxon }

// A branch that has fossils, with its date. Members that have none are left out, since they say
// nothing about when anything split.
pub type Clade {
  pub readonly taxon: Taxon,
  // The finds that are identified as this taxon, and no more closely.
  pub readonly finds: List<Find>,
  pub readonly members: List<Clade>,
  // When it first appears in the fossil record.
  pub readonly first: Span,
}
  // No group is dated younger than its oldest member, or than its own finds.
  claim every member in @members { @first.is_as_old_as(member.first) }
  claim every find in @finds { @first.is_as_old_as(find.age) }
  // Nor is it dated older than they are.
  claim (any member in @members { member.first.oldest == @first.oldest })
    or (any find in @finds { find.age.oldest == @first.oldest })
  claim (any member in @members { member.first.youngest == @first.youngest })
    or (any find in @finds { find.age.youngest == @first.youngest })
  // A species is dated only by finds of that very species.
  claim every find in @finds { find.taxon == @taxon and not find.is_set_aside }
  claim if @taxon.rank == :species { @members.is_empty() }

// Every find that counts, and is identified as this branch or as anything inside it.
pub spec fn fossils(branch: Branch, evidence: Evidence) -> [Find] {
  evidence.of(branch.taxon) + branch.members.flat_map(member => fossils(member, evidence))
}

// Each end of the date is the oldest that any of the finds has, and no finds give no date.
pub spec fn is_date_of(first: Span?, finds: [Find]) -> Bool {
  span = first else return finds.is_empty()
  (every find in finds { span.is_as_old_as(find.age) })
    and (any find in finds { find.age.oldest == span.oldest })
    and (any find in finds { find.age.youngest == span.youngest })
}

pub fn date_of(finds: [Find]) -> Span? {
  claim is_date_of(result, finds)

  first_of(finds.map(find => find.age))
}

// The branches that have fossils, in order.
pub spec fn with_fossils(branches: [Branch], evidence: Evidence) -> [Branch] {
  branches.filter(branch => not fossils(branch, evidence).is_empty())
}

// The clade is the branch with its date, and without the members that have no fossils.
pub spec fn mirrors(clade: Clade, branch: Branch, evidence: Evidence) -> Bool {
  dated = with_fossils(branch.members, evidence)
  clade.taxon == branch.taxon
    and clade.finds == evidence.of(branch.taxon)
    and is_date_of(clade.first, fossils(branch, evidence))
    and clade.members.size == dated.size
    and (every at, member in clade.members { mirrors(member, dated[at], evidence) })
}

pub spec fn mirrors_all(clades: [Clade], branches: [Branch], evidence: Evidence) -> Bool {
  dated = with_fossils(branches, evidence)
  clades.size == dated.size and (every at, clade in clades { mirrors(clade, dated[at], evidence) })
}

// Dates those of the branches that have fossils.
pub fn date_all(branches: [Branch], evidence: Evidence) -> List<Clade> {
  claim mirrors_all(result, branches, evidence)

  var clades = List<Clade>()
  for branch in branches { clades.push(date(branch, evidence) else continue) }

  clades
}

// Returns none for a branch that has no fossils.
pub fn date(branch: Branch, evidence: Evidence) -> Clade? {
  claim is_date_of(result?.first, fossils(branch, evidence))
  claim if result is some(clade) { mirrors(clade, branch, evidence) }

  finds = evidence.of(branch.taxon)
  var members = List<Clade>(), first = date_of(finds)
  for at, member in branch.members {
    invariant is_date_of(first, finds + branch.members[..at].flat_map(it => fossils(it, evidence)))
    invariant every done in members { first is some(span) and span.is_as_old_as(done.first) }
    invariant mirrors_all(members, branch.members[..at], evidence)

    clade = date(member, evidence) else continue
    first = clade.first.or_earlier(first)
    members.push(clade)
  }

  Clade { taxon: branch.taxon, finds, members, first: try first }
}

// The members must have split by the time that the first of them appears. The group's own finds
// have no say in this, since they may be from before the split.
pub fn Clade.split(self) -> Span? { first_of(@members.map(member => member.first)) }

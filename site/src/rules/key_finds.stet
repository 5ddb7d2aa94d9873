// The single finds on which the oldest dates depend.
import ./ages { Age, Span }
import ./branches { Branch }
import ./clades { Clade, date_of, fossils, is_date_of, mirrors, mirrors_all, with_fossils }
import ./finds { Evidence, Find, Taxon }
import ./outlines { all_fossils, same_fossils }

part proofs/key_finds

// A taxon's date rests on one find. Without that, it would have a younger date, or none at all.
pub data Reliance { taxon: Taxon, date: Span, without: Span? }

// A find, with the dates that rest on it, from its own taxon outward.
pub data KeyFind { find: Find, reliances: List<Reliance> }

// The list has just the finds that some date rests on, and each has just those dates.
pub spec fn are_key_finds_of(keys: [KeyFind], tops: [Branch], evidence: Evidence) -> Bool {
  lists(keys, find => tops.flat_map(top => resting_on(find, top, evidence)))
}

pub spec fn lists(keys: [KeyFind], dates: fn(Find) -> [Reliance]) -> Bool {
  (every key in keys {
    key.reliances == dates(key.find) and not key.reliances.is_empty()
  })
    and (every find: Find {
      dates(find).is_empty() or (any key in keys { key.find == find })
    })
    and (every i, key in keys {
      every earlier in keys[..i] { earlier.find != key.find }
    })
}

// The dates in a branch that would change if the find were taken away, from the inside outward.
pub spec fn resting_on(find: Find, branch: Branch, evidence: Evidence) -> [Reliance] {
  branch.members.flat_map(member => resting_on(find, member, evidence))
    + change_without(find, branch.taxon, fossils(branch, evidence))
}

pub spec fn change_without(find: Find, taxon: Taxon, finds: [Find]) -> [Reliance] {
  at = finds.find_where(it => it == find) else return []
  date = plain_date(finds) else return []
  without = plain_date(finds.without(at))
  if without == date { [] } else { [Reliance { taxon, date, without }] }
}

pub spec fn plain_date(finds: [Find]) -> Span? {
  claim is_date_of(result, finds)

  if finds.size == 0 { return none }
  finds[finds.size - 1].age.or_earlier(plain_date(finds[..finds.size - 1]))
}

// Those that hold up the most dates come first, and then the oldest.
pub spec fn is_in_order(keys: [KeyFind]) -> Bool {
  every i in 1..keys.size {
    (before, after) = (keys[i - 1], keys[i])
    before.reliances.size > after.reliances.size
      or (before.reliances.size == after.reliances.size
        and before.find.age.oldest >= after.find.age.oldest)
  }
}

pub fn key_finds(clades: [Clade]) -> List<KeyFind> {
  claim lists(result, find => clades.flat_map(clade => resting_in(find, clade)))
  claim is_in_order(result)

  var by_find = Map<Find, List<Reliance>>()
  for at, clade in clades {
    invariant every _, reliances in by_find { not reliances.is_empty() }
    invariant every find: Find {
      filed(by_find, find) == clades[..at].flat_map(it => resting_in(find, it))
    }

    _ = gather(clade, edit by_find)
  }

  by_find
    .map((find, reliances) => KeyFind { find, reliances })
    .sorted_by(it => (-it.reliances.size, -it.find.age.oldest))
}

// Adds what each date in the clade rests on, and returns all of the clade's finds.
fn gather(clade: Clade, edit by_find: Map<Find, List<Reliance>>) -> List<Find> {
  proved require every _, reliances in by_find { not reliances.is_empty() }
  claim every _, reliances in by_find { not reliances.is_empty() }
  claim result == finds_in(clade)
  claim every find: Find {
    filed(by_find, find) == filed(old by_find, find) + resting_in(find, clade)
  }

  var finds = copy clade.finds
  for at, member in clade.members {
    invariant finds == clade.finds + clade.members[..at].flat_map(it => finds_in(it))
    invariant every find: Find {
      filed(by_find, find)
        == filed(old by_find, find) + clade.members[..at].flat_map(it => resting_in(find, it))
    }

    finds.append(gather(member, edit by_find))
  }

  proof dated_by_its_finds(clade)
  add_date(clade.taxon, clade.first, finds, edit by_find)
  finds
}

// Lists the taxon's date under each find that it rests on.
fn add_date(taxon: Taxon, date: Span, finds: [Find], edit by_find: Map<Find, List<Reliance>>) {
  proved require is_date_of(date, finds), every _, reliances in by_find { not reliances.is_empty() }
  claim every _, reliances in by_find { not reliances.is_empty() }
  claim every find: Find {
    filed(by_find, find) == filed(old by_find, find) + change_without(find, taxon, finds)
  }

  positions = indispensable(finds)
  for done, at in positions {
    invariant every _, reliances in by_find { not reliances.is_empty() }
    invariant every find: Find {
      filed(by_find, find)
        == filed(old by_find, find)
          + (if any i in positions[..done] { finds[i] == find } {
            change_without(find, taxon, finds)
          } else {
            []
          })
    }

    reliance = Reliance { taxon, date, without: date_without(finds, at) }
    proof changes_if_alone(finds, at, reliance)
    by_find.get_or_insert(finds[at], []).push(reliance)
  }

  prove every find: Find {
    change_without(find, taxon, finds).is_empty() or (any i in positions { finds[i] == find })
  } by {
    alone_if_it_changes(find, taxon, finds)
  }
}

// The same again for dated clades, which is what the code walks.
pub spec fn resting_in(find: Find, clade: Clade) -> [Reliance] {
  clade.members.flat_map(member => resting_in(find, member))
    + change_without(find, clade.taxon, finds_in(clade))
}

pub spec fn finds_in(clade: Clade) -> [Find] {
  clade.finds + clade.members.flat_map(member => finds_in(member))
}

spec fn filed(by_find: Map<Find, List<Reliance>>, find: Find) -> [Reliance] {
  if by_find.has(find) { by_find[find] } else { [] }
}

// No other find reaches one of the two ends of this one's range.
spec fn stands_alone(finds: [Find], at: Int) -> Bool {
  0 <= at < finds.size
    and ((every i, other in finds { i == at or other.age.oldest < finds[at].age.oldest })
      or (every i, other in finds { i == at or other.age.youngest < finds[at].age.youngest }))
}

// Returns the positions of the finds without which these would give another date.
fn indispensable(finds: [Find]) -> List<Size> {
  claim every at: Size { result.has(at) == stands_alone(finds, at) }
  claim result.size <= 2 and (if result.size == 2 { result[0] != result[1] })

  var positions = List<Size>()
  if sole_greatest(finds.map(find => find.age.oldest)) is some(at) { positions.push(at) }
  if sole_greatest(finds.map(find => find.age.youngest)) is some(at) and not positions.has(at) {
    positions.push(at)
  }

  positions
}

// Returns none if there's a tie.
fn sole_greatest(ages: [Age]) -> Size? {
  claim every at in 0..ages.size {
    (result == at) == (every i, age in ages { i == at or age < ages[at] })
  }

  claim if result is some(at) { at < ages.size }

  at = try ages.find(try ages.max())
  if ages[at + 1..].has(ages[at]) { none } else { at }
}

fn date_without(finds: [Find], at: Size) -> Span? {
  require at < finds.size
  claim is_date_of(result, finds.without(at))

  date_of(finds[..at] + finds[at + 1..])
}

// So a find is picked out just when losing it would change the date.
pub proof fn picked_if_it_matters(finds: [Find], at: Size, date: Span, without: Span?) {
  require at < finds.size, is_date_of(date, finds), is_date_of(without, finds.without(at))
  claim stands_alone(finds, at) == (without != date)
}

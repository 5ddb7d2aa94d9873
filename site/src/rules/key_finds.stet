// The single finds on which the oldest dates depend.
import ./ages { Age, Span }
import ./clades { Clade, date_of, is_date_of }
import ./finds { Find, Taxon }

// A taxon's date rests on one find. Without that, it would have a younger date, or none at all.
pub data Reliance { taxon: Taxon, date: Span, without: Span? }

// A find, with the dates that rest on it, from its own taxon outward.
pub data KeyFind { find: Find, reliances: List<Reliance> }

// Those that hold up the most dates come first, and then the oldest.
pub fn key_finds(clades: [Clade]) -> List<KeyFind> {
  var by_label = Map<Text, KeyFind>()
  for clade in clades { _ = gather(clade, edit by_label) }
  by_label.values().sorted_by(it => (-it.reliances.size, -it.find.age.oldest))
}

// Adds what each date in the clade rests on, and returns all of the clade's finds.
fn gather(clade: Clade, edit by_label: Map<Text, KeyFind>) -> List<Find> {
  var finds = copy clade.finds
  for member in clade.members { finds.append(gather(member, edit by_label)) }
  for at in indispensable(finds) {
    reliance = Reliance { taxon: clade.taxon, date: clade.first, without: date_without(finds, at) }
    edit key_find =
      by_label.get_or_insert(finds[at].label, KeyFind { find: finds[at], reliances: [] })
    key_find.reliances.push(reliance)
  }

  finds
}

// No other find reaches one of the two ends of this one's range.
spec fn stands_alone(finds: [Find], at: Int) -> Bool {
  0 <= at < finds.size
    and ((every i, other in finds { i == at or other.age.oldest < finds[at].age.oldest })
      or (every i, other in finds { i == at or other.age.youngest < finds[at].age.youngest }))
}

// Returns the positions of the finds without which these would give another date.
fn indispensable(finds: [Find]) -> List<Size> {
  claim every at: Size { result.has(at) == stands_alone(finds, at) }

  var positions = List<Size>()
  if sole_greatest(finds.map(find => find.age.oldest)) is some(at) { positions.push(at) }
  if sole_greatest(finds.map(find => find.age.youngest)) is some(at) and not positions.has(at) {
    positions.push(at)
  }

  positions
}

// Returns none if there's a tie.
fn sole_greatest(ages: [Age]) -> Size? {
  claim every at in 0..ages.size {
    (result == at) == (every i, age in ages { i == at or age < ages[at] })
  }

  claim if result is some(at) { at < ages.size }

  at = try ages.find(try ages.max())
  if ages[at + 1..].has(ages[at]) { none } else { at }
}

fn date_without(finds: [Find], at: Size) -> Span? {
  require at < finds.size
  claim is_date_of(result, finds.without(at))

  date_of(finds[..at] + finds[at + 1..])
}

// So a find is picked out just when losing it would change the date.
pub proof fn picked_if_it_matters(finds: [Find], at: Size, date: Span, without: Span?) {
  require at < finds.size, is_date_of(date, finds), is_date_of(without, finds.without(at))
  claim stands_alone(finds, at) == (without != date)
}

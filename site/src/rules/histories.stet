// What really happened, had we known every find's exact age. Nothing here runs. It's the plain
// definition of a gap, against which the ranges that the page shows are proved.
import ./clades { Clade, date_of }
import ./finds { Find }

// One way that things might have been: an exact age for each find.
pub type History = Map<Find, Int>

// An age outside the find's range is pulled into it, so every History is a possible one.
pub spec fn true_age(find: Find, history: History) -> Int {
  claim find.age.has(result)

  max(find.age.youngest, min(find.age.oldest, history.get(find) else 0))
}

// The age of the oldest find that's identified no more closely than this clade.
pub spec fn own_age(clade: Clade, history: History) -> Int {
  clade.finds.map(find => true_age(find, history)).max() else 0
}

// The age of the oldest find anywhere in the clade.
pub spec fn appeared(clade: Clade, history: History) -> Int {
  max(own_age(clade, history), clade.members.map(member => appeared(member, history)).max() else 0)
}

// Sister branches have split by the time that any of them appears.
pub spec fn split_by(clade: Clade, history: History) -> Int {
  clade.members.map(member => appeared(member, history)).max() else 0
}

// All the missing history in a clade. Each branch counts once, from its split from its sisters to
// its own first appearance. A gap that a whole group shares belongs to the group's branch alone.
pub spec fn missing(clade: Clade, history: History) -> Int {
  split = split_by(clade, history)
  clade.members.sum(member => split - appeared(member, history) + missing(member, history))
}

// A clade's date is a range that holds its true first appearance.
pub proof fn appears_within_its_date(clade: Clade, history: History) {
  claim clade.first.has(appeared(clade, history))

  prove every member in clade.members { member.first.has(appeared(member, history)) } by {
    appears_within_its_date(member, history)
  }
}

// These members' part of what's missing, if they split at this age.
pub spec fn missing_from(members: [Clade], split: Int, history: History) -> Int {
  members.sum(member => split - appeared(member, history) + missing(member, history))
}

// The clade, the split of its members and its own finds each fall within their dates.
pub spec fn is_within_its_dates(clade: Clade, history: History) -> Bool {
  split = split_by(clade, history)
  own = own_age(clade, history)
  clade.first.has(appeared(clade, history))
    and (if clade.split() is some(span) { span.has(split) } else { split == 0 })
    and (if date_of(clade.finds) is some(span) { span.has(own) } else { own == 0 })
    and (every member in clade.members { 0 <= appeared(member, history) <= split })
    and (clade.members.is_empty()
      or (any member in clade.members { appeared(member, history) == split }))
}

pub proof fn splits_within_its_date(clade: Clade, history: History) {
  claim is_within_its_dates(clade, history)

  appears_within_its_date(clade, history)
  prove every member in clade.members { member.first.has(appeared(member, history)) }
}

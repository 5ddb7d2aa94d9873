// The ghost lineage of one branch: the stretch from its oldest sister's first appearance to its
// own.
import ./ages { Age, Length, Span }
import ./clades { Clade }
import ./histories { History, appeared, appears_within_its_date, split_by }

// When a branch's oldest sister first appears, and when the branch itself does.
pub data Ghost { sister: Span, own: Span }

pub fn Ghost.length(self) -> Length {
  Length {
    least: max(0, @sister.youngest - @own.oldest),
    most: max(0, @sister.oldest - @own.youngest),
  }
}

// The stretch that's missing whatever the true ages are.
pub fn Ghost.certain(self) -> Span? { stretch(@sister.youngest, @own.oldest) }

// The stretch that may be missing. It takes in the certain one.
pub fn Ghost.possible(self) -> Span? { stretch(@sister.oldest, @own.youngest) }

fn stretch(oldest: Age, youngest: Age) -> Span? {
  if oldest > youngest { Span { oldest, youngest } } else { none }
}

// Returns the ghost lineage of the group's member at this position, or none if it has no sister
// with fossils. It's compared with the others alone, so its own uncertainty never makes a gap.
pub fn ghost_of(group: Clade, at: Size) -> Ghost? {
  require at < group.members.size
  claim (result is none) == (group.members.size == 1)
  claim if result is some(ghost) { is_ghost_of(ghost, group, at) }

  var sister: Span? = none
  for other, member in group.members {
    invariant is_first_sister(sister, group.members, at, other)

    if other != at { sister = member.first.or_earlier(sister) }
  }

  Ghost { sister: try sister, own: group.members[at].first }
}

pub spec fn is_ghost_of(ghost: Ghost, group: Clade, at: Int) -> Bool {
  require 0 <= at < group.members.size

  ghost.own == group.members[at].first
    and is_first_sister(ghost.sister, group.members, at, group.members.size)
}

// It's the first appearance among the members before `end`, leaving out the one at `at`.
pub spec fn is_first_sister(first: Span?, members: [Clade], at: Int, end: Int) -> Bool {
  require end <= members.size

  span = first else return every i in 0..end { i == at }
  (every i in 0..end { i == at or span.is_as_old_as(members[i].first) })
    and (any i in 0..end { i != at and members[i].first.oldest == span.oldest })
    and (any i in 0..end { i != at and members[i].first.youngest == span.youngest })
}

// Whatever the true ages are, the true gap has a length in the range that's given. It takes in all
// of the certain stretch, and lies inside the possible one.
pub proof fn holds_the_true_gap(group: Clade, at: Size, ghost: Ghost, history: History) {
  require at < group.members.size, is_ghost_of(ghost, group, at)

  spec from = split_by(group, history)
  spec to = appeared(group.members[at], history)
  claim ghost.length().has(from - to)
  claim if ghost.certain() is some(span) { from >= span.oldest and span.youngest >= to }
  claim if from > to {
    ghost.possible() is some(span) and span.has(from) and span.has(to)
  }

  prove every member in group.members { member.first.has(appeared(member, history)) } by {
    appears_within_its_date(member, history)
  }
}

// A member's certain gap starts after its group has appeared, and ends before the member does. So
// no stretch is drawn as certain both for a group and for something inside it, or over a fossil.
pub proof fn certain_gaps_never_overlap(group: Clade, at: Size, ghost: Ghost) {
  require at < group.members.size, is_ghost_of(ghost, group, at)
  claim if ghost.certain() is some(span) {
    group.first.youngest >= span.oldest and span.youngest >= group.members[at].first.oldest
  }
}

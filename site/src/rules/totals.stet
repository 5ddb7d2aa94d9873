// The least and the most missing history that a tree can have.
//
// Adding up each branch's range would be wrong. Two sisters whose ages overlap may each have a gap,
// but only one of them can be the later. And a find can't be old to shorten its own gap, and young
// to shorten its sister's. So each end of the total is for one consistent choice of true ages.
import ./ages { Age, Length, Span }
import ./clades { Clade, date_of }
import ./histories {
  History, appeared, is_within_its_dates, missing, missing_from, split_by, splits_within_its_date,
}

// The missing history inside a clade. Its own ghost lineage belongs to the group that it's in.
pub fn total(clade: Clade) -> Length {
  claim every history: History { result.has(missing(clade, history)) }

  most = worst_cases(clade).map(case => case.years).max() else panic("a clade has a fossil")
  Length { least: best_case(clade).years, most }
}

// The least that can be missing inside a clade. It can first appear as early as `reach` at no more
// cost, and each year before that opens at least a year's gap.
data BestCase { years: Int, reach: Age }

spec fn BestCase.bounds(self, clade: Clade, history: History) -> Bool {
  missing(clade, history) >= @years + max(0, appeared(clade, history) - @reach)
}

// The members split as late as their finds allow, and each reaches back as far as it can to meet
// that split.
fn best_case(clade: Clade) -> BestCase {
  claim every history: History { result.bounds(clade, history) }

  prove every history: History { is_within_its_dates(clade, history) } by {
    splits_within_its_date(clade, history)
  }

  own_reach = date_of(clade.finds)?.oldest else 0
  split = clade.split() else return BestCase { years: 0, reach: own_reach }
  var years = 0, shared_reach = split.oldest
  for at, member in clade.members {
    invariant every history: History {
      missing_from(clade.members[..at], split_by(clade, history), history)
        >= years + max(0, split_by(clade, history) - max(split.youngest, shared_reach))
    }

    case = best_case(member)
    years += case.years + max(0, split.youngest - case.reach)
    shared_reach = min(shared_reach, case.reach)
  }

  BestCase { years, reach: max(own_reach, max(split.youngest, shared_reach)) }
}

// The most that can be missing inside a clade if one particular tip is its oldest, and when the
// clade may then first appear. An older tip isn't always worse, since a deeper one has more sisters
// to leave waiting. So every tip's case is kept until the root is reached.
data WorstCase { years: Int, first: Span }

// What a clade adds to its group's total, apart from the date of their split, when it isn't the
// oldest there.
fn WorstCase.lag(self) -> Int { @years - @first.youngest }

spec fn WorstCase.bounds(self, clade: Clade, history: History) -> Bool {
  appeared(clade, history) <= @first.oldest
    and missing(clade, history) <= @years
    and missing(clade, history) - appeared(clade, history) <= @years - @first.youngest
}

// Lists a case for each of the clade's tips.
fn worst_cases(clade: Clade) -> List<WorstCase> {
  claim every history: History {
    any case in result { case.bounds(clade, history) }
  }

  if clade.members.is_empty() { return [WorstCase { years: 0, first: clade.first }] }
  var inner = List<List<WorstCase>>(), lags = List<Int>()
  for at, member in clade.members {
    invariant inner.size == at and lags.size == at
    invariant every history: History {
      every i in 0..at {
        any case in inner[i] { case.bounds(clade.members[i], history) }
      }
    }

    invariant every history: History { are_lags(lags, clade.members[..at], history) }

    cases = worst_cases(member)
    lags.push(greatest_lag(cases))
    inner.push(cases)
  }

  var cases = List<WorstCase>()
  for at in 0..inner.size {
    invariant every history: History {
      if any i in 0..at { is_oldest(clade, i, history) } {
        any case in cases { case.bounds(clade, history) }
      }
    }

    cases.append(led_by(clade, at, inner[at], lags))
  }

  cases
}

fn greatest_lag(cases: [WorstCase]) -> Int {
  claim every case in cases { case.lag() <= result }

  cases.map(case => case.lag()).max() else panic("a clade has a tip")
}

spec fn is_oldest(clade: Clade, at: Int, history: History) -> Bool {
  0 <= at < clade.members.size and appeared(clade.members[at], history) == split_by(clade, history)
}

spec fn are_lags(lags: [Int], members: [Clade], history: History) -> Bool {
  lags.size == members.size
    and (every i, it in members { missing(it, history) - appeared(it, history) <= lags[i] })
}

// Turns one member's cases into its group's.
fn led_by(group: Clade, at: Size, cases: [WorstCase], lags: [Int]) -> List<WorstCase> {
  require at < group.members.size, lags.size == group.members.size
  claim every history: History {
    if is_oldest(group, at, history) and are_lags(lags, group.members, history) {
      every i, case in cases {
        if case.bounds(group.members[at], history) { result[i].bounds(group, history) }
      }
    }
  } by {
    splits_within_its_date(group, history)
    sisters_lag_at_most(lags, group.members, at, split_by(group, history), history)
  }

  claim result.size == cases.size

  own = date_of(group.finds)
  sisters_lag = lags.sum() - lags[at]
  cases.map(case => case.beside(group.members.size - 1, sisters_lag, own))
}

// The member is made as old as it can be, and its sisters lag as far behind it as they can.
fn WorstCase.beside(self, sisters: Size, sisters_lag: Int, own: Span?) -> WorstCase {
  split = @first.oldest
  first = if sisters == 0 { @first } else { Span { oldest: split, youngest: split } }
  WorstCase { years: @years + sisters * split + sisters_lag, first: first.or_earlier(own) }
}

// The oldest member has no gap of its own, and each sister adds at most the split and its lag.
proof fn sisters_lag_at_most(lags: [Int], members: [Clade], at: Int, split: Int, history: History) {
  require 0 <= at < members.size,
    are_lags(lags, members, history),
    appeared(members[at], history) == split
  claim missing_from(members, split, history)
    <= missing(members[at], history) + (members.size - 1) * split + lags.sum() - lags[at]
}

// Geological ages, and the ranges that stand for uncertain ones. Everything is counted in whole
// years, so no sum is rounded until it's shown.
import json { Json }

pub const million = 1_000_000
pub const age_of_the_earth = 4_600_000_000

// Years before the present, so a larger age is an older one.
pub type Age = Int where 0 <= it <= age_of_the_earth

// When something may have happened.
pub data Span { oldest: Age, youngest: Age } where youngest <= oldest
pub Span is Json

pub fn Span.is_exact(self) -> Bool { @oldest == @youngest }

// How many years something may have lasted.
pub data Length { least: Int = 0, most: Int = 0 }

pub spec fn Span.has(self, age: Int) -> Bool { @youngest <= age <= @oldest }

pub spec fn Length.has(self, years: Int) -> Bool { @least <= years <= @most }

// Neither end of this range is younger than the same end of the other.
pub spec fn Span.is_as_old_as(self, other: Span) -> Bool {
  @oldest >= other.oldest and @youngest >= other.youngest
}

// Each end of a first appearance is the oldest that any of the spans has. The two ends may come
// from different spans, when one is old but vague and another is a little younger but precise.
pub spec fn is_first_of(first: Span, spans: [Span]) -> Bool {
  (every span in spans { first.is_as_old_as(span) })
    and (any span in spans { span.oldest == first.oldest })
    and (any span in spans { span.youngest == first.youngest })
}

// When the earlier of two events happened, if the other happened at all.
pub fn Span.or_earlier(self, other: Span?) -> Span {
  span = other else return self
  Span { oldest: max(@oldest, span.oldest), youngest: max(@youngest, span.youngest) }
}

// When the earliest of some events happened.
pub fn first_of(spans: [Span]) -> Span? {
  claim (result is none) == spans.is_empty()
  claim if result is some(first) { is_first_of(first, spans) }

  var first: Span? = none
  for span in spans { first = span.or_earlier(first) }

  first
}

type Millions = Decimal(6)

// Reads a number of millions of years, such as "372.2" or "0.0117".
pub fn read_age(text: Str) -> Age? { Age.of((try Millions.read(text)).units) }

// Writes years as millions, with only the decimal places that they need.
pub fn in_millions(years: Int) -> Text {
  var text = Millions.units(years).text()
  while text.ends_with("0") { text.truncate(text.size - 1) }
  text.strip_suffix(".") else text
}

// A range is written with its oldest end first, as geologists do.
pub fn Span.text(self) -> Text { range_text(@oldest, @youngest) }

// A gap or a total is always shown shortened, since no fossil is dated as well as its digits imply.
pub fn Length.text(self) -> Text {
  short = @shortened()
  range_text(short.least, short.most)
}

// Each end is rounded away from the other, so the range still holds the true length.
fn Length.shortened(self) -> Length {
  // Each end goes outward as far as the first short figure, and no further.
  claim if @least >= 0 { is_short(result.least) }, if @most >= 0 { is_short(result.most) }
  claim every years: Int {
    if is_short(years) {
      (years <= @least) == (years <= result.least) and (years >= @most) == (years >= result.most)
    }
  }

  // No possible length is ruled out, a range never looks exact, and no gap looks like none.
  claim every years: Int {
    if @has(years) { result.has(years) }
  }

  claim if @least < @most { result.least < result.most }
  claim (result.least > 0) == (@least > 0) and (result.most > 0) == (@most > 0)

  (down, up) = (last_place(@least), last_place(@most))
  Length { least: @least.floor_div(down) * down, most: @most.ceil_div(up) * up }
}

// In millions, it has at most one decimal place, or at most two significant figures if it's
// below 1.
spec fn is_short(years: Int) -> Bool {
  if years >= million { return years % (million / 10) == 0 }
  any unit in [1, 10, 100, 1_000, 10_000] { years % unit == 0 and 0 <= years / unit <= 99 }
}

// How many years the last digit that's shown stands for.
table last_place(years: Int) -> Int {
  ..100       => 1
  ..1_000     => 10
  ..10_000    => 100
  ..100_000   => 1_000
  ..1_000_000 => 10_000
  else        => 100_000
}

fn range_text(from: Int, to: Int) -> Text {
  if from == to { in_millions(from) } else { "{in_millions(from)}–{in_millions(to)}" }
}

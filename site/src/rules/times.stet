// Reads a cell that gives an age, as a number or as a name from the time scale.
import ./ages { Age, Span, read_age }
import ./spacing { tidy_spaces }
import ./timescale { span_named }

// Reads a number, or a name such as "Frasnian".
pub fn time_in(cell: Str) -> Span? {
  age = age_in(cell) else return span_named(tidy_spaces(cell))
  Span { oldest: age, youngest: age }
}

// Reads "372.2" or "372,2 Ma". It refuses "1,200", which could mean two things.
pub fn age_in(cell: Str) -> Age? {
  text = tidy_spaces(cell).lower_ascii()
  number = (text.strip_suffix("ma") else text).trim()
  if number.cut(',').1?.size == 3 { return none }
  read_age(number.replace(",", "."))
}

pub fn names_a_time(cell: Str) -> Bool { span_named(tidy_spaces(cell)) is not none }

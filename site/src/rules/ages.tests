expect read_age("372.2") == 372_200_000
expect read_age("0.0117") == 11_700
expect read_age("4600") == age_of_the_earth

test "what isn't an age on Earth is refused" {
  expect read_age(each("", "old", "-1", "4600.000001", "0.0000001", "1e99", "9".repeat(40))) is none
}

test "an age reads back as it was written" (age: Age) { expect read_age(in_millions(age)) == age }

expect in_millions(0) == "0" and in_millions(100 * million) == "100"
expect Span { oldest: 372_200_000, youngest: 359_000_000 }.text() == "372.2–359"
expect Length { least: 0, most: 500_000 }.text() == "0–0.5"
expect Length {}.text() == "0"

test "the two ends of a first appearance can come from different finds" {
  vague = Span { oldest: 100, youngest: 60 }
  precise = Span { oldest: 90, youngest: 85 }
  expect first_of([vague, precise]) == Span { oldest: 100, youngest: 85 }
  expect first_of([]) is none
}

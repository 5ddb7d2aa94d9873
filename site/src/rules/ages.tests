expect read_age("372.2") == 372_200_000
expect read_age("0.0117") == 11_700
expect read_age("4600") == age_of_the_earth

test "what isn't an age on Earth is refused" {
  expect read_age(each("", "old", "-1", "4600.000001", "0.0000001", "1e99", "9".repeat(40))) is none
}

test "an age reads back as it was written" (age: Age) { expect read_age(in_millions(age)) == age }

expect in_millions(0) == "0" and in_millions(100 * million) == "100"
expect Span { oldest: 372_200_000, youngest: 359_000_000 }.text() == "372.2–359"
expect Length { least: 0, most: 500_000 }.text() == "0–0.5"
expect Length {}.text() == "0"
expect Span { oldest: 100_270_001, youngest: 11_700 }.text() == "100.270001–0.0117"

fn shown(least: Str, most: Str) -> Text? {
  Length { least: (try Millions.read(least)).units, most: (try Millions.read(most)).units }.text()
}

test "a length has one decimal place, or two significant figures below 1" {
  expect shown("16.13", "25.27") == "16.1–25.3"
  expect shown("6.02", "15.98") == "6–16"
  expect shown("0.0313", "0.0338") == "0.031–0.034"
  expect shown("0.432", "1.27") == "0.43–1.3"
  expect shown("2299999.91", "2299999.99") == "2299999.9–2300000"
}

test "a length is rounded outward, so it rules out nothing that the ages allow" {
  expect shown("58.8909", "115.4696") == "58.8–115.5"
  expect shown("2.51", "2.54") == "2.5–2.6"
  expect shown("2.53", "2.53") == "2.5–2.6" and shown("2.5", "2.5") == "2.5"
  expect shown("0.999999", "1.000001") == "0.99–1.1"
  expect shown("0.0999", "0.9901") == "0.099–1"
}

test "the shortest gap doesn't read as none" {
  expect shown("0", "0.000001") == "0–0.000001"
  expect shown("0.000099", "0.000101") == "0.000099–0.00011"
}

// Shortens a number as a person would, by striking out its last digits.
fn struck_out(years: Int) -> Text {
  digits = "{years}"
  kept = if years >= million { digits.size - 5 } else { min(2, digits.size) }
  digits.first_bytes(kept).pad_end(digits.size, fill: '0')
}

test "each end is the nearest outside the range that has no digits to strike out" (seed: u32) {
  years = Int(seed) / 10.pow(each(0..8))
  (least, most) = Length { least: years, most: years }.text().cut_text("–")
  from = read_age(least) else panic("it's a number")
  to = read_age(most else least) else panic("it's a number")
  expect "{from}" == struck_out(years) and "{to}" == struck_out(to)
  expect if from == years { to == years } else { to > years and struck_out(to - 1) == "{from}" }
}

test "the two ends of a first appearance can come from different finds" {
  vague = Span { oldest: 100, youngest: 60 }
  precise = Span { oldest: 90, youngest: 85 }
  expect first_of([vague, precise]) == Span { oldest: 100, youngest: 85 }
  expect first_of([]) is none
}

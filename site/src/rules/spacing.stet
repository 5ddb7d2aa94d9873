// Tidies whatever is typed or pasted: names, ages, labels, localities and headings.

// Leaves one space between words. Text that's copied from a paper often has no-break or thin ones.
pub fn tidy_spaces(typed: Str) -> Text {
  var plain = ""
  for letter in typed.chars {
    plain.push_char(if letter.is_space() or letter == '\u{feff}' { ' ' } else { letter })
  }

  plain.words().list().join(" ")
}

import unicode

test "whatever a name's key ignores at its end is a space inside it" {
  for code in 0..=0xffff {
    letter = Char.of(code) else continue
    if unicode.name_key("a{letter}") == "a" { expect tidy_spaces("a{letter}b") == "a b" }
  }
}

test doubted_name {
  "Aus (?) sp."    => "Aus"
  "Aus “?”"        => "Aus"
  "Aus (Bus)?"     => "Aus (Bus)"
  "Aus bus cf."    => "Aus bus"
  "cf."            => ""
  "Aus sp.?"       => none
  "Aus ?bus"       => none
  "Aus (sp.1) (?)" => none
  "Aus n. sp. (?)" => none
  "Aus ? sp. 1"    => none
}

test "a doubt is a hedge, and a mark of a new name is neither" {
  kinds = ["Aus cf. bus", "Aus sp.", "Aus bus sp. nov."].map(it => (has_doubt(it), has_hedge(it)))
  expect kinds == [(true, true), (false, true), (false, false)]
}

test "strict words keep a name whole, and loose ones show what a doubt is joined to" {
  text = "Aus [cf] bus?"
  expect strict_words(text).map(word => word.text) == ["aus", "[cf]", "?"]
  expect loose_words(text).map(word => word.text) == ["aus", "cf", "bus", "?"]
}

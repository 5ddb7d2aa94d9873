import ../test_helpers/descriptions { first_appearance, outcomes_of }
import ../test_helpers/sample_studies { after_pasting, study_of }
import ./pasting { read_pasted }

test "a name has one spelling and one rank throughout a list" {
  study = study_of("Aus bus, 9, 8\naus BUS, 7, 6\nAus bus indet., 20, 10")
  expect study.finds.map(it => it.taxon.name) == ["Aus bus", "Aus bus"]
}

test "a line with no label gets one that's free" {
  text = "Aus bus, 100, 90, Quarry\nFind 1, Aus sp., 80, 70"
  expect outcomes_of(text) == ["Find 2|Aus bus|100–90|Quarry", "Find 1|Aus indet.|80–70|"]
}

test "pasting a list again adds nothing" {
  text = "A, Aus bus, 9, 8\nCus dus, 5, 4\nCus dus, 5, 4"
  study = study_of(text)
  expect study.finds.size == 3
  expect outcomes_of(text, study: study) == ["unchanged", "unchanged", "unchanged"]
  expect outcomes_of("a, Aus bus, 9, 7\nCus dus, 5, 3", study: study)
    == ["corrected a", "Find 3|Cus dus|5–3|"]
}

test "a line with no label isn't taken for a find that the same list corrects" {
  var study = study_of("A1, Aus bus, 9, 8")
  (corrected, other) = ("A1, Aus bus, 7, 6", "Aus bus, 9, 8")
  study = after_pasting(each("{corrected}\n{other}", "{other}\n{corrected}"), study)
  expect study.finds.size == 2 and first_appearance(study, "Aus bus") == "9–8"
}

type Label = none_given | a | b | c

fn list_of(rows: [(Label, Bool)]) -> Text {
  rows
    .map(((label, is_old)) => {
      "{if label == :none_given { "" } else { label.name }}, Aus bus, {if is_old { 9 } else { 7 }}, 6"
    })
    .join("\n")
}

test "each line that's read has a find of its own in the study, and a second paste adds none" (
  earlier: List<(Label, Bool)>,
  rows: List<(Label, Bool)>,
) {
  var study = study_of(list_of(earlier))
  pasted = read_pasted(list_of(rows), study)
  study = after_pasting(list_of(rows), study)
  ages = pasted.lines.filter_map(line => match line.outcome {
    :added(it) | :replacing(it, _) | :unchanged(it) => it.age
    :refused(_) => none
  })

  for age in ages {
    expect study.finds.count(it => it.age == age) >= ages.count(it => it == age)
  }

  expect read_pasted(list_of(rows), study).finds_to_save() == []
}

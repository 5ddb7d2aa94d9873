import ../test_helpers/descriptions { outcomes_of }
import ../test_helpers/sample_studies { study_of }

test "each bad line is named, and the good ones are still read" {
  expect outcomes_of("A, Aus bus, 90, 100\n\nB, Aus bus, 9, 8\nb, Aus bus, 7, 6\nAus bus") == [
    "1: The oldest age, 90 Ma, is younger than the youngest, 100 Ma.",
    "B|Aus bus|9–8|",
    "4: An earlier line has the label “b” too.",
    "5: The oldest age is missing.",
  ]
}

test "stages that are the wrong way round don't give an exact age" {
  expect outcomes_of("A8, Aus bus, Famennian, Frasnian\nA9, Aus bus, Frasnian, Famennian") == [
    "1: “Famennian” to “Frasnian” leaves no range of ages. Put the older one first.",
    "A9|Aus bus|382.7–358.9|",
  ]
}

test "whatever is pasted, the study stays sound" (cells: List<u8>, stray: Text) {
  pieces = [
    "Aus bus",
    "aus",
    "Aus sp.",
    "Node 1",
    "9",
    "8",
    "A",
    "",
    ",",
    ",",
    ",",
    "\n",
    "\"",
    stray,
  ]
  expect study_of(cells.map(at => "{pieces[at % pieces.size]}").join("")).is_sound()
}

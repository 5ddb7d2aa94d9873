import ../test_helpers/descriptions { outcomes_of }
import ../test_helpers/sample_studies { study_of }
import ./paste_button { button_text }
import ./pasting { read_pasted }
import ./studies { empty_study }

test "a row can be separated by commas, tabs or semicolons, with or without a header" {
  text = each(
    `M 1, Aus bus, 100.5, 90, "Quarry, north"`,
    "M 1\tAus bus\t100.5\t90\tQuarry, north\r\n\t\t\t\r\n",
    "M 1, Aus bus, 100.5, 90, Quarry, north",
    "M 1;Aus bus;100,5;90;Quarry, north",
    "Site\tYoungest (Ma)\tOldest (Ma)\tSpecies\tSpecimen\nQuarry, north\t90\t100.5\tAus bus\tM 1",
    "occurrence_no,accepted_name,max_ma,min_ma,formation\nM 1,Aus bus,100.5,90,\"Quarry, north\"",
  )
  expect outcomes_of(text) == ["M 1|Aus bus|100.5–90|Quarry, north"]
}

test "a locality's own punctuation isn't taken for what parts the cells" {
  expect outcomes_of("Aus bus\t9\t8\tQuarry, Town, County, State, Country")
    == ["Find 1|Aus bus|9–8|Quarry, Town, County, State, Country"]
  text = "A, Aus bus, 9, 8\nB, Aus bus, 9, 8, Quarry; north\nC, Aus bus, 9, 8, Cliff, east; top"
  expect study_of(text).finds.size == 3
}

test "a list is read whichever of its rows have labels and localities" (rows: List<(Bool, u8)>) {
  separator = each(", ", ",", "\t", ";")
  localities = ["", "Cliff", "Cliff; top", "Cliff, east; top", "A, B, C, D, E, F", "a|b|c|d|e|f"]
  var lines = List<Text>()
  for at, (has_label, pick) in rows {
    cells: List<Text> = [
      if has_label { "L{at}" } else { "" },
      "Aus bus",
      "9",
      "8",
      localities[pick % localities.size],
    ]
    lines.push(cells.filter(it => not it.is_empty()).join(separator))
  }

  expect study_of(lines.join("\n")).finds.map(it => "{it.taxon.name} {it.age.text()}")
    == List.filled(rows.size, "Aus bus 9–8")
}

test "blank lines at the top of a list don't hide what parts its cells" {
  blank = each("\n", ";;;;\n", ";;;;\r")
  list = "{blank.repeat(25)}A;Aus one;9;8;Cliff, north, top, east, bed 3, layer 2"
  expect button_text(read_pasted(list, empty_study).lines) == "Add 1 find"
}

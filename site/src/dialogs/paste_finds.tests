import test_tabs { BrowserTab, css, open_tab, role }
import ../rules/studies { empty_study }
import ../test_helpers/browsing {
  add_group, add_tree, gap, name_of, open_sisters, open_small_study, open_study, outline,
  paste_correction, paste_list, total,
}

with test_tabs

fn preview(tab: BrowserTab) -> List<Text> { tab.texts(css(".preview tbody tr:has(td + td)")) }

test "pasted finds are checked, and then change the dates" {
  tab = open_small_study()
  tab.click("Paste finds")
  expect tab.is_disabled("Add 0 finds")
  tab.paste("Finds", "C2\tCus three\t78\t77\nX\tPair sp.\t90\t88\nY\tBus two\t5\t9")
  expect preview(tab) == ["C2 Cus three species 78–77 New", "X Pair group 90–88 New"]
  expect tab.texts(css(".problems li"))
    == ["Line 3: The oldest age, 5 Ma, is younger than the youngest, 9 Ma."]
  tab.click("Add 2 finds, skip 1 line")
  expect (gap(tab, "Pair"), gap(tab, "Bus two"), gap(tab, "Cus three")) == ("6–12", "0–3", "0–3")
  expect total(tab) == "6–15"
}

test "the first five problems are listed, and the rest are counted" {
  tab = open_study(empty_study)
  backward = List.filled_by(7, at => "B{at + 1}, Bus two, 75, 80")
  paste_list(tab, "A1, Aus one, 100, 96\n{backward.join("\n")}")
  why = "The oldest age, 75 Ma, is younger than the youngest, 80 Ma."
  expect tab.texts(css(".problems li"))
    == [2, 3, 4, 5, 6].map(number => "Line {number}: {why}") + ["And 2 more."]
  tab.click("Add 1 find, skip 7 lines")

  // The refused lines go from the box with the rest.
  tab.click("Paste finds")
  expect tab.value("Finds") == ""
}

test "a list that's pasted twice is added once" {
  tab = open_small_study(more_finds: "Dus four, 70, 70")
  paste_list(tab, "Dus four, 70, 70\nA1, Aus one, 100, 96, North cliff")
  expect tab.count(css(".preview td", text: "Already here")) == 2
  expect tab.is_disabled("Add 0 finds")
}

test "the text is kept when the dialog is closed, and nothing is added" {
  tab = open_small_study()
  tab.click("Paste finds")
  tab.type("Finds", "Dus four, 70")
  tab.press("escape")
  expect tab.count(role(:dialog)) == 0 and tab.is_disabled("Undo")
  tab.click("Paste finds")
  expect tab.value("Finds") == "Dus four, 70"
}

test "a curator's first finds replace the example, unless they say not to" {
  tab = open_tab("/")
  paste_list(tab, "Aus one, 9, 8\nBus two, 5, 4")
  tab.click("Add 2 finds")
  expect outline(tab) == "Aus one Bus two" and total(tab) == "0"
  tab.click("Undo")
  paste_list(tab, "Aus one, 9, 8")
  tab.click("Replace the example")
  tab.click("Add 1 find")
  expect tab.is_visible("Aus one") and tab.is_visible("Tiktaalik roseae")
}

test "finds can come from a file" {
  tab = open_small_study()
  tab.add_file("finds.csv", "text/csv", "taxon,min_ma,max_ma\r\nCus three,79,79\r\n".bytes)
  tab.click("Paste finds")
  tab.type(css("dialog input[type=file]"), "finds.csv")
  tab.click("Add 1 find")
  expect gap(tab, "Cus three") == "0–1"
}

test "a catalogue with Genus and Species columns gives the right taxa and gaps" {
  tab = open_tab("/")
  catalogue = """
    Specimen,Genus,Species,Oldest,Youngest
    S1,Velociraptor,mongoliensis,75,71
    S2,Psittacosaurus,mongoliensis,125,100
    S3,Protoceratops,sp.,75,71
    """
  paste_list(tab, catalogue)
  expect preview(tab) == [
    "S1 Velociraptor mongoliensis species 75–71 New",
    "S2 Psittacosaurus mongoliensis species 125–100 New",
    "S3 Protoceratops group 75–71 New",
  ]
  tab.click("Add 3 finds")
  add_tree(tab, "(Psittacosaurus_mongoliensis,Protoceratops);")
  expect gap(tab, "Protoceratops") == "25–54" and total(tab) == "25–54"
}

test "neither a doubtful find nor stages in the wrong order change a species' date" {
  tab = open_small_study()
  paste_list(
    tab,
    "D1, Dus four (?), 160, 158\nD2, Dus four, 70, 68\nD3, Dus four, Famennian, Frasnian",
  )
  expect preview(tab) == ["D1 Dus group 160–158 New", "D2 Dus four species 70–68 New"]
  expect tab.texts(css(".problems li"))
    == ["Line 3: “Famennian” to “Frasnian” leaves no range of ages. Put the older one first."]
  tab.click("Add 2 finds, skip 1 line")
  tab.drag(name_of("Dus four"), name_of("Pair"))
  expect gap(tab, "Dus four") == "5–12" and total(tab) == "39–52"
}

test "a group of two words takes finds once it has been made" {
  tab = open_small_study()
  paste_list(tab, "E1, Crown birds indet., 67, 66")
  expect tab.has_text(css(".problems"), "add it with New group first")
  tab.click("Cancel")
  add_group(tab, "Crown birds")
  tab.click("Paste finds")
  expect preview(tab) == ["E1 Crown birds group 67–66 New"]
}

test "a tree that's pasted beside the example outlasts the finds that are pasted for it" {
  tab = open_tab("/")
  add_tree(tab, "(Aus_one,Bus_two);")
  paste_list(tab, "Aus one, 9, 8\nBus two, 5, 4")
  tab.click("Add 2 finds")
  tab.reload()
  expect tab.texts(css(".rival-name")).last() == "Pasted tree" and gap(tab, "Bus two") == "3–5"
}

const no_labels = "No column is read as labels, so this list can’t correct saved finds."

test "the dialog says when a header has no column of labels, and the list can still be added" {
  tab = open_sisters()
  paste_list(tab, "Specimen No.,ID,Taxon,Oldest,Youngest\nA1,7,Aus one,100,96")
  expect preview(tab) == ["7 Aus one species 100–96 New"] and not tab.is_visible(no_labels)
  tab.type("Finds", "Aus one,100,96")
  expect preview(tab) == ["Find 1 Aus one species 100–96 New"] and not tab.is_visible(no_labels)
  tab.type("Finds", "Sample,Taxon,Oldest,Youngest\nA1,Aus one,100,96")
  expect preview(tab) == ["Find 1 Aus one species 100–96 New"] and tab.is_visible(no_labels)
  tab.click("Add 1 find")
  expect tab.is_visible("All finds (1)")
}

test "two tables in one list are each read under their own header" {
  tab = open_sisters()
  list = """
    Specimen,Taxon,Oldest,Youngest
    A1,Aus one,100,96
    Youngest,Oldest,Genus,Species,Catalog No.
    75,80,Bus,two,B1
    """
  paste_list(tab, list)
  expect preview(tab) == ["A1 Aus one species 100–96 New", "B1 Bus two species 80–75 New"]
  expect not tab.is_visible(no_labels)
  tab.click("Add 2 finds")
  expect total(tab) == "16–25"
}

test "a list with one age corrected replaces just that find" {
  tab = open_sisters()
  list = "Specimen No.,Taxon,Oldest,Youngest\nA1,Aus one,100,96\nB1,Bus two,80,75"
  paste_list(tab, list)
  tab.click("Add 2 finds")
  expect total(tab) == "16–25"
  paste_correction(tab, list.replace("100,96", "90,86"))
  expect total(tab) == "6–15" and tab.is_visible("All finds (2)")
}

test "the curator is told of a find that a second spreadsheet's label would replace" {
  tab = open_sisters(finds: "ID,Taxon,Oldest,Youngest\n1,Aus one,100,96\n2,Bus two,80,75")
  second = """
    ID,Taxon,Oldest,Youngest
    1,Cus three,60,55
    2,Bus two,80,75
    3,Bus two,90,85
    4,Bus two,,
    """
  paste_list(tab, second)
  expect preview(tab) == [
    "1 Cus three species 60–55 Replaces Aus one, 100–96",
    "2 Bus two species 80–75 Already here",
    "3 Bus two species 90–85 New",
  ]
  tab.click("Add 1 find, replace 1, skip 1 line")
  expect tab.is_visible("All finds (3)") and gap(tab, "Aus one") == "undated"
  tab.click("Undo")
  expect total(tab) == "16–25"
}

test "the preview doesn't cut off the name or the ages of a find that would be replaced" {
  tab = open_sisters(finds: "1, Psittacosaurus mongoliensis, 125.77, 100.5")
  paste_list(tab, "1, Aus one, 9, 8")
  expect preview(tab)
    == ["1 Aus one species 9–8 Replaces Psittacosaurus mongoliensis, 125.77–100.5"]
  expect not tab.overflows_horizontally(css(".preview, .preview td"))
}

test "a cell that starts with a quoted word is read as written, and so is the rest of the list" {
  tab = open_sisters()
  rows = [
    ["A1", "Aus one", "100", "96", `"Cliff, north"`],
    ["B1", "Bus two", "80", "75", `"The Pit" north`],
    ["C1", `"Cus" three`, "60", "55", "Ohio"],
    ["B2", "Bus two", "90", "85", "Ohio"],
  ]
  separator = each(", ", "\t")
  paste_list(tab, rows.map(row => row.join(separator)).join("\n"))
  expect preview(tab).has(`C1 "Cus" three species 60–55 New`)
  tab.click("Add 4 finds")
  tab.click("All finds (4)")
  expect tab.texts(css(".finds-table tbody td:nth-child(4)"))
    == ["Cliff, north", `"The Pit" north`, "Ohio", "Ohio"]
  expect total(tab) == "6–15"
}

test "the button counts each line that an unclosed quote makes unreadable" {
  tab = open_sisters()
  list = """
    A1, Aus one, 100, 96, Utah
    B1, Bus two, 80, 75, "The Pit
    B2, Bus two, 90, 85, Ohio

    B3, Bus two, 70, 65, Iowa
    """
  paste_list(tab, list)
  tab.click("Add 1 find, skip 3 lines")
  expect tab.is_visible("All finds (1)")
}

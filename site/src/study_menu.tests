import test_tabs { css, open_tab }
import ./test_helpers/browsing {
  add_tree, choose_in_study_menu, download_gaps, gap, open_small_study, paste_list, total,
}

with test_tabs

test "a saved copy opens in another browser, and any other file is refused" {
  tab = open_small_study()
  choose_in_study_menu(tab, "Save a copy")
  other = open_tab("/", browser: "laptop")
  other.add_file("notes.json", "application/json", `{"name":"Notes"}`.bytes)
  choose_in_study_menu(other, "Open a saved copy…")
  other.type(css("#study-file"), "notes.json")
  expect other.is_visible("That file isn’t a study that this page saved.")
  other.add_file("Small.json", "application/json", tab.downloads()[0].body)
  other.type(css("#study-file"), "Small.json")
  expect total(other) == "34–40" and other.texts(css(".study-menu")) == ["Small"]
}

test "the gaps are downloaded with their total" {
  tab = open_small_study()
  expect download_gaps(tab)[1..] == [
    "Root,group,100,96,0,0,A1",
    "Aus one,species,100,96,0,0,A1",
    "Pair,group,80,75,16,25,B1",
    "Bus two,species,80,75,0,0,B1",
    "Cus three,species,62,60,13,20,C1",
    "Whole tree,,,,34,40,",
  ]
}

test "the download doesn't call the total of two pieces the whole tree's" {
  tab = open_tab("/")
  choose_in_study_menu(tab, "Start an empty study")
  add_tree(tab, "(Aus_one,Bus_two);")
  paste_list(tab, "A1, Aus one, 100, 96\nB1, Bus two, 80, 75\nC1, Cus three, 62, 60")
  tab.click("Add 3 finds")
  expect tab.has_text(css(".pieces"), "is in 2 pieces, with no gaps counted between them.")
  expect download_gaps(tab).last() == `"2 pieces, with no gaps counted between them",,,,16,25,`
  tab.click("All finds (3)")
  tab.click("Set aside C1")
  expect tab.count(css(".pieces")) == 0 and download_gaps(tab).last() == "Whole tree,,,,16,25,"
}

test "a curator's own study isn't replaced without asking" {
  tab = open_small_study()
  choose_in_study_menu(tab, "Example: The first dinosaurs")
  tab.click("Cancel")
  expect total(tab) == "34–40"
  choose_in_study_menu(tab, "Example: The first dinosaurs")
  tab.click("Replace it")
  expect gap(tab, "Ornithischia") == "32.5–43"
  choose_in_study_menu(tab, "Start an empty study")
  expect total(tab) == "0" and tab.is_visible("No finds yet")
  tab.click("Undo")
  tab.click("Undo")
  expect total(tab) == "34–40"
}

import test_tabs { BrowserTab, becomes_true, css }
import ../test_helpers/browsing { edit_find, gap, open_small_study, total }

with test_tabs

fn open_table() -> BrowserTab {
  tab = open_small_study()
  tab.click("All finds (4)")
  tab
}

fn listed(tab: BrowserTab) -> List<Text> { tab.texts(css(".finds-table tbody tr:has(td + td)")) }

test "the finds can be searched, and one that's set aside is still listed" {
  tab = open_table()
  tab.click("Set aside A2")
  tab.type("Search the finds", "cliff")
  expect becomes_true(2s, () => listed(tab).size == 2)
  expect listed(tab)
    == ["A1 Aus one 100–96 North cliff Set aside", "A2 Aus one 85–82 South cliff Restore"]
}

test "a find that's identified more broadly stops dating its species" {
  tab = open_table()
  edit_find(tab, "B1", "Identification", "Pair indet.")
  expect (gap(tab, "Bus two"), gap(tab, "Cus three"), total(tab)) == ("undated", "", "16–25")
}

test "a find can't be corrected to a group that it doubts" {
  tab = open_table()
  edit_find(tab, "A1", "Identification", "Pair (?)")
  expect tab.texts(css(".problems"))
    == ["“Pair (?)” is doubtful. Name a wider group that it surely belongs to."]
  tab.click("Cancel")
  expect total(tab) == "34–40"
}

test "a find can't be corrected to a species that doesn't exist" {
  tab = open_table()
  edit_find(tab, "A1", "Identification", "Aus sp1")
  expect tab.has_text(css(".problems"), "“Aus sp1” isn’t written as a species’ name.")
  tab.click("Cancel")
  expect listed(tab)[0] == "A1 Aus one 100–96 North cliff Set aside"
}

test "a saved find keeps its taxon until its identification is changed" {
  tab = open_table()
  saved = tab.stored(:local, "study") else panic("the study is saved")
  tab.store(:local, "study", saved.replace("Cus three", "Cus sp.1"))
  tab.reload()
  tab.click("All finds (4)")
  edit_find(tab, "C1", "Oldest age", "63")
  expect listed(tab).last() == "C1 Cus sp.1 63–60 Set aside" and gap(tab, "Cus sp.1") == "12–20"
  edit_find(tab, "C1", "Identification", "Cus sp. 1")
  expect listed(tab).last() == "C1 Cus indet. 63–60 Set aside"
}

test "ages in the wrong order are refused, and a canceled correction is forgotten" {
  tab = open_table()
  edit_find(tab, "C1", "Oldest age", "50")
  expect tab.is_visible("The oldest age, 50 Ma, is younger than the youngest, 60 Ma.")
  tab.click("Cancel")
  tab.click("Edit C1")
  expect tab.value("Oldest age") == "62" and total(tab) == "34–40"
}

test "a deleted find can be brought back" {
  tab = open_table()
  tab.click("Edit A1")
  tab.click("Delete the find")
  expect listed(tab).size == 3 and total(tab) == "20–25"
  tab.click("Undo")
  expect listed(tab).size == 4 and total(tab) == "34–40"
}

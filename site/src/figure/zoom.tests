import test_tabs { css }
import ../test_helpers/browsing { drawn, name_of, open_small_study, paste_list, total }

with test_tabs

test "a stage can be zoomed to, which clips the drawing but changes no figure" {
  tab = open_small_study()
  tab.click("Zoom to the Campanian")
  expect tab.texts(css(".tick")) == ["84", "82", "80", "78", "76", "74", "72"]
  expect drawn(tab, "Bus two", "find") == ["80–75"] and drawn(tab, "Cus three", "find") == []
  expect drawn(tab, "Pair", "certain") == ["84–80"] and total(tab) == "34–40"
  tab.click("Zoom out")
  expect drawn(tab, "Pair", "certain") == ["96–80"]
}

test "zooming to a branch shows its gap too, until an older find is added" {
  tab = open_small_study()
  tab.click(name_of("Cus three"))
  tab.click("Zoom")
  expect tab.texts(css(".tick")) == ["80", "75", "70", "65", "60"]
  paste_list(tab, "Dus four, 200, 190")
  tab.click("Add 1 find")
  expect drawn(tab, "Dus four", "find") == ["200–190"]
}

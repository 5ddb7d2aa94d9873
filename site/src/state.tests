import test_tabs { open_tab }
import ./test_helpers/browsing {
  gap, in_panel, name_of, open_sisters, open_small_study, outline, total,
}

with test_tabs

test "the total is tighter than the sum of the rows" {
  tab = open_small_study()
  expect (gap(tab, "Pair"), gap(tab, "Cus three"), total(tab)) == ("16–25", "13–20", "34–40")
}

test "a move can be undone and redone, and outlasts a reload" {
  tab = open_small_study()
  tab.drag(name_of("Cus three"), name_of("Aus one"))
  tab.press("ctrl+z")
  expect outline(tab) == "Root .Aus one .Pair ..Bus two ..Cus three" and total(tab) == "34–40"
  tab.click("Redo")
  tab.reload()
  expect total(tab) == "50–65"
}

test "only the last 100 edits can be undone" {
  set_time_limit(120s)
  tab = open_sisters(finds: "A1, Aus one, 100, 96\nB1, Bus two, 80, 75")
  tab.click(name_of("Bus two"))
  for done in 0..101 {
    tab.click(in_panel(if done % 2 == 0 { "Set aside B1" } else { "Restore B1" }))
  }

  for _ in 0..100 { tab.click("Undo") }
  expect tab.is_disabled("Undo") and tab.is_visible(in_panel("Restore B1")) and total(tab) == "0"
}

test "two tabs share the study, and neither undoes the other's work" {
  first = open_small_study()
  second = open_tab("/")
  first.drag(name_of("Cus three"), name_of("Aus one"))
  expect total(second) == "50–65" and first.is_enabled("Undo")
  second.drag(name_of("Bus two"), name_of("Root"))
  expect outline(first) == "Root .Node 1 ..Aus one ..Cus three .Pair .Bus two"
  expect first.is_disabled("Undo")
}

test "the page says so when a change can't be saved" {
  tab = open_small_study()
  tab.set_storage_full(true)
  tab.drag(name_of("Cus three"), name_of("Aus one"))
  expect total(tab) == "50–65" and tab.screen().contains("saved")
}

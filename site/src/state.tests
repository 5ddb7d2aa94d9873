import test_tabs { css, open_tab }
import ./test_helpers/browsing {
  gap, in_panel, name_of, open_saved_text, open_sisters, open_small_study, outline, paste_list,
  total,
}

with test_tabs

const at_first = "Root .Aus one .Pair ..Bus two ..Cus three"

test "the total is tighter than the sum of the rows" {
  tab = open_small_study()
  expect (gap(tab, "Pair"), gap(tab, "Cus three"), total(tab)) == ("16–25", "13–20", "34–40")
}

test "a branch that's dropped on a species becomes its sister, and the total follows" {
  tab = open_small_study()
  tab.drag(name_of("Cus three"), name_of("Aus one"))
  expect outline(tab) == "Root .Node 1 ..Aus one ..Cus three .Pair ..Bus two"
  expect (gap(tab, "Pair"), gap(tab, "Cus three"), total(tab)) == ("16–25", "34–40", "50–65")
  expect tab.is_visible("It was 34–40 before the last change.")
}

test "a branch that's dropped on a group joins it" {
  tab = open_small_study(more_finds: "D1, Dus four, 70, 70")
  expect total(tab) == "34–40" and tab.has_text(css(".pieces"), "is in 2 pieces")
  tab.drag(name_of("Dus four"), name_of("Pair"))
  expect outline(tab) == "{at_first} ..Dus four"
  expect total(tab) == "39–50" and tab.count(css(".pieces")) == 0
}

test "a branch can be moved by the keys" {
  tab = open_small_study()
  tab.click(name_of("Cus three"))
  tab.press("alt+shift+left")
  expect outline(tab) == "Root .Aus one .Pair ..Bus two .Cus three"
  expect total(tab) == "50–65"
}

test "a drag that's canceled, or that ends inside the branch itself, changes nothing" {
  tab = open_small_study()
  tab.drag(name_of("Pair"), name_of("Bus two"))
  tab.hover(name_of("Cus three"))
  tab.pointer_down()
  tab.point_at(name_of("Bus two"), 5.0, 5.0)
  tab.point_at(name_of("Aus one"), 5.0, 8.0)
  tab.press("escape")
  tab.pointer_up()
  expect outline(tab) == at_first and tab.is_disabled("Undo")
}

test "a move can be undone and redone, and outlasts a reload" {
  tab = open_small_study()
  tab.drag(name_of("Cus three"), name_of("Aus one"))
  tab.press("ctrl+z")
  expect outline(tab) == at_first and total(tab) == "34–40"
  tab.click("Redo")
  tab.reload()
  expect total(tab) == "50–65"
}

test "only the last 100 edits can be undone" {
  set_time_limit(120s)
  tab = open_sisters(finds: "A1, Aus one, 100, 96\nB1, Bus two, 80, 75")
  tab.click(name_of("Bus two"))
  for done in 0..101 {
    tab.click(in_panel(if done % 2 == 0 { "Set aside B1" } else { "Restore B1" }))
  }

  for _ in 0..100 { tab.click("Undo") }
  expect tab.is_disabled("Undo") and tab.is_visible(in_panel("Restore B1")) and total(tab) == "0"
}

test "two tabs share the study, and neither undoes the other's work" {
  first = open_small_study()
  second = open_tab("/")
  first.drag(name_of("Cus three"), name_of("Aus one"))
  expect total(second) == "50–65" and first.is_enabled("Undo")
  second.drag(name_of("Bus two"), name_of("Root"))
  expect outline(first) == "Root .Node 1 ..Aus one ..Cus three .Pair .Bus two"
  expect first.is_disabled("Undo")
}

test "a saved study that's damaged gives way to the example" {
  tab = open_saved_text(`{"trees":[]}`)
  expect tab.is_visible("Tiktaalik roseae")
}

test "the curator is told of a saved study that can't be read, and can have its text" {
  tab = open_saved_text(`{"title":"A year's work"}`)
  expect tab.has_text(css(".unread"), "can’t be read")
  tab.click("Download it")
  expect tab.downloads()[0].text() == `{"title":"A year's work"}`
}

test "a study that can't be read outlasts new work, until the curator discards it" {
  tab = open_saved_text("damaged")
  if each(false, true) {
    tab.drag(name_of("Hyneria lindae"), name_of("Tetrapoda"))
    expect tab.count(css(".unread")) == 1
    tab.reload()
  }

  before = total(tab)
  tab.click("Download it")
  expect tab.downloads()[0].text() == "damaged"
  tab.click("Discard it")
  tab.click("Discard the study")
  expect tab.count(css(".unread")) == 0
  tab.reload()
  expect tab.count(css(".unread")) == 0 and total(tab) == before
}

test "a tree is built from loose species, one drag at a time" {
  tab = open_tab("/")
  paste_list(tab, "Aus one, 100, 96\nBus two, 80, 75\nCus three, 62, 60")
  tab.click("Add 3 finds")
  tab.drag(name_of("Cus three"), name_of("Bus two"))
  expect total(tab) == "13–20"
  tab.drag(name_of("Node 1"), name_of("Aus one"))
  expect outline(tab) == "Node 2 .Aus one .Node 1 ..Bus two ..Cus three" and total(tab) == "34–40"
}

test "the page says so when a change can't be saved" {
  tab = open_small_study()
  tab.set_storage_full(true)
  tab.drag(name_of("Cus three"), name_of("Aus one"))
  expect total(tab) == "50–65" and tab.screen().contains("saved")
}

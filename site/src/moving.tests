import test_tabs { css, open_tab }
import ./test_helpers/browsing { gap, name_of, open_small_study, outline, paste_list, total }

with test_tabs

const at_first = "Root .Aus one .Pair ..Bus two ..Cus three"

test "a branch that's dropped on a species becomes its sister, and the total follows" {
  tab = open_small_study()
  tab.drag(name_of("Cus three"), name_of("Aus one"))
  expect outline(tab) == "Root .Node 1 ..Aus one ..Cus three .Pair ..Bus two"
  expect (gap(tab, "Pair"), gap(tab, "Cus three"), total(tab)) == ("16–25", "34–40", "50–65")
  expect tab.is_visible("It was 34–40 before the last change.")
}

test "a branch that's dropped on a group joins it" {
  tab = open_small_study(more_finds: "D1, Dus four, 70, 70")
  expect total(tab) == "34–40" and tab.has_text(css(".pieces"), "is in 2 pieces")
  tab.drag(name_of("Dus four"), name_of("Pair"))
  expect outline(tab) == "{at_first} ..Dus four"
  expect total(tab) == "39–50" and tab.count(css(".pieces")) == 0
}

test "a branch can be moved by the keys" {
  tab = open_small_study()
  tab.click(name_of("Cus three"))
  tab.press("alt+shift+left")
  expect outline(tab) == "Root .Aus one .Pair ..Bus two .Cus three"
  expect total(tab) == "50–65"
}

test "a drag that's canceled, or that ends inside the branch itself, changes nothing" {
  tab = open_small_study()
  tab.drag(name_of("Pair"), name_of("Bus two"))
  tab.hover(name_of("Cus three"))
  tab.pointer_down()
  tab.point_at(name_of("Bus two"), 5.0, 5.0)
  tab.point_at(name_of("Aus one"), 5.0, 8.0)
  tab.press("escape")
  tab.pointer_up()
  expect outline(tab) == at_first and tab.is_disabled("Undo")
}

test "a tree is built from loose species, one drag at a time" {
  tab = open_tab("/")
  paste_list(tab, "Aus one, 100, 96\nBus two, 80, 75\nCus three, 62, 60")
  tab.click("Add 3 finds")
  tab.drag(name_of("Cus three"), name_of("Bus two"))
  expect total(tab) == "13–20"
  tab.drag(name_of("Node 1"), name_of("Aus one"))
  expect outline(tab) == "Node 2 .Aus one .Node 1 ..Bus two ..Cus three" and total(tab) == "34–40"
}

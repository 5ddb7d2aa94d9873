import test_tabs { css, role }
import ../test_helpers/browsing { name_of, open_small_study, outline, total }

with test_tabs

test "each place is offered with its total, and picking one gives that total" {
  tab = open_small_study()
  tab.click(name_of("Cus three"))
  tab.click("Move…")
  expect tab.texts(css(".offer")) == [
    "On its own, with no relatives 16–25",
    "Sister of Root 50–65",
    "Member of Root 50–65",
    "Sister of Aus one 50–65",
    "Sister of Pair 34–40",
    "Member of Pair 34–40",
    "Sister of Bus two 34–40",
  ]

  tab.type("Find a place", "aus")
  tab.press("enter")
  expect outline(tab) == "Root .Node 1 ..Aus one ..Cus three .Pair ..Bus two"
  expect total(tab) == "50–65" and tab.count(role(:dialog)) == 0
}

test "a group isn't offered a place inside itself" {
  tab = open_small_study()
  tab.click(name_of("Pair"))
  tab.click("Move…")
  expect tab.texts(css(".offer .taxon-species")) == ["Aus one"]
  tab.click("Cancel")
  expect tab.is_disabled("Undo")
}

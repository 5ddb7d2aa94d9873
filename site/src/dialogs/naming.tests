import test_tabs { css }
import ../test_helpers/browsing { name_of, open_small_study, outline, total }

with test_tabs

test "a renamed species keeps its finds, and stays selected" {
  tab = open_small_study()
  tab.click(name_of("Bus two"))
  tab.click("Rename")
  expect tab.value("Name") == "Bus two"
  tab.type("Name", "aus ONE")
  tab.press("enter")
  expect tab.is_visible("“Aus one” is already in use.") and tab.is_disabled("Undo")
  tab.type("Name", "Bus novus")
  tab.press("enter")
  expect outline(tab) == "Root .Aus one .Pair ..Bus novus ..Cus three" and total(tab) == "34–40"
  expect tab.texts(css(".inspector h2")) == ["Bus novus"]
}

test "a new group needs a name, and then takes members" {
  tab = open_small_study()
  tab.click("New group")
  tab.click("Save")
  expect tab.is_visible("Type a name.")
  tab.type("Name", "Others")
  tab.click("Save")
  tab.drag(name_of("Pair"), name_of("Others"))
  expect outline(tab) == "Root .Aus one Others .Pair ..Bus two ..Cus three"
  expect total(tab) == "13–20" and tab.has_text(css(".pieces"), "is in 2 pieces")
}

test "a group is undone at once, but deleting finds is asked about" {
  tab = open_small_study()
  tab.click(name_of("Pair"))
  tab.click("Ungroup")
  expect outline(tab) == "Root .Aus one .Bus two .Cus three" and total(tab) == "50–65"
  tab.click(name_of("Aus one"))
  tab.click("Delete")
  expect tab.is_visible("Delete Aus one and its 2 finds?")
  tab.click("Cancel")
  expect total(tab) == "50–65"
  tab.click("Delete")
  tab.click("Delete them")
  expect outline(tab) == "Root .Bus two .Cus three" and total(tab) == "13–20"
}

import test_tabs { css }
import ./test_helpers/browsing {
  choose_in_trees_menu, in_panel, name_of, open_small_study, outline, total,
}

with test_tabs

test "a duplicate is changed on its own, and both trees follow the same finds" {
  tab = open_small_study()
  choose_in_trees_menu(tab, "Duplicate this tree")
  tab.drag(name_of("Cus three"), name_of("Aus one"))
  expect tab.texts(css(".rival")) == ["First tree 34–40 Myr", "First tree 2 50–65 Myr"]
  bars = tab.bounding_boxes(css(".meter span")).map(box => box.width)
  expect bars.map(width => (65.0 * width / bars[2]).to_fixed(0)) == ["40", "34", "65", "50"]

  tab.click(css(".rival-name", text: "First tree"))
  expect total(tab) == "34–40" and not tab.has_text(css(".total"), "last change")
  tab.click(in_panel("Set aside A1"))
  expect tab.has_text(css(".total"), "last change")
  expect tab.texts(css(".rival-total")) == ["20–25 Myr", "22–35 Myr"]
}

test "a tree is pasted as Newick, copied back, renamed and deleted" {
  tab = open_small_study()
  choose_in_trees_menu(tab, "Paste a Newick tree…")
  tab.paste("Newick", "(Aus_one,Cus_three")
  expect tab.has_text(css(".problems"), "closing bracket") and tab.is_disabled("Add the tree")
  tab.type("Newick", "(Aus_one,Cus_three);")
  expect tab.has_text(css(".unmatched"), "placed: Bus two.")
  tab.click("Add the tree")
  expect outline(tab) == "Node 1 .Aus one .Cus three Bus two"

  choose_in_trees_menu(tab, "Copy as Newick")
  expect tab.copied() == "(Aus_one,Cus_three);\nBus_two;"
  choose_in_trees_menu(tab, "Rename this tree…")
  tab.type("Name", "Without Bus")
  tab.click("Save")
  expect tab.texts(css(".rival")) == ["First tree 34–40 Myr", "Without Bus 34–40 Myr, in 2 pieces"]

  choose_in_trees_menu(tab, "Delete this tree")
  tab.click("Trees")
  expect tab.is_disabled("Delete this tree") and tab.count(css(".rival")) == 1
}

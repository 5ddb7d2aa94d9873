import test_tabs { css }
import ../test_helpers/browsing {
  choose_in_trees_menu, download_gaps, drawn, gap, in_panel, name_of, open_sisters,
  open_small_study, open_study, total,
}
import ../test_helpers/sample_studies { study_of }

with test_tabs

test "a selected branch says when it appears, and why it has its gap" {
  tab = open_small_study()
  tab.click(name_of("Pair"))
  expect tab.texts(css(".facts dd")) == ["80–75 Ma", "16–25 Myr", "13–20 Myr"]
  expect tab.has_text(
    css(".why"),
    "Its sister Aus one appears 100–96 Ma. This branch must have existed",
  )
  expect tab.texts(css(".supports b")) == ["B1"]
  expect tab.is_visible("Without it, the date is 62–60 Ma.")
  tab.click(name_of("Aus one"))
  expect tab.is_visible("None of its sisters appears any earlier, so it has no gap.")
  expect (tab.texts(css(".supports b")), tab.texts(css(".others b"))) == (["A1"], ["A2"])
}

test "an uncertain gap and a shared date are called so" {
  tab = open_small_study(more_finds: "C2, Cus three, 78, 77\nC3, Cus three, 78, 77")
  tab.click(name_of("Cus three"))
  expect tab.has_text(css(".why"), "The ages overlap, so there may be no gap at all.")
  expect tab.is_visible("Its date rests on more than one find.")
}

test "a gap whose ends come from two sisters names both, and their group's date rests on both" {
  finds = "A1, Aus one, 100, 60\nB1, Bus two, 90, 85\nC1, Cus three, 50, 50"
  tab = open_study(study_of(finds, tree: "(Aus_one,Bus_two,Cus_three)Root;"))
  tab.click(name_of("Cus three"))
  expect tab.texts(css(".facts dd")) == ["50 Ma", "35–50 Myr"]
  expect tab.has_text(
    css(".why"),
    "The first of its sisters Aus one and Bus two appears 100–85 Ma.",
  )

  // The csv library quotes all of a row that has a semicolon.
  gaps = download_gaps(tab)
  expect gaps[1] == `"Root","group","100","85","0","0","A1; B1"`
  expect gaps.last() == "Whole tree,,,,35,70,"
}

test "the four oldest of a species' other finds are listed, and the rest are counted" {
  finds = List.filled_by(7, at => "A{at + 1}, Aus one, {94 + at}, {90 + at}")
  tab = open_sisters(finds: finds.join("\n"))
  tab.click(name_of("Aus one"))
  expect tab.texts(css(".supports b")) == ["A7"]
  expect tab.texts(css(".others b")) == ["A6", "A5", "A4", "A3"]
  expect tab.is_visible("And 2 more, in the table of all finds.")
}

test "ungrouping a group that has a find takes it out of every tree" {
  finds = """
    A1, Aus one, 100, 96
    B1, Bus two, 80, 75
    C1, Cus three, 62, 60
    P1, Pair indet., 90, 88
    """
  tab = open_study(study_of(finds, tree: "(Aus_one,(Bus_two,Cus_three)Pair)Root;"))
  expect total(tab) == "19–32"
  choose_in_trees_menu(tab, "Duplicate this tree")
  tab.click(name_of("Pair"))
  tab.click("Ungroup")
  expect tab.is_visible("Delete Pair and its 1 find?")
  tab.click("Delete them")
  expect tab.texts(css(".rival"))[1..] == ["Pasted tree 50–65 Myr", "Pasted tree 2 50–65 Myr"]
}

test "a species whose only find is set aside is undated, whatever its group has" {
  tab = open_small_study(more_finds: "X, Pair indet., 90, 88")
  tab.click(name_of("Cus three"))
  tab.click(in_panel("Set aside C1"))
  expect gap(tab, "Cus three") == "undated" and total(tab) == "6–12"
  expect drawn(tab, "Cus three", "aside") == ["62–60"] and drawn(tab, "Cus three", "possible") == []
  tab.click("Restore C1")
  expect total(tab) == "19–32"
}

test "the guide foretells the total without the find that most dates rest on" {
  tab = open_small_study()
  expect tab.is_visible("2 dates rest on one find")

  // A2 takes over, so Cus waits from 85 or 82 until 62 or 60.
  expect tab.is_visible("Without it, 20–25 Myr are missing.")
  tab.double_click(in_panel("Set aside A1"))
  expect total(tab) == "20–25" and tab.texts(css(".doubted b")) == ["A1"]
  tab.click("Restore A1")
  expect total(tab) == "34–40"
}

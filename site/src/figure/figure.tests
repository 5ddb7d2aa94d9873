import test_tabs { css, open_tab }
import ../test_helpers/browsing { drawn, gap, measured, open_small_study, row }

with test_tabs

test "each row gives the gap between its sister's first appearance and its own" {
  tab = open_tab("/")
  expect gap(tab, "Hyneria lindae") == "12–20"  // 377 to 365 at least, and 381 to 361 at most.
  expect gap(tab, "Tristichopteridae") == "8–14"
  expect gap(tab, "Tiktaalik roseae") == "0–6"
  expect gap(tab, "Eusthenopteron foordi") == ""

  // The trackways are older, but they're of no particular species.
  expect gap(tab, "Elginerpeton pancheni") == ""
}

test "finds and gaps are drawn at their ages" {
  tab = open_tab("/")
  expect drawn(tab, "Hyneria lindae", "find") == ["365–361"]
  expect drawn(tab, "Hyneria lindae", "certain") == ["377–365"]
  expect drawn(tab, "Hyneria lindae", "possible") == ["381–361"]
  expect drawn(tab, "Hyneria lindae", "elbow") == ["381–381"]
  expect drawn(tab, "Tiktaalik roseae", "certain") == []
  expect drawn(tab, "Tetrapoda", "broad") == ["391–389", "386–384"]
  expect drawn(tab, "Tetrapoda", "key") == ["391–389"]
  expect drawn(tab, "Tetrapoda", "descent") == ["376–376"]
  expect drawn(tab, "Elpistostegalia", "date") == ["391–389"]
}

test "a key find's diamond stands clear of it, in its own row, however short or broad it is" {
  tab = open_small_study(more_finds: "R1, Root indet., 110, 110\nB2, Bus two, 90, 90")
  tab.resize(each(1280, 390), 800)
  expect tab.count(css("{row("Root")} .key.broad")) == 1
  for name in ["Root", "Bus two"] {
    find = tab.bounding_box(css("{row(name)} .key"))
    diamond = tab.bounding_box(css("{row(name)} .diamond"))
    expect not diamond.overlaps(find) and diamond.y >= tab.bounding_box(css(row(name))).y
    expect find.x < diamond.x + diamond.width / 2.0 < find.x + find.width
  }
}

test "a folded group says what it hides" {
  tab = open_tab("/")
  tab.click(css("{row("Tristichopteridae")} .tree-arrow"))
  expect tab.count(css(row("Hyneria lindae"))) == 0
  expect tab.texts(css(".folded")) == ["12–20 inside"]
}

test "a line runs from a taxon's first find to its last, and a group's passes the rows between" {
  tab = open_small_study()
  expect drawn(tab, "Aus one", "line") == ["100–82"]
  expect drawn(tab, "Aus one", "passing") == ["100–100"]
  expect drawn(tab, "Bus two", "passing") == ["80–80"]
  expect drawn(tab, "Cus three", "passing") == []
}

test "only a gap that's certain stands out" {
  tab = open_small_study(more_finds: "C2, Cus three, 78, 77")
  expect gap(tab, "Cus three") == "0–3" and tab.texts(css(".row-gap .sure")) == ["16–23"]
}

test "the periods and stages meet at their ages" {
  tab = open_tab("/")
  expect tab.texts(css(".periods .interval")) == ["Carboniferous", "Devonian"]
  expect measured(tab, "Zoom to the Frasnian") == ["383–372"]
  expect measured(tab, "Zoom to the Devonian") == ["400–359"]
}

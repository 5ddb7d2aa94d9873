import test_tabs { css, open_tab }
import ./test_helpers/browsing { add_tree, in_panel, name_of, outline, row, total }

with test_tabs

test "the example in README.md runs as it's shown" {
  tab = open_tab("/")
  finds = """
    T-06, Tiktaalik roseae, 379, 375, Ellesmere Island
    T-07, Tetrapoda indet., 391, 389, Zachełmie
    T-13, Ventastega curonica, Famennian, Famennian
    """
  tab.click("Paste finds")
  tab.type("Finds", finds)
  tab.click("Add 3 finds")
  add_tree(tab, "(Tiktaalik_roseae,(Ventastega_curonica)Tetrapoda);")
  expect outline(tab) == "Node 1 .Tiktaalik roseae .Tetrapoda ..Ventastega curonica"
  expect total(tab) == "10–16" and tab.texts(css(".row-gap")) == ["", "10–16", "", ""]

  tab.click(in_panel("Set aside T-07"))
  expect total(tab) == "2.8–20.1" and tab.texts(css(".row-gap")) == ["", "", "2.8–20.1", ""]
}

test "the page fits a phone, and the selected row stays in sight above its sheet" {
  tab = open_tab("/")
  tab.resize(390, 800)
  expect not tab.overflows_horizontally(css("html"))
  tab.click(name_of("Hyneria lindae"))
  selected = tab.bounding_box(css(row("Hyneria lindae")))
  expect not selected.overlaps(tab.bounding_box(css(".inspector")))
}

test "no name or figure in the first example is cut off" {
  tab = open_tab("/")
  expect not tab.overflows_horizontally(css(".row-name, .row-gap"))
}

test "the page survives being used at random" {
  set_time_limit(120s)
  open_tab("/").run_random_steps(60)
}

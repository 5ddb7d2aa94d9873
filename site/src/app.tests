import test_tabs { css, open_tab }
import ./test_helpers/browsing { name_of, row }

with test_tabs

test "the page fits a phone, and the selected row stays in sight above its sheet" {
  tab = open_tab("/")
  tab.resize(390, 800)
  expect not tab.overflows_horizontally(css("html"))
  tab.click(name_of("Hyneria lindae"))
  selected = tab.bounding_box(css(row("Hyneria lindae")))
  expect not selected.overlaps(tab.bounding_box(css(".inspector")))
}

test "no name or figure in the first example is cut off" {
  tab = open_tab("/")
  expect not tab.overflows_horizontally(css(".row-name, .row-gap"))
}

test "the page survives being used at random" {
  set_time_limit(120s)
  open_tab("/").run_random_steps(60)
}

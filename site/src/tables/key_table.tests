import test_tabs { css }
import ../test_helpers/browsing { open_small_study, total }

with test_tabs

const body_rows = css(".key-table tbody tr:has(td + td)")

test "each key find is listed with what would change without it" {
  tab = open_small_study()
  expect tab.texts(body_rows) == [
    "A1 Aus one 100–96 Aus one → 85–82 Root → 85–82 20–25 Myr Set aside",
    "B1 Bus two 80–75 Bus two → undated Pair → 62–60 34–40 Myr Set aside",
    "C1 Cus three 62–60 Cus three → undated 16–25 Myr Set aside",
  ]
}

test "when a key find is set aside, the next oldest takes its place" {
  tab = open_small_study()
  tab.click(css(".key-table [aria-label='Set aside A1']"))
  expect total(tab) == "20–25" and tab.texts(css(".key-table b")) == ["A2", "B1", "C1"]
  tab.click(css(".reliances button", text: "Pair"))
  expect tab.texts(css(".inspector h2")) == ["Pair"]
}

test "no find is a key one if each has a twin" {
  tab = open_small_study(
    more_finds: "X, Aus one, 100, 96\nY, Bus two, 80, 75\nZ, Cus three, 62, 60"
  )
  expect tab.is_visible("No date rests on a single find.") and tab.count(css(".weakest")) == 0
}

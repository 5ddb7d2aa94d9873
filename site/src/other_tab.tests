// A dialog never changes anything but what it showed, whatever another tab does meanwhile.
import test_tabs { BrowserTab, css, open_tab }
import ./reading { open_sisters, total }

with test_tabs

const notice = "The study changed in another tab."
const two_finds = "A1, Aus one, 100, 96\nB1, Bus two, 80, 75"

fn correct_a1(tab: BrowserTab) {
  tab.paste(css("h1"), "A1, Aus one, 120, 110")
  tab.click("Replace 1 find")
}

test "an open Edit dialog doesn't take back another tab's correction" {
  first = open_sisters(finds: two_finds)
  first.click("All finds (2)")
  first.click("Edit A1")
  first.type("Where it was found", "Ohio")
  second = open_tab("/")
  correct_a1(second)
  expect first.count(css("dialog")) == 0
  expect first.is_visible(notice) and not second.is_visible(notice)
  second.click("All finds (2)")
  for tab in [first, second] {
    expect tab.texts(css(".finds-table tbody tr:first-child td"))[..4]
      == ["A1", "Aus one", "120–110", ""]
    expect total(tab) == "30–45"
  }
}

test "Paste finds stays open with its text, and says what it would do to the study as it now is" {
  first = open_sisters(finds: two_finds)
  first.paste(css("h1"), "A1, Aus one, 100, 96")
  correct_a1(open_tab("/"))
  expect first.value("Finds") == "A1, Aus one, 100, 96" and first.is_visible(notice)
  expect first.is_visible("Replaces Aus one, 120–110") and first.is_enabled("Replace 1 find")
}

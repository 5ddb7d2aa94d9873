import test_tabs { css }
import ./test_helpers/browsing { name_of, open_saved_text, total }

with test_tabs

test "a saved study that's damaged gives way to the example" {
  tab = open_saved_text(`{"trees":[]}`)
  expect tab.is_visible("Tiktaalik roseae")
}

test "the curator is told of a saved study that can't be read, and can have its text" {
  tab = open_saved_text(`{"title":"A year's work"}`)
  expect tab.has_text(css(".unread"), "can’t be read")
  tab.click("Download it")
  expect tab.downloads()[0].text() == `{"title":"A year's work"}`
}

test "a study that can't be read outlasts new work, until the curator discards it" {
  tab = open_saved_text("damaged")
  if each(false, true) {
    tab.drag(name_of("Hyneria lindae"), name_of("Tetrapoda"))
    expect tab.count(css(".unread")) == 1
    tab.reload()
  }

  before = total(tab)
  tab.click("Download it")
  expect tab.downloads()[0].text() == "damaged"
  tab.click("Discard it")
  tab.click("Discard the study")
  expect tab.count(css(".unread")) == 0
  tab.reload()
  expect tab.count(css(".unread")) == 0 and total(tab) == before
}

test "discarding a study that can't be read isn't taken for another tab's change" {
  tab = open_saved_text("damaged")
  tab.click("Discard it")
  tab.click("Discard the study")
  expect tab.count(css(".unread")) == 0 and not tab.is_visible("The study changed in another tab.")
}

// Gaps and totals are shortened wherever the page shows them, and nothing else is.
import test_tabs { BrowserTab, css, open_tab, role }
import ./rules/studies { write_study }
import ./test_helpers/browsing {
  choose_in_study_menu, download_gaps, gap, name_of, open_sisters, open_study, paste_correction,
  row, total,
}
import ./test_helpers/sample_studies { sisters, study_of }

with test_tabs

// Bus waits 16.13 to 25.27 for Aus.
const precise = "A1, Aus one, 100.27, 96.13\nB1, Bus two, 80, 75"

fn facts(tab: BrowserTab, name: Str) -> List<Text> {
  tab.click(name_of(name))
  tab.texts(css(".facts dd"))
}

test "a gap reads the same all over the page" {
  tab = open_sisters(finds: precise)
  expect total(tab) == "16.1–25.3" and gap(tab, "Bus two") == "16.1–25.3"
  expect tab.texts(css(".rival-total")).last() == "16.1–25.3 Myr"
  expect facts(tab, "Node 1") == ["100.27–96.13 Ma", "16.1–25.3 Myr"]
  expect facts(tab, "Bus two") == ["80–75 Ma", "16.1–25.3 Myr"]

  tab.click("Move…")
  expect tab.has_text(role(:dialog), "The total now is 16.1–25.3 Myr.")
  expect tab.texts(css(".offer")).last() == "Sister of Aus one 16.1–25.3"
  tab.click("Cancel")
  tab.click(css("{row("Node 1")} .tree-arrow"))
  expect tab.texts(css(".folded")) == ["16.1–25.3 inside"]
}

test "ages, bars and downloads keep every digit" {
  study = study_of(precise, tree: sisters)
  tab = open_study(study)
  expect facts(tab, "Aus one") == ["100.27–96.13 Ma"]
  expect tab.attribute(css("{row("Bus two")} .certain"), "data-tip")
    == "Certainly missing: 96.13–80 Ma"

  gaps = download_gaps(tab)
  expect gaps.last() == "Whole tree,,,,16.13,25.27,"
  expect gaps.has("Bus two,species,80,75,16.13,25.27,B1")
  choose_in_study_menu(tab, "Save a copy")
  expect tab.downloads()[1].text() == write_study(study)
}

test "the total without a key find is shortened, and its dates aren't" {
  tab = open_sisters(finds: "{precise}\nA2, Aus one, 90.07, 85.01")
  expect tab.texts(css(".key-table tbody tr:has(td + td)")).first()
    == "A1 Aus one 100.27–96.13 Aus one → 90.07–85.01 Node 1 → 90.07–85.01 5–15.1 Myr Set aside"
  expect tab.is_visible("Without it, 5–15.1 Myr are missing.")
  tab.click(name_of("Aus one"))
  expect tab.is_visible("Without it, the date is 90.07–85.01 Ma.")
}

test "Place by genus offers the total as the headline will read" {
  tab = open_study(study_of(precise, tree: "(Aus,Bus);"))
  tab.click(css(".total button"))
  expect tab.texts(css(".totals p")).last() == "With the ticked lines: 16.1–25.3 Myr, in 1 piece"
  tab.click("Place")
  expect total(tab) == "16.1–25.3"
}

test "a total from stages is shortened, and the stages' ages aren't" {
  finds = "A1, Aus one, Rupelian, Rupelian\nB1, Bus two, Holocene, Holocene"
  tab = open_sisters(finds: finds)
  expect total(tab) == "27.8–33.9" and download_gaps(tab).last() == "Whole tree,,,,27.8083,33.9,"
  expect facts(tab, "Bus two") == ["0.0117–0 Ma", "27.8–33.9 Myr"]
}

fn headline(tab: BrowserTab) -> (Text, Text) { (total(tab), tab.texts(css(".change")).join("")) }

test "a change that doesn't show in the total is called slight, unless it made no difference" {
  tab = open_sisters(finds: precise)
  paste_correction(tab, "A1, Aus one, 100.28, 96.12")
  expect headline(tab) == ("16.1–25.3", "The last change made only a slight difference.")
  paste_correction(tab, "A1, Aus one, 90.98, 86.02")
  expect headline(tab) == ("6–16", "It was 16.1–25.3 before the last change.")
  paste_correction(tab, "A1, Aus one, 90.98, 86.02, North cliff")
  expect headline(tab) == ("6–16", "The last change made no difference.")
}

test "an Ice Age study keeps two figures" {
  tab = open_sisters(finds: "A1, Aus one, 0.0458, 0.0443\nB1, Bus two, 0.013, 0.012")
  expect total(tab) == "0.031–0.034"
  paste_correction(tab, "A1, Aus one, 1.282, 0.445")
  expect total(tab) == "0.43–1.3"
}

test "a total is added up before it's shortened" {
  later = ["Bus two", "Cus three", "Dus four"]
  finds = later.map(name => "F {name}, {name}, 17.96, 15.04").join("\n")
  tab = open_study(
    study_of("A1, Aus one, 20, 20\n{finds}", tree: "(Aus_one,Bus_two,Cus_three,Dus_four);")
  )
  expect later.map(name => gap(tab, name)) == ["2–5", "2–5", "2–5"] and total(tab) == "6.1–14.9"
}

test "a gap of one year is still certain" {
  tab = open_sisters(finds: "A1, Aus one, 100, 80.000001\nB1, Bus two, 80, 75")
  expect tab.texts(css(".row-gap .sure")) == ["0.000001–25"]
  expect not tab.overflows_horizontally(css(".row-gap"))
}

test "a figure that's short already reads as it did" {
  expect total(open_tab("/", browser: "laptop")) == "64.5–98"
  expect total(open_sisters(finds: "A1, Aus one, 10, 10\nB1, Bus two, 7.5, 7.5")) == "2.5"
}

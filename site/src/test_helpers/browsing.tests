// Opens the page, works it and reads it back, as a person would.
import test_tabs { BrowserTab, css, open_blank_tab, role }
import ../rules/branches { Tree }
import ../rules/studies { Study, empty_study, write_study }
import ./sample_studies { after_pasting, sisters, study_of }
import ./samples { branches_in }

const specimens = """
  A1, Aus one, 100, 96, North cliff
  A2, Aus one, 85, 82, South cliff
  B1, Bus two, 80, 75
  C1, Cus three, 62, 60
  """

// Opens the page on a study that's small enough to work out by hand. Pair waits 16 to 25 for Aus,
// and Cus waits 13 to 20 for Bus. Bus's own age cancels out, so the total is 34 to 40.
pub fn open_small_study(more_finds: Str = "") -> BrowserTab {
  tops = branches_in("(Aus one, (Bus two, Cus three) Pair) Root;")
  study = Study { ..empty_study, title: "Small", trees: [Tree { name: "First tree", tops }] }
  open_study(after_pasting("{specimens}\n{more_finds}", study))
}

// Opens the page on two sisters, Aus one and Bus two, with any finds that are given.
pub fn open_sisters(finds: Str = "") -> BrowserTab { open_study(study_of(finds, tree: sisters)) }

pub fn open_study(study: Study) -> BrowserTab { open_saved_text(write_study(study)) }

// Opens the page in a browser that has this text as its saved study.
pub fn open_saved_text(text: Str) -> BrowserTab {
  tab = open_blank_tab()
  tab.store(:local, "study", text)
  tab.visit("/")
  tab
}

// The page hears this as another tab's save.
pub fn save_elsewhere(tab: BrowserTab, study: Study) {
  tab.store(:local, "study", write_study(study))
}

pub fn choose_in_study_menu(tab: BrowserTab, item: Str) {
  tab.click(css(".study-menu"))
  tab.click(role(:menuitem, item))
}

pub fn choose_in_trees_menu(tab: BrowserTab, item: Str) {
  tab.click("Trees")
  tab.click(role(:menuitem, item))
}

// Pasting anywhere on the page opens the dialog for finds. Nothing is added yet.
pub fn paste_list(tab: BrowserTab, list: Str) { tab.paste(css("h1"), list) }

// Replaces the saved find that has this line's label.
pub fn paste_correction(tab: BrowserTab, line: Str) {
  paste_list(tab, line)
  tab.click("Replace 1 find")
}

// The table of all finds has to be on show.
pub fn edit_find(tab: BrowserTab, label: Str, field: Str, text: Str) {
  tab.click("Edit {label}")
  tab.type(field, text)
  tab.click("Save")
}

pub fn add_tree(tab: BrowserTab, newick: Str) {
  choose_in_trees_menu(tab, "Paste a Newick tree…")
  tab.type("Newick", newick)
  tab.click("Add the tree")
}

pub fn add_group(tab: BrowserTab, name: Str) {
  tab.click("New group")
  tab.type("Name", name)
  tab.click("Save")
}

// Downloads the gaps, and returns the CSV's lines.
pub fn download_gaps(tab: BrowserTab) -> List<Text> {
  choose_in_study_menu(tab, "Download the gaps as CSV")
  file = tab.downloads().last() else panic("a file is downloaded")
  file.text().lines().map(line => Text(line))
}

// The outline's names, each after a dot for every group that it's in.
pub fn outline(tab: BrowserTab) -> Text {
  tab.texts(css(".row-name > span"))
    .map(taxon => {
      level = tab.attribute(css(row(taxon)), "aria-level")?.to_int() else 1
      "{".".repeat(level - 1)}{taxon}"
    })
    .join(" ")
}

pub fn name_of(taxon: Str) -> Text { css("[data-taxon='{taxon}'] > span") }

pub fn total(tab: BrowserTab) -> Text { tab.texts(css(".total strong")).join("") }

// A selector for the outline's row for a taxon.
pub fn row(name: Str) -> Text { "[role=treeitem]:has([data-taxon='{name}'])" }

pub fn gap(tab: BrowserTab, name: Str) -> Text { tab.texts(css("{row(name)} .row-gap")).join("") }

// The ages that a row's marks of one kind span.
pub fn drawn(tab: BrowserTab, name: Str, kind: Str) -> List<Text> {
  measured(tab, css("{row(name)} .{kind}"))
}

// Measures against the axis' first and last ticks, to the nearest million years.
pub fn measured(tab: BrowserTab, marks: Str) -> List<Text> {
  if tab.count(marks) == 0 { return [] }
  tab.bounding_boxes(marks).map(box => {
    "{age_at(tab, box.x).to_fixed(0)}–{age_at(tab, box.x + box.width).to_fixed(0)}"
  })
}

fn age_at(tab: BrowserTab, x: F64) -> F64 {
  places = tab.bounding_boxes(css(".tick")).map(box => box.x + box.width / 2.0)
  ages = tab.texts(css(".tick")).filter_map(text => text.to_float())
  last = ages.size - 1
  ages[0] + (ages[last] - ages[0]) * (x - places[0]) / (places[last] - places[0])
}

// A button in the side panel. The tables below may have the same one.
pub fn in_panel(label: Str) -> Text { css("aside [aria-label='{label}']") }

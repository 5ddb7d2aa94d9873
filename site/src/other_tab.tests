// A dialog never changes anything but what it showed, whatever another tab does meanwhile.
import test_tabs { BrowserTab, css, open_tab, wait }
import ./examples
import ./rules/studies { Study, empty_study, write_study }
import ./test_helpers/browsing {
  choose_in_trees_menu, in_panel, name_of, open_sisters, open_study, paste_correction, paste_list,
  save_elsewhere, total,
}

with test_tabs

const notice = "The study changed in another tab."
const two_finds = "A1, Aus one, 100, 96\nB1, Bus two, 80, 75"
const older_a1 = "A1, Aus one, 120, 110"

test "an open Edit dialog doesn't take back another tab's correction" {
  first = open_sisters(finds: two_finds)
  first.click("All finds (2)")
  first.click("Edit A1")
  first.type("Where it was found", "Ohio")
  second = open_tab("/")
  paste_correction(second, older_a1)
  expect first.count(css("dialog")) == 0
  expect first.is_visible(notice) and not second.is_visible(notice)
  second.click("All finds (2)")
  for tab in [first, second] {
    expect tab.texts(css(".finds-table tbody tr:first-child td"))[..4]
      == ["A1", "Aus one", "120–110", ""]
    expect total(tab) == "30–45"
  }
}

test "Paste finds stays open with its text, and says what it would do to the study as it now is" {
  first = open_sisters(finds: two_finds)
  paste_list(first, "A1, Aus one, 100, 96")
  paste_correction(open_tab("/"), older_a1)
  expect first.value("Finds") == "A1, Aus one, 100, 96" and first.is_visible(notice)
  expect first.is_visible("Replaces Aus one, 120–110") and first.is_enabled("Replace 1 find")
}

type Dialog =
  | edit_find
  | move_branch
  | place_by_genus
  | rename_branch
  | new_group
  | rename_tree
  | rename_study
  | delete_taxon
  | replace_study
  | discard_unread

fn Dialog.open_in(self, tab: BrowserTab) {
  hyneria = name_of("Hyneria lindae")
  clicks: List<Text> = match self {
    :edit_find => ["All finds (12)", "Edit T-03"]
    :move_branch => [hyneria, "Move…"]
    :place_by_genus => ["Trees", "Place by genus…"]
    :rename_branch => [name_of("Node 1"), "Rename"]
    :new_group => ["New group"]
    :rename_tree => ["Trees", "Rename this tree…"]
    :rename_study => [css(".study-menu"), "Rename the study…"]
    :delete_taxon => [hyneria, "Delete"]
    :replace_study => [css(".study-menu"), "Start an empty study"]
    :discard_unread => ["Discard it"]
  }

  for target in clicks { tab.click(target) }
}

test "every other dialog closes without acting, whatever another tab does, and stays closed" {
  set_time_limit(120s)
  dialog = Dialog.all[each(0..Dialog.all.size)]
  study = Study { ..examples.tetrapods(), title: "Mine" }
  tab = open_study(study)
  tab.store(:local, "study.unread", "damaged")
  var corrected = copy study
  corrected.finds[2].locality = "Ohio"
  for next in [corrected, Study { ..study, shown: 1 }, empty_study] {
    dialog.open_in(tab)
    expect tab.count(css("dialog")) == 1
    save_elsewhere(tab, next)
    expect tab.count(css("dialog")) == 0 and tab.is_visible(notice)
    expect tab.stored(:local, "study") == write_study(next)
    expect tab.stored(:local, "study.unread") == "damaged"

    // The other tab undoes its change, which brings back whatever the dialog was about.
    save_elsewhere(tab, study)
    expect tab.count(css("dialog")) == 0
  }
}

test "Paste a tree stays open with its text, and adds to what the other tab saved" {
  first = open_sisters(finds: two_finds)
  choose_in_trees_menu(first, "Paste a Newick tree…")
  first.type("Newick", "(Bus_two,Aus_one)Both;")
  paste_correction(open_tab("/"), older_a1)
  expect first.value("Newick") == "(Bus_two,Aus_one)Both;"
  first.click("Add the tree")
  expect first.is_visible("Both") and total(first) == "30–45"
}

test "a box that was ticked to replace the example doesn't take another tab's later work too" {
  study = Study { ..examples.tetrapods(), title: "Mine" }
  tab = open_study(study)
  paste_list(tab, "Aus one, 9, 8")
  tab.click("Replace the example and your changes to it")
  save_elsewhere(tab, Study { ..study, title: "Theirs" })
  tab.click("Add 1 find")
  expect tab.is_visible("Theirs") and tab.is_visible("All finds (13)")
}

test "the notice shows once, and waits until it's dismissed or this tab makes a change" {
  tab = open_sisters(finds: two_finds)
  for title in ["One", "Two"] { save_elsewhere(tab, Study { ..examples.tetrapods(), title }) }
  tab.click(name_of("Tetrapoda"))
  wait(10m)
  expect tab.screen().split_text(notice).list().size == 2
  tab.click(each("OK", in_panel("Set aside T-07")))
  wait(1s)
  expect not tab.is_visible(notice)
}

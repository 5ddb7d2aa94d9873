// Whatever a curator has made, the page doesn't throw it away unless they say so.
import test_tabs { BrowserTab, css }
import ./examples
import ./rules/branches { Tree }
import ./rules/studies { Study, empty_study, read_study, write_study }
import ./test_helpers/browsing { choose_in_study_menu, open_study, paste_list }

with test_tabs

type Work = move | new_group | taxon_name | new_tree | tree_name | title | setting_aside | deletion

fn worked_on(work: Work) -> Study {
  var study = examples.tetrapods()
  match work {
    :move => study.move_branch("Hyneria lindae", :top)
    :new_group => _ = study.add_group("Mine")
    :taxon_name => _ = study.rename_taxon("Node 1", "Mine")
    :new_tree => study.add_tree(Tree { name: "Mine" })
    :tree_name => study.rename_tree("Mine")
    :title => study.retitle("Mine")
    :setting_aside => study.set_aside("T-07", true)
    :deletion => study.remove_find("T-08")
  }

  study
}

fn saved_in(tab: BrowserTab) -> Study? { read_study(try tab.stored(:local, "study")) }

test "no work on the example is lost to anything that starts another study" {
  set_time_limit(120s)
  study = worked_on(Work.all[each(0..Work.all.size)])
  tab = open_study(study)
  for item in ["Start an empty study", "Example: The first dinosaurs"] {
    choose_in_study_menu(tab, item)
    tab.click("Cancel")
  }

  tab.add_file("Other.json", "application/json", write_study(empty_study).bytes)
  tab.type(css("#study-file"), "Other.json")
  tab.click("Cancel")
  expect saved_in(tab) == study

  paste_list(tab, "X1, Hyneria lindae, 9, 8")
  tab.click("Add 1 find")
  var after = saved_in(tab) else panic("the study is saved")
  after.remove_find("X1")
  expect after == study
}

test "a changed example is replaced only if the box is ticked in that very paste" {
  tab = open_study(worked_on(:new_tree))
  paste_list(tab, "Aus one, 9, 8")
  tab.click("Replace the example and your changes to it")
  tab.click("Cancel")
  tab.click("Paste finds")
  expect not tab.is_checked("Replace the example and your changes to it")
  tab.click("Replace the example and your changes to it")
  tab.click("Add 1 find")
  expect saved_in(tab)?.finds.size == 1
}

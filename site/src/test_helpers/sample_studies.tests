// Builds studies from trees and lists, by the same calls as the page makes.
import ../rules/branches { Tree }
import ../rules/pasting { read_pasted }
import ../rules/studies { Study, empty_study }
import ./samples { branches_in }

// An empty study, once any tree and then the list have been pasted.
pub fn study_of(list: Str, tree: Str = "") -> Study {
  var study = empty_study
  if not tree.is_empty() {
    study.add_tree(Tree { name: "Pasted tree", tops: branches_in(tree) })
  }

  after_pasting(list, study)
}

pub fn after_pasting(list: Str, take study: Study) -> Study {
  study.add_finds(read_pasted(list, study).finds_to_save())
  study
}

// A list with one find of each.
pub fn list_naming(names: [Text]) -> Text { names.map(name => "F {name}, {name}, 9, 8").join("\n") }

pub const horses = """
  M1, Mesohippus bairdi, 34, 32
  M2, Mesohippus westoni, 38, 36
  M3, Mesohippus sp., 42, 40
  P1, Parahippus leonensis, 19, 18
  E1, Equus simplicidens, 4, 3
  E2, Equus ferus, 2, 1
  """

pub const sisters = "(Aus_one,Bus_two);"

import test_tabs { BrowserTab, css, role }
import ../rules/branches { Tree }
import ../rules/studies { Study, empty_study }
import ../test_helpers/browsing {
  add_group, add_tree, choose_in_trees_menu, gap, open_study, outline, paste_list, save_elsewhere,
  total,
}
import ../test_helpers/sample_studies { horses, list_naming, study_of }
import ../test_helpers/samples { buried, group, species }

with test_tabs

const of_genera = "(Mesohippus,(Parahippus,Equus));"

fn open_dialog(tab: BrowserTab) { choose_in_trees_menu(tab, "Place by genus…") }

fn lines(tab: BrowserTab) -> List<Text> { tab.texts(css(".proposals p")) }

fn boxes(tab: BrowserTab) -> List<Text> { tab.texts(css(".proposals label:has(:checked)")) }

fn offer(tab: BrowserTab) -> Text { tab.texts(css(".totals p")).join(" / ") }

test "a pasted tree of genera takes its species, as one step of Undo" {
  tab = open_study(empty_study)
  add_tree(tab, of_genera)
  paste_list(tab, horses)
  tab.click("Add 6 finds")
  expect tab.texts(css(".rival-total")) == ["0 Myr, in 6 pieces", "0 Myr, in 6 pieces"]

  open_dialog(tab)
  expect boxes(tab) == ["Mesohippus", "Parahippus", "Equus"]
  expect lines(tab) == [
    "Into Mesohippus: Mesohippus bairdi, Mesohippus westoni.",
    "Into Parahippus: Parahippus leonensis.",
    "Into Equus: Equus simplicidens, Equus ferus.",
  ]
  expect offer(tab) == "Now: 0 Myr, in 6 pieces / With the ticked lines: 40–47 Myr, in 1 piece"
  expect tab.has_text(role(:dialog), "nesting them afterward can lower the total")
  tab.click("Place")
  expect outline(tab)
    == "Node 2 .Mesohippus ..Mesohippus bairdi ..Mesohippus westoni .Node 1 ..Parahippus ...Parahippus leonensis ..Equus ...Equus simplicidens ...Equus ferus"
  expect (total(tab), gap(tab, "Equus")) == ("40–47", "14–16")
  expect tab.texts(css(".rival-total")) == ["0 Myr, in 6 pieces", "40–47 Myr"]

  open_dialog(tab)
  expect tab.is_visible("There’s nothing to place.") and tab.is_disabled("Place")
  tab.click("Cancel")
  tab.click("Undo")
  expect tab.texts(css(".rival-total")) == ["0 Myr, in 6 pieces", "0 Myr, in 6 pieces"]
}

test "the offer follows the ticks, which start afresh each time" {
  tab = open_study(study_of(horses, tree: of_genera))
  open_dialog(tab)
  for genus in ["Mesohippus", "Parahippus", "Equus"] { tab.click(role(:checkbox, genus)) }
  expect tab.is_disabled("Place") and offer(tab).ends_with("lines: 0 Myr, in 6 pieces")
  tab.click(role(:checkbox, "Mesohippus"))
  expect not tab.is_disabled("Place") and offer(tab).ends_with("lines: 2–6 Myr, in 4 pieces")
  tab.click("Cancel")
  expect tab.is_disabled("Undo")

  open_dialog(tab)
  tab.click(role(:checkbox, "Equus"))
  expect offer(tab).ends_with("lines: 23–30 Myr, in 3 pieces")
  tab.click("Place")
  expect total(tab) == "23–30" and tab.has_text(css(".pieces"), "is in 3 pieces")
  expect outline(tab).ends_with("..Equus Equus simplicidens Equus ferus")
}

test "a genus that's held back has no tick box, and one from New group is offered" {
  newick = "(Mesohippus_westoni,(Mesohippus_bairdi,(Parahippus_leonensis,Equus_ferus)));"
  tab = open_study(study_of(horses, tree: newick))
  open_dialog(tab)
  expect tab.texts(css(".held")) == ["Mesohippus"] and tab.count(role(:checkbox)) == 0
  expect lines(tab) == [
    "Held back, since the smallest branch with all its kin has another name: Parahippus leonensis.",
  ]
  expect tab.is_disabled("Place")
  tab.click("Cancel")

  add_group(tab, "Equus")
  open_dialog(tab)
  expect lines(tab)[1..] == ["Equus goes around Equus ferus. Into Equus: Equus simplicidens."]
  tab.click("Place")
  expect outline(tab).ends_with("...Equus ....Equus ferus ....Equus simplicidens Mesohippus")
}

test "a line names the group that's replaced, and each place that species go to" {
  finds = list_naming(["Aus sp.", "Aus two", "Aus (Bus) three", "Aus four", "Dus sp."])
  tab = open_study(study_of(finds, tree: "(('Aus (Bus)',Aus_one),Dus_one);(Dus_two,Eus);"))
  open_dialog(tab)
  expect lines(tab) == [
    "Aus replaces the unnamed group of Aus (Bus), Aus one. Into Aus: Aus two, Aus four. Into Aus (Bus): Aus (Bus) three.",
    "Held back, since its kin are in different pieces.",
  ]
}

test "a genus can be held back by the depth" {
  tops = [buried(group("Aus", []), max_levels), species("Aus one")]
  tab = open_study(Study { ..empty_study, trees: [Tree { name: "Deep", tops }] })
  open_dialog(tab)
  expect lines(tab) == ["Held back, since the tree would be more than 100 levels deep."]
}

test "what's offered after another tab's change follows it, and is what's placed" {
  tab = open_study(study_of(horses, tree: of_genera))
  open_dialog(tab)
  save_elsewhere(tab, study_of(horses))
  expect tab.count(role(:dialog)) == 0
  open_dialog(tab)
  expect boxes(tab) == ["Mesohippus"] and offer(tab).ends_with("lines: 2–6 Myr, in 4 pieces")
  tab.click("Place")
  expect total(tab) == "2–6" and tab.has_text(css(".pieces"), "is in 4 pieces")
}

test "the warning of pieces has the button only while it could place something" {
  button = css(".total button", text: "Place by genus…")
  tab = open_study(
    study_of(list_naming(["Aus sp.", "Bus sp."]), tree: "(Aus_one,Bus_one,Aus_two);")
  )
  tab.click(button)
  tab.click("Place")
  expect tab.has_text(css(".pieces"), "is in 2 pieces") and tab.count(button) == 0

  // The button had the focus, and the keys still work now that it's gone.
  tab.press("ctrl+z")
  expect tab.count(button) == 1
}

// Each genus has a find of its own, and its species' finds are a million years apart.
fn crowded(genera: Int) -> Study {
  letters = "abcdefghijklmnopqrstuvwxyz"
  words = List.filled_by(500, at => "{Char(letters[at / 26])}{Char(letters[at % 26])}us")
  broad = words[..genera].map(word => "G{word} sp., 900, 900")
  exact = List.filled_by(500, at => "G{words[at % genera]} {words[at]}, {at}, {at}")
  study_of((broad + exact).join("\n"))
}

test "with 500 waiting species, the totals and the buttons stay in sight on a phone" {
  set_time_limit(120s)
  (genera, before, after) = each(
    (1, "124750 Myr, in 1 piece", "0 Myr, in 501 pieces"),
    (250, "62500 Myr, in 250 pieces", "62250 Myr, in 252 pieces"),
  )

  tab = open_study(crowded(genera))
  tab.resize(390, 700)
  open_dialog(tab)
  expect lines(tab).size == genera and offer(tab).ends_with("lines: {before}")
  expect not tab.overflows_horizontally(css("dialog, .proposals"))
  expect tab.bounding_boxes(css(".totals, dialog footer")).all(box => box.y + box.height < 700.0)
  tab.click(css(".proposals li:last-child input"))
  expect offer(tab).ends_with("lines: {after}")
}

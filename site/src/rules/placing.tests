import ../test_helpers/descriptions { in_full, proposal_text }
import ../test_helpers/sample_studies { horses, list_naming, study_of }
import ../test_helpers/samples { buried, group, species }
import ./branches { max_levels }
import ./finds { Evidence }
import ./newick { write_newick }
import ./studies { Study, empty_study, read_study, write_study }
import ./surveys { Survey, survey }

fn placed(take study: Study, unticked: List<Text> = []) -> Study {
  study.place_by_genus(Set.of(unticked))
  study
}

fn newick_of(study: Study) -> Text { write_newick(study.tree().tops).replace("\n", " ") }

fn survey_of(study: Study) -> Survey { survey(study.tree(), Evidence(study.finds)) }

fn score(study: Study) -> Text {
  "{in_full(survey_of(study).total)} in {survey_of(study).pieces}"
}

fn lines(study: Study) -> List<Text> { proposals_for(study.tree().tops).map(proposal_text) }

test "a tree of genera takes its species" {
  before = study_of(horses, tree: "(Mesohippus,(Parahippus,Equus));")
  after = placed(before)
  expect (score(before), lines(before).size, score(after)) == ("0 in 6", 3, "40–47 in 1")
  expect newick_of(after)
    == "((Mesohippus_bairdi,Mesohippus_westoni)Mesohippus,((Parahippus_leonensis)Parahippus,(Equus_simplicidens,Equus_ferus)Equus));"
  expect survey_of(after).readings.get("Equus")?.ghost.map(it => in_full(it.length())) == "14–16"
  expect lines(after) == [] and after.trees[0] == before.trees[0]
}

test "the taxa of an unticked line go on waiting" {
  after = placed(study_of(horses, tree: "(Mesohippus,(Parahippus,Equus));"), unticked: ["equus"])
  expect score(after) == "23–30 in 3"
  expect newick_of(after).ends_with("Parahippus,Equus)); Equus_simplicidens; Equus_ferus;")
}

test "a genus replaces the unnamed group of its species, and dates none of them" {
  before = study_of(
    horses,
    tree: "((Mesohippus_bairdi,Mesohippus_westoni),(Parahippus_leonensis,(Equus_simplicidens,Equus_ferus)));",
  )
  after = placed(before)
  expect (score(before), score(after)) == ("36–43 in 2", "40–47 in 1")
  expect newick_of(after)
    == "((Mesohippus_bairdi,Mesohippus_westoni)Mesohippus,(Parahippus_leonensis,(Equus_simplicidens,Equus_ferus)));"

  readings = survey_of(after).readings
  expect readings.get("Mesohippus")?.first.text() == "42–40"
  expect readings.get("Mesohippus westoni")?.first.text() == "38–36"
  expect readings.get("Mesohippus westoni")?.ghost?.length().most == 0
}

test "a genus that isn't one lineage is held back, and one from New group counts" {
  var study = study_of(
    horses,
    tree: "(Mesohippus_westoni,(Mesohippus_bairdi,(Parahippus_leonensis,Equus_ferus)));",
  )
  expect lines(study) == ["Mesohippus held by Parahippus leonensis"] and placed(study) == study
  _ = study.add_group("Equus")
  expect newick_of(placed(study))
    == "(Mesohippus_westoni,(Mesohippus_bairdi,(Parahippus_leonensis,(Equus_ferus,Equus_simplicidens)Equus))); Mesohippus;"
}

test "with no tree, a genus takes its species at the top, and no genus is made" {
  after = placed(study_of(horses))
  expect score(after) == "2–6 in 4"
  expect newick_of(after)
    == "(Mesohippus_bairdi,Mesohippus_westoni)Mesohippus; Parahippus_leonensis; Equus_simplicidens; Equus_ferus;"
}

test "one genus is placed while others are held back" {
  before = study_of(
    list_naming(["Aus sp.", "Bus sp.", "Bus three", "Cus sp.", "Dus sp."]),
    tree: "((Aus_one,Aus_two)Aidae,(Bus_one,Bus_two,Cus_one),Dus_one);(Dus_two,Eus_one);",
  )
  expect lines(before)
    == ["Aus held by Aidae", "Bus held by Cus one", "Cus around Cus one", "Dus in pieces"]
  expect newick_of(placed(before))
    == "((Aus_one,Aus_two)Aidae,(Bus_one,Bus_two,(Cus_one)Cus),Dus_one); (Dus_two,Eus_one); Aus; Bus; Bus_three; Dus;"
}

test "a subgenus comes before its genus, whatever the capitals or later words" {
  finds = list_naming([
    "Ostrea (Lopha) marshii", "Ostrea sp.", "OSTREA ANGASI", "Gryphaea arcuata Lamarck",
    "Gryphaea (Bilobissa) sp.", "Gryphaeostrea eversa",
  ])
  expect newick_of(placed(study_of(finds, tree: "(('Ostrea (Lopha)',Ostrea_edulis),Gryphaea);")))
    == "((('Ostrea (Lopha) marshii')'Ostrea (Lopha)',Ostrea_edulis,OSTREA_ANGASI)Ostrea,(Gryphaea_arcuata_Lamarck)Gryphaea); 'Gryphaea (Bilobissa)'; Gryphaeostrea_eversa;"
}

test "a tip that's written with “sp.” is kin, and stays undated" {
  finds = list_naming(["Allosaurus sp.", "Allosaurus fragilis"])
  after = placed(study_of(finds, tree: "(Allosaurus_sp.,Ceratosaurus_nasicornis);"))
  expect newick_of(after)
    == "((Allosaurus_sp.,Allosaurus_fragilis)Allosaurus,Ceratosaurus_nasicornis);"
  expect not survey_of(after).readings.has("Allosaurus sp.")
}

test "a genus that would be too deep changes nothing, and the rest is placed and can be saved" {
  deep = buried(group("Pair", [group("Aus (Cus)", []), species("Bus one")]), max_levels - 2)
  waiting = [group("Aus", []), species("Aus one"), species("Aus (Cus) two"), group("Bus", [])]
  after = placed(Study { ..empty_study, trees: [Tree { name: "Deep", tops: [deep] + waiting }] })
  expect after.tree().tops[1..] == waiting[..3] and lines(after) == ["Aus too deep"]
  expect write_newick([after.tree().branch("Pair") else panic("it stays")])
    == "('Aus (Cus)',(Bus_one)Bus)Pair;"
  expect read_study(write_study(after)) == after
}

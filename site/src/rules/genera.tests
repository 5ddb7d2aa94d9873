import ../test_helpers/descriptions { proposal_text }
import ../test_helpers/samples { branches_in, buried, group, species }

fn lines(tops: [Branch]) -> Text { proposals_for(tops).map(proposal_text).join("; ") }

fn proposed(newick: Str) -> Text { lines(branches_in(newick)) }

test "a genus goes around the smallest branch that holds its placed kin" {
  expect proposed("(Aus_one,Bus_one);Aus") == "Aus around Aus one"
  expect proposed("((Aus_one,AUS_TWO),Bus_one);Aus") == "Aus around Node 1"
  expect proposed("(Aus_one,Aus_two)'Aus (Cus)';Aus") == "Aus around Aus (Cus)"
  expect proposed("((Aus_one)Aidae,Ausus_one);Aus") == "Aus around Aus one"
}

test "a genus is held back by the first other name in that branch, and so are its species" {
  expect proposed("(Aus_one,Bus_one,Aus_two)Aidae;Aus") == "Aus held by Aidae"
  expect proposed("((Cus_one,Aus_one),Bus_one,Aus_two);Aus") == "Aus held by Cus one"
  expect proposed("('Aus (Cus)',Bus,Aus_two);Aus;'Aus (Cus) one'") == "Aus held by Bus"
  expect proposed("(Aus_one,Bus_one);(Aus_two,Cus);Aus_three;Aus") == "Aus in pieces"
}

test "a species goes to the longest name that its own begins with, word for word" {
  expect proposed("(Aus,'Aus (Bus)');'Aus (Bus) one';'Aus (Cus) two';Ausus_one")
    == "Aus (Bus) one in Aus (Bus), Aus (Cus) two in Aus"
  expect proposed("(Aus,Aus_one);Aus_one_minor") == "Aus one minor in Aus"
  expect proposed("(Bus)Crown_birds;Crown_birds_proper;Crown_birdsnest")
    == "Crown birds proper in Crown birds"
}

test "a waiting group of several words is never moved or filled" {
  expect proposed("'Aus (Bus)';'Aus (Bus) one'") == ""
  expect proposed("Aus;'Aus (Bus)';'Aus (Bus) one'") == "Aus (Bus) one in Aus"
}

test "there's no line where there's nothing to place" {
  expect proposed(each("", "Aus", "Aus_one;Aus_two", "(Aus,Aus_one)", "(Aus_one,Bus);Aus_two"))
    == ""
}

test "an unnamed group is no kin of a genus called Node" {
  expect proposed("(Aus,Bus);Node;Node_1_a") == "Node 1 a in Node"
}

test "a line is named as its genus is spelled" {
  expect proposals_for(branches_in("AUS_ONE;Aus;BUS_X_ONE;(Cus)Bus_x")).map(it => copy it.name)
    == ["Aus", "Bus"]
}

test "any kind of space parts the words of a saved name" {
  expect lines([group("Aus", []), species("Aus\u{a0}one")]) == "Aus\u{a0}one in Aus"
}

// The deepest level at which the first branch can be, if the others are still to be placed.
fn deepest(newick: Str) -> Int {
  tops = branches_in(newick)
  var level = max_levels + 1 - levels(tops[..1])
  while lines([buried(tops[0], level)] + tops[1..]) == "Aus too deep" { level -= 1 }
  level
}

test deepest {
  "Aus;Aus_one"                              => 99
  "Aus_one;Aus"                              => 99
  "(Aus_one,Aus_two);Aus;Aus_three"          => 99
  "(Aus_one,Aus_two)'Aus (Bus)';Aus"         => 98
  "'Aus (Bus)';Aus;Aus_one"                  => 99
  "'Aus (Bus)';Aus;Aus_one;'Aus (Bus) two'"  => 98
  "('Aus (Bus)')Aus;Aus_one;'Aus (Bus) two'" => 98
}

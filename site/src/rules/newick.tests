import ../test_helpers/samples { group, knowing, sample, species, species_taxon }
import ./branches { Tree, taxa_in }

fn read(text: Str) -> List<Branch> { read_newick(text, Map()) }

fn problem(text: Str) -> Text {
  write_newick(read(text)) catch e { e.message }
}

test "lengths, support values and comments are skipped" {
  expect read("[&R] (Aus_bus:1.5, ('Cus d''us':2, Eus)95/100:0.1 [x]) Root:0;") == [
    group("Root", [species("Aus bus"), group("Node 1", [species("Cus d'us"), group("Eus", [])])]),
  ]
}

expect problem("(A,B") == "Expected a comma or a closing bracket at line 1, column 5."
expect problem("(A,,B);") == "Expected a name at line 1, column 4."
expect problem("(A,B));") == "Expected the end of the tree at line 1, column 6."
expect problem("(A,'B);") == "Expected a closing quote at line 1, column 8."
expect problem("(A,(B,a));") == "a is in the tree twice."
expect problem("(".repeat(5000)) == "A tree can be at most 100 levels deep."

test "a species can't be given members" {
  known = knowing([species_taxon("Aus bus")])
  expect read_newick("(B,C)Aus_bus;", known) fails Mistake { .. }
}

test "a tree reads back as it was written" (seed: u32) {
  tops: List<Branch> = [sample(seed).tree, species("O'Hara_s (1) sp:"), group("Empty", [])]
  known = knowing(taxa_in(tops))
  expect read_newick(write_newick(tops), known) == tops
}

test "whatever is read is a sound tree" (picks: List<u8>) {
  pieces = ["(", "(", ")", ")", ",", ",", ";", "A", "a", "B_c", "Node_1", "'", ":", "[", "]", "9"]
  tops = read(picks.map(at => pieces[at % pieces.size]).join("")) catch _ { return }
  expect Tree { name: "Read", tops }.is_sound()
}

test "a name after a branch length isn't dropped when its comma is missing" {
  expect read(each("(Aus_bus:1\nCus_dus,Eus_fus);", "(Aus_bus,Cus_dus):0.1 Root;")) fails Mistake {
    ..,
  }
}

test "a tree that lacks any one character keeps all of its names, or is refused" {
  length = each("", ":1", ": 2.5e-3 ", ":NaN")
  other = each("", ":3")
  whole = "((Aus{length}, Bus{other})Cus{length},Dus{other})Eus{length};"
  names = ["Aus", "Bus", "Cus", "Dus", "Eus"]
  expect write_newick(read(whole)) == "((Aus,Bus)Cus,Dus)Eus;"

  at = each(0..whole.size)
  damaged = "{whole[..at]}{whole[at + 1..]}"
  kept = write_newick(read(damaged)) catch _ { return }
  expect names.filter(name => damaged.contains(name) and not kept.contains(name)) == []
}

import ./samples { group, sample, species }

const tree = Tree {
  name: "Test",
  tops: [group("T", [species("a"), group("P", [species("b"), species("c")])]), species("d")],
}

fn outline(branches: [Branch]) -> Text {
  branches
    .map(it => {
      if it.taxon.rank == :group { "{it.taxon.name}({outline(it.members)})" } else { it.taxon.name }
    })
    .join(" ")
}

expect outline(tree.moved("d", :inside("P")).tops) == "T(a P(b c d))"
expect outline(tree.moved("d", :before("c")).tops) == "T(a P(b d c))"
expect outline(tree.moved("d", :beside("P")).tops) == "T(a Node 1(P(b c) d))"
expect outline(tree.moved("P", :top).tops) == "T(a) d P(b c)"
expect outline(tree.dissolved("P").tops) == "T(a b c) d"
expect outline(tree.renamed("P", "Q").tops) == "T(a Q(b c)) d"

test "a branch can't go into itself, or into a species" {
  expect tree.moved(
    "T",
    each(Place.inside("T"), :inside("P"), :beside("c")),
  ) fails MoveError.into_itself
  expect tree.moved("d", :inside("a")) fails MoveError.into_species
  expect tree.moved("d", :beside("gone")) fails MoveError.no_such_branch
}

test "an unnamed group goes once it says nothing" {
  paired = tree.moved("d", :beside("a"))
  expect paired.moved("d", :top) == tree
  expect tree.moved("c", :beside("b")) == tree
}

test "a new group doesn't take the name of one that's being moved" {
  twice = tree.moved("d", :beside("a")).moved("Node 1", :beside("b"))
  expect outline(twice.tops) == "T(P(Node 2(b Node 1(a d)) c))"
}

test "a move that would nest the tree too deeply is refused" {
  var deep = species("a")
  for level in 1..max_levels { deep = group("G{level}", [species("s{level}"), deep]) }
  full = Tree { name: "Deep", tops: [deep, species("b")] }
  expect full.is_sound() and full.moved("b", :inside("G1")).is_sound()
  expect full.moved("b", :beside("a")) fails MoveError.too_deep
}

fn named(taxa: [Taxon]) -> List<Text> {
  taxa.map(taxon => taxon.name).filter(name => not is_placeholder(name)).sorted()
}

test "no series of moves loses or repeats a taxon" (seed: u32, moves: List<(u8, u8, u8)>) {
  start = Tree { name: "Test", tops: [sample(seed).tree] }
  var now = start
  for (from, to, how) in moves {
    taxa = now.taxa()
    target = taxa[to % taxa.size].name
    places: List<Place> = [:before(target), :inside(target), :beside(target), :top]
    now = now.moved(taxa[from % taxa.size].name, places[how % 4]) catch _ { continue }
    expect now.is_sound() and named(now.taxa()) == named(start.taxa())
  }
}

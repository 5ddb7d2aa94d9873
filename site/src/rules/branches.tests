import ../test_helpers/samples { group, sample, species }

const tree = Tree {
  name: "Test",
  tops: [group("T", [species("a"), group("P", [species("b"), species("c")])]), species("d")],
}

fn outline(branches: [Branch]) -> Text {
  branches
    .map(it => {
      if it.taxon.rank == :group { "{it.taxon.name}({outline(it.members)})" } else { it.taxon.name }
    })
    .join(" ")
}

expect outline(tree.moved("d", :inside("P")).tops) == "T(a P(b c d))"
expect outline(tree.moved("d", :before("c")).tops) == "T(a P(b d c))"
expect outline(tree.moved("d", :beside("P")).tops) == "T(a Node 1(P(b c) d))"
expect outline(tree.moved("P", :top).tops) == "T(a) d P(b c)"
expect outline(tree.dissolved("P").tops) == "T(a b c) d"
expect outline(tree.renamed("P", "Q").tops) == "T(a Q(b c)) d"

test "a branch can't go into itself, or into a species" {
  expect tree.moved(
    "T",
    each(Place.inside("T"), :inside("P"), :beside("c")),
  ) fails MoveError.into_itself
  expect tree.moved("d", :inside("a")) fails MoveError.into_species
  expect tree.moved("d", :beside("gone")) fails MoveError.no_such_branch
}

// A move is proved to keep every taxon but these, so no real name may be taken for one.
test is_placeholder {
  "Node 12"    => true
  "NODE 1"     => true
  "Node"       => false
  "Node one"   => false
  "Node 1a"    => false
  "Nodosaurus" => false
  "Anode 1"    => false
}

test "an unnamed group goes once it says nothing" {
  paired = tree.moved("d", :beside("a"))
  expect paired.moved("d", :top) == tree
  expect tree.moved("c", :beside("b")) == tree
}

test "a new group doesn't take the name of one that's being moved" {
  twice = tree.moved("d", :beside("a")).moved("Node 1", :beside("b"))
  expect outline(twice.tops) == "T(P(Node 2(b Node 1(a d)) c))"
}

test "a new group doesn't take a name that a saved copy has in other capitals" {
  saved = Tree {
    name: "Saved",
    tops: [group("node 1", [species("a"), species("b")]), species("c")],
  }

  expect outline(saved.moved("c", :beside("a")).tops) == "node 1(Node 2(a c) b)"
}

test "a move that would nest the tree too deeply is refused" {
  var deep = species("a")
  for level in 1..max_levels { deep = group("G{level}", [species("s{level}"), deep]) }
  full = Tree { name: "Deep", tops: [deep, species("b")] }
  expect full.is_sound() and full.moved("b", :inside("G1")).is_sound()
  expect full.moved("b", :beside("a")) fails MoveError.too_deep
}

fn named(taxa: [Taxon]) -> List<Text> {
  taxa.map(taxon => taxon.name).filter(name => not is_placeholder(name)).sorted()
}

test "no series of moves loses or repeats a taxon" (seed: u32, moves: List<(u8, u8, u8)>) {
  start = Tree { name: "Test", tops: [sample(seed).tree] }
  var now = start
  for (from, to, how) in moves {
    taxa = now.taxa()
    target = taxa[to % taxa.size].name
    places: List<Place> = [:before(target), :inside(target), :beside(target), :top]
    now = now.moved(taxa[from % taxa.size].name, places[how % 4]) catch _ { continue }
    expect now.is_sound() and named(now.taxa()) == named(start.taxa())
  }
}

// The named groups that a taxon is in, from the outside inward.
fn lineage(branches: [Branch], name: Str) -> List<Text> {
  holder = branches.first_where(it => find_in(it.members, name) is not none) else return []
  named([holder.taxon]) + lineage(holder.members, name)
}

fn species_in(branches: [Branch]) -> List<Text> {
  named(taxa_in(branches).filter(it => it.rank == :species))
}

// Each set of these species that some branch holds, whether or not it has a name.
fn kinships(whole: Tree, among: [Text]) -> Set<List<Text>> {
  branches = whole.taxa().filter_map(taxon => whole.branch(taxon.name))
  held = branches.map(it => species_in([it]).filter(name => among.has(name)))
  Set.of(held.filter(names => not names.is_empty()))
}

test "a move puts a branch where it's asked, and changes no other relationship" (
  seed: u32,
  moves: List<(u8, u8, u8)>,
) {
  var now = Tree { name: "Test", tops: [sample(seed).tree] }
  for (from, to, how) in moves {
    branches = now.taxa().filter_map(taxon => now.branch(taxon.name))
    (branch, host) = (branches[from % branches.size], branches[to % branches.size])
    (name, target) = (branch.taxon.name, host.taxon.name)
    places: List<Place> = [:before(target), :inside(target), :beside(target), :top]
    place = places[how % 4]
    next = now.moved(name, place) catch _ { continue }

    around: List<Text> = match place {
      :top => []
      :inside(_) => lineage(now.tops, target) + named([host.taxon])
      else => lineage(now.tops, target)
    }

    carried = named(taxa_in([branch]))
    for it in named(now.taxa()) {
      expected = if carried.has(it) {
        around + lineage([branch], it)
      } else {
        lineage(now.tops, it)
      }

      expect lineage(next.tops, it) == expected
    }

    all = species_in(now.tops)
    for among in [species_in([branch]), all.filter(it => not carried.has(it))] {
      expect kinships(next, among) == kinships(now, among)
    }

    joined = all.filter(it => carried.has(it) or species_in([host]).has(it))
    if place is :beside(_) | :inside(_) and not joined.is_empty() {
      expect kinships(next, all).has(joined)
    }

    now = next
  }
}

import ../test_helpers/samples { find, group, sample, span, species }
import ./branches { taxa_in }

const tree = Tree {
  name: "Test",
  tops: [
    group("T", [species("a"), species("b"), species("c"), species("unknown")]),
    group("P", [species("d"), species("e")]),
    species("loose"),
  ],
}

const specimens: List<Find> = [
  find("a", 100, 60), find("b", 90, 85), find("c", 50, 50), find("d", 9, 9), find("e", 7, 7),
  find("loose", 500, 500),
]

test "branches at the top imply no gaps for each other" {
  found = survey(tree, Evidence(specimens))
  expect found.readings.keys() == ["T", "a", "b", "c", "P", "d", "e", "loose"]
  expect found.readings.get(each("T", "P", "loose"))?.ghost is none
  expect found.pieces == 3

  // At best a and b are both 85, and c waits 35. At worst b is 90, a waits 30 and c waits 40.
  expect found.total == Length { least: 35 + 2, most: 70 + 2 }
}

test "a gap names the sisters that imply it" {
  readings = survey(tree, Evidence(specimens)).readings
  expect readings.get("c")?.ghost?.sister == span(100, 85)
  expect readings.get("c")?.sister_names == ["a", "b"]
  expect readings.get("e")?.sister_names == ["d"]
}

expect missing_without(tree, specimens, "c50-50") == Length { least: 0 + 2, most: 30 + 2 }

// The slow model. It's when the first of these branches appears, if each find has the age given.
fn appears(branches: [Branch], finds: [Find], age: fn(Find) -> Int) -> Int? {
  taxa = taxa_in(branches)
  finds.filter(it => taxa.has(it.taxon) and not it.is_set_aside).map(age).max()
}

fn earliest(branches: [Branch], finds: [Find]) -> Int? {
  appears(branches, finds, it => it.age.oldest)
}

fn latest(branches: [Branch], finds: [Find]) -> Int? {
  appears(branches, finds, it => it.age.youngest)
}

// Returns the names of the rows, at any depth, whose gap or whose named sisters are wrong.
fn misread(members: [Branch], finds: [Find], found: Survey) -> List<Text> {
  var wrong = members.flat_map(member => misread(member.members, finds, found))
  for member in members {
    sisters = members.filter(it => it != member)
    reading = found.readings.get(member.taxon.name)
    named = sisters.filter(it => reading?.sister_names.has(it.taxon.name) == true)
    is_right = match (earliest([member], finds), earliest(sisters, finds)) {
      (none, _) => reading is none
      (some(_), none) => reading is some(it) and it.ghost is none and it.sister_names.is_empty()
      (some(own), some(other)) => {
        least = max(0, (latest(sisters, finds) else 0) - own)
        most = max(0, other - (latest([member], finds) else 0))
        reading?.ghost?.length() == Length { least, most }
          and reading?.sister_names.size == named.size
          and earliest(named, finds) == other
          and latest(named, finds) == latest(sisters, finds)
      }
    }

    if not is_right { wrong.push(member.taxon.name) }
  }

  wrong
}

test "each gap is no wider than it need be, and names the sisters that set its ends" (seed: u32) {
  drawn = sample(seed)
  found = survey(Tree { name: "Drawn", tops: [drawn.tree] }, Evidence(drawn.finds))
  expect misread([drawn.tree], drawn.finds, found) == []
}

test "the total without a find is the one that setting it aside gives" (seed: u32) {
  drawn = sample(seed)
  pieces = Tree { name: "Drawn", tops: drawn.tree.members }
  for aside in drawn.finds {
    finds = drawn.finds.map(it => Find { ..it, is_set_aside: it == aside })
    expect missing_without(pieces, drawn.finds, aside.label)
      == survey(pieces, Evidence(finds)).total
  }
}

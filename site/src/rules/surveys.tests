import ./samples { find, group, span, species }

const tree = Tree {
  name: "Test",
  tops: [
    group("T", [species("a"), species("b"), species("c"), species("unknown")]),
    group("P", [species("d"), species("e")]),
    species("loose"),
  ],
}

const specimens: List<Find> = [
  find("a", 100, 60), find("b", 90, 85), find("c", 50, 50), find("d", 9, 9), find("e", 7, 7),
  find("loose", 500, 500),
]

test "branches at the top imply no gaps for each other" {
  found = survey(tree, Evidence(specimens))
  expect found.readings.keys() == ["T", "a", "b", "c", "P", "d", "e", "loose"]
  expect found.readings.get(each("T", "P", "loose"))?.ghost is none
  expect found.pieces == 3

  // At best a and b are both 85, and c waits 35. At worst b is 90, a waits 30 and c waits 40.
  expect found.total == Length { least: 35 + 2, most: 70 + 2 }
}

test "a gap names the sisters that imply it" {
  readings = survey(tree, Evidence(specimens)).readings
  expect readings.get("c")?.ghost?.sister == span(100, 85)
  expect readings.get("c")?.rivals == ["a", "b"]
  expect readings.get("e")?.rivals == ["d"]
}

expect missing_without(tree, specimens, "c50-50") == Length { least: 0 + 2, most: 30 + 2 }

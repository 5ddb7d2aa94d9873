import ../test_helpers/samples { dated, find, group, span, species }

const pair = group("G", [species("a"), species("b")])

fn ghost(clade: Clade, at: Size) -> Ghost { ghost_of(clade, at) else panic("it has a sister") }

test "the later of two sisters has a ghost lineage, and the earlier has none" {
  clade = dated(pair, [find("a", 100, 90), find("b", 70, 65)])
  expect ghost(clade, 1).length() == Length { least: 20, most: 35 }
  expect ghost(clade, 1).certain() == span(90, 70)
  expect ghost(clade, 1).possible() == span(100, 65)
  expect ghost(clade, 0).length() == Length {} and ghost(clade, 0).possible() is none
}

test "when the ages overlap, either sister may be the later, and no gap is certain" {
  clade = dated(pair, [find("a", 100, 90), find("b", 95, 80)])
  expect [ghost(clade, 0).length(), ghost(clade, 1).length()].map(it => it.most) == [5, 20]
  expect ghost(clade, 0).certain() is none and ghost(clade, 1).certain() is none
}

test "a broad find opens no gap for the members of its group" {
  clade = dated(pair, [find("G", 300, 300), find("a", 100, 100), find("b", 100, 100)])
  expect ghost(clade, each(0, 1)).length() == Length {}
}

test "a sister that has no fossils implies nothing" {
  expect ghost_of(dated(pair, [find("a", 100, 90)]), 0) is none
}

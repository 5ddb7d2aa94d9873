import ../test_helpers/samples { dated, find, group, span, species }

const pair = group("G", [species("a"), species("b")])

test "a group is as old as its oldest member, however deep that is" {
  tree = group("T", [species("c"), pair])
  clade = dated(tree, [find("c", 50, 40), find("b", 100, 60), find("a", 90, 85), find("a", 20, 10)])
  expect clade.first == span(100, 85)
  expect clade.members.map(member => member.first) == [span(50, 40), span(100, 85)]
}

test "a broad find dates its group, but neither the species in it nor their split" {
  clade = dated(pair, [find("G", 200, 190), find("a", 100, 90)])
  expect clade.first == span(200, 190)
  expect clade.members.map(member => (member.taxon.name, member.first)) == [("a", span(100, 90))]
  expect clade.split() == span(100, 90)
}

test "a broad find doesn't date a species that has the group's name" {
  expect date(species("G"), Evidence([find("G", 200, 190)])) is none
}

test "a find that's set aside dates nothing" {
  aside = Find { ..find("a", 200, 190), is_set_aside: true }
  expect dated(pair, [aside, find("a", 100, 90)]).first == span(100, 90)
  expect date(pair, Evidence([aside])) is none
}

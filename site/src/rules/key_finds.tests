import ../test_helpers/samples { dated, find, group, sample, span, species }
import ./clades { date }

const pair = group("G", [species("a"), species("b")])

fn listed(finds: List<Find>) -> List<Text> {
  key_finds([dated(pair, finds)]).map(it => {
    "{it.find.label}: {it.reliances.map(reliance => reliance.taxon.name).join(" ")}"
  })
}

test "the oldest find holds up its species and its group, and a later one holds up nothing" {
  finds = [find("b", 70, 60), find("a", 50, 40), find("a", 100, 90)].list()
  expect listed(finds) == ["a100-90: a G", "b70-60: b"]
  expect key_finds([dated(pair, finds)])[0].reliances.map(it => it.without) == [
    some(span(50, 40)),
    some(span(70, 60)),
  ]
}

test "neither of two equally old finds holds up a date that they share" {
  expect listed([find("a", 100, 90), find("b", 100, 90)]) == ["a100-90: a", "b100-90: b"]
}

test "each end of a date can rest on a find of its own" {
  expect listed([find("a", 100, 60), find("a", 90, 85)]) == ["a100-60: a G", "a90-85: a G"]
}

test "a broad find holds up its group alone" {
  expect listed([find("G", 100, 90), find("a", 50, 40)]) == ["G100-90: G", "a50-40: a"]
}

// The slow model takes the find away, and dates every branch again.
fn changes(branch: Branch, finds: [Find], label: Str) -> List<Reliance> {
  var found = branch.members.flat_map(member => changes(member, finds, label))
  before = date(branch, Evidence(finds)) else return found
  without = date(branch, Evidence(finds.filter(it => it.label != label)))?.first
  if without != before.first {
    found.push(Reliance { taxon: branch.taxon, date: before.first, without })
  }

  found
}

test "a find is listed with just the dates that change when it's taken away" (seed: u32) {
  drawn = sample(seed)
  keys = key_finds([dated(drawn.tree, drawn.finds)])
  for it in drawn.finds {
    reliances = keys.filter(key => key.find == it).flat_map(key => key.reliances)
    expect reliances == changes(drawn.tree, drawn.finds, it.label)
  }
}

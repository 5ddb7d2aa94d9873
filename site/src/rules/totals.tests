import ../test_helpers/samples { dated, find, group, sample, species }
import ./branches { Branch }
import ./finds { Find }

fn total_of(tree: Branch, finds: List<Find>) -> (Int, Int) {
  length = total(dated(tree, finds))
  (length.least, length.most)
}

const pair = group("P", [species("b"), species("c")])

test "a gap that two species share is counted once" {
  finds = [find("a", 100, 100), find("b", 60, 60), find("c", 50, 50)].list()
  expect total_of(group("T", [species("a"), pair]), finds) == (50, 50)
  expect total_of(group("T", [species("a"), species("b"), species("c")]), finds) == (90, 90)
}

test "only one of two overlapping sisters can be the later" {
  expect total_of(pair, [find("b", 100, 90), find("c", 100, 90)]) == (0, 10)
}

test "a find can't be old for one gap and young for another" {
  // No single gap is certain here, but b can't both reach back to a and stay level with c.
  finds = [find("a", 100, 100), find("b", 100, 50), find("c", 50, 50)].list()
  expect total_of(group("T", [species("a"), pair]), finds) == (50, 50)
}

test "a broad find opens a gap for its group's sister, and closes its group's own" {
  tree = group("T", [species("a"), pair])
  finds = [find("a", 100, 100), find("b", 60, 60), find("c", 60, 60)].list()
  expect total_of(tree, finds) == (40, 40)
  expect total_of(tree, finds + [find("P", 105, 103)]) == (3, 5)
}

// The slow model, for exact ages. It returns a branch's first appearance and the gaps inside it.
fn walk(branch: Branch, finds: [Find], ages: [Int]) -> (Int?, Int) {
  var firsts = List<Int>(), gaps = 0
  for member in branch.members {
    (first, inside) = walk(member, finds, ages)
    firsts.push(first else continue)
    gaps += inside
  }

  split = firsts.max() else 0
  gaps += firsts.sum(first => split - first)
  for at, it in finds {
    if it.taxon == branch.taxon { firsts.push(ages[at]) }
  }

  (firsts.max(), gaps)
}

fn every_choice_of_ages(finds: [Find]) -> List<List<Int>> {
  var choices: List<List<Int>> = [[]]
  for it in finds {
    var longer = List<List<Int>>()
    for choice in choices {
      for age in it.age.youngest..=it.age.oldest { longer.push(choice + [age]) }
    }

    choices = longer
  }

  choices
}

test "both ends of the total are reached by some choice of true ages" {
  set_time_limit(120s)
  for seed in 0..400 {
    drawn = sample(u32(seed))
    totals = every_choice_of_ages(drawn.finds).map(ages => walk(drawn.tree, drawn.finds, ages).1)
    (least, most) = total_of(drawn.tree, drawn.finds)
    expect (seed, totals.min(), totals.max()) == (seed, some(least), some(most))
  }
}

import ../test_helpers/samples { find, group, species }
import ./branches { Branch }
import ./finds { Evidence, Find }
import ./surveys { survey }

type Top = undated | set_aside | dated

test "the total is the whole tree's only if one branch at the top has all the finds" (
  tops: List<Top>,
) {
  var branches = List<Branch>(), finds = List<Find>()
  for at, top in tops {
    branches.push(group("G{at}", [species("a{at}"), species("b{at}")]))
    if top == :undated { continue }
    for it in [find("a{at}", 9_000_000, 8_000_000), find("b{at}", 5_000_000, 3_000_000)] {
      finds.push(Find { ..it, is_set_aside: top == :set_aside })
    }
  }

  // In each piece, b waits 3 to 6 million years for a.
  pieces = tops.count(top => top == :dated)
  title = if pieces <= 1 {
    "Whole tree"
  } else {
    "\"{pieces} pieces, with no gaps counted between them\""
  }

  tree = Tree { name: "Drawn", tops: branches }
  expect report(tree, survey(tree, Evidence(finds))).lines().last()
    == "{title},,,,{3 * pieces},{6 * pieces},"
}

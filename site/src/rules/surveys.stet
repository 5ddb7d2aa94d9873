// Puts the rules together, to say all that the page shows about one tree.
import ./ages { Length }
import ./branches { Branch, Tree }
import ./clades { Clade, date_all, fossils }
import ./finds { Evidence, Find }
import ./histories { History, missing }
import ./key_finds { KeyFind, Reliance, are_key_finds_of, is_in_order, key_finds, same_key_finds }
import ./outlines { missing_inside, same_gaps }
import ./readings { Reading, are_readings_of, readings_of, same_readings }
import ./totals { total }

pub data Survey {
  // By the taxon's name, in the outline's order.
  readings: Map<Text, Reading>,
  total: Length,
  key_finds: List<KeyFind>,
  // How many branches at the top have fossils. The total has no gaps between them.
  pieces: Int,
}

pub fn survey(tree: Tree, evidence: Evidence) -> Survey {
  claim are_readings_of(result.readings, tree.tops, evidence)
  claim is_total_of(result.total, tree.tops, evidence)
  claim are_key_finds_of(result.key_finds, tree.tops, evidence) and is_in_order(result.key_finds)
  claim result.pieces == tree.tops.count(top => not fossils(top, evidence).is_empty())

  clades = date_all(tree.tops, evidence)
  proof same_gaps(clades, tree.tops, evidence)
  proof same_key_finds(clades, tree.tops, evidence)
  readings = readings_of(clades)
  proof same_readings(readings, clades, tree.tops, evidence)
  Survey { readings, total: total_of(clades), key_finds: key_finds(clades), pieces: clades.size }
}

// The total is then only a part of what's missing, so whatever shows it has to say so.
pub fn Survey.is_in_pieces(self) -> Bool { @pieces > 1 }

// The one or two finds that a taxon's date rests on, if there are any.
pub fn Survey.supports_of(self, name: Str) -> List<(Find, Reliance)> {
  claim every it in result {
    it.1.taxon.name == name
      and (any key in @key_finds { key.find == it.0 and key.reliances.has(it.1) })
  }

  claim every key in @key_finds {
    if any it in key.reliances { it.taxon.name == name } {
      any it in result { it.0 == key.find }
    }
  }

  @key_finds.filter_map(
    key => (copy key.find, copy (try key.reliances.first_where(it => it.taxon.name == name)))
  )
}

// Whatever the finds' true ages are, the range holds all that's missing inside the branches.
pub spec fn is_total_of(length: Length, branches: [Branch], evidence: Evidence) -> Bool {
  every history: History {
    length.has(branches.sum(branch => missing_inside(branch, evidence, history)))
  }
}

// The missing history inside these branches, which aren't taken to be sisters.
pub fn missing_in(branches: [Branch], evidence: Evidence) -> Length {
  claim is_total_of(result, branches, evidence)

  clades = date_all(branches, evidence)
  proof same_gaps(clades, branches, evidence)
  total_of(clades)
}

// Separate clades have no find in common, so their ranges do simply add up.
fn total_of(clades: [Clade]) -> Length {
  claim every history: History { result.has(clades.sum(clade => missing(clade, history))) }

  var sum = Length {}
  for clade in clades {
    length = total(clade)
    sum = Length { least: sum.least + length.least, most: sum.most + length.most }
  }

  sum
}

// What the total would be if one more find were set aside.
pub fn missing_without(tree: Tree, finds: [Find], label: Str) -> Length {
  missing_in(tree.tops, Evidence(finds.filter(find => find.label != label)))
}

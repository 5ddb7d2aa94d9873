// A slow model of placing by genus. It follows the rules' own words, and drags one taxon at a time.
import random
import ../test_helpers/descriptions { proposal_text }
import ../test_helpers/samples { buried, group, span, species }
import ./branches {
  Branch, MoveError, Tree, is_placeholder, levels, max_levels, placeholder, taxa_in, tidied,
}
import ./finds { Evidence, Find, Taxon }
import ./genera { proposals_for }
import ./placing { placed_by_genus }
import ./surveys { survey }

fn words(taxon: Taxon) -> List<Text> {
  taxon.name.lower_ascii().split(' ').list().map(it => "{it}")
}

fn named(branches: [Branch]) -> List<Taxon> {
  taxa_in(branches).filter(it => not is_placeholder(it.name))
}

fn every_branch(branches: [Branch]) -> List<Branch> {
  branches.flat_map(it => [it] + every_branch(it.members))
}

fn waiting(tree: Tree) -> List<Taxon> { named(tree.tops.filter(top => top.members.is_empty())) }

fn placed(tree: Tree) -> List<Taxon> { named(tree.tops.filter(top => not top.members.is_empty())) }

fn waiting_genera(tree: Tree) -> List<Taxon> {
  waiting(tree).filter(it => it.rank == :group and words(it).size == 1)
}

type Verdict = stays | takes(Taxon) | held(Text)

fn verdict_on(genus: Taxon, tree: Tree) -> Verdict {
  kin = placed(tree).filter(it => words(it)[0] == words(genus)[0])
  if kin.is_empty() { return :stays }
  var smallest: Branch? = none, inside = copy tree.tops
  while inside.first_where(branch => kin.all(it => taxa_in([branch]).has(it))) is some(holder) {
    smallest = holder
    inside = copy holder.members
  }

  branch = smallest else return :held("{genus.name} in pieces")
  other = named([branch]).first_where(it => not kin.has(it)) else return :takes(branch.taxon)
  :held("{genus.name} held by {other.name}")
}

// Fails if a drag is too deep.
fn dragged(start: Tree, ticked: [Text]) -> Tree fails MoveError {
  var tree = copy start, held = List<Text>()
  for genus in waiting_genera(start).filter(it => ticked.has(words(it)[0])) {
    match verdict_on(genus, tree) {
      :stays => {}
      :takes(it) =>
        tree = tree.moved(genus.name, :before(it.name)).moved(it.name, :inside(genus.name))
      :held(_) => held.push(words(genus)[0])
    }
  }

  for taxon in waiting(start).filter(it => it.rank == :species) {
    if held.has(words(taxon)[0]) or not ticked.has(words(taxon)[0]) { continue }
    groups = (placed(tree) + waiting_genera(tree)).filter(
      it => it.rank == :group and words(taxon).starts_with(words(it))
    )
    host = groups.max_by(it => it.name.size) else continue
    tree = tree.moved(taxon.name, :inside(host.name))
  }

  tree
}

fn is_too_deep(tree: Tree, word: Text) -> Bool {
  _ = dragged(tree, [word]) catch e { return e == :too_deep }
  false
}

const first_words: List<Text> = ["aus", "ausus", "bus"]

// Each word's taxa mostly start out together, so that a genus is placed about as often as it's
// held.
fn drawn_tree(seed: u32, is_deep: Bool) -> Tree {
  var rng = random.new(seed), pieces = List<Branch>(), tops = List<Branch>(), unnamed = 0
  for word in first_words {
    var loose: List<Branch> = [group(word, []), group("{word} (Sub)", []), group("{word} one", [])]
    for end in ["one minor", "two", "two minor", "(Sub) three", "(sub) four"] {
      loose.push(
        species(if rng.below(4) == 0 { "{word} {end}".upper_ascii() } else { "{word} {end}" })
      )
    }

    rng.shuffle(edit loose)
    for _ in 0..2 + rng.below(6) { tops.push(loose.pop() else break) }
    loose.truncate(min(loose.size, rng.below(5)))
    nest(edit loose, edit rng, edit unnamed)
    pieces.append(loose)
  }

  pieces.push(group("Aidae", []))
  rng.shuffle(edit pieces)
  nest(edit pieces, edit rng, edit unnamed)
  if is_deep {
    pieces = tidied([group("Root", pieces)])
    pieces[0] = buried(pieces[0], max_levels + 1 - levels(pieces) - rng.below(2))
  }

  tops.append(tidied(pieces))
  rng.shuffle(edit tops)
  Tree { name: "Drawn", tops }
}

fn nest(edit loose: List<Branch>, edit rng: random.Rng, edit unnamed: Int) {
  while loose.size > 1 and rng.below(6) > 0 {
    rng.shuffle(edit loose)
    member = loose.pop() else return
    if loose[0].taxon.rank == :species or rng.below(2) == 0 {
      unnamed += 1
      loose[0] = Branch { taxon: placeholder(unnamed), members: [loose[0], member] }
    } else {
      loose[0].members.push(member)
    }
  }
}

fn expect_same_as_dragging(tree: Tree, unticked: [Text]) {
  too_deep = first_words.filter(word => is_too_deep(tree, word))
  ticked = first_words.filter(word => not too_deep.has(word) and not unticked.has(word))
  expect placed_by_genus(tree, Set.of(unticked)) == dragged(tree, ticked)

  proposals = proposals_for(tree.tops)
  expect Set.of(proposals.map(it => copy it.word)).size == proposals.size
  for word in first_words {
    line = proposals.first_where(it => it.word == word)
    genus = waiting_genera(tree).first_where(it => it.name == word)
    if genus.map(it => verdict_on(it, tree)) is some(:held(why)) {
      expect line.map(proposal_text) == why
    } else if too_deep.has(word) {
      expect line?.outcome == :held_back(:too_deep)
    } else if dragged(tree, [word]) == tree {
      expect line is none
    } else {
      expect line?.outcome is some(:moves(_))
    }
  }
}

test "placing gives the tree and the lines that dragging would" (seed: u32, is_aus_ticked: Bool) {
  expect_same_as_dragging(drawn_tree(seed, false), if is_aus_ticked { [] } else { ["aus"] })
}

test "so it does at the deepest level" {
  set_time_limit(120s)
  for seed in 0..100 { expect_same_as_dragging(drawn_tree(u32(seed), true), []) }
}

// Each set of these taxa that some branch holds.
fn kinships(tree: Tree, among: [Taxon]) -> Set<List<Taxon>> {
  held = every_branch(tree.tops).map(branch => taxa_in([branch]).filter(it => among.has(it)))
  Set.of(held.filter(taxa => not taxa.is_empty()))
}

test "placing keeps every taxon, relationship and species' date, and a genus holds only its kin" (
  seed: u32,
) {
  before = drawn_tree(seed, false)
  after = placed_by_genus(before, Set())
  expect after.is_sound() and Set.of(named(after.tops)) == Set.of(named(before.tops))
  expect kinships(after, placed(before)) == kinships(before, placed(before))
  for genus in waiting_genera(before) {
    branch = after.branch(genus.name) else panic("it's kept")
    expect named([branch]).all(it => words(it)[0] == words(genus)[0])
  }

  var rng = random.new(seed), finds = List<Find>()
  for taxon in named(before.tops) {
    age = rng.below(50)
    if age > 10 {
      finds.push(Find { label: taxon.name, taxon, age: span(age, age - 2) })
    }
  }

  (then, now) = (survey(before, Evidence(finds)), survey(after, Evidence(finds)))
  for taxon in named(before.tops).filter(it => it.rank == :species) {
    expect now.readings.get(taxon.name)?.first == then.readings.get(taxon.name)?.first
  }

  expect placed_by_genus(after, Set()) == after
}

test "the drawn trees meet every kind of line" {
  var lines = ""
  for seed in 0..100 {
    for is_deep in [false, true] {
      lines += proposals_for(drawn_tree(u32(seed), is_deep).tops).map(proposal_text).join("; ")
    }
  }

  kinds = [
    "around Node", "around aus", "in aus (Sub)", "in aus one", "held by", "in pieces", "too deep",
  ]
  expect kinds.filter(kind => lines.split_text(kind).list().size <= 3) == []
}

// Works out, from names alone, where the waiting species and genera would go. Taxa with different
// first words never get in each other's way, so each word is planned on the tree as it stands.
import unicode
import ./branches { Branch, is_placeholder, levels, max_levels, tally }
import ./finds { Taxon }
import ./spacing { tidy_spaces }

// A genus goes around a branch, and a species goes inside a group.
pub type Goal = around(Branch) | inside(Taxon)

pub type Move { pub readonly taxon: Taxon, pub readonly goal: Goal }
  claim match @goal {
    :around(branch) => are_all_called([branch], first_word(@taxon))
    :inside(host) => host.rank == :group and is_called(host, first_word(@taxon))
  }

pub spec fn is_called(taxon: Taxon, word: Text) -> Bool {
  not is_placeholder(taxon.name) and first_word(taxon) == word
}

// Every named taxon in the branches, at any depth, has this first word.
pub spec fn are_all_called(branches: [Branch], word: Text) -> Bool {
  every taxon: Taxon {
    tally(branches, taxon) == 0 or is_placeholder(taxon.name) or first_word(taxon) == word
  }
}

pub type Obstacle = other_name(Taxon) | different_pieces | too_deep

pub type Outcome = moves(List<Move>) | held_back(Obstacle)

// One line of the dialog. `word` is for comparing, and `name` is that word as the tree spells it.
pub data Proposal { key word: Text, name: Text, outcome: Outcome }

// Has one for each first word that has something to place, or is held back.
pub fn proposals_for(tops: [Branch]) -> List<Proposal> {
  kin_by_word(tops).values().filter_map(kin => {
    outcome = Outcome.moves(kin.moves(tops)) catch e { Outcome.held_back(e) }
    if outcome is :moves([]) { return none }
    Proposal { word: kin.word, name: kin.spelling(), outcome }
  })
}

fn key_of(taxon: Taxon) -> Text { unicode.name_key(tidy_spaces(taxon.name)) }

pub fn first_word(taxon: Taxon) -> Text { key_of(taxon).cut(' ').0 }

fn is_genus(taxon: Taxon) -> Bool { taxon.rank == :group and not key_of(taxon).has(' ') }

// A path has the position of each branch on the way down, so its size is the taxon's level.
data Placed { taxon: Taxon, path: List<Int> }

// The named taxa that have one first word, in the outline's order.
type Kin { word: Text, waiting: List<Taxon> = [], placed: List<Placed> = [] }
  claim every taxon in @waiting { is_called(taxon, @word) }
  claim every it in @placed { is_called(it.taxon, @word) }

// Leaves out the words for which nothing waits.
fn kin_by_word(tops: [Branch]) -> Map<Text, Kin> {
  var by_word = Map<Text, Kin>()
  for top in tops {
    invariant is_by_word(by_word)

    if not top.members.is_empty() or is_placeholder(top.taxon.name) { continue }
    word = first_word(top.taxon)
    by_word.get_or_insert(word, Kin { word }).waiting.push(top.taxon)
  }

  for at, top in tops {
    invariant is_by_word(by_word)

    if not top.members.is_empty() { add_placed(top, [at], edit by_word) }
  }

  by_word
}

spec fn is_by_word(by_word: Map<Text, Kin>) -> Bool {
  every word, kin in by_word { kin.word == word }
}

fn add_placed(branch: Branch, path: [Int], edit by_word: Map<Text, Kin>) {
  proved require is_by_word(by_word)
  claim is_by_word(by_word)

  if not is_placeholder(branch.taxon.name) {
    if edit by_word.get(first_word(branch.taxon)) is some(kin) {
      kin.placed.push(Placed { taxon: branch.taxon, path: path.list() })
    }
  }

  for at, member in branch.members { add_placed(member, path + [at], edit by_word) }
}

// The genus's own spelling comes before any other's.
fn Kin.spelling(self) -> Text {
  taxa = @placed.map(it => copy it.taxon) + @waiting
  tidy_spaces((taxa.first_where(is_genus) else taxa[0]).name).cut(' ').0
}

// A group that can take species, and its level once the genus has moved.
data Host { taxon: Taxon, level: Int }

// The genus's move comes first, if it has one.
fn Kin.moves(self, tops: [Branch]) -> List<Move> fails Obstacle {
  var moves = List<Move>(), hosts = Map<Text, Host>(), added_levels = 0
  if @waiting.first_where(is_genus) is some(genus) {
    var level = 1
    if shared_path(@placed) is some(path) {
      if path.is_empty() { fail Obstacle.different_pieces }
      branch = branch_at(tops, path)
      if other_name_in(branch, @word) is some(other) { fail Obstacle.other_name(other) }
      level = path.size
      added_levels = if is_placeholder(branch.taxon.name) { 0 } else { 1 }
      if level - 1 + added_levels + levels([branch]) > max_levels { fail Obstacle.too_deep }
      moves.push(Move { taxon: genus, goal: :around(branch) })
    }

    hosts[@word] = Host { taxon: genus, level }
  }

  for it in @placed {
    invariant every _, host in hosts { host.taxon.rank == :group and is_called(host.taxon, @word) }

    if it.taxon.rank == :species { continue }
    hosts[key_of(it.taxon)] = Host { taxon: it.taxon, level: it.path.size + added_levels }
  }

  for taxon in @waiting {
    if taxon.rank == :group { continue }
    host = longest_match(key_of(taxon), hosts) else continue
    if host.level >= max_levels { fail Obstacle.too_deep }
    moves.push(Move { taxon, goal: :inside(host.taxon) })
  }

  moves
}

// The path to the smallest branch that holds them all. It's empty if they're in different pieces.
fn shared_path(placed: [Placed]) -> List<Int>? {
  var shared = copy (try placed.first()).path
  for it in placed {
    while not it.path.starts_with(shared) { _ = shared.pop() }
  }

  shared
}

fn branch_at(branches: [Branch], path: [Int]) -> read Branch {
  if path.size == 1 { branches[path[0]] } else { branch_at(branches[path[0]].members, path[1..]) }
}

// The first named taxon, in the outline's order, that has another first word.
fn other_name_in(branch: Branch, word: Text) -> Taxon? {
  claim (result is none) == are_all_called([branch], word)

  if not is_placeholder(branch.taxon.name) and first_word(branch.taxon) != word {
    return branch.taxon
  }

  for at, member in branch.members {
    invariant are_all_called(branch.members[..at], word)

    if other_name_in(member, word) is some(other) { return other }
  }

  none
}

// Takes words off the end of a name until it's one of the hosts'.
fn longest_match(name: Str, hosts: Map<Text, Host>) -> Host? {
  claim if result is some(host) {
    any _, it in hosts { it == host }
  }

  var rest = name
  while rest.cut_last(' ') is (start, some(_)) {
    if hosts.get(start) is some(host) { return host }
    rest = start
  }

  none
}

// Short ways to write finds and trees in tests, and a generator of small, crowded ones.
import random
import unicode
import ../rules/ages { Age, Span }
import ../rules/branches { Branch }
import ../rules/clades { Clade, date }
import ../rules/finds { Evidence, Find, Taxon }
import ../rules/identifications { Known }
import ../rules/newick { read_newick }

pub fn span(oldest: Age, youngest: Age) -> Span { Span { oldest, youngest } }

pub fn species_taxon(name: Str) -> Taxon { Taxon { name, rank: :species } }

pub fn group_taxon(name: Str) -> Taxon { Taxon { name, rank: :group } }

// What's known in a study that has these taxa.
pub fn knowing(taxa: [Taxon]) -> Known {
  Map.of(taxa, taxon => (unicode.name_key(taxon.name), taxon))
}

pub fn species(name: Str) -> Branch { Branch { taxon: species_taxon(name) } }

pub fn group(name: Str, members: List<Branch>) -> Branch {
  Branch { taxon: group_taxon(name), members }
}

pub fn branches_in(newick: Str) -> List<Branch> {
  read_newick(newick, Map()) catch _ { panic("it's Newick") }
}

// Puts the branch at this level.
pub fn buried(branch: Branch, level: Int) -> Branch {
  var top = copy branch
  for number in 1..level { top = group("G{number}", [top]) }
  top
}

// In these tests, a species has a small letter and a group has a capital.
pub fn find(name: Str, oldest: Age, youngest: Age) -> Find {
  taxon = Taxon { name, rank: if name == name.lower_ascii() { :species } else { :group } }
  Find { label: "{name}{oldest}-{youngest}", taxon, age: span(oldest, youngest) }
}

pub fn dated(branch: Branch, finds: List<Find>) -> Clade {
  date(branch, Evidence(finds)) else panic("the branch has fossils")
}

pub data Sample { tree: Branch, finds: List<Find> }

// A tree of up to a dozen taxa, with seven finds whose ages often tie and overlap. It may have
// broad finds, taxa with none, and groups of one member or of several.
pub fn sample(seed: u32) -> Sample {
  var rng = random.new(seed), loose = List<Branch>(), names = List<Text>()
  for number in 0..2 + rng.below(5) {
    loose.push(species("s{number}"))
    names.extend(["s{number}", "s{number}"])
  }

  for number in 0..rng.below(6) {
    rng.shuffle(edit loose)
    var members = List<Branch>()
    for _ in 0..1 + rng.below(3) { members.push(loose.pop() else break) }
    loose.push(group("G{number}", members))
    names.push("G{number}")
  }

  var finds = List<Find>()
  for number in 0..7 {
    youngest = rng.below(6)
    drawn = find(names[rng.below(names.size)], youngest + rng.below(4), youngest)
    finds.push(Find { ..drawn, label: "F{number}" })
  }

  Sample { tree: group("Root", loose), finds }
}

// Short ways to write finds and trees in tests, and a generator of small, crowded ones.
import ./ages { Age, Span }
import ./branches { Branch }
import ./clades { Clade, date }
import ./finds { Evidence, Find, Taxon }

pub fn span(oldest: Age, youngest: Age) -> Span { Span { oldest, youngest } }

pub fn species(name: Str) -> Branch { Branch { taxon: Taxon { name, rank: :species } } }

pub fn group(name: Str, members: List<Branch>) -> Branch {
  Branch { taxon: Taxon { name, rank: :group }, members }
}

// In these tests, a species has a small letter and a group has a capital.
pub fn find(name: Str, oldest: Age, youngest: Age) -> Find {
  taxon = Taxon { name, rank: if name == name.lower_ascii() { :species } else { :group } }
  Find { label: "{name}{oldest}-{youngest}", taxon, age: span(oldest, youngest) }
}

pub fn dated(branch: Branch, finds: List<Find>) -> Clade {
  date(branch, Evidence(finds)) else panic("the branch has fossils")
}

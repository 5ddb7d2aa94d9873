// Finds, and the taxa that they're identified as.
import json { Json }
import ./ages { Span }

pub type Rank = species | group
pub Rank is Json

// The rank is part of a taxon's identity. So a find that's identified to a group can't be taken for
// a species, whatever the two are called.
pub data Taxon { name: Text, rank: Rank }
pub Taxon is Json

pub data Find {
  key label: Text,
  taxon: Taxon,
  age: Span,
  locality: Text = "",
  // The curator can set a find aside. It stays in the study, but dates nothing.
  is_set_aside: Bool = false,
}

pub Find is Json

// A find of a broad group is written as curators do, with "indet." for "indeterminate".
pub fn Taxon.identification(self) -> Text {
  if @rank == :group { "{@name} indet." } else { @name }
}

// The finds that count, filed by taxon.
pub type Evidence { drawers: Map<Taxon, List<Find>> }
  claim every taxon, drawer in @drawers {
    every find in drawer { find.taxon == taxon and not find.is_set_aside }
  }

pub fn Evidence.new(finds: [Find]) -> Evidence {
  claim every taxon: Taxon {
    result.of(taxon) == finds.filter(find => find.taxon == taxon and not find.is_set_aside)
  }

  var drawers = Map<Taxon, List<Find>>()
  for find in finds {
    if not find.is_set_aside { drawers.get_or_insert(find.taxon, []).push(find) }
  }

  Evidence { drawers }
}

// The finds that are identified as exactly this taxon.
pub fn Evidence.of(self, taxon: Taxon) -> List<Find> { @drawers.get(taxon) else [] }

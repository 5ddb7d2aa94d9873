import ./rules/branches { is_placeholder }
import ./rules/finds { Taxon }

// A species is in italics, as is the custom, and a group with no real name is faint.
pub view TaxonName(taxon: Taxon) {
  <span class="taxon-{taxon.rank.name}" class.unnamed={is_placeholder(taxon.name)}>
    {taxon.name}
  </span>
}

// What a find is identified as.
pub view Identification(taxon: Taxon) {
  <span class.taxon-species={taxon.rank == :species}>{taxon.identification()}</span>
}

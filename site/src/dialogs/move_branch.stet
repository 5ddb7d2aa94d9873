// The dialog that offers each place for a branch, with the total that it would give.
import unicode
import widgets/combobox
import ../moving
import ../names { TaxonName }
import ../rules/branches { Branch, Place, taxa_in }
import ../rules/finds { Taxon }
import ../rules/surveys { missing_in }
import ../state
import ./study_dialog { StudyDialog }

// Each offer dates a whole tree, so only a screenful or two are worked out at a time.
const max_offers = 40

type Offer = beside(Taxon) | inside(Taxon) | top

fn Offer.place(self) -> Place {
  match self {
    :beside(taxon) => :beside(taxon.name)
    :inside(taxon) => :inside(taxon.name)
    :top => :top
  }
}

fn offers_for(branch: Branch, taxa: [Taxon], search: Str) -> List<Offer> {
  own = Set.of(taxa_in([branch]))
  wanted = unicode.name_key(search)
  var offers = List<Offer>()
  for taxon in taxa {
    if own.has(taxon) or not unicode.name_key(taxon.name).contains(wanted) { continue }
    offers.push(:beside(taxon))
    if taxon.rank == :group { offers.push(:inside(taxon)) }
  }

  if wanted.is_empty() { offers.insert(0, :top) }
  offers
}

pub view MoveBranch(branch: Branch, on.close) {
  var search = ""
  live offers = offers_for(branch, state.tree.taxa(), @search)

  <StudyDialog aria-label="Move {branch.taxon.name}" class="mover" on.close={on.close()}>
    <h2>"Move "<TaxonName taxon={branch.taxon}/></h2>
    <p class="muted">
      "Beside each place is the total that it would give."
      <br/>
      "The total now is {state.survey.total.text()} Myr."
    </p>
    <combobox.Combobox
      aria-label="Find a place"
      placeholder="Find a species or a group"
      mode={:always_open}
      text={@search}
      options={@offers[..min(@offers.size, max_offers)]}
      on.input={@search = value}
      on.pick={
        moving.move_branch(branch.taxon.name, value.place())
        on.close()
      }
    >
      view row(offer) { <OfferRow name={branch.taxon.name} offer={offer}/> }
    </combobox.Combobox>
    <footer>
      if @offers.size > max_offers {
        <small class="aside-button muted">"Type a name to see the other places."</small>
      }
      <button type="button" on.click={on.close()}>"Cancel"</button>
    </footer>
  </StudyDialog>
}

view OfferRow(name: Str, offer: Offer) {
  <span class="offer">
    match offer {
      :beside(taxon) => <span>"Sister of "<TaxonName taxon={taxon}/></span>
      :inside(taxon) => <span>"Member of "<TaxonName taxon={taxon}/></span>
      :top => <span>"On its own, with no relatives"</span>
    }
    " "
    <b>{outcome(name, offer)}</b>
  </span>
}

fn outcome(name: Str, offer: Offer) -> Text {
  moved = state.tree.moved(name, offer.place()) catch _ { return "too deep" }
  missing_in(moved.tops, state.evidence).text()
}

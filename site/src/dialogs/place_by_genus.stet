// The dialog that says where the waiting species and genera would go, before they're placed.
import ../names { TaxonName }
import ../rules/branches { is_placeholder, max_levels, taxa_in }
import ../rules/finds { Taxon }
import ../rules/genera { Move, Obstacle, Proposal, proposals_for }
import ../rules/placing { placed_by_genus }
import ../rules/surveys { Survey, survey }
import ../state
import ./study_dialog { StudyDialog }

pub var is_open = false

live proposals = proposals_for(state.tree.tops)
pub live can_place = @proposals.any(proposal => proposal.outcome is :moves(_))

pub fn open() { @is_open = true }

pub view PlaceByGenus() {
  var unticked = Set<Text>()
  live placed = placed_by_genus(state.tree, @unticked)

  fn tick(word: Text, is_ticked: Bool) {
    if is_ticked { _ = @unticked.swap_remove(word) } else { _ = @unticked.add(word) }
  }

  fn place() {
    state.change(study => study.place_by_genus(@unticked))
    @is_open = false
  }

  <StudyDialog aria-label="Place by genus" class="wide" on.close={@is_open = false}>
    <form on.submit={place()}>
      <h2>"Place by genus"</h2>
      if @proposals.is_empty() {
        <p>"There’s nothing to place."</p>
        <p class="muted">"No genus is made here, but you can add one with New group."</p>
      } else {
        <ul class="proposals">
          for proposal in @proposals {
            <Line
              proposal={proposal}
              is_ticked={not @unticked.has(proposal.word)}
              on.tick={tick(proposal.word, value)}
            />
          }
        </ul>
      }
      <div class="totals" role="status">
        <Score found={state.survey}>"Now"</Score>
        <Score found={survey(@placed, state.evidence)}>"With the ticked lines"</Score>
      </div>
      if @can_place {
        <small class="muted">
          "This goes by names alone. Three or more species in a genus split all at once, each with its own gap, "
          "so nesting them afterward can lower the total."
        </small>
      }
      <footer>
        <button type="button" on.click={@is_open = false}>"Cancel"</button>
        <button class="primary" disabled={@placed == state.tree}>"Place"</button>
      </footer>
    </form>
  </StudyDialog>
}

view Score(found: Survey, children: view()) {
  <p>
    children()
    ": "<b>"{found.total.text()} Myr"</b>", in {found.pieces.with_noun("piece", "pieces")}"
  </p>
}

view Line(proposal: Proposal, is_ticked: Bool, on.tick: Bool) {
  <li>
    match proposal.outcome {
      :moves(moves) => {
        <label>
          <input type="checkbox" checked={is_ticked} on.change={on.tick(checked)}/>
          <b>{proposal.name}</b>
        </label>
        <Moves moves={moves}/>
      }
      :held_back(obstacle) => {
        <b class="held">{proposal.name}</b>
        <Reason obstacle={obstacle}/>
      }
    }
  </li>
}

view Moves(moves: [Move]) {
  <p>
    if moves.first() is some(Move { taxon, goal: :around(branch) }) {
      <TaxonName taxon={taxon}/>
      if is_placeholder(branch.taxon.name) {
        " replaces the unnamed group of "
        <Names taxa={taxa_in(branch.members).filter(it => not is_placeholder(it.name))}/>
      } else {
        " goes around "<TaxonName taxon={branch.taxon}/>
      }
      ". "
    }
    for host, species in species_by_host(moves) key host.name {
      "Into "<TaxonName taxon={host}/>": "<Names taxa={species}/>". "
    }
  </p>
}

fn species_by_host(moves: [Move]) -> Map<Taxon, List<Taxon>> {
  var by_host = Map<Taxon, List<Taxon>>()
  for move in moves {
    if move.goal is :inside(host) { by_host.get_or_insert(host, []).push(move.taxon) }
  }

  by_host
}

view Names(taxa: [Taxon]) {
  for at, taxon in taxa key taxon.name {
    if at > 0 { ", " }
    <TaxonName taxon={taxon}/>
  }
}

view Reason(obstacle: Obstacle) {
  <p class="muted">
    "Held back, since "
    match obstacle {
      :other_name(other) => {
        "the smallest branch with all its kin has another name: "<TaxonName taxon={other}/>"."
      }
      :different_pieces => "its kin are in different pieces."
      :too_deep => "the tree would be more than {max_levels} levels deep."
    }
  </p>
}

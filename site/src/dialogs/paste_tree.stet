// The dialog that adds a tree from its Newick text.
import widgets/dialog
import ../rules/branches { Branch, Tree, taxa_in }
import ../rules/newick { read_newick }
import ../state

pub var is_open = false
var text = ""

type Parsed = tops(List<Branch>) | mistake(Text)

live parsed = Parsed.tops(read_newick(@text, state.study.known_taxa())) catch e {
  Parsed.mistake(e.message)
}

live tops = if @parsed is :tops(branches) { copy branches } else { [] }

pub fn open() { @is_open = true }

fn add() {
  tree = Tree { name: "Pasted tree", tops: @tops }
  if tree.tops.is_empty() { return }
  state.change(study => study.add_tree(tree))
  @text = ""
  @is_open = false
}

pub view PasteTree() {
  <dialog.Dialog aria-label="Paste a tree" class="wide" on.close={@is_open = false}>
    <form on.submit={add()}>
      <h2>"Paste a tree"</h2>
      <label>
        "In Newick notation"
        <textarea
          aria-label="Newick"
          class="data"
          autofocus
          spellcheck="false"
          placeholder="(Tiktaalik_roseae, (Acanthostega_gunnari, Ichthyostega_stensioei) Tetrapoda);"
          value={edit @text}
        ></textarea>
        <small>
          "It’s added beside the study’s other trees. Branch lengths are ignored, since the finds give the dates."
        </small>
      </label>
      if @parsed is :mistake(message) { <p class="problems" role="alert">{message}</p> }
      <Unmatched/>
      <footer>
        <button type="button" on.click={@is_open = false}>"Cancel"</button>
        <button class="primary" disabled={@tops.is_empty()}>"Add the tree"</button>
      </footer>
    </form>
  </dialog.Dialog>
}

// A misspelled name would leave its finds out of the tree.
view Unmatched() {
  live named = Set.of(taxa_in(@tops))
  live unmatched = state.tree.taxa()
    .filter(taxon => not @named.has(taxon) and not state.evidence.of(taxon).is_empty())

  if @tops.is_empty() or @unmatched.is_empty() { return }
  <p class="unmatched">
    "These have finds but aren’t in it, so they’ll wait to be placed: {@unmatched.map(taxon => copy taxon.name).join(", ")}."
  </p>
}

// The study's rival trees, as tabs that compare their totals.
import icons { Icon }
import widgets/menus
import widgets/tabs
import widgets/toasts
import ./dialogs/naming
import ./dialogs/paste_tree
import ./dialogs/place_by_genus
import ./rules/ages { Length }
import ./rules/newick { write_newick }
import ./rules/surveys { survey }
import ./state

// A tree's total can only be compared with the others' if it's all in one piece.
data Score { name: Text, total: Length, pieces: Int }

live scores = state.study.trees.map(tree => {
  found = survey(tree, state.evidence)
  Score { name: tree.name, total: found.total, pieces: found.pieces }
})

live longest = max(1, @scores.map(score => score.total.most).max() else 0)

pub view Rivals() {
  <div class="rivals">
    <tabs.Tabs
      id="trees"
      aria-label="Proposed trees"
      items={List.filled_by(@scores.size, at => Int(at))}
      selected={state.study.shown}
      on.select={state.show_tree(value)}
    >
      view label(at) {
        score = @scores.get(at) else return
        <Rival score={score}/>
      }
    </tabs.Tabs>
    <TreeMenu/>
  </div>
}

view Rival(score: Score) {
  <span class="rival">
    <span class="rival-name">{score.name}</span>
    " "
    <span class="rival-total">
      "{score.total.text()} Myr"
      if score.pieces > 1 { ", in {score.pieces} pieces" }
    </span>
    <span class="meter" aria-hidden="true">
      <span class="most" style.width="{percent(score.total.most)}%"></span>
      <span class="least" style.width="{percent(score.total.least)}%"></span>
    </span>
  </span>
}

fn percent(years: Int) -> F64 { 100.0 * F64(years) / F64(@longest) }

view TreeMenu() {
  <menus.Menu class="ghost">
    view label() { "Trees" <Icon name={icons.chevron_down}/> }
    <menus.MenuItem on.click={state.change(study => study.add_tree(copy study.tree()))}>
      "Duplicate this tree"
    </menus.MenuItem>
    <menus.MenuItem on.click={paste_tree.open()}>"Paste a Newick tree…"</menus.MenuItem>
    <menus.MenuItem on.click={place_by_genus.open()}>"Place by genus…"</menus.MenuItem>
    <menus.MenuItem on.click={copy_newick()}>"Copy as Newick"</menus.MenuItem>
    <menus.MenuItem on.click={naming.ask(:tree)}>"Rename this tree…"</menus.MenuItem>
    <menus.MenuItem
      disabled={@scores.size == 1}
      on.click={state.change(study => study.remove_tree())}
    >
      "Delete this tree"
    </menus.MenuItem>
  </menus.Menu>
}

action copy_newick() {
  skip if running

  if await Clipboard.write(write_newick(state.tree.tops)) {
    toasts.show("Copied.", kind: :success)
  } else {
    toasts.show("This browser wouldn’t copy it.", kind: :error)
  }
}

// All about the branch that's selected.
import icons { Icon }
import ../dialogs/move_branch { MoveBranch }
import ../dialogs/naming
import ../dialogs/study_dialog
import ../figure/zoom
import ../names { TaxonName }
import ../rules/branches { Branch }
import ../rules/readings { Reading }
import ../rules/surveys { missing_in }
import ../state
import ./explanations { explain_gap, explain_loss }
import ./find_card { FindCard }

const max_finds_listed = 4

pub view Inspector(branch: Branch) {
  <section class="panel inspector plate" aria-label="Selected branch">
    <header>
      <h2><TaxonName taxon={branch.taxon}/></h2>
      <button class="ghost icon small" aria-label="Close" on.click={state.select(none)}>
        <Icon name={icons.x}/>
      </button>
    </header>
    <Actions branch={branch} key={branch.taxon.name}/>
    if state.survey.readings.get(branch.taxon.name) is some(reading) {
      <Dates branch={branch} reading={reading}/>
      <Supports name={branch.taxon.name}/>
    } else {
      <p class="why">
        "No find dates it, so it has no gap and implies none. A find of a broader group can’t date it."
      </p>
    }
    <OtherFinds name={branch.taxon.name}/>
  </section>
}

view Actions(branch: Branch) {
  var is_moving = false

  <div class="actions">
    <button class="small" on.click={@is_moving = true}>"Move…"</button>
    <button class="small" on.click={naming.ask(:taxon(branch.taxon.name))}>"Rename"</button>
    if state.survey.readings.has(branch.taxon.name) {
      <button class="small" on.click={zoom.show_branch(branch)}>"Zoom"</button>
    }
    <button class="small" on.click={remove(branch.taxon.name)}>
      if branch.members.is_empty() { "Delete" } else { "Ungroup" }
    </button>
  </div>
  if @is_moving {
    <MoveBranch branch={branch} on.close={@is_moving = false}/>
  }
}

action remove(name: Text) {
  skip if running

  count = state.study.finds_of(name).size
  if count > 0 {
    is_sure = await study_dialog.confirm(
      "Delete {name} and its {count.with_noun("find", "finds")}?",
      detail: "They’ll go from every tree in the study. Any members will stay.",
      accept: "Delete them",
    )
    if not is_sure { return }
  }

  state.change(study => study.remove_taxon(name))
}

view Dates(branch: Branch, reading: Reading) {
  <dl class="facts">
    <div><dt>"First appears"</dt><dd>"{reading.first.text()} Ma"</dd></div>
    if reading.ghost?.length() is some(length) and length.most > 0 {
      <div><dt>"Ghost lineage"</dt><dd class="missing">"{length.text()} Myr"</dd></div>
    }
    if reading.split is not none {
      <div>
        <dt>"Missing inside"</dt><dd>"{missing_in([branch], state.evidence).text()} Myr"</dd>
      </div>
    }
  </dl>
  <p class="why">{explain_gap(reading, state.tree.tops.any(top => top.taxon == branch.taxon))}</p>
}

view Supports(name: Str) {
  live supports = state.survey.supports_of(name)

  if @supports.is_empty() {
    <p class="why">"Its date rests on more than one find."</p>
  } else {
    <h3>"Its date rests on"</h3>
    <ul class="cards supports">
      for (find, reliance) in @supports key find.label {
        <FindCard find={find}><p>{explain_loss(reliance)}</p></FindCard>
      }
    </ul>
  }
}

view OtherFinds(name: Str) {
  live supports = state.survey.supports_of(name).map(((find, _)) => copy find)
  live others = state.study.finds_of(name)
    .filter(find => not @supports.has(find))
    .sorted_by(find => -find.age.oldest)

  if @others.is_empty() { return }
  <h3>
    if @supports.is_empty() { "Its own finds" } else { "Other finds" }
  </h3>
  <ul class="cards others">
    for find in @others[..min(@others.size, max_finds_listed)] { <FindCard find={find}></FindCard> }
  </ul>
  if @others.size > max_finds_listed {
    <p class="why">"And {@others.size - max_finds_listed} more, in the table of all finds."</p>
  }
}

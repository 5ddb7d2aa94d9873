// The outline, with each of its rows drawn against geological time.
import icons { Icon }
import extra/tree_view
import extra/tree_view/movable
import extra/viewers/trees
import ../dialogs/naming
import ../dialogs/paste_finds
import ../moving
import ../names { TaxonName }
import ../rules/branches { Branch, Place, levels }
import ../rules/finds { Find, Taxon }
import ../rules/surveys { missing_in }
import ../state
import ./axis { Axis, Bands }
import ./joints { Joints, joints_of }
import ./track { Legend, Track }
import ./zoom

live outline = trees.from_items(state.tree.tops.map(top => item_of(top)))
live taxa = Map.of(state.tree.taxa(), taxon => (taxon.name, taxon))
live all_joints = joints_of(state.tree.tops, state.survey.readings)
live finds_by_name = by_name(state.study.finds)

// A deep tree is indented by less, so that its innermost names still have room.
live squeeze = min(1.0, 8.0 / F64(max(1, levels(state.tree.tops))))

// Precise ages make long figures, and their column widens to fit.
live gap_texts = state.survey.readings.values().filter_map(it => it.ghost?.length().text())
live gap_characters = @gap_texts.map(text => text.char_count()).max() else 0

// Nearly every species' date rests on one find, so only those that also date a group stand out.
live key_labels = Set.of(
  state.survey.key_finds
    .filter(it => it.reliances.any(reliance => reliance.taxon.rank == :group))
    .map(it => copy it.find.label)
)

fn item_of(branch: Branch) -> trees.Item {
  trees.Item {
    id: branch.taxon.name,
    label: branch.taxon.name,
    children: branch.members.map(member => item_of(member)),
    is_branch: branch.taxon.rank == :group,
    starts_open: true,
  }
}

fn by_name(finds: [Find]) -> Map<Text, List<Find>> {
  var filed = Map<Text, List<Find>>()
  for find in finds { filed.get_or_insert(find.taxon.name, []).push(find) }
  filed
}

// A species has no members, so a branch that's dropped on one becomes its sister.
fn place_of(move: movable.Move) -> Place {
  if move.before is some(sister) { return :before(sister) }
  parent = move.parent else return :top
  if @taxa.get(parent)?.rank == :species { :beside(parent) } else { :inside(parent) }
}

pub view Figure() {
  live rows = tree_view.tree(
    @outline,
    selected: state.selected?.taxon.name,
    selects_branches: true,
    on.select: state.select(value),
  )

  <div class="figure plate" style.--squeeze={@squeeze} style.--gap-characters={@gap_characters}>
    <div class="figure-head">
      <div>
        <div class="figure-tools">
          <button class="ghost small" on.click={naming.ask(:new_group)}>
            <Icon name={icons.plus}/>"New group"
          </button>
          if zoom.is_zoomed {
            <button class="small" on.click={zoom.show_all()}>
              <Icon name={icons.zoom_out}/>"Zoom out"
            </button>
          }
        </div>
        <span class="caption">"Outline" <small>"Million years ago (Ma)"</small></span>
      </div>
      <Axis frame={zoom.frame} on.pick={zoom.show_span(value)}/>
      <span class="caption gap-caption">"Gap" <small>"Myr"</small></span>
    </div>
    <div class="figure-body">
      <Bands frame={zoom.frame}/>
      <movable.Movable
        tree={@rows}
        label="Family tree"
        class="outline"
        into_leaves
        on.move={moving.move_branch(value.id, place_of(value))}
      >
        view text(row) {
          taxon = @taxa.get(row.id) else return
          <Row taxon={taxon} is_folded={row.is_open == false}/>
        }
      </movable.Movable>
    </div>
    if state.tree.tops.is_empty() { <Empty/> }
    <Legend/>
  </div>
}

view Empty() {
  <div class="nothing">
    <h2>"No finds yet"</h2>
    <p>
      "Paste some with their oldest and youngest possible ages. Then drag their species into a tree."
    </p>
    <button on.click={paste_finds.open()}>"Paste the first finds"</button>
  </div>
}

view Row(taxon: Taxon, is_folded: Bool) {
  live reading = copy state.survey.readings.get(taxon.name)

  <span class="row-name" data-taxon={taxon.name}>
    <TaxonName taxon={taxon}/>
    if is_folded { <Folded name={taxon.name}/> }
  </span>
  <Track
    frame={zoom.frame}
    reading={@reading}
    joints={@all_joints.get(taxon.name) else Joints {}}
    finds={@finds_by_name.get(taxon.name) else []}
    key_labels={@key_labels}
    is_open={not is_folded}
  />
  <span class="row-gap">
    if @reading is none {
      <span class="muted">"undated"</span>
    } else if @reading?.ghost?.length() is some(length) and length.most > 0 {
      <span class.sure={length.least > 0}>{length.text()}</span>
    }
  </span>
}

// The gaps that a folded group hides still count, so its row says what they come to.
view Folded(name: Str) {
  inside = missing_in([state.tree.branch(name) else return], state.evidence)

  if inside.most > 0 { <small class="folded">"{inside.text()} inside"</small> }
}

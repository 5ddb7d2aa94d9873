// One row's part of the drawing: its lines, its ghost lineage and its finds.
import ../rules/ages { Age, Span }
import ../rules/finds { Find }
import ../rules/readings { Reading }
import ./frames { Frame }
import ./joints { Joints }

// `finds` are the taxon's own, and `key_labels` says which of them a group's date rests on.
pub view Track(
  frame: Frame,
  reading: Reading?,
  joints: Joints,
  finds: [Find],
  key_labels: Set<Text>,
  is_open: Bool,
) {
  <span class="track" aria-hidden="true">
    for i, age in joints.passing key i { <Upright frame={frame} age={age} kind="passing"/> }
    <Upright frame={frame} age={joints.elbow} kind="elbow"/>
    if reading is some(it) {
      <Bar frame={frame} span={it.ghost?.possible()} kind="possible" tip="May be missing"/>
      <Bar frame={frame} span={it.ghost?.certain()} kind="certain" tip="Certainly missing"/>
      <Bar frame={frame} span={known_line(it, finds)} kind="line" tip="Known range"/>
      if it.split is some(split) {
        <Bar frame={frame} span={it.first} kind="date" tip="The group first appears"/>
        if is_open {
          <Upright frame={frame} age={split.oldest} kind="descent"/>
        }
      }
    }
    for find in finds {
      <Bar
        frame={frame}
        span={find.age}
        kind="find"
        tip={find.label}
        is_key={key_labels.has(find.label)}
        class.broad={find.taxon.rank == :group}
        class.aside={find.is_set_aside}
      />
    }
  </span>
}

// A taxon's line runs from its first appearance to its last find, or to the split of its members.
fn known_line(reading: Reading, finds: [Find]) -> Span {
  var youngest = reading.split?.youngest else reading.first.youngest
  for find in finds {
    if not find.is_set_aside { youngest = min(youngest, find.age.youngest) }
  }

  Span { oldest: reading.first.oldest, youngest }
}

view Bar(frame: Frame, span: Span?, kind: Literal, tip: Str, is_key: Bool = false, ...span) {
  ages = span else return
  extent = frame.extent(ages) else return
  <span
    class="mark {kind}"
    class.key={is_key}
    style.left="{extent.left}%"
    style.width="{extent.width}%"
    data-tip="{tip}: {ages.text()} Ma"
    ...
  >
    if is_key { <span class="diamond"></span> }
  </span>
}

view Upright(frame: Frame, age: Age?, kind: Literal) {
  place = frame.place(age else return) else return

  <span class="upright {kind}" style.left="{place}%"></span>
}

pub view Legend() {
  <ul class="legend" aria-label="Legend">
    <Key kind="find">"A find’s possible ages"</Key>
    <Key kind="find broad">"Of a group only"</Key>
    <Key kind="find" is_key>"A group’s date rests on it"</Key>
    <Key kind="date">"A group appears"</Key>
    <Key kind="certain">"Missing"</Key>
    <Key kind="possible">"Maybe missing"</Key>
  </ul>
}

view Key(kind: Literal, children: view(), is_key: Bool = false) {
  <li>
    <span class="swatch">
      <span class="mark {kind}">
        if is_key { <span class="diamond"></span> }
      </span>
    </span>
    children()
  </li>
}

// What the panel shows while nothing is selected.
import ../examples
import ../rules/surveys { missing_without }
import ../state
import ./find_card { FindCard }

pub view Guide() {
  <section class="panel guide plate" aria-label="Guide">
    <WeakestLink/>
    <FindsSetAside/>
    <h3>"Try another tree"</h3>
    <p class="why">
      "Sisters must have split by the time that either appears, so the later one has a "
      <b>"ghost lineage"</b>"."
    </p>
    <p class="why">
      "Drag a name onto a group to put it inside, or onto a species to make the two sisters. "
      "Select a row to see why it has its gap."
    </p>
    <h3>"About the total"</h3>
    <p class="why">
      "A gap that a whole group shares is counted once. "
      "The total can be narrower than the sum of the rows, since no find can be old for one gap and young for another."
    </p>
    if examples.has_only_example_finds(state.study) {
      <p class="why muted">"This example’s ages are approximate, so don’t cite them."</p>
    }
  </section>
}

view WeakestLink() {
  key = state.survey.key_finds.first() else return

  if key.reliances.size < 2 { return }

  without = missing_without(state.tree, state.study.finds, key.find.label)

  <h3>"{key.reliances.size} dates rest on one find"</h3>
  <ul class="cards weakest">
    <FindCard find={key.find}>
      <p>"Without it, {without.text()} Myr are missing."</p>
    </FindCard>
  </ul>
}

view FindsSetAside() {
  live finds = state.study.finds.filter(find => find.is_set_aside)

  if @finds.is_empty() { return }
  <h3>"Set aside"</h3>
  <ul class="cards doubted">
    for find in @finds { <FindCard find={find}></FindCard> }
  </ul>
}

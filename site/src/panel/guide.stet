// What the panel shows while nothing is selected.
import ../rules/surveys { missing_without }
import ../state
import ./find_card { FindCard }

pub view Guide() {
  <section class="panel guide plate" aria-label="Guide">
    <WeakestLink/>
    <FindsSetAside/>
    <h3>"Try another tree"</h3>
    <p class="why">
      "Sisters must have split by the time that either appears, so the later one has a "
      <b>"ghost lineage"</b>"."
    </p>
    <p class="why">
      "Drag a name onto a group to put it inside, or onto a species to make the two sisters. "
      "Select a row to see why it has its gap."
    </p>
  </section>
}

view WeakestLink() {
  key = state.survey.key_finds.first() else return

  if key.reliances.size < 2 { return }

  without = missing_without(state.tree, state.study.finds, key.find.label)

  <h3>"{key.reliances.size} dates rest on one find"</h3>
  <ul class="cards weakest">
    <FindCard find={key.find}>
      <small>"Without it, {without.text()} Myr are missing."</small>
    </FindCard>
  </ul>
}

view FindsSetAside() {
  live finds = state.study.finds.filter(find => find.is_set_aside)

  if @finds.is_empty() { return }
  <h3>"Set aside"</h3>
  <ul class="cards doubted">
    for find in @finds { <FindCard find={find}></FindCard> }
  </ul>
}

import ../rules/finds { Find }
import ../state

// A find in a list, with its button. The children say something more about it.
pub view FindCard(find: Find, children: view()) {
  <li>
    <div>
      <b>{find.label}</b>" {find.age.text()} Ma"
      if not find.locality.is_empty() { <small>{find.locality}</small> }
    </div>
    <SetAside label={find.label} is_set_aside={find.is_set_aside}/>
    children()
  </li>
}

pub view SetAside(label: Str, is_set_aside: Bool) {
  live verb = if is_set_aside { "Restore" } else { "Set aside" }

  // The list changes under the pointer, so a double click would set aside the next find too.
  <button
    class="small"
    aria-label="{@verb} {label}"
    on.click={
      if event.click_count < 2 {
        state.change(study => study.set_aside(label, not is_set_aside))
      }
    }
  >
    {@verb}
  </button>
}

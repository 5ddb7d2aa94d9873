// Moves a branch of the tree on show, or tells the curator why it can't go there.
import widgets/toasts
import ./rules/branches { MoveError, Place, max_levels }
import ./state

pub fn move_branch(name: Str, place: Place) {
  state.change(study => study.move_branch(name, place)) catch e {
    toasts.show(refusal(e), kind: :error)
  }
}

fn refusal(error: MoveError) -> Text {
  match error {
    :no_such_branch => "That branch is no longer in the tree."
    :into_itself => "A branch can’t go inside itself."
    :into_species => "A species can’t have members."
    :too_deep => "A tree can be at most {max_levels} levels deep."
  }
}

// The study that's open, and all that follows from it. Every edit goes through `change`.
import storage
import extra/undo
import widgets/toasts
import ./examples
import ./rules/ages { Length }
import ./rules/branches { MoveError, Place, max_levels }
import ./rules/finds { Evidence }
import ./rules/studies { Study, empty_study, read_study, write_study }
import ./rules/surveys

const study_key = "study"

// A slot moves a text that it can't read to this key, when it next saves.
const unread_key = "study.unread"

live saved = storage.slot(
  study_key,
  examples.tetrapods(),
  from_text: read_study,
  to_text: write_study,
  on.outside_change: hear_other_tab(),
)

live unread = storage.slot(unread_key, "", from_text: as_saved, to_text: as_text)

pub live has_unread = @saved.is_unreadable or not @unread.value.is_empty()

pub live study = copy @saved.value
pub live tree = copy @study.tree()
pub live evidence = Evidence(@study.finds)
pub live survey = surveys.survey(@tree, @evidence)

// Whether anything that the curator has made would go if the study were replaced.
pub live holds_work =
  not [empty_study, examples.tetrapods(), examples.dinosaurs()].has(Study { ..@study, shown: 0 })

pub var history = undo.History<Study>.new(max_steps: 100)

// The total from before the latest edit of the tree that's on show.
pub var earlier_total: Length? = none

var chosen_name: Text? = none

var outside_changes = 0

// The branch that's selected, for as long as the tree has it.
pub live selected = @tree.branch(try @chosen_name)

pub fn select(name: Str?) { @chosen_name = name }

// Makes an edit as one step that can be undone. One that fails changes nothing.
pub fn change<E>(make_change: fn(edit Study) fails E) fails E {
  var next = copy @study
  make_change(edit next)
  if next == @study { return }
  @history.record(@study)
  keep(next)
}

pub fn undo_change() {
  var next = copy @study
  if @history.undo(edit next) { keep(next) }
}

pub fn redo_change() {
  var next = copy @study
  if @history.redo(edit next) { keep(next) }
}

// Looking at another tree isn't a step to undo.
pub fn show_tree(at: Int) {
  if at != @study.shown { keep(Study { ..@study, shown: at }) }
}

fn keep(next: Study) {
  is_same_tree = next.title == @study.title and next.tree().name == @tree.name
  @earlier_total = if is_same_tree { @survey.total } else { none }
  @saved.set(next)
  tell_of_other_tab.stop()
}

fn hear_other_tab() {
  // Otherwise Undo would erase what the other tab has done.
  @history.clear()
  @earlier_total = none
  @outside_changes += 1
  tell_of_other_tab()
}

// The curator is in the other tab just now, so this stays until they dismiss it or make a change.
action tell_of_other_tab() {
  restart if running

  _ = await toasts.show_with_button("The study changed in another tab.", "OK", duration: 0s)
}

// Waits until another tab changes the study or shows another tree.
pub fn next_outside_change() {
  heard = @outside_changes
  await until @outside_changes > heard
}

fn as_saved(text: Str) -> Text? { text }

fn as_text(text: Text) -> Text { text }

pub fn unread_text() -> Text {
  if @saved.is_unreadable { Storage.get(:local, study_key) else "" } else { @unread.value }
}

pub fn discard_unread() {
  _ = Storage.set(:local, if @saved.is_unreadable { study_key } else { unread_key }, none)

  // The slot hears of that as if another tab had done it.
  @saved.read_again()
  tell_of_other_tab.stop()
}

pub fn move_branch(name: Str, place: Place) {
  change(study => study.move_branch(name, place)) catch e { toasts.show(refusal(e), kind: :error) }
}

fn refusal(error: MoveError) -> Text {
  match error {
    :no_such_branch => "That branch is no longer in the tree."
    :into_itself => "A branch can’t go inside itself."
    :into_species => "A species can’t have members."
    :too_deep => "A tree can be at most {max_levels} levels deep."
  }
}

// The study that's open, and all that follows from it. Every edit goes through `change`.
import storage
import extra/undo
import ./examples
import ./other_tab
import ./rules/ages { Length }
import ./rules/finds { Evidence }
import ./rules/studies { Study, empty_study, read_study, write_study }
import ./rules/surveys

pub const study_key = "study"

live saved = storage.slot(
  study_key,
  examples.tetrapods(),
  from_text: read_study,
  to_text: write_study,
  on.outside_change: hear_other_tab(),
)

pub live is_unreadable = @saved.is_unreadable
pub live study = copy @saved.value
pub live tree = copy @study.tree()
pub live evidence = Evidence(@study.finds)
pub live survey = surveys.survey(@tree, @evidence)

// Whether anything that the curator has made would go if the study were replaced.
pub live holds_work =
  not [empty_study, examples.tetrapods(), examples.dinosaurs()].has(Study { ..@study, shown: 0 })

pub var history = undo.History<Study>.new(max_steps: 100)

// The total from before the latest edit of the tree that's on show.
pub var earlier_total: Length? = none

var chosen_name: Text? = none

// The branch that's selected, for as long as the tree has it.
pub live selected = @tree.branch(try @chosen_name)

pub fn select(name: Str?) { @chosen_name = name }

// Makes an edit as one step that can be undone. One that fails changes nothing.
pub fn change<E>(make_change: fn(edit Study) fails E) fails E {
  var next = copy @study
  make_change(edit next)
  if next == @study { return }
  @history.record(@study)
  keep(next)
}

pub fn undo_change() {
  var next = copy @study
  if @history.undo(edit next) { keep(next) }
}

pub fn redo_change() {
  var next = copy @study
  if @history.redo(edit next) { keep(next) }
}

// Looking at another tree isn't a step to undo.
pub fn show_tree(at: Int) {
  if at != @study.shown { keep(Study { ..@study, shown: at }) }
}

// Takes up a change to the saved text that didn't go through the slot.
pub fn read_again() { @saved.read_again() }

fn keep(next: Study) {
  is_same_tree = next.title == @study.title and next.tree().name == @tree.name
  @earlier_total = if is_same_tree { @survey.total } else { none }
  @saved.set(next)
  other_tab.dismiss_notice()
}

fn hear_other_tab() {
  // Otherwise Undo would erase what the other tab has done.
  @history.clear()
  @earlier_total = none
  other_tab.announce_change()
}

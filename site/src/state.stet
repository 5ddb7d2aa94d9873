// The study that's open, and all that follows from it.
import ./examples
import ./rules/finds { Evidence }
import ./rules/surveys

pub var study = examples.tetrapods()
pub live tree = copy @study.tree()
pub live evidence = Evidence(@study.finds)
pub live survey = surveys.survey(@tree, @evidence)

var chosen_name: Text? = none

// The branch that's selected, for as long as the tree has it.
pub live selected = @tree.branch(try @chosen_name)

pub fn select(name: Str?) { @chosen_name = name }

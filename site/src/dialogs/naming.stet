// The dialog that asks for a name.
import ../rules/branches { is_placeholder }
import ../rules/studies { NameError, Study }
import ../state
import ./study_dialog { StudyDialog }

pub type Subject = taxon(Text) | new_group | tree | study

pub var subject: Subject? = none

pub fn ask(about: Subject) { @subject = about }

fn close() { @subject = none }

table Subject.heading(self) -> Str {
  :taxon(_)  => "Rename the branch"
  :new_group => "New group"
  :tree      => "Rename the tree"
  :study     => "Rename the study"
}

fn Subject.name_in(self, study: Study) -> Text {
  match self {
    :taxon(name) => if is_placeholder(name) { "" } else { name }
    :new_group => ""
    :tree => study.tree().name
    :study => study.title
  }
}

// A branch that's been named is selected, since the selection goes by name.
fn give_name(about: Subject, typed: Str) {
  var branch: Text? = none
  state.change(study => {
    match about {
      :taxon(name) => branch = study.rename_taxon(name, typed)
      :new_group => branch = study.add_group(typed)
      :tree => study.rename_tree(typed)
      :study => study.retitle(typed)
    }
  })

  if branch is some(name) { state.select(name) }
}

fn refusal(error: NameError) -> Text {
  match error {
    :blank => "Type a name."
    :reserved => "“Node” and a number is kept for groups that have no name."
    :taken(name) => "“{name}” is already in use."
  }
}

pub view Naming(about: Subject) {
  var typed = about.name_in(state.study)
  var problem = ""

  fn save() {
    give_name(about, @typed) catch e {
      @problem = refusal(e)
      return
    }

    close()
  }

  <StudyDialog aria-label={about.heading()} on.close={close()}>
    <form on.submit={save()}>
      <h2>{about.heading()}</h2>
      <label>"Name" <input autofocus value={edit @typed} on.input={@problem = ""}/></label>
      if not @problem.is_empty() { <p class="problems" role="alert">{@problem}</p> }
      <footer>
        <button type="button" on.click={close()}>"Cancel"</button>
        <button class="primary">"Save"</button>
      </footer>
    </form>
  </StudyDialog>
}

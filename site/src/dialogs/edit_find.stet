// The dialog in which one find is corrected or deleted.
import ../rules/entries { Entry }
import ../rules/finds { Find }
import ../state
import ./study_dialog { StudyDialog }

pub view EditFind(find: Find, on.close) {
  var entry = Entry.of(find)
  var problem = ""

  fn save() {
    corrected = @entry.correct(find, state.study.known_taxa()) catch e {
      @problem = e.message
      return
    }

    state.change(study => study.add_finds([corrected]))
    on.close()
  }

  fn delete() {
    label = copy find.label
    on.close()
    state.change(study => study.remove_find(label))
  }

  <StudyDialog aria-label="Correct {find.label}" on.close={on.close()}>
    <form on.submit={save()} on.input={@problem = ""}>
      <h2>"Correct {find.label}"</h2>
      <label>"Identification" <input autofocus value={edit @entry.identification}/></label>
      <div class="ages">
        <label>"Oldest age" <input value={edit @entry.oldest}/></label>
        <label>"Youngest age" <input value={edit @entry.youngest}/></label>
      </div>
      <label>"Where it was found" <input value={edit @entry.locality}/></label>
      if not @problem.is_empty() { <p class="problems" role="alert">{@problem}</p> }
      <footer>
        <button type="button" class="ghost danger aside-button" on.click={delete()}>
          "Delete the find"
        </button>
        <button type="button" on.click={on.close()}>"Cancel"</button>
        <button class="primary">"Save"</button>
      </footer>
    </form>
  </StudyDialog>
}

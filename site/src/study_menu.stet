// The study's title, as a menu for starting, opening and saving studies.
import browser
import icons { Icon }
import widgets/menus
import widgets/toasts
import ./dialogs/naming
import ./dialogs/study_dialog
import ./examples
import ./rules/reports { report }
import ./rules/studies { Study, empty_study, read_study, write_study }
import ./state

// The file field is replaced after each use, so that the same file can be chosen again.
var files_read = 0

pub view StudyMenu() {
  <menus.Menu class="study-menu" aria-label="Study: {state.study.title}">
    view label() {
      <span class="title">{state.study.title}</span> <Icon name={icons.chevron_down}/>
    }
    <menus.MenuItem on.click={naming.ask(:study)}>"Rename the study…"</menus.MenuItem>
    <menus.MenuItem on.click={save_copy()}>"Save a copy"</menus.MenuItem>
    <menus.MenuItem on.click={save_report()}>"Download the gaps as CSV"</menus.MenuItem>
    <hr/>
    <menus.MenuItem on.click={switch_to(empty_study)}>"Start an empty study"</menus.MenuItem>
    <menus.MenuItem on.click={Window.click_match("#study-file", 0)}>
      "Open a saved copy…"
    </menus.MenuItem>
    <hr/>
    <menus.MenuItem on.click={switch_to(examples.tetrapods())}>
      "Example: From fins to limbs"
    </menus.MenuItem>
    <menus.MenuItem on.click={switch_to(examples.dinosaurs())}>
      "Example: The first dinosaurs"
    </menus.MenuItem>
  </menus.Menu>
  <input
    type="file"
    id="study-file"
    aria-label="Saved study"
    accept=".json"
    hidden
    key={@files_read}
    on.change={for file in event.files { open_file(file) }}
  />
}

fn save_copy() {
  Files.download(File([write_study(state.study)], "{state.study.title}.json"))
}

// Excel needs the byte order mark to read accents.
fn save_report() {
  Files.download(File(["\u{feff}{report(state.tree, state.survey)}"], "{state.tree.name}.csv"))
}

action open_file(file: File) {
  queue if running

  text = await Files.read_text(file) else ""
  @files_read += 1
  if read_study(text) is some(study) {
    switch_to(study)
  } else {
    toasts.show("That file isn’t a study that this page saved.", kind: :error)
  }
}

action switch_to(next: Study) {
  skip if running

  if state.holds_work {
    is_sure = await study_dialog.confirm(
      "Replace “{state.study.title}”?",
      detail: "This browser keeps one study at a time. Save a copy first if you’ll want this one again.",
      accept: "Replace it",
    )
    if not is_sure { return }
  }

  state.select(none)
  state.change(study => study = next)
}

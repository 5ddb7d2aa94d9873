// Tells the curator of a saved study that can't be read, and lets them take its text away.
import browser
import ./dialogs/study_dialog
import ./state

pub view Unread() {
  if not state.has_unread { return }
  <div class="unread alert warning" role="alert">
    <p>
      "A study that this browser saved can’t be read, so it isn’t on show. Its text has been kept."
    </p>
    <div class="row">
      <button class="small" on.click={download()}>"Download it"</button>
      <button class="small" on.click={discard()}>"Discard it"</button>
    </div>
  </div>
}

fn download() {
  Files.download(File([state.unread_text()], "Unread study.json"))
}

action discard() {
  skip if running

  is_sure = await study_dialog.confirm(
    "Discard the study that can’t be read?",
    detail: "This can’t be undone. Download it first if someone might mend it.",
    accept: "Discard the study",
  )
  if is_sure { state.discard_unread() }
}

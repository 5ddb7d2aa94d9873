// Tells the curator of a saved study that can't be read, and lets them take its text away.
import browser
import storage
import ./dialogs/study_dialog
import ./other_tab
import ./state

// The text stays under the study's own key until the next save, when the slot moves it to this one.
const unread_key = "study.unread"

// A slot expects JSON unless it's told otherwise, and this text may be anything.
live unread = storage.slot(unread_key, "", from_text: text => Text(text), to_text: text => text)

pub view Unread() {
  if not state.is_unreadable and @unread.value.is_empty() { return }
  <div class="unread alert warning" role="alert">
    <p>
      "A study that this browser saved can’t be read, so it isn’t on show. Its text has been kept."
    </p>
    <div class="row">
      <button class="small" on.click={download()}>"Download it"</button>
      <button class="small" on.click={discard()}>"Discard it"</button>
    </div>
  </div>
}

fn download() {
  text = if state.is_unreadable {
    Storage.get(:local, state.study_key) else ""
  } else {
    @unread.value
  }

  Files.download(File([text], "Unread study.json"))
}

action discard() {
  skip if running

  is_sure = await study_dialog.confirm(
    "Discard the study that can’t be read?",
    detail: "This can’t be undone. Download it first if someone might mend it.",
    accept: "Discard the study",
  )
  if not is_sure { return }
  _ = Storage.set(:local, if state.is_unreadable { state.study_key } else { unread_key }, none)

  // The study's slot hears of that as if another tab had done it.
  state.read_again()
  other_tab.dismiss_notice()
}

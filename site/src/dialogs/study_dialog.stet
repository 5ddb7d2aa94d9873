// Dialogs that close without acting when another tab changes the study, since what they show may
// no longer be what they would change.
import widgets/dialog
import ../other_tab

pub view StudyDialog(on.close, children: view(), ...dialog) {
  task close_when_stale {
    await other_tab.wait_for_change()
    on.close()
  }

  <dialog.Dialog on.close={on.close()} ...>children()</dialog.Dialog>
}

// Asks before something is destroyed. Another tab's change counts as a no.
pub fn confirm(title: Str, detail: Str = "", accept: Str? = none) -> Bool {
  await race(
    () => await dialog.confirm(title, detail: detail, accept: accept, is_destructive: true),
    () => {
      await other_tab.wait_for_change()
      false
    },
  )
}

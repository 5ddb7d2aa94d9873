// Tells the curator, and any dialog that's open, when another tab changes the study or shows
// another tree.
import widgets/toasts

var changes = 0

pub fn announce_change() {
  @changes += 1
  show_notice()
}

pub fn wait_for_change() {
  heard = @changes
  await until @changes > heard
}

// The curator is in the other tab just now, so this stays until they dismiss it or make a change.
action show_notice() {
  restart if running

  _ = await toasts.show_with_button("The study changed in another tab.", "OK", duration: 0s)
}

pub fn dismiss_notice() { show_notice.stop() }

import icons { Icon }
import widgets/dialog
import widgets/shortcuts
import widgets/tabs
import widgets/toasts
import widgets/tooltips
import ./dialogs/naming { Naming }
import ./dialogs/paste_finds { PasteFinds }
import ./dialogs/paste_tree { PasteTree }
import ./dialogs/place_by_genus { PlaceByGenus }
import ./dialogs/study_dialog
import ./figure/figure { Figure }
import ./panel/guide { Guide }
import ./panel/inspector { Inspector }
import ./panel/total { Total }
import ./rivals { Rivals }
import ./state
import ./study_menu { StudyMenu }
import ./tables/tables { Tables }
import ./unread { Unread }

// No question is left open while another tab changes what it's about.
claim never uses dialog.confirm except [study_dialog.confirm]

type Shortcut = undo | redo

live commands = [
  shortcuts.Command { id: Shortcut.undo, label: "Undo", keys: "mod+z" },
  shortcuts.Command { id: Shortcut.redo, label: "Redo", keys: "mod+shift+z" },
  shortcuts.Command { id: Shortcut.redo, label: "Redo", keys: "mod+y" },
]

view Page() {
  var listener = shortcuts.Listener()

  <div
    class="page"
    on.keydown={match @listener.press(event, @commands) else return {
      :undo => state.undo_change()
      :redo => state.redo_change()
    }}
    on.paste={
      if not event.in_text_field and not event.text.is_blank() { paste_finds.open_with(event.text) }
    }
  >
    <Masthead/>
    <Unread/>
    <main>
      <aside>
        <Total/>
        if state.selected is some(branch) { <Inspector branch={branch}/> } else { <Guide/> }
      </aside>
      <div class="work">
        <Rivals/>
        <tabs.Panel id="trees"><Figure/></tabs.Panel>
        <Tables/>
      </div>
    </main>
    if paste_finds.is_open { <PasteFinds/> }
    if paste_tree.is_open { <PasteTree/> }
    if place_by_genus.is_open { <PlaceByGenus/> }
    if naming.subject is some(subject) { <Naming about={subject}/> }
    <dialog.ConfirmDialog/>
    <toasts.ToastList/>
    <tooltips.Tooltips/>
  </div>
}

view Masthead() {
  <header class="masthead">
    <hgroup>
      <h1>"Gaps in the Fossil Record"</h1>
      <p>
        "Every family tree implies history that left no fossils. Move a branch, and see how much."
      </p>
    </hgroup>
    <div class="tools">
      <button
        class="ghost icon"
        aria-label="Undo"
        data-tip="Undo"
        disabled={not state.history.can_undo()}
        on.click={state.undo_change()}
      >
        <Icon name={icons.undo_2}/>
      </button>
      <button
        class="ghost icon"
        aria-label="Redo"
        data-tip="Redo"
        disabled={not state.history.can_redo()}
        on.click={state.redo_change()}
      >
        <Icon name={icons.redo_2}/>
      </button>
      <StudyMenu/>
      <button class="primary" on.click={paste_finds.open()}>
        <Icon name={icons.clipboard_paste}/>"Paste finds"
      </button>
    </div>
  </header>
}

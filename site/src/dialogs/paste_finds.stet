// The dialog in which finds are pasted, and checked before they're added.
import fields
import uploads
import extra/data_table
import widgets/dialog
import widgets/toasts
import ../examples
import ../other_tab
import ../rules/intake { Line }
import ../rules/paste_button { button_text }
import ../rules/pasting { read_pasted }
import ../rules/studies { empty_study }
import ../state

const max_problems_listed = 5

const placeholder = """
  T-06, Tiktaalik roseae, 379, 375, Ellesmere Island
  T-07, Tetrapoda indet., 391, 389, Zachełmie
  T-13, Ventastega curonica, Famennian, Famennian
  """

pub var is_open = false

// The text outlasts the dialog, so that a stray Escape loses nothing.
var text = ""

// It's none until the curator chooses. Until then, only an untouched example is replaced.
var replaces_example: Bool? = none

live is_example = examples.has_only_example_finds(state.study)
live starts_afresh = @is_example and (@replaces_example else (not state.holds_work))
live pasted = read_pasted(@text, if @starts_afresh { empty_study } else { state.study })
live finds = @pasted.finds_to_save()

live problems = @pasted.lines.filter_map(line => {
  :refused(why) = line.outcome else return none
  "Line {line.number}: {why}"
})

pub fn open() {
  @replaces_example = none
  @is_open = true
}

pub fn open_with(list: Str) {
  @text = list
  open()
}

action load(file: File) {
  restart if running

  @text = await Files.read_text(file) else {
    toasts.show("That file isn’t UTF-8 text. Save it as “CSV UTF-8”.", kind: :error)
    return
  }
}

fn add() {
  (added, is_fresh) = (copy @finds, @starts_afresh)
  if added.is_empty() { return }
  state.change(study => {
    if is_fresh { study = empty_study }
    study.add_finds(added)
  })

  @text = ""
  @is_open = false
}

pub view PasteFinds() {
  // A tick gives up the work that was there, and not what another tab has done since.
  task withdraw_tick {
    loop {
      await other_tab.wait_for_change()
      if @replaces_example == true { @replaces_example = none }
    }
  }

  <dialog.Dialog aria-label="Paste finds" class="wide" on.close={@is_open = false}>
    <form on.submit={add()}>
      <h2>"Paste finds"</h2>
      <label>
        <span>
          "One to a line: "<b>"label, identification, oldest age, youngest age, locality"</b>
        </span>
        <textarea
          aria-label="Finds"
          class="data"
          autofocus
          spellcheck="false"
          placeholder={placeholder}
          value={edit @text}
        ></textarea>
        <small>
          "Ages are in millions of years, or are the names of stages. The label and the locality are optional. "
          "Cells from a spreadsheet work too, in any order if they have a header, and Genus and Species can be separate columns. "
          "A single word, or a name with “indet.”, “sp.” or “cf.”, is a group and not a species. "
          "A closing “sp. nov.” or “n. sp.” is ignored."
        </small>
      </label>
      if not @problems.is_empty() { <Problems/> }
      if @pasted.has_header_without_labels {
        <p class="alert warning" role="status">
          "No column is read as labels, so this list can’t correct saved finds."
        </p>
      }
      if @problems.size < @pasted.lines.size { <Preview/> }
      if @is_example {
        <label>
          <input type="checkbox" checked={@starts_afresh} on.change={@replaces_example = checked}/>
          if state.holds_work {
            "Replace the example and your changes to it"
          } else {
            "Replace the example"
          }
        </label>
      }
      <footer>
        <uploads.FileButton
          class="ghost aside-button"
          accept=".csv,.tsv,.txt"
          multiple={false}
          on.files={for file in value { load(file) }}
        >
          "Choose a CSV file"
        </uploads.FileButton>
        <button type="button" on.click={@is_open = false}>"Cancel"</button>
        <button class="primary" disabled={@finds.is_empty()}>{button_text(@pasted.lines)}</button>
      </footer>
    </form>
  </dialog.Dialog>
}

view Problems() {
  <ul class="problems" role="alert">
    for problem in @problems[..min(@problems.size, max_problems_listed)] { <li>{problem}</li> }
    if @problems.size > max_problems_listed {
      <li>"And {@problems.size - max_problems_listed} more."</li>
    }
  </ul>
}

data PreviewRow { line: Int, label: Text, taxon: Text, rank: Text, age: Text, outcome: Text }
PreviewRow is fields.Fields

fn preview_row(line: Line) -> PreviewRow? {
  (find, outcome) = match line.outcome {
    :added(find) => (find, "New")
    :replacing(find, saved) => (find, "Replaces {saved.taxon.identification()}, {saved.age.text()}")
    :unchanged(find) => (find, "Already here")
    :refused(_) => return none
  }

  PreviewRow {
    line: line.number,
    label: find.label,
    taxon: find.taxon.name,
    rank: find.taxon.rank.name,
    age: find.age.text(),
    outcome,
  }
}

view Preview() {
  live columns = [
    data_table.column("label", "Find", width: 100, cell_class: "wrap"),
    data_table.column("taxon", "Identified as", width: 180, cell_class: "wrap"),
    data_table.column("rank", "Rank", width: 80),
    data_table.column("age", "Age, Ma", sortable: false, width: 120),
    data_table.column("outcome", "Status", width: 200, cell_class: "wrap"),
  ]
  live table = data_table.table(
    @pasted.lines.filter_map(preview_row),
    row => "{row.line}",
    @columns,
    is_paged: false,
  )

  <data_table.Table
    table={@table}
    label="How the lines were read"
    cards={false}
    class="preview"
    style.max-height="12rem"
  />
}

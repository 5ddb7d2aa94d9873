// Every find in the study.
import fields
import icons { Icon }
import extra/data_table
import ../dialogs/edit_find { EditFind }
import ../names { Identification }
import ../panel/find_card { SetAside }
import ../rules/finds { Find }
import ../state

data FindRow { label: Text, identification: Text, oldest: Int, locality: Text }
FindRow is fields.Fields

live by_label = Map.of(state.study.finds, find => (find.label, find))

fn row_of(find: Find) -> FindRow {
  FindRow {
    label: find.label,
    identification: find.taxon.identification(),
    oldest: find.age.oldest,
    locality: find.locality,
  }
}

pub view FindsTable() {
  var editing: Find? = none
  live columns = [
    data_table.column("label", "Find"),
    data_table.column("identification", "Identified as", cell_class: "wrap"),
    data_table.column("oldest", "Age, Ma", searchable: false),
    data_table.column("locality", "Locality", cell_class: "wrap"),
    data_table.actions_column("Actions", width: 140),
  ]
  live table = data_table.table(state.study.finds.map(row_of), row => copy row.label, @columns)

  <data_table.Search table={@table} label="Search the finds"/>
  <data_table.Table
    table={@table}
    label="Finds"
    empty="There are no finds yet."
    class="in-pane finds-table"
  >
    view cell(row, field) {
      find = @by_label.get(row.label) else return
      <Cell find={find} field={field} on.edit={@editing = find}/>
    }
  </data_table.Table>
  if @table.page_count > 1 { <data_table.Footer table={@table}/> }
  if @editing is some(find) {
    <EditFind key={find.label} find={find} on.close={@editing = none}/>
  }
}

view Cell(find: Find, field: Str, on.edit) {
  match field {
    "label" => if find.is_set_aside { <del>{find.label}</del> } else { <b>{find.label}</b> }
    "identification" => <Identification taxon={find.taxon}/>
    "oldest" => "{find.age.text()}"
    "locality" => "{find.locality}"
    else => {
      <span class="find-actions">
        <SetAside label={find.label} is_set_aside={find.is_set_aside}/>
        <button class="ghost icon small" aria-label="Edit {find.label}" on.click={on.edit()}>
          <Icon name={icons.pencil}/>
        </button>
      </span>
    }
  }
}

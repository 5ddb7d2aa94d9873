// The single finds on which the oldest dates depend.
import fields
import extra/data_table
import ../names { Identification, TaxonName }
import ../panel/find_card { SetAside }
import ../rules/surveys { missing_without }
import ../state

data KeyRow { position: Int, label: Text, oldest: Int }
KeyRow is fields.Fields

fn rows() -> List<KeyRow> {
  var found = List<KeyRow>()
  for position, key in state.survey.key_finds {
    found.push(KeyRow { position, label: key.find.label, oldest: key.find.age.oldest })
  }

  found
}

pub view KeyTable() {
  live columns = [
    data_table.column("label", "Find", cell_class: "wrap"),
    data_table.column("oldest", "Age, Ma"),
    data_table.column(
      "dates",
      "Dates that rest on it, and each without it",
      cell_class: "wrap",
      has_data: false,
    ),
    data_table.column("total", "Total without it", numeric: true, has_data: false),
    data_table.actions_column("Set aside", width: 104),
  ]
  live table = data_table.table(rows(), row => copy row.label, @columns)

  <p class="muted">
    "Each of these alone sets a first appearance. If it’s misdated or misidentified, the dates beside it move."
  </p>
  <data_table.Table
    table={@table}
    label="Key finds"
    empty="No date rests on a single find."
    class="in-pane key-table"
  >
    view cell(row, field) { <Cell position={row.position} field={field}/> }
  </data_table.Table>
  if @table.page_count > 1 { <data_table.Footer table={@table}/> }
}

view Cell(position: Int, field: Str) {
  key = state.survey.key_finds.get(position) else return

  match field {
    "label" => <span><b>{key.find.label}</b>" "<Identification taxon={key.find.taxon}/></span>
    "oldest" => "{key.find.age.text()}"
    "dates" => {
      <ul class="reliances">
        for reliance in key.reliances key reliance.taxon.name {
          <li>
            <button class="link" on.click={state.select(reliance.taxon.name)}>
              <TaxonName taxon={reliance.taxon}/>
            </button>
            " "
            <span class="muted">"→ {reliance.without?.text() else "undated"}"</span>
          </li>
        }
      </ul>
    }
    "total" => "{missing_without(state.tree, state.study.finds, key.find.label).text()} Myr"
    else => <SetAside label={key.find.label} is_set_aside={false}/>
  }
}

// Everyone in the family, in a table to sort and search.
import fields
import extra/data_table { DataTable, column }
import ../rules/person { Id, Person }
import ../state/house
import ./person_form

data Row { id: Id, name: Text, born: Int, died: Int?, renounced: Int?, parents: Text }
Row is fields.Fields

fn row_for(person: Person) -> Row {
  Person { id, name, born, died, renounced, .. } = person
  parents = person.parents.map(parent => house.family.person(parent).name).join(" and ")
  Row { id, name, born, died, renounced, parents }
}

pub view Roll() {
  live columns = [
    column("name", "Name"),
    column("parents", "Child of"),
    column("born", "Birth", numeric: true),
    column("renounced", "Renunciation", numeric: true),
    column("died", "Death", numeric: true),
  ]
  live rows = house.family.people.values().map(person => row_for(person))
  live everyone = data_table.table(@rows, row => "{row.id}", @columns)

  <DataTable table={@everyone} label="The family">
    view cell(row, field) {
      match field {
        "name" => <button
          class="link"
          aria-label="Edit {row.name}"
          on.click={person_form.edit_person(row.id)}
        >
          {row.name}
        </button>
        else => "{@everyone.cell_text(row, field)}"
      }
    }
  </DataTable>
}

// The steward's routes for declaring tables.
import json { Json }
import server/http { Created, Reply, Request, Response, Staff }
import server/verbs { Verbs }
import ./schema { Column, Name, Table }
import ./state { database }
import ./value { Kind }

pub fn add_routes(edit router: http.Router<Text>) { router.write("POST /tables", declare_table) }

data NewColumn { name: Name, kind: Kind, references: Name? = none }
NewColumn is Json { kind as "type" }

fn NewColumn.column(self) -> Column { Column { name: @name, kind: @kind, references: @references } }

data NewTable is Json { name: Name, key: Name, columns: List<NewColumn> }

data ColumnView { name: Text, kind: Kind, references: Text? }
ColumnView is Json { kind as "type" }

data TableView is Json { name: Text, key: Text, columns: List<ColumnView> }

fn table_view(name: Str, table: Table) -> TableView {
  columns = table.columns.map(column => {
    ColumnView { name: column.name, kind: column.kind, references: column.references }
  })

  TableView { name, key: table.key().name, columns }
}

fn declare_table(steward: Staff<Text>, request: Request, new: NewTable) -> Response {
  database.write(request, steward, (state, _) => {
    table = schema.new_table(state.schema(), new.name, new.key, new.columns.map(it => it.column()))
    state.tables.insert(new.name, table)
    Created(table_view(new.name, table)).respond()
  })
}

// The steward's routes for declaring tables and marking their columns.
import error
import json { Json }
import server/http { Created, Reply, Request, Response, Staff }
import server/verbs { Verbs }
import ./marks { Mark, Treatment }
import ./schema { Column, Name, Schema }
import ./state { database }
import ./value { Kind }

pub fn add_routes(edit router: http.Router<Text>) {
  router.read("GET /tables", list_tables)
  router.write("POST /tables", declare_table)
  router.write("POST /tables/:name/columns", add_column)
  router.write("PATCH /tables/:name/marks", mark_columns)
}

data NewColumn { name: Name, kind: Kind, references: Name? = none }
NewColumn is Json { kind as "type" }

fn NewColumn.column(self) -> Column { Column { name: @name, kind: @kind, references: @references } }

data NewTable is Json { name: Name, key: Name, columns: List<NewColumn> }

data ColumnView { name: Text, kind: Kind, references: Text?, mark: Mark, released_as: Treatment? }

ColumnView is Json {
  kind as "type"
  writes_null = true
}

data TableView is Json { name: Text, key: Text, columns: List<ColumnView> }
data TableList is Json { tables: List<TableView> }

fn table_view(tables: Schema, name: Str) -> TableView {
  table = tables.get(name) else panic("the table is declared")
  columns = table.columns.map(column => ColumnView {
    name: column.name,
    kind: column.kind,
    references: column.references,
    mark: column.mark,
    released_as: schema.treatment(tables, column),
  })

  TableView { name, key: table.key().name, columns }
}

fn list_tables(_: Staff<Text>, request: Request) -> TableList {
  database.read(request, state => {
    tables = state.schema()
    TableList { tables: tables.keys().map(name => table_view(tables, name)) }
  })
}

fn declare_table(steward: Staff<Text>, request: Request, new: NewTable) -> Response {
  database.write(request, steward, (state, _) => {
    table = schema.new_table(state.schema(), new.name, new.key, new.columns.map(it => it.column()))
    state.tables.insert(new.name, table)
    Created(table_view(state.schema(), new.name)).respond()
  })
}

fn add_column(steward: Staff<Text>, request: Request, name: Str, new: NewColumn) -> Response {
  database.write(request, steward, (state, _) => {
    state.tables.put(name, schema.with_column(state.schema(), name, new.column()))
    Created(table_view(state.schema(), name)).respond()
  })
}

data NewMarks is Json { marks: Map<Text, Mark> }

fn mark_columns(steward: Staff<Text>, request: Request, name: Str, new: NewMarks) -> Response {
  database.write(request, steward, (state, _) => {
    var table = error.found(state.tables.get(name))
    for column, mark in new.marks { table.mark(column, mark) }
    state.tables.put(name, table)
    http.json_of(200, table_view(state.schema(), name))
  })
}

// The steward's routes for declaring tables, marking their columns and loading their rows.
import format { Flat }
import json { Json }
import server/http { Created, Reply, Request, Response, Staff }
import server/verbs { Verbs }
import ./loading
import ./marks { Mark, Treatment }
import ./recall_routes { RecallView, recall_limits, save_recall }
import ./recalls
import ./records { Records }
import ./schema { Column, Name, Schema }
import ./state { database }
import ./value { Kind }

pub fn add_routes(edit router: http.Router<Text>) {
  router.read("GET /tables", list_tables)
  router.write("POST /tables", declare_table)
  router.write("POST /tables/:name/columns", add_column)
  router.with(http.Options { ..recall_limits, max_body: 2_000_000 }, group => {
    group.write("PATCH /tables/:name/marks", mark_columns)
    group.write("POST /tables/:name/rows", load_rows)
  })
}

data NewColumn { name: Name, kind: Kind, references: Name? = none }
NewColumn is Json { kind as "type" }

fn NewColumn.column(self) -> Column { Column { name: @name, kind: @kind, references: @references } }

data NewTable is Json { name: Name, key: Name, columns: List<NewColumn> }

data ColumnView { name: Text, kind: Kind, references: Text?, mark: Mark, released_as: Treatment? }

ColumnView is Json {
  kind as "type"
  writes_null = true
}

data TableView is Json { name: Text, key: Text, rows: Int, columns: List<ColumnView> }
data TableList is Json { tables: List<TableView> }

fn table_view(records: Records, tables: Schema, name: Str) -> TableView {
  table = tables.get(name) else panic("the table is declared")
  columns = table.columns.map(column => ColumnView {
    name: column.name,
    kind: column.kind,
    references: column.references,
    mark: column.mark,
    released_as: schema.treatment(tables, column),
  })

  TableView { name, key: table.key().name, rows: records.rows.count_under(name), columns }
}

fn view_of(records: Records, name: Str) -> TableView { table_view(records, records.schema(), name) }

fn list_tables(_: Staff<Text>, request: Request) -> TableList {
  database.read(request, state => {
    tables = state.records.schema()
    TableList { tables: tables.keys().map(name => table_view(state.records, tables, name)) }
  })
}

fn declare_table(steward: Staff<Text>, request: Request, new: NewTable) -> Response {
  database.write(request, steward, (state, _) => {
    state.records.declare(new.name, new.key, new.columns.map(it => it.column()))
    Created(view_of(state.records, new.name)).respond()
  })
}

fn add_column(steward: Staff<Text>, request: Request, name: Str, new: NewColumn) -> Response {
  database.write(request, steward, (state, _) => {
    state.records.add_column(name, new.column())
    Created(view_of(state.records, name)).respond()
  })
}

data NewMarks is Json { marks: Map<Text, Mark> }
data Marked is Json { table: TableView, recall: RecallView? = none }

fn mark_columns(steward: Staff<Text>, request: Request, name: Str, new: NewMarks) -> Response {
  database.write(request, steward, (state, tx) => {
    tx.allow_when_full()
    before = state.records.schema()
    state.records.mark(name, new.marks)

    var marked = Marked { table: view_of(state.records, name) }
    after = state.records.schema()
    made = recalls.after_marking(edit state.grants, before, after, tx.user_id, tx.now)
    if made is some(recall) { marked.recall = save_recall(edit state, edit tx, recall) }

    http.json_of(200, marked)
  })
}

type Batch = List<json.RawJson> where it.size <= 5_000, "can be at most 5,000 at a time"
data NewRows is Json { rows: Batch }
data Loaded is Json { table: Flat<TableView>, recall: RecallView? = none }

fn load_rows(steward: Staff<Text>, request: Request, name: Str, new: NewRows) -> Response {
  database.write(request, steward, (state, tx) => {
    linked = loading.load(edit state.records, name, new.rows, tx.now)

    var loaded = Loaded { table: Flat(view_of(state.records, name)) }
    made = recalls.after_loading(edit state.grants, state.records, linked, tx.user_id, tx.now)
    if made is some(recall) { loaded.recall = save_recall(edit state, edit tx, recall) }

    http.json_of(200, loaded)
  })
}

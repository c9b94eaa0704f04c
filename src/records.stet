// The charity's real records: its tables, their rows, and which rows have opted out.
import error
import server/store
import ./marks { Mark }
import ./narrowing
import ./schema { Column, ColumnId, Schema, Table }
import ./value { Value }

pub const max_key_bytes = 200

pub data RowId { table: Text, key: Text }
pub RowId is Ordered

// A row's key in the store. It's a pair, so that one table's rows can be walked or counted.
pub type StoredId = (Text, Text)

pub inline fn RowId.stored(self) -> StoredId { (@table, @key) }
inline fn from_stored(take id: StoredId) -> RowId { RowId { table: take id.0, key: take id.1 } }

// A reference that isn't null, from the column at `position`.
pub data Link { position: Size, to: RowId }

pub data Row { cells: List<Value>, links: List<Link> }

// A row has null in a column that was added after it was loaded.
pub spec fn Row.holds(self, position: Int) -> Value { @cells.get(position) else :null }

pub fn Row.cell(self, position: Size) -> Value {
  claim result == @holds(position)

  if position < @cells.size { @cells[position] } else { :null }
}

pub spec fn Row.fits(self, table: Table, id: RowId) -> Bool {
  opaque
  row_id(id.table, @holds(table.key_position)) == id and @suits(table)
}

// The row has values of its columns' types, and a link for each reference that isn't null.
pub spec fn Row.suits(self, table: Table) -> Bool {
  @cells.size <= table.columns.size and every position in 0..@cells.size {
    @cells[position].is_of(table.columns[position].kind)
      and if table.columns[position].references is some(target) {
        @cells[position] is :null or @has_link(position, target)
      }
  }
}

pub spec fn Row.has_link(self, position: Int, target: Str) -> Bool {
  any link in @links {
    link.position == position and row_id(target, @holds(position)) == link.to
  }
}

// `links` has the table and key that a row refers to, and then the column that does.
pub data RowIndexes { links: store.Index<(Text, Text, Text, Int)> }

pub RowIndexes is store.Indexes<StoredId, Row> {
  fn add_keys(edit self, id: StoredId, row: Row) {
    for link in row.links {
      @links.add((link.to.table, link.to.key, id.0, link.position))
    }
  }
}

pub type Records {
  pub tables: store.Table<Text, Table> = store.Table(),
  pub rows: store.Table<StoredId, Row, store.InMemory, RowIndexes> = store.Table(),
  pub opted_out: store.Table<StoredId, Moment> = store.Table(),
}

pub Records is store.Tables

pub spec fn Records.loaded(self, id: RowId) -> Row? { @rows.row((id.table, id.key)) }
pub spec fn Records.opted_out_at(self, id: RowId) -> Moment? { @opted_out.row((id.table, id.key)) }

pub spec fn links_of(records: Records, id: RowId) -> [Link] {
  if records.loaded(id) is some(row) { row.links } else { [] }
}

// Each row fits its table, and each reference has the type of the key that it points to.
pub spec fn Records.is_valid(self) -> Bool {
  every id: RowId {
    if @loaded(id) is some(row) { @tables.row(id.table) is some(table) and row.fits(table, id) }
  }
    and every name: Text {
      if @tables.row(name) is some(table) {
        table.columns.size <= schema.max_columns and every column in table.columns {
          if column.references is some(target) {
            @tables.row(target) is some(other) and other.key().kind == column.kind
          }
        }
      }
    }
}

pub spec fn Records.declares(self, declared: Schema) -> Bool {
  every name: Text { declared.get(name) == @tables.row(name) }
}

pub fn Records.schema(self) -> Schema {
  claim @declares(result)

  @tables.all().to_map()
}

// The tables as a grant sees them, where the columns that it leaves out count as dropped.
pub fn Records.visible_tables(self, left_out: [ColumnId]) -> Schema {
  claim narrowing.drops_just(result, @schema(), left_out)

  schema.without(@schema(), left_out)
}

pub proof fn new_records_are_valid() { claim Records {}.is_valid() }

pub fn Records.declare(edit self, name: Str, key: Str, columns: [Column]) {
  claim if (old self).is_valid() { @is_valid() }

  @tables.insert(name, schema.new_table(@schema(), name, key, columns))
}

pub fn Records.add_column(edit self, name: Str, column: Column) {
  claim if (old self).is_valid() { @is_valid() }

  @replace_table(name, schema.with_column(@schema(), name, column))
}

pub fn Records.mark(edit self, name: Str, new_marks: Map<Text, Mark>) {
  claim if (old self).is_valid() { @is_valid() }
  claim if succeeds {
    (old @tables).row(name) is some(before)
      and @tables.row(name) is some(after)
      and after.is_marked_as(before, new_marks)
  }

  var table = error.found(@tables.get(name))
  spec earlier = table
  for column, mark in new_marks {
    invariant table.extends(earlier) and table.columns.size == earlier.columns.size
    invariant every at in 0..table.columns.size {
      table.columns[at].mark == earlier.columns[at].mark
        or new_marks.get(table.columns[at].name) == table.columns[at].mark
    }

    invariant every done, its_mark in new_marks {
      _rest.has(done) or table.has_mark(done, its_mark)
    }

    table.mark(column, mark)
  }

  @replace_table(name, table)
}

fn Records.replace_table(edit self, name: Str, table: Table) {
  proved require @tables.row(name) is some(earlier) and table.extends(earlier)
  claim if (old self).is_valid() and schema.is_well_formed((old self).schema(), name, table) {
    @is_valid()
  }

  @tables.put(name, table)
}

pub fn Records.has(self, id: RowId) -> Bool { @rows.has(id.stored()) }

// Returns none unless a row with this key is loaded.
pub fn Records.find(self, table: Str, key: Value) -> RowId? {
  id = try row_id(table, key)
  if @has(id) { id } else { none }
}

pub fn Records.row(self, id: RowId) -> Row {
  @rows.get(id.stored()) else panic("a row is never removed")
}

pub fn Records.cell(self, id: RowId, position: Size) -> Value {
  claim @loaded(id) is some(row) and result == row.holds(position)

  @rows.read(id.stored(), row => row.cell(position)) else panic("a row is never removed")
}

// A row that isn't loaded has none.
pub fn Records.links(self, id: RowId) -> List<Link> {
  claim result == links_of(self, id)

  @rows.read(id.stored(), row => row.links) else []
}

pub fn Records.put_rows(edit self, batch: Map<RowId, Row>) {
  claim every id: RowId {
    @loaded(id) == if batch.has(id) { batch.get(id) } else { (old self).loaded(id) }
  }

  for id, row in batch { @rows.put(id.stored(), row) }
}

pub fn Records.has_opted_out(self, id: RowId) -> Bool { @opted_out.has(id.stored()) }

// A row that has already opted out keeps the time at which it did.
pub fn Records.opt_out(edit self, id: RowId, now: Moment) {
  if not @has_opted_out(id) { @opted_out.insert(id.stored(), now) }
}

// The rows that refer to `target` from this column.
pub fn Records.referrers(self, target: RowId, column: ColumnId) -> List<RowId> {
  link = (target.table, target.key, column.table, Int(column.position))
  @rows.all_with_key(it => it.links, link).keys().map(id => from_stored(id))
}

pub fn Records.is_referred_to(self, id: RowId) -> Bool {
  @rows.all_by(it => it.links).under(id.stored()).count() > 0
}

// Visits the rows that refer to `target` from any column, without making a list of them.
pub inline fn Records.each_referrer(self, target: RowId, visit: fn(take RowId)) {
  for entry in @rows.all_by(it => it.links).under(target.stored()) {
    visit(from_stored(entry.key()))
  }
}

// Returns none if the value can't be a key.
pub fn row_id(table: Str, key: Value) -> RowId? {
  match key {
    :integer(number) => RowId { table, key: "{number}" }
    :text(text) if text.size <= max_key_bytes => RowId { table, key: text }
    else => none
  }
}

// The steward's tables: their columns, and how they refer to one another.
import error
import ./marks { Mark, Treatment }
import ./narrowing { drops_just, narrows }
import ./value { Kind }

pub const max_tables = 200
pub const max_columns = 100

const name_bytes = ascii_set_where(c => c is 'a'..='z' | 'A'..='Z' | '0'..='9' | '_')

fn is_name(text: Str) -> Bool {
  1 <= text.size <= 64 and text.bytes.all(b => name_bytes.has(b))
}

pub type Name = Text where is_name(it), "must be 1 to 64 letters, digits or underscores"

pub data Column { name: Name, kind: Kind, references: Name? = none, mark: Mark = :unclassified }
  where marks.suits(mark, kind)

// Columns are only ever added at the end, so a position always means the same column.
pub data Table { columns: List<Column>, key_position: Size } where key_position < columns.size

pub fn Table.key(self) -> read Column { @columns[@key_position] }

// Whether this column is the table's key, or a reference.
pub fn Table.holds_keys(self, position: Size) -> Bool {
  position == @key_position or @columns[position].references is not none
}

pub fn Table.position_of(self, name: Str) -> Size? {
  @columns.find_where(column => column.name == name)
}

pub data ColumnId { table: Text, position: Size }

pub type Schema = Map<Text, Table>

pub fn column(schema: Schema, id: ColumnId) -> read Column { schema[id.table].columns[id.position] }

pub fn column_ids(schema: Schema) -> List<ColumnId> {
  claim every id: ColumnId {
    if schema.get(id.table) is some(table) and id.position < table.columns.size { result.has(id) }
  }

  var ids = List<ColumnId>()
  for name, table in schema {
    invariant every id: ColumnId {
      if schema.get(id.table) is some(done) and id.position < done.columns.size {
        ids.has(id) or _rest.has(id.table)
      }
    }

    own = List.filled_by(table.columns.size, position => ColumnId { table: name, position })
    prove every id: ColumnId {
      if id.table == name and id.position < own.size { own[id.position] == id and own.has(id) }
    }

    ids.append(own)
  }

  ids
}

pub fn invalid(field: Str, take reason: error.Sentence) -> error.Error {
  error.with_field(error.bad_request(reason), field)
}

// Returns the table that these columns make, or fails if it doesn't fit beside the others.
pub fn new_table(schema: Schema, name: Str, key: Str, columns: [Column]) -> Table {
  claim if succeeds {
    not schema.has(name) and is_well_formed(schema, name, result)
  }

  if schema.has(name) {
    fail error.conflict("there's already a table with that name")
  }

  if schema.size >= max_tables {
    fail error.conflict("there can be at most {max_tables} tables")
  }

  key_position = columns.find_where(column => column.name == key)
    else fail invalid("key", "must name one of the columns")
  table = Table { columns: copy columns, key_position }
  if table.key().kind is not :text | :integer {
    fail invalid("key", "must be a text or an integer column")
  }

  // A key can then only refer to an older table, so a chain of such keys always ends.
  if table.key().references == name { fail invalid("key", "can't refer to its own table") }

  check_columns(schema, name, table)
  table
}

// The table `name` isn't too wide, and each of its references has the type of the key it points to.
pub spec fn is_well_formed(schema: Schema, name: Str, table: Table) -> Bool {
  table.columns.size <= max_columns and every column in table.columns {
    if column.references is some(target) {
      if target == name {
        table.key().kind == column.kind
      } else {
        schema.get(target) is some(other) and other.key().kind == column.kind
      }
    }
  }
}

// Whether this is `earlier` with, at most, other marks and more columns.
pub spec fn Table.extends(self, earlier: Table) -> Bool {
  @key_position == earlier.key_position
    and @columns.size >= earlier.columns.size
    and every at in 0..earlier.columns.size {
      @columns[at].kind == earlier.columns[at].kind
        and @columns[at].references == earlier.columns[at].references
    }
}

fn check_columns(schema: Schema, name: Str, table: Table) {
  claim if succeeds { is_well_formed(schema, name, table) }

  if table.columns.size > max_columns { fail invalid("columns", "can be at most {max_columns}") }

  for position, column in table.columns {
    if table.position_of(column.name) != position { fail invalid(column.name, "is declared twice") }

    target = column.references else continue
    key_kind = if target == name {
      table.key().kind
    } else {
      schema.get(target)?.key().kind else fail invalid(column.name, "refers to an unknown table")
    }

    if column.kind != key_kind {
      fail invalid(column.name, "must have the type of the key that it refers to")
    }
  }
}

// Returns the table `name` with one more column.
pub fn with_column(schema: Schema, name: Str, column: Column) -> Table {
  claim if succeeds {
    schema.get(name) is some(earlier)
      and result.extends(earlier)
      and is_well_formed(schema, name, result)
  }

  var table = copy error.found(schema.get(name))
  table.columns.push(column)
  check_columns(schema, name, table)
  table
}

pub spec fn Table.has_mark(self, name: Str, mark: Mark) -> Bool {
  any at in 0..@columns.size { @columns[at].name == name and @columns[at].mark == mark }
}

// Each column has the mark that `wanted` gives it, or else the one that it had `earlier`.
pub spec fn Table.is_marked_as(self, earlier: Table, wanted: Map<Text, Mark>) -> Bool {
  @columns.size == earlier.columns.size
    and every at in 0..@columns.size {
      @columns[at].mark == earlier.columns[at].mark
        or wanted.get(@columns[at].name) == @columns[at].mark
    }
    and every name, mark in wanted { @has_mark(name, mark) }
}

pub fn Table.mark(edit self, name: Str, mark: Mark) {
  claim @extends(old self) and @columns.size == old @columns.size
  claim if succeeds { @has_mark(name, mark) }
  claim every at in 0..@columns.size {
    @columns[at].name == (old @columns)[at].name
      and (@columns[at].mark == (old @columns)[at].mark
        or (@columns[at].name == name and @columns[at].mark == mark))
  }

  position = @position_of(name) else fail invalid(name, "isn't a column of this table")
  kind = @columns[position].kind
  if not marks.suits(mark, kind) {
    fail invalid(name, "a column of type {kind} can't be marked {mark}")
  }

  @columns[position].mark = mark
}

// Finds the column that's written as "table.column".
pub fn find_column(schema: Schema, name: Str) -> ColumnId? {
  claim if result is some(id) {
    schema.get(id.table) is some(found)
      and found.columns.get(id.position) is some(column)
      and name.cut('.').0 == id.table
      and name.cut('.').1 == column.name
  }

  (table, rest) = name.cut('.')
  ColumnId { table, position: try (try schema.get(table)).position_of(try rest) }
}

// The tables as they'd be if these columns were dropped, which also withholds the references to any
// that's a key.
pub fn without(take schema: Schema, left_out: [ColumnId]) -> Schema {
  claim drops_just(result, old schema, left_out) and narrows(result, old schema)

  for done, id in left_out {
    invariant drops_just(schema, old schema, left_out[..done])

    schema[id.table].columns[id.position].mark = :drop
  }

  schema
}

pub spec fn withholds(schema: Schema, id: ColumnId) -> Bool {
  schema.get(id.table) is some(table)
    and table.columns.get(id.position) is some(column)
    and treatment(schema, column) returns _
    and treatment(schema, column) is none
}

// Returns how slices show a column, or none if they withhold it.
pub fn treatment(schema: Schema, column: Column) -> Treatment? {
  claim if result is some(shown) { marks.allows(column.mark, shown) }
  claim if column.mark is :unclassified | :drop { result is none }
  claim if column.references is none { result == marks.own_treatment(column.mark) }
  claim if result is not none and column.references is some(referred) {
    schema.get(referred) is some(table) and result == treatment(schema, table.key())
  }

  claim any steps: Steps { is_treated(schema, column, result, steps) }

  name = column.references else return marks.own_treatment(column.mark)
  target = schema.get(name) else panic("a reference names a declared table")

  // allow(may-not-terminate): a key refers only to an older table, as `new_table` sees to.
  key = treatment(schema, target.key())
  shown = marks.reference_treatment(column.mark, key)
  prove every steps: Steps {
    if is_treated(schema, target.key(), key, steps) {
      is_treated(schema, column, shown, Steps { count: steps.count + 1 })
    }
  }

  shown
}

pub spec data Steps { count: Int }

// The column is `shown` like this, as is found by following so many references from key to key.
pub spec fn is_treated(schema: Schema, column: Column, shown: Treatment?, steps: Steps) -> Bool {
  decreases max(steps.count, 0)

  name =
    column.references else return steps.count == 0 and shown == marks.own_treatment(column.mark)
  steps.count > 0 and schema.get(name) is some(target) and any key: Treatment? {
    is_treated(schema, target.key(), key, Steps { count: steps.count - 1 })
      and shown == marks.reference_treatment(column.mark, key)
  }
}

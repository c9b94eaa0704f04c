// Reads what's sent for a column: a loaded cell, a key that names a row, or a value in a condition.
// Only this module may call `value.read`, so nothing is read as a key without the check for one.
import error
import json
import ./schema { Table, invalid }
import ./value { Value }

// Reads null or a value of the column at `position`. Its failure has no field yet, since naming one
// for each cell would slow a load.
pub fn read(node: json.Node, table: Table, position: Size) -> Value {
  claim if succeeds { result.is_of(table.columns[position].kind) }

  kind = table.columns[position].kind
  found = value.read(node, kind) else fail error.bad_request("must be {value.expected(kind)}")
  if table.holds_keys(position) { check_key_text(node.json()) }
  found
}

// Like `read`, but names the `field` that's at fault.
pub fn read_field(field: Str, node: json.Node, table: Table, position: Size) -> Value {
  read(node, table, position) catch e { fail error.with_field(e, field) }
}

// Reads the key of one of the table's rows, or null, which no row has.
pub fn read_key_or_null(field: Str, raw: json.RawJson, table: Table) -> Value {
  document = parse(field, raw)
  read_field(field, document.root(), table, table.key_position)
}

pub fn read_key(field: Str, raw: json.RawJson, table: Table) -> Value {
  key = read_key_or_null(field, raw, table)
  if key is :null {
    fail invalid(field, "must be {value.expected(table.key().kind)}")
  }

  key
}

// Parses JSON that may have several values of a column. Half a surrogate pair in a key is reported
// before any other fault, wherever it is.
pub fn parse_values(field: Str, raw: json.RawJson, table: Table, position: Size) -> json.Doc {
  if table.holds_keys(position) {
    check_key_text(raw.text()) catch e { fail error.with_field(e, field) }
  }

  parse(field, raw)
}

fn parse(field: Str, raw: json.RawJson) -> json.Doc {
  json.parse(raw.text()) catch _ { fail invalid(field, "isn't valid JSON") }
}

// Half a surrogate pair is read as U+FFFD, which would name another row.
fn check_key_text(sent: Str) {
  if json.has_lone_surrogate(sent) {
    fail error.bad_request("can't have half of a surrogate pair")
  }
}

// Reads a batch of rows from JSON. An error names a row's position and column, and never a value.
import error
import json
import ./cell
import ./records { Link, Row, RowId, max_key_bytes, row_id }
import ./schema { Table, invalid }
import ./value { Value }

const max_row_bytes = 32_768

pub fn read_batch(name: Str, table: Table, sent: [json.RawJson]) -> Map<RowId, Row> {
  claim if succeeds {
    every id, row in result { id.table == name and row.fits(table, id) }
  }

  var batch = Map<RowId, Row>()
  for index, raw in sent {
    path = "rows[{index}]"
    row = read_row(table, raw.text(), path)
    id = row_id(name, row.cell(table.key_position))
      else fail invalid("{path}.{table.key().name}", "needs a key of at most {max_key_bytes} bytes")
    if batch.has(id) { fail invalid(path, "has the key of an earlier row") }
    batch[id] = row
  }

  batch
}

fn read_row(table: Table, text: Str, path: Str) -> Row {
  claim if succeeds { result.suits(table) }

  if text.size > max_row_bytes { fail invalid(path, "can be at most {max_row_bytes} bytes") }
  document = json.parse(text) catch _ { fail invalid(path, "isn't valid JSON") }
  members = document.root().as_object() else fail invalid(path, "must be an object")

  var cells = List.filled(table.columns.size, Value.null)
  for member in members {
    invariant cells.size == table.columns.size

    name = member.name
    position =
      table.position_of(name) else fail invalid("{path}.{name}", "isn't a column of this table")
    cells[position] = cell.read(member.value, table, position) catch e {
      fail error.with_field(e, "{path}.{name}")
    }
  }

  var links = List<Link>()
  for position, column in table.columns {
    invariant every at in 0..position {
      if table.columns[at].references is some(referred) {
        cells[at] is :null or any link in links {
          link.position == at and row_id(referred, cells[at]) == link.to
        }
      }
    }

    target = column.references else continue
    if cells[position] is :null { continue }
    to = row_id(target, cells[position])
      else fail invalid("{path}.{column.name}", "is too long to be a key")
    links.push(Link { position, to })
  }

  Row { cells, links }
}

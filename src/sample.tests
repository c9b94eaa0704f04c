// A small legal aid charity, for tests that need no server.
import json
import ./grants { Grant }
import ./loading
import ./marks { Mark }
import ./records { Records, RowId }
import ./schema { Column }
import ./task { Task }

fn declare(edit records: Records, name: Str, columns: [Column]) {
  records.declare(name, "id", columns)
}

pub fn load(edit records: Records, table: Str, rows: Str) {
  _ = loading.load(edit records, table, json.decode<List<json.RawJson>>(rows), Moment.epoch())
}

pub fn mark(edit records: Records, table: Str, column: Str, new: Mark) {
  records.mark(table, Map.of_pairs([(Text(column), new)]))
}

// Client 1 has cases 1 and 2, which refer to each other, and client 2 has case 3. Notes 1 and 2
// are on case 3, and note 2 is about client 1.
pub fn charity() -> Records {
  var records = Records {}
  id = Column { name: "id", kind: :integer, mark: :replace }
  declare(edit records, "clients", [
    id,
    Column { name: "name", kind: :text, mark: :replace },
    Column { name: "town", kind: :text, mark: :keep },
    Column { name: "health", kind: :text },
  ])
  declare(edit records, "cases", [
    id,
    Column { name: "client", kind: :integer, references: "clients", mark: :replace },
    Column { name: "twin", kind: :integer, references: "cases", mark: :keep },
    Column { name: "opened", kind: :date, mark: :shift },
  ])
  declare(edit records, "notes", [
    id,
    Column { name: "case", kind: :integer, references: "cases", mark: :replace },
    Column { name: "about", kind: :integer, references: "clients", mark: :replace },
    Column { name: "author", kind: :text, mark: :replace },
    Column { name: "text", kind: :text, mark: :drop },
  ])

  load(edit records, "clients", `[{"id":1,"name":"Ann","town":"Hull","health":"asthma"},{"id":2}]`)
  load(edit records, "cases", `[{"id":1,"client":1,"twin":2},{"id":2,"client":1,"twin":1}]`)
  load(edit records, "cases", `[{"id":3,"client":2,"opened":"2026-03-02T09:30:00+01:00"}]`)
  load(edit records, "notes", `[{"id":1,"case":3,"author":"Ann","text":"evicted"}]`)
  load(edit records, "notes", `[{"id":2,"case":3,"about":1}]`)
  records
}

pub fn row(table: Str, key: Int) -> RowId { RowId { table, key: "{key}" } }

pub fn opt_out(edit records: Records, client: Int) {
  records.opt_out(row("clients", client), Moment.epoch())
}

// A grant of one starting row, which lasts for an hour from the epoch.
pub fn grant(volunteer: Str, start: RowId = row("cases", 3)) -> Grant {
  Grant {
    volunteer,
    purpose: "",
    granted_by: "sam",
    granted_at: Moment.epoch(),
    expires_at: Moment.epoch() + 1h,
    token_hash: volunteer,
    task: Task { table: start.table, start_keys: [start.key], including: [], max_rows: 9 },
  }
}

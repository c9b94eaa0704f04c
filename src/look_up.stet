// Tells a steward which real row a volunteer means, and the other way round.
import ./disguise { Disguise, fingerprint }
import ./faithful
import ./grants { Grants }
import ./marks { Treatment }
import ./records { Records, RowId }
import ./schema { Schema, invalid }
import ./value { Value }

pub data KeyPair { real: Value, shown: Value }

// The pair is this row's key, and what the secrets that are saved for the grant make of it.
spec fn KeyPair.is_of(
  self,
  all: Grants,
  id: Str,
  visible: Schema,
  records: Records,
  row: RowId,
) -> Bool {
  visible.get(row.table) is some(table)
    and records.loaded(row) is some(loaded)
    and @real == loaded.holds(table.key_position)
    and schema.treatment(visible, table.key()) is some(treatment)
    and all.disguises.row(id) is some(secrets)
    and faithful.is_masked(@shown, @real, treatment, secrets)
}

// Returns the key of each row of `table` in the grant's slice. It builds the slice, since a row
// that's new to it has no stand-in until then.
pub fn key_pairs(
  edit all: Grants,
  records: Records,
  id: Str,
  table: Str,
  now: Moment,
) -> List<KeyPair> {
  claim identical(all.fetches, (old all).fetches)
  claim if succeeds {
    (old all).is_live(id, now) and all.keeps_secrets(old all, id)
  }

  claim if succeeds and (old all).grants.row(id) is some(grant) {
    spec visible = records.visible_tables(grant.task.left_out)
    spec served = grant.task.gather(records).shown
    every pair in result {
      any row in served {
        row.table == table and pair.is_of(all, id, visible, records, row)
      }
    }
      and every row in served {
        if row.table == table {
          any pair in result { pair.is_of(all, id, visible, records, row) }
        }
      }
  }

  rows = all.preview(records, id, now).rows.keys().filter(row => row.table == table)

  left_out = all.grants.read(id, it => it.task.left_out) else panic("a grant is never removed")
  tables = records.visible_tables(left_out)
  found = tables.get(table) else fail invalid("table", "isn't a declared table")
  treatment = schema.treatment(tables, found.key())
    else fail invalid("table", "needs its key to be released, and not left out of the grant")
  secrets = all.disguises.get(id) else panic("a grant has a disguise until it ends")

  rows.map(row => {
    real = records.cell(row, found.key_position)
    KeyPair { real, shown: shown_key(real, treatment, secrets) }
  })
}

fn shown_key(real: Value, treatment: Treatment, secrets: Disguise) -> Value {
  claim faithful.is_masked(result, real, treatment, secrets)

  match treatment {
    :kept => real
    :replaced => secrets.stand_ins.get(fingerprint(real)) else panic("the build drew a stand-in")
    :shifted => panic("a key is never a date")
  }
}

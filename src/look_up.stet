// Tells a steward which real row a volunteer means, and the other way round.
import ./disguise { Disguise, fingerprint }
import ./grants { Grants }
import ./marks { Treatment }
import ./records { Records }
import ./schema { invalid }
import ./value { Value }

pub data KeyPair { real: Value, shown: Value }

// Returns the key of each row of `table` in the grant's slice. It builds the slice, since a row
// that's new to it has no stand-in until then.
pub fn key_pairs(
  edit all: Grants,
  records: Records,
  id: Str,
  table: Str,
  now: Moment,
) -> List<KeyPair> {
  rows = all.preview(records, id, now).rows.keys().filter(row => row.table == table)

  tables = records.schema()
  declared = tables.get(table) else fail invalid("table", "isn't a declared table")
  treatment = schema.treatment(tables, declared.key())
    else fail invalid("table", "needs its key to be released")
  secrets = all.disguises.get(id) else panic("a grant has a disguise until it ends")

  rows.map(row => {
    real = records.cell(row, declared.key_position)
    KeyPair { real, shown: shown_key(real, treatment, secrets) }
  })
}

fn shown_key(real: Value, treatment: Treatment, secrets: Disguise) -> Value {
  match treatment {
    :kept => real
    :replaced => secrets.stand_ins.get(fingerprint(real)) else panic("the build drew a stand-in")
    :shifted => panic("a key is never a date")
  }
}

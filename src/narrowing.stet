// What dropping some columns does to the tables, and the proof that it never shows more of another
// column. Only claims use this.
import ./marks { Treatment }
import ./schema { Column, ColumnId, Schema, Steps, is_treated, treatment }

// The two are the same, except that `narrow` has these columns dropped.
pub spec fn drops_just(narrow: Schema, wide: Schema, left_out: [ColumnId]) -> Bool {
  every name: Text {
    match (narrow.get(name), wide.get(name)) {
      (some(table), some(whole)) => table.key_position == whole.key_position
        and table.columns.size == whole.columns.size
        and every position in 0..whole.columns.size {
          table.columns[position]
            == if left_out.has(ColumnId { table: name, position }) {
              Column { ..whole.columns[position], mark: :drop }
            } else {
              whole.columns[position]
            }
        }
      (none, none) => true
      else => false
    }
  }
}

// The two are the same, except that `narrow` may have more columns dropped.
pub spec fn narrows(narrow: Schema, wide: Schema) -> Bool {
  every name: Text {
    match (narrow.get(name), wide.get(name)) {
      (some(table), some(whole)) => table.key_position == whole.key_position
        and table.columns.size == whole.columns.size
        and every at in 0..whole.columns.size {
          narrows_column(table.columns[at], whole.columns[at])
        }
      (none, none) => true
      else => false
    }
  }
}

pub spec fn narrows_column(column: Column, whole: Column) -> Bool {
  column.name == whole.name
    and column.kind == whole.kind
    and column.references == whole.references
    and (column.mark == whole.mark or column.mark is :drop)
}

// A column that's still shown is shown as it was.
pub proof fn dropping_shows_no_more(
  narrow: Schema,
  column: Column,
  shown: Treatment?,
  wide: Schema,
  whole: Column,
  earlier: Treatment?,
) {
  require narrows(narrow, wide), narrows_column(column, whole)
  require treatment(narrow, column) == shown, treatment(wide, whole) == earlier

  claim shown is none or shown == earlier

  prove every steps: Steps {
    every others: Steps {
      if is_treated(narrow, column, shown, steps) and is_treated(wide, whole, earlier, others) {
        shown is none or shown == earlier
      }
    }
  } by {
    shows_no_more(narrow, column, shown, steps, wide, whole, earlier, others)
  }
}

proof fn shows_no_more(
  narrow: Schema,
  column: Column,
  shown: Treatment?,
  steps: Steps,
  wide: Schema,
  whole: Column,
  earlier: Treatment?,
  others: Steps,
) {
  require narrows(narrow, wide), narrows_column(column, whole)
  require is_treated(narrow, column, shown, steps), is_treated(wide, whole, earlier, others)
  decreases max(steps.count, 0)

  claim shown is none or shown == earlier

  name = column.references else return
  key = narrow.get(name)?.key() else return
  whole_key = wide.get(name)?.key() else return
  (fewer, fewer_others) = (Steps { count: steps.count - 1 }, Steps { count: others.count - 1 })
  prove every one: Treatment? {
    every other: Treatment? {
      if is_treated(narrow, key, one, fewer) and is_treated(wide, whole_key, other, fewer_others) {
        one is none or one == other
      }
    }
  } by {
    shows_no_more(narrow, key, one, fewer, wide, whole_key, other, fewer_others)
  }
}

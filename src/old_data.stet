// What data from an earlier build needs. The other modules only see today's shapes.
import server/store
import ./conditions { Need }
import ./schema { ColumnId }
import ./selection { MaxRows }
import ./task { Task }

// A task as it used to be saved. Before there were `needs`, it listed the columns of its own table
// that it matched on.
pub data TaskV1 {
  table: Text,
  start_keys: List<Text>,
  matched_positions: List<Size>,
  including: List<Text>,
  max_rows: MaxRows,
  needs: List<Need> = [],
  left_out: List<ColumnId> = [],
}

pub TaskV1 is store.Row

// A matched column has to be kept, even if it was matched with null, since the value wasn't saved.
pub fn TaskV1.upgraded(self) -> Task {
  claim result.table == @table
    and result.start_keys == @start_keys
    and result.including == @including
    and result.max_rows == @max_rows
    and result.left_out == @left_out
  claim every need: Need {
    result.needs.has(need)
      == (@needs.has(need)
        or (need.column.table == @table
          and @matched_positions.has(need.column.position)
          and need.treatment is some(:kept)))
  }

  kept = @matched_positions.map(position => {
    Need { column: ColumnId { table: @table, position }, treatment: :kept }
  })

  Task {
    table: @table,
    start_keys: @start_keys,
    including: @including,
    max_rows: @max_rows,
    needs: @needs + kept,
    left_out: @left_out,
  }
}

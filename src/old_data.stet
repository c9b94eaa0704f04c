// What data from an earlier build needs. The other modules only see today's shapes.
import server/rules
import server/store
import ./conditions { Need }
import ./grants { Grants }
import ./schema { ColumnId }
import ./selection { MaxRows }
import ./state { database }
import ./task { Task }

// A task as it used to be saved. Before there were `needs`, it listed the columns of its own table
// that it matched on.
pub data TaskV1 {
  table: Text,
  start_keys: List<Text>,
  matched_positions: List<Size>,
  including: List<Text>,
  max_rows: MaxRows,
  needs: List<Need> = [],
  left_out: List<ColumnId> = [],
}

pub TaskV1 is store.Row

// A matched column has to be kept, even if it was matched with null, since the value wasn't saved.
pub fn TaskV1.upgraded(self) -> Task {
  claim result.table == @table
    and result.start_keys == @start_keys
    and result.including == @including
    and result.max_rows == @max_rows
    and result.left_out == @left_out
  claim every need: Need {
    result.needs.has(need)
      == (@needs.has(need)
        or (need.column.table == @table
          and @matched_positions.has(need.column.position)
          and need.treatment is some(:kept)))
  }

  kept = @matched_positions.map(position => {
    Need { column: ColumnId { table: @table, position }, treatment: :kept }
  })

  Task {
    table: @table,
    start_keys: @start_keys,
    including: @including,
    max_rows: @max_rows,
    needs: @needs + kept,
    left_out: @left_out,
  }
}

// A recall used to set `stale_since` in each grant that it affected. This moves those that are
// still to be rebuilt to `Grants.stale`, before the server takes any request. An `upgrade`
// couldn't, since it sees only its own row.
pub fn queue_unfinished_rebuilds() {
  // Each gets a change of its own, since together they may be more than one change can write.
  for id in unfinished_rebuilds(database.state().grants) {
    database.change(rules.no_caller(), (state, tx) => {
      tx.allow_when_full()
      queue_rebuild(edit state.grants, id)
    }) catch e {
      // A fetch builds its own slice, so the server can do without these until its next start.
      Log.line("couldn't queue the rebuilds that an earlier build left: {e}")
      return
    }
  }
}

// Ending a grant didn't clear its `stale_since`, but left nothing to rebuild.
fn unfinished_rebuilds(all: Grants) -> List<Text> {
  all.grants.all().keys().filter(id => {
    all.grants.read(id, it => it.stale_since is not none and it.ended_at is none) == true
  })
}

fn queue_rebuild(edit all: Grants, id: Str) {
  since = all.grants.read(id, it => it.stale_since) else panic("a grant is never removed")
  all.rebuild_soon(id, since else return)
  _ = all.grants.update(id, grant => grant.stale_since = none)
}

// Loads a batch of rows, in such a way that no opt-out loses its hold on a row.
import error
import json
import ./batch { read_batch }
import ./opt_outs { bars, clear_rows_from, frees_no_row, is_clear }
import ./records { Records, Row, RowId, links_of }
import ./schema { invalid }

// Adds these rows, each in place of any that has its key. They may refer to one another in any
// order. If this fails, the caller has to discard its edits, as a change to the store does.
//
// Returns those that were already loaded and free of any opt-out, and now lead to one.
pub fn load(edit records: Records, name: Str, sent: [json.RawJson], now: Moment) -> List<RowId> {
  claim if (old records).is_valid() { records.is_valid() }
  claim if succeeds { frees_no_row(old records, records) }
  claim every id: RowId {
    if is_clear(old records, id) { records.opted_out_at(id) is none }
  }

  claim if succeeds {
    every id: RowId {
      if bars(old records, records, id) { result.has(id) }
    }
  }

  claim if succeeds {
    every id in result {
      (old records).loaded(id) is not none
        and is_clear(old records, id)
        and not is_clear(records, id)
    }
  }

  table = error.found(records.tables.get(name))
  batch = read_batch(name, table, sent)
  before = copy records
  opt_out_unlinked(edit records, batch, now)
  records.put_rows(batch)

  for index, id in batch.keys() {
    if batch[id].links.first_where(link => not records.has(link.to)) is some(broken) {
      column = table.columns[broken.position].name
      fail invalid("rows[{index}].{column}", "refers to a row that isn't loaded")
    }
  }

  newly_kept_out(before, records, batch.keys().filter(id => before.has(id)))
}

// Those of the `reloaded` rows that were clear `before`, and aren't now.
fn newly_kept_out(before: Records, after: Records, reloaded: [RowId]) -> List<RowId> {
  claim every id in result {
    reloaded.has(id) and is_clear(before, id) and not is_clear(after, id)
  }

  claim every id in reloaded {
    if bars(before, after, id) and after.opted_out_at(id) is none { result.has(id) }
  }

  // Most reloads add no link, and then nothing has to be searched.
  if not reloaded.any(id => has_new_link(before, after, id)) { return [] }

  clear = clear_rows_from(after, reloaded)
  kept_out = reloaded.filter(id => not clear.has(id))
  were_clear = clear_rows_from(before, kept_out)
  kept_out.filter(id => were_clear.has(id))
}

fn has_new_link(before: Records, after: Records, id: RowId) -> Bool {
  earlier = before.links(id)
  after.links(id).any(link => not earlier.has(link))
}

// A row is kept out of slices by its links to a client who has opted out. If the batch is about to
// take any of its links away, the row is opted out itself.
fn opt_out_unlinked(edit records: Records, batch: Map<RowId, Row>, now: Moment) {
  claim every id, row in batch {
    is_clear(old records, id)
      or records.opted_out_at(id) is not none
      or every link in links_of(old records, id) { row.links.has(link) }
  }

  claim every id: RowId {
    if is_clear(old records, id) { records.opted_out_at(id) is none }
  }

  unlinked = batch.keys().filter(id => not records.links(id).all(link => batch[id].links.has(link)))
  clear = clear_rows_from(records, unlinked)

  for done, id in unlinked {
    invariant every at in 0..done {
      clear.has(unlinked[at]) or records.opted_out_at(unlinked[at]) is not none
    }

    if not clear.has(id) { records.opt_out(id, now) }
  }
}

// Which rows an opt-out keeps out. A row is clear unless a chain of references leads from it to a
// row that has opted out. That's searched for in both directions.
import ./records { Link, Records, RowId, links_of }
import ./schema { ColumnId }

// No row among `ids` has opted out, and each of their references leads to another of them, unless
// it's in `skipped`. So no chain of those references leads to a row that has opted out.
pub spec fn is_closed(records: Records, ids: Set<RowId>, skipped: Set<ColumnId>) -> Bool {
  every id in ids {
    records.opted_out_at(id) is none
      and every link in links_of(records, id) { is_skipped(id, link, skipped) or ids.has(link.to) }
  }
}

pub fn is_skipped(from: RowId, link: Link, skipped: Set<ColumnId>) -> Bool {
  skipped.has(ColumnId { table: from.table, position: link.position })
}

// No chain of references leads from this row to one that has opted out.
pub spec fn is_clear(records: Records, id: RowId) -> Bool {
  any around: Set<RowId> { around.has(id) and is_closed(records, around, Set()) }
}

// A row that led to an opt-out `before` has all the links that it had, or has opted out itself. So
// it still leads to one.
pub spec fn frees_no_row(before: Records, after: Records) -> Bool {
  every id: RowId {
    is_clear(before, id)
      or after.opted_out_at(id) is not none
      or every link in links_of(before, id) { links_of(after, id).has(link) }
  }
}

// The row was loaded and clear `before`, and is now kept out by an opt-out or a new link of its
// own. Any other row that has stopped being clear leads to such a one.
pub spec fn bars(before: Records, after: Records, id: RowId) -> Bool {
  before.loaded(id) is not none
    and is_clear(before, id)
    and not is_clear(after, id)
    and (after.opted_out_at(id) is not none
      or any link in links_of(after, id) { not links_of(before, id).has(link) })
}

// These rows and all that they lead to, less those that lead to an opt-out.
pub fn clear_rows_from(records: Records, starts: [RowId]) -> Set<RowId> {
  claim is_closed(records, result, Set())
  claim every id in starts { result.has(id) == is_clear(records, id) }

  // The first pass goes forward from `starts`, and stops at each opt-out. Since references may go
  // in a circle, it can't yet tell which rows lead to one. So it takes every other row as clear,
  // and notes which of them refer to which.
  var clear = Set<RowId>(), opted_out = Set<RowId>(), referrers = Map<RowId, List<RowId>>()
  var pending = copy starts
  while pending.pop() is some(id) {
    invariant every start in starts {
      clear.has(start) or opted_out.has(start) or pending.has(start)
    }

    invariant every done in opted_out { records.opted_out_at(done) is not none }
    invariant lists_only_referrers(records, referrers)
    invariant every done in clear {
      records.opted_out_at(done) is none and every link in links_of(records, done) {
        referrers.get(link.to) is some(found)
          and found.has(done)
          and (clear.has(link.to) or opted_out.has(link.to) or pending.has(link.to))
      }
    }

    if records.has_opted_out(id) {
      _ = opted_out.add(id)
    } else if clear.add(id) {
      targets = records.links(id).map(link => link.to)
      add_referrer(edit referrers, id, targets)
      pending.append(targets)
    }
  }

  // The second goes back from those opt-outs by the same references, and takes out each row that it
  // reaches.
  var barred = opted_out.keys()
  while barred.pop() is some(id) {
    invariant every next in barred { not is_clear(records, next) }
    invariant every start in starts { clear.has(start) or not is_clear(records, start) }
    invariant every done in clear {
      records.opted_out_at(done) is none and every link in links_of(records, done) {
        referrers.get(link.to) is some(found)
          and found.has(done)
          and (clear.has(link.to) or barred.has(link.to))
      }
    }

    leading_here = referrers.get(id) else continue
    for at, referrer in leading_here {
      invariant every next in barred { not is_clear(records, next) }
      invariant every start in starts { clear.has(start) or not is_clear(records, start) }
      invariant every earlier in 0..at { not clear.has(leading_here[earlier]) }
      invariant every done in clear {
        records.opted_out_at(done) is none and every link in links_of(records, done) {
          referrers.get(link.to) is some(found)
            and found.has(done)
            and (clear.has(link.to) or barred.has(link.to) or link.to == id)
        }
      }

      if clear.swap_remove(referrer) { barred.push(referrer) }
    }
  }

  clear
}

spec fn lists_only_referrers(records: Records, referrers: Map<RowId, List<RowId>>) -> Bool {
  every to, found in referrers {
    every from in found {
      any link in links_of(records, from) { link.to == to }
    }
  }
}

fn add_referrer(edit referrers: Map<RowId, List<RowId>>, from: RowId, targets: [RowId]) {
  claim every to in targets { referrers.get(to) is some(found) and found.has(from) }
  claim every to, earlier in old referrers {
    every id in earlier { referrers.get(to) is some(found) and found.has(id) }
  }

  claim every to, found in referrers {
    every id in found {
      (id == from and targets.has(to))
        or ((old referrers).get(to) is some(earlier) and earlier.has(id))
    }
  }

  for to in targets { referrers.get_or_insert(to, []).push(from) }
}

// `targets`, and the rows that lead to one of them by a chain of references. There may be millions,
// so one that nothing refers to is only kept if it `is_wanted`.
pub fn rows_leading_to(
  records: Records,
  targets: [RowId],
  is_wanted: fn(RowId) -> Bool,
) -> Set<RowId> {
  claim every id in targets { result.has(id) }

  var found = Set.of(targets), pending = copy targets
  while pending.pop() is some(id) {
    records.each_referrer(id, row => {
      if (is_wanted(row) or records.is_referred_to(row)) and found.add(row) { pending.push(row) }
    })
  }

  found
}

// Finds the rows of a slice, by following references from its starting rows.
import ./opt_outs { is_closed, is_skipped }
import ./records { Records, RowId, links_of }
import ./schema { ColumnId, Schema }

pub type MaxRows = Int where 1 <= it <= 1_000

const largest_slice: MaxRows = 1_000

// Which references a walk takes.
pub data Paths {
  withheld: Set<ColumnId>,            // A slice doesn't show these, so it needs no rows for them.
  // A row comes along if one of these refers to a starting row, or to a row that came along so.
  inward: Map<Text, List<ColumnId>>,  // by the table that they refer to
}

// `including` names the tables whose rows come along with the rows that they refer to.
pub fn Paths.new(tables: Schema, including: [Text]) -> Paths {
  claim every column in result.withheld { schema.withholds(tables, column) }

  var paths = Paths { withheld: Set(), inward: Map() }
  for table, declared in tables {
    for position, column in declared.columns {
      target = column.references else continue
      if schema.treatment(tables, column) is none {
        _ = paths.withheld.add(ColumnId { table, position })
      } else if including.has(table) {
        paths.inward.get_or_insert(target, []).push(ColumnId { table, position })
      }
    }
  }

  paths
}

pub type Selection {
  // The starting rows, and the rows that come along with them.
  pub readonly members: Set<RowId> = Set(),
  // Those, and all that they lead to, even by a reference that's withheld. A case still concerns
  // its client if the slice doesn't say who that is.
  pub readonly concerns: Set<RowId> = Set(),
}
  claim every id in @members { @concerns.has(id) }

pub fn Selection.new() -> Selection { Selection {} }

pub type Obstacle = opted_out | too_large

pub spec fn Selection.is_sound(self, records: Records) -> Bool {
  is_closed(records, @concerns, Set())
}

// Returns the rows that `held` lacks of `from` and all that it leads to. Fails if one of them has
// opted out, or if they alone would be too many for any slice.
fn missing_rows(
  records: Records,
  held: Set<RowId>,
  from: RowId,
  skipped: Set<ColumnId>,
) -> Set<RowId> {
  claim if succeeds { held.has(from) or result.has(from) }
  claim if succeeds {
    every id in result {
      records.opted_out_at(id) is none and every link in links_of(records, id) {
        is_skipped(id, link, skipped) or held.has(link.to) or result.has(link.to)
      }
    }
  }

  // It takes no row that isn't needed.
  claim every around: Set<RowId> {
    if succeeds and around.has(from) and is_closed(records, around, Set()) {
      every id in result { around.has(id) }
    }
  }

  // It doesn't fail for a row of a sound selection.
  claim every around: Set<RowId> {
    if around.has(from) and is_closed(records, around, Set()) and around.size <= largest_slice {
      succeeds
    }
  }

  var found = Set<RowId>(), pending: List<RowId> = [from]
  while pending.pop() is some(id) {
    invariant held.has(from) or found.has(from) or pending.has(from)
    invariant every around: Set<RowId> {
      if around.has(from) and is_closed(records, around, Set()) {
        every done in found { around.has(done) } and every next in pending { around.has(next) }
      }
    }

    invariant every done in found {
      records.opted_out_at(done) is none and every link in links_of(records, done) {
        is_skipped(done, link, skipped)
          or held.has(link.to)
          or found.has(link.to)
          or pending.has(link.to)
      }
    }

    if held.has(id) or found.has(id) { continue }
    if records.has_opted_out(id) { fail Obstacle.opted_out }
    prove every around: Set<RowId> {
      if around.has(from) and is_closed(records, around, Set()) { found.size < around.size }
    } by {
      subset_size(found, around)
    }

    if found.size >= largest_slice { fail Obstacle.too_large }

    _ = found.add(id)
    followed = records.row(id).links.filter(link => not is_skipped(id, link, skipped))
    pending.append(followed.map(link => link.to))
  }

  found
}

pub proof fn subset_size(some_ids: Set<RowId>, all_ids: Set<RowId>) {
  require every id in some_ids { all_ids.has(id) }

  claim some_ids.size <= all_ids.size
  claim if some_ids.size == all_ids.size {
    every id in all_ids { some_ids.has(id) }
  }

  pigeonhole(some_ids.keys(), id => id, all_ids.keys())
}

fn Selection.add_member(edit self, records: Records, id: RowId, max_rows: MaxRows) {
  claim if (old self).is_sound(records) { @is_sound(records) }
  claim @concerns.size <= max(old @concerns.size, max_rows)
  claim every earlier in old @members { @members.has(earlier) }
  claim if succeeds { @members.has(id) }

  // The room is tested last, since a row that's left out for an opt-out doesn't need any.
  missing = missing_rows(records, @concerns, id, Set())
  if @concerns.size + missing.size > max_rows { fail Obstacle.too_large }

  @concerns.add_all(missing)
  _ = @members.add(id)
}

// Adds a starting row with all that belongs to it, or else nothing, and then says why not.
pub fn Selection.add_start(
  edit self,
  records: Records,
  paths: Paths,
  start: RowId,
  max_rows: MaxRows,
) -> Obstacle? {
  claim if (old self).is_sound(records) { @is_sound(records) }
  claim @concerns.size <= max(old @concerns.size, max_rows)
  claim if result is not none { identical(self, old self) }
  claim if result is none { @members.has(start) }
  claim every earlier in old @members { @members.has(earlier) }

  var larger = copy self
  larger.add_family(records, paths, start, max_rows) catch obstacle { return obstacle }
  self = larger
  none
}

fn Selection.add_family(
  edit self,
  records: Records,
  paths: Paths,
  start: RowId,
  max_rows: MaxRows,
) {
  claim if (old self).is_sound(records) { @is_sound(records) }
  claim @concerns.size <= max(old @concerns.size, max_rows)
  claim every earlier in old @members { @members.has(earlier) }
  claim if succeeds { @members.has(start) }

  @add_member(records, start, max_rows)

  var parents: List<RowId> = [start]
  while parents.pop() is some(parent) {
    for column in paths.inward.get(parent.table) else continue {
      for child in records.referrers(parent, column) {
        if @members.has(child) { continue }

        // A note that also names someone who has opted out is left out, but its case isn't.
        @add_member(records, child, max_rows) catch :opted_out { continue }
        parents.push(child)
      }
    }
  }
}

// Returns the rows that the slice shows: the members, and all that their visible references need.
pub fn Selection.shown(self, records: Records, paths: Paths) -> Set<RowId> {
  proved require @is_sound(records) and @concerns.size <= largest_slice
  claim lose_rows never called
  claim is_closed(records, result, paths.withheld)
  claim every id in @members { result.has(id) }
  claim every id in result { @concerns.has(id) }

  var shown = Set<RowId>()
  for id in @members {
    shown.add_all(missing_rows(records, shown, id, paths.withheld) catch _ { lose_rows() })
  }

  shown
}

fn lose_rows() -> never {
  panic("these rows are all among those that the selection concerns")
}

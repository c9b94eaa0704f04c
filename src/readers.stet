// Finds who could read a column that has become sensitive: whoever was shown more of it than it now
// shows, and whoever could read it from their rows. `before` and `after` are the tables on either
// side of a change of marks.
import ./grants { Edition, EditionId, Grants }
import ./marks { Treatment, shows_more }
import ./schema { ColumnId, Schema }
import ./task { Task }

// This is what it means for a column to become sensitive.
pub spec fn shows_less(before: Schema, after: Schema, id: ColumnId) -> Bool {
  earlier = before.get(id.table)?.columns.get(id.position) else return false
  schema.treatment(before, earlier) is some(was) and is_ruled_out(after, id, was)
}

// Showing the column like this gives away more than its marks allow.
spec fn is_ruled_out(tables: Schema, id: ColumnId, shown: Treatment) -> Bool {
  column = tables.get(id.table)?.columns.get(id.position) else return false
  shows_more(shown, schema.treatment(tables, column))
}

// A column has become sensitive, and this edition either showed it in a way that's now ruled out,
// or has rows that reveal it.
pub spec fn reveals_too_much(
  all: Grants,
  edition: EditionId,
  before: Schema,
  after: Schema,
) -> Bool {
  all.editions.row(edition) is some(saved)
    and (any seen in saved.columns {
      shows_less(before, after, seen.0) and is_ruled_out(after, seen.0, seen.1)
    }
      or (all.grants.row(edition.0) is some(grant) and any id: ColumnId {
        shows_less(before, after, id) and rows_reveal(saved, grant.task, before, after, id)
      }))
}

// This column could be read from the edition's rows, shown or not. Either it chose them in a way
// that's now refused, or it's a reference of one of them that the task leaves out, and that's now
// withheld.
spec fn rows_reveal(
  edition: Edition,
  task: Task,
  before: Schema,
  after: Schema,
  id: ColumnId,
) -> Bool {
  (task.is_refused_for(after, id) and not edition.row_counts.is_empty())
    or (is_withheld_reference(after, id)
      and is_left_out(task, before, id)
      and any row in edition.concerns { row.table == id.table })
}

spec fn is_withheld_reference(tables: Schema, id: ColumnId) -> Bool {
  schema.withholds(tables, id)
    and tables.get(id.table)?.columns.get(id.position)?.references is not none
}

// Whether the task's slices lack this released reference, by its own name or that of its key.
spec fn is_left_out(task: Task, tables: Schema, id: ColumnId) -> Bool {
  not task.left_out.is_empty() and is_withheld_reference(schema.without(tables, task.left_out), id)
}

// It looks at every table, since a key's mark also decides how the references to it are shown.
pub fn sensitive_columns(before: Schema, after: Schema) -> List<ColumnId> {
  claim every id: ColumnId { result.has(id) == shows_less(before, after, id) }

  var sensitive = List<ColumnId>()
  columns = schema.column_ids(before)
  for done, id in columns {
    invariant every found: ColumnId {
      sensitive.has(found) == (columns[..done].has(found) and shows_less(before, after, found))
    }

    permitted = schema.treatment(after, schema.column(after, id))
    was = schema.treatment(before, schema.column(before, id)) else continue
    if shows_more(was, permitted) { sensitive.push(id) }
  }

  sensitive
}

pub fn editions_revealing(
  all: Grants,
  before: Schema,
  after: Schema,
  sensitive: [ColumnId],
) -> Set<EditionId> {
  proved require every id: ColumnId { sensitive.has(id) == shows_less(before, after, id) }
  claim every id: EditionId { result.has(id) == reveals_too_much(all, id, before, after) }

  editions_showing_any(all, ruled_out_treatments(after, sensitive))
    .union(editions_whose_rows_reveal(all, before, after, sensitive))
}

// Each of these columns, with each way of showing it that its marks rule out.
fn ruled_out_treatments(tables: Schema, columns: [ColumnId]) -> List<(ColumnId, Treatment)> {
  claim every pair: (ColumnId, Treatment) {
    result.has(pair) == (columns.has(pair.0) and is_ruled_out(tables, pair.0, pair.1))
  }

  var pairs = List<(ColumnId, Treatment)>()
  for done, id in columns {
    invariant every pair: (ColumnId, Treatment) {
      pairs.has(pair) == (columns[..done].has(pair.0) and is_ruled_out(tables, pair.0, pair.1))
    }

    permitted = schema.treatment(tables, schema.column(tables, id))
    for shown in Treatment.all {
      if shows_more(shown, permitted) { pairs.push((id, shown)) }
    }
  }

  pairs
}

fn editions_showing_any(all: Grants, columns: [(ColumnId, Treatment)]) -> Set<EditionId> {
  claim every id: EditionId {
    result.has(id)
      == (all.editions.row(id) is some(edition)
        and any seen in edition.columns { columns.has(seen) })
  }

  var affected = Set<EditionId>()
  for (column, shown) in columns { affected.extend(all.editions_showing(column, shown)) }

  affected
}

// Whether rows reveal a column depends on their grant, so no index has these editions.
fn editions_whose_rows_reveal(
  all: Grants,
  before: Schema,
  after: Schema,
  sensitive: [ColumnId],
) -> Set<EditionId> {
  claim every id: EditionId {
    result.has(id)
      == (all.editions.row(id) is some(edition)
        and all.grants.row(id.0) is some(grant)
        and any column in sensitive { rows_reveal(edition, grant.task, before, after, column) })
  }

  columns = Set.of(sensitive)
  lost_references = withheld_references(after, sensitive)

  var affected = Set<EditionId>()
  grant_ids = all.grants.all().keys()
  for done, grant_id in grant_ids {
    invariant every id: EditionId {
      affected.has(id)
        == (grant_ids[..done].has(id.0)
          and all.editions.row(id) is some(edition)
          and all.grants.row(id.0) is some(grant)
          and any column in sensitive { rows_reveal(edition, grant.task, before, after, column) })
    }

    task = all.grants.get(grant_id)?.task else panic("a grant is never removed")
    ways = WaysToRead(task, before, after, columns, lost_references)
    if ways.chose_rows or not ways.linked_tables.is_empty() {
      affected.extend(ways.readable_editions(all, grant_id))
    }
  }

  affected
}

// How the sensitive columns could be read from one task's rows.
data WaysToRead {
  chose_rows: Bool,          // One of them did, in a way that's now refused.
  linked_tables: Set<Text>,  // Each has a reference that's left out, and now withheld.
}

fn WaysToRead.new(
  task: Task,
  before: Schema,
  after: Schema,
  sensitive: Set<ColumnId>,
  lost_references: [ColumnId],
) -> WaysToRead {
  claim result.chose_rows == any id in sensitive { task.is_refused_for(after, id) }
  claim every table: Text {
    result.linked_tables.has(table)
      == any id in lost_references { id.table == table and is_left_out(task, before, id) }
  }

  chose_rows = task.refused_columns(after).any(id => sensitive.has(id))
  if task.left_out.is_empty() or lost_references.is_empty() {
    return WaysToRead { chose_rows, linked_tables: Set() }
  }

  left_out = withheld_references(schema.without(before, task.left_out), lost_references)
  WaysToRead { chose_rows, linked_tables: Set.of(left_out.map(id => id.table)) }
}

fn withheld_references(tables: Schema, columns: [ColumnId]) -> List<ColumnId> {
  claim every id: ColumnId {
    result.has(id) == (columns.has(id) and is_withheld_reference(tables, id))
  }

  var withheld = List<ColumnId>()
  for id in columns {
    column = schema.column(tables, id)
    if column.references is not none and schema.treatment(tables, column) is none {
      withheld.push(id)
    }
  }

  withheld
}

fn WaysToRead.work_on(self, edition: Edition) -> Bool {
  (@chose_rows and not edition.row_counts.is_empty())
    or edition.concerns.any(row => @linked_tables.has(row.table))
}

fn WaysToRead.readable_editions(self, all: Grants, grant_id: Str) -> List<EditionId> {
  claim every id: EditionId {
    result.has(id)
      == (id.0 == grant_id and all.editions.row(id) is some(edition) and @work_on(edition))
  }

  all.editions.all().under(grant_id).keys().filter(id => {
    @work_on(all.editions.get(id) else panic("an edition is never removed"))
  })
}

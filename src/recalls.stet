// A recall is what follows an opt-out, a row's being linked to one, or a column's becoming
// sensitive: the affected slices are rebuilt, and those who fetched them are listed.
import ./grants { Edition, EditionId, Grants }
import ./marks { Treatment, shows_more }
import ./opt_outs
import ./records { Records, RowId }
import ./schema { ColumnId, Schema }
import ./task { Task }

pub type Cause =
  | opt_out(RowId)
  | sensitive_columns(List<Text>)  // each as "table.column"
  | linked_to_opt_out(List<RowId>)

// What one volunteer fetched under one grant, of the versions that are recalled.
pub data Exposure {
  grant_id: Text,
  volunteer: Text,
  versions: List<Int>,
  fetches: Int,
  last_fetched_at: Moment,
}

pub data Recall {
  at: Moment,
  by: Text,
  cause: Cause,
  rebuilt: List<Text>,  // the ids of the affected grants that were still live
  fetched_by: List<Exposure>,
}

pub spec fn Exposure.names(self, all: Grants, grant_id: Str) -> Bool {
  @grant_id == grant_id and all.grants.row(grant_id)?.volunteer == @volunteer
}

// If the edition was fetched, its volunteer is listed, whatever has become of their grant. If the
// grant is live, it's among those to be rebuilt.
pub spec fn Recall.covers(self, all: Grants, edition: EditionId) -> Bool {
  (not all.was_fetched(edition) or any found in @fetched_by { found.names(all, edition.0) })
    and (not all.is_live(edition.0, @at) or @rebuilt.has(edition.0))
}

// It covers every edition that had this row, or one that then led to it.
pub spec fn Recall.covers_row(self, all: Grants, id: RowId) -> Bool {
  every edition: EditionId {
    if all.editions.row(edition) is some(saved) and saved.concerns.has(id) { @covers(all, edition) }
  }
}

// Keeps this row, and all that lead to it, out of every slice from now on.
pub fn opt_out(edit records: Records, edit all: Grants, id: RowId, by: Str, now: Moment) -> Recall {
  claim records.opted_out_at(id) is not none and result.at == now
  claim result.covers_row(old all, id)
  claim every found in result.fetched_by {
    any edition: EditionId {
      edition.0 == found.grant_id
        and (old all).was_fetched(edition)
        and (old all).editions.row(edition) is some(saved)
        and any row in saved.concerns { rows_to_recall(old all, records, [id]).has(row) }
    }
  }

  records.opt_out(id, now)

  // An edition knows whom it concerned when it was built. A row may have been linked to the client
  // only since, so this also looks for the rows that lead to them now.
  recall(edit all, about_any(all, rows_to_recall(all, records, [id])), :opt_out(id), by, now)
}

// Recalls the rows that a load has `linked` to an earlier opt-out, as if they had just opted out.
pub fn after_loading(
  edit all: Grants,
  records: Records,
  linked: [RowId],
  by: Str,
  now: Moment,
) -> Recall? {
  claim (result is none) == linked.is_empty()
  claim if result is some(made) {
    made.at == now and every id in linked { made.covers_row(old all, id) }
  }

  claim if result is some(made) {
    every found in made.fetched_by {
      any edition: EditionId {
        edition.0 == found.grant_id
          and (old all).was_fetched(edition)
          and (old all).editions.row(edition) is some(saved)
          and any row in saved.concerns { rows_to_recall(old all, records, linked).has(row) }
      }
    }
  }

  if linked.is_empty() { return none }
  affected = about_any(all, rows_to_recall(all, records, linked))
  recall(edit all, affected, :linked_to_opt_out(copy linked), by, now)
}

// `targets`, and rows that lead to them, including every such row that an edition is about.
fn rows_to_recall(all: Grants, records: Records, targets: [RowId]) -> Set<RowId> {
  claim every id in targets { result.has(id) }

  opt_outs.rows_leading_to(records, targets, row => all.has_edition_about(row))
}

fn about_any(all: Grants, rows: Set<RowId>) -> Set<EditionId> {
  claim every id: EditionId {
    result.has(id)
      == (all.editions.row(id) is some(edition) and any row in edition.concerns { rows.has(row) })
  }

  var affected = Set<EditionId>()
  for row in rows {
    invariant every id: EditionId {
      affected.has(id)
        == (all.editions.row(id) is some(edition)
          and any done in edition.concerns { rows.has(done) and not _rest.has(done) })
    }

    affected.extend(all.editions_about(row))
  }

  affected
}

// The column shows less than it did `before`, and less than it does when it's `shown` like this.
pub spec fn is_withdrawn(before: Schema, after: Schema, id: ColumnId, shown: Treatment) -> Bool {
  earlier = before.get(id.table)?.columns.get(id.position) else return false
  later = after.get(id.table)?.columns.get(id.position) else return false
  permitted = schema.treatment(after, later)
  schema.treatment(before, earlier) is some(was)
    and shows_more(was, permitted)
    and shows_more(shown, permitted)
}

// The edition's rows tell of this column, shown or not. Either it chose them in a way that's now
// refused, or it's a reference of one of them that the task leaves out, and that's now withheld.
spec fn tells_of(
  edition: Edition,
  task: Task,
  before: Schema,
  after: Schema,
  id: ColumnId,
) -> Bool {
  (task.is_refused_for(after, id) and not edition.row_counts.is_empty())
    or (is_withheld_reference(after, id)
      and is_left_out(task, before, id)
      and any row in edition.concerns { row.table == id.table })
}

spec fn is_withheld_reference(tables: Schema, id: ColumnId) -> Bool {
  schema.withholds(tables, id)
    and tables.get(id.table)?.columns.get(id.position)?.references is not none
}

// Whether the task's slices lack this released reference, by its own name or that of its key.
spec fn is_left_out(task: Task, tables: Schema, id: ColumnId) -> Bool {
  not task.left_out.is_empty() and is_withheld_reference(schema.without(tables, task.left_out), id)
}

// The edition showed more of a column than the new marks allow, or its rows tell of one that now
// shows less.
spec fn is_too_open(all: Grants, edition: EditionId, before: Schema, after: Schema) -> Bool {
  all.editions.row(edition) is some(saved)
    and (any seen in saved.columns { is_withdrawn(before, after, seen.0, seen.1) }
      or (all.grants.row(edition.0) is some(grant) and any id: ColumnId {
        is_withdrawn(before, after, id, :kept) and tells_of(saved, grant.task, before, after, id)
      }))
}

// Recalls what gave away more of a column than the marks in `after` allow, or returns none if no
// column shows less than it did `before`. It looks at every table, since a key's mark also decides
// how the references to it are shown.
pub fn after_marking(
  edit all: Grants,
  before: Schema,
  after: Schema,
  by: Str,
  now: Moment,
) -> Recall? {
  claim if result is some(made) { made.at == now }
  claim every edition: EditionId {
    if is_too_open(old all, edition, before, after) {
      result is some(made) and made.covers(old all, edition)
    }
  }

  claim if result is some(made) {
    every found in made.fetched_by {
      any edition: EditionId {
        edition.0 == found.grant_id
          and (old all).was_fetched(edition)
          and is_too_open(old all, edition, before, after)
      }
    }
  }

  var sensitive = List<ColumnId>(), withdrawn = List<(ColumnId, Treatment)>()
  columns = schema.column_ids(before)
  for done, id in columns {
    invariant every found in sensitive { is_withdrawn(before, after, found, :kept) }
    invariant every seen in withdrawn { is_withdrawn(before, after, seen.0, seen.1) }
    invariant every at in 0..done {
      every shown: Treatment {
        if is_withdrawn(before, after, columns[at], shown) {
          withdrawn.has((columns[at], shown)) and sensitive.has(columns[at])
        }
      }
    }

    ways = withdrawn_ways(before, after, id)
    if ways.is_empty() { continue }
    sensitive.push(id)
    withdrawn.append(ways)
  }

  if sensitive.is_empty() { return none }
  affected = showing_any(all, withdrawn).union(telling_of_any(all, before, after, sensitive))
  names = sensitive.map(id => "{id.table}.{schema.column(before, id).name}")
  recall(edit all, affected, :sensitive_columns(names), by, now)
}

// The editions whose rows tell of one of the `sensitive` columns. It depends on the grant, so no
// index has them.
fn telling_of_any(
  all: Grants,
  before: Schema,
  after: Schema,
  sensitive: [ColumnId],
) -> Set<EditionId> {
  claim every id: EditionId {
    result.has(id)
      == (all.editions.row(id) is some(edition)
        and all.grants.row(id.0) is some(grant)
        and any column in sensitive { tells_of(edition, grant.task, before, after, column) })
  }

  columns = Set.of(sensitive)
  lost_references = withheld_references(after, sensitive)

  var affected = Set<EditionId>()
  grant_ids = all.grants.all().keys()
  for done, grant_id in grant_ids {
    invariant every id: EditionId {
      affected.has(id)
        == (grant_ids[..done].has(id.0)
          and all.editions.row(id) is some(edition)
          and all.grants.row(id.0) is some(grant)
          and any column in sensitive { tells_of(edition, grant.task, before, after, column) })
    }

    task = all.grants.get(grant_id)?.task else panic("a grant is never removed")
    clues = Clues(task, before, after, columns, lost_references)
    if clues.chose_rows or not clues.linked_tables.is_empty() {
      affected.extend(editions_with(all, grant_id, clues))
    }
  }

  affected
}

// How a task's rows tell of the sensitive columns.
data Clues {
  chose_rows: Bool,          // One of them did, in a way that's now refused.
  linked_tables: Set<Text>,  // Each has a reference that's left out, and now withheld.
}

fn Clues.new(
  task: Task,
  before: Schema,
  after: Schema,
  sensitive: Set<ColumnId>,
  lost_references: [ColumnId],
) -> Clues {
  claim result.chose_rows == any id in sensitive { task.is_refused_for(after, id) }
  claim every table: Text {
    result.linked_tables.has(table)
      == any id in lost_references { id.table == table and is_left_out(task, before, id) }
  }

  chose_rows = task.refused_columns(after).any(id => sensitive.has(id))
  if task.left_out.is_empty() or lost_references.is_empty() {
    return Clues { chose_rows, linked_tables: Set() }
  }

  left_out = withheld_references(schema.without(before, task.left_out), lost_references)
  Clues { chose_rows, linked_tables: Set.of(left_out.map(id => id.table)) }
}

fn withheld_references(tables: Schema, columns: [ColumnId]) -> List<ColumnId> {
  claim every id: ColumnId {
    result.has(id) == (columns.has(id) and is_withheld_reference(tables, id))
  }

  var withheld = List<ColumnId>()
  for id in columns {
    column = schema.column(tables, id)
    if column.references is not none and schema.treatment(tables, column) is none {
      withheld.push(id)
    }
  }

  withheld
}

fn Clues.are_in(self, edition: Edition) -> Bool {
  (@chose_rows and not edition.row_counts.is_empty())
    or edition.concerns.any(row => @linked_tables.has(row.table))
}

fn editions_with(all: Grants, grant_id: Str, clues: Clues) -> List<EditionId> {
  claim every id: EditionId {
    result.has(id)
      == (id.0 == grant_id and all.editions.row(id) is some(edition) and clues.are_in(edition))
  }

  all.editions.all().under(grant_id).keys().filter(id => {
    clues.are_in(all.editions.get(id) else panic("an edition is never removed"))
  })
}

// The ways of showing a column that its new treatment rules out, if that shows less than the old.
fn withdrawn_ways(before: Schema, after: Schema, id: ColumnId) -> List<(ColumnId, Treatment)> {
  claim every shown: Treatment {
    if is_withdrawn(before, after, id, shown) { result.has((id, shown)) }
  }

  claim every seen in result { is_withdrawn(before, after, seen.0, seen.1) }

  permitted = schema.treatment(after, after[id.table].columns[id.position])
  was = schema.treatment(before, before[id.table].columns[id.position]) else return []
  if not shows_more(was, permitted) { return [] }
  Treatment.all.filter(shown => shows_more(shown, permitted)).map(shown => (id, shown))
}

fn showing_any(all: Grants, columns: [(ColumnId, Treatment)]) -> Set<EditionId> {
  claim every id: EditionId {
    result.has(id)
      == (all.editions.row(id) is some(edition)
        and any seen in edition.columns { columns.has(seen) })
  }

  var affected = Set<EditionId>()
  for (column, shown) in columns { affected.extend(all.editions_showing(column, shown)) }

  affected
}

fn recall(
  edit all: Grants,
  affected: Set<EditionId>,
  cause: Cause,
  by: Str,
  now: Moment,
) -> Recall {
  claim every edition in affected { result.covers(old all, edition) }
  claim result.at == now
  claim every found in result.fetched_by {
    any edition in affected {
      edition.0 == found.grant_id and (old all).was_fetched(edition)
    }
  }

  editions_by_grant = by_grant(affected)
  fetched_by = exposures(all, editions_by_grant)
  rebuilt = editions_by_grant.keys().filter(grant_id => all.is_live(grant_id, now))
  for grant_id in rebuilt { all.rebuild_soon(grant_id, now) }

  Recall { at: now, by, cause, rebuilt, fetched_by }
}

fn by_grant(editions: Set<EditionId>) -> Map<Text, List<Int>> {
  claim every edition in editions {
    result.get(edition.0) is some(numbers) and numbers.has(edition.1)
  }

  claim every grant_id, numbers in result {
    every number in numbers { editions.has((grant_id, number)) }
  }

  var groups = Map<Text, List<Int>>()
  in_order = editions.keys().sorted()
  for done, edition in in_order {
    invariant every at in 0..done {
      groups.get(in_order[at].0) is some(numbers) and numbers.has(in_order[at].1)
    }

    invariant every grant_id, numbers in groups {
      every number in numbers { editions.has((grant_id, number)) }
    }

    groups.get_or_insert(edition.0, []).push(edition.1)
  }

  groups
}

fn exposures(all: Grants, editions_by_grant: Map<Text, List<Int>>) -> List<Exposure> {
  claim every grant_id, numbers in editions_by_grant {
    every number in numbers {
      if all.was_fetched((grant_id, number)) {
        any found in result { found.names(all, grant_id) }
      }
    }
  }

  claim every found in result {
    editions_by_grant.get(found.grant_id) is some(numbers)
      and any number in numbers { all.was_fetched((found.grant_id, number)) }
  }

  var listed = List<Exposure>()
  for grant_id, editions in editions_by_grant {
    if exposure(all, grant_id, editions) is some(found) { listed.push(found) }
  }

  listed
}

// Returns none if none of these editions was fetched.
fn exposure(all: Grants, grant_id: Str, editions: [Int]) -> Exposure? {
  claim (result is not none) == any edition in editions { all.was_fetched((grant_id, edition)) }
  claim if result is some(found) {
    found.grant_id == grant_id and all.grants.row(grant_id)?.volunteer == found.volunteer
  }

  fetched = editions.filter(edition => all.fetch_count((grant_id, edition)) > 0)
  latest = all.fetches.all().under((grant_id, try fetched.last())).reversed().limit(1).values()
  grant = all.grants.get(grant_id) else panic("a grant is never removed")
  var versions = fetched.map(edition => all.version(grant_id, edition))
  versions.dedup()
  Exposure {
    grant_id,
    volunteer: grant.volunteer,
    versions,
    fetches: fetched.sum(edition => all.fetch_count((grant_id, edition))),
    last_fetched_at: latest[0],
  }
}

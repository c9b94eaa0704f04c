// A recall is what follows an opt-out, or a column's becoming sensitive: the affected slices are
// rebuilt, and those who fetched them are listed.
import ./grants { EditionId, Grants }
import ./marks { Treatment, shows_more }
import ./records { Records, RowId }
import ./schema { Schema }

pub type Cause = opt_out(RowId) | sensitive_columns(List<Text>)  // each as "table.column"

// What one volunteer fetched under one grant, of the versions that are recalled.
pub data Exposure {
  grant_id: Text,
  volunteer: Text,
  versions: List<Int>,
  fetches: Int,
  last_fetched_at: Moment,
}

pub data Recall {
  at: Moment,
  by: Text,
  cause: Cause,
  rebuilt: List<Text>,  // the ids of the affected grants that were still live
  fetched_by: List<Exposure>,
}

// Keeps this row, and all that lead to it, out of every slice from now on.
pub fn opt_out(edit records: Records, edit all: Grants, id: RowId, by: Str, now: Moment) -> Recall {
  if not records.has_opted_out(id) { records.opted_out.insert((id.table, id.key), now) }

  // An edition knows whom it concerned when it was built. A row may have been linked to the client
  // only since, so this also looks for the rows that lead to them now.
  var affected = Set<EditionId>()
  for row in records.rows_leading_to(id) {
    affected.extend(all.editions.all_with_key(it => it.concerns, (row.table, row.key)).keys())
  }

  recall(edit all, affected, :opt_out(id), by, now)
}

// Recalls what showed more of a column than the marks in `after` allow, or returns none if no
// column shows less than it did `before`. It looks at every table, since a key's mark also decides
// how the references to it are shown.
pub fn after_marking(
  edit all: Grants,
  before: Schema,
  after: Schema,
  by: Str,
  now: Moment,
) -> Recall? {
  var names = List<Text>(), affected = Set<EditionId>()
  for name, table in before {
    marked = after.get(name) else panic("a table is never removed")
    for position, column in table.columns {
      permitted = schema.treatment(after, marked.columns[position])
      if not (schema.treatment(before, column) is some(was) and shows_more(was, permitted)) {
        continue
      }

      names.push("{name}.{column.name}")
      for shown in Treatment.all {
        if not shows_more(shown, permitted) { continue }
        affected.extend(
          all.editions.all_with_key(it => it.columns, (name, position, shown.name)).keys()
        )
      }
    }
  }

  if names.is_empty() { return none }
  recall(edit all, affected, :sensitive_columns(names), by, now)
}

fn recall(
  edit all: Grants,
  affected: Set<EditionId>,
  cause: Cause,
  by: Str,
  now: Moment,
) -> Recall {
  var editions_by_grant = Map<Text, List<Int>>()
  for (grant_id, edition) in affected.keys().sorted() {
    editions_by_grant.get_or_insert(grant_id, []).push(edition)
  }

  var rebuilt = List<Text>(), fetched_by = List<Exposure>()
  for grant_id, editions in editions_by_grant {
    if exposure(all, grant_id, editions) is some(found) { fetched_by.push(found) }
    if all.is_live(grant_id, now) {
      all.rebuild_soon(grant_id, now)
      rebuilt.push(grant_id)
    }
  }

  Recall { at: now, by, cause, rebuilt, fetched_by }
}

// Returns none if none of these editions was fetched.
fn exposure(all: Grants, grant_id: Str, editions: [Int]) -> Exposure? {
  fetched = editions.filter(edition => all.fetches.count_under((grant_id, edition)) > 0)
  latest = all.fetches.all().under((grant_id, try fetched.last())).reversed().limit(1).values()
  grant = all.grants.get(grant_id) else panic("a grant is never removed")
  var versions = fetched.map(edition => all.version(grant_id, edition))
  versions.dedup()
  Exposure {
    grant_id,
    volunteer: grant.volunteer,
    versions,
    fetches: fetched.sum(edition => all.fetches.count_under((grant_id, edition))),
    last_fetched_at: latest[0],
  }
}

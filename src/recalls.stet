// A recall is what follows an opt-out, a row's being linked to one, or a column's becoming
// sensitive: the affected slices are rebuilt, and those who fetched them are listed. `opt_out`,
// `after_loading` and `after_marking` each find the editions that their cause affects, and `recall`
// does the rest.
import ./grants { EditionId, Grants }
import ./opt_outs
import ./readers { reveals_too_much }
import ./records { Records, RowId }
import ./schema { Schema }

pub type Cause =
  | opt_out(RowId)
  | sensitive_columns(List<Text>)  // each as "table.column"
  | linked_to_opt_out(List<RowId>)

// What one volunteer fetched under one grant, of the versions that are recalled.
pub data Exposure {
  grant_id: Text,
  volunteer: Text,
  versions: List<Int>,
  fetches: Int,
  last_fetched_at: Moment,
}

pub data Recall {
  at: Moment,
  by: Text,
  cause: Cause,
  rebuilt: List<Text>,  // the ids of the affected grants that were still live
  fetched_by: List<Exposure>,
}

pub spec fn Exposure.names(self, all: Grants, grant_id: Str) -> Bool {
  @grant_id == grant_id and all.grants.row(grant_id)?.volunteer == @volunteer
}

// If the edition was fetched, its volunteer is listed, whatever has become of their grant. If the
// grant is live, it's among those to be rebuilt.
pub spec fn Recall.covers(self, all: Grants, edition: EditionId) -> Bool {
  (not all.was_fetched(edition) or any found in @fetched_by { found.names(all, edition.0) })
    and (not all.is_live(edition.0, @at) or @rebuilt.has(edition.0))
}

// It covers every edition that had this row, or one that then led to it.
pub spec fn Recall.covers_row(self, all: Grants, id: RowId) -> Bool {
  every edition: EditionId {
    if all.editions.row(edition) is some(saved) and saved.concerns.has(id) { @covers(all, edition) }
  }
}

// Nobody is listed unless they fetched an edition that had one of these rows, or led to one.
spec fn Recall.lists_only_fetchers_of(self, all: Grants, rows: Set<RowId>) -> Bool {
  every found in @fetched_by {
    any edition: EditionId {
      edition.0 == found.grant_id
        and all.was_fetched(edition)
        and all.editions.row(edition) is some(saved)
        and any row in saved.concerns { rows.has(row) }
    }
  }
}

// Keeps this row, and all that lead to it, out of every slice from now on.
pub fn opt_out(edit records: Records, edit all: Grants, id: RowId, by: Str, now: Moment) -> Recall {
  claim records.opted_out_at(id) is not none and result.at == now
  claim result.covers_row(old all, id)
  claim result.lists_only_fetchers_of(old all, rows_to_recall(old all, records, [id]))

  records.opt_out(id, now)

  // An edition knows whom it concerned when it was built. A row may have been linked to the client
  // only since, so this also looks for the rows that lead to them now.
  recall(edit all, about_any(all, rows_to_recall(all, records, [id])), :opt_out(id), by, now)
}

// Recalls the rows that a load has `linked` to an earlier opt-out, as if they had just opted out.
pub fn after_loading(
  edit all: Grants,
  records: Records,
  linked: [RowId],
  by: Str,
  now: Moment,
) -> Recall? {
  claim (result is none) == linked.is_empty()
  claim if result is some(made) {
    made.at == now and every id in linked { made.covers_row(old all, id) }
  }

  claim if result is some(made) {
    made.lists_only_fetchers_of(old all, rows_to_recall(old all, records, linked))
  }

  if linked.is_empty() { return none }
  affected = about_any(all, rows_to_recall(all, records, linked))
  recall(edit all, affected, :linked_to_opt_out(copy linked), by, now)
}

// Recalls what gave away more of a column than the marks in `after` allow, or returns none if no
// column shows less than it did `before`.
pub fn after_marking(
  edit all: Grants,
  before: Schema,
  after: Schema,
  by: Str,
  now: Moment,
) -> Recall? {
  claim if result is some(made) { made.at == now }
  claim every edition: EditionId {
    if reveals_too_much(old all, edition, before, after) {
      result is some(made) and made.covers(old all, edition)
    }
  }

  claim if result is some(made) {
    every found in made.fetched_by {
      any edition: EditionId {
        edition.0 == found.grant_id
          and (old all).was_fetched(edition)
          and reveals_too_much(old all, edition, before, after)
      }
    }
  }

  sensitive = readers.sensitive_columns(before, after)
  if sensitive.is_empty() { return none }
  affected = readers.editions_revealing(all, before, after, sensitive)
  names = sensitive.map(id => "{id.table}.{schema.column(before, id).name}")
  recall(edit all, affected, :sensitive_columns(names), by, now)
}

// `targets`, and rows that lead to them, including every such row that an edition is about.
fn rows_to_recall(all: Grants, records: Records, targets: [RowId]) -> Set<RowId> {
  claim every id in targets { result.has(id) }

  opt_outs.rows_leading_to(records, targets, row => all.has_edition_about(row))
}

fn about_any(all: Grants, rows: Set<RowId>) -> Set<EditionId> {
  claim every id: EditionId {
    result.has(id)
      == (all.editions.row(id) is some(edition) and any row in edition.concerns { rows.has(row) })
  }

  var affected = Set<EditionId>()
  for row in rows {
    invariant every id: EditionId {
      affected.has(id)
        == (all.editions.row(id) is some(edition)
          and any done in edition.concerns { rows.has(done) and not _rest.has(done) })
    }

    affected.extend(all.editions_about(row))
  }

  affected
}

fn recall(
  edit all: Grants,
  affected: Set<EditionId>,
  cause: Cause,
  by: Str,
  now: Moment,
) -> Recall {
  claim every edition in affected { result.covers(old all, edition) }
  claim result.at == now
  claim every found in result.fetched_by {
    any edition in affected {
      edition.0 == found.grant_id and (old all).was_fetched(edition)
    }
  }

  editions_by_grant = by_grant(affected)
  fetched_by = exposures(all, editions_by_grant)
  rebuilt = editions_by_grant.keys().filter(grant_id => all.is_live(grant_id, now))
  for grant_id in rebuilt { all.rebuild_soon(grant_id, now) }

  Recall { at: now, by, cause, rebuilt, fetched_by }
}

fn by_grant(editions: Set<EditionId>) -> Map<Text, List<Int>> {
  claim every edition in editions {
    result.get(edition.0) is some(numbers) and numbers.has(edition.1)
  }

  claim every grant_id, numbers in result {
    every number in numbers { editions.has((grant_id, number)) }
  }

  var groups = Map<Text, List<Int>>()
  in_order = editions.keys().sorted()
  for done, edition in in_order {
    invariant every at in 0..done {
      groups.get(in_order[at].0) is some(numbers) and numbers.has(in_order[at].1)
    }

    invariant every grant_id, numbers in groups {
      every number in numbers { editions.has((grant_id, number)) }
    }

    groups.get_or_insert(edition.0, []).push(edition.1)
  }

  groups
}

fn exposures(all: Grants, editions_by_grant: Map<Text, List<Int>>) -> List<Exposure> {
  claim every grant_id, numbers in editions_by_grant {
    every number in numbers {
      if all.was_fetched((grant_id, number)) {
        any found in result { found.names(all, grant_id) }
      }
    }
  }

  claim every found in result {
    editions_by_grant.get(found.grant_id) is some(numbers)
      and any number in numbers { all.was_fetched((found.grant_id, number)) }
  }

  var listed = List<Exposure>()
  for grant_id, editions in editions_by_grant {
    if exposure(all, grant_id, editions) is some(found) { listed.push(found) }
  }

  listed
}

// Returns none if none of these editions was fetched.
fn exposure(all: Grants, grant_id: Str, editions: [Int]) -> Exposure? {
  claim (result is not none) == any edition in editions { all.was_fetched((grant_id, edition)) }
  claim if result is some(found) {
    found.grant_id == grant_id and all.grants.row(grant_id)?.volunteer == found.volunteer
  }

  fetched = editions.filter(edition => all.fetch_count((grant_id, edition)) > 0)
  latest = all.fetches.all().under((grant_id, try fetched.last())).reversed().limit(1).values()
  grant = all.grants.get(grant_id) else panic("a grant is never removed")
  var versions = fetched.map(edition => all.version(grant_id, edition))
  versions.dedup()
  Exposure {
    grant_id,
    volunteer: grant.volunteer,
    versions,
    fetches: fetched.sum(edition => all.fetch_count((grant_id, edition))),
    last_fetched_at: latest[0],
  }
}

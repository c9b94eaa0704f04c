// Grants, the editions of their slices, and the log of who fetched which.
import error
import sha256
import server/store
import ./disguise { Disguise }
import ./faithful
import ./marks { Treatment }
import ./records { Records, RowId, StoredId }
import ./references
import ./schema { ColumnId }
import ./slice { Slice }
import ./task { Task }

// This keeps one volunteer from filling the log, or holding up the steward's changes for long.
pub const max_fetches = 1_000

// Twice what the largest slice needs. Reloads add more, and a request has to hold them all.
const max_stand_ins = 200_000

pub data Grant {
  volunteer: Text,
  purpose: Text,
  granted_by: Text,
  granted_at: Moment,
  expires_at: Moment,
  token_hash: Text,
  task: Task,
  ended_at: Moment? = none,
  stale_since: Moment? = none,  // only for old_data.stet, which clears it as the server starts
}

pub fn Grant.is_live(self, now: Moment) -> Bool {
  claim result == (now < @expires_at and @ended_at is none)

  @ended_at is none and now < @expires_at
}

pub type Status = live | expired | ended

pub fn Grant.status(self, now: Moment) -> Status {
  if @is_live(now) { return :live }
  if @ended_at is some(time) and time < @expires_at { :ended } else { :expired }
}

// What one build of a slice had in it, without its values. It outlives the grant, since the
// volunteer's copy may.
pub data Edition {
  built_at: Moment,
  content_hash: [u8; 32],
  row_counts: Map<Text, Int>,
  concerns: List<RowId>,
  columns: List<(ColumnId, Treatment)>,
  repeats: Int = 0,  // how many editions up to this one showed just what the one before them did
}

// The edition names each of these rows, and each column of the slice with its treatment.
pub spec fn Edition.describes(self, masked: Slice, rows: Set<RowId>) -> Bool {
  every row in rows { @concerns.has(row) } and every table, content in masked.tables {
    every released in content.columns {
      @columns.has((ColumnId { table, position: released.position }, released.treatment))
    }
  }
}

pub data GrantIndexes { token_hash: store.Index<Text>, expires: store.Due }

pub GrantIndexes is store.Indexes<Text, Grant> {
  fn add_keys(edit self, _id: Text, grant: Grant) {
    @token_hash.add_unique(grant.token_hash)
    if grant.ended_at is none { @expires.add(grant.expires_at) }
  }
}

pub data StaleIndexes { rebuilds: store.Due }

pub StaleIndexes is store.Indexes<Text, Moment> {
  fn add_keys(edit self, _id: Text, since: Moment) { @rebuilds.add(since) }
}

pub type EditionId = (Text, Int)  // a grant's id, and a number that counts from 1

pub data EditionIndexes {
  concerns: store.Index<StoredId>,
  columns: store.Index<(Text, Int, Text)>,  // a column's table and position, and its treatment
}

pub EditionIndexes is store.Indexes<EditionId, Edition> {
  fn add_keys(edit self, _id: EditionId, edition: Edition) {
    claim every key: StoredId {
      @concerns.has(key)
        == ((old @concerns).has(key) or any row in edition.concerns { key == (row.table, row.key) })
    }

    claim every key: (Text, Int, Text) {
      @columns.has(key)
        == ((old @columns).has(key) or any seen in edition.columns {
          key.0 == seen.0.table and key.1 == seen.0.position and key.2 == seen.1.name
        })
    }

    for row in edition.concerns { @concerns.add(row.stored()) }
    for (column, shown) in edition.columns {
      @columns.add((column.table, Int(column.position), shown.name))
    }
  }
}

// A disguise has its grant's id, and a fetch has its edition's id and then its own number.
pub type Grants {
  pub grants: store.Table<Text, Grant, store.InMemory, GrantIndexes> = store.Table(),
  pub disguises: store.Table<Text, Disguise> = store.Table(),
  pub editions: store.Table<EditionId, Edition, store.InMemory, EditionIndexes> = store.Table(),
  pub fetches: store.Table<(Text, Int, Int), Moment> = store.Table(),

  // A grant is here from a recall until its slice has been rebuilt. A change writes the whole of
  // each row that it edits, and a grant may be large.
  pub stale: store.Table<Text, Moment, store.InMemory, StaleIndexes> = store.Table(),
}

pub Grants is store.Tables

pub fn Grants.is_live(self, id: Str, now: Moment) -> Bool {
  claim result
    == (@grants.row(id) is some(saved) and now < saved.expires_at and saved.ended_at is none)

  @grants.get(id) is some(grant) and grant.is_live(now)
}

pub spec fn Grants.was_fetched(self, edition: EditionId) -> Bool {
  any number: Int { @fetches.row((edition.0, edition.1, number)) is not none }
}

pub fn Grants.editions_about(self, row: RowId) -> List<EditionId> {
  claim every id: EditionId {
    result.has(id) == (@editions.row(id) is some(edition) and edition.concerns.has(row))
  }

  @editions.all_with_key(it => it.concerns, row.stored()).keys()
}

pub fn Grants.has_edition_about(self, row: RowId) -> Bool {
  @editions.count_by(it => it.concerns, row.stored()) > 0
}

pub fn Grants.editions_showing(self, column: ColumnId, shown: Treatment) -> List<EditionId> {
  claim every id: EditionId {
    result.has(id) == (@editions.row(id) is some(edition) and edition.columns.has((column, shown)))
  }

  @editions.all_with_key(it => it.columns, (column.table, Int(column.position), shown.name)).keys()
}

pub fn Grants.fetch_count(self, edition: EditionId) -> Int {
  claim (result > 0) == @was_fetched(edition)

  @fetches.count_under(edition)
}

pub fn Grants.latest_edition(self, id: Str) -> Int { @editions.count_under(id) }

// The version that a volunteer is told of. It doesn't count the editions that differ only in whom
// they concern, or it would give away that a withheld reference has changed.
pub fn Grants.version(self, id: Str, number: Int) -> Int {
  repeats = @editions.read((id, number), it => it.repeats) else panic("an edition is never removed")
  number - repeats
}

// If this fails, the caller has to discard its edits, as a change to the store does.
pub fn Grants.add(edit self, records: Records, id: Str, grant: Grant) {
  claim if succeeds {
    @grants.row(id) is some(saved) and saved.task.left_out == grant.task.left_out
  }

  // A slice is built from nothing but the records, its grant and that grant's disguise.
  claim every other: Text {
    if other != id {
      identical(@grants.row(other), (old @grants).row(other))
        and identical(@disguises.row(other), (old @disguises).row(other))
    }
  }

  @grants.insert(id, grant)
  @disguises.insert(id, Disguise.draw())
  if @rebuild(records, id, grant.granted_at).slice.tables.is_empty() {
    fail error.conflict(
      "the slice would be empty: no row was found that matches and fits, or no column is released",
      code: "empty_slice",
    )
  }
}

// Withdraws the grant for good, and forgets which values its stand-ins stood for.
pub fn Grants.end(edit self, id: Str, now: Moment) {
  var grant = error.found(@grants.get(id))
  if grant.ended_at is not none { return }

  grant.ended_at = min(now, grant.expires_at)
  @grants.put(id, grant)
  @disguises.remove(id)
  @stale.remove(id)
}

pub fn Grants.rebuild_soon(edit self, id: Str, now: Moment) { @stale.put(id, now) }

pub data Built { edition: Int, version: Int, rows: Set<RowId>, slice: Slice, json: Text }

// What a rebuild, a fetch and a preview all give. The slice is the task's rows, masked by the
// secrets that are saved for the grant, and it has an edition. The grant keeps the stand-ins and
// the left-out columns that it had `before`.
spec fn Grants.has_built(self, before: Grants, records: Records, id: Str, built: Built) -> Bool {
  opaque
  grant = before.grants.row(id) else return false
  secrets = @disguises.row(id) else return false
  edition = @editions.row((id, built.edition)) else return false
  gathered = grant.task.gather(records)
  visible = records.visible_tables(grant.task.left_out)

  identical(built.rows, gathered.shown)
    and faithful.is_slice_of(built.slice.tables, visible, records, gathered.shown, secrets)
    and built.slice.leaves_out(grant.task.left_out)
    and references.all_resolve(built.slice.tables)
    and built.json == built.slice.json()
    and edition.describes(built.slice, gathered.concerns)
    and @keeps_secrets(before, id)
    and @grants.row(id)?.task.left_out == grant.task.left_out
}

pub spec fn Grants.keeps_secrets(self, before: Grants, id: Str) -> Bool {
  @disguises.row(id) is some(later)
    and before.disguises.row(id) is some(earlier)
    and later.extends(earlier)
}

// The grant has no more stand-ins than the largest slice needs.
pub spec fn Grants.has_room(self, id: Str) -> Bool {
  @disguises.row(id) is some(secrets) and secrets.stand_in_count() <= 100_000
}

// Builds the grant's slice from the records as they are now. If it has changed, it's a new edition.
pub fn Grants.rebuild(edit self, records: Records, id: Str, now: Moment) -> Built {
  // Nobody who has opted out is in a slice.
  claim before slice.build(_, ids, _, _) {
    every row in ids { records.opted_out_at(row) is none }
  }

  claim if succeeds { @has_built(old self, records, id, result) }
  claim if records.is_valid() { slice.refuse_loose_reference never called }
  claim if records.is_valid() and (old self).has_room(id) { succeeds }

  grant = @grants.get(id) else panic("a grant is never removed")
  @stale.remove(id)
  gathered = grant.task.gather(records)

  var secrets = @disguises.get(id) else panic("a grant has a disguise until it ends")
  known_values = secrets.stand_in_count()
  masked = slice.build(records, gathered.shown, grant.task.left_out, edit secrets)
  if secrets.stand_in_count() > max_stand_ins {
    fail error.conflict(
      "its rows have changed too much, so ask for a new grant",
      code: "grant_full",
    )
  }

  if secrets.stand_in_count() != known_values { @disguises.put(id, secrets) }

  json = masked.json()
  edition = @record_edition(id, new_edition(masked, json, gathered.concerns, now))
  Built { edition, version: @version(id, edition), rows: gathered.shown, slice: masked, json }
}

// Saves the edition unless it's just like the grant's latest, and returns its number.
fn Grants.record_edition(edit self, id: Str, take edition: Edition) -> Int {
  claim @editions.row((id, result)) is some(saved)
    and saved.concerns == old edition.concerns
    and saved.columns == old edition.columns

  number = @latest_edition(id)
  if @editions.get((id, number)) is some(latest) {
    looks_alike = latest.content_hash == edition.content_hash and latest.columns == edition.columns
    if looks_alike and latest.concerns == edition.concerns { return number }
    edition.repeats = if looks_alike { latest.repeats + 1 } else { latest.repeats }
  }

  @editions.insert((id, number + 1), edition)
  number + 1
}

fn new_edition(masked: Slice, json: Str, concerns: Set<RowId>, now: Moment) -> Edition {
  claim result.describes(masked, concerns)

  var row_counts = Map<Text, Int>(), columns = List<(ColumnId, Treatment)>()
  for table, content in masked.tables {
    row_counts[table] = content.rows.size
    for released in content.columns {
      columns.push((ColumnId { table, position: released.position }, released.treatment))
    }
  }

  content_hash = sha256.sha256(json)
  Edition { built_at: now, content_hash, row_counts, concerns: concerns.keys().sorted(), columns }
}

// Returns the grant's slice, and logs the fetch. No masked copy is kept, so a slice can't be served
// as it was before an opt-out or a new mark.
pub fn Grants.fetch(edit self, records: Records, id: Str, now: Moment) -> Built {
  claim if succeeds { @has_built(old self, records, id, result) }
  claim if succeeds { (old self).is_live(id, now) }
  claim if succeeds {
    any number: Int { @fetches.row((id, result.edition, number)) == now }
  }

  claim if records.is_valid() { slice.refuse_loose_reference never called }

  // A valid fetch isn't refused.
  claim if records.is_valid()
      and (old self).is_live(id, now)
      and (old self).has_room(id)
      and (old @fetches).count_in(:under(id)) < 1_000 {
    succeeds
  }

  if not @is_live(id, now) { fail grant_ended() }
  earlier = @fetches.count_under(id)
  if earlier >= max_fetches {
    fail error.forbidden("a grant allows {max_fetches} fetches", code: "too_many_fetches")
  }

  built = @rebuild(records, id, now)
  @fetches.insert((id, built.edition, earlier + 1), now)
  built
}

// Returns what a fetch would now, for a steward. It isn't logged, so no recall counts it.
pub fn Grants.preview(edit self, records: Records, id: Str, now: Moment) -> Built {
  claim if succeeds { @has_built(old self, records, id, result) }
  claim if succeeds { (old self).is_live(id, now) }
  claim identical(@fetches, old @fetches)
  claim if records.is_valid() and (old self).is_live(id, now) and (old self).has_room(id) {
    succeeds
  }

  if not @grants.has(id) { fail error.not_found() }
  if not @is_live(id, now) {
    fail error.conflict("the grant has expired or been ended", code: "grant_ended")
  }

  @rebuild(records, id, now)
}

pub fn grant_ended() -> error.Error { error.new(401, code: "grant_ended") }

// The charity's real records.
import error
import json
import server/store
import ./batch { read_batch }
import ./marks { Mark }
import ./schema { Column, ColumnId, Schema, Table, invalid }
import ./selection { is_closed, links_of }
import ./value { Value }

pub const max_key_bytes = 200

pub data RowId { table: Text, key: Text }
pub RowId is Ordered

// A row's key in the store. It's a pair, so that one table's rows can be walked or counted.
pub type StoredId = (Text, Text)

pub inline fn RowId.stored(self) -> StoredId { (@table, @key) }
inline fn from_stored(take id: StoredId) -> RowId { RowId { table: take id.0, key: take id.1 } }

// A reference that isn't null, from the column at `position`.
pub data Link { position: Size, to: RowId }

pub data Row { cells: List<Value>, links: List<Link> }

// A row has null in a column that was added after it was loaded.
pub spec fn Row.holds(self, position: Int) -> Value { @cells.get(position) else :null }

pub fn Row.cell(self, position: Size) -> Value {
  claim result == @holds(position)

  if position < @cells.size { @cells[position] } else { :null }
}

pub spec fn Row.fits(self, table: Table, id: RowId) -> Bool {
  opaque
  row_id(id.table, @holds(table.key_position)) == id and @suits(table)
}

// The row has values of its columns' types, and a link for each reference that isn't null.
pub spec fn Row.suits(self, table: Table) -> Bool {
  @cells.size <= table.columns.size and every position in 0..@cells.size {
    @cells[position].is_of(table.columns[position].kind)
      and if table.columns[position].references is some(target) {
        @cells[position] is :null or @has_link(position, target)
      }
  }
}

pub spec fn Row.has_link(self, position: Int, target: Str) -> Bool {
  any link in @links {
    link.position == position and row_id(target, @holds(position)) == link.to
  }
}

// `links` has the table and key that a row refers to, and then the column that does.
pub data RowIndexes { links: store.Index<(Text, Text, Text, Int)> }

pub RowIndexes is store.Indexes<StoredId, Row> {
  fn add_keys(edit self, id: StoredId, row: Row) {
    for link in row.links {
      @links.add((link.to.table, link.to.key, id.0, link.position))
    }
  }
}

pub type Records {
  pub tables: store.Table<Text, Table> = store.Table(),
  pub rows: store.Table<StoredId, Row, store.InMemory, RowIndexes> = store.Table(),
  pub opted_out: store.Table<StoredId, Moment> = store.Table(),
}

pub Records is store.Tables

pub spec fn Records.loaded(self, id: RowId) -> Row? { @rows.row((id.table, id.key)) }
pub spec fn Records.opted_out_at(self, id: RowId) -> Moment? { @opted_out.row((id.table, id.key)) }

// Each row fits its table, and each reference has the type of the key that it points to.
pub spec fn Records.is_valid(self) -> Bool {
  every id: RowId {
    if @loaded(id) is some(row) { @tables.row(id.table) is some(table) and row.fits(table, id) }
  }
    and every name: Text {
      if @tables.row(name) is some(table) {
        table.columns.size <= schema.max_columns and every column in table.columns {
          if column.references is some(target) {
            @tables.row(target) is some(other) and other.key().kind == column.kind
          }
        }
      }
    }
}

// No chain of references leads from this row to one that has opted out.
pub spec fn Records.is_clear(self, id: RowId) -> Bool {
  any around: Set<RowId> { around.has(id) and is_closed(self, around, Set()) }
}

// A row that led to an opt-out `before` has all the links that it had, or has opted out itself. So
// it still leads to one.
pub spec fn Records.frees_no_row(self, before: Records) -> Bool {
  every id: RowId {
    before.is_clear(id)
      or @opted_out_at(id) is not none
      or every link in links_of(before, id) { links_of(self, id).has(link) }
  }
}

// The row was loaded and clear `before`, and is now kept out by an opt-out or a new link of its
// own. Any other row that has stopped being clear leads to such a one.
pub spec fn Records.bars(self, before: Records, id: RowId) -> Bool {
  before.loaded(id) is not none
    and before.is_clear(id)
    and not @is_clear(id)
    and (@opted_out_at(id) is not none
      or any link in links_of(self, id) { not links_of(before, id).has(link) })
}

pub spec fn Records.declares(self, declared: Schema) -> Bool {
  every name: Text { declared.get(name) == @tables.row(name) }
}

pub fn Records.schema(self) -> Schema {
  claim @declares(result)

  @tables.all().to_map()
}

pub proof fn new_records_are_valid() { claim Records {}.is_valid() }

pub fn Records.declare(edit self, name: Str, key: Str, columns: [Column]) {
  claim if (old self).is_valid() { @is_valid() }

  @tables.insert(name, schema.new_table(@schema(), name, key, columns))
}

pub fn Records.add_column(edit self, name: Str, column: Column) {
  claim if (old self).is_valid() { @is_valid() }

  @replace_table(name, schema.with_column(@schema(), name, column))
}

pub fn Records.mark(edit self, name: Str, new_marks: Map<Text, Mark>) {
  claim if (old self).is_valid() { @is_valid() }
  claim if succeeds {
    (old @tables).row(name) is some(before)
      and @tables.row(name) is some(after)
      and after.is_marked_as(before, new_marks)
  }

  var table = error.found(@tables.get(name))
  spec earlier = table
  for column, mark in new_marks {
    invariant table.extends(earlier) and table.columns.size == earlier.columns.size
    invariant every at in 0..table.columns.size {
      table.columns[at].mark == earlier.columns[at].mark
        or new_marks.get(table.columns[at].name) == table.columns[at].mark
    }

    invariant every done, its_mark in new_marks {
      _rest.has(done) or table.has_mark(done, its_mark)
    }

    table.mark(column, mark)
  }

  @replace_table(name, table)
}

fn Records.replace_table(edit self, name: Str, table: Table) {
  proved require @tables.row(name) is some(earlier) and table.extends(earlier)
  claim if (old self).is_valid() and schema.is_well_formed((old self).schema(), name, table) {
    @is_valid()
  }

  @tables.put(name, table)
}

pub fn Records.has(self, id: RowId) -> Bool { @rows.has(id.stored()) }

// Returns none unless a row with this key is loaded.
pub fn Records.find(self, table: Str, key: Value) -> RowId? {
  id = try row_id(table, key)
  if @has(id) { id } else { none }
}

pub fn Records.row(self, id: RowId) -> Row {
  @rows.get(id.stored()) else panic("a row is never removed")
}

pub fn Records.cell(self, id: RowId, position: Size) -> Value {
  claim @loaded(id) is some(row) and result == row.holds(position)

  @rows.read(id.stored(), row => row.cell(position)) else panic("a row is never removed")
}

pub fn Records.has_opted_out(self, id: RowId) -> Bool { @opted_out.has(id.stored()) }

// A row that has already opted out keeps the time at which it did.
pub fn Records.opt_out(edit self, id: RowId, now: Moment) {
  if not @has_opted_out(id) { @opted_out.insert(id.stored(), now) }
}

// The rows that refer to `target` from this column.
pub fn Records.referrers(self, target: RowId, column: ColumnId) -> List<RowId> {
  link = (target.table, target.key, column.table, Int(column.position))
  @rows.all_with_key(it => it.links, link).keys().map(id => from_stored(id))
}

// `targets`, and the rows that lead to one of them by a chain of references. There may be millions,
// so one that nothing refers to is only kept if it `is_wanted`.
pub fn Records.rows_leading_to(self, targets: [RowId], is_wanted: fn(RowId) -> Bool) -> Set<RowId> {
  claim every id in targets { result.has(id) }

  var found = Set.of(targets), pending = copy targets
  while pending.pop() is some(id) {
    for entry in @rows.all_by(it => it.links).under(id.stored()) {
      row = from_stored(entry.key())
      if (is_wanted(row) or @is_referred_to(row)) and found.add(row) { pending.push(row) }
    }
  }

  found
}

fn Records.is_referred_to(self, id: RowId) -> Bool {
  @rows.all_by(it => it.links).under(id.stored()).count() > 0
}

// Returns none if the value can't be a key.
pub fn row_id(table: Str, key: Value) -> RowId? {
  match key {
    :integer(number) => RowId { table, key: "{number}" }
    :text(text) if text.size <= max_key_bytes => RowId { table, key: text }
    else => none
  }
}

// Adds these rows, each in place of any that has its key. They may refer to one another in any
// order. If this fails, the caller has to discard its edits, as a change to the store does.
//
// Returns those that were already loaded and free of any opt-out, and now lead to one.
pub fn Records.load(edit self, name: Str, sent: [json.RawJson], now: Moment) -> List<RowId> {
  claim if (old self).is_valid() { @is_valid() }
  claim if succeeds { @frees_no_row(old self) }
  claim every id: RowId {
    if (old self).is_clear(id) { @opted_out_at(id) is none }
  }

  claim if succeeds {
    every id: RowId {
      if @bars(old self, id) { result.has(id) }
    }
  }

  claim if succeeds {
    every id in result {
      (old self).loaded(id) is not none and (old self).is_clear(id) and not @is_clear(id)
    }
  }

  table = error.found(@tables.get(name))
  batch = read_batch(name, table, sent)
  before = copy self
  @opt_out_unlinked(batch, now)
  @put_rows(batch)

  for index, id in batch.keys() {
    if batch[id].links.first_where(link => not @has(link.to)) is some(broken) {
      column = table.columns[broken.position].name
      fail invalid("rows[{index}].{column}", "refers to a row that isn't loaded")
    }
  }

  @newly_kept_out(before, batch.keys().filter(id => before.has(id)))
}

// Those of the `reloaded` rows that were clear `before`, and aren't now.
fn Records.newly_kept_out(self, before: Records, reloaded: [RowId]) -> List<RowId> {
  claim every id in result {
    reloaded.has(id) and before.is_clear(id) and not @is_clear(id)
  }

  claim every id in reloaded {
    if @bars(before, id) and @opted_out_at(id) is none { result.has(id) }
  }

  // Most reloads add no link, and then nothing has to be searched.
  if not reloaded.any(id => @has_new_link(before, id)) { return [] }

  clear = @clear_rows_from(reloaded)
  kept_out = reloaded.filter(id => not clear.has(id))
  were_clear = before.clear_rows_from(kept_out)
  kept_out.filter(id => were_clear.has(id))
}

fn Records.has_new_link(self, before: Records, id: RowId) -> Bool {
  earlier = before.links(id)
  @links(id).any(link => not earlier.has(link))
}

fn Records.put_rows(edit self, batch: Map<RowId, Row>) {
  claim every id: RowId {
    @loaded(id) == if batch.has(id) { batch.get(id) } else { (old self).loaded(id) }
  }

  for id, row in batch { @rows.put(id.stored(), row) }
}

// A row is kept out of slices by its links to a client who has opted out. If the batch is about to
// take any of its links away, the row is opted out itself.
fn Records.opt_out_unlinked(edit self, batch: Map<RowId, Row>, now: Moment) {
  claim every id, row in batch {
    (old self).is_clear(id)
      or @opted_out_at(id) is not none
      or every link in links_of(old self, id) { row.links.has(link) }
  }

  claim every id: RowId {
    if (old self).is_clear(id) { @opted_out_at(id) is none }
  }

  unlinked = batch.keys().filter(id => not @links(id).all(link => batch[id].links.has(link)))
  clear = @clear_rows_from(unlinked)

  for done, id in unlinked {
    invariant every at in 0..done {
      clear.has(unlinked[at]) or @opted_out_at(unlinked[at]) is not none
    }

    if not clear.has(id) { @opt_out(id, now) }
  }
}

// A row that isn't loaded has none.
fn Records.links(self, id: RowId) -> List<Link> {
  claim result == links_of(self, id)

  @rows.read(id.stored(), row => row.links) else []
}

// These rows and all that they lead to, less those that lead to an opt-out.
fn Records.clear_rows_from(self, starts: [RowId]) -> Set<RowId> {
  claim is_closed(self, result, Set())
  claim every id in starts { result.has(id) == @is_clear(id) }

  var clear = Set<RowId>(), opted_out = Set<RowId>(), referrers = Map<RowId, List<RowId>>()
  var pending = copy starts
  while pending.pop() is some(id) {
    invariant every start in starts {
      clear.has(start) or opted_out.has(start) or pending.has(start)
    }

    invariant every done in opted_out { @opted_out_at(done) is not none }
    invariant @lists_only_referrers(referrers)
    invariant every done in clear {
      @opted_out_at(done) is none and every link in links_of(self, done) {
        referrers.get(link.to) is some(found)
          and found.has(done)
          and (clear.has(link.to) or opted_out.has(link.to) or pending.has(link.to))
      }
    }

    if @has_opted_out(id) {
      _ = opted_out.add(id)
    } else if clear.add(id) {
      targets = @links(id).map(link => link.to)
      add_referrer(edit referrers, id, targets)
      pending.append(targets)
    }
  }

  var barred = opted_out.keys()
  while barred.pop() is some(id) {
    invariant every next in barred { not @is_clear(next) }
    invariant every start in starts { clear.has(start) or not @is_clear(start) }
    invariant every done in clear {
      @opted_out_at(done) is none and every link in links_of(self, done) {
        referrers.get(link.to) is some(found)
          and found.has(done)
          and (clear.has(link.to) or barred.has(link.to))
      }
    }

    leading_here = referrers.get(id) else continue
    for at, referrer in leading_here {
      invariant every next in barred { not @is_clear(next) }
      invariant every start in starts { clear.has(start) or not @is_clear(start) }
      invariant every earlier in 0..at { not clear.has(leading_here[earlier]) }
      invariant every done in clear {
        @opted_out_at(done) is none and every link in links_of(self, done) {
          referrers.get(link.to) is some(found)
            and found.has(done)
            and (clear.has(link.to) or barred.has(link.to) or link.to == id)
        }
      }

      if clear.swap_remove(referrer) { barred.push(referrer) }
    }
  }

  clear
}

spec fn Records.lists_only_referrers(self, referrers: Map<RowId, List<RowId>>) -> Bool {
  every to, found in referrers {
    every from in found {
      any link in links_of(self, from) { link.to == to }
    }
  }
}

fn add_referrer(edit referrers: Map<RowId, List<RowId>>, from: RowId, targets: [RowId]) {
  claim every to in targets { referrers.get(to) is some(found) and found.has(from) }
  claim every to, earlier in old referrers {
    every id in earlier { referrers.get(to) is some(found) and found.has(id) }
  }

  claim every to, found in referrers {
    every id in found {
      (id == from and targets.has(to))
        or ((old referrers).get(to) is some(earlier) and earlier.has(id))
    }
  }

  for to in targets { referrers.get_or_insert(to, []).push(from) }
}

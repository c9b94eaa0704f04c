// Runs random loads, marks, opt-outs, grants, fetches, look-ups and endings beside a plain model,
// and reads each slice as a volunteer would. The model calls none of the code's helpers.
import error
import json
import random
import time
import ./grants { Built, Grant, Grants }
import ./loading
import ./look_up
import ./marks { Mark }
import ./recalls { Exposure, Recall, after_loading, after_marking, opt_out }
import ./records { Records }
import ./sample
import ./schema { Column }
import ./task

// Every table has the same columns. `parent` refers to the table above and `peer` to its own, and
// `tag` is always kept, so that the test can tell which real row a masked one is.
table Sheet | above: Str {
  clients   | "clients"
  cases     | "clients"
  notes     | "cases"
}

type Field = id | parent | peer | name | day
type Small = Int where 0 <= it <= 2

data Place { sheet: Sheet, key: Small }
data Cells { parent: Small?, peer: Small?, name: Small, day: u8 }

// A grant's starting rows have to have `name`, and the tag of the row `key`, if those are given.
type RowCount = Int where 1 <= it <= 9

data Ask {
  sheet: Sheet,
  starting_rows: RowCount,
  max_rows: RowCount,
  including: List<Sheet>,
  name: Small?,
  key: Small?,
}

// A condition on the `field` of the row that the references in `via` lead to. A day is tested as
// its distance from the first.
type Hop = parent | peer
type Check = among(Small?, List<Small?>) | not_among(Small?) | from(Small) | between(Small, Small)
data Filter { via: [Hop?; 4], field: Field, check: Check }

// What a grant may ask for besides.
data Choice { named: List<Small> = [], filter: Filter? = none, without: List<(Sheet, Field)> = [] }

// A number picks one of the grants so far. `rebuild` is a preview, or the job that follows a
// recall.
type Step =
  | load(Sheet, Map<Small, Cells>)
  | mark(Sheet, Field, Mark)
  | opt_out(Place)
  | grant(Ask)
  | grant_by(Ask, Choice)
  | fetch(u8)
  | rebuild(u8)
  | look_up(u8, Sheet)
  | end(u8)
  | wait_an_hour

data Build {
  json: Text,
  version: Int,
  about: List<Place>,  // every row that a row in it led to at the time
  fields: Set<(Sheet, Field, Mark)>,
  fetched_at: Moment?,
}

data ModelGrant {
  id: Text,
  ask: Ask,
  choice: Choice,
  starts: List<Place>,
  ends_at: Moment,
  builds: List<Build> = [],
  stand_ins: Map<Text, Text> = Map(),
  shifts: Set<Int> = Set(),
  replaced_by: Set<Int> = Set(),  // how many days each replaced date has moved
}

data Model {
  rows: Map<Place, Cells> = Map(),
  marks: Map<(Sheet, Field), Mark> = Map(),
  barred: List<Place> = [],  // every row that has ever opted out, or led to one that had
}

fn Place.tag(self) -> Text { "{@sheet}/{@key}" }
fn first_day() -> time.Date { time.Date.of(2024, 1, 1) else panic("it's a date") }

fn target_sheet(sheet: Sheet, field: Field) -> Sheet? {
  if field is :parent {
    Sheet.from_name(sheet.above)
  } else if field is :peer {
    sheet
  } else {
    none
  }
}

fn Model.target(self, place: Place, field: Field) -> Place? {
  key = try if field is :parent { @rows[place].parent } else { @rows[place].peer }
  Place { sheet: try target_sheet(place.sheet, field), key }
}

// How the column has to be shown, or :drop.
fn Model.shown_as(self, sheet: Sheet, field: Field) -> Mark {
  own = @marks[(sheet, field)]
  if own is :unclassified | :drop { return :drop }
  key = @shown_as(target_sheet(sheet, field) else return own, :id)
  if own is :replace and key is :keep { :drop } else { key }
}

fn Model.reach(self, from: [Place], only_shown: Bool) -> List<Place> {
  var found = copy from
  for _ in 0..9 {
    for place in copy found {
      for field in [Field.parent, Field.peer] {
        if only_shown and @shown_as(place.sheet, field) is :drop { continue }
        if @target(place, field) is some(next) { _ = found.push_unique(next) }
      }
    }
  }

  found
}

fn Model.is_barred(self, place: Place) -> Bool {
  @reach([place], false).any(other => @barred.has(other))
}

// A starting row, and the included rows that come along with it.
fn Model.family(self, ask: Ask, start: Place) -> List<Place> {
  included = @rows.keys().filter(place => ask.including.has(place.sheet) and not @is_barred(place))
  var members: List<Place> = [start]
  for _ in included {
    for place in included {
      for field in [Field.parent, Field.peer] {
        if @shown_as(place.sheet, field) is :drop { continue }
        if @target(place, field) is some(to) and members.has(to) { _ = members.push_unique(place) }
      }
    }
  }

  members
}

// Those of `starts` that may be shown, and fit beside the ones before them.
fn Model.fitting(self, ask: Ask, starts: [Place]) -> List<Place> {
  var taken = List<Place>()
  for start in starts.filter(place => not @is_barred(place)) {
    if @rows_from(ask, taken + [start], false).size <= ask.max_rows { taken.push(start) }
  }

  taken
}

fn Model.rows_from(self, ask: Ask, starts: [Place], only_shown: Bool) -> List<Place> {
  @reach(Set.of(starts.flat_map(start => @family(ask, start))).keys(), only_shown)
}

fn Filter.hops(self) -> List<Field> { @via.filter_map(hop => Field.from_name((try hop).name)) }

// The columns whose use in this condition the marks refuse, or that it's malformed for.
fn Model.refused_in(self, start: Sheet, filter: Filter) -> List<(Sheet, Field)> {
  var sheet = start, refused = List<(Sheet, Field)>()
  for hop in filter.hops() {
    if @shown_as(sheet, hop) is :drop { refused.push((sheet, hop)) }
    sheet = target_sheet(sheet, hop) else panic("it's a reference")
  }

  shown = @shown_as(sheet, filter.field)
  may_range = if filter.field is :day {
    shown is :shift
  } else {
    filter.field is not :name and shown is :keep
  }

  is_allowed = filter.hops().size <= 3 and shown is not :drop and match filter.check {
    :among(first, more) =>
      more.size < 100 and (shown is :keep or (first is none and more.all(it => it is none)))
    :not_among(only) => shown is :keep or only is none
    :from(_) => may_range
    :between(low, high) => may_range and low <= high
  }

  if not is_allowed { refused.push((sheet, filter.field)) }
  refused
}

fn Model.passes(self, start: Place, filter: Filter) -> Bool {
  var place = start
  for hop in filter.hops() { place = @target(place, hop) else return false }

  cells = @rows[place]
  cell: Int? = match filter.field {
    :id => place.key
    :parent => cells.parent
    :peer => cells.peer
    :name => cells.name
    :day => cells.day
  }

  match filter.check {
    :among(first, more) => cell == first or more.any(it => cell == it)
    :not_among(only) => cell != only
    :from(low) => cell is some(number) and low <= number
    :between(low, high) => cell is some(number) and low <= number <= high
  }
}

fn Model.refused(self, ask: Ask, choice: Choice) -> List<(Sheet, Field)> {
  var refused = List<(Sheet, Field)>()
  if ask.name is not none and @shown_as(ask.sheet, :name) is not :keep {
    refused.push((ask.sheet, :name))
  }

  if not choice.named.is_empty() and @shown_as(ask.sheet, :id) is :drop {
    refused.push((ask.sheet, :id))
  }

  if choice.filter is some(filter) { refused.append(@refused_in(ask.sheet, filter)) }
  refused
}

fn Model.may_match(self, ask: Ask, choice: Choice) -> Bool { @refused(ask, choice).is_empty() }

fn Choice.places(self, ask: Ask) -> List<Place> {
  Set.of(@named).keys().map(key => Place { sheet: ask.sheet, key })
}

// A reference would show the key that it points to.
fn Choice.leaves_out(self, sheet: Sheet, field: Field) -> Bool {
  @without.has((sheet, field))
    or (target_sheet(sheet, field) is some(target) and @without.has((target, :id)))
}

// How this grant has to show the column, or :drop.
fn ModelGrant.shown_as(self, model: Model, sheet: Sheet, field: Field) -> Mark {
  if @choice.leaves_out(sheet, field) { :drop } else { model.shown_as(sheet, field) }
}

// Whether the build gave away more of this column than the marks now allow.
fn ModelGrant.gave_away(self, model: Model, build: Build, sheet: Sheet, field: Field) -> Bool {
  shown = model.shown_as(sheet, field)
  was_seen = Mark.all.any(seen => {
    openness(shown) < openness(seen) and build.fields.has((sheet, field, seen))
  })

  chose_rows = not build.fields.is_empty() and model.refused(@ask, @choice).has((sheet, field))
  linked_rows = field is :parent | :peer
    and shown is :drop
    and @choice.leaves_out(sheet, field)
    and build.about.any(place => place.sheet == sheet)
  was_seen or chose_rows or linked_rows
}

// The code and the field with which the first named row that can't come is refused.
fn Model.named_refusal(self, ask: Ask, choice: Choice) -> Text? {
  named = choice.places(ask)
  for at, place in named {
    field = "slice.keys[{choice.named.find(place.key) else panic("it's named")}]"
    if @is_barred(place) { return "opted_out {field}" }
    if @rows_from(ask, named[..at + 1], false).size > ask.max_rows { return "too_large {field}" }
  }

  none
}

// The rows are picked at random, so this checks that they're a choice that could be made.
fn Model.check_pick(self, ask: Ask, choice: Choice, starts: [Place]) {
  candidates = @rows.keys().filter(place => {
    place.sheet == ask.sheet
      and (ask.name is none or ask.name == @rows[place].name)
      and (ask.key is none or ask.key == place.key)
      and (choice.filter is not some(filter) or @passes(place, filter))
  })

  named = choice.places(ask)
  expect starts.first_items(named.size) == named
  expect starts[named.size..].all(start => candidates.has(start))
  expect Set.of(starts).size == starts.size
  expect starts.size <= ask.starting_rows and @fitting(ask, starts) == starts
  if starts.size < ask.starting_rows {
    expect @fitting(ask, starts + candidates.filter(place => not starts.has(place))) == starts
  }
}

fn ModelGrant.check_slice(edit self, model: Model, built: Built, fetched_at: Moment?) {
  slice = json.parse(built.json)
  var by_tag = Map<Text, json.Tree>()
  for table in slice.root().entries() {
    for row in table.value.at("rows").items() {
      expect not by_tag.has(row.at("tag").text())
      by_tag[row.at("tag").text()] = row.tree()
    }
  }

  starts = if model.may_match(@ask, @choice) { model.fitting(@ask, @starts) } else { List<Place>() }
  expected = model.rows_from(@ask, starts, true)
  expect by_tag.keys().sorted() == expected.map(place => place.tag()).sorted()

  var fields = Set<(Sheet, Field, Mark)>()
  for place in expected {
    for field in Field.all {
      @check_cell(model, place, field, by_tag)
      _ = fields.add((place.sheet, field, @shown_as(model, place.sheet, field)))
    }
  }

  expect @shifts.size <= 1 and not @shifts.has(0) and not @replaced_by.has(0)
  expect @shifts.all(shift => @replaced_by.all(moved => (moved - shift).abs() <= 365))
  expect Set.of(@stand_ins.values()).size == @stand_ins.size

  version = (@builds.last()?.version else 0)
    + if @builds.last()?.json == built.json { 0 } else { 1 }
  expect built.version == version
  about = model.reach(expected, false)
  @builds.push(Build { json: built.json, version, about, fields, fetched_at })
}

fn ModelGrant.check_cell(
  edit self,
  model: Model,
  place: Place,
  field: Field,
  by_tag: Map<Text, json.Tree>,
) {
  shown = @shown_as(model, place.sheet, field)
  found = by_tag[place.tag()].get(field.name)?.json()
  expect (found is none) == (shown is :drop)
  cell = found else return

  cells = model.rows[place]
  match field {
    :parent | :peer => match model.target(place, field) {
      none => expect cell == "null"
      some(to) => expect cell == by_tag[to.tag()].at("id").json()
    }
    :day => {
      day = time.Date.parse(cell.trim_chars("\"")) else panic("it isn't a date")
      moved = time.days_between(first_day(), day) - cells.day
      if shown is :shift {
        _ = @shifts.add(moved)
      } else {
        _ = @replaced_by.add(moved)
        expect cell == @stand_ins.get_or_insert("day {cells.day}", cell)
      }
    }
    :id | :name => {
      real = if field is :id { "{place.key}" } else { "\"{cells.name}\"" }
      expect (cell == real) == (shown is :keep)
      if shown is :replace { expect cell == @stand_ins.get_or_insert(real, cell) }
    }
  }
}

// The real records and grants, each beside its model.
data World {
  loaded: Records = Records {},
  model: Model = Model {},
  all: Grants = Grants {},
  granted: List<ModelGrant> = [],
  recalled: List<Exposure> = [],  // from every recall for an opt-out
  now: Moment = Moment.epoch(),
}

fn Place.row(self, cells: Cells) -> json.RawJson {
  json.object()
    .put("id", @key)
    .put("tag", @tag())
    .put("name", "{cells.name}")
    .put("parent", cells.parent)
    .put("peer", cells.peer)
    .put("day", first_day().plus_days(cells.day))
    .finish_raw()
}

fn World.load(edit self, sheet: Sheet, batch: Map<Small, Cells>) {
  places = batch.keys().map(key => Place { sheet, key })
  rows = places.map(place => place.row(batch[place.key]))
  to_recall = loading.load(edit @loaded, sheet.name, rows, @now)
  made = after_loading(edit @all, @loaded, to_recall, "sam", @now)

  were_free = places.filter(place => @model.rows.has(place) and not @model.is_barred(place))
  for place in places { @model.rows[place] = batch[place.key] }
  linked = were_free.filter(place => @model.is_barred(place))
  expect (made is none) == linked.is_empty()

  recall = made else return
  expect recall.cause == :linked_to_opt_out(linked.map(place => sample.row(sheet.name, place.key)))
  @recalled.extend(recall.fetched_by)
  @check_recall(recall, (_, build) => @model.reach(build.about, false).any(it => linked.has(it)))
}

// A case's name starts out kept, so that a grant can match on it. Only its day starts out shifted.
fn World.declare(edit self, sheet: Sheet) {
  columns = [
    Column { name: "id", kind: :integer, mark: :replace },
    Column { name: "parent", kind: :integer, references: sheet.above, mark: :replace },
    Column { name: "peer", kind: :integer, references: sheet.name, mark: :replace },
    Column { name: "name", kind: :text, mark: if sheet is :cases { :keep } else { :replace } },
    Column { name: "day", kind: :date, mark: if sheet is :cases { :shift } else { :replace } },
    Column { name: "tag", kind: :text, mark: :keep },
  ]

  @loaded.declare(sheet.name, "id", columns)
  for at, field in Field.all { @model.marks[(sheet, field)] = columns[at].mark }
  keys: List<Small> = [0, 1, 2]
  @load(sheet, Map.of(keys, key => (key, Cells { parent: key, peer: none, name: key % 2, day: 0 })))
}

fn Field.json(self, number: Small?) -> Text {
  given = number else return "null"
  match self {
    :id | :parent | :peer => "{given}"
    :name => "\"{given}\""
    :day => "\"{first_day().plus_days(given) else panic("it's a date")}\""
  }
}

fn Filter.name(self) -> Text {
  (@hops() + [@field]).map(field => Text(field.name)).join(".")
}

fn Filter.tests(self) -> json.RawJson {
  members = match @check {
    :among(first, more) => "\"in\":[{([first] + more).map(it => @field.json(it)).join(",")}]"
    :not_among(only) => "\"not_in\":[{@field.json(only)}]"
    :from(low) => "\"from\":{@field.json(low)}"
    :between(low, high) => "\"to\":{@field.json(high)},\"from\":{@field.json(low)}"
  }

  json.RawJson.read_json("\{{members}}") else panic("it's JSON")
}

fn Ask.wanted(self, choice: Choice) -> task.Wanted {
  var matching = json.object()
  if choice.filter is some(filter) { matching = matching.put(filter.name(), filter.tests()) }
  if @name is some(name) { matching = matching.put("name", "{name}") }
  if @key is some(key) {
    matching = matching.put("tag", Place { sheet: @sheet, key }.tag())
  }

  var request = json.object()
    .put("table", @sheet.name)
    .put("starting_rows", @starting_rows)
    .put("max_rows", @max_rows)
    .put("including", @including.map(sheet => Text(sheet.name)))
    .put("without", choice.without.map(((sheet, field)) => "{sheet}.{field}"))
    .object("matching", matching)
  if not choice.named.is_empty() { request = request.put("keys", choice.named) }
  json.decode<task.Wanted>(request.finish())
}

fn World.grant(edit self, ask: Ask, choice: Choice = Choice {}) {
  var rng = random.new(@now.seconds())
  wanted = ask.wanted(choice)
  if not @model.may_match(ask, choice) or ask.starting_rows < choice.places(ask).size {
    expect task.pick(@loaded, wanted, edit rng) fails error.Error { status: 400, .. }
    return
  }

  refusal = @model.named_refusal(ask, choice)
  picked = task.Task(@loaded, wanted, task.pick(@loaded, wanted, edit rng)) catch e {
    expect e.status == 409 and refusal == "{e.code} {error.field_of(e)}"
    return
  }

  expect refusal is none
  starts =
    picked.start_keys.map(key => Place { sheet: ask.sheet, key: key.to_int() else panic("a key") })
  @model.check_pick(ask, choice, starts)

  (id, ends_at) = (@granted.size.zero_pad(4), @now + 2h)
  grant = Grant {
    volunteer: "volunteer {id}",
    purpose: "",
    granted_by: "sam",
    granted_at: @now,
    expires_at: ends_at,
    token_hash: id,
    task: picked,
  }

  if starts.is_empty() {
    var discarded = copy @all
    expect discarded.add(@loaded, id, grant) fails error.Error { status: 409, .. }
    return
  }

  @all.add(@loaded, id, grant)
  @granted.push(ModelGrant { id, ask, choice, starts, ends_at })
  @rebuild(@granted.size - 1)
}

fn World.rebuild(edit self, at: Int) {
  edit grant = @granted[at]
  if @now < grant.ends_at {
    grant.check_slice(@model, @all.preview(@loaded, grant.id, @now), none)
  } else {
    expect @all.preview(@loaded, grant.id, @now) fails error.Error { status: 409, .. }
  }
}

// The keys have to be just those of the next build's rows, each beside its real one.
fn World.look_up(edit self, at: Int, sheet: Sheet) {
  grant = copy @granted[at]
  var changed = copy @all
  pairs = look_up.key_pairs(edit changed, @loaded, grant.id, sheet.name, @now) catch e {
    expect e.status == if @now < grant.ends_at { 400 } else { 409 }
    expect @now >= grant.ends_at or grant.shown_as(@model, sheet, :id) is :drop
    return
  }

  expect @now < grant.ends_at and grant.shown_as(@model, sheet, :id) is not :drop
  @all = changed
  @rebuild(at)
  slice = json.parse(@granted[at].builds.last()?.json else panic("it's been built"))
  var served = List<Text>()
  for table in slice.root().entries() {
    if table.name != sheet.name { continue }
    for row in table.value.at("rows").items() {
      served.push("{row.at("tag").text()} {row.at("id").json()}")
    }
  }

  expect pairs.map(pair => "{sheet}/{pair.real.json()} {pair.shown.json()}").sorted()
    == served.sorted()
}

fn World.fetch(edit self, at: Int) {
  edit grant = @granted[at]
  if @now < grant.ends_at {
    grant.check_slice(@model, @all.fetch(@loaded, grant.id, @now), @now)
  } else {
    expect @all.fetch(@loaded, grant.id, @now) fails error.Error { status: 401, .. }
  }
}

fn World.end(edit self, at: Int) {
  edit grant = @granted[at]
  @all.end(grant.id, @now)
  grant.ends_at = min(grant.ends_at, @now)
}

// The recall has to name just the grants with a build that `is_affected`, and every fetch of one.
fn World.check_recall(self, recall: Recall?, is_affected: fn(ModelGrant, Build) -> Bool) {
  var rebuilt = List<Text>(), fetched_by = List<Exposure>()
  for grant in @granted {
    affected = grant.builds.filter(build => is_affected(grant, build))
    if @now < grant.ends_at and not affected.is_empty() { rebuilt.push(grant.id) }

    fetched = affected.filter(build => build.fetched_at is not none)
    fetched_by.push(Exposure {
      grant_id: grant.id,
      volunteer: "volunteer {grant.id}",
      versions: Set.of(fetched.map(build => build.version)).keys(),
      fetches: fetched.size,
      last_fetched_at: fetched.last()?.fetched_at else continue,
    })
  }

  expect (recall?.rebuilt else []) == rebuilt
  expect (recall?.fetched_by else []) == fetched_by
  expect rebuilt.all(id => @all.stale.get(id) == @now)
}

fn World.opt_out(edit self, place: Place) {
  recall = opt_out(edit @loaded, edit @all, sample.row(place.sheet.name, place.key), "sam", @now)
  @model.barred.push(place)
  @recalled.extend(recall.fetched_by)
  @check_recall(recall, (_, build) => @model.reach(build.about, false).has(place))
}

table openness(mark: Mark) -> Int {
  :keep                  => 3
  :shift                 => 2
  :replace               => 1
  :drop or :unclassified => 0
}

fn World.mark(edit self, sheet: Sheet, field: Field, wanted: Mark) {
  // A date can't be kept, and nothing else can be shifted.
  is_misplaced = if field is :day { wanted is :keep } else { wanted is :shift }
  new: Mark = if not is_misplaced { wanted } else if field is :day { :shift } else { :keep }
  (before, earlier) = (@loaded.schema(), copy @model)
  sample.mark(edit @loaded, sheet.name, field.name, new)
  @model.marks[(sheet, field)] = new

  recall = after_marking(edit @all, before, @loaded.schema(), "sam", @now)
  sensitive = @model.marks.keys().filter(((table, column)) => {
    openness(@model.shown_as(table, column)) < openness(earlier.shown_as(table, column))
  })

  @check_recall(recall, (grant, build) => {
    sensitive.any(((table, column)) => grant.gave_away(@model, build, table, column))
  })

  // However it came about, a slice that these marks empty is rebuilt.
  for grant in @granted {
    if earlier.may_match(grant.ask, grant.choice)
        and not @model.may_match(grant.ask, grant.choice) {
      expect (recall?.rebuilt else []).has(grant.id) == (@now < grant.ends_at)
    }
  }
}

fn World.take_step(edit self, step: Step) {
  @now += 1m
  match step {
    :load(sheet, batch) => @load(sheet, batch)
    :mark(sheet, field, wanted) => @mark(sheet, field, wanted)
    :opt_out(place) => @opt_out(place)
    :grant(ask) => @grant(ask)
    :grant_by(ask, choice) => @grant(Ask { ..ask, name: none }, choice)
    :fetch(number) => @fetch(Int(number) % @granted.size)
    :rebuild(number) => @rebuild(Int(number) % @granted.size)
    :look_up(number, sheet) => @look_up(Int(number) % @granted.size, sheet)
    :end(number) => @end(Int(number) % @granted.size)
    :wait_an_hour => @now += 1h
  }

  @model.barred = @model.rows.keys().filter(place => @model.is_barred(place))
  @check_nobody_is_missed()
}

// Whoever has fetched a row that's now barred has been listed, with the version that had it.
fn World.check_nobody_is_missed(self) {
  for grant in @granted {
    for build in grant.builds {
      if build.fetched_at is not none and build.about.any(place => @model.barred.has(place)) {
        expect @recalled.any(it => it.grant_id == grant.id and it.versions.has(build.version))
      }
    }
  }
}

// There's a grant of case 0 with its notes, and one that has room for just two of the three cases.
fn new_world() -> World {
  var world = World {}
  for sheet in Sheet.all { world.declare(sheet) }

  one_case = Ask {
    sheet: :cases,
    starting_rows: 1,
    max_rows: 9,
    including: [:notes],
    name: none,
    key: 0,
  }

  world.grant(one_case)
  world.grant(Ask { ..one_case, starting_rows: 3, max_rows: 6, key: none })
  world
}

test "slices and recalls agree with a plain model" (steps: List<Step>) {
  set_time_limit(120s)
  var world = new_world()
  for step in steps { world.take_step(step) }
  for at in 0..world.granted.size { world.fetch(at) }

  // These recall the whole history, however the steps have left it.
  for place in world.model.rows.keys() { world.opt_out(place) }
  for sheet in reverse Sheet.all {
    for field in reverse Field.all { world.mark(sheet, field, :drop) }
  }
}

// Generated steps are seldom fetches, so this has everyone fetch between any two of them.
test "they agree when every version is fetched" (asks: [Ask; 2], steps: List<Step>) {
  set_time_limit(120s)
  var world = new_world()
  for step in asks.map(ask => Step.grant(ask)) + steps {
    world.take_step(step)
    for at in 0..world.granted.size { world.fetch(at) }
  }
}

// Here every step is a batch that may link a fetched row to the opt-out.
test "they agree when rows are linked after an opt-out" (
  leaving: Place,
  batches: List<(Sheet, Map<Small, Cells>)>,
) {
  set_time_limit(120s)
  var world = new_world()
  world.take_step(:opt_out(leaving))
  for (sheet, batch) in batches {
    for at in 0..world.granted.size { world.fetch(at) }
    world.take_step(:load(sheet, batch))
  }
}

// Most conditions need a kept column, so this keeps more of them, and asks again after each step.
test "they agree on named rows and conditions" (
  asks: [(Ask, Choice); 3],
  kept: Set<Sheet>,
  steps: [Step; 4],
) {
  set_time_limit(120s)
  var world = new_world()
  for sheet in kept {
    for field in [Field.id, Field.parent, Field.peer, Field.name] {
      world.take_step(:mark(sheet, field, :keep))
    }
  }

  for step in steps {
    for (ask, choice) in asks { world.take_step(:grant_by(Ask { ..ask, key: none }, choice)) }
    world.take_step(step)
  }

  for at in 0..world.granted.size {
    world.look_up(at, world.granted[at].ask.sheet)
    world.fetch(at)
  }

  for sheet in Sheet.all {
    for field in reverse Field.all { world.mark(sheet, field, :drop) }
  }
}

// Generated conditions seldom meet a bound, or the one mark that refuses them, so this tries each.
test "they agree on each test of each column, and on the marks that empty its slice" {
  set_time_limit(120s)
  var world = new_world()
  keys: List<Small> = [0, 1, 2]
  for sheet in Sheet.all {
    world.load(sheet, Map.of(keys, key => {
      (key, Cells { parent: key, peer: Small.of(key - 1), name: key, day: u8(key) })
    }))
  }

  if each(false, true) {
    for sheet in Sheet.all {
      for field in [Field.id, Field.parent, Field.name] { world.mark(sheet, field, :keep) }
    }
  }

  via: [Hop?; 4] = each(
    [none, none, none, none],
    [:parent, none, none, none],
    [:peer, :parent, :parent, none],
    [:parent, :parent, :parent, :parent],
  )

  checks: List<Check> = [
    :among(none, []),
    :among(1, [none]),
    :not_among(none),
    :not_among(1),
    :from(1),
    :between(1, 1),
  ]
  ask = Ask { sheet: :notes, starting_rows: 3, max_rows: 9, including: [], name: none, key: none }
  for field in Field.all {
    for check in checks {
      world.grant(ask, Choice { filter: Filter { via, field, check } })
    }

    world.grant(
      Ask { ..ask, starting_rows: 1 },
      Choice { named: [0], filter: Filter { via, field, check: :not_among(none) } },
    )
  }

  for sheet in Sheet.all {
    for field in Field.all {
      var marked = copy world
      marked.mark(sheet, field, :drop)
      for at in 0..marked.granted.size { marked.fetch(at) }
    }
  }
}

// Most generated choices are refused for their conditions, so these ask only to leave columns out.
test "they agree when grants leave columns out" (
  asks: [(Ask, List<(Sheet, Field)>); 2],
  steps: [Step; 8],
) {
  set_time_limit(120s)
  var world = new_world()
  for (ask, without) in asks { world.take_step(:grant_by(ask, Choice { without })) }
  for step in steps {
    for at in 0..world.granted.size { world.fetch(at) }
    world.take_step(step)
  }

  for at in 0..world.granted.size {
    for sheet in Sheet.all { world.look_up(at, sheet) }
  }

  for sheet in Sheet.all {
    for field in reverse Field.all { world.mark(sheet, field, :drop) }
  }
}

// Each column is left out of one grant, which names a note and has a condition on its case's day.
test "they agree on each left-out column, as its values and then its mark change" {
  set_time_limit(120s)
  var world = new_world()
  ask = Ask { sheet: :notes, starting_rows: 1, max_rows: 9, including: [], name: none, key: none }
  filter = Filter { via: [:parent, none, none, none], field: :day, check: :from(0) }
  for sheet in Sheet.all {
    for field in Field.all {
      world.grant(ask, Choice { named: [0], filter, without: [(sheet, field)] })
    }
  }

  expect world.granted.size == 17
  (sheet, field) = (each(Sheet.all), each(Field.all))
  var cells = world.model.rows[Place { sheet, key: 0 }]
  match field {
    :id => {}
    :parent => cells.parent = 1
    :peer => cells.peer = 1
    :name => cells.name = 2
    :day => cells.day = 7
  }

  for step in [Step.load(sheet, Map.of_pairs([(Small(0), cells)])), :mark(sheet, field, :drop)] {
    for at in 0..world.granted.size { world.fetch(at) }
    world.take_step(step)
  }

  for at in 0..world.granted.size { world.fetch(at) }
}

fn tags_in(built: Built) -> Set<Text> {
  slice = json.parse(built.json)
  var tags = Set<Text>()
  for table in slice.root().entries() {
    for row in table.value.at("rows").items() { _ = tags.add(row.at("tag").text()) }
  }

  tags
}

// This asks nothing of the model or its rules. A column chose a row if the row goes when it's
// dropped.
test "dropping a column lists whoever fetched a row that it chose" (
  asks: [(Ask, Choice); 3],
  leaves_all_out: Bool,
) {
  set_time_limit(120s)
  var world = new_world()
  columns = world.model.marks.keys()
  for (ask, choice) in asks {
    without = if leaves_all_out { columns } else { choice.without }
    world.grant(ask, Choice { without })
    world.grant(Ask { ..ask, name: none }, Choice { ..choice, without })
  }

  ids = world.granted.map(grant => grant.id)
  fetched = ids.map(id => tags_in(world.all.fetch(world.loaded, id, world.now)))
  for (sheet, field) in columns {
    var loaded = copy world.loaded, all = copy world.all
    sample.mark(edit loaded, sheet.name, field.name, :drop)
    recall = after_marking(edit all, world.loaded.schema(), loaded.schema(), "sam", world.now)
    for at, id in ids {
      if not tags_in(all.preview(loaded, id, world.now)).has_all(fetched[at]) {
        expect (recall?.fetched_by else []).any(found => found.grant_id == id)
      }
    }
  }
}

// Runs random loads, marks, opt-outs and fetches beside a plain model, and reads each fetched slice
// as a volunteer would. The model calls none of the code's helpers.
import json
import random
import time
import ./grants { Grant }
import ./marks { Mark }
import ./sample
import ./schema { Column }
import ./task

// Every table has the same columns. `parent` refers to the table above and `peer` to its own, and
// `tag` is always kept, so that the test can tell which real row a masked one is.
table Sheet | above: Str {
  clients   | "clients"
  cases     | "clients"
  notes     | "cases"
}

type Field = id | parent | peer | name | day
type Small = Int where 0 <= it <= 2

data Place { sheet: Sheet, key: Small }
data Cells { parent: Small?, peer: Small?, name: Small, day: u8 }
type Step = load(Place, Cells) | mark(Sheet, Field, Mark) | opt_out(Place) | fetch

data Model {
  rows: Map<Place, Cells> = Map(),
  marks: Map<(Sheet, Field), Mark> = Map(),
  opted_out: List<Place> = [],
  fetched_about: Set<Place> = Set(),  // every row that a fetched row led to at the time
  fetched_fields: Set<(Sheet, Field, Mark)> = Set(),
  stand_ins: Map<Text, Text> = Map(),
  shifts: Set<Int> = Set(),
}

fn Place.tag(self) -> Text { "{@sheet}/{@key}" }
fn first_day() -> time.Date { time.Date.of(2024, 1, 1) else panic("it's a date") }

fn target_sheet(sheet: Sheet, field: Field) -> Sheet? {
  if field is :parent {
    Sheet.from_name(sheet.above)
  } else if field is :peer {
    sheet
  } else {
    none
  }
}

fn Model.target(self, place: Place, field: Field) -> Place? {
  key = try if field is :parent { @rows[place].parent } else { @rows[place].peer }
  Place { sheet: try target_sheet(place.sheet, field), key }
}

// How the column has to be shown, or :drop.
fn Model.shown_as(self, sheet: Sheet, field: Field) -> Mark {
  own = @marks[(sheet, field)]
  if own is :unclassified | :drop { return :drop }
  key = @shown_as(target_sheet(sheet, field) else return own, :id)
  if own is :replace and key is :keep { :drop } else { key }
}

fn Model.reach(self, from: [Place], only_shown: Bool) -> List<Place> {
  var found = copy from
  for _ in 0..9 {
    for place in copy found {
      for field in [Field.parent, Field.peer] {
        if only_shown and @shown_as(place.sheet, field) is :drop { continue }
        if @target(place, field) is some(next) { _ = found.push_unique(next) }
      }
    }
  }

  found
}

fn Model.is_barred(self, place: Place) -> Bool {
  @reach([place], false).any(other => @opted_out.has(other))
}

// The grant starts from case 0, and includes notes.
fn Model.expected_rows(self) -> List<Place> {
  start = Place { sheet: :cases, key: 0 }
  if @is_barred(start) { return [] }

  var members: List<Place> = [start]
  for _ in 0..3 {
    for note in @rows.keys().filter(place => place.sheet is :notes and not @is_barred(place)) {
      for field in [Field.parent, Field.peer] {
        if @shown_as(:notes, field) is :drop { continue }
        if @target(note, field) is some(to) and members.has(to) { _ = members.push_unique(note) }
      }
    }
  }

  @reach(members, true)
}

fn Model.check_slice(edit self, text: Str) {
  slice = json.parse(text)
  var by_tag = Map<Text, json.Tree>()
  for table in slice.root().entries() {
    for row in table.value.at("rows").items() { by_tag[row.at("tag").text()] = row.tree() }
  }

  expected = @expected_rows()
  expect by_tag.keys().sorted() == expected.map(place => place.tag()).sorted()
  @fetched_about.extend(@reach(expected, false))
  for place in expected {
    for field in Field.all { @check_cell(place, field, by_tag) }
  }

  expect @shifts.size <= 1 and not @shifts.has(0)
  expect Set.of(@stand_ins.values()).size == @stand_ins.size
}

fn Model.check_cell(edit self, place: Place, field: Field, by_tag: Map<Text, json.Tree>) {
  shown = @shown_as(place.sheet, field)
  found = by_tag[place.tag()].get(field.name)?.json()
  expect (found is none) == (shown is :drop)
  cell = found else return
  _ = @fetched_fields.add((place.sheet, field, shown))

  cells = @rows[place]
  match field {
    :parent | :peer => match @target(place, field) {
      none => expect cell == "null"
      some(to) => expect cell == by_tag[to.tag()].at("id").json()
    }
    :day => {
      day = time.Date.parse(cell.trim_chars("\"")) else panic("it isn't a date")
      _ = @shifts.add(time.days_between(first_day(), day) - cells.day)
    }
    :id | :name => {
      real = if field is :id { "{place.key}" } else { "\"{cells.name}\"" }
      expect (cell == real) == (shown is :keep)
      if shown is :replace { expect cell == @stand_ins.get_or_insert(real, cell) }
    }
  }
}

fn load(edit loaded: Records, edit model: Model, place: Place, cells: Cells) {
  row = json.object()
    .put("id", place.key)
    .put("tag", place.tag())
    .put("name", "{cells.name}")
    .put("parent", cells.parent)
    .put("peer", cells.peer)
    .put("day", first_day().plus_days(cells.day))
  sample.load(edit loaded, place.sheet.name, "[{row.finish()}]")
  model.rows[place] = cells
}

fn set_up(edit loaded: Records, edit all: Grants, edit model: Model) {
  for sheet in Sheet.all {
    columns = [
      Column { name: "id", kind: :integer, mark: :replace },
      Column { name: "parent", kind: :integer, references: sheet.above, mark: :replace },
      Column { name: "peer", kind: :integer, references: sheet.name, mark: :replace },
      Column { name: "name", kind: :text, mark: :replace },
      Column { name: "day", kind: :date, mark: :shift },
      Column { name: "tag", kind: :text, mark: :keep },
    ]

    loaded.tables.insert(sheet.name, schema.new_table(loaded.schema(), sheet.name, "id", columns))
    for at, field in Field.all { model.marks[(sheet, field)] = columns[at].mark }
    for key in 0..3 {
      load(
        edit loaded,
        edit model,
        Place { sheet, key },
        Cells { parent: key, peer: none, name: key, day: 0 },
      )
    }
  }

  var rng = random.new(0)
  wanted = `{"table":"cases","matching":{"tag":"cases/0"},"including":["notes"]}`
  all.add(loaded, "g", Grant {
    volunteer: "vi",
    purpose: "",
    granted_by: "sam",
    granted_at: Moment.epoch(),
    expires_at: Moment.epoch() + 1h,
    token_hash: "",
    task: task.pick(loaded, json.decode<task.Wanted>(wanted), edit rng),
  })
}

table openness(mark: Mark) -> Int {
  :keep                  => 2
  :replace or :shift     => 1
  :drop or :unclassified => 0
}

test "slices and recalls agree with a plain model" (steps: List<Step>) {
  set_time_limit(120s)
  var loaded = Records {}, all = Grants {}, model = Model {}
  set_up(edit loaded, edit all, edit model)
  now = Moment.epoch()
  for step in steps + [Step.fetch] {
    match step {
      :fetch => model.check_slice(all.fetch(loaded, "g", now).json)
      :load(place, cells) => load(edit loaded, edit model, place, cells)
      :opt_out(place) => {
        id = sample.row(place.sheet.name, place.key)
        is_listed = not opt_out(edit loaded, edit all, id, "sam", now).fetched_by.is_empty()
        expect is_listed == model.reach(model.fetched_about.keys(), false).has(place)
        model.opted_out.push(place)
      }
      :mark(sheet, field, wanted) => {
        // Dates take only `shift`, and other columns don't.
        is_misplaced = if field is :day { wanted is :keep | :replace } else { wanted is :shift }
        new: Mark = if not is_misplaced { wanted } else if field is :day { :shift } else { :keep }
        (before, earlier) = (loaded.schema(), copy model)
        sample.mark(edit loaded, sheet.name, field.name, new)
        model.marks[(sheet, field)] = new

        recalled = after_marking(edit all, before, loaded.schema(), "sam", now)
        expect (recalled?.fetched_by.is_empty() == false)
          == model.fetched_fields.any(((table, column, seen)) => {
            allowed = openness(model.shown_as(table, column))
            allowed < openness(seen) and allowed < openness(earlier.shown_as(table, column))
          })
      }
    }
  }
}

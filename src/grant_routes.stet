// The steward's routes for grants, and the two that a volunteer has.
import codec
import error
import json { Json }
import random
import server/auth
import server/http { Request, Response, SignedIn, Staff }
import server/jobs
import server/verbs { Verbs }
import ./cell
import ./grants { Built, Grant, Grants, Status }
import ./look_up
import ./schema { Name }
import ./state { database, steward_role }
import ./task { Task, Wanted }
import ./value

pub fn add_routes(edit router: http.Router<Text>) {
  claim before http.Router.adds(_, route, _) {
    route.entry is :staff or route.text == "POST /slice" or route.text == "GET /my-grant"
  }

  router.with(http.Options { cpu: 5s }, group => {
    group.write("POST /slice", fetch_slice)  // It isn't a GET, since it adds to the log.
    group.write("POST /grants/:id/preview", preview_slice)
    group.write("POST /grants/:id/look-up", look_up_key)
  })

  // A grant may name 1,000 keys of 200 bytes, and JSON may spend six on each byte.
  router.with(http.Options { max_body: 2_000_000, cpu: 5s }, group => {
    group.write("POST /grants", add_grant)
  })

  router.read("GET /my-grant", show_own_grant)
  router.read("GET /grants", list_grants)
  router.read("GET /grants/:id", show_grant)
  router.read("GET /grants/:id/fetches", list_fetches)
  router.write("POST /grants/:id/end", end_grant)

  // Each fetch tests the expiry itself. This erases the secrets, and makes the ending final even if
  // the clock is set back.
  router.background(
    () => jobs.when_due(
      database,
      state => state.grants.grants.times(it => it.expires),
      (state, tx, id) => state.grants.end(id, tx.now),
    )
  )
}

type Label = Text where not it.is_blank() and it.size <= 200, "must be 1 to 200 bytes"
type Hours = Int where 1 <= it <= 8_760

data NewGrant is Json { volunteer: Label, task: Label, hours: Hours, slice: Wanted }

data GrantView is Json {
  id: Text,
  volunteer: Text,
  task: Text,
  granted_by: Text,
  expires_at: Moment,
  status: Status,
  version: Int,
  starting_rows: Int,
  rows: Map<Text, Int>,
  fetches: Int,
}

fn grant_view(all: Grants, id: Str, now: Moment) -> GrantView {
  grant = error.found(all.grants.get(id))
  latest = all.latest_edition(id)
  edition = all.editions.get((id, latest)) else panic("a grant starts with an edition")
  GrantView {
    id,
    volunteer: grant.volunteer,
    task: grant.purpose,
    granted_by: grant.granted_by,
    expires_at: grant.expires_at,
    status: grant.status(now),
    version: all.version(id, latest),
    starting_rows: grant.task.start_keys.size,
    rows: edition.row_counts,
    fetches: all.fetches.count_under(id),
  }
}

fn add_grant(steward: Staff<Text>, request: Request, new: NewGrant) -> Response {
  // Picking reads a whole table, so it's done outside the change. The picks are tested again inside
  // it.
  rng = random.new(Random.bytes(8).load_le64(0))
  picks = database.read(request, state => {
    var own_rng = copy rng
    task.pick(state.records, new.slice, edit own_rng)
  })

  token = auth.new_token()
  database.write(request, steward, (state, tx) => {
    id = tx.new_id()
    state.grants.add(state.records, id, Grant {
      volunteer: new.volunteer,
      purpose: new.task,
      granted_by: tx.user_id,
      granted_at: tx.now,
      expires_at: tx.now + 1h * new.hours,
      token_hash: codec.hex(token.hash),
      task: Task(state.records, new.slice, picks),
    })

    http.json_of(201, grant_view(state.grants, id, tx.now)).with_token("token", token)
  })
}

pub type PageSize = Int where 1 <= it <= 200
pub data Paging is http.Query { from: Text = "", limit: PageSize = 50 }

data GrantList is Json { grants: List<GrantView>, next: Text? }

fn list_grants(_: Staff<Text>, request: Request, paging: Paging) -> GrantList {
  now = Clock.now()
  database.read(request, state => {
    newest_first = state.grants.grants.all().reversed()
    page =
      newest_first.page(paging.from, paging.limit, (id, _) => grant_view(state.grants, id, now))
    GrantList { grants: page.items, next: page.next }
  })
}

fn show_grant(_: Staff<Text>, request: Request, id: Str) -> GrantView {
  now = Clock.now()
  database.read(request, state => grant_view(state.grants, id, now))
}

data FetchView is Json { version: Int, at: Moment }
data FetchList is Json { volunteer: Text, fetches: List<FetchView> }

fn list_fetches(_: Staff<Text>, request: Request, id: Str) -> FetchList {
  database.read(request, state => {
    grant = error.found(state.grants.grants.get(id))
    logged = state.grants.fetches.all().under(id).to_list()
    fetches = logged.map((((_, edition, _), at)) => FetchView {
      version: state.grants.version(id, edition),
      at,
    })

    FetchList { volunteer: grant.volunteer, fetches }
  })
}

fn end_grant(steward: Staff<Text>, request: Request, id: Str) -> Response {
  database.write(request, steward, (state, tx) => {
    tx.allow_when_full()
    state.grants.end(id, tx.now)
    http.json_of(200, grant_view(state.grants, id, tx.now))
  })
}

// A volunteer is signed in as their grant.
fn require_volunteer(caller: SignedIn<Text>) {
  if caller.role >= steward_role { fail error.forbidden("this route needs a grant's token") }
}

data OwnGrantView is Json { volunteer: Text, task: Text, expires_at: Moment, version: Int }

fn show_own_grant(volunteer: SignedIn<Text>, request: Request) -> OwnGrantView {
  require_volunteer(volunteer)
  now = Clock.now()
  view = database.read(request, state => grant_view(state.grants, volunteer.id, now))
  OwnGrantView {
    volunteer: view.volunteer,
    task: view.task,
    expires_at: view.expires_at,
    version: view.version,
  }
}

// This uses `change` and not `write`, which would keep the reply and send it again for a repeated
// idempotency key, even after an opt-out.
fn fetch_slice(volunteer: SignedIn<Text>) -> Response {
  require_volunteer(volunteer)
  body = database.change(volunteer, (state, tx) => {
    slice_body(state.grants.fetch(state.records, tx.user_id, tx.now))
  })

  http.json(200, body)
}

fn slice_body(built: Built) -> Text { "\{\"version\":{built.version},\"tables\":{built.json}}" }

// Like a fetch, this uses `change`, so that a repeat never gets an earlier slice.
fn preview_slice(steward: Staff<Text>, id: Str) -> Response {
  body = database.change(steward, (state, tx) => {
    slice_body(state.grants.preview(state.records, id, tx.now))
  })

  http.json(200, body)
}

data Sought is Json { table: Name, real: json.RawJson? = none, shown: json.RawJson? = none }
data KeyView is Json { table: Text, real: json.RawJson, shown: json.RawJson }

// This uses `change` too, and a key that isn't found saves nothing.
fn look_up_key(steward: Staff<Text>, id: Str, sought: Sought) -> KeyView {
  found = database.change(steward, (state, tx) => {
    pairs = look_up.key_pairs(edit state.grants, state.records, id, sought.table, tx.now)
    table = state.records.tables.get(sought.table) else panic("`key_pairs` found the table")
    place = match (sought.real, sought.shown) {
      (some(raw), none) => pairs.map(it => it.real).find(cell.read_key("real", raw, table))
      (none, some(raw)) => pairs.map(it => it.shown).find(cell.read_key("shown", raw, table))
      else => fail error.bad_request("send exactly one of `real` and `shown`")
    }

    pairs[place else fail error.not_found("no row in the slice has that key")]
  })

  KeyView { table: sought.table, real: raw_json(found.real), shown: raw_json(found.shown) }
}

fn raw_json(key: value.Value) -> json.RawJson {
  json.RawJson.read_json(key.json()) else panic("a value is valid JSON")
}

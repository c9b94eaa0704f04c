// The steward's routes for opting a client out, and for reading recalls.
import error
import json { Json }
import system
import server/http { Created, Reply, Request, Response, Staff }
import server/jobs
import server/saved_state { Tx }
import server/verbs { Verbs }
import ./cell
import ./grant_routes { Paging }
import ./recalls { Recall }
import ./records { Records, RowId }
import ./schema { Name, invalid }
import ./state { State, database }

// For the routes that make recalls. A steward can't ask for less than one opt-out or mark, so these
// may take all of a request's time, and whatever memory the server has free.
pub const recall_limits = http.Options { cpu: 30s, memory: system.no_limit }

pub fn add_routes(edit router: http.Router<Text>) {
  router.with(recall_limits, group => group.write("POST /opt-outs", opt_out))
  router.read("GET /recalls", list_recalls)

  // Each slice is rebuilt in a change of its own, so an opt-out is saved however many it affects.
  // A fetch that comes first rebuilds its own slice.
  router.background(() => {
    jobs.when_due(database, state => state.grants.stale.times(it => it.rebuilds), rebuild)
  })
}

fn rebuild(edit state: State, edit tx: Tx, id: Str) {
  // Trying a full grant again wouldn't help, and its fetches are refused for the same reason.
  _ = state.grants.rebuild(state.records, id, tx.now) catch error.Error { status: 409, .. } {}
}

data RowView is Json { table: Text, key: Text }

fn row_view(row: RowId) -> RowView { RowView { table: row.table, key: row.key } }

data ExposureView is Json {
  volunteer: Text,
  grant: Text,
  versions: List<Int>,
  fetches: Int,
  last_fetched_at: Moment,
}

pub data RecallView is Json {
  id: Text,
  at: Moment,
  by: Text,
  opted_out: RowView? = none,
  linked_to_opt_out: List<RowView>? = none,
  sensitive_columns: List<Text>? = none,
  rebuilt: List<Text>,
  fetched_by: List<ExposureView>,
}

fn recall_view(id: Str, recall: Recall) -> RecallView {
  fetched_by = recall.fetched_by.map(exposure => ExposureView {
    volunteer: exposure.volunteer,
    grant: exposure.grant_id,
    versions: exposure.versions,
    fetches: exposure.fetches,
    last_fetched_at: exposure.last_fetched_at,
  })

  var view = RecallView { id, at: recall.at, by: recall.by, rebuilt: recall.rebuilt, fetched_by }
  match recall.cause {
    :opt_out(row) => view.opted_out = row_view(row)
    :linked_to_opt_out(rows) => view.linked_to_opt_out = rows.map(row_view)
    :sensitive_columns(names) => view.sensitive_columns = names
  }

  view
}

// Saves a recall in the change that caused it, and returns it as the reply shows it.
pub fn save_recall(edit state: State, edit tx: Tx, recall: Recall) -> RecallView {
  id = tx.new_id()
  state.recalls.insert(id, recall)
  recall_view(id, recall)
}

data OptOut is Json { table: Name, key: json.RawJson }

// A key that isn't loaded is refused, or a typing mistake would leave the real client in. A null
// key gets that 404 too, and not the 400 that it gets in a grant or a look-up.
fn find_row(loaded: Records, wanted: OptOut) -> RowId {
  table = loaded.tables.get(wanted.table) else fail invalid("table", "isn't a declared table")
  key = cell.read_key_or_null("key", wanted.key, table)
  loaded.find(wanted.table, key) else fail error.not_found("no row has that key")
}

fn opt_out(steward: Staff<Text>, request: Request, wanted: OptOut) -> Response {
  database.write(request, steward, (state, tx) => {
    tx.allow_when_full()
    row = find_row(state.records, wanted)
    recall = recalls.opt_out(edit state.records, edit state.grants, row, tx.user_id, tx.now)
    Created(save_recall(edit state, edit tx, recall)).respond()
  })
}

data RecallList is Json { recalls: List<RecallView>, next: Text? }

fn list_recalls(_: Staff<Text>, request: Request, paging: Paging) -> RecallList {
  database.read(request, state => {
    newest_first = state.recalls.all().reversed()
    page = newest_first.page(paging.from, paging.limit, (id, recall) => recall_view(id, recall))
    RecallList { recalls: page.items, next: page.next }
  })
}

// These tests break each rule on purpose. The routes never do, so nothing else would notice if a
// rule were weakened or removed.
import ./disguise { Disguise }
import ./marks { Mark }
import ./sample
import ./schema { Column }

const expiry = sample.grant("vi").expires_at

// The grants "vi" and "wu" each have case 3, and have been fetched once. "wu" has ended, and
// client 1 has opted out.
fn with_grants() -> State {
  var state = State { records: sample.charity() }
  for id in ["vi", "wu"] {
    state.grants.add(state.records, id, sample.grant(id))
    _ = state.grants.fetch(state.records, id, Moment.epoch())
  }

  state.grants.end("wu", Moment.epoch())
  ann = sample.row("clients", 1)
  recall = recalls.opt_out(edit state.records, edit state.grants, ann, "sam", Moment.epoch())
  state.recalls.insert("ann", recall)
  state
}

// Returns the rule that this edit breaks, or "". Sam is the steward.
fn broken(user_id: Str, make_edit: fn(edit State), now: Moment = Moment.epoch()) -> Text {
  before = with_grants()
  role = if user_id == "sam" { steward_role } else { volunteer_role }
  var after = copy before, tx = saved_state.fake_tx(user_id, now, role: role)
  make_edit(edit after)
  saved_state.run_rules(before, after, edit tx)
  "{tx.broken_rule?.text() else ""}"
}

test "only a steward changes the records, and never breaks a reference" {
  expect broken("sam", state => sample.mark(edit state.records, "clients", "name", :keep)) == ""
  expect broken("vi", state => sample.mark(edit state.records, "clients", "name", :keep))
    .contains("only a steward")
  expect broken("vi", state => sample.opt_out(edit state.records, 2)).contains("only a steward")
  expect broken("sam", state => state.records.rows.remove(("clients", "1")))
    .contains("never removed")
}

test "a column is unclassified when it's declared or added" {
  (mark, rule) = each((Mark.unclassified, ""), (Mark.keep, "a new column is unclassified"))
  column = Column { name: "phone", kind: :text, mark }
  expect broken("sam", state => state.records.add_column("clients", column)) == rule
  expect broken("sam", state => state.records.declare("phones", "phone", [column])) == rule
}

test "a fetch needs the caller's own live grant" {
  expect broken("vi", state => state.grants.fetches.insert(("vi", 1, 2), expiry), expiry - 1ms)
    == ""
  (user_id, grant_id, now) =
    each(("vi", "vi", expiry), ("wu", "wu", Moment.epoch()), ("wu", "vi", Moment.epoch()))
  expect broken(user_id, state => state.grants.fetches.insert((grant_id, 1, 2), now), now)
    .contains("their own grant")
}

test "a grant is never removed, prolonged or revived" {
  way = each(0..3)
  expect broken("sam", state => match way {
    0 => state.grants.grants.remove("wu")
    1 => _ = state.grants.grants.update("vi", grant => grant.expires_at += 1h)
    else => _ = state.grants.grants.update("wu", grant => grant.ended_at = none)
  }).contains("prolonged")
}

test "a column that a grant leaves out stays out" {
  var before = with_grants(), tx = saved_state.fake_tx("sam", Moment.epoch(), role: steward_role)
  after = copy before
  opened = schema.ColumnId { table: "cases", position: 3 }
  _ = before.grants.grants.update("vi", grant => grant.task.left_out.push(opened))
  saved_state.run_rules(before, after, edit tx)
  expect "{tx.broken_rule?.text() else ""}" == "what a grant leaves out never changes"
}

test "the log is never edited" {
  expect broken("vi", state => state.grants.fetches.remove(("vi", 1, 1))).contains("never edited")
  expect broken("sam", state => state.grants.editions.remove(("wu", 1))).contains("never edited")
}

test "a grant keeps its stand-ins until it ends, and no longer" {
  expect broken("sam", state => state.grants.disguises.put("vi", Disguise(4))).contains("stand-ins")
  expect broken("sam", state => state.grants.disguises.remove("vi")).contains("stand-ins")
  expect with_grants().grants.disguises.all().keys() == ["vi"]
}

test "a grant keeps its made-up days" {
  var before = with_grants(), tx = saved_state.fake_tx("sam", Moment.epoch(), role: steward_role)
  sample.mark(edit before.records, "cases", "opened", :replace)
  without_days = before.grants.disguises.get("vi") else panic("it's there")
  _ = before.grants.rebuild(before.records, "vi", Moment.epoch())

  var after = copy before
  after.grants.disguises.put("vi", without_days)
  saved_state.run_rules(before, after, edit tx)
  expect "{tx.broken_rule?.text() else ""}" == "a live grant keeps its stand-ins and its shift"
}

test "an opt-out and its recall are final, and no later edition has the client" {
  expect broken("sam", state => state.records.opted_out.remove(("clients", "1"))).contains("final")
  expect broken("sam", state => state.recalls.remove("ann")).contains("recall")
  expect broken("sam", state => {
    var edition = state.grants.editions.get(("vi", 1)) else panic("it's there")
    edition.concerns.push(sample.row("clients", 1))
    state.grants.editions.insert(("vi", 2), edition)
  }).contains("opted out")
}

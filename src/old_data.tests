// scenes/old_data.tests also starts the server on a real data folder.
import json
import ./grants { Grant, Grants }
import ./marks { Mark }
import ./recalls { after_marking }
import ./sample

fn matched_on_town(client: Str) -> Task {
  TaskV1 {
    table: "clients",
    start_keys: [client],
    matched_positions: [2],
    including: [],
    max_rows: 9,
  }.upgraded()
}

test "a grant from before there were tests needs a kept column, even if it matched a null" {
  var records = sample.charity()
  wanted = json.decode<task.Wanted>(`{"table":"clients","matching":{"town":null}}`)
  (earlier, todays) = (matched_on_town("2"), Task(records, wanted, ["2"]))
  expect earlier.gather(records).shown.size == 1

  sample.mark(edit records, "clients", "town", :replace)
  expect earlier.gather(records).shown.is_empty() and todays.gather(records).shown.size == 1
  sample.mark(edit records, "clients", "town", :drop)
  expect todays.gather(records).shown.is_empty()
}

test "a grant from before there were `keys` is recalled for a column that it matched" {
  var loaded = sample.charity(), all = Grants {}, now = Moment.epoch()
  all.add(loaded, "vi", Grant { ..sample.grant("vi"), task: matched_on_town("1") })

  for new in [Mark.replace, Mark.drop] {
    _ = all.fetch(loaded, "vi", now)
    before = loaded.schema()
    sample.mark(edit loaded, "clients", "town", new)
    recall =
      after_marking(edit all, before, loaded.schema(), "sam", now) else panic("it's recalled")
    expect recall.rebuilt == ["vi"] and recall.fetched_by.map(found => found.fetches) == [1]
  }
}

test "a rebuild that an earlier build left is queued once, and the grant is otherwise unchanged" {
  var records = sample.charity(), all = Grants {}, now = Moment.epoch()
  for id in ["ended", "fresh", "stale"] { all.add(records, id, sample.grant(id)) }
  for id in ["ended", "stale"] { _ = all.grants.update(id, grant => grant.stale_since = now) }
  all.end("ended", now)
  expect unfinished_rebuilds(all) == ["stale"]

  queue_rebuild(edit all, "stale")
  expect all.stale.all().to_list() == [("stale", now)] and unfinished_rebuilds(all).is_empty()
  expect all.grants.get("stale") == sample.grant("stale")
}

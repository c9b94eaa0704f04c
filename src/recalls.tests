// model.tests checks each recall's exact lists. This checks the memory that one takes.
import json
import tasks
import ./sample

// Notes 10 and up refer to case 3, and nothing refers to them. Only the last has been fetched.
fn with_crowd_of_notes(count: Size) -> (Records, Grants) {
  var loaded = sample.charity(), all = Grants {}, now = Moment.epoch()
  notes = List.filled_by(count, at => json.object().put("id", 10 + at).put("case", 3).finish())
  sample.load(edit loaded, "notes", "[{notes.join(",")}]")
  all.add(loaded, "vi", sample.grant("vi", sample.row("notes", 9 + count)))
  _ = all.fetch(loaded, "vi", now)
  (loaded, all)
}

// Just to list the notes would take more than the limit. So would copying the records to opt a row
// out, so this makes the same recall as a load does.
test "a recall needs no memory for a crowd of rows that lead to it, directly or through another" {
  set_time_limit(120s)
  (loaded, grants) = with_crowd_of_notes(30_000)
  rows = [sample.row("cases", 3), sample.row("clients", 2)]
  kept_out = each(rows[..1], rows[1..], rows[..])

  recall = tasks.isolated(limits: tasks.Limits { memory: 256 << 10 }, () => {
    var all = copy grants
    after_loading(edit all, loaded, kept_out, "sam", Moment.epoch())
  })

  expect recall?.fetched_by.map(found => found.grant_id) == ["vi"]
}

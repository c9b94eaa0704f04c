import ./sample

fn grant_of_case_3(now: Moment) -> Grant {
  Grant {
    volunteer: "vi",
    purpose: "",
    granted_by: "sam",
    granted_at: now,
    expires_at: now + 1h,
    token_hash: "vi",
    task: Task {
      table: "cases",
      start_keys: ["3"],
      matched_positions: [],
      including: [],
      max_rows: 9,
    },
  }
}

test "a day's stand-in counts toward the grant's limit" {
  var records = sample.charity(), all = Grants {}, now = Moment.epoch()
  all.add(records, "vi", grant_of_case_3(now))

  var secrets = all.disguises.get("vi") else panic("it's there")
  for number in secrets.stand_ins.size..199_999 { _ = secrets.stand_in(:integer(-number)) }
  all.disguises.put("vi", secrets)

  sample.mark(edit records, "cases", "opened", :replace)
  _ = all.fetch(records, "vi", now)
  sample.load(edit records, "cases", `[{"id":3,"client":2,"opened":"2026-03-03"}]`)
  expect all.fetch(records, "vi", now) fails error.Error { status: 409, .. }
}

test "a slice is due for a rebuild until it's built or its grant ends" {
  var records = sample.charity(), all = Grants {}, now = Moment.epoch()
  all.add(records, "vi", grant_of_case_3(now))
  all.rebuild_soon("vi", now)
  expect all.stale.has("vi")

  if each(true, false) { _ = all.fetch(records, "vi", now) } else { all.end("vi", now) }
  expect not all.stale.has("vi")
}

test "a rebuild also settles what an earlier build left to do" {
  var records = sample.charity(), all = Grants {}, now = Moment.epoch()
  all.add(records, "vi", grant_of_case_3(now))
  _ = all.grants.update("vi", grant => grant.stale_since = now)
  _ = all.rebuild(records, "vi", now)
  expect all.grants.get("vi") == grant_of_case_3(now)
}

import ./sample

test "a day's stand-in counts toward the grant's limit" {
  var records = sample.charity(), all = Grants {}, now = Moment.epoch()
  all.add(records, "vi", Grant {
    volunteer: "vi",
    purpose: "",
    granted_by: "sam",
    granted_at: now,
    expires_at: now + 1h,
    token_hash: "vi",
    task: Task {
      table: "cases",
      start_keys: ["3"],
      matched_positions: [],
      including: [],
      max_rows: 9,
    },
  })

  var secrets = all.disguises.get("vi") else panic("it's there")
  for number in secrets.stand_ins.size..199_999 { _ = secrets.stand_in(:integer(-number)) }
  all.disguises.put("vi", secrets)

  sample.mark(edit records, "cases", "opened", :replace)
  _ = all.fetch(records, "vi", now)
  sample.load(edit records, "cases", `[{"id":3,"client":2,"opened":"2026-03-03"}]`)
  expect all.fetch(records, "vi", now) fails error.Error { status: 409, .. }
}

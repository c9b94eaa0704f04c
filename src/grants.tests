import ./sample

test "a day's stand-in counts toward the grant's limit" {
  var records = sample.charity(), all = Grants {}, now = Moment.epoch()
  all.add(records, "vi", sample.grant("vi"))

  var secrets = all.disguises.get("vi") else panic("it's there")
  for number in secrets.stand_ins.size..199_999 { _ = secrets.stand_in(:integer(-number)) }
  all.disguises.put("vi", secrets)

  sample.mark(edit records, "cases", "opened", :replace)
  _ = all.fetch(records, "vi", now)
  sample.load(edit records, "cases", `[{"id":3,"client":2,"opened":"2026-03-03"}]`)
  expect all.fetch(records, "vi", now) fails error.Error { status: 409, .. }
}

test "a slice is due for a rebuild until it's built or its grant ends" {
  var records = sample.charity(), all = Grants {}, now = Moment.epoch()
  all.add(records, "vi", sample.grant("vi"))
  all.rebuild_soon("vi", now)
  expect all.stale.has("vi")

  if each(true, false) { _ = all.fetch(records, "vi", now) } else { all.end("vi", now) }
  expect not all.stale.has("vi")
}

// The records that the scenes start from. Both fixtures have the same two tables.
import server/scenarios { Reply }
import ../main { with_server }
import ./driver { column_of, load, mark, steward }

pub const clients_table = `
  {"name":"clients","key":"id","columns":[
    {"name":"id","type":"integer"},
    {"name":"name","type":"text"},
    {"name":"born","type":"date"},
    {"name":"town","type":"text"},
    {"name":"health","type":"text"}]}
  `

const cases_table = `
  {"name":"cases","key":"ref","columns":[
    {"name":"ref","type":"text"},
    {"name":"client","type":"integer","references":"clients"},
    {"name":"follows","type":"text","references":"cases"},
    {"name":"status","type":"text"},
    {"name":"owed","type":"number"},
    {"name":"opened","type":"date"},
    {"name":"closed","type":"date"}]}
  `

// The tables are empty, and no column is classified.
pub fn with_tables(scene: fn()) {
  with_server(() => {
    for table in [clients_table, cases_table] {
      expect steward().post("/tables", table).status() == 201
    }

    scene()
  })
}

// Most scenes need only this: Ann of Hull won her case, and Bo of Leeds lost his. Nobody has
// classified `health`, `follows`, `owed` or `closed`.
pub fn with_charity(scene: fn()) {
  with_tables(() => {
    _ = mark("clients", `{"id":"replace","name":"replace","born":"shift","town":"keep"}`)
    _ = mark("cases", `{"ref":"replace","client":"replace","status":"keep","opened":"shift"}`)
    _ = load("clients", `[{"id":1,"name":"Ann Price","born":"1980-05-01","town":"Hull"}]`)
    _ = load("clients", `[{"id":2,"name":"Bo Adeyemi","town":"Leeds","health":"asthma"}]`)
    _ = load("cases", `[{"ref":"H-001","client":1,"status":"won","opened":"2026-03-02"}]`)
    expect load("cases", `[{"ref":"H-002","client":2,"status":"lost"}]`).status() == 200
    scene()
  })
}

pub const anns_case = `{"table":"cases","matching":{"status":"won"}}`
pub const bos_case = `{"table":"cases","matching":{"status":"lost"}}`

const notes_table = `
  {"name":"notes","key":"id","columns":[
    {"name":"id","type":"integer"},
    {"name":"case","type":"text","references":"cases"}]}
  `

// Adds `notes`, whose `id` and `case` are marked `keep`. Note 1 is on H-001.
pub fn add_notes() {
  _ = steward().post("/tables", notes_table)
  _ = mark("notes", `{"id":"keep","case":"keep"}`)
  expect load("notes", `[{"id":1,"case":"H-001"}]`).status() == 200
}

pub const five_cases = `
  [{"ref":"H-1","client":1,"status":"won","owed":9.5,"opened":"2026-02-28","closed":"2026-03-10"},
    {"ref":"H-2","client":1,"status":"lost","owed":10,"opened":"2026-03-01","closed":"2026-04-01"},
    {"ref":"H-3","client":2,"status":"open","owed":100.50,"opened":"2026-03-31T23:30:00-05:00"},
    {"ref":"H-4","client":3,"owed":250,"opened":"2026-04-01"},
    {"ref":"H-5","status":"won","opened":"2026-03-15","closed":"2026-03-20"}]
  `

// For scenes about which rows come. Each case owes its own amount, so `cases_in` can tell them
// apart. Nobody has classified `health` or `follows`.
pub fn with_five_cases(scene: fn()) {
  with_tables(() => {
    _ = mark("clients", `{"id":"replace","name":"replace","born":"replace","town":"keep"}`)
    _ = mark("cases", `{"ref":"replace","client":"replace","status":"keep","owed":"keep"}`)
    _ = mark("cases", `{"opened":"shift","closed":"shift"}`)
    _ = load(
      "clients",
      `
        [{"id":1,"name":"Ann Price","born":"1980-05-01","town":"Hull","health":"asthma"},
          {"id":2,"name":"Bo Adeyemi","town":"Leeds"},{"id":3,"town":"Hull"}]
        `,
    )
    expect load("cases", five_cases).int_at("rows") == 5
    scene()
  })
}

// The real keys of those of the five cases that are in the slice.
pub fn cases_in(slice: Reply) -> Text {
  amounts: List<Text> = ["9.5", "10", "100.50", "250", "null"]
  places = column_of(slice, "cases", "owed").map(owed => amounts.find(owed) else panic("no case"))
  places.sorted().map(at => "H-{at + 1}").join(" ")
}

pub fn towns_in(slice: Reply) -> Text {
  column_of(slice, "clients", "town").sorted().join(" ").replace("\"", "")
}

pub fn opt_out_ann() -> Reply { steward().post("/opt-outs", `{"table":"clients","key":1}`) }
pub fn opt_out_bo() -> Reply { steward().post("/opt-outs", `{"table":"clients","key":2}`) }

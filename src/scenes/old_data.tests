// Data that an earlier build wrote gets the same answers.
//
// The build of commit 63d5848 wrote old_data/. Client 1 is Ann of Hull, and client 2 has no town.
// Vi's grant matched a null `town`, and Wu's and Xi's had both clients. Each was fetched once. Ann
// then opted out and Xi's grant was ended, but that build was stopped before it rebuilt any slice.
import server/scenarios { kill, start, wait }
import ../main { with_files }
import ./driver { fetchers, load, mark, steward }

const empty_journal: [u8] = embed "old_data/state.0"
const journal: [u8] = embed "old_data/state.1"

fn with_old_data(scene: fn()) {
  with_files([("data/state.0", empty_journal), ("data/state.1", journal)], scene)
}

const vis_grant = "/grants/0664a3290193c07356c3a17df39ac315"

// Wu's is the second, since the newest comes first.
fn versions() -> List<Int> {
  listed = steward().get("/grants")
  List.filled_by(3, at => listed.int_at("grants.{at}.version"))
}

test "the rebuilds that an earlier build left are done once, unless the grant has ended"
    with scenarios {
  with_old_data(() => {
    wait(5s)
    expect versions() == [1, 2, 1]

    // Another rebuild would show this load.
    _ = load("clients", `[{"id":2,"name":"Bo Price"}]`)
    kill()
    start([])
    wait(5s)
    expect versions() == [1, 2, 1]
  })
}

test "a grant from before there were `keys` needs a kept column, even one that it matched with null"
    with scenarios {
  with_old_data(() => {
    first = steward().post("{vis_grant}/preview", "")
    expect first.int_at("version") == 1
    expect first.json_at("tables.clients.rows")
      == `[{"id":195179916,"name":"Pado Mefo","town":null}]`

    expect fetchers(mark("clients", `{"town":"replace"}`), "recall.fetched_by")
      == ["vi", "wu", "xi"]
    expect steward().post("{vis_grant}/preview", "").json_at("tables") == `{}`

    _ = mark("clients", `{"town":"keep"}`)
    expect steward().post("{vis_grant}/preview", "").json_at("tables") == first.json_at("tables")
  })
}

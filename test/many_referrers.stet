// Opts out an office that a million notes refer to, through the built server at URL.
import exec
import json
import settings
import web
import ./driver {
  Granted, Recall, client, declare_kept, grant, load_many, send, start, steward_token, uuid_for,
}

const note_count = 1_000_000

const offices_columns = `[{"name":"id","type":"integer"}]`

const notes_columns = `
  [{"name":"id","type":"text"},{"name":"office","type":"integer","references":"offices"}]
  `

fn note(number: Int, office: Int) -> Text {
  json.object().put("id", uuid_for(number)).put("office", office).finish()
}

fn naming(steward: web.Client, notes: [Int]) -> Granted {
  grant(steward, json.object().put("table", "notes").put("keys", notes.map(uuid_for)).finish())
}

fn fetch(url: Url, made: Granted) -> List<u8> {
  send(client(url, made.token), "POST", "/slice", "")
}

fn main() {
  url = settings.url("URL") else panic("URL isn't set")
  var server = start()
  steward = client(url, steward_token)
  declare_kept(steward, "offices", offices_columns)
  declare_kept(steward, "notes", notes_columns)
  _ = send(steward, "POST", "/tables/offices/rows", `{"rows":[{"id":1},{"id":2}]}`)
  load_many(steward, "notes", note_count, number => note(number, office: 1))
  _ = send(steward, "POST", "/tables/notes/rows", "\{\"rows\":[{note(note_count, office: 2)}]}")

  (affected, other) = (naming(steward, [0, note_count - 1]), naming(steward, [note_count]))
  if not fetch(url, affected).contains(uuid_for(0)) { panic("a named row is missing") }
  untouched = fetch(url, other)

  opted_out = send(steward, "POST", "/opt-outs", `{"table":"offices","key":1}`)
  json.decode<Recall>(opted_out).expect_to_have([affected], fetches: 1)
  for is_restarted in [false, true] {
    if is_restarted {
      _ = exec.stop(server, :kill, 0s)
      server = start()
    }

    if json.parse(fetch(url, affected)).at("tables").json() != `{}` {
      panic("the opt-out was missed")
    }

    if fetch(url, other) != untouched { panic("another office's slice has changed") }
  }

  if exec.stop(server, :term, 30s) is not :exited(0) { panic("the server didn't stop cleanly") }
}

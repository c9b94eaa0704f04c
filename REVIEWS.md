# Reviews

## 2027-01-09, at 769a061
I drove the built server over HTTP, and found one bug. Nothing that I tried served a dropped, unclassified or left-out column.

**Tried:** malformed `without`, `keys` and `matching`; left-out keys, references and later columns; odd keys, dates and numbers; a stranger and a volunteer on the stewards' routes; repeated requests; six volunteers fetching during 40 opt-outs; restarts, a second server and a journal cut short; paging; 2 million rows, 200 tables of 100 columns, and a 31 MB slice with nearly 200,000 stand-ins. I didn't wait for a grant to expire.

### Bug: an opt-out whose key has half a surrogate pair opts out another row, for good
- **Input:** a table `people` has the text key `name`, and the rows `"Ren\ufffd"` and `"René"`. Send `POST /opt-outs` with `{"table": "people", "key": "Ren\udce9"}`, which is what Python can make of "René" in a Latin-1 file.
- **Right answer:** 400, and no opt-out. NOTES.md says that such a key is refused, and a load, `slice.keys` and a look-up all refuse this one.
- **What it did:** 201, with a recall. `"Ren\ufffd"` was opted out, which is final, and the next fetch still had René. It takes a loaded key that has U+FFFD in that place, so it's rare. `matching` on the key also accepts `"Ren\udce9"`, and picks the `"Ren\ufffd"` row.

### For the owner to decide
Each of these was seen, and could hurt someone. README.md or NOTES.md already names the first five. The records are the ticket's, unless others are given.

1. **A volunteer whose rows were picked by a left-out column isn't listed when it becomes sensitive.** Keep `health`, and grant `"matching": {"client.health": "asthma"}, "without": ["clients.health"]`. After a fetch, drop `health`. `fetched_by` is empty, though a volunteer who was told the task knows that everyone in their copy has asthma. Should they be listed, or such a grant be refused?
2. **A left-out reference can be read from the rows that it brings.** With `clients.id` and `cases.client` kept, `"keys": ["H-3"], "without": ["cases.client"]` serves one case and one client, with the real id 2. Dropping `cases.client` then lists nobody, in `rebuilt` or in `fetched_by`. Reloading just that reference swaps the client and raises the version, which the ticket says that a left-out value doesn't do.
3. **A replaced or shifted time is served to the microsecond.** `2026-03-01T09:31:07.123456+01:00` was replaced by `2021-08-07T09:31:07.123456+01:00`. That can single a row out for anyone who has seen the real time, or another grant's copy of it.
4. **A withheld reference can empty a live slice, with no notice.** Name H-1 with `"max_rows": 2`, add an unclassified reference to `clients`, and reload H-1 with client 2 in it. The load's reply has no recall, and the next fetch has no tables.
5. **A case that lost its client before they opted out is still served.** Fetch H-1, reload it with no `client`, and opt client 1 out. The volunteer is listed, but their next fetch still has H-1.
6. **Only placeholders outside 1901 to 2199 are refused.** `1970-01-01` is loaded and shifted, and gives the shift to anyone who guesses what it was.
7. **A repeated request for a grant can be refused, though the grant was made.** Name H-1 under an `Idempotency-Key`, drop `cases.ref`, and repeat the request. It gets 400 for `slice.keys`, where it got 409 `already_done` before the drop. The grant is still live.
8. **Picking is slow in a table whose rows form one long chain,** such as a ledger where each entry refers to the one before. Asking for 50 starting rows of 50,000 took 16 s with 22 columns, and 27 s with 62. Fetches weren't held up.

Outside the program: if the journal loses its end after a crash, the server logs that and starts, and an opt-out that was in the lost part is undone. After a clean stop it refuses to start.

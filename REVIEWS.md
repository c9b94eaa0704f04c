# Reviews

## 2027-01-09, at 769a061
I drove the built server over HTTP, and found one bug. Nothing that I tried served a dropped, unclassified or left-out column.

**Tried:** malformed `without`, `keys` and `matching`; left-out keys, references and later columns; odd keys, dates and numbers; a stranger and a volunteer on the stewards' routes; repeated requests; six volunteers fetching during 40 opt-outs; restarts, a second server and a journal cut short; paging; 2 million rows, 200 tables of 100 columns, and a 31 MB slice with nearly 200,000 stand-ins. I didn't wait for a grant to expire.

### Bug: an opt-out whose key has half a surrogate pair opts out another row, for good
- **Input:** a table `people` has the text key `name`, and the rows `"Ren\ufffd"` and `"René"`. Send `POST /opt-outs` with `{"table": "people", "key": "Ren\udce9"}`, which is what Python can make of "René" in a Latin-1 file.
- **Right answer:** 400, and no opt-out. NOTES.md says that such a key is refused, and a load, `slice.keys` and a look-up all refuse this one.
- **What it did:** 201, with a recall. `"Ren\ufffd"` was opted out, which is final, and the next fetch still had René. It takes a loaded key that has U+FFFD in that place, so it's rare. `matching` on the key also accepts `"Ren\udce9"`, and picks the `"Ren\ufffd"` row.

### For the owner to decide
Each of these was seen, and could hurt someone. README.md or NOTES.md already names the first five. The records are the ticket's, unless others are given.

1. **A volunteer whose rows were picked by a left-out column isn't listed when it becomes sensitive.** Keep `health`, and grant `"matching": {"client.health": "asthma"}, "without": ["clients.health"]`. After a fetch, drop `health`. `fetched_by` is empty, though a volunteer who was told the task knows that everyone in their copy has asthma. Should they be listed, or such a grant be refused?
2. **A left-out reference can be read from the rows that it brings.** With `clients.id` and `cases.client` kept, `"keys": ["H-3"], "without": ["cases.client"]` serves one case and one client, with the real id 2. Dropping `cases.client` then lists nobody, in `rebuilt` or in `fetched_by`. Reloading just that reference swaps the client and raises the version, which the ticket says that a left-out value doesn't do.
3. **A replaced or shifted time is served to the microsecond.** `2026-03-01T09:31:07.123456+01:00` was replaced by `2021-08-07T09:31:07.123456+01:00`. That can single a row out for anyone who has seen the real time, or another grant's copy of it.
4. **A withheld reference can empty a live slice, with no notice.** Name H-1 with `"max_rows": 2`, add an unclassified reference to `clients`, and reload H-1 with client 2 in it. The load's reply has no recall, and the next fetch has no tables.
5. **A case that lost its client before they opted out is still served.** Fetch H-1, reload it with no `client`, and opt client 1 out. The volunteer is listed, but their next fetch still has H-1.
6. **Only placeholders outside 1901 to 2199 are refused.** `1970-01-01` is loaded and shifted, and gives the shift to anyone who guesses what it was.
7. **A repeated request for a grant can be refused, though the grant was made.** Name H-1 under an `Idempotency-Key`, drop `cases.ref`, and repeat the request. It gets 400 for `slice.keys`, where it got 409 `already_done` before the drop. The grant is still live.
8. **Picking is slow in a table whose rows form one long chain,** such as a ledger where each entry refers to the one before. Asking for 50 starting rows of 50,000 took 16 s with 22 columns, and 27 s with 62. Fetches weren't held up.

Outside the program: if the journal loses its end after a crash, the server logs that and starts, and an opt-out that was in the lost part is undone. After a clean stop it refuses to start.

## 2027-01-09, second review, at c7c14a0
The code is as it was in the review above, whose findings stand. I drove the built server over HTTP, and found three more bugs. Each needs far more data than a small charity is likely to have, though no stated limit is passed, and each gives an error. I found none at ordinary sizes.

**Tried:** waiting for a grant to expire, with the server up and with it down; upgrading the data of four earlier builds; `kill -9` during fetches and opt-outs; nearly full memory; 150 random schemas with cycles, keys that are references and NULs in keys, judging 7,900 fetches and the recalls by what each volunteer really got; misspelled and repeated fields, reused idempotency keys and 25 forms of date; tokens and values in the log; 32 MB slices that need escaping; a chain of 200 keys; and opt-outs among thousands of grants or millions of rows.

### Bug: with many large live grants, a client can't opt out and a column can't be dropped
- **Input:** `clients` has Ann and Bo, with `id` and `name` kept. `cases` has 998 rows with UUID keys, one of them Ann's. Make 2,000 grants of `{"table": "cases", "starting_rows": 998, "max_rows": 1000}`. Opt Ann out, or drop `clients.name`.
- **Right answer:** a recall, and Ann or the name gone from each slice, as SPEC.md says. README.md sets no limit on grants.
- **What it did:** both got 413 `too_large`, "a change can write at most 67108864 bytes". There was no recall, and the next fetch still had Ann by name. The opt-out worked once 500 grants were ended, which the error doesn't suggest. With keys of 200 bytes, 350 grants are enough, and 300 aren't.

### Bug: a row that a million others lead to can't be opted out
- **Input:** 1,000,000 `notes` with UUID keys all refer to office 1. Grant two notes, fetch them, and opt the office out.
- **Right answer:** 201, with a recall. The loads were accepted, and README.md sets no limit on a table's rows.
- **What it did:** 413 `over_memory`, "ask for less at once", though the request names one row. The next fetch still had the office and its notes. With 500,000 notes it works. Reloading one entry with another client gets the same 413, if it's the millionth of a ledger where each entry refers to the one before.

### Bug: opt-outs can make picking from a long chain run out of time
- **Input:** a `ledger` has 200,000 entries, numbered from 0. Entry `i` refers to `i - 1`, and then to client `i / 20`, rounded down. Opt out clients 2, 52, 102 and so on, which is one in fifty. Ask for `{"table": "ledger", "starting_rows": 50}`.
- **Right answer:** a grant that starts from the first 40 entries, which are free and fit, or a prompt 409 `empty_slice` if picking gives up first.
- **What it did:** 503 `unavailable` after 30 s, and no grant. Before the opt-outs, the same request got 201 in 8 s. This is case 8 above, but as a failure.

### For the owner to decide
Each of these was seen. The numbers go on from the list above.

9. **Replaced ids can give away every other replaced integer.** Load 150 people with the ids 1 to 150 in the order in which they `joined`. Replace `id` and `age`, shift `joined`, and grant them all. Sorting by `joined` tells which stand-in is 1, 2 and so on, and an age of 34 has the stand-in of id 34. I read all 150 real ages from one fetch. SPEC.md asks for one stand-in for each value, but README.md doesn't warn of this. Should it, or should keys have stand-ins of their own?
10. **One ordinary new row can empty a live slice, with no notice.** Name H-1, including its 198 hearings, which with its client fills the default `max_rows`. Load one more hearing. The reply has no recall, `GET /grants/:id` still shows 200 rows, and the next fetch has no tables. This is case 4 with no withheld reference.
11. **An opt-out can't be sent again as it's listed.** After an upgrade, README.md says to send each one in `GET /recalls` again. That lists an integer key as a text, `{"table": "clients", "key": "2"}`, which gets 400 when it's sent back. A script that doesn't check the replies would recall nothing.
12. **A leap second survives masking.** `2016-12-31T23:59:60Z` was shifted to `2015-12-19T23:59:60Z`. Leap seconds are so few that this can give the grant's shift away, as a placeholder does in case 6.

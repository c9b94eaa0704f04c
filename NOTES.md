# Notes

## Open questions about the spec
- **Do real dates have to be unrecoverable?** Here they aren't. A grant has one shift, and whoever works it out has every real date, including dates of birth. The newest of 200 recent dates usually gives it exactly, 200 times with British offsets leave about two choices, and one placeholder such as 1970-01-01 is enough. A shift for each client would limit that, but not keep the days between dates of rows that clients share. Hiding offsets would change the hours between times. For now, drop a date that identifies someone.
- **Should a column's becoming sensitive end the grants that fetched it?** Here it doesn't. A volunteer who saw a name while it was kept can match it to its stand-in, and so read that name in columns that were always replaced. The recall lists them, but doesn't name those columns, and ending their grant is up to the steward.
- **May a withheld reference decide which rows are shown?** Here it may (rule 8), so loading an unclassified reference can shrink a live slice. Its rows could be left out of `max_rows`, but its opt-outs have to apply.
- **May a date be kept?** Here it may not: a date column is shifted or dropped. One real date beside shifted ones would change the days between a case's dates, and could give the shift away.
- **Which rows are a client's?** Here, the row that opts out and every row whose references lead to it. A row that the client only points to (an adviser, but also an address) stays available unless the steward opts it out too.
- **May a reload free a row from an opt-out?** Here it may not: a row that has led to an opt-out stays out, even if it's reloaded with no client or another one. So a case that was filed under the wrong client is lost as practice data. The alternative is to trust the new link, and serve a client's case again if an export clears it.
- **Is a slice topped up after an opt-out?** Here it isn't, so a rebuild never picks new starting rows. The steward can make another grant.

## What must always hold
1. A column that nobody has classified, or that is dropped, is never released, and only a kept column shows real values.
2. Every reference in a slice points to a row in that slice.
3. One value gets the same stand-in throughout a grant, and two values never share one.
4. The days between a case's dates are preserved, and no date is the real one.
5. Once a client has opted out, none of their rows is served again, however it's reloaded.
6. Nothing is served under a grant that has expired or been ended, and a volunteer reaches nothing but their own slice.
7. Everyone who fetched a slice is listed when it's recalled, even if their grant is over.
8. Nothing that a volunteer gets depends on a dropped or unclassified value, and the order of rows doesn't depend on a hidden key. The one exception is that a withheld reference still decides whether a row fits or has opted out, so a volunteer may see that row come or go.
9. A fetch under a live grant is served, within the grant's limits on fetches, requests at once and stand-ins.
10. Whoever fetched a row that's now kept out by an opt-out is listed in a recall, whether the opt-out or the link to it came first.

## Other rules
- A reference is shown just as the key that it points to is. It's withheld if that key is, or if it's marked `replace` while the key is kept. A withheld reference brings no rows into a slice.
- Rows behind a withheld reference still count toward `max_rows`, and their opt-outs still apply.
- A starting row comes with all that it needs, or not at all. Picking stops once 100 that would fit by themselves have found no room, or 10,000 have been too large by themselves. A grant whose slice would be empty is refused.
- An included row that leads to someone who has opted out is left out, and the row that it refers to stays. It takes no room, unless it leads to over 1,000 other rows, where the search for an opt-out stops.
- A slice follows the records: each fetch builds it from the current rows and marks. Its version goes up when a build shows something other than the last did, and not when only a withheld value has changed.
- If a column in a grant's `matching` stops being kept, its slice is empty until the column is kept again, since the choice of rows would give the value away.
- A stand-in depends on the value's look, and not its column: nine digits for an integer, an address at example.org for an email, the same pattern for a short code in capitals and digits, and otherwise a two-word name. Null stays null. Values are told apart exactly, so 7 and "7", or two spellings of a name, get different stand-ins.
- A grant shifts all dates back by the same 4 to 260 whole weeks. A time of day and its offset are shown as they were loaded.
- A date outside 1901 to 2199 is refused, since a shifted placeholder such as 9999-12-31 would give the shift away.
- A grant holds at most 200,000 stand-ins, which only reloads can reach. Past that its fetches get 409, and it takes a new grant. Its stand-ins are erased when it ends.
- An opt-out is final, has to name a loaded row, and doesn't erase that row from the service. Sending it again makes a new recall.
- A load's recall names each row of the batch that was loaded and free of any opt-out, and now leads to one, even if it was sent unchanged and leads there through another. It lists grants as if those rows had just opted out, and is made even if there are none. New rows, rows that were already kept out and a refused batch make none.
- A key or a reference with half a surrogate pair, such as a lone `\udce9`, is refused. In other text the half becomes U+FFFD.
- Rows are loaded after those that they refer to, or in the same batch. For tables that refer to each other, add the second reference as a column later, and load the rows again.
- Tables, columns and rows can't be removed, and a column's type and reference can't be changed.

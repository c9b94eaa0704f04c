# Notes

## Open questions about the spec
None.

## What must always hold
1. A column that nobody has classified, or that is dropped, is never released, and only a kept column shows real values.
2. Every reference in a slice points to a row in that slice.
3. One value gets the same stand-in throughout a grant, and two values never share one.
4. The days between shifted dates are preserved, and no date is the real one.
5. Once a client has opted out, none of their rows is served again, however it's reloaded.
6. Nothing is served under a grant that has expired or been ended, and a volunteer reaches nothing but their own slice.
7. Everyone who fetched a slice is listed when it's recalled, even if their grant is over.
8. Nothing that a volunteer gets depends on a dropped or unclassified value, and the order of rows doesn't depend on a hidden key. The one exception is that a withheld reference still decides whether a row fits or has opted out, so a volunteer may see that row come or go.
9. A fetch under a live grant is served, within the grant's limits on fetches, requests at once and stand-ins.
10. Whoever fetched a row that's now kept out by an opt-out is listed in a recall, whether the opt-out or the link to it came first. The one exception is a link that was loaded before loads made recalls.
11. A replaced date is never the real one, stays the same throughout a grant, and is shared by no other day.
12. A grant starts with every row that the steward named, and otherwise only with rows that meet all its conditions, or it isn't made.
13. No row is named or picked by a withheld value.
14. A preview or a look-up shows only what's in a live grant's slice at that moment, and only to a steward.
15. A column that's left out of a grant is never served under it.
16. Leaving columns out of one grant changes no other grant's slice.
17. When a column is dropped, everyone who fetched it, or fetched rows that it chose, is listed.
18. An opt-out keeps out the very row that was named, with all that lead to it, and is never taken for another's.

## Other rules
- A reference is shown just as the key that it points to is. It's withheld if that key is, or if it's marked `replace` while the key is kept. A withheld reference brings no rows into a slice.
- Rows behind a withheld reference still count toward `max_rows`, and their opt-outs still apply. So loading an unclassified reference can shrink a live slice.
- A starting row comes with all that it needs, or not at all. Picking stops once 100 that would fit by themselves have found no room, or 10,000 have been too large by themselves. A grant whose slice would be empty is refused.
- An included row that leads to someone who has opted out is left out, and the row that it refers to stays. It takes no room, unless it leads to over 1,000 other rows, where the search for an opt-out stops.
- A slice isn't topped up: a rebuild never picks new starting rows. The steward can make another grant.
- A slice follows the records: each fetch builds it from the current rows and marks. Its version goes up when a build shows something other than the last did, and not when only a withheld value has changed.
- Named rows get room first, in the order given, and are then starting rows like any other. A volunteer is never sent the list, the conditions, or a sign of which rows were named.
- A repeated key counts once, also toward the 1,000. The `i` of `slice.keys[i]` is its first place in the list as it was sent. Any 400 comes before a 404 or a 409.
- Conditions apply only when rows are picked, so a row stays if it's reloaded and no longer matches. A pick that stops matching while the grant is being made is left out.
- A bound has its column's type, so an integer's is whole, and a date's is a day in 1901 to 2199. A number whose exponent has over 15 digits is in no range, and can't be a bound.
- While the marks would refuse a grant's `keys` or any of its conditions, its slice is empty, since the choice of rows would give a value away. A grant from before there were `keys` needs every column in its `matching` to be kept, even one that it matched with null.
- A preview or a look-up is a build, so it may raise the version, add stand-ins and put the grant in a recall's `rebuilt`. Neither is a fetch: it isn't logged, puts nobody in `fetched_by`, and works after the 1,000 fetches are used up.
- A reference to a key that a grant leaves out is left out too, even one that's added later, and so is a reference to a key that's such a reference. It would point to nothing, and show the key's values. A look-up in a table whose key is left out gets 400.
- A grant's rows go by the marks alone, whatever it leaves out. So a left-out reference still brings the rows that it points to. Reloading it can change those rows, which raises the version, and dropping it takes them away.
- `keys` and `matching` may use a column that the grant leaves out, since "withheld" in rule 13 goes by the marks.
- A use of a column that the marks refuse is recalled each time that the column shows less, so `replace` and then `drop` list the same volunteer twice. A fetch that had no tables doesn't count toward it.
- A slice has used a row if it had it, or led to it by any references, even withheld ones. A left-out reference is recalled from just the versions that used a row of its table, and a grant that has built none isn't in `rebuilt`.
- An item of `without` that isn't a text is refused before any name is checked.
- A left-out value gets no stand-in. A grant that leaves out every column that its slice would have is refused as empty.
- A column's becoming sensitive ends no grant. That's up to the steward.
- A text's or an integer's stand-in depends on the value's look, and not its column: nine digits for an integer, an address at example.org for an email, the same pattern for a short code in capitals and digits, and otherwise a two-word name. Null stays null. Values are told apart exactly, so 7 and "7", or two spellings of a name, get different stand-ins.
- A date is shifted, replaced or dropped, and never kept. A time of day and its offset are shown as they were loaded, on the day that's shown.
- A grant has one shift, of 4 to 260 whole weeks back, for all its shifted dates.
- A replaced day's stand-in is drawn at random, separately for each day, from the free days within 365 of where the grant's shift would put it. It's the same in all the grant's replaced columns. The days to or from it aren't preserved.
- Only if half of those 731 days or more are taken may the stand-in lie further away. A crowded range never stops a fetch.
- `replace` shows less than `shift`. Going from `shift` to `replace` recalls those who fetched the column shifted, and going back recalls nothing.
- A date outside 1901 to 2199 is refused, since a shifted placeholder such as 9999-12-31 would give the shift away.
- A grant holds at most 200,000 stand-ins, counting those of days, which only reloads can reach. Past that its fetches get 409, and it takes a new grant. Its stand-ins are erased when it ends.
- A client's rows are the one that opts out, and every row whose references lead to it. A row that the client only points to, such as an adviser or an address, stays available unless the steward opts it out too.
- A reload frees no row. One that has led to an opt-out stays out, even if it's reloaded with no client or another one, so a case that was filed under the wrong client is lost as practice data.
- An opt-out is final, has to name a loaded row, and doesn't erase that row from the service. Sending it again makes a new recall.
- A load's recall names each row of the batch that was loaded and free of any opt-out, and now leads to one, even if it was sent unchanged and leads there through another. It lists grants as if those rows had just opted out, and is made even if there are none. New rows, rows that were already kept out and a refused batch make none.
- A link that was loaded before loads made recalls isn't recalled by itself. Sending each opt-out again lists who fetched the rows that lead to it. A row that has lost such a link since has to be named in an opt-out itself.
- A key or a reference with half a surrogate pair, such as a lone `\udce9`, is refused, whether it's loaded, named, tested by a condition, looked up or opted out. In other text the half becomes U+FFFD.
- Rows are loaded after those that they refer to, or in the same batch. For tables that refer to each other, add the second reference as a column later, and load the rows again.
- Tables, columns and rows can't be removed, and a column's type and reference can't be changed.

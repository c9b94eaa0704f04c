# Notes

## Open questions about the spec
None.

## What must always hold
1. A column that's unclassified or dropped is never released, and only a kept column shows real values. A column that's left out of a grant is never served under it, and that affects no other grant.
2. Every reference in a slice points to a row in that slice.
3. One value, or one replaced day, gets the same stand-in throughout a grant, and two never share one.
4. No date that's shown is the real one, and the days between shifted dates are preserved.
5. An opt-out keeps out the very row that was named, with all that lead to it, however they're reloaded. It's never taken for another row's.
6. A volunteer reaches nothing but their own slice, and only a steward previews one or looks into it. Each gets only what's in the slice at that moment, and nothing once the grant has expired or been ended.
7. Everyone who fetched what's recalled is listed, even if their grant is over. That's a row that an opt-out now keeps out, whether the opt-out or the link to it came first, or a column that has become sensitive, or the rows that a dropped column chose. The one exception is a link that was loaded before loads made recalls.
8. No row is named or picked by a value that the marks withhold, nothing that a volunteer gets depends on a dropped or unclassified value, and the order of rows doesn't depend on a hidden key. The one exception is that a withheld reference still decides whether a row fits or has opted out, so a volunteer may see that row come or go.
9. A fetch under a live grant is served, within the grant's limits on fetches, requests at once and stand-ins.
10. A grant starts with every row that the steward named, and otherwise only with rows that meet all its conditions, or it isn't made.

## Other rules

### Tables and rows
- Tables, columns and rows can't be removed, and a column's type and reference can't be changed.
- Rows are loaded after those that they refer to, or in the same batch. For tables that refer to each other, add the second reference as a column later, and load the rows again.
- A date outside 1901 to 2199 is refused, since a shifted placeholder such as 9999-12-31 would give the shift away.
- A key or a reference with half a surrogate pair, such as a lone `\udce9`, is refused wherever it's sent. In other text the half becomes U+FFFD.

### Asking for a grant
- A grant whose slice would be empty is refused, even if that's because it leaves out every column.
- Any 400 comes before a 404 or a 409. An item of `without` that isn't a text is refused before any name is checked.
- A repeated key counts once, also toward the 1,000. The `i` of `slice.keys[i]` is its first place in the list as it was sent.
- A bound has its column's type, so an integer's is whole, and a date's is a day in 1901 to 2199. A number whose exponent has over 15 digits is in no range, and can't be a bound.

### Which rows come
- Named rows get room first, in the order given, and are then starting rows like any other.
- A starting row comes with all that it needs, or not at all. Rows behind a withheld reference count toward `max_rows` too.
- Picking stops once 100 rows that would fit by themselves have found no room, or 10,000 have been too large by themselves.
- Rows are picked only when the grant is made, and one that stops matching meanwhile is left out. After that, a row stays even if it no longer matches, and none takes the place of one that has gone.
- An included row that leads to an opt-out is left out, and the row that it refers to stays. It takes no room, unless it leads to over 1,000 other rows, where the search for an opt-out stops.
- A grant from before there were `keys` is empty unless every column in its `matching` is kept, even one that it matched with null.

### What a slice shows
- A text's or an integer's stand-in depends on the value's look, and not its column: nine digits for an integer, an address at example.org for an email, the same pattern for a short code in capitals and digits, and otherwise a two-word name. Null stays null. Values are told apart exactly, so 7 and "7", or two spellings of a name, get different stand-ins.
- A replaced day's stand-in is drawn at random from the free days in its range, separately for each day. A crowded range never stops a fetch.
- A grant holds at most 200,000 stand-ins, counting those of days, which only reloads can reach. Past that its fetches get 409, and it takes a new grant. A left-out value gets no stand-in, and a grant's are erased when it ends.
- A left-out key takes along even a reference that's added later, and a reference to a key that's such a reference. A look-up in a table whose key is left out gets 400.
- A preview or a look-up builds the slice, so it may raise the version, add stand-ins and put the grant in a recall's `rebuilt`. It puts nobody in `fetched_by`, and works after the 1,000 fetches are used up.

### Opt-outs and recalls
- An opt-out is final, has to name a loaded row, and doesn't erase that row from the service. Sending it again makes a new recall.
- A row that the client only points to, such as an adviser or an address, stays available unless the steward opts it out too.
- A row that has led to an opt-out stays out even if it's reloaded with another client or none, so a case that was filed under the wrong client is lost as practice data.
- Sending an opt-out again doesn't recall a row that was linked to it before loads made recalls, and has lost that link since. Such a row has to be named in an opt-out itself.
- A load's recall names each row of the batch that was loaded and free of any opt-out, and now leads to one, even if it was sent unchanged and leads there through another. It lists grants as if those rows had just opted out, and is made even if there are none. A refused batch makes none.
- `replace` shows less than `shift`. Going from `shift` to `replace` recalls those who fetched the column shifted, and going back recalls nothing.
- A use of a column that the marks refuse is recalled each time that the column shows less, so `replace` and then `drop` list the same volunteer twice. A fetch that had no tables doesn't count toward it.
- A slice has used a row if it had it, or led to it by any references, even withheld ones. A left-out reference is recalled from just the versions that used a row of its table, and a grant that has built none isn't in `rebuilt`.

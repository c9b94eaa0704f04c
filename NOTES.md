# Notes

## Open questions about the spec
- **May a date be kept?** Here it may not: a date column is shifted or dropped. One real date beside shifted ones would change the days between a case's dates, and could give the shift away.
- **Which rows are a client's?** Here, the row that opts out and every row whose references lead to it. A row that the client only points to (an adviser, but also an address) stays available unless the steward opts it out too.
- **Is a slice topped up after an opt-out?** Here it isn't, so a rebuild never picks new starting rows. The steward can make another grant.

## What must always hold
1. A column that nobody has classified, or that is dropped, is never released, and only a kept column shows real values.
2. Every reference in a slice points to a row in that slice.
3. One value gets the same stand-in throughout a grant, and two values never share one.
4. The days between a case's dates are preserved, and no date is the real one.
5. Once a client has opted out, none of their rows is served again.
6. Nothing is served under a grant that has expired or been ended, and a volunteer reaches nothing but their own slice.
7. Everyone who fetched a slice is listed when it's recalled, even if their grant is over.

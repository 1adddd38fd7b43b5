# Notes

## Open questions
None.

## Rules that must always hold
1. Each order is credited exactly once: to one live segment, one rerun or background demand. Its segment never began after it was placed, and never has another code, whatever `same_as` says.
2. An order and its returns are valued by its own code's row of margins.csv that was in force when it was placed. Neither a later row nor `same_as` ever changes what it earned.
3. Actual and expected returns are always shown separately, and together they never exceed what was sold.
4. A code's returns on days 0 to 2 never scale its forecast for later days. Day 0 is an order's own day.
5. A segment is never ranked while it can still earn orders.
6. Each ranked segment, with its fee, counts in exactly one row of the products report, which is its main code's.
7. Neither a product nor any one of its segments is ever judged against a slot average that includes that product's segments, under any of its codes. So its own fees never move the fee that it needs.
8. Under 10 minutes of rivals' airtime never sets a slot average, unless that's all the channel has.
9. A product that beats its slots by more is never ranked below one that beats them by less.
10. A day with background orders and nothing on air is never passed over without a note, in a report that's printed whole.
11. A time with a one-digit hour is treated exactly as the same time with two digits.

## Other rules
### Reading the files
- Case, spaces, hyphens and underscores don't count in a column's heading, so `Return cost` is `return_cost`. Nothing else is guessed, so `Return cost (won)` isn't.
- A file that's a link to somewhere outside the folder is refused.
- A quoted cell may run over several lines, so two lone `"` marks in a column swallow the rows between them.
- An order has one product code, and its id appears once. Give each line of a mixed order its own id. Ids and codes have to match exactly, apart from spaces around them.
- Every code in the schedule or the orders has to be in margins.csv.
- Amounts are whole won up to a trillion, and a quantity is from 1 to a million. `12,000` is read as 12000. A margin may be negative, and so may a fee, which is then a cost. An empty or absent `fee` or `return_cost` is 0.
- A segment sells one product, and two segments can't be on air at once. Split a shared show into a segment for each product.
- A time may have seconds. A segment's times and a margin's `from` are in whole seconds.
- An hour may have one digit only where it follows a date and a space, and comes before a colon. `9:5`, `2025-3-4` and `2025-03-04T9:05` are refused. A refusal quotes the cell as it was written.
- A leap second, such as 08:59:60, is read as 08:59:59. A segment can't start or end in one, and a `from` can't be in one.
- An order, a return or `--as-of` dated after today in Korea is refused. So are a return from a day before its order, more returns than were sold, and a file with no orders.
- An order may come back in several rows. Two identical rows are two returns, as long as that many were sold. A return whose order isn't in orders.csv is left out, with a note.

### Margins and codes
- A row of margins.csv is in force from its `from` until its code's next row, and takes nothing from the row before it. A date means 00:00 in Korea, an empty `from` means from the beginning, and one may be in the future.
- Two rows for a code whose `from` is the same moment, however it's written, or is empty in both, are refused as "listed twice".
- An order from before its code's earliest row is refused, even if it's after `--as-of`. A segment from before that row isn't.
- Each code has one history of returns and one forecast, however many rows it has and whatever its main code is. Its name is its earliest row's, even if that's empty, and the sources report lists it where the file first does.
- An empty `same_as`, or one with the row's own code, says nothing. One filled cell is enough, and holds for all time, even if its row's `from` is in the future or after `--as-of`.
- A main code is refused if it isn't in margins.csv or is itself the same as another, and so are two rows that give one code different main codes, even if the code has never aired or sold. The refusal names the code and the main code. Its line is the first that gives that code that main code or, if two rows disagree, the later of the two.
- The products and fees reports show a product under its main code and that code's name, even if it has never aired. The other three list each code as it's written.

### Ranking
- An order at a segment's very start is its own, and one at the very end of its tail isn't.
- A segment is ranked, and counts toward slot averages, only if the orders cover it. It has to start on or after the first order's day, and end after that order, so one that the export began partway through can be underrated. Its tail has to end by the last order or, with `--as-of`, by the end of that day or the last order's, whichever is earlier. That's the last order in the file, even if it's after `--as-of`. A tail that ends today or later has to end by both the last order and the present time, with or without `--as-of`.
- Unranked segments keep their orders in the sources and orders reports, and a product with no ranked segment is only in those two. If just one product is ranked, however many codes it has, it and its segments have no place, no slot average and no "Needed /hour", and a note says why.
- A slot's average has both live segments and reruns. Where the other products have under 10 minutes in a weekday and hour, all told, that hour on any weekday stands in, on the same terms, and failing that the whole channel. "Slot basis" shows the widest stand-in that any of the row's airtime needed.
- A row's place is one more than the number of rows with a higher "Above slot". Ties are listed in the order in which they first aired, going by ranked segments alone.
- A ranked segment's fee counts in full, live or rerun, even if it sold nothing or everything came back. An unranked segment's counts nowhere.
- The products and segments reports have a "Fees" column just if schedule.csv has a `fee` column. The sources and orders reports never do.
- The fees report has the products report's rows and ranks, and its "Sales profit" is expected profit without fees. "Needed /hour" is the whole fee that a product needs, and not what it needs on top of "Paid /hour". Other products' fees move it, as they're in its slot average.
- Expected losses are rounded to a won for each order, and rates to a won per minute at each step, with halves going to the even number. "Paid /hour" is rounded in the same way. "Needed /hour" starts from the rounded "Slot /minute" and the exact sales profit per hour, and is rounded up, so -1.5 becomes -1.
- The CSV marks a code such as `00123` or `3-4`, so that a spreadsheet keeps it as text. One such as `MAR1` isn't marked, and may be read as a date.

### The forecast
- For each day after an order, it learns what share of the units still out came back that day, from the orders old enough to tell. Each unit counts alike, however large its order. An order's expected returns are its units still out, times the chance that one will yet come back.
- Returns on a given day after an order are forecast only once 30 orders are that old. Until then a note says that expected returns are too low.
- A return that takes longer than `--return-days` is an actual return, but teaches the forecast nothing. A note counts them.
- Returns on days 0 to 2 are counted and forecast. From day 3 on, the forecast is just what it would be if those units had never been sold, though their orders still count toward the 30. A code's returns from day 3 on scale its forecast for days 1 and 2 as well, but those on day 0 or 1 don't.
- The channel's timing allows for older orders that come back at another rate than newer ones, but only if their returns on the same days, from day 3 on, differ by more than two standard deviations. A difference in timing alone passes for one in rate.
- A rival with little history takes its forecast from the product that's being judged. If 60% of the coats came back and their one rival is new, the rival is expected back as often, the slot average falls by 60%, and the two tie.

### Notes on a report
- A note changes no figure or exit code. Notes follow the report, so one that's cut short by a full disk or a closed pipe needn't get them.
- One note counts the segments that aren't ranked. With `--as-of`, those whose tail ends after that day's closing midnight are counted in a second one instead, whether or not orders.csv covers them.
- The orders are taken to be unbroken from the first to the last, so segments in a gap are ranked as if they had sold nothing. One mistyped year can make such a gap. A note counts the ranked segments from days with no orders at all.
- A gap in the schedule is taken for time off the air, so those shows' orders are background demand. The note on it counts the whole Korean days, up to `--as-of`, that have a background order and no segment on air at any moment. An unranked segment is on air. A tail isn't, and nor is a segment on the day that begins as it ends.
- If there's no `return_cost` column, a note says so. If there's no `fee` column, only the fees report has a note. Empty cells get none.
- If a file has no `fee`, `from` or `same_as` column but a heading begins with that name, as `Fee (won)` and `Feedback` do, that column is ignored, and a note quotes the first such heading, even if its column is empty. It's quoted without the spaces around it, and with a line break as `\x0a`. Other wordings, such as `Main code`, go unnoticed.
- A report as of today in Korea gets a note that advises `--as-of` yesterday, even if every order is from today, though that date is then refused.
- A note says so if no order has come back at all.
- The note on a gap in the returns appears if at least 10 units were due back, by the report's forecast, in seven or more days on which none came within `--return-days`. That covers a returns.csv that starts late. It names only the gap in which the most were due.
- The note on returns that stop advises an `--as-of`. It appears if at least 10 units were due back after the day of one of the last six returns, and 10 more for each unit that did come later. It goes by the forecast as of that day, and by the returns that came within `--return-days`. An old returns.csv causes it, and so can a holiday, or an order or a return with a mistyped later date. More than five mistyped dates may not be noticed.

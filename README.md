# Earnings per Airtime Minute

Ranks a home shopping channel's products and segments by expected profit per minute, against what
that hour and weekday usually earn, and allowing for returns that have yet to arrive.

Build it with `stet release -o out/airtime`, and try it on the made-up data in sample/:

    $ out/airtime sample
    Products by expected profit per minute, against their slots
    As of 2025-11-22. Money is in won, and returns are in units.

                                           Units   Actual  Expected   Expected   Profit     Slot   Above  Slot
    Rank  Product  Name           Minutes   sold  returns   returns     profit  /minute  /minute    slot  basis
       1  coat     캐시미어 코트      120     38        6      2.91  1,177,458    9,812    6,607   3,205  weekday and hour
       2  ginseng  홍삼 스틱          180     18        1      0.00    761,000    4,228    3,181   1,047  weekday and hour
       3  pan      프라이팬 세트      240     40        1      0.13  1,083,742    4,516    4,308     208  weekday and hour
       4  kimchi   포기김치 10kg      300     54        0      0.11    646,044    2,153    4,402  -2,249  weekday and hour

The sample is a part-time channel, so it also gets a note on days with no segment on air.

| Option | |
|-|-|
| `--show segments` | Ranks each segment instead. |
| `--show sources` | Splits each code's orders into live, rerun and background, with actual and expected losses in won. |
| `--show orders` | Lists each order and what it's credited to. |
| `--show fees` | Shows the fee that each product pays, and the fee that it needs to match its slots. |
| `--csv` | Prints the report as CSV that Excel opens. |
| `--as-of 2025-11-15` | Says that the files are complete through this day, and ignores anything later. By default the report is as of the last order or return. |
| `--tail-minutes 30` | How long after it ends a segment still earns orders. |
| `--return-days 30` | How many days after an order a return can be expected. |

Notes on what the figures leave out go to standard error. It exits with 1 for a mistake in a file,
2 for a wrong option or a file that can't be read, 3 if output was lost, and 141 if a pipe was closed.
A year with 5.6 million orders took 6 seconds and 1.1 GB. To list that many orders use `--csv`, as
the table took 4 GB.

## What to ask of a supplier
The sample has no fees. Give its schedule.csv a `fee` column, with 150000 for each of kimchi's two
live segments, and you get:

    $ out/airtime sample --show fees
    The fee that each product pays, and the fee that it needs to match its slots
    As of 2025-11-22. Money is in won, and returns are in units.

                                           Units   Actual  Expected      Sales              Slot    Paid    Needed  Slot
    Rank  Product  Name           Minutes   sold  returns   returns     profit     Fees  /minute   /hour     /hour  basis
       1  coat     캐시미어 코트      120     38        6      2.91  1,177,458        0    7,607       0  -132,309  weekday and hour
       2  ginseng  홍삼 스틱          180     18        1      0.00    761,000        0    3,459       0   -46,126  weekday and hour
       3  pan      프라이팬 세트      240     40        1      0.13  1,083,742        0    4,808       0    17,545  weekday and hour
       4  kimchi   포기김치 10kg      300     54        0      0.11    646,044  300,000    4,402  60,000   134,912  weekday and hour

Kimchi's supplier pays 60,000 won for each hour on air, and would have to pay 134,912 in all for it
to match its slots. A negative figure means that sales alone beat the slots, and an empty one that
there's no slot average. "Sales profit" is expected profit without fees. The rows and ranks are the
products report's. If schedule.csv has no `fee` column, this report says so in a note.

## The folder
It has four UTF-8 CSV files. Their rows and columns can be in any order, and other columns are ignored.

| File | Columns |
|-|-|
| schedule.csv | `segment`, `product`, `kind` (live or rerun), `start`, `end`, and optionally `fee` (won for the segment) |
| orders.csv | `order`, `product`, `placed`, `quantity` |
| margins.csv | `product`, `margin` (won for each unit), and optionally `name`, `return_cost` (won for each returned unit), `from` and `same_as` |
| returns.csv | `order`, `returned` (a date), `quantity` |

The report's last day is taken as whole, so expected returns are too low if the files were saved
partway through it. A report as of today in Korea gets a note, which advises `--as-of` yesterday.
Files saved partway through an earlier day can't be told from whole ones, and need `--as-of` with the
last day that they cover in full.

Without a `return_cost` column, returns cost nothing to handle, and a note says so. An empty cell in
that column is 0, with no note.

If a file has no `fee`, `from` or `same_as` column but a heading begins with that name, as `Fee (won)`
and `Fees` do, the column is still ignored, and every report has a note that quotes the first such
heading. Other wordings, such as `Main code`, go unnoticed.

A code whose margin changes has several rows in margins.csv. Each is in force from its `from` until
the code's next row. That's a time, or a date, which means 00:00 in Korea, and it may be in the
future. An empty one means from the beginning. An order and its returns take the margin and return
cost that were in force when it was placed, and an order from before the earliest row is refused.

A product that has had several codes is joined up by `same_as`, which names its main code:

    product,name,margin,same_as
    pan1,Pan set,12000,pan2
    pan2,Pan set with lid,15000,

The products and fees reports then have one row for all of its codes' ranked segments, under the main
code and its name, even if that code has never aired. Neither that row nor any of those segments is
judged against the product's other codes. Each code keeps its own margins and its own forecast of
returns, and the other three reports list each code as it's written. An order is only credited to a
segment with its own code, so one for pan1 doesn't count toward pan2's segment.

An empty `same_as`, or one with the row's own code, says nothing. If a code has several rows, one
filled cell is enough, and it holds for all time. A main code is refused if it isn't in margins.csv or
is itself the same as another, and so are two rows that give one code different main codes.

A `fee` is what the supplier pays for a segment, live or rerun. An empty one is 0, and a negative one
is a cost, such as a guest host. With that column, the products and segments reports have one for
"Fees". The sources and orders reports are about orders, and have no fees.

Times look like `2025-03-04 21:30:05` or `2025-03-04 9:05`, and are Korean unless they have an offset.

The orders have to be for all products over an unbroken stretch of time. The schedule and the
returns have to cover all of that stretch. A note counts the days that have background orders but no
segment on air, so a part-time channel gets it too. A shorter gap in the schedule, one that doesn't
take in a whole Korean day, isn't noticed.

## How it ranks
1. **Credit.** An order goes to its code's latest segment that had begun and was on air or within
   its tail. Any other order is background demand, which isn't counted toward airtime.
2. **Returns.** For each day after an order, it learns what share of the units still out came back
   that day, from the orders old enough to tell. The channel's timing allows for older orders that
   come back more or less often than newer ones, so a large launch doesn't bend it. A code with
   little history follows that timing, scaled by its own returns from day 3 on, where day 0 is the
   order's own. Those on days 0 to 2 are counted and forecast, but scale nothing. From day 3, a few
   returns can still mislead: a new code that has them sooner than the channel does can be expected
   back in full. A return loses its margin and costs `return_cost`.
3. **Fees.** A ranked segment's fee is added to its expected profit, and returns never reduce it.
4. **Slots.** Each minute of a segment is set against the other products' profit per minute in that
   hour and weekday. If they have under 10 minutes there, that hour on any weekday stands in, on the
   same terms, and failing that the whole channel. The rank goes by the difference, which is the
   "Above slot" column.

## What's proved, and what's tested
The proofs cover the work between reading the files and printing the report. Reading and printing are
only tested. So is the forecast's chance that a unit will come back, on which every expected figure
and rank depends. Given what was read and those chances, these hold for all inputs:
- **What's counted.** Without `--as-of`, every order is kept, with all its returns. With it, just the
  orders and returns from after that day are dropped, before the forecast learns anything.
- **Credit.** Each order gets exactly one. It goes to the latest segment for its code that had
  begun and was on air or within its tail, and to background demand only if there's none.
- **Margins.** An order, and its actual and expected returns, are valued by its code's latest row
  that had begun when it was placed. Rows from after that make no difference to it.
- **Totals.** Each segment, and each code's live, rerun and background demand, has the orders,
  units, margin, returns and losses of just its own orders. Over all segments and background demand,
  nothing is lost or counted twice.
- **Returns.** An order's actual returns and their loss don't depend on the forecast. Its expected
  returns are the units still out times the forecast's chance. Neither count is negative, and
  together they never exceed what was sold. The forecast looks no further than `--return-days` after
  an order, and stops sooner only if fewer than 30 orders are that old.
- **What's ranked.** Each segment that the orders cover, by the rule in NOTES.md, has one row, and so
  does each product that has such a segment. There are no other rows, and each has the totals and
  the profit per minute of its own ranked segments. No segment is ranked before its tail is over.
  That the files have every order and return can't be proved. Notes point out days with no orders
  and returns that seem to be missing, and those are only tested.
- **Several codes.** In a ranking, a product is all the codes that have one main code. Each ranked
  segment counts in exactly one row of the products report, its main code's, and the rows' airtime
  adds up to the segments'. `same_as` changes no order's credit, and nothing that an order earned.
- **Fees.** A row's fees are those of its own ranked segments, and its expected profit and profit per
  minute include them. In each ranking, the rows' fees add up to those of the ranked segments.
- **The fee that's needed.** "Needed /hour" is the least whole number of won for each hour that,
  with the product's sales profit, reaches its "Slot /minute". Its own fees can't move it.
- **Days off the air.** If a day has a background order and no segment on air, the list of notes
  has one about the schedule. All such days are found, and no others. The count and the date in the
  note, its absence when there's no such day, and printing it are only tested.
- **Slots.** A row's slot average is worked out from the other products' ranked segments alone, for
  each hour that it was on air. So a product's own margins and fees, under any of its codes, can't
  move its slot average. Its orders and returns can, since the other products' forecasts learn from
  them, and by a lot if those products have little history. That hour on any weekday, or else the
  whole channel, stands in just where the other products have under 10 minutes in the narrower slot.
  Under 10 minutes of theirs never set an hour's average, unless that's all that they have.
- **Order.** A ranking is in order of its "Above slot" figures, which are rounded to a won. A row's
  place is one more than the number of rows with a higher figure.
- **Cells.** Every report has a column for actual returns and another for expected ones. A row's
  cells for units, each kind of return, money and rates have those figures, each in its own column.

Checked at run time: sums and indexes that aren't proved to be in range, that a chance is from 0 to
1, that a code's rows are in order, and that each order has one in force. If a check failed, the
command would stop, and wouldn't print a wrong figure.

Only tested:
- Reading the options, the files and their times, including that `9:05` is read as `09:05`. So are
  gathering a code's rows, choosing its name, refusing a repeated `from` or an order with no
  margin, and noticing whether there's a `fee` column.
- Matching each return to its order. One whose order isn't in orders.csv is left out, with a note.
- Reading `same_as`, which gives each code its main code, and its three refusals.
- The note on a heading that begins with `from`, `fee` or `same_as`. Apart from that note, a folder
  without those columns gets reports and notes with no trace of them.
- How the forecast's chances are learned, and how good they are. On a made-up year, the forecast has
  to come within 5% of the true returns for the whole channel. Generated launches of 8,000 to
  960,000 units have to come within a fifth from their day 6, with the channel's timing and nothing
  left to chance. They're allowed more with few returns to go by, since a small gap is put down to
  chance and a small launch is drawn toward the channel's rate. With some 60 older returns on the same
  days, one can be a quarter out. The forecast hasn't been tried on a real channel's data.
- That returns on days 0 to 2 move no chance for a later day, on generated orders.
- Printing each row once and beside its place, the order of ties, the sources report's total, the
  headings, the layout, the other notes and the exit codes.
- The other cells, such as "Minutes", "Name", "Slot basis" and "Source" (live, rerun or background).

Every cell of all five reports, and the notes, are compared with a slow model on generated channels.
Those have times to the second, several tails and values of `--return-days`, with and without
`--as-of`, changing margins and fees, products with several codes, and orders that cover only part of
the schedule. The model has the forecast's formulas, so it would catch a slip in them, but not a poor
choice of them.

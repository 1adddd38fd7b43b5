# Earnings per Airtime Minute

This command helps the schedulers of a Korean home shopping channel decide which products deserve
more airtime. Sales alone mislead, because anything sells better in prime time, and a recent show's
returns haven't arrived yet. So it ranks each product by its expected profit per minute, against what
other products earn in the same hour and weekday.

## Ranking the products
Build it with `stet release -o out/airtime`, and run it on the made-up channel in sample/:

    $ out/airtime sample
    Products by expected profit per minute, against their slots
    As of 2025-11-22. Money is in won, and returns are in units.

                                           Units   Actual  Expected   Expected   Profit     Slot   Above  Slot
    Rank  Product  Name           Minutes   sold  returns   returns     profit  /minute  /minute    slot  basis
       1  coat     캐시미어 코트      120     38        6      2.91  1,177,458    9,812    6,607   3,205  weekday and hour
       2  ginseng  홍삼 스틱          180     18        1      0.00    761,000    4,228    3,181   1,047  weekday and hour
       3  pan      프라이팬 세트      240     40        1      0.13  1,083,742    4,516    4,308     208  weekday and hour
       4  kimchi   포기김치 10kg      300     54        0      0.11    646,044    2,153    4,402  -2,249  weekday and hour
    airtime: note: 12 days have orders but no segment on air, first on 2025-10-14. If schedule.csv has a gap or stops early, the ranking is wrong

Once its likely returns are taken off, the coat earns 9,812 won a minute. Other products earn 6,607 in
its time slots, so it's 3,205 above them and comes first. Notes such as the last line go to standard
error, and warn of what the figures may leave out. This one is harmless, as the sample channel is only
on air part of the time.

The fees report says what to ask of a supplier:

    $ out/airtime sample --show fees
    The fee that each product pays, and the fee that it needs to match its slots
    As of 2025-11-22. Money is in won, and returns are in units.

                                           Units   Actual  Expected      Sales           Slot   Paid    Needed  Slot
    Rank  Product  Name           Minutes   sold  returns   returns     profit  Fees  /minute  /hour     /hour  basis
       1  coat     캐시미어 코트      120     38        6      2.91  1,177,458     0    6,607      0  -192,309  weekday and hour
       2  ginseng  홍삼 스틱          180     18        1      0.00    761,000     0    3,181      0   -62,806  weekday and hour
       3  pan      프라이팬 세트      240     40        1      0.13  1,083,742     0    4,308      0   -12,455  weekday and hour
       4  kimchi   포기김치 10kg      300     54        0      0.11    646,044     0    4,402      0   134,912  weekday and hour
    airtime: note: 12 days have orders but no segment on air, first on 2025-10-14. If schedule.csv has a gap or stops early, the ranking is wrong
    airtime: note: schedule.csv has no fee column, so no fees are counted

Kimchi's supplier would have to pay 134,912 won for each hour on air for it to match its slots. The
other three need a negative fee, because they beat their slots on sales alone.

| Option | What it does |
|-|-|
| `--show segments` | It ranks each segment of the schedule. |
| `--show sources` | It splits each product code's orders into live, rerun and background demand. |
| `--show orders` | It lists each order and what it's credited to. |
| `--csv` | It prints the report as CSV that Excel opens. |
| `--as-of 2025-11-15` | It takes the files as complete through this day, and ignores anything later. Otherwise the report is as of the last order or return. |
| `--tail-minutes 30` | It sets a segment's tail, which is how long it still earns orders after it ends. The default is 30. |
| `--return-days 30` | It sets how many days after an order a return can be expected. The default is 30. |

The command exits with 1 for a mistake in a file, 2 for a wrong option or a file that can't be read,
3 if the report couldn't be written, and 141 if a pipe was closed. A year with 5.6 million orders takes
about 5 seconds and 1.1 GB. To list that many orders, use `--csv`, as the table takes 4 GB.

## Using your own files
Put four UTF-8 CSV files in a folder, and give its name in place of `sample`. Their rows and columns
can be in any order, and other columns are ignored. They should cover all products over one unbroken
stretch of time. Times look like `2025-03-04 21:30`, and are Korean unless they have an offset.

| File | Columns | Optional columns |
|-|-|-|
| schedule.csv | `segment`, `product`, `kind` (live or rerun), `start`, `end` | `fee` |
| orders.csv | `order`, `product`, `placed`, `quantity` | |
| margins.csv | `product`, `margin` (won for each unit) | `name`, `return_cost`, `from`, `same_as` |
| returns.csv | `order`, `returned` (a date), `quantity` | |

A `fee` is the won that a supplier pays for a segment, and a `return_cost` is the won that it costs to
handle a returned unit. If a margin changes, give that product code another row, with the date or time
in `from`. If a product has had several codes, put its main code in the others' `same_as`, and they're
ranked as one.

## How it ranks
1. Each order is credited to its code's latest segment that was on air or within its tail. Any other
   order is background demand, which doesn't count toward airtime.
2. Older orders teach it how many of the recent ones will come back. A code with little history follows
   the whole channel, scaled by its own returns so far. A return loses its margin and its return cost.
3. A segment's expected profit is what's left of its orders' margins, plus its fee.
4. Each minute on air is set against the other products' profit per minute in that hour and weekday.
   If they have too little airtime there, a wider slot stands in, and "Slot basis" says which.

NOTES.md has the exact rules.

## Limits that can mislead you
- A very short segment can win on its tail's orders, since those count and the tail's minutes don't.
- Returns that are logged in weekly batches upset the forecast. On a made-up channel with 22 days of
  orders, it expected two and a half times the true returns to come, with no note.
- A small launch is drawn toward the channel's rate. One of 200 units that comes back at 40%, on a
  channel at 5%, gets under half of its returns to come.
- A new code whose returns come sooner than the channel's can be expected back in full, and one huge
  order that came back raises other products' expected returns.
- Missing returns count as kept, and missing orders as poor sales. Notes point out long gaps, but not
  short ones or one product's. Returns that were exported twice can count twice.
- The last day is taken as whole. If the files were saved partway through it, expected returns are
  too low, so give the day before as `--as-of`.
- A file that's cut inside its last cell is read as whole, so a margin of 2000 can become 20.
- Notes that can't be written don't change the exit code, so a 0 doesn't mean that there were none.

## What's proved, and what's only tested
The proofs cover the work between reading the files and printing the report. They take what was read
as given, and also the forecast's chance that a unit will come back. These then hold for all inputs:
- Only what's after `--as-of` is dropped, and that's before the forecast learns anything.
- Each order is credited exactly once, as step 1 says, and never to a segment that began after it. It's
  valued by the margin and return cost in force when it was placed. `same_as` changes neither.
- Each segment, and each code's live, rerun and background demand, has the totals of just its own
  orders. No order, unit, won or return is lost or counted twice.
- Actual and expected returns have separate columns, and together never exceed what was sold. Actual
  returns don't depend on the forecast, which looks no further than `--return-days`.
- Just the segments that the orders cover are ranked, and none before its tail is over. Each counts,
  with its fee, in exactly one product's row, which is its main code's.
- A slot average is worked out from other products' segments alone, and from at least 10 minutes of
  them if they have that many. So a product's own margins and fees can't move it. Its orders and
  returns can, because its rivals' forecasts learn from them.
- Rows are in order of "Above slot", and ties share a place. "Needed /hour" is the least whole fee at
  which a product matches its slots.
- A row's cells for units, returns, money and rates hold those figures, each in its own column.
- If a day has background orders and nothing on air, every report's notes have one about the schedule.

Sums and indexes that aren't proved to be in range are checked as the command runs. So are that a
chance is from 0 to 1, that a code's margins are in order and that each order has one. If a check
failed, the command would stop, and wouldn't print a wrong figure.

The rest is only tested. That includes reading the options and the files, matching returns to orders,
and finding main codes. It also includes printing the rows, their other cells, the order of ties, the
sources report's total, the other notes, every note's dates and counts, and the exit codes. All five
reports and most notes are compared with a slow model on generated channels.

The forecast's chances are only tested too, though every expected figure and rank depends on them. The
slow model has the same formulas, so it can catch a slip but not a poor choice of them. On a made-up
year, the forecast has to come within 5% of the channel's true returns to come. Made-up launches of
8,000 units or more, with the channel's timing, have to come within a fifth from their day 6. They're
allowed more where there are few returns to go by, and one can then be a quarter out. The forecast
hasn't been tried on a real channel's data.

# Reviews
Each review describes the commit that it names. The three bugs below have since been fixed, a slot now
needs 10 minutes of rivals, and a heading such as `Fee (won)` gets a note. The rest stays as it was.

## 2027-01-07, of e30e010
One bug was found, in the forecast.

### Bug: a few early returns make a new product's every unit an expected return
A product that has just aired for the first time has 4% of its orders canceled that day. The
channel's older orders came back at 20%, all on days 3 to 22. In an empty folder:

    printf 'product,margin,return_cost\nold,10000,3000\nnew,10000,3000\n' > margins.csv
    printf '%s\n' segment,product,kind,start,end \
      's1,old,live,2025-03-01 00:00,2025-03-01 23:00' \
      's2,new,live,2025-04-05 21:00,2025-04-05 22:00' > schedule.csv
    { echo order,product,placed,quantity
      seq -f 'a%g,old,2025-03-01 21:10,1' 20000
      seq -f 'b%g,new,2025-04-05 21:10,1' 1000; } > orders.csv
    { echo order,returned,quantity
      for n in $(seq 4000); do printf 'a%d,2025-03-%02d,1\n' $n $((4 + n % 20)); done
      seq -f 'b%g,2025-04-05,1' 40; } > returns.csv
    airtime . --as-of 2025-04-05

**The right answer** is about 200 expected returns for `new`, or somewhat more, and a profit of
several million won. SPEC.md says that it "learns from older orders how many recent ones will
probably come back". One in five of those did, and 96% of this product's buyers have kept it so far.
README.md says that a code's own returns scale its forecast, but no owner would take 4% for certainty
that all the rest will come back.

**The program** expects all 960 remaining units back, and shows a loss of 3,000,000 won, with no note.
It says the same as of each of the next two days. Fewer cancellations are enough to do harm:

| Canceled, of 1,000 | Expected returns | Expected profit | Rank |
|-|-|-|-|
| 0 | 200.00 | 7,400,000 | 1 |
| 5 | 379.99 | 4,994,825 | 2 |
| 20 | 825.72 | -993,940 | 2 |
| 40 | 960.00 | -3,000,000 | 2 |

It's still 960 if 20 of the older returns are moved to their order's own day, and 739.87 if 100 are.
It also happens in test/year.py's year of 5.6 million orders. Give the show at 20:00 on 31 December
and its 956 orders a new code, and return 30 of them that day. Its expected returns go from 148.91 to
all 926, and it comes last of 203.

### For the owner to decide
Each of these was seen, and gave a misleading figure with no note. README.md or NOTES.md allows them.
- **A product's sales move its own slot average,** through its rivals' forecasts. In sample/, 1,000
  more pan orders at 2025-10-10 21:30, with no returns, take pan's from 4,266 to 4,435. README.md
  said that only its returns could, and called that proved. Should the rivals' forecasts leave it out?
- **One product's missing rows aren't noticed.** Of two products, the worse came first when its
  returns were left out, and also when the better one's orders stopped halfway.
- **Returns exported twice count twice,** as long as the orders have enough units. With two units in
  each order and returns.csv's rows repeated, all returns doubled.
- **One returned bulk order skews the forecast.** A background order of 5,000 units that came back
  took its product's expected returns from 24 to 241, and its rival's from 6 to 11.
- **A heading that isn't recognized drops its column.** With `Fee (won)`, the products report ranks
  without fees, and only the fees report would say so. With `Main code` for `same_as`, nothing does.
- **A file that's cut inside its last cell is read as whole,** so a margin of 2000 became 20.
- **The CSV leaves a code such as `MAR1` unmarked,** though it marks `00123` and `3-4`. The csv
  library's documentation says that a spreadsheet reads it as a date. That wasn't tried in Excel.

### What else was tried, and was right
- 400 random channels against a separate model, written for this review: credit at the edges of
  segments and tails, changing margins, fees, `same_as`, `--as-of`, slot averages, places, ties and
  the needed fee. The model took expected losses from the orders report.
- About 60 ways to write a time or a date, the options at their limits, and `same_as` refusals.
- Byte-order marks, CR LF, CP949, UTF-16, stray quotes, blank rows, a file joined to itself, and codes
  that look like numbers or formulas.
- Folders and files reached through links, a folder inside another, and a full disk.
- Size: 5.6 million orders took 5 s and 1.1 GB, even with a 30-day tail. With 300,000 more codes and
  `--return-days 365` they took 9 s and 4 GB. One order with 100,000 return rows took 3 s.

## 2027-01-07, second review, of 1980898
Two more bugs were found in the forecast. Each expects far too few returns, where the one above expects
too many, and neither gets a note. Run each script in an empty folder.

### Bug 1: a new product that airs late on the last day is expected to have almost no returns
Of the older orders, placed in the morning, 5% were canceled that day and 20% came back in all. A new
product's orders are placed at 22:50, and none is canceled in the 70 minutes before midnight.

    printf 'product,margin,return_cost\nold,10000,3000\nnew,10000,3000\n' > margins.csv
    printf '%s\n' segment,product,kind,start,end \
      's1,old,live,2025-03-01 09:00,2025-03-01 10:00' \
      's2,new,live,2025-04-05 22:00,2025-04-05 23:00' > schedule.csv
    { echo order,product,placed,quantity
      seq -f 'a%g,old,2025-03-01 09:10,1' 6000
      seq -f 'b%g,new,2025-04-05 22:50,1' 5000; } > orders.csv
    { echo order,returned,quantity
      seq -f 'a%g,2025-03-01,1' 300
      for n in $(seq 301 1200); do printf 'a%d,2025-03-%02d,1\n' $n $((4 + n % 20)); done
    } > returns.csv
    airtime . --as-of 2025-04-05

**The right answer** is about 1,000 expected returns for `new`, and second place. SPEC.md says that it
"learns from older orders how many recent ones will probably come back". One in five of those did, and
these buyers have had no time to show that they're different. Even if none ever cancels, 750 are due.

**The program** expects 27.19, and ranks `new` first with 49,645,000 won, where 1,000 returns would
leave 37,000,000.

A long history doesn't help. In a made-up channel with 180 days and 870,000 orders, every product had
5% of its units canceled within 24 hours and 15% returned on days 2 to 28. Two new products, alike in
every way, each sold 3,000 units on the last day. Three random runs gave much the same:

| Aired at | Actual returns | Expected returns | Truly to come | Expected profit |
|-|-|-|-|-|
| 08:00 | 94 | 647.01 | 469 | 20,368,036 |
| 22:00 | 7 | 78.57 | 590 | 28,888,387 |

So the hour of the show alone adds 42% to the profit. With one more day of data, the two were within
3% of each other. A weekend on which no returns are logged does it too: as of Sunday, Friday's new
product got 122.67 where 498 were to come. That case does get the note on returns that stop.

### Bug 2: the more a new product sells, the less its high return rate is believed
An old product came back at 5% and a new one comes back at 40%, both evenly over days 1 to 20. The
report is as of the new one's tenth day.

    printf 'product,margin,return_cost\nold,10000,3000\nnew,10000,3000\n' > margins.csv
    printf '%s\n' segment,product,kind,start,end \
      's1,old,live,2025-03-01 21:00,2025-03-01 22:00' \
      's2,new,live,2025-03-22 21:00,2025-03-22 22:00' > schedule.csv
    { echo order,product,placed,quantity
      seq -f 'a%g,old,2025-03-01 21:10,1' 2000
      seq -f 'b%g,new,2025-03-22 21:10,1' 3000; } > orders.csv
    { echo order,returned,quantity
      for n in $(seq 100); do echo "a$n,$(date -I -d "2025-03-02 +$((n % 20)) days"),1"; done
      for n in $(seq 1200); do echo "b$n,$(date -I -d "2025-03-23 +$((n % 20)) days"),1"; done
    } > returns.csv
    airtime . --as-of 2025-04-01

**The right answer** is about 600 expected returns for `new`, and second place. README.md says that a
code with little history "follows the channel's timing, scaled by its own returns so far". Half of the
older returns came after day 10, and `new` has had 600 by then. `--as-of 2025-04-11` shows the outcome:
600 more came back, and it's second with 14,400,000 won.

**The program** expects 102.39, and ranks `new` first with 20,868,000 won. More evidence makes it worse:

| Units sold | Back so far | Truly to come | Expected returns | Share of the truth |
|-|-|-|-|-|
| 200 | 40 | 40 | 15.61 | 39% |
| 1,000 | 200 | 200 | 54.10 | 27% |
| 3,000 | 600 | 600 | 102.39 | 17% |
| 20,000 | 4,000 | 4,000 | 454.51 | 11% |

On a large channel it takes a new season. With 100 products that come back at about 5%, 20 new ones
that come back at about 40% got 40% of the last two weeks' airtime. Their expected returns were 25% too
low with 45 days of orders, and 14% too low with a year's. The older products' were within 3%. One new
product on a large channel suffers little: test/year.py's dud is 7% low with just the last 45 days.

### For the owner to decide
Each of these was seen, and had no note about it.
- **A very short segment wins on its tail.** A product sells one unit a minute all day, on air or not.
  Its 2-minute spot is credited with 32 orders, and ranks above an hour's show that sold 600 at the
  same margin. Should a tail depend on the segment's length, or the usual demand be taken off?
- **One second of a rival can set a whole hour's slot average.** A weak show's end was moved from
  21:00:00 to 21:00:01. The slot average of the next week's 21:00 show fell from 100,000 to 9,997, and
  its "Above slot" went from -50,000 to 40,003. Should a slot need some least amount of airtime?
- **Two ditto marks swallow the orders between them.** With a lone `"` in an ignored column of rows 11
  and 91, a file of 100 orders was read as 20. That's valid CSV, and Excel wouldn't write it that way.
- **Lost notes exit with 0.** `airtime sample 2>/dev/full` prints the whole report without its note on
  days off the air. README.md gives 3 "if output was lost", and doesn't say whether notes count.

### What else was tried, and was right
- Short and partial dates in `from` and `placed`, such as `250304`, `2025-03` and Excel's `45720`, and
  amounts such as `(500)`, `1e3` and `₩12,000`. Those are refused, and not misread.
- Order ids of 11 to 20 digits in the CSV, control characters in the table, and other time zones.
- The orders report fed back as orders.csv, a named pipe as a file, and a closed standard output.
- Size: a 4.6 GB orders.csv with an address column took 6 s and 5.2 GB. 500,000 segments of 50,000
  codes, half of them joined by `same_as`, took 13 s with 2 million orders, and 21 s with a 30-day tail.

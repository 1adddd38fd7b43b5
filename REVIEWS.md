# Reviews

## 2027-01-07, of e30e010
One bug was found, in the forecast.

### Bug: a few early returns make a new product's every unit an expected return
A product that has just aired for the first time has 4% of its orders canceled that day. The
channel's older orders came back at 20%, all on days 3 to 22. In an empty folder:

    printf 'product,margin,return_cost\nold,10000,3000\nnew,10000,3000\n' > margins.csv
    printf '%s\n' segment,product,kind,start,end \
      's1,old,live,2025-03-01 00:00,2025-03-01 23:00' \
      's2,new,live,2025-04-05 21:00,2025-04-05 22:00' > schedule.csv
    { echo order,product,placed,quantity
      seq -f 'a%g,old,2025-03-01 21:10,1' 20000
      seq -f 'b%g,new,2025-04-05 21:10,1' 1000; } > orders.csv
    { echo order,returned,quantity
      for n in $(seq 4000); do printf 'a%d,2025-03-%02d,1\n' $n $((4 + n % 20)); done
      seq -f 'b%g,2025-04-05,1' 40; } > returns.csv
    airtime . --as-of 2025-04-05

**The right answer** is about 200 expected returns for `new`, or somewhat more, and a profit of
several million won. SPEC.md says that it "learns from older orders how many recent ones will
probably come back". One in five of those did, and 96% of this product's buyers have kept it so far.
README.md says that a code's own returns scale its forecast, but no owner would take 4% for certainty
that all the rest will come back.

**The program** expects all 960 remaining units back, and shows a loss of 3,000,000 won, with no note.
It says the same as of each of the next two days. Fewer cancellations are enough to do harm:

| Canceled, of 1,000 | Expected returns | Expected profit | Rank |
|-|-|-|-|
| 0 | 200.00 | 7,400,000 | 1 |
| 5 | 379.99 | 4,994,825 | 2 |
| 20 | 825.72 | -993,940 | 2 |
| 40 | 960.00 | -3,000,000 | 2 |

It's still 960 if 20 of the older returns are moved to their order's own day, and 739.87 if 100 are.
It also happens in test/year.py's year of 5.6 million orders. Give the show at 20:00 on 31 December
and its 956 orders a new code, and return 30 of them that day. Its expected returns go from 148.91 to
all 926, and it comes last of 203.

### For the owner to decide
Each of these was seen, and gave a misleading figure with no note. README.md or NOTES.md allows them.
- **A product's sales move its own slot average,** through its rivals' forecasts. In sample/, 1,000
  more pan orders at 2025-10-10 21:30, with no returns, take pan's from 4,266 to 4,435. README.md
  said that only its returns could, and called that proved. Should the rivals' forecasts leave it out?
- **One product's missing rows aren't noticed.** Of two products, the worse came first when its
  returns were left out, and also when the better one's orders stopped halfway.
- **Returns exported twice count twice,** as long as the orders have enough units. With two units in
  each order and returns.csv's rows repeated, all returns doubled.
- **One returned bulk order skews the forecast.** A background order of 5,000 units that came back
  took its product's expected returns from 24 to 241, and its rival's from 6 to 11.
- **A heading that isn't recognized drops its column.** With `Fee (won)`, the products report ranks
  without fees, and only the fees report would say so. With `Main code` for `same_as`, nothing does.
- **A file that's cut inside its last cell is read as whole,** so a margin of 2000 became 20.
- **The CSV leaves a code such as `MAR1` unmarked,** though it marks `00123` and `3-4`. The csv
  library's documentation says that a spreadsheet reads it as a date. That wasn't tried in Excel.

### What else was tried, and was right
- 400 random channels against a separate model, written for this review: credit at the edges of
  segments and tails, changing margins, fees, `same_as`, `--as-of`, slot averages, places, ties and
  the needed fee. The model took expected losses from the orders report.
- About 60 ways to write a time or a date, the options at their limits, and `same_as` refusals.
- Byte-order marks, CR LF, CP949, UTF-16, stray quotes, blank rows, a file joined to itself, and codes
  that look like numbers or formulas.
- Folders and files reached through links, a folder inside another, and a full disk.
- Size: 5.6 million orders took 5 s and 1.1 GB, even with a 30-day tail. With 300,000 more codes and
  `--return-days 365` they took 9 s and 4 GB. One order with 100,000 return rows took 3 s.

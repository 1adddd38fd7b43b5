// Products that have several codes.
import server/scenarios { CommandResult }
import ../input { Files }
import ../main { notes_in, rows_in, run_on }
import ./folders { no_returns }

// Order a4 is for the pan's old code, while the new one is on air.
const two_pans = Files {
  margins: """
    product,name,margin,return_cost,same_as
    pan1,Pan set,12000,3000,pan2
    pot,Stock pot,10000,2000,
    pan2,Pan set with lid,15000,3000,
    """,
  schedule: """
    segment,product,kind,start,end
    s1,pan1,live,2025-03-04 10:00,2025-03-04 11:00
    s2,pot,live,2025-03-05 20:00,2025-03-05 21:00
    s3,pot,live,2025-03-11 10:00,2025-03-11 11:00
    s4,pan2,rerun,2025-03-12 20:00,2025-03-12 20:30
    """,
  orders: """
    order,product,placed,quantity
    a1,pan1,2025-03-04 10:05,4
    a2,pan1,2025-03-04 10:40,3
    b1,pot,2025-03-05 20:10,6
    b2,pot,2025-03-11 10:10,3
    a3,pan2,2025-03-12 20:10,5
    a4,pan1,2025-03-12 20:15,1
    b3,pot,2025-03-12 23:00,1
    """,
  returns: "order,returned,quantity\na1,2025-03-08,1",
}

test "a product has one row for all its codes" with scenarios {
  expected = """
    Products by expected profit per minute, against their slots
    As of 2025-03-12. Money is in won, and returns are in units.

                                              Units   Actual  Expected  Expected   Profit     Slot   Above  Slot
    Rank  Product  Name              Minutes   sold  returns   returns    profit  /minute  /minute    slot  basis
       1  pan2     Pan set with lid       90     12        1      0.00   144,000    1,600      667     933  weekday and hour
       2  pot      Stock pot             120      9        0      0.00    90,000      750    1,825  -1,075  weekday and hour

    """
  expect run_on(two_pans).stdout == expected
}

test "a product's row has the fees of all its codes" with scenarios {
  schedule = """
    segment,product,kind,start,end,fee
    s1,pan1,live,2025-03-04 10:00,2025-03-04 11:00,30000
    s2,pot,live,2025-03-05 20:00,2025-03-05 21:00,
    s3,pot,live,2025-03-11 10:00,2025-03-11 11:00,6000
    s4,pan2,rerun,2025-03-12 20:00,2025-03-12 20:30,12001
    """
  expected = """
    The fee that each product pays, and the fee that it needs to match its slots
    As of 2025-03-12. Money is in won, and returns are in units.

                                              Units   Actual  Expected    Sales             Slot    Paid   Needed  Slot
    Rank  Product  Name              Minutes   sold  returns   returns   profit    Fees  /minute   /hour    /hour  basis
       1  pan2     Pan set with lid       90     12        1      0.00  144,000  42,001      733  28,001  -52,020  weekday and hour
       2  pot      Stock pot             120      9        0      0.00   90,000   6,000    2,275   3,000   91,500  weekday and hour

    """
  expect run_on(Files { ..two_pans, schedule }, "--show fees").stdout == expected
}

test "segments and sources list each code as it's written" with scenarios {
  segments = """
    Segments by expected profit per minute, against their slots
    As of 2025-03-12. Money is in won, and returns are in units.

                                                                       Units   Actual  Expected  Expected   Profit     Slot   Above  Slot
    Rank  Segment  Day  Start                Source  Product  Minutes   sold  returns   returns    profit  /minute  /minute    slot  basis
       1  s4       Wed  2025-03-12 20:00:00  rerun   pan2          30      5        0      0.00    75,000    2,500    1,000   1,500  weekday and hour
       2  s1       Tue  2025-03-04 10:00:00  live    pan1          60      7        1      0.00    69,000    1,150      500     650  weekday and hour
       3  s3       Tue  2025-03-11 10:00:00  live    pot           60      3        0      0.00    30,000      500    1,150    -650  weekday and hour
       4  s2       Wed  2025-03-05 20:00:00  live    pot           60      6        0      0.00    60,000    1,000    2,500  -1,500  weekday and hour

    """
  sources = """
    Each product's orders, from live segments, reruns and background demand
    As of 2025-03-12. Money is in won, and returns are in units.

                                                   Units   Actual  Expected    Gross  Actual  Expected  Expected
    Product  Name              Source      Orders   sold  returns   returns   margin    loss      loss    profit
    pan1     Pan set           live             2      7        1      0.00   84,000  15,000         0    69,000
    pan1     Pan set           background       1      1        0      0.00   12,000       0         0    12,000
    pot      Stock pot         live             2      9        0      0.00   90,000       0         0    90,000
    pot      Stock pot         background       1      1        0      0.00   10,000       0         0    10,000
    pan2     Pan set with lid  rerun            1      5        0      0.00   75,000       0         0    75,000
                               total            7     23        1      0.00  271,000  15,000         0   256,000

    """
  expect run_on(two_pans, "--show segments").stdout == segments
  expect run_on(two_pans, "--show sources").stdout == sources
}

test "a main code that never aired names the row, which ties by its earliest code" with scenarios {
  margins = """
    product,name,margin,return_cost,from,same_as
    pot,Stock pot,6000,0,,pot
    pan3,Pan trio,9000,0,,pan3
    pan2,Pan duo,9000,0,,
    pan2,Pan duo,4000,0,2025-03-10,pan3
    pan1,Pan,6000,0,,pan3
    """
  orders = """
    order,product,placed,quantity
    a1,pan1,2025-03-04 10:05,2
    b1,pot,2025-03-05 20:10,4
    b2,pot,2025-03-11 10:10,2
    a2,pan2,2025-03-12 20:10,3
    b3,pot,2025-03-12 23:00,1
    """
  expect run_on(Files { ..two_pans, margins, orders, returns: no_returns }, "--csv").stdout
    == "\u{feff}rank,product,product_name,minutes,units,actual_returns,expected_returns,"
      + "expected_profit,profit_per_minute,slot_per_minute,above_slot,slot_basis\r\n"
      + "1,pan3,Pan trio,90,5,0,0.00,24000,267,267,0,weekday and hour\r\n"
      + "1,pot,Stock pot,120,6,0,0.00,36000,300,300,0,weekday and hour\r\n"
}

// Both pans air on Tuesdays at 10. The pot earns 1,000 a minute, at another hour.
test "neither a product nor its segments are judged against its other codes" with scenarios {
  folder = Files {
    ..two_pans,
    schedule: two_pans.schedule.replace("s3,pot", "s3,pan2"),
    orders: two_pans.orders.replace("b2,pot", "b2,pan2"),
  }

  expect rows_in(run_on(folder)) == [
    "1 pan2 Pan set with lid 150 15 1 0.00 189,000 1,260 1,000 260 whole channel",
    "2 pot Stock pot 60 6 0 0.00 60,000 1,000 2,500 -1,500 weekday and hour",
  ]

  expect rows_in(run_on(folder, "--show segments"))[1..3] == [
    "2 s1 Tue 2025-03-04 10:00:00 live pan1 60 7 1 0.00 69,000 1,150 1,000 150 whole channel",
    "3 s3 Tue 2025-03-11 10:00:00 live pan2 60 3 0 0.00 45,000 750 1,000 -250 whole channel",
  ]
}

test "one product with several codes has nothing to be ranked against" with scenarios {
  folder = Files { ..two_pans, margins: two_pans.margins.replace("2000,\n", "2000,pan2\n") }
  result = run_on(folder)
  expect rows_in(result) == ["pan2 Pan set with lid 210 21 1 0.00 234,000 1,114 no other product"]
  expect notes_in(result)
    .has("only one product is ranked, so there's no slot average to rank it against")
  expect rows_in(run_on(folder, "--show segments")).count(row => row.ends_with("no other product"))
    == 4
}

test "a wrong same_as exits with 1, and names its line and its codes" with scenarios {
  (wrong, message) = each(
    (
      two_pans.margins.replace("3000,pan2", "3000,pan9"),
      "line 2: same_as for pan1 is pan9, which isn't in margins.csv",
    ),
    (
      "{two_pans.margins}pan3\npan3,Pan trio,16000,3000,",
      "line 2: same_as for pan1 is pan2, which is itself the same as pan3",
    ),
    (
      "product,margin,from,same_as\npan1,12000,,pan2\npan1,11000,2025-03-10,pot\n"
        + "pot,10000,,\npan2,15000,,",
      "line 3: same_as for pan1 is pot, but an earlier row has pan2",
    ),
  )

  expect run_on(Files { ..two_pans, margins: wrong })
    == CommandResult { exit_code: 1, stderr: "airtime: margins.csv, {message}\n" }
}

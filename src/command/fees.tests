// The fees that suppliers pay, and the report on them.
import server/scenarios
import ../input { Files }
import ../main { run_on }
import ./folders { two_shows }

// The tour sells nothing, s2 has a cost, and s5 isn't ranked.
const paid_shows = Files {
  margins: """
    product,name,margin,return_cost
    pan,Pan,6000,3000
    coat,Coat,12000,6000
    tour,Tour,0,
    """,
  schedule: """
    segment,product,kind,start,end,fee
    s1,pan,live,2025-03-03 21:00,2025-03-03 22:00,"90,000"
    s2,coat,live,2025-03-10 21:00,2025-03-10 22:00,-30000
    s3,tour,live,2025-03-17 21:00,2025-03-17 21:30,30000
    s4,pan,rerun,2025-03-17 21:30,2025-03-17 21:40,
    s5,tour,live,2025-03-24 21:00,2025-03-24 22:00,9000000
    """,
  orders: """
    order,product,placed,quantity
    a,pan,2025-03-03 21:05,10
    b,coat,2025-03-10 21:05,10
    c,pan,2025-03-17 21:35,1
    d,coat,2025-03-17 23:00,1
    """,
  returns: "order,returned,quantity\na,2025-03-05,2",
}

test "fees count for their product, and in the others' slot averages" with scenarios {
  expected = """
    Products by expected profit per minute, against their slots
    As of 2025-03-17. Money is in won, and returns are in units.

                                  Units   Actual  Expected           Expected   Profit     Slot  Above  Slot
    Rank  Product  Name  Minutes   sold  returns   returns     Fees    profit  /minute  /minute   slot  basis
       1  pan      Pan        70     11        2      0.00   90,000   138,000    1,971    1,333    638  weekday and hour
       2  coat     Coat       60     10        0      0.00  -30,000    90,000    1,500    1,680   -180  weekday and hour
       3  tour     Tour       30      0        0      0.00   30,000    30,000    1,000    1,754   -754  weekday and hour

    """
  expect run_on(paid_shows).stdout == expected
}

test "each ranked segment shows its own fee" with scenarios {
  expected = """
    Segments by expected profit per minute, against their slots
    As of 2025-03-17. Money is in won, and returns are in units.

                                                                       Units   Actual  Expected           Expected   Profit     Slot  Above  Slot
    Rank  Segment  Day  Start                Source  Product  Minutes   sold  returns   returns     Fees    profit  /minute  /minute   slot  basis
       1  s1       Mon  2025-03-03 21:00:00  live    pan           60     10        2      0.00   90,000   132,000    2,200    1,333    867  weekday and hour
       2  s2       Mon  2025-03-10 21:00:00  live    coat          60     10        0      0.00  -30,000    90,000    1,500    1,680   -180  weekday and hour
       3  s4       Mon  2025-03-17 21:30:00  rerun   pan           10      1        0      0.00        0     6,000      600    1,333   -733  weekday and hour
       4  s3       Mon  2025-03-17 21:00:00  live    tour          30      0        0      0.00   30,000    30,000    1,000    1,754   -754  weekday and hour

    """
  expect run_on(paid_shows, "--show segments").stdout == expected
}

test "a fee column gives the rankings a column for fees, even if it's empty" with scenarios {
  folder = Files { ..two_shows, schedule: "segment,product,kind,start,end,fee" }
  expect run_on(folder, "--csv --show {each("products", "segments")}").stdout
    .contains(",expected_returns,fees,expected_profit,")
}

test "says what each product pays, and what it needs to" with scenarios {
  expected = """
    The fee that each product pays, and the fee that it needs to match its slots
    As of 2025-03-17. Money is in won, and returns are in units.

                                  Units   Actual  Expected    Sales              Slot     Paid   Needed  Slot
    Rank  Product  Name  Minutes   sold  returns   returns   profit     Fees  /minute    /hour    /hour  basis
       1  pan      Pan        70     11        2      0.00   48,000   90,000    1,333   77,143   38,838  weekday and hour
       2  coat     Coat       60     10        0      0.00  120,000  -30,000    1,680  -30,000  -19,200  weekday and hour
       3  tour     Tour       30      0        0      0.00        0   30,000    1,754   60,000  105,240  weekday and hour

    """
  expect run_on(paid_shows, "--show fees").stdout == expected
}

test "a product with no slot average needs no particular fee" with scenarios {
  schedule = "segment,product,kind,start,end\ns1,pan,live,2025-03-03 21:00,2025-03-03 22:00"
  expect run_on(Files { ..two_shows, schedule }, "--show fees --csv").stdout
    == "\u{feff}rank,product,product_name,minutes,units,actual_returns,expected_returns,"
      + "sales_profit,fees,slot_per_minute,paid_per_hour,needed_per_hour,slot_basis\r\n"
      + ",pan,,60,10,2,0.00,42000,0,,0,,no other product\r\n"
}

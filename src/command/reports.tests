// What the products, segments, sources and orders reports show, in a terminal and as CSV.
import server/scenarios { CommandResult }
import ../input { Files }
import ../main { rows_in, run_on, table_in }
import ./folders { three_shows }

test "ranks the products" with scenarios {
  expected = """
    Products by expected profit per minute, against their slots
    As of 2025-03-03. Money is in won, and returns are in units.

                                      Units   Actual  Expected  Expected   Profit     Slot  Above  Slot
    Rank  Product  Name      Minutes   sold  returns   returns    profit  /minute  /minute   slot  basis
       1  coat     =Coat          90     12        2      4.00   144,000    1,600    1,000    600  weekday and hour
       2  pan      프라이팬       60     20       10      0.00    60,000    1,000    1,600   -600  weekday and hour

    """
  expect run_on(three_shows, "--as-of 2025-03-03") == CommandResult { stdout: expected }
}

test "ranks the segments" with scenarios {
  expect rows_in(run_on(three_shows, "--as-of 2025-03-03 --show segments")) == [
    "1 s2 Mon 2025-01-13 21:00:00 rerun coat 30 4 2 0.00 48,000 1,600 1,000 600 weekday and hour",
    "1 s3 Mon 2025-03-03 21:00:00 live coat 60 8 0 4.00 96,000 1,600 1,000 600 weekday and hour",
    "3 s1 Mon 2025-01-06 21:00:00 live pan 60 20 10 0.00 60,000 1,000 1,600 -600 weekday and hour",
  ]
}

test "adds up each product's orders by their source" with scenarios {
  expect table_in(run_on(three_shows, "--as-of 2025-03-03 --show sources")) == [
    "Units Actual Expected Gross Actual Expected Expected",
    "Product Name Source Orders sold returns returns margin loss loss profit",
    "pan 프라이팬 live 1 20 10 0.00 120,000 60,000 0 60,000",
    "coat =Coat live 1 8 0 4.00 240,000 0 144,000 96,000",
    "coat =Coat rerun 1 4 2 0.00 120,000 72,000 0 48,000",
    "coat =Coat background 1 2 0 1.00 60,000 0 36,000 24,000",
    "tea Tea background 30 60 30 0.00 60,000 30,000 0 30,000",
    "total 34 94 42 5.00 600,000 162,000 180,000 258,000",
  ]
}

test "lists each order's credit" with scenarios {
  options = "--as-of 2025-03-03 --show orders"
  rows = rows_in(run_on(three_shows, options))
  expect rows.size == 34
  expect rows[..4] == [
    "a 2025-01-06 21:00:00 pan live s1 20 10 0.00 120,000 60,000 0 60,000",
    "b 2025-01-13 21:59:00 coat rerun s2 4 2 0.00 120,000 72,000 0 48,000",
    "c 2025-03-03 20:59:59 coat background 2 0 1.00 60,000 0 36,000 24,000",
    "d 2025-03-03 21:10:00 coat live s3 8 0 4.00 240,000 0 144,000 96,000",
  ]

  short_tail = rows_in(run_on(three_shows, "{options} --tail-minutes 29"))
  expect short_tail[1].contains(" coat background 4 ")
}

test "CSV keeps a spreadsheet from reading an id as a number" with scenarios {
  folder = Files { ..three_shows, orders: "{three_shows.orders}\n007,pan,2025-03-01 10:00,1" }
  expect run_on(folder, "--csv --show orders").stdout.contains(`"'007","2025-03-01 10:00:00",`)
}

// The writer quotes a whole row if any of its cells begins with a sign.
test "CSV has plain numbers, and no name runs as a formula" with scenarios {
  expected = "\u{feff}rank,product,product_name,minutes,units,actual_returns,expected_returns,"
    + "expected_profit,profit_per_minute,slot_per_minute,above_slot,slot_basis\r\n"
    + `"1","coat","'=Coat","90","12","2","4.00","144000","1600","1000","600","weekday and hour"`
    + "\r\n"
    + `"2","pan","프라이팬","60","20","10","0.00","60000","1000","1600","-600","weekday and hour"`
    + "\r\n"
  expect run_on(three_shows, "--as-of 2025-03-03 --csv") == CommandResult { stdout: expected }
}

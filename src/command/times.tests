// How times are read, and where a tail, a day and today end.
import server/scenarios { CommandResult }
import ../input { Files }
import ../main { rows_in, run_on }
import ./folders { no_returns, three_shows, two_shows }

test "by default a tail is 30 minutes, and a return may take 30 days" with scenarios {
  folder = Files {
    ..three_shows,
    orders: "{three_shows.orders}\ne,pan,2025-01-06 22:29:59,1\nf,pan,2025-01-06 22:30,1",
    returns: "{three_shows.returns}\ne,2025-02-05,1\nf,2025-02-06,1",
  }

  rows = rows_in(run_on(folder, "--as-of 2025-03-03 --show orders"))
  expect rows.last_items(2).map(row => row.words().get(4) else "") == ["live", "background"]
  expect run_on(folder, "--as-of 2025-03-03").stderr
    .starts_with("airtime: note: 1 return took longer than --return-days 30.")
}

test "a tail runs on under another product's show, and gives way to its own rerun" with scenarios {
  folder = Files {
    margins: two_shows.margins,
    schedule: """
      segment,product,kind,start,end
      s1,pan,live,2025-03-03 21:00,2025-03-03 22:00
      s2,coat,live,2025-03-03 22:00,2025-03-03 22:05
      s3,pan,rerun,2025-03-03 22:05,2025-03-03 22:30
      """,
    orders: """
      order,product,placed,quantity
      a,pan,2025-03-03 22:04:59,1
      b,pan,2025-03-03 22:05,2
      c,coat,2025-03-03 22:14:59,3
      d,coat,2025-03-03 22:15,4
      e,pan,2025-03-03 22:39:59,5
      f,pan,2025-03-03 22:40,6
      """,
    returns: no_returns,
  }

  expect rows_in(run_on(folder, "--show orders --tail-minutes 10")) == [
    "a 2025-03-03 22:04:59 pan live s1 1 0 0.00 6,000 0 0 6,000",
    "b 2025-03-03 22:05:00 pan rerun s3 2 0 0.00 12,000 0 0 12,000",
    "c 2025-03-03 22:14:59 coat live s2 3 0 0.00 36,000 0 0 36,000",
    "d 2025-03-03 22:15:00 coat background 4 0 0.00 48,000 0 0 48,000",
    "e 2025-03-03 22:39:59 pan rerun s3 5 0 0.00 30,000 0 0 30,000",
    "f 2025-03-03 22:40:00 pan background 6 0 0.00 36,000 0 0 36,000",
  ]
}

test "--as-of takes in the last second of its day, and no more" with scenarios {
  orders = "{three_shows.orders}\ne,pan,2025-03-03 23:59:59,1\nf,pan,2025-03-04 00:00,1"
  rows = rows_in(run_on(Files { ..three_shows, orders }, "--as-of 2025-03-03 --show orders"))
  expect rows.last()?.starts_with("e ") == true
}

// It's 18:00 in Korea. The files were saved at 07:00, and an order's hour may be mistyped.
test "a segment from today isn't ranked before its orders can be in" with scenarios {
  evening = Files {
    ..three_shows,
    schedule: "{three_shows.schedule}\ntonight,pan,live,2027-03-01 21:00,2027-03-01 22:00",
    orders: "{three_shows.orders}\ne,tea,2027-03-01 {each("06:59", "23:30")},1",
  }

  result = run_on(evening, "--show segments{each("", " --as-of 2027-03-01")}")
  expect result.stdout.contains(" s3 ") and not result.stdout.contains("tonight")

  morning = Files {
    ..three_shows,
    schedule: "{three_shows.schedule}\nbreakfast,pan,live,2027-03-01 07:00,2027-03-01 08:00",
    orders: "{three_shows.orders}\ne,tea,2027-03-01 06:59,1",
  }

  expect not run_on(morning, "--show segments --as-of 2027-03-01").stdout.contains("breakfast")
}

test "every file may have one-digit hours, as a spreadsheet saves them" with scenarios {
  folder = Files {
    margins: two_shows.margins,
    schedule: """
      segment,product,kind,start,end
      s1,pan,live,2025-03-04 0:00,2025-03-04 1:00
      s2,coat,rerun,2025-03-04 9:00,2025-03-04 10:00
      """,
    orders: """
      order,product,placed,quantity
      a,pan,2025-03-04 0:00,10
      b,pan,2025-03-04 1:29:59,1
      c,pan,2025-03-04 1:30,1
      d,coat,2025-03-04 8:59:60,1
      e,coat,2025-03-04 9:05,10
      f,coat,2025-03-04 0:10+00:00,1
      """,
    returns: "order,returned,quantity\na,2025-03-04 7:00,2",
  }

  expect rows_in(run_on(folder, "--show orders")) == [
    "a 2025-03-04 00:00:00 pan live s1 10 2 0.00 60,000 18,000 0 42,000",
    "b 2025-03-04 01:29:59 pan live s1 1 0 0.00 6,000 0 0 6,000",
    "c 2025-03-04 01:30:00 pan background 1 0 0.00 6,000 0 0 6,000",
    "d 2025-03-04 08:59:59 coat background 1 0 0.00 12,000 0 0 12,000",
    "e 2025-03-04 09:05:00 coat rerun s2 10 0 0.00 120,000 0 0 120,000",
    "f 2025-03-04 09:10:00 coat rerun s2 1 0 0.00 12,000 0 0 12,000",
  ]
}

test "a refused time with a one-digit hour is quoted as it was written" with scenarios {
  orders = "{two_shows.orders}\nc,pan,2025-03-10 9:5,1"
  expect run_on(Files { ..two_shows, orders }) == CommandResult {
    exit_code: 1,
    stderr: "airtime: orders.csv, line 4: placed must be a time such as 2025-03-04 21:30, "
      + "but is \"2025-03-10 9:5\"\n",
  }

  schedule = "{two_shows.schedule}\ns3,pan,live,2025-03-04 8:00,2025-03-04 8:59:60"
  expect run_on(Files { ..two_shows, schedule, orders }) == CommandResult {
    exit_code: 1,
    stderr: "airtime: schedule.csv, line 4: end must be in whole seconds, "
      + "but is \"2025-03-04 8:59:60\"\n",
  }
}

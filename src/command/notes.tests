// The notes that the command prints, in the order in which it prints them.
import server/scenarios { CommandResult, run_command, wait }
import ../input { Files }
import ../main { notes_in, rows_in, run_on, with_folder }
import ../report { View }
import ./folders { no_returns, no_segments, three_shows, two_shows }

test "notes go to standard error" with scenarios {
  result = run_on(three_shows)
  expect result.exit_code == 0
  expect result.stderr
    == "airtime: note: 1 segment isn't ranked, as orders.csv doesn't cover "
      + "the whole airtime and tail\n"
}

// s0 is from before the orders. The tail of s2 ends at midnight, and that of s3 after it.
test "a note counts apart the segments that --as-of leaves out" with scenarios {
  folder = Files {
    margins: "product,margin,return_cost\ncoat,10000,3000\npan,10000,3000",
    schedule: """
      segment,product,kind,start,end
      s0,coat,live,2025-02-28 21:00,2025-02-28 22:00
      s1,pan,live,2025-03-01 21:00,2025-03-01 22:00
      s2,coat,live,2025-03-02 22:30,2025-03-02 23:30
      s3,pan,live,2025-03-02 23:30,2025-03-02 23:50
      s4,coat,live,2025-03-08 21:00,2025-03-08 22:00
      """,
    orders: """
      order,product,placed,quantity
      a,pan,2025-03-01 21:05,6
      b,coat,2025-03-02 22:40,12
      c,pan,2025-03-02 23:40,3
      d,coat,2025-03-08 21:10,5
      e,pan,2025-03-09 12:00,1
      """,
    returns: no_returns,
  }

  result = run_on(folder, "--show segments --as-of 2025-03-02")
  expect rows_in(result) == [
    "1 s2 Sun 2025-03-02 22:30:00 live coat 60 12 0 0.00 120,000 2,000 1,000 1,000 whole channel",
    "2 s1 Sat 2025-03-01 21:00:00 live pan 60 6 0 0.00 60,000 1,000 2,000 -1,000 whole channel",
  ]

  uncovered = "1 segment isn't ranked, as orders.csv doesn't cover the whole airtime and tail"
  left_out = "ranked, as --as-of leaves out some of the airtime or tail"
  expect notes_in(result)[..2] == [uncovered, "2 segments aren't {left_out}"]
  expect notes_in(run_on(folder, "--as-of 2025-03-03"))[..2]
    == [uncovered, "1 segment isn't {left_out}"]
}

const check_schedule = "If schedule.csv has a gap or stops early, the ranking is wrong"

fn one_day_off_air(date: Str) -> Text {
  "airtime: note: 1 day has orders but no segment on air, first on {date}. {check_schedule}\n"
}

test "a note says if a mistyped year brings in segments from before the orders" with scenarios {
  folder = Files {
    ..three_shows,
    schedule: "{three_shows.schedule}\ns0,pan,live,2024-12-30 21:00,2024-12-30 22:00",
    orders: "{three_shows.orders}\ne,tea,2015-01-06 09:00,1",
  }

  expect run_on(folder, "--as-of 2025-03-03").stderr
    == "airtime: note: 1 ranked segment aired on days with no orders at all, first on "
      + "2024-12-30. If orders.csv has a gap or a mistyped date, the ranking is wrong\n"
      + one_day_off_air("2015-01-06")
}

test "a note counts the days that have orders but no segment, up to --as-of" with scenarios {
  (option, days) = each(("", "2 days have"), ("--as-of 2025-03-12", "1 day has"))
  orders = """
    {two_shows.orders}
    c,pan,2025-03-13 10:00,1
    d,coat,2025-03-11 10:00,1
    e,coat,2025-03-11 21:05,1
    f,coat,2025-03-03 08:00,1
    """
  result = run_on(Files { ..two_shows, orders }, option)
  expect rows_in(result) == [
    "1 coat 60 10 0 0.00 120,000 2,000 700 1,300 weekday and hour",
    "2 pan 60 10 2 0.00 42,000 700 2,000 -1,300 weekday and hour",
  ]

  expect notes_in(result)
    .has("{days} orders but no segment on air, first on 2025-03-11. {check_schedule}")
}

// The 4th has only an order in a tail, s3 runs into the 13th, and s4 isn't ranked.
test "a day is on air if any segment runs in it, but not by a tail" with scenarios {
  schedule = """
    segment,product,kind,start,end
    s1,pan,live,2025-03-03 23:00,2025-03-04 00:00
    s2,coat,live,2025-03-10 23:00,2025-03-11 00:00
    s3,pan,rerun,2025-03-12 23:30,2025-03-13 00:30
    s4,coat,live,2025-03-14 21:00,2025-03-14 22:00
    """
  orders = """
    order,product,placed,quantity
    a,pan,2025-03-03 23:05,10
    b,pan,2025-03-04 00:10,1
    c,coat,2025-03-10 23:05,10
    d,coat,2025-03-11 00:30,1
    e,coat,2025-03-13 12:00,1
    f,pan,2025-03-14 12:00,1
    """
  result = run_on(Files { ..two_shows, schedule, orders }, "--show orders")
  expect rows_in(result) == [
    "a 2025-03-03 23:05:00 pan live s1 10 2 0.00 60,000 18,000 0 42,000",
    "b 2025-03-04 00:10:00 pan live s1 1 0 0.00 6,000 0 0 6,000",
    "c 2025-03-10 23:05:00 coat live s2 10 0 0.00 120,000 0 0 120,000",
    "d 2025-03-11 00:30:00 coat background 1 0 0.00 12,000 0 0 12,000",
    "e 2025-03-13 12:00:00 coat background 1 0 0.00 12,000 0 0 12,000",
    "f 2025-03-14 12:00:00 pan background 1 0 0.00 6,000 0 0 6,000",
  ]

  expect notes_in(result)
    .has("1 day has orders but no segment on air, first on 2025-03-11. {check_schedule}")
}

test "an empty schedule gets that note with every report" with scenarios {
  folder = Files { ..two_shows, schedule: no_segments }
  expect notes_in(run_on(folder, "--show {each(View.all).name}{each("", " --csv")}"))
    .has("2 days have orders but no segment on air, first on 2025-03-03. {check_schedule}")
}

// The orders stop while the coat is on air.
test "a note says that only one product is ranked, though two have aired" with scenarios {
  result = run_on(two_shows)
  expect rows_in(result) == ["pan 60 10 2 0.00 42,000 700 no other product"]
  expect notes_in(result)
    .has("only one product is ranked, so there's no slot average to rank it against")
}

test "a note says if the return cost is under a heading that isn't read" with scenarios {
  margins = "product,margin,Return cost (won)\npan,6000,3000\ncoat,12000,6000"
  result = run_on(Files { ..two_shows, margins }, "--as-of 2025-03-10")
  expect rows_in(result) == [
    "1 coat 60 10 0 0.00 120,000 2,000 800 1,200 weekday and hour",
    "2 pan 60 10 2 0.00 48,000 800 2,000 -1,200 weekday and hour",
  ]

  expect notes_in(result)
    .has("margins.csv has no return_cost column, so returns are taken to cost nothing to handle")
}

// If these headings were read, the pan would pay a fee and be the same as the coat.
fn headed(fee: Str, same_as: Str) -> Files {
  Files {
    margins: "product,margin,return_cost,{same_as}\ncoat,10000,3000,\npan,10000,3000,coat",
    schedule: """
      segment,product,kind,start,end,{fee}
      s1,pan,live,2025-03-01 21:00,2025-03-01 22:00,900000
      s2,coat,live,2025-03-08 21:00,2025-03-08 22:00,
      """,
    orders: "order,product,placed,quantity\na,pan,2025-03-01 21:05,6\nb,coat,2025-03-08 21:10,12",
    returns: no_returns,
  }
}

test "every report has a note on a column that may be meant as fee" with scenarios {
  folder = headed("Fee (won)", "Main code")
  expect rows_in(run_on(folder, "--as-of 2025-03-08")) == [
    "1 coat 60 12 0 0.00 120,000 2,000 1,000 1,000 weekday and hour",
    "2 pan 60 6 0 0.00 60,000 1,000 2,000 -1,000 weekday and hour",
  ]

  note = `schedule.csv has a column "Fee (won)" that's ignored. If it's meant as fee, rename it`
  result = run_on(folder, "--show {each(View.all).name}{each("", " --csv")}")
  expect notes_in(result).filter(each => each.contains("that's ignored")) == [note]
}

test "a column that may be meant as same_as gets that note too" with scenarios {
  result = run_on(headed("Host", "Same as code"), "--show orders --as-of 2025-03-08")
  expect rows_in(result) == [
    "a 2025-03-01 21:05:00 pan live s1 6 0 0.00 60,000 0 0 60,000",
    "b 2025-03-08 21:10:00 coat live s2 12 0 0.00 120,000 0 0 120,000",
  ]

  expect notes_in(result).has(
    `margins.csv has a column "Same as code" that's ignored. If it's meant as same_as, rename it`
  )
}

test "a first heading that's on two lines is quoted on one, with no byte-order mark"
    with scenarios {
  schedule = "\u{feff}\"Fee\n(원)\",segment,product,kind,start,end"
  expect notes_in(run_on(Files { ..two_shows, schedule }))
    .has(`schedule.csv has a column "Fee\x0a(원)" that's ignored. If it's meant as fee, rename it`)
}

fn notes_on_today(result: CommandResult) -> List<Text> {
  notes_in(result).filter(note => note.starts_with("today isn't over"))
}

test "a note says if the report is as of today, and advises yesterday" with scenarios {
  advice: List<Text> = [
    "today isn't over, so expected returns may be too low: use --as-of 2027-02-28",
  ]
  expect notes_on_today(run_on(two_shows)).is_empty()
  expect notes_on_today(run_on(two_shows, "--as-of 2027-03-01")) == advice

  active_today = each(
    Files { ..two_shows, orders: "{two_shows.orders}\nc,pan,2027-03-01 08:59,1" },
    Files { ..two_shows, returns: "order,returned,quantity\na,2027-03-01,2" },
  )

  expect notes_on_today(run_on(active_today)) == advice
  expect notes_on_today(run_on(active_today, "--as-of 2027-02-28")).is_empty()
}

// It's 18:00 in Korea at first, and still 2027-03-01 in UTC at the end.
test "today ends at midnight in Korea" with scenarios {
  with_folder(two_shows, () => {
    wait(5h + 59m)
    expect notes_on_today(run_command("in --as-of 2027-03-01")).size == 1
    wait(1m)
    expect notes_on_today(run_command("in --as-of 2027-03-01")).is_empty()
    expect notes_on_today(run_command("in --as-of 2027-03-02"))
      == ["today isn't over, so expected returns may be too low: use --as-of 2027-03-01"]
  })
}

test "a note says if there are no returns at all" with scenarios {
  expect run_on(Files { ..three_shows, returns: no_returns }, "--as-of 2025-03-03").stderr
    == "airtime: note: none of the orders has come back, so no returns are expected. If "
      + "returns.csv is incomplete, the ranking is wrong\n"
}

// December's tea would have come back like January's.
test "a note says if the returns start later than the orders" with scenarios {
  folder = Files { ..three_shows, orders: "{three_shows.orders}\ne,tea,2024-12-02 09:00,60" }
  expect run_on(folder, "--as-of 2025-03-03").stderr
    == one_day_off_air("2024-12-02")
      + "airtime: note: nothing came back from 2024-12-02 to 2025-01-10, though returns were due. "
      + "If returns.csv starts late or has a gap, returns are too low\n"
}

// Half of the 40 coats from March are due back.
test "a note says if a mistyped year makes the orders look too old to come back" with scenarios {
  orders = "{three_shows.orders}\ne,coat,2025-03-03 21:20,30\nf,tea,2026-03-03 09:00,1"
  stderr = run_on(Files { ..three_shows, orders }).stderr
  expect stderr.starts_with(
    one_day_off_air("2026-03-03")
      + "airtime: note: about 20 units were due back after 2025-01-18, but "
  )

  expect stderr.ends_with(
    "none came back within --return-days. If returns.csv stops there, or a later date is "
      + "mistyped, returns are too low: use --as-of 2025-01-18\n"
  )
}

// One coat came back on 4 March, which was typed as the 24th. Half of the other 59 are due back.
test "a note says so too if a return's mistyped day is within --return-days" with scenarios {
  folder = Files {
    ..three_shows,
    orders: "{three_shows.orders}\ne,coat,2025-03-03 21:20,50",
    returns: "{three_shows.returns}\ne,2025-03-24,1",
  }

  stderr = run_on(folder).stderr
  expect stderr.contains("units were due back after 2025-01-18, but only 1 came back within ")
  expect stderr.ends_with("returns are too low: use --as-of 2025-01-18\n")
}

test "the fees report alone has a note if there's no fee column" with scenarios {
  usual = notes_in(run_on(two_shows))
  expect not usual.any(note => note.contains("fee"))
  expect notes_in(run_on(two_shows, "--show {each("segments", "sources", "orders")}")) == usual
  expect notes_in(run_on(two_shows, "--show fees{each("", " --csv")}"))
    == usual + ["schedule.csv has no fee column, so no fees are counted"]

  // It's the column that counts, and not what's in it.
  schedule = two_shows.schedule.replace("end", "end,fee").replace("22:00", "22:00,")
  expect notes_in(run_on(Files { ..two_shows, schedule }, "--show fees")) == usual
}

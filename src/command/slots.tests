// The slot averages that a ranking is judged by.
import server/scenarios
import ../input { Files }
import ../main { rows_in, run_on }
import ./folders { no_returns, two_shows }

const equal_margins = "product,margin\nkimchi,1000\nhat,1000\ncoat,1000\npan,1000"

test "a segment that crosses an hour is judged by its minutes in each, reruns included"
    with scenarios {
  folder = Files {
    margins: two_shows.margins,
    schedule: """
      segment,product,kind,start,end
      s1,pan,live,2025-03-03 21:30,2025-03-03 23:00
      s2,coat,live,2025-03-10 21:00,2025-03-10 22:00
      s3,coat,rerun,2025-03-10 22:00,2025-03-10 23:00
      """,
    orders: """
      order,product,placed,quantity
      a,pan,2025-03-03 21:35,30
      b,coat,2025-03-10 21:05,20
      c,coat,2025-03-10 22:05,5
      """,
    returns: no_returns,
  }

  expect rows_in(run_on(folder, "--show segments --as-of 2025-03-10")) == [
    "1 s2 Mon 2025-03-10 21:00:00 live coat 60 20 0 0.00 240,000 4,000 2,000 2,000 weekday and hour",
    "2 s1 Mon 2025-03-03 21:30:00 live pan 90 30 0 0.00 180,000 2,000 2,000 0 weekday and hour",
    "3 s3 Mon 2025-03-10 22:00:00 rerun coat 60 5 0 0.00 60,000 1,000 2,000 -1,000 weekday and hour",
  ]
}

test "a rival that overruns by a second doesn't set the next hour's average" with scenarios {
  folder = Files {
    margins: equal_margins,
    schedule: """
      segment,product,kind,start,end
      s1,kimchi,live,2025-03-01 20:00,2025-03-01 21:00:01
      s2,coat,live,2025-03-02 21:00,2025-03-02 22:00
      s3,pan,live,2025-03-08 21:00,2025-03-08 22:00
      """,
    orders: """
      order,product,placed,quantity
      a,kimchi,2025-03-01 20:00,600
      b,coat,2025-03-02 21:10,6000
      c,pan,2025-03-08 21:10,3000
      """,
    returns: no_returns,
  }

  expect rows_in(run_on(folder, "--as-of 2025-03-08")) == [
    "1 coat 60 6,000 0 0.00 6,000,000 100,000 49,989 50,011 hour only",
    "2 pan 60 3,000 0 0.00 3,000,000 50,000 99,975 -49,975 hour only",
    "3 kimchi 60.02 600 0 0.00 600,000 9,997 74,993 -64,996 whole channel",
  ]
}

test "a slot counts once its rivals have 10 minutes in it, all told" with scenarios {
  folder = Files {
    margins: equal_margins,
    schedule: """
      segment,product,kind,start,end
      s1,kimchi,live,2025-03-01 21:00,2025-03-01 21:04
      s2,hat,live,2025-03-01 21:04,2025-03-01 21:10
      s3,kimchi,live,2025-03-02 09:00,2025-03-02 09:09:59
      s4,coat,live,2025-03-08 21:00,2025-03-08 22:00
      s5,pan,live,2025-03-09 09:00,2025-03-09 10:00
      """,
    orders: """
      order,product,placed,quantity
      a,kimchi,2025-03-01 21:01,4
      b,hat,2025-03-01 21:05,12
      c,kimchi,2025-03-02 09:01,10
      d,coat,2025-03-08 21:10,300
      e,pan,2025-03-09 09:10,240
      """,
    returns: no_returns,
  }

  expect rows_in(run_on(folder, "--show segments --as-of 2025-03-09")) == [
    "1 s4 Sat 2025-03-08 21:00:00 live coat 60 300 0 0.00 300,000 5,000 1,600 3,400 weekday and hour",
    "2 s5 Sun 2025-03-09 09:00:00 live pan 60 240 0 0.00 240,000 4,000 4,076 -76 whole channel",
    "3 s2 Sat 2025-03-01 21:04:00 live hat 6 12 0 0.00 12,000 2,000 4,750 -2,750 weekday and hour",
    "4 s3 Sun 2025-03-02 09:00:00 live kimchi 9.98 10 0 0.00 10,000 1,002 4,000 -2,998 weekday and hour",
    "5 s1 Sat 2025-03-01 21:00:00 live kimchi 4 4 0 0.00 4,000 1,000 4,727 -3,727 weekday and hour",
  ]
}

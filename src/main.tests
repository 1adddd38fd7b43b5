// How tests run the real main on a simulated machine, whose date is 2027-03-01, and how it exits.
// The tests in command/ run it in this way too, with a file for each subject.
import server/scenarios { CommandResult, run_command, start_command, wait, write_file }

// Starts a new machine, whose folder `in` has just these files.
pub fn with_folder(files: Files, scene: fn()) {
  scenarios.run(main, autostart: false, () => {
    write_file("in/margins.csv", files.margins)
    write_file("in/schedule.csv", files.schedule)
    write_file("in/orders.csv", files.orders)
    write_file("in/returns.csv", files.returns)
    scene()
  })
}

pub fn run_on(files: Files, options: Str = "") -> CommandResult {
  var result = CommandResult {}
  with_folder(files, () => { result = run_command("in {options}") })
  result
}

// A report has its title, its date and a blank line, and then a table with two lines of headings.
const lines_above_table = 3
const lines_of_headings = 2

// The table's headings and rows, with one space between cells.
pub fn table_in(result: CommandResult) -> List<Text> {
  expect result.exit_code == 0
  result.stdout.lines()[lines_above_table..].map(line => line.words().list().join(" "))
}

pub fn rows_in(result: CommandResult) -> List<Text> { table_in(result)[lines_of_headings..] }

pub fn notes_in(result: CommandResult) -> List<Text> {
  expect result.exit_code == 0
  result.stderr.lines().map(line => "{line.trim_prefix("airtime: note: ")}")
}

const margins = """
  product,name,margin,return_cost
  pan,프라이팬,6000,
  coat,=Coat,30000,6000
  tea,Tea,1000,
  """

// All of these are on Mondays.
const shows = """
  segment,product,kind,start,end
  s1,pan,live,2025-01-06 21:00,2025-01-06 22:00
  s2,coat,rerun,2025-01-13 21:00,2025-01-13 21:30
  s3,coat,live,2025-03-03 21:00,2025-03-03 22:00
  """

// The 30 orders for tea are background demand. Half of all the old units came back on day 5, and
// that's also so of each product, so half of s3's 8 remaining coats are expected back.
fn orders() -> Text {
  var rows = """
    order,product,placed,quantity
    a,pan,2025-01-06 21:00,20
    b,coat,2025-01-13 21:59,4
    c,coat,2025-03-03 20:59:59,2
    d,coat,2025-03-03 21:10,8
    """
  for number in 0..30 { rows.add("\nt{number},tea,2025-01-06 09:00,2") }
  rows
}

fn returns() -> Text {
  var rows = "order,returned,quantity\na,2025-01-11,10\nb,2025-01-18,2"
  for number in 0..30 { rows.add("\nt{number},2025-01-11,1") }
  rows
}

fn with_tool(scene: fn()) {
  scenarios.run(main, autostart: false, () => {
    write_file("in/margins.csv", margins)
    write_file("in/schedule.csv", shows)
    write_file("in/orders.csv", orders())
    write_file("in/returns.csv", returns())
    scene()
  })
}

fn rows_of(view: Str) -> List<Text> { rows_in(run_command("in --as-of 2025-03-03 --show {view}")) }

test "nothing is expected back after --return-days" with scenarios {
  with_tool(() => {
    expect rows_of("sources --return-days 5").last()
      == "total 34 94 42 5.00 600,000 162,000 180,000 258,000"
    expect rows_of("sources --return-days 4").last()
      == "total 34 94 42 0.00 600,000 162,000 0 438,000"
  })
}

test "by default a tail is 30 minutes, and a return may take 30 days" with scenarios {
  with_tool(() => {
    write_file("in/orders.csv", "{orders()}\ne,pan,2025-01-06 22:29:59,1\nf,pan,2025-01-06 22:30,1")
    write_file("in/returns.csv", "{returns()}\ne,2025-02-05,1\nf,2025-02-06,1")
    expect rows_of("orders").last_items(2).map(row => row.words().get(4) else "")
      == ["live", "background"]
    expect run_command("in --as-of 2025-03-03").stderr
      .starts_with("airtime: note: 1 return took longer than --return-days 30.")
  })
}

test "--as-of takes in the last second of its day, and no more" with scenarios {
  with_tool(() => {
    write_file("in/orders.csv", "{orders()}\ne,pan,2025-03-03 23:59:59,1\nf,pan,2025-03-04 00:00,1")
    expect rows_of("orders").last()?.starts_with("e ") == true
  })
}

// It's 18:00 in Korea. The files were saved at 07:00, and an order's hour may be mistyped.
test "a segment from today isn't ranked before its orders can be in" with scenarios {
  with_tool(() => {
    write_file("in/schedule.csv", "{shows}\ntonight,pan,live,2027-03-01 21:00,2027-03-01 22:00")
    write_file("in/orders.csv", "{orders()}\ne,tea,2027-03-01 {each("06:59", "23:30")},1")
    result = run_command("in --show segments{each("", " --as-of 2027-03-01")}")
    expect result.stdout.contains(" s3 ") and not result.stdout.contains("tonight")

    write_file("in/schedule.csv", "{shows}\nbreakfast,pan,live,2027-03-01 07:00,2027-03-01 08:00")
    write_file("in/orders.csv", "{orders()}\ne,tea,2027-03-01 06:59,1")
    expect not run_command("in --show segments --as-of 2027-03-01").stdout.contains("breakfast")
  })
}

const two_shows = """
  segment,product,kind,start,end
  s1,pan,live,2025-03-03 21:00,2025-03-03 22:00
  s2,coat,live,2025-03-10 21:00,2025-03-10 22:00
  """

const two_orders = """
  order,product,placed,quantity
  a,pan,2025-03-03 21:05,10
  b,coat,2025-03-10 21:05,10
  """

// A channel that's too small for a forecast.
fn with_two_shows(scene: fn()) {
  with_tool(() => {
    write_file("in/margins.csv", "product,margin,return_cost\npan,6000,3000\ncoat,12000,6000")
    write_file("in/schedule.csv", two_shows)
    write_file("in/orders.csv", two_orders)
    write_file("in/returns.csv", "order,returned,quantity\na,2025-03-05,2")
    scene()
  })
}

test "every file may have one-digit hours, as a spreadsheet saves them" with scenarios {
  early_shows = """
    segment,product,kind,start,end
    s1,pan,live,2025-03-04 0:00,2025-03-04 1:00
    s2,coat,rerun,2025-03-04 9:00,2025-03-04 10:00
    """
  early_orders = """
    order,product,placed,quantity
    a,pan,2025-03-04 0:00,10
    b,pan,2025-03-04 1:29:59,1
    c,pan,2025-03-04 1:30,1
    d,coat,2025-03-04 8:59:60,1
    e,coat,2025-03-04 9:05,10
    f,coat,2025-03-04 0:10+00:00,1
    """
  with_two_shows(() => {
    write_file("in/schedule.csv", early_shows)
    write_file("in/orders.csv", early_orders)
    write_file("in/returns.csv", "order,returned,quantity\na,2025-03-04 7:00,2")
    expect rows_in(run_command("in --show orders")) == [
      "a 2025-03-04 00:00:00 pan live s1 10 2 0.00 60,000 18,000 0 42,000",
      "b 2025-03-04 01:29:59 pan live s1 1 0 0.00 6,000 0 0 6,000",
      "c 2025-03-04 01:30:00 pan background 1 0 0.00 6,000 0 0 6,000",
      "d 2025-03-04 08:59:59 coat background 1 0 0.00 12,000 0 0 12,000",
      "e 2025-03-04 09:05:00 coat rerun s2 10 0 0.00 120,000 0 0 120,000",
      "f 2025-03-04 09:10:00 coat rerun s2 1 0 0.00 12,000 0 0 12,000",
    ]
  })
}

test "a refused time with a one-digit hour is quoted as it was written" with scenarios {
  with_two_shows(() => {
    write_file("in/orders.csv", "{two_orders}\nc,pan,2025-03-10 9:5,1")
    expect run_command("in") == CommandResult {
      exit_code: 1,
      stderr: "airtime: orders.csv, line 4: placed must be a time such as 2025-03-04 21:30, "
        + "but is \"2025-03-10 9:5\"\n",
    }

    write_file("in/schedule.csv", "{two_shows}\ns3,pan,live,2025-03-04 8:00,2025-03-04 8:59:60")
    expect run_command("in") == CommandResult {
      exit_code: 1,
      stderr: "airtime: schedule.csv, line 4: end must be in whole seconds, "
        + "but is \"2025-03-04 8:59:60\"\n",
    }
  })
}

const launch_shows = """
  segment,product,kind,start,end
  s1,pan,live,2025-03-01 09:00,2025-03-01 10:00
  s2,coat,live,2025-04-05 22:00,2025-04-05 23:00
  """

// Rows for the orders `{prefix}0` and on, each with the cells that follow its id.
fn numbered(prefix: Str, count: Int, cells: fn(Int) -> Text) -> Text {
  var rows = ""
  for number in 0..count { rows.add("{prefix}{number},{cells(number)}\n") }
  rows
}

// Each of the pan's 40 orders has `units`, and `returned` of them come back on one of days 3 to 22.
fn with_launch(units: Int, returned: Int, more_orders: Str, more_returns: Str, scene: fn()) {
  pans = numbered("a", 40, _ => "pan,2025-03-01 09:10,{units}")
  back = numbered("a", 40, number => "{march(4 + number % 20)},{returned}")
  with_tool(() => {
    write_file("in/margins.csv", "product,margin,return_cost\ncoat,10000,3000\npan,10000,3000")
    write_file("in/schedule.csv", launch_shows)
    write_file("in/orders.csv", "order,product,placed,quantity\n{pans}{more_orders}")
    write_file("in/returns.csv", "order,returned,quantity\n{back}{more_returns}")
    scene()
  })
}

test "a new product that's canceled on its first night isn't all expected back" with scenarios {
  coats = numbered("b", 10, _ => "coat,2025-04-05 22:50,100")
  with_launch(500, 100, coats, numbered("b", 10, _ => "2025-04-05,4"), () => {
    expect rows_in(run_command("in --as-of 2025-04-05")) == [
      "1 pan 60 20,000 4,000 0.00 148,000,000 2,466,667 116,400 2,350,267 whole channel",
      "2 coat 60 1,000 40 192.00 6,984,000 116,400 2,466,667 -2,350,267 whole channel",
    ]
  })
}

test "nor is one that's canceled over its first three days" with scenarios {
  coats = numbered("b", 10, _ => "coat,2025-04-05 22:50,100")
  with_launch(500, 100, coats, numbered("b", 10, number => "2025-04-0{5 + number % 3},4"), () => {
    expect rows_in(run_command("in --show sources --as-of 2025-04-07")) == [
      "coat live 10 1,000 40 192.00 10,000,000 520,000 2,496,000 6,984,000",
      "pan live 40 20,000 4,000 0.00 200,000,000 52,000,000 0 148,000,000",
      "total 50 21,000 4,040 192.00 210,000,000 52,520,000 2,496,000 154,984,000",
    ]
  })
}

test "a new product that airs too late to be canceled is still expected back" with scenarios {
  coats = numbered("b", 7, _ => "coat,2025-04-05 22:50,500")
  with_launch(100, 19, coats, numbered("a", 40, _ => "2025-03-01,5"), () => {
    expect rows_in(run_command("in --as-of 2025-04-05")) == [
      "1 pan 60 4,000 960 0.00 27,520,000 458,667 431,667 27,000 whole channel",
      "2 coat 60 3,500 0 700.00 25,900,000 431,667 458,667 -27,000 whole channel",
    ]
  })
}

fn march(day: Int) -> Text {
  if day <= 31 { "2025-03-{day.zero_pad(2)}" } else { "2025-04-{(day - 31).zero_pad(2)}" }
}

// 5% of the pans came back and 40% of the new codes' units will, evenly over days 1 to 20. The
// report is as of their day 10.
test "a large launch's high rate of returns is believed" with scenarios {
  (sold, codes) = each((3000, 1), (20_000, 1), (3000, 10), (20_000, 10))
  old_orders = numbered("a", 100, _ => "pan,2025-03-01 09:10,20")
  old_returns = numbered("a", 100, number => "{march(2 + number % 20)},1")
  new_orders =
    numbered("b", 200, number => "new{number / 20 % codes},2025-03-22 21:10,{sold / 200}")
  new_returns = numbered("b", 200, number => "{march(23 + number % 20)},{sold / 500}")
  with_tool(() => {
    write_file("in/margins.csv", "product,margin\npan,1\n{numbered("new", codes, _ => "1")}")
    write_file("in/schedule.csv", "segment,product,kind,start,end")
    write_file("in/orders.csv", "order,product,placed,quantity\n{old_orders}{new_orders}")
    write_file("in/returns.csv", "order,returned,quantity\n{old_returns}{new_returns}")
    total = rows_in(run_command("in --show sources --as-of 2025-04-01")).last() else ""
    expected = total.replace(",", "").words().get(4)?.to_float() else panic("it has a total")
    to_come = F64(sold / 5)
    expect 0.8 * to_come <= expected <= 1.2 * to_come
  })
}

// Each unit earns 1,000 won, and nothing comes back.
fn with_plain_margins(segments: Str, sales: Str, scene: fn()) {
  with_tool(() => {
    write_file("in/margins.csv", "product,margin\nkimchi,1000\nhat,1000\ncoat,1000\npan,1000")
    write_file("in/schedule.csv", "segment,product,kind,start,end\n{segments}")
    write_file("in/orders.csv", "order,product,placed,quantity\n{sales}")
    write_file("in/returns.csv", "order,returned,quantity")
    scene()
  })
}

test "a rival that overruns by a second doesn't set the next hour's average" with scenarios {
  segments = """
    s1,kimchi,live,2025-03-01 20:00,2025-03-01 21:00:01
    s2,coat,live,2025-03-02 21:00,2025-03-02 22:00
    s3,pan,live,2025-03-08 21:00,2025-03-08 22:00
    """
  sales = """
    a,kimchi,2025-03-01 20:00,600
    b,coat,2025-03-02 21:10,6000
    c,pan,2025-03-08 21:10,3000
    """
  with_plain_margins(segments, sales, () => {
    expect rows_in(run_command("in --as-of 2025-03-08")) == [
      "1 coat 60 6,000 0 0.00 6,000,000 100,000 49,989 50,011 hour only",
      "2 pan 60 3,000 0 0.00 3,000,000 50,000 99,975 -49,975 hour only",
      "3 kimchi 60.02 600 0 0.00 600,000 9,997 74,993 -64,996 whole channel",
    ]
  })
}

test "a slot counts once its rivals have 10 minutes in it, all told" with scenarios {
  segments = """
    s1,kimchi,live,2025-03-01 21:00,2025-03-01 21:04
    s2,hat,live,2025-03-01 21:04,2025-03-01 21:10
    s3,kimchi,live,2025-03-02 09:00,2025-03-02 09:09:59
    s4,coat,live,2025-03-08 21:00,2025-03-08 22:00
    s5,pan,live,2025-03-09 09:00,2025-03-09 10:00
    """
  sales = """
    a,kimchi,2025-03-01 21:01,4
    b,hat,2025-03-01 21:05,12
    c,kimchi,2025-03-02 09:01,10
    d,coat,2025-03-08 21:10,300
    e,pan,2025-03-09 09:10,240
    """
  with_plain_margins(segments, sales, () => {
    expect rows_in(run_command("in --show segments --as-of 2025-03-09")) == [
      "1 s4 Sat 2025-03-08 21:00:00 live coat 60 300 0 0.00 300,000 5,000 1,600 3,400 weekday and hour",
      "2 s5 Sun 2025-03-09 09:00:00 live pan 60 240 0 0.00 240,000 4,000 4,076 -76 whole channel",
      "3 s2 Sat 2025-03-01 21:04:00 live hat 6 12 0 0.00 12,000 2,000 4,750 -2,750 weekday and hour",
      "4 s3 Sun 2025-03-02 09:00:00 live kimchi 9.98 10 0 0.00 10,000 1,002 4,000 -2,998 weekday and hour",
      "5 s1 Sat 2025-03-01 21:00:00 live kimchi 4 4 0 0.00 4,000 1,000 4,727 -3,727 weekday and hour",
    ]
  })
}

test "a mistake in a file exits with 1, and prints no report" with scenarios {
  with_tool(() => {
    write_file("in/returns.csv", "order,returned,quantity\na,2025-01-11,21")
    expect run_command("in") == CommandResult {
      exit_code: 1,
      stderr: "airtime: returns.csv, line 2: order a has more units returned than the 20 sold\n",
    }

    write_file("in/margins.csv", [0xc6, 0xd2])  // 팬, in the Korean Windows code page
    expect run_command("in") == CommandResult {
      exit_code: 1,
      stderr: "airtime: margins.csv: it isn't UTF-8. In Excel, save it as \"CSV UTF-8\"\n",
    }
  })
}

test "a missing file or a wrong option exits with 2" with scenarios {
  with_tool(() => {
    expect run_command("x") == CommandResult {
      exit_code: 2,
      stderr: "airtime: \"x/margins.csv\": no such file or folder\n",
    }

    expect run_command("in --tail-minutes -1").exit_code == 2
    expect run_command("in --as-of 2027-03-02").exit_code == 2
    expect run_command("in --as-of 2027-03-01").exit_code == 0
    expect run_command("--help").stdout.contains("usage")
  })
}

test "a reader that goes away ends the tool with 141" with scenarios {
  with_tool(() => {
    process = start_command("in")
    process.close_output()
    expect process.wait_for_exit(1m) == 141
  })
}

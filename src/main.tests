// How tests run the real main on a simulated machine, whose date is 2027-03-01, and how it exits.
// The tests in command/ run it in this way too, with a file for each subject.
import server/scenarios { CommandResult, run_command, start_command, wait, write_file }

// Starts a new machine, whose folder `in` has just these files.
pub fn with_folder(files: Files, scene: fn()) {
  scenarios.run(main, autostart: false, () => {
    write_file("in/margins.csv", files.margins)
    write_file("in/schedule.csv", files.schedule)
    write_file("in/orders.csv", files.orders)
    write_file("in/returns.csv", files.returns)
    scene()
  })
}

pub fn run_on(files: Files, options: Str = "") -> CommandResult {
  var result = CommandResult {}
  with_folder(files, () => { result = run_command("in {options}") })
  result
}

// A report has its title, its date and a blank line, and then a table with two lines of headings.
const lines_above_table = 3
const lines_of_headings = 2

// The table's headings and rows, with one space between cells.
pub fn table_in(result: CommandResult) -> List<Text> {
  expect result.exit_code == 0
  result.stdout.lines()[lines_above_table..].map(line => line.words().list().join(" "))
}

pub fn rows_in(result: CommandResult) -> List<Text> { table_in(result)[lines_of_headings..] }

pub fn notes_in(result: CommandResult) -> List<Text> {
  expect result.exit_code == 0
  result.stderr.lines().map(line => "{line.trim_prefix("airtime: note: ")}")
}

const margins = """
  product,name,margin,return_cost
  pan,프라이팬,6000,
  coat,=Coat,30000,6000
  tea,Tea,1000,
  """

// All of these are on Mondays.
const shows = """
  segment,product,kind,start,end
  s1,pan,live,2025-01-06 21:00,2025-01-06 22:00
  s2,coat,rerun,2025-01-13 21:00,2025-01-13 21:30
  s3,coat,live,2025-03-03 21:00,2025-03-03 22:00
  """

// The 30 orders for tea are background demand. Half of all the old units came back on day 5, and
// that's also so of each product, so half of s3's 8 remaining coats are expected back.
fn orders() -> Text {
  var rows = """
    order,product,placed,quantity
    a,pan,2025-01-06 21:00,20
    b,coat,2025-01-13 21:59,4
    c,coat,2025-03-03 20:59:59,2
    d,coat,2025-03-03 21:10,8
    """
  for number in 0..30 { rows.add("\nt{number},tea,2025-01-06 09:00,2") }
  rows
}

fn returns() -> Text {
  var rows = "order,returned,quantity\na,2025-01-11,10\nb,2025-01-18,2"
  for number in 0..30 { rows.add("\nt{number},2025-01-11,1") }
  rows
}

fn with_tool(scene: fn()) {
  scenarios.run(main, autostart: false, () => {
    write_file("in/margins.csv", margins)
    write_file("in/schedule.csv", shows)
    write_file("in/orders.csv", orders())
    write_file("in/returns.csv", returns())
    scene()
  })
}

fn rows_of(view: Str) -> List<Text> { rows_in(run_command("in --as-of 2025-03-03 --show {view}")) }

test "by default a tail is 30 minutes, and a return may take 30 days" with scenarios {
  with_tool(() => {
    write_file("in/orders.csv", "{orders()}\ne,pan,2025-01-06 22:29:59,1\nf,pan,2025-01-06 22:30,1")
    write_file("in/returns.csv", "{returns()}\ne,2025-02-05,1\nf,2025-02-06,1")
    expect rows_of("orders").last_items(2).map(row => row.words().get(4) else "")
      == ["live", "background"]
    expect run_command("in --as-of 2025-03-03").stderr
      .starts_with("airtime: note: 1 return took longer than --return-days 30.")
  })
}

test "--as-of takes in the last second of its day, and no more" with scenarios {
  with_tool(() => {
    write_file("in/orders.csv", "{orders()}\ne,pan,2025-03-03 23:59:59,1\nf,pan,2025-03-04 00:00,1")
    expect rows_of("orders").last()?.starts_with("e ") == true
  })
}

// It's 18:00 in Korea. The files were saved at 07:00, and an order's hour may be mistyped.
test "a segment from today isn't ranked before its orders can be in" with scenarios {
  with_tool(() => {
    write_file("in/schedule.csv", "{shows}\ntonight,pan,live,2027-03-01 21:00,2027-03-01 22:00")
    write_file("in/orders.csv", "{orders()}\ne,tea,2027-03-01 {each("06:59", "23:30")},1")
    result = run_command("in --show segments{each("", " --as-of 2027-03-01")}")
    expect result.stdout.contains(" s3 ") and not result.stdout.contains("tonight")

    write_file("in/schedule.csv", "{shows}\nbreakfast,pan,live,2027-03-01 07:00,2027-03-01 08:00")
    write_file("in/orders.csv", "{orders()}\ne,tea,2027-03-01 06:59,1")
    expect not run_command("in --show segments --as-of 2027-03-01").stdout.contains("breakfast")
  })
}

const two_shows = """
  segment,product,kind,start,end
  s1,pan,live,2025-03-03 21:00,2025-03-03 22:00
  s2,coat,live,2025-03-10 21:00,2025-03-10 22:00
  """

const two_orders = """
  order,product,placed,quantity
  a,pan,2025-03-03 21:05,10
  b,coat,2025-03-10 21:05,10
  """

// A channel that's too small for a forecast.
fn with_two_shows(scene: fn()) {
  with_tool(() => {
    write_file("in/margins.csv", "product,margin,return_cost\npan,6000,3000\ncoat,12000,6000")
    write_file("in/schedule.csv", two_shows)
    write_file("in/orders.csv", two_orders)
    write_file("in/returns.csv", "order,returned,quantity\na,2025-03-05,2")
    scene()
  })
}

test "every file may have one-digit hours, as a spreadsheet saves them" with scenarios {
  early_shows = """
    segment,product,kind,start,end
    s1,pan,live,2025-03-04 0:00,2025-03-04 1:00
    s2,coat,rerun,2025-03-04 9:00,2025-03-04 10:00
    """
  early_orders = """
    order,product,placed,quantity
    a,pan,2025-03-04 0:00,10
    b,pan,2025-03-04 1:29:59,1
    c,pan,2025-03-04 1:30,1
    d,coat,2025-03-04 8:59:60,1
    e,coat,2025-03-04 9:05,10
    f,coat,2025-03-04 0:10+00:00,1
    """
  with_two_shows(() => {
    write_file("in/schedule.csv", early_shows)
    write_file("in/orders.csv", early_orders)
    write_file("in/returns.csv", "order,returned,quantity\na,2025-03-04 7:00,2")
    expect rows_in(run_command("in --show orders")) == [
      "a 2025-03-04 00:00:00 pan live s1 10 2 0.00 60,000 18,000 0 42,000",
      "b 2025-03-04 01:29:59 pan live s1 1 0 0.00 6,000 0 0 6,000",
      "c 2025-03-04 01:30:00 pan background 1 0 0.00 6,000 0 0 6,000",
      "d 2025-03-04 08:59:59 coat background 1 0 0.00 12,000 0 0 12,000",
      "e 2025-03-04 09:05:00 coat rerun s2 10 0 0.00 120,000 0 0 120,000",
      "f 2025-03-04 09:10:00 coat rerun s2 1 0 0.00 12,000 0 0 12,000",
    ]
  })
}

test "a refused time with a one-digit hour is quoted as it was written" with scenarios {
  with_two_shows(() => {
    write_file("in/orders.csv", "{two_orders}\nc,pan,2025-03-10 9:5,1")
    expect run_command("in") == CommandResult {
      exit_code: 1,
      stderr: "airtime: orders.csv, line 4: placed must be a time such as 2025-03-04 21:30, "
        + "but is \"2025-03-10 9:5\"\n",
    }

    write_file("in/schedule.csv", "{two_shows}\ns3,pan,live,2025-03-04 8:00,2025-03-04 8:59:60")
    expect run_command("in") == CommandResult {
      exit_code: 1,
      stderr: "airtime: schedule.csv, line 4: end must be in whole seconds, "
        + "but is \"2025-03-04 8:59:60\"\n",
    }
  })
}

test "a mistake in a file exits with 1, and prints no report" with scenarios {
  with_tool(() => {
    write_file("in/returns.csv", "order,returned,quantity\na,2025-01-11,21")
    expect run_command("in") == CommandResult {
      exit_code: 1,
      stderr: "airtime: returns.csv, line 2: order a has more units returned than the 20 sold\n",
    }

    write_file("in/margins.csv", [0xc6, 0xd2])  // 팬, in the Korean Windows code page
    expect run_command("in") == CommandResult {
      exit_code: 1,
      stderr: "airtime: margins.csv: it isn't UTF-8. In Excel, save it as \"CSV UTF-8\"\n",
    }
  })
}

test "a missing file or a wrong option exits with 2" with scenarios {
  with_tool(() => {
    expect run_command("x") == CommandResult {
      exit_code: 2,
      stderr: "airtime: \"x/margins.csv\": no such file or folder\n",
    }

    expect run_command("in --tail-minutes -1").exit_code == 2
    expect run_command("in --as-of 2027-03-02").exit_code == 2
    expect run_command("in --as-of 2027-03-01").exit_code == 0
    expect run_command("--help").stdout.contains("usage")
  })
}

test "a reader that goes away ends the tool with 141" with scenarios {
  with_tool(() => {
    process = start_command("in")
    process.close_output()
    expect process.wait_for_exit(1m) == 141
  })
}

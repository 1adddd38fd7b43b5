// How tests run the real main on a simulated machine, whose date is 2027-03-01, and how it exits.
// The tests in command/ run it in this way too, with a file for each subject.
import server/scenarios { CommandResult, remove_file, run_command, start_command, write_file }
import ./command/folders { three_shows, two_saturdays }

// Starts a new machine, whose folder `in` has just these files.
pub fn with_folder(files: Files, scene: fn()) {
  scenarios.run(main, autostart: false, () => {
    write_file("in/margins.csv", files.margins)
    write_file("in/schedule.csv", files.schedule)
    write_file("in/orders.csv", files.orders)
    write_file("in/returns.csv", files.returns)
    scene()
  })
}

pub fn run_on(files: Files, options: Str = "") -> CommandResult {
  var result = CommandResult {}
  with_folder(files, () => { result = run_command("in {options}") })
  result
}

// A report has its title, its date and a blank line, and then a table with two lines of headings.
const lines_above_table = 3
const lines_of_headings = 2

// The table's headings and rows, with one space between cells.
pub fn table_in(result: CommandResult) -> List<Text> {
  expect result.exit_code == 0
  result.stdout.lines()[lines_above_table..].map(line => line.words().list().join(" "))
}

pub fn rows_in(result: CommandResult) -> List<Text> { table_in(result)[lines_of_headings..] }

pub fn notes_in(result: CommandResult) -> List<Text> {
  expect result.exit_code == 0
  result.stderr.lines().map(line => "{line.trim_prefix("airtime: note: ")}")
}

test "a mistake in a file exits with 1, and prints no report" with scenarios {
  with_folder(Files { ..three_shows, returns: "order,returned,quantity\na,2025-01-11,21" }, () => {
    expect run_command("in") == CommandResult {
      exit_code: 1,
      stderr: "airtime: returns.csv, line 2: order a has more units returned than the 20 sold\n",
    }

    write_file("in/margins.csv", [0xc6, 0xd2])  // 팬, in the Korean Windows code page
    expect run_command("in") == CommandResult {
      exit_code: 1,
      stderr: "airtime: margins.csv: it isn't UTF-8. In Excel, save it as \"CSV UTF-8\"\n",
    }
  })
}

test "two segments that overlap by a second exit with 1" with scenarios {
  schedule = """
    segment,product,kind,start,end
    s1,pan,live,2025-03-01 21:00,2025-03-01 22:00:01
    s2,coat,live,2025-03-01 22:00,2025-03-01 23:00
    """
  orders = "order,product,placed,quantity\na,pan,2025-03-01 21:05,10"
  expect run_on(Files { ..two_saturdays, schedule, orders }) == CommandResult {
    exit_code: 1,
    stderr: "airtime: schedule.csv: segments s1 and s2 are on air at the same time\n",
  }
}

test "returns that add up to more than was sold exit with 1" with scenarios {
  returns = "order,returned,quantity\na,2025-03-04,2\na,2025-03-05,2"
  expect run_on(Files { ..two_saturdays, returns }) == CommandResult {
    exit_code: 1,
    stderr: "airtime: returns.csv, line 3: order a has more units returned than the 3 sold\n",
  }
}

test "a folder with no returns.csv exits with 2" with scenarios {
  with_folder(two_saturdays, () => {
    remove_file("in/returns.csv")
    expect run_command("in") == CommandResult {
      exit_code: 2,
      stderr: "airtime: \"in/returns.csv\": no such file or folder\n",
    }
  })
}

test "a missing file or a wrong option exits with 2" with scenarios {
  with_folder(three_shows, () => {
    expect run_command("x") == CommandResult {
      exit_code: 2,
      stderr: "airtime: \"x/margins.csv\": no such file or folder\n",
    }

    expect run_command("in --tail-minutes -1").exit_code == 2
    expect run_command("in --as-of 2027-03-02").exit_code == 2
    expect run_command("in --as-of 2027-03-01").exit_code == 0
    expect run_command("--help").stdout.contains("usage")
  })
}

test "a reader that goes away ends the tool with 141" with scenarios {
  with_folder(three_shows, () => {
    process = start_command("in")
    process.close_output()
    expect process.wait_for_exit(1m) == 141
  })
}

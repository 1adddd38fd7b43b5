// The command: reads the options and the four files, and prints a report.
import cli
import io
import system
import time
import ./analysis { Analysis, Settings }
import ./input { Files }
import ./korean_time { Time }
import ./notes
import ./report { View }
import ./sheet { Mistake }

// Ranks a home shopping channel's products by expected profit per minute of airtime, against what
// their time slots usually earn. FOLDER has schedule.csv, orders.csv, margins.csv and returns.csv.
data Options {
  folder: cli.File,
  show: View = :products,  // which report to print
  csv: Bool,               // print it as CSV, for a spreadsheet
  as_of: time.Date?,       // the last day that the files cover in full; anything later is ignored
  tail_minutes: u32 = 30,  // how long after it ends a segment still earns orders
  return_days: u16 = 30,   // how many days after an order a return can be expected
}

Options is cli.Cli {
  folder as "FOLDER", show as "--show", as_of as "--as-of DATE"
}

fn read_file(folder: cli.File, name: Str) -> Text {
  io.read_text("{folder.path()}/{name}") catch io.Error { reason: :not_utf8, .. } {
    fail Mistake { file: name, message: "it isn't UTF-8. In Excel, save it as \"CSV UTF-8\"" }
  }
}

fn read_files(folder: cli.File) -> Files {
  Files {
    margins: read_file(folder, input.margins_file),
    schedule: read_file(folder, input.schedule_file),
    orders: read_file(folder, input.orders_file),
    returns: read_file(folder, input.returns_file),
  }
}

fn print_report(found: Analysis, options: Options) {
  io.with_stdout(write => {
    if options.csv {
      report.for_spreadsheet(found, options.show, write)
    } else {
      write(report.for_terminal(found, options.show))
    }
  })
}

fn main() -> u8 {
  options = cli.read<Options>("airtime") catch e { return cli.report(e) }
  now = korean_time.of_moment(Clock.now()) else panic("the clock is in the years 0 to 9999")
  settings = Settings {
    now,
    cutoff: options.as_of.map(date => korean_time.end_of_date(date)),
    tail: Int(options.tail_minutes) * korean_time.minute,
    return_days: options.return_days,
  }

  if settings.cutoff is some(end) and end > korean_time.end_of_day(now) {
    return cli.report(cli.invalid("airtime", "--as-of must be today or earlier"))
  }

  found = analysis.analyze(input.read(read_files(options.folder), now), settings) catch e {
    return match e {
      Mistake(mistake) => io.report(1, "airtime: {system.unquoted_line(mistake.describe())}")
      io.Error(error) => io.report(2, "airtime: {error}")
    }
  }

  print_report(found, options) catch e {
    return io.report(3, "airtime: the output is incomplete: {e}")
  }

  for note in notes.for_report(found, options.show) {
    io.print_error("airtime: note: {system.unquoted_line(note)}")
  }

  0
}

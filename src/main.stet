// rollcall URL --out FILE
//
// Reads every service address from a listing that changes while it's being read.
import cli
import io
import json
import settings
import ./listing { Window }
import ./report { Report }
import ./server { Server }
import ./sightings { Sightings }
import ./walk { Walk }

// Reads the whole list of service addresses at URL, and writes a report of it as JSON.
data Options {
  url: cli.Setting,
  out: cli.File,              // where to write the report
  page_size: PageSize = 100,  // the most rows to ask for at once
}

Options is cli.Cli { url as "URL" }

// A page needs room for a known row and a new one.
type PageSize = Int where 2 <= it <= 100_000

// The ways that a run can end with no report. Each one holds the message for the user.
type Failure = bad_input(LogLine) | no_listing(LogLine) | not_saved(LogLine)

fn connect(address: cli.Setting) -> Server {
  url = settings.parse_url(address.setting())
    else fail Failure.bad_input("URL has to be an http or https address")
  server.at(url) catch e { fail Failure.bad_input("can't use that URL: {e}") }
}

fn read_listing(source: Server, page_size: PageSize) -> Walk {
  start = Window { offset: 0, limit: page_size }
  first = source.fetch(start) catch e { fail Failure.no_listing("can't read the first page: {e}") }

  var progress = Walk.new(start, first)
  while progress.next_window() is some(window) {
    reply = source.fetch(window) catch e {
      Log.line("rollcall: can't read the page at offset {window.offset}: {e}")
      progress.record_failure()
      continue
    }

    progress.record(window, reply)
  }

  progress
}

fn run(options: Options) -> Report {
  source = connect(options.url)
  previous = Sightings.new()
  finished = read_listing(source, options.page_size)

  addresses = report.current_list(previous, finished.seen, Set())
  changes = report.changes_since(previous, addresses, Set())
  outcome = Report { addresses, changes, unverified: finished.unverified(), unconfirmed: [] }
  io.save(options.out.path(), json.pretty(json.encode(outcome)) + "\n") catch e {
    fail Failure.not_saved("can't save the report: {e}")
  }

  outcome
}

fn main() -> u8 {
  options = cli.read<Options>("rollcall") catch e { return cli.report(e) }
  outcome = run(options) catch failure {
    return match failure {
      :bad_input(message) => io.report(2, "rollcall: {message}")
      :no_listing(message) => io.report(3, "rollcall: {message}")
      :not_saved(message) => io.report(4, "rollcall: {message}")
    }
  }

  Console.print(outcome.summary())
  if outcome.is_complete() { 0 } else { 1 }
}

// rollcall URL --out FILE [--previous FILE] [--paging offset|numbered] [--page-size N]
//   [--max-entries N] [--server FILE] [--csv FILE]
//
// Reads every service address from a listing that changes while it's being read.
import cli
import io
import json
import ./command_line { Options }
import ./connection { connect, read_token }
import ./coverage { Gap, Unchanged }
import ./description { Description }
import ./failure { Failure }
import ./fetching { has_shown_at_most, read_listing, replies, was_fetched }
import ./listing { Row }
import ./order
import ./reconciling { reconcile }
import ./report { Billed, Report, Stretch }
import ./run_files { clashing_option, read_description, read_previous, save_csv }
import ./server { Server }

spec fn was_sent(row: Row) -> Bool { was_fetched(row) or Server.look_up returned :found(row) }

// A report drops the closed marks of a gap's ends, so the claims say which rows those ends were.
spec fn lies_between_fetched_rows(gap: Gap) -> Bool {
  (if gap.after is some(row) { was_fetched(row) })
    and (if gap.before is some(row) { was_fetched(row) })
}

fn write_report(options: Options) -> Report {
  // An entry that had its place in the server's list at every request is on ours, unless it lies in
  // an unverified stretch, a lookup denies that it exists, or the server shows it as closed.
  claim every entry: Unchanged {
    if succeeds
        and every Server.fetch(_, window) returned reply { entry.was_in_place(window, reply) } {
      result.lists(entry.row.id)
        or any gap: Gap {
          entry.lies_in(gap)
            and lies_between_fetched_rows(gap)
            and result.unverified.has(Stretch.of(gap))
        }
        or Server.look_up(id: entry.row.id) returned :gone(_)
        or any row: Row { row.id == entry.row.id and row.is_closed and was_sent(row) }
    }
  }

  // Nothing is called verified once two pages in a row have shown unchanged entries swapping
  // places.
  claim if succeeds and order.has_a_swap(replies()) {
    result.unverified == [Stretch { after: none, before: none }]
  }

  // No page is asked for after the pages have shown more than --max-entries different ids.
  claim before Server.fetch(_, _) { has_shown_at_most(options.max_entries) }

  // If the first page states more than that, nothing more is asked for, and nothing is written.
  claim if replies().first() is some(first) and first.total > options.max_entries {
    fails and Server.fetch.calls.size == 1 and Server.look_up never called and io.save never called
  }

  // No row is older than one that was fetched.
  claim if succeeds {
    every listed: Row {
      not was_fetched(listed)
        or result.addresses.any(row => row.id == listed.id and row.version >= listed.version)
        or (not result.lists(listed.id)
          and (Server.look_up(id: listed.id) returned :gone(_) or any row: Row {
            row.id == listed.id
              and row.is_closed
              and row.version >= listed.version
              and was_sent(row)
          }))
    }
  }

  // Nobody is billed for an entry that the server only sent as closed, unless that's in doubt.
  claim if succeeds {
    every row in result.addresses {
      was_sent(row.marked(is_closed: false)) or result.unconfirmed.has(row.id)
    }
  }

  // The result is the walk, reconciled with the previous report, so `reconcile`'s claims hold.
  claim if succeeds {
    last reconcile returned outcome and identical(outcome, result)
  }

  claim before reconcile(_, _, finished) {
    last read_listing returned walked and identical(walked, finished)
  }

  claim before reconcile(_, billed, _) {
    match options.previous {
      none => billed.by_id.is_empty()
      some(file) => any read_previous(from, out) returned loaded {
        from == file.path() and out == options.out.path() and identical(loaded, billed)
      }
    }
  }

  claim before io.save(_, _, _) {
    if options.server is some(file) {
      any read_description(from, out, _) returned _ {
        from == file.path() and out == options.out.path()
      }
    }
  }

  // Nothing else reads the token, or any other variable.
  claim never uses Env except [read_token]

  // The only change to any file is one atomic save, of the whole result as JSON.
  claim never uses files except [files.read, io.save]
  claim io.save.calls.size <= 1
  claim before io.save(path, _, durable) { path == options.out.path() and durable }
  claim if succeeds {
    any io.save(_, contents, _) returned _ {
      contents == result.to_json().bytes and json.means(contents, result)
    }
  }

  described: Description? = match options.server {
    none => none
    some(file) => read_description(file.path(), options.out.path(), options.paging) catch e {
      fail Failure.bad_input("can't use the --server file: {e}")
    }
  }

  source = connect(options.url, options.paging, described)
  previous = match options.previous {
    none => Billed.new()
    some(file) => read_previous(file.path(), options.out.path()) catch e {
      fail Failure.bad_input("can't use the previous report: {e}")
    }
  }

  finished = read_listing(source, options.page_size, options.max_entries)
  outcome = reconcile(source, previous, finished)
  io.save(options.out.path(), outcome.to_json()) catch e {
    fail Failure.not_saved("can't save the report: {e}")
  }

  outcome
}

fn run(options: Options) -> Report {
  claim never uses files except [files.read, write_report, save_csv]
  claim never uses Env except [read_token]
  claim write_report.calls.size <= 1 and save_csv.calls.size <= 1
  claim before write_report(given) { identical(given, options) }
  claim if succeeds {
    last write_report returned saved and identical(saved, result)
  }

  // The CSV is only written to --csv, once the report is saved, and is of that very report.
  claim before save_csv(path, listed, given) {
    identical(given, options)
      and options.csv is some(file)
      and path == file.path()
      and last write_report returned saved
      and identical(saved, listed)
  }

  // With --csv, a run that has saved its report tries to write it, and only succeeds if it does.
  claim after write_report(_) returned _ { options.csv is none or save_csv called }
  claim succeeds == (write_report returned _ and (options.csv is none or save_csv returned _))

  // A --csv that can't be looked at doesn't cost the report. It fails when it's to be written.
  if options.csv is some(file)
      and (clashing_option(file.path(), options) catch _ { none }) is some(option) {
    fail Failure.bad_input("--csv would overwrite the {option} file")
  }

  outcome = write_report(options)
  if options.csv is some(file) {
    save_csv(file.path(), outcome, options) catch e {
      fail Failure.not_saved("the report was saved, but the --csv file can't be written: {e}")
    }
  }

  outcome
}

fn main() -> u8 {
  // Exit code 0 means that the report and any CSV were saved, and nothing is in doubt.
  claim every run(_) returned outcome {
    result == if outcome.unverified.is_empty() and outcome.unconfirmed.is_empty() { 0 } else { 1 }
  }

  claim if run failed _ { 2 <= result <= 4 }
  claim cli.read<Options> called
  claim not cli.read<Options> returned _ or run called
  claim never uses files except [run]

  options = cli.read<Options>("rollcall") catch e { return cli.report(e) }
  outcome = run(options) catch e {
    return match e {
      :bad_input(message) => io.report(2, "rollcall: {message}")
      :no_listing(message) => io.report(3, "rollcall: {message}")
      :not_saved(message) => io.report(4, "rollcall: {message}")
    }
  }

  Console.print(outcome.summary())
  if outcome.is_complete() { 0 } else { 1 }
}

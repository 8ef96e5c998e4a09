// Reads the run's input files and saves its CSV, and sees that no output replaces another file.
import error
import io
import json
import ./command_line { Options }
import ./description { Description }
import ./list_csv
import ./listing { ReportRow }
import ./paging { Paging }
import ./report { Billed, Report }

pub fn read_description(file: Path, out: Path, paging: Paging) -> Description {
  claim if succeeds { io.is_same_file(file, out) returned false }

  if io.is_same_file(file, out) { fail error.other("--out would overwrite it") }
  description.parse(io.read(file), paging)
}

pub fn read_previous(file: Path, out: Path) -> Billed {
  claim if succeeds { io.is_same_file(file, out) returned false }

  // The result has just the addresses of the report in that file.
  claim if succeeds {
    any io.read(path, _) returned contents {
      path == file and any json.decode<Report>(source, _) returned earlier {
        source == contents and every row: ReportRow {
          (result.by_id.get(row.id) == row) == earlier.addresses.has(row)
        }
      }
    }
  }

  // If the report replaced the previous one, running again would lose the changes since billing.
  if io.is_same_file(file, out) { fail error.other("--out would overwrite it") }

  earlier = json.decode<Report>(io.read(file))
  var billed = Billed.new()
  for at, row in earlier.addresses {
    invariant every other: ReportRow {
      (billed.by_id.get(other.id) == other) == earlier.addresses[..at].has(other)
    }

    if billed.by_id.has(row.id) { fail error.other("it lists {row.id} twice") }
    billed.add(row)
  }

  billed
}

// Whether the CSV's file was found to be neither of the reports, nor the description.
spec fn was_found_apart(csv: Path, options: Options) -> Bool {
  io.is_same_file(csv, options.out.path()) returned false
    and (if options.previous is some(file) { io.is_same_file(csv, file.path()) returned false })
    and (if options.server is some(file) { io.is_same_file(csv, file.path()) returned false })
}

// The other option that names the --csv file, if there is one.
pub fn clashing_option(csv: Path, options: Options) -> LogLine? {
  claim if succeeds and result is none { was_found_apart(csv, options) }

  if options.previous is some(file) and io.is_same_file(csv, file.path()) { return "--previous" }
  if options.server is some(file) and io.is_same_file(csv, file.path()) { return "--server" }

  // `is_same_file` only knows of files that exist, and the report may not yet.
  out = options.out.path()
  if io.is_same_file(csv, out) or (io.is_within(csv, out) and io.is_within(out, csv)) {
    return "--out"
  }

  none
}

pub fn save_csv(file: Path, outcome: Report, options: Options) {
  // The only change to any file is one atomic save, of the report's list, and it replaces no other
  // file of the run's.
  claim never uses files except [files.read, io.save]
  claim io.save.calls.size <= 1
  claim before io.save(path, contents, durable) {
    path == file
      and durable
      and list_csv.reads_as_list_of(contents, outcome)
      and was_found_apart(file, options)
  }

  claim if succeeds { io.save returned _ }

  // Some clashes only show once the report exists, as on a disk that ignores a name's case.
  if clashing_option(file, options) is some(option) { fail error.other("it's the {option} file") }
  io.save(file, list_csv.encode(outcome))
}

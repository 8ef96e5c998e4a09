// The command's options. Their comments are the text of --help.
import cli
import ./paging { Paging }

// Reads the whole list of service addresses at URL, and writes a report of it as JSON.
pub data Options {
  url: cli.Setting,
  out: cli.File,                        // where to write the report
  previous: cli.File?,                  // the report of the last billing run
  paging: Paging = :offset,             // how the server takes a position
  page_size: PageSize = 100,            // the most rows to ask for at once
  max_entries: MaxEntries = 2_000_000,  // the longest list to read
  server: cli.File?,                    // a description of the server, as JSON
  csv: cli.File?,                       // where to write the list as CSV too
}

pub Options is cli.Cli { url as "URL", paging as "--paging" }

// A page needs room for a known row and a new one.
pub type PageSize = Int where 2 <= it <= 100_000
pub type MaxEntries = Int where it >= 1

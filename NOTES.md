# Notes

## Rules that must always hold
1. An open entry that nobody touches during the run is on my list, unless it lies in a stretch that
   the report calls unverified.
2. No identifier is on my list twice.
3. Each entry is the newest version that the run saw.
4. Nothing is reported as removed until a direct lookup has confirmed it. An entry is never removed
   on a 404 that only its slash may have caused.
5. An address that I billed last time never just vanishes: it's still on my list, or it's reported
   as removed.
6. The run ends, however the server behaves, and tells me if anything is in doubt.
7. I never get half a report or half a CSV, and never lose the previous report. A saved report reads
   back as the very report that the run made.
8. Nothing is called verified once the pages are seen to be untrustworthy. That's so if two pages in
   a row show unchanged entries swapping places, if a row is noticed to come again far away, or if
   the server is seen to round page sizes. It's also so if a lookup finds a missing entry open and
   unchanged, and no unverified stretch explains that.
9. No page is asked for after the pages have shown more than `--max-entries` different ids.
10. An entry whose newest row is closed is never on my list, unless it was billed last time and the
    report calls it unconfirmed.
11. The token goes only to URL's server, and rollcall never puts it in a report or a message.
12. The CSV has just the rows of that run's report, each once, with their exact ids and addresses.

## Other rules

### The list
- **Newest.** "Newest" is among this run's rows. They replace the previous report's even with a lower
  version, as after a restore from backup. Of two rows with one version, the later is kept.
- **Changes during the run.** An entry that's added, renamed or closed during the run may show as it
  was before the change, or not at all if it wasn't billed last time, as when it moves into the part
  that's been read. The list is still called verified, and the next run catches up.
- **Changes since billing.** An unconfirmed entry that differs from the billed row only by being
  closed isn't a change.
- **Stretches.** They may overlap each other. If pages did overlap, but all the entries that they
  share had changed, a stretch's `after` may sort later than its `before`.

### The pages
- **Joining two pages.** A row that closes or reopens has changed, even with the same version, so it
  can't join two pages. Two copies of one row count as one shared row. Ahead of a lone shared row, a
  new version of an entry that was read isn't a new entry.
- **Swaps and copies.** Two pages are in a row even if requests failed between them. The run names
  only the first swap, or with no swap, the first repeated row. A repeated row isn't noticed if a
  skipped stretch lies between its copies, since the order across a skip is a guess.
- **The page size.** The overlap is between a twentieth and a half of a page. Numbered pages need a
  size of 20 or more, or some positions can't be straddled and are unverified. If the server sends a
  shorter first page, that becomes the size. If that was a fluke, the run is slow, and with one row,
  or few on numbered pages, it can't verify.
- **Fixed sizes.** Numbered pages come in fixed sizes if a request for fewer rows than the first page
  had gets just as many, if the first page has one row of several, or if two probes in a row are
  equally short. A probe asks for the first page again, a row shorter. It's made unless the second
  page has just the rows that were asked for, and overlaps the first. If it fails or is empty, pages
  and probes take turns until a probe is answered, and only then can a page end the list.
- **The end of the list.** It's a page that's short and ends exactly at the server's total. If the
  total is always off, as a cached count is, the end is never verified, and rows more than a page
  past it aren't read. Pages of fixed sizes are instead read in turn, from the first, until one that
  reaches the total is short, fails or has no new entry.
- **Imports.** If one step back doesn't find the run's place, and the total has grown by over a page,
  it looks that far ahead, once. So an import into the part already read is mostly left for the next
  run. If the total doesn't show the import yet, the run can only back up, and may have to skip.
- **Skipping.** After 30 pages that get it no further, or two that can't be read, the run skips ahead
  and reports the stretch. That count starts again with each tenth of a page of new entries. After a
  skip it reads on without backing up, and the stretch lasts until pages overlap again. After six
  skips that find nowhere to resume, the rest is unverified. A page of a fixed size that fails is
  passed over, and the same skips apply, so several bad ones in a row may cost nearly as many good
  ones after them.
- **The limit on requests.** So that a list that grows forever can't hold it up, a run asks for at
  most 60 pages for each that the list had at first, and 300 more. The rest is then unverified.
- **`--max-entries`.** No total but the first page's is held against it. Entries that closed during
  the run count toward it. Rows that only a lookup found don't, and nor do new versions and copies of
  one id, so only the limit on requests holds back a server that keeps sending those. If the page
  that passes it also ends the list, the run still names the option, and nothing more is unverified.

### The lookups
- **What's looked up.** The run looks up the entries of the previous list that no page showed or
  whose newest row is closed, and the open ones that dropped out of an overlap. One that a lookup
  doesn't settle is unconfirmed, whether or not it was billed. An id that a path can't name, such as
  `..` or an empty one, can't be looked up, so once it disappears it stays unconfirmed.
- **Check entries.** A 404 or 410 only counts if a check entry is found open right after it. Up to
  three listed entries serve as that, and up to three with a slash serve instead for a 404 whose id
  has one. Any whose latest lookup failed are tried last, the one that failed longest ago first. One
  whose lookup gives a closed row doesn't pass the check. If that's its newest row, it goes like any
  other closed entry, and isn't tried again.
- **When the lookups stop.** Once no check entry can be found, the rest are left unconfirmed. So if
  the whole list is really deleted, its entries are unconfirmed, and not removed. They go on if only
  the check for a slash fails. They also go on if the description has `closed` and there's no open
  entry to check with, since a closed row needs no check. They then stop after three in a row that
  give no row, 404 or 410.

### Requests and files
- **Requests.** Each of a request's five tries has 30 seconds, and its answer may be up to 16 MB. A
  Retry-After of up to about three minutes is waited for. A longer one counts as a failure, so the
  rest of the list soon ends up unverified.
- **Descriptions.** Null is a wrong kind of value, and a name such as `a//b` counts as empty. The two
  parameters' names have to differ even if one of them is a default.
- **Described rows.** A whole number, as an id, a part of an address or a closed value, is digits
  with an optional minus sign. So a row with the id 17.0 can't be read, and one marked 9.0 isn't
  closed by the value 9.
- **The CSV.** A `--csv` that's another of the run's files is refused with exit 2, before any
  request. If that only shows once the report is saved, the exit is 4, as for any other trouble with
  it. The two are saved one after the other, so a crash in between leaves the new report with the old
  CSV, and two runs at once may leave one's report with the other's CSV.

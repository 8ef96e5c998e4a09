# Reviews

## 2027-01-09, at 576add8

I ran the built command against stand-in servers, and found two bugs. Both need a server that lists
the very same row twice, apart, as one may for an account with two meters. README.md asks only that
unchanged entries keep their order, which they do here, and SPEC.md has each id listed once.

### Bugs

In both, the server pages by offset and answers lookups, its rows are
`{"id": "S7", "version": 1, "address": "Elm S7"}`, and the command is `rollcall URL --out o.json`.

**1. A repeated row lets unchanged entries go missing from a list that's called verified.**
- Input: S0 to S299 in order, with a second copy of S99's row just before S150. Between the first
  request and the second, S0 to S19 are deleted. Nothing else changes.
- Right: S100 to S114 are on the list, or in an unverified stretch. SPEC.md says that an unchanged
  entry is never missed in a verified one. Without the copy, the run backs up and finds them.
- Got: "285 addresses: 285 added, 0 changed, 0 removed. The whole list is verified.", and exit 0.
  S100 to S114 aren't on the list.
- It's narrow, as the repeated row ends a page just when the list slides. If the 15 were billed last
  time, lookups find them, and the exit is 1. Rule 1's proof assumes that there's no such copy, but
  README.md didn't say so plainly.

**2. One repeated row makes the run look up every entry between the two copies.**
- Input: S0 to S19999 in order, then a second copy of S10's row. Nothing changes during the run.
  Each request takes 5 ms.
- Right: about 211 requests and a second, as without the copy, since no entry has disappeared. If the
  copy puts the list in doubt, the message should be true.
- Got: 211 pages and 19,939 lookups, in 107 s. Then "the pages left out S11, which hasn't changed, so
  nothing is verified", and exit 1, though S11 was on the first page. The list itself is right.
- The lookups grow with the list: 48,914 for 50,000 entries. Adjacent copies do no harm.

### Known gaps, for the owner to decide

README.md or NOTES.md names each of these, or the assumption that it breaks. I tried them all.

The list can be wrong with exit 0:
- **Numbered pages that come in only a few sizes.** A server rounded the size down to 10, 25, 50 or
  100. Of 145 unchanged entries, the run listed 100 and called them verified. That took just that
  length, among 1 to 419. Of 3,000, it listed 1,700, with exit 1 and no reason given.
- **Ties broken at random.** With 100 entries, `--page-size 20` and the 19th to 21st tied, 22 runs of
  100 lost an entry with exit 0.
- **A short page with a wrong total.** A server that sent 50 rows and a total of 50, but had 3,000,
  gave 50 verified addresses.
- **A wrong 404 for an id with no slash.** A proxy refused `A%2B1`. The open entry `A+1`, renamed
  into the part already read, was reported as removed. So was `A\1`.
- **Changes behind the reader.** An entry not billed before and renamed into the part already read
  is left out for that run. One that closes after it's read is billed once more.

The exit isn't 0, but the office is left with work:
- **One unreadable row costs its page.** One null address among 5,000 lost 95 entries to a stretch,
  and 24 of them lost 1,245. On the first page, it means no report at all.
- **The three check entries are never replaced.** Once they've closed, every later disappearance
  stays billed as unconfirmed. That happened to thousands against test/old_server.py, with a
  `--previous` that was long out of date. A list that's wholly deleted also stays billed.
- **A total that's always off** never verifies the end. At 300 too low, 205 of 3,000 weren't read.
- **A server that answers 500 for a closed entry** costs about 12 s for each, and it stays billed.
- **The CSV doesn't show unverified stretches.** In these cases, a shorter list replaces the last
  CSV, so an import that ignores the exit code misses addresses.

### What held

- 20,000 random runs, with both kinds of paging, capped pages, closed marks, failing requests, and
  batches of up to 1,000 changes. None missed an unchanged entry outside a stretch, kept an old
  version, removed without a lookup, or had a CSV that differed from its report. Two, with 30% of
  pages failing, said that the pages had left out an entry, and called the whole list unverified.
- Ids and addresses with quotes, line ends, NUL, U+FEFF, dots and percent signs. URLs with a query or
  a final slash. Gzip and byte order marks. The edges of `--page-size` and `--max-entries`.
- The token stayed out of messages when a server echoed it, and didn't go to `http_proxy`.
- `--out` and `--csv` as links to the run's other files, pipes and folders. A previous report cut
  short, doubled or piped in. A file size limit, and two runs at once that were killed, 150 times.
- 2,000,000 and 5,000,000 entries, whose reports of over 1 GiB read back, in under 20 s a run.

Two small things. With ids of 36 characters and addresses of 61, each million entries took up to
1.9 GB, where README.md says about 1. And half a surrogate pair is read as U+FFFD, so two ids that
differ only in that become one entry, with no warning.

## 2027-01-09, a second review, at 07cea80

I ran the built command where the first review didn't: batches of over 1,000 changes, outages, rate
limits, one failing lookup, https, signals and other encodings. I found two more bugs. Each costs
minutes where seconds would do, and neither loses an untouched entry.

### Bugs

The rows and the command are as in the first review, and the server pages by offset.

**1. One large import during the run makes it look up thousands of entries that never disappeared.**
- Input: S0 to S99999 in order. Just before the 500th page request is answered, 20,000 new entries
  are inserted together before S30000. Nothing else changes, no request fails, and each takes 5 ms.
- Right: no lookups, as SPEC.md has them for disappearances, and nothing was deleted or renamed.
  With the same entries inserted before S20000, the run makes none, and is verified in 7 s.
- Got: 1,136 pages and 19,439 lookups, in 111 s, with nothing on standard error. The exit is 1, for
  a stretch from S47409 to the 17,361st new entry, which comes earlier in the list.
- It depends on where the batch lands, and is rare for small ones. With 30,000 entries, and 5,000
  inserted before S6369 at the 119th request, there were 4,538 lookups.

**2. If the lookup of the list's last entry fails, every removal waits for it again.**
- Input: `--previous` has S0 to S1019, and the server has S0 to S999, so 20 were deleted. The lookup
  of S999 always gives 500, as for a damaged record. Every other request is answered at once.
- Right: the 20 are removed in seconds. S999 isn't in doubt, and any other entry would do as the
  check. With the 500 on S998 instead, the run takes 0.2 s.
- Got: the right report after about 220 s, with 100 requests for S999 and nothing on standard error.
  That's 11 s for each removal, so about an hour for 300. If S999's lookup hangs, it's 160 s for each.
- It needs the bad record to be that one entry, but then comes back every month while it's last.

### Known gaps, for the owner to decide

README.md or NOTES.md names each of these, or the rule that allows it. The first review lists others.

The list can be wrong with exit 0:
- **A 404 that comes and goes still counts.** Every other lookup got 404, as when one of two back
  ends lacks the route. All ten open entries that were renamed into the part already read were
  reported as removed. The check passed each time, as it went to the working one.
- **A closed mark that never matches gives no warning.** With the field's name in the wrong case, or
  rows marked 9.0 for the value 9, closed entries are billed.

The exit is 1, but the office is left with work:
- **One large deletion can use up the 30 pages of patience,** on a server that never fails. In bug 1's
  list, S30000 to S49999 were deleted instead. Then 15,482 untouched entries were never read, and lay
  in a stretch, with no reason given. Of 2,000 runs with one batch of 200 to 20,000 changes, 14 left
  a stretch, all with 10,000 or more. With `--page-size 20`, a batch of 2,000 was enough.
- **A skipped stretch isn't read again when the server is back.** Of 20,000 entries, 45 s of 503s lost
  95, and 70 s lost 1,495. Two minutes lost all the rest, and so did a Retry-After of 300, at once. A
  limit of 60 requests a minute, with no Retry-After, lost 1,390 of 15,000.
- **A closed row needs an address.** With every 50th row from the 151st closed and its address null,
  105 of 1,000 were listed.
- **A short first page sets the size for the whole run.** After a fluke of two rows, 5,000 entries
  took 80,006 numbered pages, and weren't verified. By offset, they took 5,000 pages, and were.
- **Small numbered pages lose rows of a still list.** Of 30,000, size 10 lost 99, and size 5 lost 1,996.
- **A wrong `first` puts the stretch in the wrong place.** On a server whose pages start at 0, the
  default missed the first 100 of 500 entries. The only stretch was after the last entry, so the
  report has the missing ones in the verified part.

### What held

- 12,000 random runs with up to two batches and two unreadable rows. None panicked, missed an
  untouched entry without reporting a stretch, or falsely blamed the pages' order or size.
- Answers cut off in the headers, a chunk, gzip or a character. Connections closed between requests.
  Retry-After as seconds, a fraction or a date. Latin-1 and UTF-16 are refused, and never garbled.
- Https with the token, and an untrusted certificate. A `--previous` that's some other JSON.
- SIGTERM, SIGINT and SIGHUP during the pages, which write nothing. A full or closed standard error.
- Files, folders and links that were moved or replaced during the run. Hard links, names of 255 bytes
  or not in UTF-8, and the CSV's mode and group, which are kept.

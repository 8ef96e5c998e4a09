# Notes

## Open questions about the spec
- **What does the old server speak?** The spec doesn't say. The command assumes JSON pages that are
  asked for by position and give the list's total, rows with an `id`, a `version` and an `address`,
  and a lookup by id that answers 404 or 410 for a closed entry.
- **Does the server keep a fixed order?** "Verified" takes it that entries which don't change never
  swap places, and that each page is cut from the list as it stood at one moment. A server that
  sorts by address and breaks ties at random breaks this, and the command can't tell.

## Rules that must always hold
1. An entry that nobody touches during the run is on my list, unless it lies in a stretch that the
   report calls unverified.
2. No identifier is on my list twice.
3. Each entry is the newest version that the run saw.
4. Nothing is reported as removed until a direct lookup has confirmed it.
5. An address that I billed last time never just vanishes: it's still on my list, or it's reported
   as removed.
6. The run ends, however the server behaves, and tells me if anything is in doubt.
7. I never get half a report, and never lose the previous one.

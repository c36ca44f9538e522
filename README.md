# Lookalike
Screens a feed of new domain names for resemblance to trademarks, allowing for similar characters,
swapped letters, other typos and added words. While it reads the feed, it asks a rate-limited service
who holds the close names, and files them in cases by mark and holder. Names that resemble the same
mark share a lookup, and when too many are waiting, the weakest are dropped.

## Try it
This uses a made-up feed and a made-up service.

    stet build
    tmp/main invent demo/marks.csv | tmp/main screen demo/marks.csv --made-up

The cases with the most names in use come first. Each edit's position is in the unedited name.

    Case 3: Blue Finch, holder not disclosed (2 names, 1 known to be in use)
      bluefinch.example: has the whole mark, in use
        at 10, remove the ending ".example"
      b1uefinch-deals.invalid: scores 92, not in use
        at 2, replace the lookalike "1" with "l"
        at 10, remove the added "-deals"
        at 16, remove the ending ".invalid"

To watch it shed a flood, with a line of JSON for each outcome as it happens:

    tmp/main invent demo/marks.csv --count 20000 |
      tmp/main screen demo/marks.csv --made-up --backlog 200 --json

## Use it
`screen MARKS [FEED]` reads standard input if there's no FEED. `screen --help` has the options for
the backlog's size and the service's limits.

- **MARKS** is CSV with the columns `mark` and `owner`. Repeat a mark to give it more owners.
- **FEED** has a name on each line, in Unicode or Punycode. Blank lines and `#` lines are ignored.
- **The service** is at the address in `LOOKUP_URL`. It gets `POST /lookup` with
  `{"names":["acm3.test"]}`, and answers `{"records":{"acm3.test":{"holder":"Mallory","in_use":true}}}`.
  A holder may be null, and a name that it doesn't know is left out.
- **The report** is printed when the feed and the lookups have ended, or at Ctrl-C or SIGTERM. Its
  last line has the totals, so one without that line was cut off.
- **With `--json`,** a line's `event` is `filed`, `owned`, `dropped` or, at the end, `summary`.
  Positions there count Unicode code points from 0.

It exits with 1 if a line was malformed or a lookup failed, 2 if an option or an input couldn't be
used, and 3 if output was lost.

On four cores, a million names took 13 s against 1,000 marks, and 38 s against 10,000. Nothing is
saved between runs, and a run keeps about 1 KB in memory for each name that's waiting or in a case.

## What's proved
- The edits of every match turn exactly that name into that mark's letters. Printing them is only
  tested.
- No case has a name whose lookup named one of that mark's owners, and no other name is refused a
  case. Reading the service's reply, and comparing holders whatever their case, are only tested.
- A name that's compared with a mark that it contains, as NOTES.md defines that, is always a match,
  and the backlog never drops it. That the index picks every mark worth comparing is only tested,
  against comparing them all.
- A name is only dropped from a full backlog, and no name left waiting has a lower score. The backlog
  loses no other name, and only grows past its limit when all its names have whole marks.
- The number of close names equals those waiting, being looked up, filed, owned and dropped.

## What's only tested
Parsing, which inexact names count as close and their scores, how names are grouped into lookups and
cases, passing them between tasks, the rate limit and retries. The whole command is tested on a
simulated machine, with failing calls and signals, and on a flood of 200,000 names against a real
HTTP server.

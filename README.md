# Lookalike
Screens a feed of new domain names for resemblance to trademarks, allowing for similar characters,
swapped letters, other typos and added words. While it reads the feed, it asks a rate-limited service
who holds the close names, and files them in cases by mark and holder. Names that resemble the same
mark share a lookup, and when too many are waiting, the weakest are dropped.

## Try it
This uses a made-up feed and a made-up service.

    stet build
    tmp/main invent demo/marks.csv | tmp/main screen demo/marks.csv --made-up

The cases with the most names in use come first. Each edit's position is in the unedited name.

    Case 3: Blue Finch, holder not disclosed (2 names, 1 known to be in use)
      bluefinch.example: has the whole mark, in use
        at 10, remove the ending ".example"
      b1uefinch-deals.invalid: scores 92, not in use
        at 2, replace the lookalike "1" with "l"
        at 10, remove the added "-deals"
        at 16, remove the ending ".invalid"

To watch it shed a flood, with a line of JSON for each outcome as it happens:

    tmp/main invent demo/marks.csv --count 20000 |
      tmp/main screen demo/marks.csv --made-up --backlog 200 --json

## Use it
`screen MARKS [FEED]` reads standard input if there's no FEED. `screen --help` has the options for
the backlog's size and the service's limits.

- **MARKS** is CSV with the columns `mark` and `owner`. Repeat a mark to give it more owners.
- **FEED** has a name on each line, in Unicode or Punycode. Blank lines and `#` lines are ignored,
  and so is a byte-order mark at the start of any line.
- **`--words FILE`** has an ordinary word on each line, in UTF-8, and tells coincidences apart as
  described below. Byte-order marks, `#` lines and lines with no letters or digits are ignored.
- **`--proxies FILE`** has a phrase on each line, in UTF-8, and tells stand-ins from real holders as
  described below. Spaces around a phrase, byte-order marks, blank lines and `#` lines, indented or
  not, are ignored.
- **The service** is at the address in `LOOKUP_URL`. It gets `POST /lookup` with
  `{"names":["acm3.test"]}`, and answers
  `{"records":{"acm3.test":{"holder":"Mallory","in_use":true}}}`. A holder may be null, and a name
  that it doesn't know is left out. If a name's record can't be read, that name alone is filed as
  "its lookup failed", with no retry, and standard error says which it was.
- **The report** is printed when the feed and the lookups have ended, or at Ctrl-C or SIGTERM. Its
  last line has the totals, so one without that line was cut off. A stop leaves out the names that
  weren't yet screened, and waits for the report to be read, however long that takes. A second
  signal ends the run at once.
- **With `--json`,** a line's `event` is `filed`, `owned`, `dropped` or, at the end, `summary`.
  Positions there count Unicode code points from 0. With `--words`, an event about a coincidence
  ends with `reads_as`, and the summary with `coincidences`.

It exits with 1 if a line was malformed or a lookup failed, 2 if an option or an input couldn't be
used, and 3 if output was lost. A run that's stopped exits with its signal if it printed its whole
report, and otherwise with 3.

On four cores, a million names took 9 s against 1,000 marks, and 32 s against 10,000. Nothing is
saved between runs. A run keeps about 1 KB in memory for each name that's waiting or in a case, and
about 120 bytes for each that it dropped. A list of 500,000 words takes 1 s to read, and 60 MB.

## Coincidences
`pagecount.com` has the whole mark GE, and enough names like it crowd imitations out of the backlog.
With `--words`, a name is read, before its ending, as listed words, single characters and the mark.
Only the mark may have separators inside. A whole match is a coincidence if none of the readings
with the fewest parts has the mark as a part. So `pineapple.com` is one for Apple if that word is
listed, but `applestore.com` isn't, since apple + store is as short as apples + tore.

An inexact match is never a coincidence. Nor is a mark that has an ending, runs into the name's, or
is set off by separators, as in `ge-page.com`.

Nor is a name that also imitates the mark in one of its pieces. The name is split at its separators,
before its ending, and if any piece would be an inexact match as a name by itself, the match is as it
is without `--words`. So `lng-banking.com` gets an ordinary case for ING. This needs a separator:
`lngbanking.com` is still a coincidence if `banking` is listed.

A list that lacks a word can misjudge a name either way. Without `page`, `pagecount.com` isn't a
coincidence. With `apples` and `tore` but not `store`, `applestore.com` is one.

A name whose matches are all coincidences is set aside, and doesn't count toward `--backlog`. One
that has other matches too waits in the backlog by the best of those, and is set aside where it
would be dropped. Set-aside names fill the room left in a lookup once the backlog is empty, in the
order that they were set aside. None is dropped, so a run lasts until they've all been looked up.

Each mark's coincidences share a case, without the owner's, and these cases are printed last. The
totals say how many names are in no other, as in `6 in cases (2 only as coincidences)`.

    Case 3: GE, coincidences (1 name, 1 known to be in use)
      pagecount.com: reads as page + count, held by Quickflip LLC, in use
        at 1, remove the added "pa"
        at 5, remove the added "count"
        at 10, remove the ending ".com"

## Stand-ins
Many records give a privacy service, or words such as REDACTED FOR PRIVACY, in place of the holder.
With `--proxies`, a holder is a stand-in if it contains a listed phrase, such as `privacy` or
`by proxy`, in any case and even inside a word. Spaces and punctuation within the phrase have to
match as written.

A name that has a stand-in is reported as if the service had disclosed no holder. It joins its mark's
"holder not disclosed" case, or says that on its line if it's a coincidence, and its `--json` events
give no holder. Whether it's in use stays as the service said, and the list has no say in which names
are looked up or dropped.

A mark's owner is still its owner if it has a listed phrase in its own name. Its names stay out of
that mark's cases, and in any other mark's they have no holder.

Each holder is searched for every phrase, which takes about 2 ms for a lookup of 20 names if there
are 10,000 phrases.

## Endings and spellings
A name's ending is its last label. It's the last two if the last is two ASCII letters, the one
before is `co`, `com`, `net`, `org`, `gov`, `edu` or `ac`, and another label comes before that.
Whatever lies between the mark and the ending is shown as added words, so for PayPal,
`paypal.com.secure-login.xyz` has the added `.com.secure-login` and the ending `.xyz`.

The ending isn't searched, so `estates.co.uk` isn't reported for Tesco, nor `flowers.shop` for Shop.
But a name has the whole mark if the mark's letters are in a row, ignoring separators, begin before
the ending, at the name's start or just after a separator, and stop at the end of a label. So
`my-instagr.am` and `tes.co.uk` are whole. A mark with an ending of its own, such as Stays.com, is
searched for in all of the name.

There's no list of public suffixes, so these rules have limits:
- Other endings of two labels, such as `.ne.jp` and `.uk.com`, aren't known. Their first label is
  searched, so `lazi.ne.jp` has the whole mark Zine.
- A label such as `co` is taken for part of the ending even where it's somebody's own name, so
  `www.co.de` isn't reported for Co.
- Only an exact mark that starts a word runs into the ending. `1nstagr.am`, `myinstagr.am` and
  `tes.com.au` aren't reported.

`strasse` is only a lookalike of Straße, so it can be dropped. Other spellings of a mark may not be
reported at all. To catch `baer` for Bär, `atandt` for AT&T or `stays.net` for Stays.com, list that
spelling as a mark of its own.

## What's proved
The proofs are about single steps, such as matching a name or filing it. Reading the input, passing
the options and lists to those steps, and printing are only tested. So is that a run goes on until
every name has an outcome. The proofs also take the program's word for which characters look alike,
which beyond ASCII are separators, where a name's ending starts, which marks have an ending, and
which spellings are the same mark or holder.

- **Edits.** A match's edits turn exactly that name into that mark's letters. A swap exchanges two
  characters, each of which looks like the letter that it becomes, and added words lie outside the
  mark. After the mark, one edit of added words takes all that comes before the name's ending, and an
  edit that removes "the ending" takes the rest, and nothing else. A match has no more typos than
  NOTES.md allows, and none if the name has the whole mark.
- **Whole marks.** A name that contains a listed mark, before its ending or running into it, gets a
  match for that mark, however many marks there are. A name with such a match is never dropped. In
  any script, it's enough to have the mark's letters in a row before the ending, with at most
  hyphens, underscores and dots between them. No visible letter is taken for a separator.
- **Coincidences.** Whatever the list of words holds, only a name that has the whole mark can be a
  coincidence. It's never one if the mark has an ending, runs into the name's, or is set off by
  separators before the ending. Which other names are coincidences is only tested, and so is the
  rule about a piece that imitates the mark.
- **Owners.** Each mark has the owners in its rows of the CSV, and no others. Each name is judged by
  its own record in the service's answer. It's left out of a mark's cases if that record names one of
  the mark's owners, and for no other reason, whatever the list of proxies holds. Dividing the reply
  into records, and telling which can be read, are only tested.
- **Stand-ins.** No name is filed, or reported as the owner's, with a holder that contains a listed
  phrase. Such a name has no holder, and is in use if the service said so. Every other name keeps
  what its lookup found.
- **The backlog.** When a name is added, one is only pushed out if the backlog is full, and no name
  left in it has a lower score. It only grows past its limit when all its names have whole marks that
  aren't coincidences. That no name is dropped in any other way is only tested.
- **Set-aside names.** A name with only coincidences is set aside, and leaves the backlog as it was.
  Set-aside names take none of its room. They only enter a lookup that has emptied it, the earliest
  first. They can still delay other names, since a lookup of them uses a worker and a turn.
- **Nothing is lost or repeated.** Each new close name that reaches the backlog waits, there or set
  aside, or is reported as dropped. A lookup takes only names that were waiting, and they wait no
  longer. Each of their matches gets exactly one outcome, and each that's filed is in exactly one
  case. A case is about one mark. Gathering its names by holder, or as coincidences, is only tested.
- **The totals.** The number of close names equals those waiting, being looked up, filed, owned and
  dropped. That each name is counted under the right one of these is only tested.
- **The rate limit.** Only the workers ask the service, and each try, even a retry, first gets a turn
  of its own from the limiter. How far apart the turns are, pauses, and that a try is just one HTTP
  request are only tested.

## What's only tested
- Which inexact names count as close, their scores, and that the index finds them. These are
  compared with a plain search that shares no code with the program, among many similar marks.
- Which whole matches are coincidences, and the reading that's shown, against a plain search that
  tries every reading and scores each piece. The built program is also run on 200,000 names with
  500,000 words.
- Where a name's ending starts, by examples and against the same plain search.
- That a name which is spelled like a mark, or as it would have to be registered, has the mark's
  letters, character by character through Unicode.
- Which holders are the same, from the CSV and the reply to the output, by a hand-written table.
- That an odd record affects only its own name, on generated replies.
- That a stopped run prints its whole report or exits with 3, with generated stops and stalls of its
  reader. The built program is also stopped while it waits for each input, twice while nobody reads,
  and while it's busy with 10,000 marks that share a word.
- Reading the list of proxies, and that it changes no lookup and drops no name. Generated runs are
  compared with runs that have no list, and with a service that withholds its stand-ins itself.
- The time between requests, and pauses, with up to eight workers and generated refusals and delays.
  The spacing is of requests as they're sent, with a tenth to spare (at most 1 s) for the network.
  They're also timed at a real HTTP server that hangs up and cuts its replies short.
- Parsing, printing, the table of lookalikes, which names share a lookup, the order of cases, and
  the count of names that are only coincidences.
- The whole command, on a simulated machine with failing calls and signals, and on a flood of
  200,000 names against a real HTTP server.

Indexes, sums and a few preconditions that aren't proved safe are checked at run time, and a failed
check ends the run.

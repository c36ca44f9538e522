# Lookalike
Lookalike is a command for examiners who handle domain disputes, and can read only a few of each
day's new names. It screens a feed of those names for resemblance to trademarks, allowing for similar
characters, swapped letters, other typos and added words. While it reads the feed, it asks a
rate-limited service who holds the close names, and files them in cases by mark and holder.

Close names wait in a backlog, where those that resemble the same mark gather to share a lookup. When
too many are waiting, the weakest are dropped, but never one that has the whole mark.

## Try it
These commands build the program, and screen the five names in demo/feed.txt against the four marks
in demo/marks.csv. With `--made-up`, the program invents the holders, so it needs no service.

    stet build
    tmp/main screen demo/marks.csv demo/feed.txt --made-up

This is all that the second command prints:

    Case 1: Blue Finch, holder not disclosed (2 names, 1 known to be in use)
      bluefinch.example: has the whole mark, in use
        at 10, remove the ending ".example"
      b1uefinch-deals.invalid: scores 92, not in use
        at 2, replace the lookalike "1" with "l"
        at 10, remove the added "-deals"
        at 16, remove the ending ".invalid"

    Case 2: Acme, held by J. Mallory (1 name, 1 known to be in use)
      amce.example: scores 57, in use
        at 2, swap "mc" to "cm"
        at 5, remove the ending ".example"

    5 screened, 4 close: 3 in cases, 1 held by the mark's owner, 0 dropped

Two of the names are in no case. `flowers.test` isn't close to any mark, and `nortwhind.test` is held
by Northwind's owner.

The cases with the most names in use come first. A name that has the whole mark scores 100, and any
other match is *inexact*, and scores from 50 to 99. Under each name are the edits that turn it into
the mark. Their positions count from 1 in the unedited name.

For a larger feed, `tmp/main invent demo/marks.csv --count 20000` prints made-up names. If you screen
those with `--backlog 200 --json`, you can watch the weakest being dropped.

## Use it
To screen a real feed, set `LOOKUP_URL` to your service's address, and run
`tmp/main screen MARKS FEED`. The program reads standard input if you leave out FEED.
`tmp/main screen --help` lists the options for the backlog's size and the service's limits.

- **MARKS** is a CSV file with the columns `mark` and `owner`. Repeat a mark to give it more owners.
- **FEED** has a name on each line, in Unicode or Punycode. Blank lines and `#` lines are ignored,
  and so is a byte-order mark at the start of any line.
- **`--words FILE`** has an ordinary word on each line, in UTF-8, and tells coincidences apart as
  described below. Byte-order marks, `#` lines and lines with no letters or digits are ignored.
- **`--proxies FILE`** has a phrase on each line, in UTF-8, and tells stand-ins from real holders as
  described below. Spaces around a phrase, byte-order marks, blank lines and `#` lines, indented or
  not, are ignored.
- **The service** gets `POST /lookup` with `{"names":["acm3.test"]}`, and answers
  `{"records":{"acm3.test":{"holder":"Mallory","in_use":true}}}`. A holder may be null, and a name
  that it doesn't know is left out. If a name's record can't be read, that name alone is filed as
  "its lookup failed", with no retry, and standard error says which it was.
- **The report** is printed when the feed and the lookups have ended, or at Ctrl-C or SIGTERM. Its
  last line has the totals, so one without that line was cut off. A stop leaves out the names that
  weren't yet screened, and waits for the report to be read, however long that takes. A second
  signal ends the run without waiting for that.
- **`--json`** prints a line for each outcome as soon as it's known, in place of the report. A line's
  `event` is `filed`, `owned`, `dropped` or, at the end, `summary`. Positions there count Unicode code
  points from 0. With `--words`, an event about a coincidence ends with `reads_as`, and the summary
  ends with `coincidences`.

The program exits with 1 if a line was malformed or a lookup failed, with 2 if an option or an input
couldn't be used, and with 3 if output was lost. A run that's stopped exits with its signal if it
printed its whole report, and otherwise with 3.

## Coincidences
`pagecount.com` has the whole mark GE, and enough names like it crowd imitations out of the backlog.
With `--words`, a name is read, before its ending, as listed words, single characters and the mark.
Only the mark may have separators inside. A whole match is a coincidence if none of the readings
with the fewest parts has the mark as a part. So `pineapple.com` is one for Apple if that word is
listed, but `applestore.com` isn't, since apple + store is as short as apples + tore.

An inexact match is never a coincidence. Nor is a mark that has an ending, runs into the name's, or
is set off by separators, as in `ge-page.com`.

Nor is a name that also imitates the mark in one of its pieces. The name is split at its separators,
before its ending, and if any piece would be an inexact match as a name by itself, the match is as it
is without `--words`. So `lng-banking.com` gets an ordinary case for ING.

A name whose matches are all coincidences is set aside, and doesn't count toward `--backlog`. One
that has other matches too waits in the backlog by the best of those, and is set aside where it
would be dropped. Set-aside names fill the room left in a lookup once the backlog is empty, in the
order that they were set aside. None is dropped, so a run lasts until they've all been looked up.

Each mark's coincidences share a case, without the owner's, and these cases are printed last. The
totals say how many names are in no other, as in `6 in cases (2 only as coincidences)`. This excerpt
from a report shows such a case:

    Case 3: GE, coincidences (1 name, 1 known to be in use)
      pagecount.com: reads as page + count, held by Quickflip LLC, in use
        at 1, remove the added "pa"
        at 5, remove the added "count"
        at 10, remove the ending ".com"

## Stand-ins
Many records give a privacy service, or words such as REDACTED FOR PRIVACY, in place of the holder.
With `--proxies`, a holder is a stand-in if it contains a listed phrase, such as `privacy` or
`by proxy`, even inside a word. Capitals make no difference, apart from the Turkish ones under
Limits. Spaces and punctuation within the phrase have to match as written.

A name that has a stand-in is reported as if the service had disclosed no holder. It joins its mark's
"holder not disclosed" case, or says that on its line if it's a coincidence, and its `--json` events
give no holder. Whether it's in use stays as the service said, and the list has no say in which names
are looked up or dropped, unless it's long enough to slow the lookups.

A mark's owner is still its owner if it has a listed phrase in its own name. Its names stay out of
that mark's cases, and in any other mark's they have no holder.

## Endings
A name's ending is its last label. It's the last two if the last is two ASCII letters, the one
before is `co`, `com`, `net`, `org`, `gov`, `edu` or `ac`, and another label comes before that.
Whatever lies between the mark and the ending is shown as added words, so for PayPal,
`paypal.com.secure-login.xyz` has the added `.com.secure-login` and the ending `.xyz`.

The ending isn't searched, so `estates.co.uk` isn't reported for Tesco, nor `flowers.shop` for Shop.
But a name has the whole mark if the mark's letters are in a row, ignoring separators, begin before
the ending, at the name's start or just after a separator, and stop at the end of a label. So
`my-instagr.am` and `tes.co.uk` are whole. A mark with an ending of its own, such as Stays.com, is
searched for in all of the name.

## Limits
**Speed and memory**
- On four cores, a million names took 9 s against 1,000 marks, and 32 s against 10,000, when the
  marks had no word in common. Marks that share a word screen slowly. 20,000 names such as
  `university-1.com` took 45 s against 2,000 "University of" marks.
- Nothing is saved between runs. A run keeps about 1 KB in memory for each name that's waiting or in
  a case, and about 120 bytes for each that it dropped. A list of 500,000 words takes 1 s to read,
  and 60 MB.
- Each holder is searched for every listed proxy, which takes about 2 ms for a lookup of 20 names if
  there are 10,000 phrases. A million phrases slowed the lookups enough to get names dropped.

**The rate and signals**
- Over HTTPS, a slow handshake can bring requests closer together than `--rate` allows, since they're
  spaced before their connections are made.
- A second SIGTERM takes a few seconds to end the run if standard error is a full pipe.

**Names that are missed**
- Small capitals and some Cyrillic letters aren't known as lookalikes, so `gᴏᴏgle.com` isn't reported
  for Google, nor `нѕвс.com` for HSBC.
- `strasse` is only a lookalike of Straße, so it can be dropped. Other spellings of a mark may not be
  reported at all. To catch `baer` for Bär, `atandt` for AT&T or `stays.net` for Stays.com, list that
  spelling as a mark of its own.
- Only an exact mark that starts a word runs into the ending, so `1nstagr.am`, `myinstagr.am` and
  `tes.com.au` aren't reported.
- A label such as `co` is taken for part of the ending even where it's somebody's own name, so
  `www.co.de` isn't reported for Co.

**Innocent names that are reported**
- There's no list of public suffixes, so endings such as `.ne.jp` and `.uk.com` aren't known. Their
  first label is searched, so `lazi.ne.jp` has the whole mark Zine.
- A mark such as E.ON is taken for a domain name, so `bike.online` has it whole.
- Two typos can remove all that's distinctive in a long mark, so `flower-international.com` is close
  to BP International.
- Turkish capitals can make another holder. TÜRKİYE İŞ BANKASI isn't the same holder as Türkiye İş
  Bankası, so its names enter cases about its own mark. Nor is the phrase `gizli` found in GİZLİ.

**The lists of words and proxies**
- A list whose lines end in bare CRs, or that's in UTF-16 with no byte-order mark, is misread with no
  warning, and may then find nothing.
- A list that lacks a word can misjudge a name either way. Without `page`, `pagecount.com` isn't a
  coincidence. With `apples` and `tore` but not `store`, `applestore.com` is one.
- An imitation only rules out a coincidence if a separator sets it off. `lngbanking.com` is still a
  coincidence for ING if `banking` is listed.

## What's proved
`stet prove` shows that the statements below hold for every input. They're about single steps, such as
matching a name or filing it. Reading the input, passing the options and lists to those steps, and
printing are only tested. So is that a run goes on until every name has an outcome. The proofs also
take the program's word for which characters look alike, which beyond ASCII are separators, where a
name's ending starts, which marks have an ending, and which spellings are the same mark or holder.

- **Edits.** A match's edits turn exactly that name into that mark's letters. A swap exchanges two
  characters, each of which looks like the letter that it becomes, and added words lie outside the
  mark. After the mark, one edit of added words takes all that comes before the name's ending, and an
  edit that removes "the ending" takes the rest, and nothing else. A match has no more typos than
  NOTES.md allows, and none if the name has the whole mark.
- **Whole marks.** A name that contains a listed mark, before its ending or running into it, gets a
  match for that mark, however many marks there are. A name with such a match is never dropped. In
  any script, it's enough to have the mark's letters in a row before the ending, with at most
  hyphens, underscores and dots between them. No visible letter is taken for a separator.
- **Coincidences.** Whatever the list of words holds, only a name that has the whole mark can be a
  coincidence. It's never one if the mark has an ending, runs into the name's, or is set off by
  separators before the ending. Which other names are coincidences is only tested, and so is the
  rule about a piece that imitates the mark.
- **Owners.** Each mark has the owners in its rows of the CSV, and no others. Each name is judged by
  its own record in the service's answer. It's left out of a mark's cases if that record names one of
  the mark's owners, and for no other reason, whatever the list of proxies holds. Dividing the reply
  into records, and telling which can be read, are only tested.
- **Stand-ins.** No name is filed, or reported as the owner's, with a holder that contains a listed
  phrase. Such a name has no holder, and is in use if the service said so. Every other name keeps
  what its lookup found.
- **The backlog.** When a name is added, one is only pushed out if the backlog is full, and no name
  left in it has a lower score. It only grows past its limit when all its names have whole marks that
  aren't coincidences. That no name is dropped in any other way is only tested.
- **Set-aside names.** A name with only coincidences is set aside, and leaves the backlog as it was.
  Set-aside names take none of its room. They only enter a lookup that has emptied it, the earliest
  first. They can still delay other names, since a lookup of them uses a worker and a turn.
- **Nothing is lost or repeated.** Each new close name that reaches the backlog waits, there or set
  aside, or is reported as dropped. A lookup takes only names that were waiting, and they wait no
  longer. Each of their matches gets exactly one outcome, and each that's filed is in exactly one
  case. A case is about one mark. Gathering its names by holder, or as coincidences, is only tested.
- **The totals.** The number of close names equals those waiting, being looked up, filed, owned and
  dropped. That each name is counted under the right one of these is only tested.
- **The rate limit.** Only the workers ask the service, and each try, even a retry, first gets a turn
  of its own from the limiter. How far apart the turns are, pauses, and that a try is just one HTTP
  request are only tested.

## What's only tested
`stet test --thorough --scripts` checks the rest, on examples and on generated inputs.

- Which inexact names count as close, their scores, and where a name's ending starts are compared
  with a plain search that shares no code with the program. That's done among many similar marks,
  which also tests that the index finds them.
- Which whole matches are coincidences, and the reading that's shown, are compared with a plain
  search that tries every reading and scores each piece. The built program is also run on 200,000
  names with 500,000 words.
- A test goes through Unicode, and checks that a name which is spelled like a mark, or as it would
  have to be registered, has the mark's letters.
- A hand-written table says which holders are the same, and is checked from the CSV and the reply
  through to the output.
- Generated replies check that an odd record affects only its own name.
- Generated stops, and stalls of the reader, check that a stopped run prints its whole report or
  exits with 3. The built program is also stopped while it waits for each input, twice while nobody
  reads, and while it's busy with 10,000 marks that share a word.
- Generated runs check that the list of proxies changes no lookup and drops no name. They're compared
  with runs that have no list, and with a service that withholds its stand-ins itself.
- The time between requests, and pauses, are checked with up to eight workers and generated refusals
  and delays. The program leaves a tenth of that time to spare (at most 1 s) for the network.
  Requests are also timed at a real HTTP server that hangs up and cuts its replies short, but not
  over HTTPS.
- Examples check parsing, reading the lists, printing, the table of lookalikes, which names share a
  lookup, the order of cases, and the count of names that are only coincidences.
- The whole command runs on a simulated machine with failing calls and signals, and on a flood of
  200,000 names against a real HTTP server.

Indexes, sums and a few preconditions that aren't proved safe are checked at run time, and a failed
check ends the run.

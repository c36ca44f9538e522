# Reviews

## 2027-01-08, at 99f2657
I ran the built program against a real HTTP service that was slow, hung, refused, redirected and sent
odd replies, and timed its requests under floods. I tried stand-ins in several scripts and cases, odd
lists of marks, lists that come through pipes, signals at each stage, a full disk and slow readers.
The largest runs had 400,000 close names, 10,000 marks or 65,535 workers. Of 180,000 generated names
with odd Unicode and Punycode, none caused a panic, a wrong edit, a dropped whole mark or a wrong
total. No request came early, and `--proxies` did what its ticket says, apart from the points below.

### Bugs
**1. A stopped run loses the rest of its report if that isn't read within a minute, and doesn't exit
with 3.** A live feed is ended by a signal, so this can happen with a pager or any slow reader.

    seq -f 'acme-%g.com' 20000 > feed
    { timeout --foreground --preserve-status -s TERM 5 \
        tmp/main screen demo/marks.csv feed --made-up; echo "exit $?" >&2; } | { sleep 75; cat > out; }

- Right: the whole report, with 19,962 names and the totals, as there is with `sleep 50`. Failing
  that, exit code 3. README.md says that the report is printed at SIGTERM, that 3 means output was
  lost, and that a stopped run "exits with its signal, unless output was lost".
- Seen: `out` has 7,411 names and ends in the middle of a line. The rest, all with the whole mark, are
  gone. The exit code is 143, just as when the report is complete. Standard error has "stopped: the
  grace period after a signal ran out" and a stack trace.
- It also happens with one SIGINT, with `--json`, and with a reader that never pauses but takes only
  20 KB a second.

**2. Labels that aren't the name's ending are called its ending.** This is minor, since the edits do
spell the mark. Screen `paypal.com.secure-login.xyz` for PayPal.

- Right: `.com.secure-login` is added, and the ending is `.xyz`. README.md says that a name's ending
  is its last label, or two such as `.co.uk`, and that each edit is of the kind that it says.
- Seen: `at 7, remove the ending ".com.secure-login.xyz"`. So the part that somebody registered is
  shown as an ending. It doesn't lower a score either: `paypa1.evil.com` scores 95, while
  `evil.paypa1.com` and `paypa1-evil.com` score 91.

### For the owner to decide
Each of these follows the written rules, or is a gap that they name. I saw each one happen.

1. **An imitation can be filed as a coincidence.** For ING, with `banking` in `--words`,
   `lng-banking.com` is set aside and printed last, as "reads as lng + banking". Its own edits say
   `replace the lookalike "l" with "i"`. `lng-bank.com` gets an ordinary case. Without `--words`, the
   same edits appear under "has the whole mark". Adding `-pineapple` to `app1e.com` does the same.
2. **A mark such as E.ON is taken for a domain name.** So `bike.online` and `game.one` have the whole
   mark, and `pigeon.com` is never a coincidence. With `--backlog 2` and `pigeon` listed,
   `bike.online` and `pigeon.com` got `paypa1.com` dropped. With the mark written as EON, they didn't.
3. **Turkish capitals make another holder.** With the owner Türkiye İş Bankası A.Ş., a name held by
   TÜRKİYE İŞ BANKASI A.Ş. enters a case about the bank's own mark. Likewise the phrases `gizli` and
   `kayıt` miss GİZLİ and KAYIT, so cases are "held by" those, though the ticket says "in any case".
4. **An owner that's a privacy service hides all its customers.** This is the open question in
   NOTES.md. If MARKS gives Acme the owner "Domains By Proxy, LLC" and `by proxy` is listed, that
   service's `acme-phish.com` counts as the owner's and is in no case.
5. **One odd record fails its whole lookup.** If a record is `null`, or its `in_use` is, the reply is
   refused five times. All of that lookup's names are then filed unconfirmed, even one whose own
   record named the owner. The run says so, and exits with 1. Five 429s in a row end the same way.
6. **Some plain imitations aren't reported at all,** as README.md warns. These include
   `booking-login.com` and `booking.net` for Booking.com, `myinstagr.am` and `1nstagr.am` for
   Instagram, and `atandt.com` for AT&T. In the other direction, `lazi.ne.jp` is whole for Zine, and a
   list without `store` can make `applestore.com` a coincidence.
7. **A huge list of proxies can get names dropped,** by slowing the lookups, against rule 10. On a
   live feed of 250 close names a second, with `--rate 1200 --backlog 100`, a million phrases dropped
   1,110 of 2,000 names. With 10,000 phrases none was dropped, so a real list is unlikely to do it.

## 2027-01-08, at c5c9831
I looked where the review above didn't: HTTPS and slow connections, marks that share a word, real
brands with their usual misspellings, and files that aren't UTF-8 with LF. I found nothing wrong with
overlapping pauses, 1,000 workers on a stalled service, `--json` from 16 workers into a slow pipe or
socket, 100,000 cases beside one of 100,000 names, a 300 MB line, `nohup`, closed standard streams, a
path or query in `LOOKUP_URL`, or piping the program into itself. I didn't retry the bugs above.

### Bugs
**1. Marks that share a word make screening take minutes, and a stop can then lose the whole report.**

    marks() { echo mark,owner; echo Acme,Owner
      tr -dc a-z < /dev/urandom | fold -w 8 | head -$1 | sed 's/.*/University of &,Owner/'; }
    { seq -f 'acme-%g.com' 20; seq -f 'university-%g.com' 20000; } > feed
    marks 2000 > some.csv; marks 10000 > many.csv
    time tmp/main screen some.csv feed --made-up
    timeout --preserve-status -s TERM 40 tmp/main screen many.csv feed --made-up > out

- Right: seconds, since no `university` name is close to a mark. README.md gives 32 s for a million
  names against 10,000 marks. It also says that the report is printed at SIGTERM, or the exit code is
  3, so `out` should have the Acme cases.
- Seen: on four cores, the 20,000 names took 106 s against 2,000 marks, and 0.06 s with `restaurant`
  for `university`. A million names took 70 s if one in a hundred had the word, and 3 s if none did.
  10,000 marks that each end in one of ten words, such as Services or Online, took 62 s for 20,000
  names with those words.
- The stopped run went on for another minute, and exited with 143. `out` was empty, though the Acme
  names were first in the feed, and standard error had "the grace period after a signal ran out".
  Unlike bug 1 above, this needs no slow reader. It depends on the moment: stopped at 20 s or 60 s,
  the run printed its report 12 s or 58 s later.

**2. A swap is missed if one of its letters is accented or a lookalike.** Screen `citreon.com` for
Citroën, `pokmeon.com` and `poekmon.com` for Pokémon, `herems.com` for Hermès, and `goo1ge.com` for
Google.

- Right: each is reported. SPEC.md allows for swapped letters and similar characters, and each has
  one swap and one lookalike, which marks of these sizes allow. `cirtoen.com`, `pkoemon.com` and
  `go0lge.com` have the same two changes on different letters, and score 64.
- Seen: none counts as close, and nothing is said. With the marks typed without accents, the first
  four score 68. So spelling a mark correctly hides these misspellings of it.

**3. Over HTTPS, a new connection makes requests come faster than `--rate` allows.** I used a service
on loopback that delays its TLS handshake, as a distant one does, and screened 100 or 200 Acme names.

- Right: at the default of 120 a minute, requests are at least 500 ms apart. Rule 6 says that the
  service is never asked faster than its limit, and README.md that the spacing is "of requests as
  they're sent". Here the request itself took no time to arrive.
- Seen: with a 200 ms handshake, the first two requests came 348 ms apart. With 550 ms, two came 2 ms
  apart. That only matters to a service that counts short windows. Exceeding a whole minute's count
  took a long stall: with `--rate 6 --batch 1` and one 7 s handshake, seven requests came in 59.1 s.

### For the owner to decide
1. **A list with the wrong line endings or encoding is silently ignored.** A `--proxies` file in
   UTF-16 with no byte-order mark, or with CR alone between its lines, gives "held by Redacted for
   privacy" and exit code 0, though `privacy` is listed. A `--words` file with CR alone finds no
   coincidence. A feed in either form does get a warning.
2. **The two typos of a long mark can remove all that's distinctive in it.** `flower-international.com`
   is close to BP International, and `greentechnologies.com` to HP Technologies, by inserting the two
   missing letters. With `--backlog 1`, the first got `inke.com` dropped for Nike.
3. **Some lookalike letters aren't known,** and two of them hide a name. `gᴏᴏgle.com` and `ᴘᴀʏᴘᴀʟ.com`
   (small capitals), and `ԍооԍle.com` and `нѕвс.com` (Cyrillic, for HSBC), aren't reported.

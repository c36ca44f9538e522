# Reviews

## 2027-01-08, at 99f2657
I ran the built program against a real HTTP service that was slow, hung, refused, redirected and sent
odd replies, and timed its requests under floods. I tried stand-ins in several scripts and cases, odd
lists of marks, lists that come through pipes, signals at each stage, a full disk and slow readers.
The largest runs had 400,000 close names, 10,000 marks or 65,535 workers. Of 180,000 generated names
with odd Unicode and Punycode, none caused a panic, a wrong edit, a dropped whole mark or a wrong
total. No request came early, and `--proxies` did what its ticket says, apart from the points below.

### Bugs
**1. A stopped run loses the rest of its report if that isn't read within a minute, and doesn't exit
with 3.** A live feed is ended by a signal, so this can happen with a pager or any slow reader.

    seq -f 'acme-%g.com' 20000 > feed
    { timeout --foreground --preserve-status -s TERM 5 \
        tmp/main screen demo/marks.csv feed --made-up; echo "exit $?" >&2; } | { sleep 75; cat > out; }

- Right: the whole report, with 19,962 names and the totals, as there is with `sleep 50`. Failing
  that, exit code 3. README.md says that the report is printed at SIGTERM, that 3 means output was
  lost, and that a stopped run "exits with its signal, unless output was lost".
- Seen: `out` has 7,411 names and ends in the middle of a line. The rest, all with the whole mark, are
  gone. The exit code is 143, just as when the report is complete. Standard error has "stopped: the
  grace period after a signal ran out" and a stack trace.
- It also happens with one SIGINT, with `--json`, and with a reader that never pauses but takes only
  20 KB a second.

**2. Labels that aren't the name's ending are called its ending.** This is minor, since the edits do
spell the mark. Screen `paypal.com.secure-login.xyz` for PayPal.

- Right: `.com.secure-login` is added, and the ending is `.xyz`. README.md says that a name's ending
  is its last label, or two such as `.co.uk`, and that each edit is of the kind that it says.
- Seen: `at 7, remove the ending ".com.secure-login.xyz"`. So the part that somebody registered is
  shown as an ending. It doesn't lower a score either: `paypa1.evil.com` scores 95, while
  `evil.paypa1.com` and `paypa1-evil.com` score 91.

### For the owner to decide
Each of these follows the written rules, or is a gap that they name. I saw each one happen.

1. **An imitation can be filed as a coincidence.** For ING, with `banking` in `--words`,
   `lng-banking.com` is set aside and printed last, as "reads as lng + banking". Its own edits say
   `replace the lookalike "l" with "i"`. `lng-bank.com` gets an ordinary case. Without `--words`, the
   same edits appear under "has the whole mark". Adding `-pineapple` to `app1e.com` does the same.
2. **A mark such as E.ON is taken for a domain name.** So `bike.online` and `game.one` have the whole
   mark, and `pigeon.com` is never a coincidence. With `--backlog 2` and `pigeon` listed,
   `bike.online` and `pigeon.com` got `paypa1.com` dropped. With the mark written as EON, they didn't.
3. **Turkish capitals make another holder.** With the owner Türkiye İş Bankası A.Ş., a name held by
   TÜRKİYE İŞ BANKASI A.Ş. enters a case about the bank's own mark. Likewise the phrases `gizli` and
   `kayıt` miss GİZLİ and KAYIT, so cases are "held by" those, though the ticket says "in any case".
4. **An owner that's a privacy service hides all its customers.** This is the open question in
   NOTES.md. If MARKS gives Acme the owner "Domains By Proxy, LLC" and `by proxy` is listed, that
   service's `acme-phish.com` counts as the owner's and is in no case.
5. **One odd record fails its whole lookup.** If a record is `null`, or its `in_use` is, the reply is
   refused five times. All of that lookup's names are then filed unconfirmed, even one whose own
   record named the owner. The run says so, and exits with 1. Five 429s in a row end the same way.
6. **Some plain imitations aren't reported at all,** as README.md warns. These include
   `booking-login.com` and `booking.net` for Booking.com, `myinstagr.am` and `1nstagr.am` for
   Instagram, and `atandt.com` for AT&T. In the other direction, `lazi.ne.jp` is whole for Zine, and a
   list without `store` can make `applestore.com` a coincidence.
7. **A huge list of proxies can get names dropped,** by slowing the lookups, against rule 10. On a
   live feed of 250 close names a second, with `--rate 1200 --backlog 100`, a million phrases dropped
   1,110 of 2,000 names. With 10,000 phrases none was dropped, so a real list is unlikely to do it.

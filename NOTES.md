# Notes

## Rules that must always hold
1. The edits that come with a name turn exactly that name into the mark, and each is of the kind
   that it says.
2. A name that's confirmed as the mark owner's is never in a case about that mark.
3. A screened name that has a whole mark, by coincidence or not, is never missed or dropped.
4. A name is only dropped when the backlog is full, and never while a weaker one is in it.
5. No close match goes missing or is counted twice: it's in a case, the owner's, or dropped.
6. The lookup service is never asked faster than its limit allows.
7. Once it's set aside, a name never causes another to be dropped, and is never looked up in place
   of one in the backlog. This is about room in the backlog and in each lookup, and not about time.
8. Whatever the list of words holds, these are never coincidences: an inexact match, a mark that
   separators set off, a mark that has an ending or runs into the name's, and a name that has a piece
   which, by itself, would be an inexact match for that mark.
9. No case, and no line in one, says that a name is held by a stand-in.
10. The list of proxies never changes which names are looked up or dropped.
11. A stopped run prints its whole report or exits with 3, unless a second signal ends it.
12. A record that can't be read affects no name but its own.

README.md's limits give two known gaps: a slow HTTPS handshake for rule 6, and a huge list of proxies
for rule 10.

## Other rules
- **A mark's letters** are its letters and digits in lower case, spelled as a registered name has to
  spell them. So Blue Finch is `bluefinch`, H²O is `h2o` and ｿﾆｰ is `ソニー`, while Thai's ำ, Lao's ຳ,
  ໜ and ໝ, and Armenian's և are each two letters. Greek's σ and ς are one letter, and Turkish İ is a
  capital i. Marks with the same letters, such as Disney and Disney+, are one mark, which has the
  first row's title and every row's owner, and has an ending if any row does.
- **A name is screened as it's written,** in lower case, even if IDNA forbids it, so that it can't
  pass for a repeat of the real name. Only valid Punycode is first decoded, and the edits are then of
  the decoded text, which may be inexact if it has capitals or unmerged accents. A name that's
  repeated in a run is taken once, even if it was dropped.
- **A name has the whole mark** if it has those letters in a row, even inside a word, ignoring
  separators. Those are hyphens, dots, other punctuation, symbols, invisible characters, and accents
  that Unicode can't merge into a letter. So `pacmen.test` is never dropped if Acme is a mark, and
  without `--words`, enough such names leave the backlog no room for inexact matches.
- **Other forms of a letter are only lookalikes,** as `cafe` is of Café, `ışık` of IŞIK, and `ａｃｍｅ`
  even of ＡＣＭＥ. So are ß, æ and œ of ss, ae and oe. A name that has a single Thai, Lao or Armenian
  character in place of the mark's two is always reported, as inexact.
- **Typos.** A mark of up to 3 letters allows none, one of up to 10 allows one, and a longer one
  allows two. A short mark also allows fewer lookalikes and added words. Either character of a swap,
  or both, may be a lookalike of one letter. That's shown as one edit, and scores as the swap and
  those lookalikes would on different letters.
- **After the mark,** a trailing separator is added words, as in `acme-.com`. Added words lower a
  score unless they start with a dot there, as in `paypa1.evil.net`. If a mark stops inside the name's
  ending, all the rest is the ending, even in mid-label: `m` in `acme.com`, for Acme.co. A name that
  has the whole mark both before its ending and running into it is explained by the first.
- **A listed word** is reduced to its letters as a mark is, so `ice cream` is the word `icecream`,
  which isn't in `ice-cream.test`. A word of one letter is shown like any other single character,
  joined to those it touches. A `#` line may be indented, but only by ASCII spaces or tabs.
- **A mark that lies wholly in the ending** doesn't count as set off, so `workshop.shop` is a
  coincidence for Shop if `workshop` is listed.
- **The backlog.** A name waits with the score of its best match that isn't a coincidence, and of
  equally weak names, the newest is dropped. A file is read at full speed, so a long one mostly leaves
  its strongest names to be looked up. A lookup takes the strongest name, then the others that are
  closest to the same mark, and then does the same with the rest until it's full.
- **A set-aside name** keeps all its matches, and doesn't go back to the backlog when there's room
  again. A lookup of only such names may start while the feed is open, whenever the backlog is empty,
  so a name that arrives just after it waits longer.
- **Holders.** A holder is the owner only if the two are spelled the same, apart from case and outer
  spaces. A listed phrase is compared by the same rule, so `strasse` is in Straße. Accents count,
  however they're typed, so `prive` isn't in Privé. Not even an `owned` event gives an owner that has
  a listed phrase. If MARKS lists a privacy service as an owner, all of that service's names stay out
  of that mark's cases.
- **Cases.** A name only enters a case after its lookup. If it resembles two marks, and is held by the
  owner of one, it enters the other's cases. A mark's names with undisclosed holders share one case.
  Its unconfirmed names share another, though they may be the owner's, and each one's line says why.
- **The totals.** The report counts the names that were dropped or are the owner's, and only `--json`
  lists them. A name counts as "only as coincidences" even if it has another match that was left out
  as the owner's.
- **Retries.** A lookup is tried up to five times, but not again after a 4xx other than 408 or 429. A
  429, or a 503 with Retry-After, pauses all lookups. A reply is tried again if it has no `records`
  object, or isn't JSON, which includes one that has a byte anywhere that isn't UTF-8.
- **A record** can only be read if it's an object whose `in_use` is true or false, and whose `holder`
  is text, null or missing, and if the reply has no other for that name which says otherwise. Records
  for names that weren't asked about are ignored.
- **Signals.** SIGINT, SIGTERM and SIGHUP each stop a run. Its report then begins within a few seconds,
  and covers the feed up to the first line that wasn't screened. A run that's stopped while it waits
  for MARKS or a list has no report, and exits with 3. Any of the three is a second signal if it comes
  200 ms or more after the first. One that comes sooner is taken for the same stop, since `timeout`
  and a closing terminal send theirs twice.

# Notes

## Rules that must always hold
1. The edits that come with a name turn exactly that name into the mark, and each is of the kind
   that it says.
2. A name that's confirmed as the mark owner's is never in a case about that mark.
3. A screened name that has a whole mark, by coincidence or not, is never missed or dropped.
4. A name is only dropped when the backlog is full, and never while a weaker one is in it.
5. No close match goes missing or is counted twice: it's in a case, the owner's, or dropped.
6. The lookup service is never asked faster than its limit allows.
7. Once it's set aside, a name never causes another to be dropped, and is never looked up in place
   of one in the backlog. This is about room in the backlog and in each lookup, and not about time.
8. A mark that separators set off from the rest of the name is never a coincidence, whatever the list
   of words holds. Nor is an inexact match, or a mark that has an ending or runs into the name's.
   Nor is a name that has a piece which, by itself, would be an inexact match for that mark.
9. No case, and no line in one, says that a name is held by a stand-in.
10. The list of proxies never changes which names are looked up or dropped.
11. A stopped run prints its whole report or exits with 3, unless a second signal ends it.
12. A record that can't be read affects no name but its own.

## Other rules
- A mark is compared as its letters and digits in lower case, so the edits for Blue Finch end at
  `bluefinch`. Its wide letters, ligatures and raised digits become plain ones, so H²O is `h2o`.
- A mark's other letters are spelled as a registered name has to spell them, so ｿﾆｰ is `ソニー`. Thai's
  ำ, Lao's ຳ, ໜ and ໝ, and Armenian's և are each two letters. A name that has the single character in
  their place is still reported, as inexact.
- Marks with the same letters, such as Disney and Disney+, are one mark. It has the first row's title
  and every row's owner, and has an ending if any row does.
- A Punycode name is compared, and edited, as the text that it decodes to. A label that isn't valid
  Punycode is compared as it's written.
- A name has the whole mark if it has those letters in a row, ignoring separators. Those are
  hyphens, dots, other punctuation, symbols and invisible characters.
- A mark inside another word is whole, so `pacmen.test` is never dropped if Acme is a mark. Enough
  such names leave the backlog no room for inexact matches, unless `--words` shows that they're
  coincidences.
- A listed word is reduced to its letters as a mark is, so `ice cream` is the word `icecream`, which
  isn't in `ice-cream.test`. A `#` line may be indented.
- A mark that lies wholly in the name's ending isn't searched for, so it doesn't count as set off.
  `workshop.shop` is a coincidence for Shop if `workshop` is listed.
- A listed word of one letter is shown like any other single character, joined to those it touches.
- A name that IDNA forbids is screened as it is, so that it can't pass for a repeat of the real name.
  So `ａｃｍｅ.test` is only a lookalike, even of the mark ＡＣＭＥ, and Punycode that decodes to
  capitals or unmerged accents may be inexact too.
- Accents count, so `cafe` is only a lookalike of Café. But an accent that Unicode can't merge into
  its letter is a separator. Greek's σ and ς are the same letter, and Turkish İ is a capital i.
- ß, æ and œ are lookalikes of ss, ae and oe, and `ışık` is only a lookalike of IŞIK.
- A name that has the whole mark both before its ending and running into it is explained by the
  first. README.md says what an ending is, and when a mark may run into it.
- A mark of up to 3 letters allows no typo, one of up to 10 allows one, and a longer one allows two.
  A short mark also allows fewer lookalikes and added words.
- Either character of a swap, or both, may be a lookalike of one letter. It's shown as one edit, and
  scores as the swap and those lookalikes would on different letters.
- A separator that trails the mark is added words, as in `acme-.com`. If a mark stops inside the
  name's ending, all the rest is the ending, even in mid-label: `m` in `acme.com`, for Acme.co.
- A whole mark scores 100, and other matches 50 to 99. A name waits with the score of its best match
  that isn't a coincidence. Of equally weak names, the newest is dropped.
- A name is set aside if all its matches are coincidences, or if it has one and would be dropped. It
  keeps all its matches, and doesn't go back to the backlog when there's room again.
- A file is read at full speed, so a long one mostly leaves its strongest names to be looked up.
- Names gather by mark while they wait, and only enter cases after their lookup.
- A lookup takes the strongest name, then the others that are closest to the same mark, and then
  does the same with the rest until it's full. If that empties the backlog, set-aside names fill the
  room that's left, in the order that they were set aside.
- A lookup of only set-aside names may start while the feed is open, whenever the backlog is empty.
  It uses a worker and a turn, so a name that arrives just after it waits longer.
- A name that's repeated in a run is taken once, even if it was dropped.
- A holder is the owner only if the two are spelled the same, apart from case and outer spaces.
- A phrase in the list of proxies is compared by the same rule, so `strasse` is in Straße. Accents
  count, however they're typed, so `prive` isn't in Privé, nor `gizli` in GİZLİ.
- An owner that has a listed phrase in its name stays the owner of its own mark, and is a stand-in
  in all else, so not even an `owned` event gives it. If MARKS lists a privacy service as an owner,
  all of that service's names stay out of that mark's cases.
- A name that resembles two marks, and is held by the owner of one, enters the other's cases.
- A name whose lookup failed enters a case that says so, even though it may be the owner's.
- A mark's names with undisclosed holders share one case, and its unconfirmed names share another.
  Its coincidences all share a third, whoever holds them.
- A name counts as "only as coincidences" if it's in no other case, even if it has another match that
  was left out as the owner's.
- A lookup is tried up to five times, but not again after a 4xx other than 408 or 429. A 429, or a
  503 with Retry-After, pauses all lookups.
- A reply that isn't JSON, or has no `records` object, is tried again. That includes one which isn't
  UTF-8, wherever the bad byte is. Records for names that weren't asked about are ignored.
- A record can't be read unless it's an object whose `in_use` is true or false, and whose `holder` is
  text, null or missing. Nor can it if the reply has another for that name which says otherwise.
- SIGINT, SIGTERM and SIGHUP each stop a run, and its report then begins within a few seconds. It
  covers the feed up to the first line that wasn't screened. A run that's stopped while it waits for
  MARKS or a list has no report, and exits with 3.
- Any of those is a second signal if it comes 200 ms or more after the first. One that comes sooner
  is taken for the same stop, since `timeout` and a closing terminal send theirs twice.
- The report counts the names that were dropped or are the owner's. Only `--json` lists them.

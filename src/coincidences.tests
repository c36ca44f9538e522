import server/scenarios { Peers, run_command }
import ./main { Example, expect_example, with_tool }
import ./matches { compare }
import ./plain
import ./samples { Slips, Word }
import ./service { Service }
import ./watchlist { Watchlist }

with Peers = Service {}

// `words` has spaces between them.
fn reads_as(name: Str, title: Str, words: Str) -> Text? {
  domain = samples.domain(name)
  compared = compare(domain, samples.mark_list([title])[0]) else panic("the name is close")
  found = judged(domain.value, [compared], vocabulary.parse(words.replace(" ", "\n")))[0]
  expect (found.domain, found.mark, found.score, found.edits)
    == (compared.domain, compared.mark, compared.score, compared.edits)
  found.reads_as.map(parts => parts.join(" + "))
}

test "a coincidence is read before the ending, and keeps its score and its edits" {
  expect reads_as("purchase.co.uk", "Chase", "purchase co uk") == "purchase"
  expect reads_as("www.latescore.com", "Tesco", "late score") == "www + late + score"
  expect reads_as("workshop.shop", "Shop", "workshop") == "workshop"
  expect reads_as("xn--hgel-0ra.de", "GE", "Hügel") == "hügel"
}

test "no inexact match is a coincidence, nor a mark that has an ending or runs into one" {
  expect reads_as("phase.com", "Chase", "phase") is none
  expect reads_as(each("homestays.com", "homestayscom.net"), "Stays.com", "homestays homestayscom")
    is none
  expect reads_as(each("latescore-tes.co", "latescore.tes.co.uk"), "Tesco", "late score tes")
    is none
}

test "a mark that separators set off isn't a coincidence, whatever words it's also in" (
  word: Word,
) {
  mark = samples.spelled(word)
  gap = each("-", "_", ".", "♥")
  spread = word.map(letter => letter.text).join(gap)
  name = each("{mark}", "{spread}", "{mark}{gap}x{mark}x", "x{mark}x{gap}{spread}{gap}x")
  expect reads_as("{name}.test", mark, "{mark} x{mark}x {mark}x{mark}x x{mark}x{mark}x") is none
}

test "a name is a coincidence just if it reads as one, and no piece alone is an inexact match" (
  word: Word,
  slips: Slips,
) {
  mark = samples.spelled(word)
  (host, gap) = ("xx{mark}xx", each("-", "."))
  other = each("", "y") + samples.misspelled(word, slips).trim_suffix(".test")
  stem = each("{other}{gap}{host}", "{host}{gap}{other}", "x{gap}{host}{other}")
  is_imitated = stem.replace(".", "-").split('-').any(piece => {
    not piece.is_empty() and plain.score("{piece}.test", mark) is some(score) and score < 100
  })

  reading = Stem(stem.char_list(), vocabulary.parse(host)).reading_without(mark.char_list())
  expect reads_as("{stem}.test", mark, host)
    == if is_imitated { none } else { reading.map(parts => parts.join(" + ")) }
}

test "a piece ends at any separator, and the name's ending isn't one of them" {
  expect reads_as("app1e{each("-", "_", ".", "♥", "--")}pineapple.com", "Apple", "pineapple")
    is none
  expect reads_as("pineapple.app1e", "Apple", "pineapple") == "pineapple"
  expect reads_as("ap-p1e-pineapple.com", "Apple", "pineapple") == "ap + p1e + pineapple"
}

test "each of a name's marks is judged separately" {
  watchlist = Watchlist(samples.mark_list(["GE", "Page", "Acme"]), vocabulary.parse("page\n"))
  found = watchlist.screen(samples.domain("page-acm3.test"))
  expect found.map(each => each.reads_as) == [some(["page", "acm3"]), none, none]
}

test "coincidences are told from real marks, and printed last" with scenarios {
  expect_example(Example {
    marks: ["GE,General Electric", "Apple,Apple Inc"],
    words: "page\ncount\nbig\nelephant\npine\npineapple\napple\napples\ntore\nstore\nshop\n",
    feed: [
      "pagecount.com", "big-elephant.org", "pineapple.com", "pineapple.org", "geshop.com",
      "ge-page.com", "applestore.com",
    ],
    stdout: """
      Case 1: GE, held by J. Mallory (1 name, 1 known to be in use)
        geshop.com: has the whole mark, in use
          at 3, remove the added "shop"
          at 7, remove the ending ".com"

      Case 2: GE, held by Quickflip LLC (1 name, 0 known to be in use)
        ge-page.com: has the whole mark, not in use
          at 3, remove the added "-page"
          at 8, remove the ending ".com"

      Case 3: Apple, held by Quickflip LLC (1 name, 0 known to be in use)
        applestore.com: has the whole mark, not in use
          at 6, remove the added "store"
          at 11, remove the ending ".com"

      Case 4: GE, coincidences (2 names, 1 known to be in use)
        pagecount.com: reads as page + count, held by Quickflip LLC, in use
          at 1, remove the added "pa"
          at 5, remove the added "count"
          at 10, remove the ending ".com"
        big-elephant.org: reads as big + elephant, holder not disclosed, not in use
          at 1, remove the added "bi"
          at 4, remove the separator "-"
          at 6, remove the added "lephant"
          at 13, remove the ending ".org"

      Case 5: Apple, coincidences (1 name, 0 known to be in use)
        pineapple.org: reads as pineapple, held by Parkside Domains, not in use
          at 1, remove the added "pine"
          at 10, remove the ending ".org"

      7 screened, 7 close: 6 in cases (3 only as coincidences), 1 held by the mark's owner, 0 dropped

      """,
  })
}

test "endings and inexact matches are never coincidences" with scenarios {
  expect_example(Example {
    marks: ["Tesco,Tesco Stores Ltd", "Stays.com,Stays BV", "Chase,Chase Bank"],
    words: "late\nscore\nhomestays\npurchase\nphase\n",
    feed: ["latescore.com", "latescore-tes.co", "homestays.com", "purchase.co.uk", "phase.com"],
    stdout: """
      Case 1: Tesco, holder not disclosed (1 name, 0 known to be in use)
        latescore-tes.co: has the whole mark, not in use
          at 1, remove the added "la"
          at 8, remove the added "re-tes"
          at 14, remove the ending ".co"

      Case 2: Stays.com, holder not disclosed (1 name, 0 known to be in use)
        homestays.com: has the whole mark, not in use
          at 1, remove the added "home"
          at 10, remove the separator "."

      Case 3: Chase, holder not disclosed (1 name, 0 known to be in use)
        phase.com: scores 56, not in use
          at 1, replace "p" with "c"
          at 6, remove the ending ".com"

      Case 5: Chase, coincidences (1 name, 1 known to be in use)
        purchase.co.uk: reads as purchase, held by Parkside Domains, in use
          at 1, remove the added "pur"
          at 9, remove the ending ".co.uk"

      Case 4: Tesco, coincidences (1 name, 0 known to be in use)
        latescore.com: reads as late + score, held by J. Mallory, not in use
          at 1, remove the added "la"
          at 8, remove the added "re"
          at 10, remove the ending ".com"

      5 screened, 5 close: 5 in cases (2 only as coincidences), 0 held by the mark's owner, 0 dropped

      """,
  })
}

test "a piece that imitates the mark keeps its name from being a coincidence" with scenarios {
  expect_example(Example {
    marks: ["ING,ING Groep"],
    words: "banking\nonline\n",
    feed: ["lng-banking.com", "banking-1ng.com", "online-banking.com", "lngbanking.com"],
    stdout: """
      Case 1: ING, held by J. Mallory (1 name, 1 known to be in use)
        lng-banking.com: has the whole mark, in use
          at 1, replace the lookalike "l" with "i"
          at 4, remove the added "-banking"
          at 12, remove the ending ".com"

      Case 2: ING, held by Parkside Domains (1 name, 0 known to be in use)
        banking-1ng.com: has the whole mark, not in use
          at 1, remove the added "banking-"
          at 9, replace the lookalike "1" with "i"
          at 12, remove the ending ".com"

      Case 3: ING, coincidences (2 names, 2 known to be in use)
        online-banking.com: reads as online + banking, held by Parkside Domains, in use
          at 1, remove the added "online-bank"
          at 15, remove the ending ".com"
        lngbanking.com: reads as lng + banking, held by J. Mallory, in use
          at 1, remove the added "lngbank"
          at 11, remove the ending ".com"

      4 screened, 4 close: 4 in cases (2 only as coincidences), 0 held by the mark's owner, 0 dropped

      """,
  })
}

test "a piece that imitates the mark, even with added words, rules out a coincidence"
    with scenarios {
  expect_example(Example {
    marks: ["Apple,Apple Inc"],
    words: "pineapple\njuice\nstore\n",
    feed: ["app1e-pineapple.com", "app1estore-pineapple.com", "pineapple-juice.com"],
    options: "--backlog 0",
    stdout: """
      Case 1: Apple, held by Parkside Domains (1 name, 0 known to be in use)
        app1e-pineapple.com: has the whole mark, not in use
          at 4, replace the lookalike "1" with "l"
          at 6, remove the added "-pineapple"
          at 16, remove the ending ".com"

      Case 2: Apple, held by J. Mallory (1 name, 0 known to be in use)
        app1estore-pineapple.com: has the whole mark, not in use
          at 1, remove the added "app1estore-pine"
          at 21, remove the ending ".com"

      Case 3: Apple, coincidences (1 name, 1 known to be in use)
        pineapple-juice.com: reads as pineapple + juice, held by Parkside Domains, in use
          at 1, remove the added "pine"
          at 10, remove the added "-juice"
          at 16, remove the ending ".com"

      3 screened, 3 close: 3 in cases (1 only as coincidences), 0 held by the mark's owner, 0 dropped

      """,
  })
}

test "a list's words are reduced to their letters, and the longest part is shown first"
    with scenarios {
  expect_example(Example {
    marks: ["GE,General Electric"],
    words: "\u{feff}# Ordinary words\nHügel\n\n  PAGE\npages\n--\ntop\nstop\n",
    feed: [
      "xn--hgel-0ra.de", "zz-page24.com", "pagestop.com", "page.com", "page.net", "page.org",
      "page.info",
    ],
    stdout: """
      Case 1: GE, coincidences (6 names, 3 known to be in use)
        hügel.de (xn--hgel-0ra.de): reads as hügel, held by Quickflip LLC, in use
          at 1, remove the added "hü"
          at 5, remove the added "l"
          at 6, remove the ending ".de"
        page.com: reads as page, held by J. Mallory, in use
          at 1, remove the added "pa"
          at 5, remove the ending ".com"
        page.net: reads as page, holder not disclosed, in use
          at 1, remove the added "pa"
          at 5, remove the ending ".net"
        pagestop.com: reads as pages + top, holder not disclosed, not in use
          at 1, remove the added "pa"
          at 5, remove the added "stop"
          at 9, remove the ending ".com"
        page.org: reads as page, held by Quickflip LLC, not in use
          at 1, remove the added "pa"
          at 5, remove the ending ".org"
        page.info: reads as page, held by Quickflip LLC, not in use
          at 1, remove the added "pa"
          at 5, remove the ending ".info"

      7 screened, 7 close: 6 in cases (6 only as coincidences), 1 held by the mark's owner, 0 dropped

      """,
  })
}

test "a list with no words finds no coincidences" with scenarios {
  expect_example(Example {
    marks: ["GE,General Electric"],
    words: "# none yet\n",
    feed: ["pagecount.com"],
    stdout: """
      Case 1: GE, held by Quickflip LLC (1 name, 1 known to be in use)
        pagecount.com: has the whole mark, in use
          at 1, remove the added "pa"
          at 5, remove the added "count"
          at 10, remove the ending ".com"

      1 screened, 1 close: 1 in cases (0 only as coincidences), 0 held by the mark's owner, 0 dropped

      """,
  })
}

test "--json says how each coincidence reads, and how many names are only that" with scenarios {
  ge = `"mark":"GE","mark_letters":"ge","score":100,"lookup":`
  events = [
    `{"event":"filed","case":1,"name":"paypa1.net","registered":"paypa1.net",`
      + `"mark":"PayPal","mark_letters":"paypal","score":95,"lookup":`
      + `{"confirmed":{"holder":"Quickflip LLC","in_use":false}},`
      + `"edits":[{"kind":"lookalike","at":5,"from":"1","to":"l"},`
      + `{"kind":"ending","at":6,"from":".net","to":""}]}`,
    `{"event":"filed","case":2,"name":"large.net","registered":"large.net",`
      + ge
      + `{"confirmed":{"holder":"Parkside Domains","in_use":false}},`
      + `"edits":[{"kind":"added_words","at":0,"from":"lar","to":""},`
      + `{"kind":"ending","at":5,"from":".net","to":""}],"reads_as":["large"]}`,
    `{"event":"filed","case":2,"name":"page24.com","registered":"page24.com",`
      + ge
      + `{"confirmed":{"in_use":false}},`
      + `"edits":[{"kind":"added_words","at":0,"from":"pa","to":""},`
      + `{"kind":"added_words","at":4,"from":"24","to":""},`
      + `{"kind":"ending","at":6,"from":".com","to":""}],"reads_as":["page","24"]}`,
    `{"event":"summary","screened":3,"malformed":0,"close":3,"filed":3,"owned":0,"dropped":0,`
      + `"coincidences":2}`,
  ]

  expect_example(Example {
    marks: ["GE,General Electric", "PayPal,PayPal Inc"],
    words: "page\nlarge\n",
    feed: ["large.net", "page24.com", "paypa1.net"],
    options: "--batch 1 --workers 1 --json",
    stdout: events.join("\n") + "\n",
  })
}

test "--json says how a coincidence reads even if it's the owner's" with scenarios {
  run_as_written()
  with_tool(() => {
    scenarios.write_file("words", "pacmen\n")
    ran = run_command("screen marks --words words --json", input: "pacmen.org\n")
    expect ran.stdout.lines() is [event, summary]
      and event.starts_with(`{"event":"owned"`)
      and event.ends_with(`,"reads_as":["pacmen"]}`)
      and summary.ends_with(`"filed":0,"owned":1,"dropped":0,"coincidences":0}`)
  })
}

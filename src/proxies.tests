import server/scenarios { CommandResult, Peers, run_command }
import ./main { Example, expect_example, with_tool }
import ./service { Service }

with Peers = Service {}

test "outer spaces, byte-order marks, blank lines and # lines are ignored" {
  text = "\u{feff}# proxies\r\n\r\n  By Proxy \t\r\n\u{a0} # more\n\u{feff}\u{feff}# joined\n"
    + " \u{feff} \n\u{3000}\n\u{feff}privacy\u{a0}\nguard #1\n--"
  expect parse(text).phrases == ["by proxy", "privacy", "guard #1", "--"]
}

test "a list with no phrases has no stand-ins" {
  proxies = each(Proxies.empty(), parse(""), parse("# none yet\n\n \u{a0}\n\u{feff}\n"))
  expect not proxies.is_stand_in(each("Mallory", "# none yet", ""))
}

test "a holder is a stand-in if it has any phrase, in any case, even inside a word" {
  holder = each("REDACTED FOR PRIVACY", "privacy", "MyPrivacyGuard", "Domains By Proxy, LLC")
  expect parse("privacy\nBY PROXY\n").is_stand_in(holder)
}

test "spaces and punctuation have to match as written" {
  holder = each("ByProxy", "By  Proxy", "By-Proxy", "By\u{a0}Proxy", "Proxy", "Whois Inc", "Quick")
  expect not parse("by proxy\nwhois, inc\nquick.*\n").is_stand_in(holder)
}

test "case doesn't count beyond ASCII either, but accents do" {
  (phrase, holder, is_stand_in) = each(
    ("données privées", "DONNÉES PRIVÉES SA", true),
    ("privé", "PRIVE\u{301}", true),
    ("prive\u{301}", "Privé", true),
    ("скрыт", "ДАННЫЕ СКРЫТЫ", true),
    ("ΠΡΟΣ", "Προστασία", true),
    ("strasse", "Datenstraße", true),
    ("prive", "Privé", false),
    ("prive", "Prive\u{301}", false),
    ("gizli", "GİZLİ", false),
    ("privacy", "Priv\u{430}cy", false),
  )

  expect parse(phrase).is_stand_in(holder) == is_stand_in
}

test "a name that has a stand-in joins the case of those with no holder" with scenarios {
  expect_example(Example {
    marks: ["Acme,Acme Corp", "GE,General Electric"],
    proxies: "parkside\n",
    feed: ["acme-shop.com", "acme-pay.com", "acme-help.com", "acme-login.com", "acm3.com"],
    stdout: """
      Case 1: Acme, holder not disclosed (3 names, 1 known to be in use)
        acme-shop.com: has the whole mark, in use
          at 5, remove the added "-shop"
          at 10, remove the ending ".com"
        acme-help.com: has the whole mark, not in use
          at 5, remove the added "-help"
          at 10, remove the ending ".com"
        acm3.com: scores 93, not in use
          at 4, replace the lookalike "3" with "e"
          at 5, remove the ending ".com"

      Case 2: Acme, held by Quickflip LLC (1 name, 0 known to be in use)
        acme-pay.com: has the whole mark, not in use
          at 5, remove the added "-pay"
          at 9, remove the ending ".com"

      5 screened, 5 close: 4 in cases, 1 held by the mark's owner, 0 dropped

      """,
  })
}

test "a listed phrase is found in any case, even inside a word" with scenarios {
  expect_example(Example {
    marks: ["Acme,Acme Corp", "GE,General Electric"],
    proxies: "\u{feff}# privacy services\r\n\r\n  FLIP llc  \r\n  # mallory\r\nSide Dom\r\n",
    feed: ["acme-shop.com", "acme-pay.com", "acme-cloud.com", "ge-parts.com"],
    stdout: """
      Case 1: Acme, holder not disclosed (2 names, 1 known to be in use)
        acme-shop.com: has the whole mark, in use
          at 5, remove the added "-shop"
          at 10, remove the ending ".com"
        acme-pay.com: has the whole mark, not in use
          at 5, remove the added "-pay"
          at 9, remove the ending ".com"

      Case 3: GE, holder not disclosed (1 name, 1 known to be in use)
        ge-parts.com: has the whole mark, in use
          at 3, remove the added "-parts"
          at 9, remove the ending ".com"

      Case 2: Acme, held by J. Mallory (1 name, 0 known to be in use)
        acme-cloud.com: has the whole mark, not in use
          at 5, remove the added "-cloud"
          at 11, remove the ending ".com"

      4 screened, 4 close: 4 in cases, 0 held by the mark's owner, 0 dropped

      """,
  })
}

test "a phrase's spaces and punctuation have to match as written" with scenarios {
  expect_example(Example {
    marks: ["Acme,Acme Corp", "GE,General Electric"],
    proxies: "j mallory\nparkside  domains\nquickflip llc ltd\nquick.*\n",
    feed: ["acme-shop.com", "acme-pay.com", "acme-cloud.com"],
    stdout: """
      Case 1: Acme, held by Parkside Domains (1 name, 1 known to be in use)
        acme-shop.com: has the whole mark, in use
          at 5, remove the added "-shop"
          at 10, remove the ending ".com"

      Case 2: Acme, held by Quickflip LLC (1 name, 0 known to be in use)
        acme-pay.com: has the whole mark, not in use
          at 5, remove the added "-pay"
          at 9, remove the ending ".com"

      Case 3: Acme, held by J. Mallory (1 name, 0 known to be in use)
        acme-cloud.com: has the whole mark, not in use
          at 5, remove the added "-cloud"
          at 11, remove the ending ".com"

      3 screened, 3 close: 3 in cases, 0 held by the mark's owner, 0 dropped

      """,
  })
}

test "a coincidence's line doesn't give a stand-in" with scenarios {
  expect_example(Example {
    marks: ["Acme,Acme Corp", "GE,General Electric"],
    words: "page\ncount\nstore\n",
    proxies: "quickflip\n",
    feed: ["pagecount.com", "pagestore.com", "ge-parts.com", "ge-shop.com"],
    stdout: """
      Case 1: GE, holder not disclosed (1 name, 1 known to be in use)
        ge-parts.com: has the whole mark, in use
          at 3, remove the added "-parts"
          at 9, remove the ending ".com"

      Case 2: GE, coincidences (2 names, 2 known to be in use)
        pagecount.com: reads as page + count, holder not disclosed, in use
          at 1, remove the added "pa"
          at 5, remove the added "count"
          at 10, remove the ending ".com"
        pagestore.com: reads as page + store, held by Parkside Domains, in use
          at 1, remove the added "pa"
          at 5, remove the added "store"
          at 10, remove the ending ".com"

      4 screened, 4 close: 3 in cases (2 only as coincidences), 1 held by the mark's owner, 0 dropped

      """,
  })
}

test "--json gives no holder for a name that has a stand-in" with scenarios {
  events = [
    `{"event":"filed","case":1,"name":"acme-shop.com","registered":"acme-shop.com",`
      + `"mark":"Acme","mark_letters":"acme","score":100,`
      + `"lookup":{"confirmed":{"in_use":true}},`
      + `"edits":[{"kind":"added_words","at":4,"from":"-shop","to":""},`
      + `{"kind":"ending","at":9,"from":".com","to":""}]}`,
    `{"event":"filed","case":2,"name":"acme-pay.com","registered":"acme-pay.com",`
      + `"mark":"Acme","mark_letters":"acme","score":100,`
      + `"lookup":{"confirmed":{"holder":"Quickflip LLC","in_use":false}},`
      + `"edits":[{"kind":"added_words","at":4,"from":"-pay","to":""},`
      + `{"kind":"ending","at":8,"from":".com","to":""}]}`,
    `{"event":"filed","case":1,"name":"acme-parts.com","registered":"acme-parts.com",`
      + `"mark":"Acme","mark_letters":"acme","score":100,`
      + `"lookup":{"confirmed":{"in_use":true}},`
      + `"edits":[{"kind":"added_words","at":4,"from":"-parts","to":""},`
      + `{"kind":"ending","at":10,"from":".com","to":""}]}`,
    `{"event":"summary","screened":3,"malformed":0,"close":3,"filed":3,"owned":0,"dropped":0}`,
  ]

  expect_example(Example {
    marks: ["Acme,Acme Corp", "GE,General Electric"],
    proxies: "Parkside Domains\n",
    feed: ["acme-shop.com", "acme-pay.com", "acme-parts.com"],
    options: "--json",
    stdout: events.join("\n") + "\n",
  })
}

test "a list with no phrases changes nothing" with scenarios {
  expect_example(Example {
    marks: ["Acme,Acme Corp", "GE,General Electric"],
    proxies: "# none yet\n\n   \n",
    feed: ["acme-shop.com", "acme-help.com"],
    stdout: """
      Case 1: Acme, held by Parkside Domains (1 name, 1 known to be in use)
        acme-shop.com: has the whole mark, in use
          at 5, remove the added "-shop"
          at 10, remove the ending ".com"

      Case 2: Acme, holder not disclosed (1 name, 0 known to be in use)
        acme-help.com: has the whole mark, not in use
          at 5, remove the added "-help"
          at 10, remove the ending ".com"

      2 screened, 2 close: 2 in cases, 0 held by the mark's owner, 0 dropped

      """,
  })
}

test "an owner that has a listed phrase keeps its names out of its mark's cases, and is never named"
    with scenarios {
  run_as_written()
  with_tool(() => {
    scenarios.write_file("proxies", "ltd\n")
    scenarios.write_file("feed", "acme.org\nacme-northwind.org\n")
    expect run_command("screen marks feed --proxies proxies") == CommandResult {
      stdout: """
        Case 1: Northwind, holder not disclosed (1 name, 1 known to be in use)
          acme-northwind.org: has the whole mark, in use
            at 1, remove the added "acme-"
            at 15, remove the ending ".org"

        2 screened, 2 close: 1 in cases, 1 held by the mark's owner, 0 dropped

        """,
    }

    events = run_command("screen marks feed --proxies proxies --json").stdout
    expect events.count(`"event":"owned"`) == 2
    expect events.count(`"lookup":{"confirmed":{"in_use":true}}`) == 3
  })
}

table Registrant | text: Str {
  owner          | "Acme Ltd"
  squatter       | "Mallory"
  redacted       | "REDACTED FOR PRIVACY"
  purposes       | "Redacted for Privacy Purposes"
  by_proxy       | "Domains By Proxy, LLC"
  proxy_ltd      | "ByProxy Ltd"
  blank          | ""
}

table Phrase | text: Str {
  privacy    | "privacy"
  by_proxy   | "BY PROXY"
  purpose    | "purpose"
  comma      | ","
  ltd        | "Ltd"
}

table AcmeStem | text: Str {
  whole        | "acme"
  lookalike    | "acm3"
  typo         | "acne"
  coincidence  | "pacmen"
}

type Holdings = List<(AcmeStem, Registrant)> where it.size <= 12

test "proxies change no lookup, and the report is as if the service had withheld its stand-ins" (
  holdings: Holdings,
  phrases: Set<Phrase>,
) with scenarios {
  run_as_written()
  with_tool(() => {
    var withheld = Map<Text, Text>()
    for number, (stem, holder) in holdings {
      name = "{stem.text}.t{number}"
      is_stand_in = holder != :owner
        and phrases.any(phrase => holder.text.lower_ascii().contains(phrase.text.lower_ascii()))
      Peers.other_holders[name] = holder.text
      withheld[name] = if is_stand_in { "" } else { holder.text }
    }

    scenarios.write_file("feed", withheld.keys().join("\n"))
    scenarios.write_file("words", "pacmen\n")
    scenarios.write_file("proxies", phrases.map(phrase => "{phrase.text}\n").join(""))
    Peers.delay_ms = 1200  // Several workers then have lookups under way.
    command = "screen marks feed --words words --backlog 4 --batch 2"
    _ = run_command(command)
    asked = copy Peers.batches
    with_list = run_command("{command} --proxies proxies")
    expect with_list.exit_code == 0 and Peers.batches == asked + asked

    Peers.other_holders = withheld
    expect with_list == run_command(command)
  })
}

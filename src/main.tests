// The command line, the formats and the exit codes. Each other subject's tests are in a file of its
// own, and run the whole command through the two helpers here.
import server/scenarios { CommandResult, Peers, peer_address, run_command, set_peer, start_command }
import ./service { Service, Trouble }

with Peers = Service {}

// Plays the scene on a simulated machine that has the real main, and Peers for its lookup service.
pub fn with_tool(scene: fn()) {
  variables: [Str] = ["LOOKUP_URL={peer_address("registry")}"]
  files: [(Str, [u8])] = [
    ("marks", "mark,owner\nAcme,Acme Ltd\nNorthwind,Northwind plc\n"),
    ("feed", "acm3.test"),
  ]
  scenarios.run(main, autostart: false, settings: variables, files: files, scene)
}

// A run against the made-up service, and all that it prints.
pub data Example {
  marks: List<Text>,  // The rows of the CSV, each a mark and its owner.
  words: Text? = none,
  proxies: Text? = none,
  feed: List<Text>,
  options: Text = "",
  stdout: Text,
}

// Runs it with the feed in a file, and again with the feed on standard input.
pub fn expect_example(example: Example) {
  run_as_written()
  with_tool(() => {
    var options = "--made-up {example.options}"
    for (name, list) in [("words", example.words), ("proxies", example.proxies)] {
      scenarios.write_file(name, list else continue)
      options.add(" --{name} {name}")
    }

    feed = "{example.feed.join("\n")}\n"
    scenarios.write_file("feed", feed)
    scenarios.write_file("marks", "mark,owner\n{example.marks.join("\n")}\n")
    expected = CommandResult { stdout: example.stdout }
    expect run_command("screen marks feed {options}") == expected
    expect run_command("screen marks {options}", input: feed) == expected
  })
}

test "reports the close names that aren't the owner's, after one lookup" with scenarios {
  with_tool(() => {
    feed = "# today\nflowers.test\nacme.org\r\n\nn0rthwind-login.test\nN0RTHWIND-LOGIN.test"
    expect run_command("screen marks", input: feed) == CommandResult {
      stdout: """
        Case 1: Northwind, held by Mallory (1 name, 1 known to be in use)
          n0rthwind-login.test: scores 92, in use
            at 2, replace the lookalike "0" with "o"
            at 10, remove the added "-login"
            at 16, remove the ending ".test"

        4 screened, 2 close: 1 in cases, 1 held by the mark's owner, 0 dropped

        """,
    }

    expect Peers.batches == [["acme.org", "n0rthwind-login.test"]]
  })
}

test "--json prints each outcome while the feed is still open" with scenarios {
  with_tool(() => {
    process = start_command("screen marks --json --backlog 2")
    process.type_text("acme.io\nacme.org\nacne.io\n")
    scenarios.wait(1s)
    mark = `"mark":"Acme","mark_letters":"acme"`
    ending = `{"kind":"ending","at":4,"from":".io","to":""}`
    expect process.stdout()
      == [
        `{"event":"dropped","name":"acne.io","registered":"acne.io",` + mark,
        `,"score":50,"edits":[{"kind":"wrong_letter","at":2,"from":"n","to":"m"},`
          + "{ending}]\}\n",
        `{"event":"filed","case":1,"name":"acme.io","registered":"acme.io",` + mark,
        `,"score":100,"lookup":{"confirmed":{"holder":"Mallory","in_use":true}},"edits":[`,
        "{ending}]\}\n",
        `{"event":"owned","name":"acme.org","registered":"acme.org",` + mark,
        `,"score":100,"lookup":{"confirmed":{"holder":"Acme Ltd","in_use":true}},"edits":[`,
        "{ending.replace(".io", ".org")}]\}\n",
      ].join("")

    process.close_input()
    expect process.wait_for_exit(1s) == 0
    expect process.stdout().lines().last()
      == `{"event":"summary","screened":3,"malformed":0,"close":3,"filed":1,"owned":1,"dropped":1}`
  })
}

test "--json stops when its reader goes away, though the feed is still open" with scenarios {
  with_tool(() => {
    process = start_command("screen marks --json")
    process.close_output()
    process.type_text("acme.io\n")
    expect process.wait_for_exit(1m) == 3
  })
}

test "input that can't be used exits with 2, before any lookup" with scenarios {
  run_as_written()
  with_tool(() => {
    expect run_command(each("screen x feed", "screen marks x"))
      == CommandResult { exit_code: 2, stderr: "lookalike: \"x\": no such file or folder\n" }
    expect run_command("screen feed marks").stderr.contains("can't use the list of marks")
    expect run_command("LOOKUP_URL=nonsense screen marks feed").exit_code == 2
    for option in ["--rate 0", "--batch 0", "--workers 0", "--workers 65536", "--backlog -1"] {
      expect run_command("screen marks feed {option}").exit_code == 2
    }

    expect Peers.batches.is_empty()
  })
}

test "a batch may be of any size" with scenarios {
  run_as_written()
  with_tool(() => {
    expect run_command("screen marks feed --batch {Int.max_value()}").exit_code == 0
  })
}

test "lost output exits with 3" with scenarios {
  with_tool(() => {
    process = start_command(each("screen marks feed", "screen marks feed --json"))
    process.close_output()
    expect process.wait_for_exit(1m) == 3
  })
}

test "a made-up feed and service give a report, with no calls" with scenarios {
  run_as_written()
  with_tool(() => {
    feed = run_command("invent marks --count 5000").stdout
    expect feed.lines().size == 5000 and feed.starts_with(run_command("invent marks").stdout)
    expect not feed.starts_with(run_command("invent marks --seed 2").stdout)

    ran = run_command("screen marks --made-up --json --backlog 60", input: feed)
    expect ran.exit_code == 0 and ran.stderr == "" and Peers.batches.is_empty()
    for event in ["filed", "owned", "dropped"] {
      expect ran.stdout.contains("\"event\":\"{event}\"")
    }
  })
}

test "coincidences are told from real marks, and printed last" with scenarios {
  expect_example(Example {
    marks: ["GE,General Electric", "Apple,Apple Inc"],
    words: "page\ncount\nbig\nelephant\npine\npineapple\napple\napples\ntore\nstore\nshop\n",
    feed: [
      "pagecount.com", "big-elephant.org", "pineapple.com", "pineapple.org", "geshop.com",
      "ge-page.com", "applestore.com",
    ],
    stdout: """
      Case 1: GE, held by J. Mallory (1 name, 1 known to be in use)
        geshop.com: has the whole mark, in use
          at 3, remove the added "shop"
          at 7, remove the ending ".com"

      Case 2: GE, held by Quickflip LLC (1 name, 0 known to be in use)
        ge-page.com: has the whole mark, not in use
          at 3, remove the added "-page"
          at 8, remove the ending ".com"

      Case 3: Apple, held by Quickflip LLC (1 name, 0 known to be in use)
        applestore.com: has the whole mark, not in use
          at 6, remove the added "store"
          at 11, remove the ending ".com"

      Case 4: GE, coincidences (2 names, 1 known to be in use)
        pagecount.com: reads as page + count, held by Quickflip LLC, in use
          at 1, remove the added "pa"
          at 5, remove the added "count"
          at 10, remove the ending ".com"
        big-elephant.org: reads as big + elephant, holder not disclosed, not in use
          at 1, remove the added "bi"
          at 4, remove the separator "-"
          at 6, remove the added "lephant"
          at 13, remove the ending ".org"

      Case 5: Apple, coincidences (1 name, 0 known to be in use)
        pineapple.org: reads as pineapple, held by Parkside Domains, not in use
          at 1, remove the added "pine"
          at 10, remove the ending ".org"

      7 screened, 7 close: 6 in cases (3 only as coincidences), 1 held by the mark's owner, 0 dropped

      """,
  })
}

test "coincidences leave the backlog's room to an imitation" with scenarios {
  expect_example(Example {
    marks: ["GE,General Electric", "PayPal,PayPal Inc"],
    words: "page\ncount\nlarge\nimages\n",
    feed: ["pagecount.com", "large.net", "images.org", "paypl.net", "paypa1.net"],
    options: "--backlog 1",
    stdout: """
      Case 1: PayPal, held by Quickflip LLC (1 name, 0 known to be in use)
        paypa1.net: scores 95, not in use
          at 6, replace the lookalike "1" with "l"
          at 7, remove the ending ".net"

      Case 2: GE, coincidences (3 names, 2 known to be in use)
        pagecount.com: reads as page + count, held by Quickflip LLC, in use
          at 1, remove the added "pa"
          at 5, remove the added "count"
          at 10, remove the ending ".com"
        images.org: reads as images, held by Parkside Domains, in use
          at 1, remove the added "ima"
          at 6, remove the added "s"
          at 7, remove the ending ".org"
        large.net: reads as large, held by Parkside Domains, not in use
          at 1, remove the added "lar"
          at 6, remove the ending ".net"

      5 screened, 5 close: 4 in cases (3 only as coincidences), 0 held by the mark's owner, 1 dropped

      """,
  })
}

test "an imitation with a coincidence is set aside, and not dropped" with scenarios {
  expect_example(Example {
    marks: ["GE,General Electric", "PayPal,PayPal Inc"],
    words: "page\n",
    feed: ["paypa1-page.com", "paypa1.net"],
    options: "--backlog 0",
    stdout: """
      Case 2: PayPal, held by J. Mallory (1 name, 1 known to be in use)
        paypa1-page.com: scores 91, in use
          at 6, replace the lookalike "1" with "l"
          at 7, remove the added "-page"
          at 12, remove the ending ".com"

      Case 1: GE, coincidences (1 name, 1 known to be in use)
        paypa1-page.com: reads as paypa1 + page, held by J. Mallory, in use
          at 1, remove the added "paypa1-pa"
          at 12, remove the ending ".com"

      2 screened, 2 close: 1 in cases (0 only as coincidences), 0 held by the mark's owner, 1 dropped

      """,
  })
}

test "endings and inexact matches are never coincidences" with scenarios {
  expect_example(Example {
    marks: ["Tesco,Tesco Stores Ltd", "Stays.com,Stays BV", "Chase,Chase Bank"],
    words: "late\nscore\nhomestays\npurchase\nphase\n",
    feed: ["latescore.com", "latescore-tes.co", "homestays.com", "purchase.co.uk", "phase.com"],
    stdout: """
      Case 1: Tesco, holder not disclosed (1 name, 0 known to be in use)
        latescore-tes.co: has the whole mark, not in use
          at 1, remove the added "la"
          at 8, remove the added "re-tes"
          at 14, remove the ending ".co"

      Case 2: Stays.com, holder not disclosed (1 name, 0 known to be in use)
        homestays.com: has the whole mark, not in use
          at 1, remove the added "home"
          at 10, remove the separator "."

      Case 3: Chase, holder not disclosed (1 name, 0 known to be in use)
        phase.com: scores 56, not in use
          at 1, replace "p" with "c"
          at 6, remove the ending ".com"

      Case 5: Chase, coincidences (1 name, 1 known to be in use)
        purchase.co.uk: reads as purchase, held by Parkside Domains, in use
          at 1, remove the added "pur"
          at 9, remove the ending ".co.uk"

      Case 4: Tesco, coincidences (1 name, 0 known to be in use)
        latescore.com: reads as late + score, held by J. Mallory, not in use
          at 1, remove the added "la"
          at 8, remove the added "re"
          at 10, remove the ending ".com"

      5 screened, 5 close: 5 in cases (2 only as coincidences), 0 held by the mark's owner, 0 dropped

      """,
  })
}

test "a piece that imitates the mark keeps its name from being a coincidence" with scenarios {
  expect_example(Example {
    marks: ["ING,ING Groep"],
    words: "banking\nonline\n",
    feed: ["lng-banking.com", "banking-1ng.com", "online-banking.com", "lngbanking.com"],
    stdout: """
      Case 1: ING, held by J. Mallory (1 name, 1 known to be in use)
        lng-banking.com: has the whole mark, in use
          at 1, replace the lookalike "l" with "i"
          at 4, remove the added "-banking"
          at 12, remove the ending ".com"

      Case 2: ING, held by Parkside Domains (1 name, 0 known to be in use)
        banking-1ng.com: has the whole mark, not in use
          at 1, remove the added "banking-"
          at 9, replace the lookalike "1" with "i"
          at 12, remove the ending ".com"

      Case 3: ING, coincidences (2 names, 2 known to be in use)
        online-banking.com: reads as online + banking, held by Parkside Domains, in use
          at 1, remove the added "online-bank"
          at 15, remove the ending ".com"
        lngbanking.com: reads as lng + banking, held by J. Mallory, in use
          at 1, remove the added "lngbank"
          at 11, remove the ending ".com"

      4 screened, 4 close: 4 in cases (2 only as coincidences), 0 held by the mark's owner, 0 dropped

      """,
  })
}

test "a piece that imitates the mark, even with added words, rules out a coincidence"
    with scenarios {
  expect_example(Example {
    marks: ["Apple,Apple Inc"],
    words: "pineapple\njuice\nstore\n",
    feed: ["app1e-pineapple.com", "app1estore-pineapple.com", "pineapple-juice.com"],
    options: "--backlog 0",
    stdout: """
      Case 1: Apple, held by Parkside Domains (1 name, 0 known to be in use)
        app1e-pineapple.com: has the whole mark, not in use
          at 4, replace the lookalike "1" with "l"
          at 6, remove the added "-pineapple"
          at 16, remove the ending ".com"

      Case 2: Apple, held by J. Mallory (1 name, 0 known to be in use)
        app1estore-pineapple.com: has the whole mark, not in use
          at 1, remove the added "app1estore-pine"
          at 21, remove the ending ".com"

      Case 3: Apple, coincidences (1 name, 1 known to be in use)
        pineapple-juice.com: reads as pineapple + juice, held by Parkside Domains, in use
          at 1, remove the added "pine"
          at 10, remove the added "-juice"
          at 16, remove the ending ".com"

      3 screened, 3 close: 3 in cases (1 only as coincidences), 0 held by the mark's owner, 0 dropped

      """,
  })
}

test "a list's words are reduced to their letters, and the longest part is shown first"
    with scenarios {
  expect_example(Example {
    marks: ["GE,General Electric"],
    words: "\u{feff}# Ordinary words\nHügel\n\n  PAGE\npages\n--\ntop\nstop\n",
    feed: [
      "xn--hgel-0ra.de", "zz-page24.com", "pagestop.com", "page.com", "page.net", "page.org",
      "page.info",
    ],
    stdout: """
      Case 1: GE, coincidences (6 names, 3 known to be in use)
        hügel.de (xn--hgel-0ra.de): reads as hügel, held by Quickflip LLC, in use
          at 1, remove the added "hü"
          at 5, remove the added "l"
          at 6, remove the ending ".de"
        page.com: reads as page, held by J. Mallory, in use
          at 1, remove the added "pa"
          at 5, remove the ending ".com"
        page.net: reads as page, holder not disclosed, in use
          at 1, remove the added "pa"
          at 5, remove the ending ".net"
        pagestop.com: reads as pages + top, holder not disclosed, not in use
          at 1, remove the added "pa"
          at 5, remove the added "stop"
          at 9, remove the ending ".com"
        page.org: reads as page, held by Quickflip LLC, not in use
          at 1, remove the added "pa"
          at 5, remove the ending ".org"
        page.info: reads as page, held by Quickflip LLC, not in use
          at 1, remove the added "pa"
          at 5, remove the ending ".info"

      7 screened, 7 close: 6 in cases (6 only as coincidences), 1 held by the mark's owner, 0 dropped

      """,
  })
}

test "a list with no words finds no coincidences" with scenarios {
  expect_example(Example {
    marks: ["GE,General Electric"],
    words: "# none yet\n",
    feed: ["pagecount.com"],
    stdout: """
      Case 1: GE, held by Quickflip LLC (1 name, 1 known to be in use)
        pagecount.com: has the whole mark, in use
          at 1, remove the added "pa"
          at 5, remove the added "count"
          at 10, remove the ending ".com"

      1 screened, 1 close: 1 in cases (0 only as coincidences), 0 held by the mark's owner, 0 dropped

      """,
  })
}

test "--json says how each coincidence reads, and how many names are only that" with scenarios {
  ge = `"mark":"GE","mark_letters":"ge","score":100,"lookup":`
  events = [
    `{"event":"filed","case":1,"name":"paypa1.net","registered":"paypa1.net",`
      + `"mark":"PayPal","mark_letters":"paypal","score":95,"lookup":`
      + `{"confirmed":{"holder":"Quickflip LLC","in_use":false}},`
      + `"edits":[{"kind":"lookalike","at":5,"from":"1","to":"l"},`
      + `{"kind":"ending","at":6,"from":".net","to":""}]}`,
    `{"event":"filed","case":2,"name":"large.net","registered":"large.net",`
      + ge
      + `{"confirmed":{"holder":"Parkside Domains","in_use":false}},`
      + `"edits":[{"kind":"added_words","at":0,"from":"lar","to":""},`
      + `{"kind":"ending","at":5,"from":".net","to":""}],"reads_as":["large"]}`,
    `{"event":"filed","case":2,"name":"page24.com","registered":"page24.com",`
      + ge
      + `{"confirmed":{"in_use":false}},`
      + `"edits":[{"kind":"added_words","at":0,"from":"pa","to":""},`
      + `{"kind":"added_words","at":4,"from":"24","to":""},`
      + `{"kind":"ending","at":6,"from":".com","to":""}],"reads_as":["page","24"]}`,
    `{"event":"summary","screened":3,"malformed":0,"close":3,"filed":3,"owned":0,"dropped":0,`
      + `"coincidences":2}`,
  ]

  expect_example(Example {
    marks: ["GE,General Electric", "PayPal,PayPal Inc"],
    words: "page\nlarge\n",
    feed: ["large.net", "page24.com", "paypa1.net"],
    options: "--batch 1 --workers 1 --json",
    stdout: events.join("\n") + "\n",
  })
}

test "--json says how a coincidence reads even if it's the owner's" with scenarios {
  run_as_written()
  with_tool(() => {
    scenarios.write_file("words", "pacmen\n")
    ran = run_command("screen marks --words words --json", input: "pacmen.org\n")
    expect ran.stdout.lines() is [event, summary]
      and event.starts_with(`{"event":"owned"`)
      and event.ends_with(`,"reads_as":["pacmen"]}`)
      and summary.ends_with(`"filed":0,"owned":1,"dropped":0,"coincidences":0}`)
  })
}

test "a list of words or proxies that can't be used exits with 2, before any lookup"
    with scenarios {
  run_as_written()
  with_tool(() => {
    scenarios.write_file("latin1.txt", concat(["page\nh", [0xfc], "gel\n"]))
    file = each("missing.txt", "latin1.txt", ".")
    ran = run_command("screen marks feed {each("--words", "--proxies")} {file}")
    expect ran.exit_code == 2
      and ran.stdout == ""
      and ran.stderr.starts_with("lookalike: \"{file}\"")
    expect Peers.batches.is_empty()
  })
}

test "names that are set aside are looked up while the feed is open, behind later ones"
    with scenarios {
  run_as_written()
  with_tool(() => {
    scenarios.write_file("words", "pacmen\n")
    Peers.delay_ms = 15_000
    process = start_command("screen marks --words words --rate 6 --batch 2 --backlog 1")
    for name in ["pacmen.a", "pacmen.b", "pacmen.c", "acne.d", "pacmen.e"] {
      process.type_text("{name}\n")
      scenarios.wait(1s)
    }

    scenarios.wait(1m)
    expect Peers.batches.map(batch => batch.join(" "))
      == ["pacmen.a", "acne.d pacmen.b", "pacmen.c pacmen.e"]
    process.close_input()
    expect process.wait_for_exit(1m) == 0
  })
}

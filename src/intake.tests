import server/scenarios { CommandResult, Peers, run_command }
import ./main { Example, expect_example, with_tool }
import ./service { Service }

with Peers = Service {}

test "a malformed line is skipped, and the run says so" with scenarios {
  with_tool(() => {
    ran = run_command("screen marks -", input: "\nacme\nacme.test\n")
    expect ran.exit_code == 1 and ran.stdout.contains("acme.test: has the whole mark")
    expect ran.stderr == "lookalike: skipped line 2 of the feed: it has no ending, such as .com\n"
  })
}

test "a byte-order mark where two feeds were joined doesn't spoil the line" with scenarios {
  run_as_written()
  with_tool(() => {
    feed = "\u{feff}acme.org\n\u{feff}# Tuesday\n\u{feff}acme.org\n\u{feff}acme.com\n"
    expect run_command("screen marks", input: feed) == CommandResult {
      stdout: """
        Case 1: Acme, held by Mallory (1 name, 1 known to be in use)
          acme.com: has the whole mark, in use
            at 5, remove the ending ".com"

        3 screened, 2 close: 1 in cases, 1 held by the mark's owner, 0 dropped

        """,
    }

    expect Peers.batches == [["acme.org", "acme.com"]]
  })
}

table FeedLine | text: Str {
  blank        | ""
  comment      | " # Tuesday"
  owned        | "acme.org"
  padded       | " acme.test\r"
  encoded      | "xn--cme-5cd.test"
  unrelated    | "flowers.test"
  malformed    | "acme"
}

// Each part is a file, with its lines and whether it begins with a byte-order mark.
type Parts = List<(Bool, List<FeedLine>)> where it.size <= 6

test "joined feeds give the same lookups and report with byte-order marks as without" (parts: Parts)
    with scenarios {
  run_as_written()
  with_tool(() => {
    var bare = "", marked = ""
    for (has_mark, lines) in parts {
      text = lines.first_items(3).map(line => "{line.text}\n").join("")
      bare.add(text)
      marked.add(if has_mark { "\u{feff}{text}" } else { text })
    }

    expected = run_command("screen marks", input: bare)
    asked = Peers.batches.flatten()
    expect run_command("screen marks", input: marked) == expected
    expect Peers.batches.flatten() == asked + asked
  })
}

test "each malformed line is named, and each spelling of a name is taken once" with scenarios {
  expect_example(Example {
    marks: ["Acme,Acme Corp"],
    feed: [
      "# today",
      "",
      "acme",
      "http://acme.com",
      "acme..com",
      "  ACME-Shop.COM.  ",
      "acme-shop.com",
      "xn--cme-5cd.com",
      "\u{430}cme.com",
      "flowers.com",
    ],
    stdout: """
      Case 1: Acme, held by Parkside Domains (1 name, 1 known to be in use)
        acme-shop.com: has the whole mark, in use
          at 5, remove the added "-shop"
          at 10, remove the ending ".com"

      Case 2: Acme, holder not disclosed (1 name, 1 known to be in use)
        \u{430}cme.com (xn--cme-5cd.com): scores 93, in use
          at 1, replace the lookalike "\u{430}" (U+0430) with "a"
          at 5, remove the ending ".com"

      5 screened, 2 close: 2 in cases, 0 held by the mark's owner, 0 dropped

      """,
    stderr: """
      lookalike: skipped line 3 of the feed: it has no ending, such as .com
      lookalike: skipped line 4 of the feed: it has a character that a domain name can't have
      lookalike: skipped line 5 of the feed: it has an empty label

      """,
    exit_code: 1,
  })
}

test "a byte-order mark inside a line counts in the feed, but not in the other lists"
    with scenarios {
  expect_example(Example {
    marks: ["GE,General Electric"],
    words: "pa\u{feff}ge\ncount\n\tlarge \n  # images\n",
    proxies: "quick\u{feff}flip\n\u{a0}# parkside\n",
    feed: [
      "\u{feff}\u{feff}  # Monday",
      "images.org",
      "g\u{feff}e.com",
      "\u{feff}pagecount.com",
      "large.net",
    ],
    stdout: """
      Case 1: GE, held by Parkside Domains (2 names, 1 known to be in use)
        images.org: has the whole mark, in use
          at 1, remove the added "ima"
          at 6, remove the added "s"
          at 7, remove the ending ".org"
        g\u{feff}e.com: has the whole mark, not in use
          at 2, remove the separator "\u{feff}" (U+FEFF)
          at 4, remove the ending ".com"

      Case 2: GE, coincidences (2 names, 1 known to be in use)
        pagecount.com: reads as page + count, holder not disclosed, in use
          at 1, remove the added "pa"
          at 5, remove the added "count"
          at 10, remove the ending ".com"
        large.net: reads as large, held by Parkside Domains, not in use
          at 1, remove the added "lar"
          at 6, remove the ending ".net"

      4 screened, 4 close: 4 in cases (2 only as coincidences), 0 held by the mark's owner, 0 dropped

      """,
  })
}

import server/scenarios { CommandResult, Peers, run_command }
import ./main { with_tool }
import ./service { Service }

with Peers = Service {}

test "a malformed line is skipped, and the run says so" with scenarios {
  with_tool(() => {
    ran = run_command("screen marks -", input: "\nacme\nacme.test\n")
    expect ran.exit_code == 1 and ran.stdout.contains("acme.test: has the whole mark")
    expect ran.stderr == "lookalike: skipped line 2 of the feed: it has no ending, such as .com\n"
  })
}

test "a byte-order mark where two feeds were joined doesn't spoil the line" with scenarios {
  run_as_written()
  with_tool(() => {
    feed = "\u{feff}acme.org\n\u{feff}# Tuesday\n\u{feff}acme.org\n\u{feff}acme.com\n"
    expect run_command("screen marks", input: feed) == CommandResult {
      stdout: """
        Case 1: Acme, held by Mallory (1 name, 1 known to be in use)
          acme.com: has the whole mark, in use
            at 5, remove the ending ".com"

        3 screened, 2 close: 1 in cases, 1 held by the mark's owner, 0 dropped

        """,
    }

    expect Peers.batches == [["acme.org", "acme.com"]]
  })
}

table FeedLine | text: Str {
  blank        | ""
  comment      | " # Tuesday"
  owned        | "acme.org"
  padded       | " acme.test\r"
  encoded      | "xn--cme-5cd.test"
  unrelated    | "flowers.test"
  malformed    | "acme"
}

// Each part is a file, with its lines and whether it begins with a byte-order mark.
type Parts = List<(Bool, List<FeedLine>)> where it.size <= 6

test "joined feeds give the same lookups and report with byte-order marks as without" (parts: Parts)
    with scenarios {
  run_as_written()
  with_tool(() => {
    var bare = "", marked = ""
    for (has_mark, lines) in parts {
      text = lines.first_items(3).map(line => "{line.text}\n").join("")
      bare.add(text)
      marked.add(if has_mark { "\u{feff}{text}" } else { text })
    }

    expected = run_command("screen marks", input: bare)
    asked = Peers.batches.flatten()
    expect run_command("screen marks", input: marked) == expected
    expect Peers.batches.flatten() == asked + asked
  })
}

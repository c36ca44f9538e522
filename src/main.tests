// The command line, the formats and the exit codes. Each other subject's tests are in a file of its
// own, and run the whole command through the two helpers here.
import server/scenarios { CommandResult, Peers, peer_address, run_command, start_command }
import ./service { Service }

with Peers = Service {}

// Plays the scene on a simulated machine that has the real main, and Peers for its lookup service.
pub fn with_tool(scene: fn()) {
  variables: [Str] = ["LOOKUP_URL={peer_address("registry")}"]
  files: [(Str, [u8])] = [
    ("marks", "mark,owner\nAcme,Acme Ltd\nNorthwind,Northwind plc\n"),
    ("feed", "acm3.test"),
  ]
  scenarios.run(main, autostart: false, settings: variables, files: files, scene)
}

// A run against the made-up service, and all that it prints.
pub data Example {
  columns: Text = "mark,owner",
  marks: List<Text>,  // The rest of the CSV's rows.
  words: Text? = none,
  proxies: Text? = none,
  feed: List<Text>,
  options: Text = "",
  stdout: Text,
  stderr: Text = "",
  exit_code: Int = 0,
}

// Runs it with the feed in a file, and again with the feed on standard input.
pub fn expect_example(example: Example) {
  run_as_written()
  with_tool(() => {
    var options = "--made-up {example.options}"
    for (name, list) in [("words", example.words), ("proxies", example.proxies)] {
      scenarios.write_file(name, list else continue)
      options.add(" --{name} {name}")
    }

    feed = "{example.feed.join("\n")}\n"
    scenarios.write_file("feed", feed)
    scenarios.write_file("marks", "{example.columns}\n{example.marks.join("\n")}\n")
    expected = CommandResult {
      exit_code: example.exit_code,
      stdout: example.stdout,
      stderr: example.stderr,
    }

    expect run_command("screen marks feed {options}") == expected
    expect run_command("screen marks {options}", input: feed) == expected
  })
}

test "reports the close names that aren't the owner's, after one lookup" with scenarios {
  with_tool(() => {
    feed = "# today\nflowers.test\nacme.org\r\n\nn0rthwind-login.test\nN0RTHWIND-LOGIN.test"
    expect run_command("screen marks", input: feed) == CommandResult {
      stdout: """
        Case 1: Northwind, held by Mallory (1 name, 1 known to be in use)
          n0rthwind-login.test: scores 92, in use
            at 2, replace the lookalike "0" with "o"
            at 10, remove the added "-login"
            at 16, remove the ending ".test"

        4 screened, 2 close: 1 in cases, 1 held by the mark's owner, 0 dropped

        """,
    }

    expect Peers.batches == [["acme.org", "n0rthwind-login.test"]]
  })
}

const demo_marks: Str = embed "../demo/marks.csv"
const demo_feed: Str = embed "../demo/feed.txt"

test "README.md's example prints what it shows" with scenarios {
  expect_example(Example {
    marks: demo_marks.lines()[1..].map(row => "{row}"),
    feed: demo_feed.lines().map(name => "{name}"),
    stdout: """
      Case 1: Blue Finch, holder not disclosed (2 names, 1 known to be in use)
        bluefinch.example: has the whole mark, in use
          at 10, remove the ending ".example"
        b1uefinch-deals.invalid: scores 92, not in use
          at 2, replace the lookalike "1" with "l"
          at 10, remove the added "-deals"
          at 16, remove the ending ".invalid"

      Case 2: Acme, held by J. Mallory (1 name, 1 known to be in use)
        amce.example: scores 57, in use
          at 2, swap "mc" to "cm"
          at 5, remove the ending ".example"

      5 screened, 4 close: 3 in cases, 1 held by the mark's owner, 0 dropped

      """,
  })
}

test "--json prints each outcome while the feed is still open" with scenarios {
  with_tool(() => {
    process = start_command("screen marks --json --backlog 2")
    process.type_text("acme.io\nacme.org\nacne.io\n")
    scenarios.wait(1s)
    mark = `"mark":"Acme","mark_letters":"acme"`
    ending = `{"kind":"ending","at":4,"from":".io","to":""}`
    expect process.stdout()
      == [
        `{"event":"dropped","name":"acne.io","registered":"acne.io",` + mark,
        `,"score":50,"edits":[{"kind":"wrong_letter","at":2,"from":"n","to":"m"},`
          + "{ending}]\}\n",
        `{"event":"filed","case":1,"name":"acme.io","registered":"acme.io",` + mark,
        `,"score":100,"lookup":{"confirmed":{"holder":"Mallory","in_use":true}},"edits":[`,
        "{ending}]\}\n",
        `{"event":"owned","name":"acme.org","registered":"acme.org",` + mark,
        `,"score":100,"lookup":{"confirmed":{"holder":"Acme Ltd","in_use":true}},"edits":[`,
        "{ending.replace(".io", ".org")}]\}\n",
      ].join("")

    process.close_input()
    expect process.wait_for_exit(1s) == 0
    expect process.stdout().lines().last()
      == `{"event":"summary","screened":3,"malformed":0,"close":3,"filed":1,"owned":1,"dropped":1}`
  })
}

test "--json stops when its reader goes away, though the feed is still open" with scenarios {
  with_tool(() => {
    process = start_command("screen marks --json")
    process.close_output()
    process.type_text("acme.io\n")
    expect process.wait_for_exit(1m) == 3
  })
}

test "input that can't be used exits with 2, before any lookup" with scenarios {
  run_as_written()
  with_tool(() => {
    expect run_command(each("screen x feed", "screen marks x"))
      == CommandResult { exit_code: 2, stderr: "lookalike: \"x\": no such file or folder\n" }
    expect run_command("screen feed marks").stderr.contains("can't use the list of marks")
    expect run_command("LOOKUP_URL=nonsense screen marks feed").exit_code == 2
    for option in ["--rate 0", "--batch 0", "--workers 0", "--workers 65536", "--backlog -1"] {
      expect run_command("screen marks feed {option}").exit_code == 2
    }

    expect Peers.batches.is_empty()
  })
}

test "a list of words or proxies that can't be used exits with 2, before any lookup"
    with scenarios {
  run_as_written()
  with_tool(() => {
    scenarios.write_file("latin1.txt", concat(["page\nh", [0xfc], "gel\n"]))
    file = each("missing.txt", "latin1.txt", ".")
    ran = run_command("screen marks feed {each("--words", "--proxies")} {file}")
    expect ran.exit_code == 2
      and ran.stdout == ""
      and ran.stderr.starts_with("lookalike: \"{file}\"")
    expect Peers.batches.is_empty()
  })
}

test "a run names only the first input that it can't use" with scenarios {
  run_as_written()
  with_tool(() => {
    (command, named) = each(
      ("LOOKUP_URL=nonsense screen m f --proxies p --words w", `"m"`),
      ("LOOKUP_URL=nonsense screen marks f --proxies p --words w", `"w"`),
      ("LOOKUP_URL=nonsense screen marks f --proxies p", "LOOKUP_URL"),
      ("screen marks f --proxies p", `"p"`),
    )

    expect run_command(command).stderr.lines() is [message] and message.contains(named)
  })
}

test "a batch may be of any size" with scenarios {
  run_as_written()
  with_tool(() => {
    expect run_command("screen marks feed --batch {Int.max_value()}").exit_code == 0
  })
}

test "lost output exits with 3" with scenarios {
  with_tool(() => {
    process = start_command(each("screen marks feed", "screen marks feed --json"))
    process.close_output()
    expect process.wait_for_exit(1m) == 3
  })
}

test "a made-up feed and service give a report, with no calls" with scenarios {
  run_as_written()
  with_tool(() => {
    feed = run_command("invent marks --count 5000").stdout
    expect feed.lines().size == 5000 and feed.starts_with(run_command("invent marks").stdout)
    expect not feed.starts_with(run_command("invent marks --seed 2").stdout)

    ran = run_command("screen marks --made-up --json --backlog 60", input: feed)
    expect ran.exit_code == 0 and ran.stderr == "" and Peers.batches.is_empty()
    for event in ["filed", "owned", "dropped"] {
      expect ran.stdout.contains("\"event\":\"{event}\"")
    }
  })
}

test "a seed always gives the same made-up feed" with scenarios {
  run_as_written()
  with_tool(() => {
    scenarios.write_file("marks", "mark,owner\nAcme,Acme Corp\n")
    expect run_command("invent marks --count 4 --seed 16") == CommandResult {
      stdout: "studio-acme.invalid\ndosupohushop.test\nbilitekisi-my.test\nrabokapenu.example\n",
    }
  })
}

// These run the real main on a simulated machine, against a fake lookup service.
import json
import server/scenarios {
  CommandResult, FakeResponse, PeerRequest, Peers, peer_address, run_command, set_peer,
  start_command,
}
import ./findings { Registration }

// Acme holds the .org names, and Mallory holds and uses the rest.
shared type Service { batches: List<List<Text>> = [], times: List<Moment> = [], delay_ms: Int = 0 }

Service is Peers {
  fn respond(edit self, request: PeerRequest) -> FakeResponse {
    expect request.route == ["POST", "lookup"]
    query = json.try_decode<Map<Text, List<Text>>>(request.body) else panic("a query is JSON")
    @batches.push(query["names"])
    @times.push(request.at)
    records = Map.of(query["names"], name => {
      holder = if name.ends_with(".org") { "Acme Ltd" } else { "Mallory" }
      (name, Registration { holder, in_use: true })
    })

    FakeResponse { body: "\{\"records\":{json.encode(records)}\}", delay_ms: @delay_ms }
  }
}

with Peers = Service {}

fn with_tool(scene: fn()) {
  variables: [Str] = ["LOOKUP_URL={peer_address("registry")}"]
  files: [(Str, [u8])] = [
    ("marks", "mark,owner\nAcme,Acme Ltd\nNorthwind,Northwind plc\n"),
    ("feed", "acm3.test"),
  ]
  scenarios.run(main, autostart: false, settings: variables, files: files, scene)
}

test "reports the close names that aren't the owner's, after one lookup" with scenarios {
  with_tool(() => {
    feed = "# today\nflowers.test\nacme.org\r\n\nn0rthwind-login.test\nN0RTHWIND-LOGIN.test"
    expect run_command("screen marks", input: feed) == CommandResult {
      stdout: """
        Case 1: Northwind, held by Mallory (1 name, 1 known to be in use)
          n0rthwind-login.test: scores 92, in use
            at 2, replace the lookalike "0" with "o"
            at 10, remove the added "-login"
            at 16, remove the ending ".test"

        4 screened, 2 close: 1 in cases, 1 held by the mark's owner, 0 dropped

        """,
    }

    expect Peers.batches == [["acme.org", "n0rthwind-login.test"]]
  })
}

test "a malformed line is skipped, and the run says so" with scenarios {
  with_tool(() => {
    ran = run_command("screen marks -", input: "\nacme\nacme.test\n")
    expect ran.exit_code == 1 and ran.stdout.contains("acme.test: has the whole mark")
    expect ran.stderr == "lookalike: skipped line 2 of the feed: it has no ending, such as .com\n"
  })
}

test "a name is still reported when the service is down" with scenarios {
  with_tool(() => {
    set_peer("registry", :status(500))
    ran = run_command("screen marks feed")
    expect ran.exit_code == 1 and ran.stdout.contains("acm3.test: scores 93, its lookup failed")
    expect ran.stderr.contains("a lookup failed: the service answered 500")
  })
}

test "a signal ends the run with a report that has the names that were waiting" with scenarios {
  with_tool(() => {
    Peers.delay_ms = 10_000
    process = start_command("screen marks --batch 1 --workers 1")
    process.type_text("acme.a\nacme.b\nacme.c\n")
    scenarios.wait(15s)
    process.signal(:term)
    expect process.wait_for_exit(1s) == 143
    expect process.stdout().contains("acme.a: has the whole mark, in use")
    for name in ["acme.b", "acme.c"] {
      expect process.stdout().contains("{name}: has the whole mark, the run stopped")
    }
  })
}

test "input that can't be used exits with 2, before any lookup" with scenarios {
  with_tool(() => {
    expect run_command(each("screen x feed", "screen marks x"))
      == CommandResult { exit_code: 2, stderr: "lookalike: \"x\": no such file or folder\n" }
    expect run_command("screen feed marks").stderr.contains("can't use the list of marks")
    expect run_command("LOOKUP_URL=nonsense screen marks feed").exit_code == 2
    for option in ["--rate 0", "--batch 0", "--workers 0", "--backlog -1"] {
      expect run_command("screen marks feed {option}").exit_code == 2
    }

    expect Peers.batches.is_empty()
  })
}

test "lost output exits with 3" with scenarios {
  with_tool(() => {
    process = start_command("screen marks feed")
    process.close_output()
    expect process.wait_for_exit(1m) == 3
  })
}

// What a run reports when a signal, a broken feed or any other fault cuts it short.
import server/scenarios { CommandResult, Peers, run_command, start_command }
import ./findings { Gap }
import ./main { with_tool }
import ./service { Service }

with Peers = Service {}

test "a signal ends the run with a report that has the names that were waiting" with scenarios {
  run_as_written()
  with_tool(() => {
    Peers.delay_ms = 10_000
    process = start_command("screen marks --batch 1 --workers 1")
    process.type_text("acme.a\nacme.b\nacme.c\n")
    scenarios.wait(15s)
    process.signal(:term)
    expect process.wait_for_exit(1s) == 143
    expect process.stdout().contains("acme.a: has the whole mark, in use")
    for name in ["acme.b", "acme.c"] {
      expect process.stdout().contains("{name}: has the whole mark, the run stopped")
    }
  })
}

test "a signal files the names that were set aside, unconfirmed" with scenarios {
  run_as_written()
  with_tool(() => {
    scenarios.write_file("words", "pacmen\n")
    Peers.delay_ms = 10_000
    process = start_command("screen marks --words words --batch 1 --workers 1 --backlog 0")
    process.type_text("pacmen.a\npacmen.b\npacmen-n0rthwind.c\nacme.d\n")
    scenarios.wait(15s)
    process.signal(:term)
    expect process.wait_for_exit(1s) == 143
    printed = process.stdout()
    expect printed.count("holder not confirmed, {Gap.stopped.message}") == 3
    expect printed.contains("pacmen-n0rthwind.c: scores 92, {Gap.stopped.message}")
    expect printed.ends_with(
      "4 in cases (2 only as coincidences), 0 held by the mark's owner, 0 dropped\n"
    )
  })
}

const mixed_feed: List<Text> = [
  "acme.a", "acme.org", "acne.b", "my-acme.c", "northwind.d", "acme.a",
]

fn screen_mixed_feed() -> CommandResult {
  run_command("screen marks --batch 1 --backlog 1", input: "{mixed_feed.join("\n")}\n")
}

fn screened_count(printed: Str) -> Int {
  printed.lines().last()?.cut(' ').0.to_int() else panic("a report ends with its totals")
}

// Checks a report of `mixed_feed`'s first lines. Each whole mark in them is there once, but the
// owner's only appears if this gap left it unconfirmed.
fn expect_mixed_feed_report(printed: Str, gap: Gap, line_count: Int = mixed_feed.size) {
  lines = mixed_feed[..line_count]
  for name in ["acme.a", "my-acme.c", "northwind.d"] {
    expect printed.count("  {name}:") == Int(lines.has(name))
  }

  unconfirmed = printed.count("acme.org: has the whole mark, {gap.message}")
  expect printed.count("acme.org") == unconfirmed
  (owned, dropped) = (Int(lines.has("acme.org")) - unconfirmed, Int(lines.has("acne.b")))
  expect printed.ends_with("{owned} held by the mark's owner, {dropped} dropped\n")
}

test "a feed that breaks off has a report of the lines before the break" with scenarios {
  with_tool(() => {
    faults = "short_reads(stdin, 1), error(Stdin.read_into, 8, failed(other))"
    ran = simulate(replay: faults, () => screen_mixed_feed())
    expect ran.exit_code == 2 and screened_count(ran.stdout) == 1
    expect_mixed_feed_report(ran.stdout, :lookup_failed, 1)
  })
}

test "a signal partway through the feed has a report of the lines before it" with scenarios {
  with_tool(() => {
    ran = simulate(
      replay: "short_reads(stdin, 1), sigterm(peer_call, 1)",
      () => screen_mixed_feed(),
    )
    expect ran.exit_code == 143 and screened_count(ran.stdout) == 1
    expect_mixed_feed_report(ran.stdout, :stopped, 1)
  })
}

test "a report that's lost after a signal exits with 3" with scenarios {
  with_tool(() => {
    faults = "sigterm(peer_call, 1), error(Stdout.write_unbuffered, 1, failed(other))"
    expect simulate(replay: faults, () => screen_mixed_feed()).exit_code == 3
  })
}

test "a stopped run waits for a reader that takes over a minute" with scenarios {
  with_tool(() => {
    faults = "sigterm(peer_call, 1), slow(Stdout.write_unbuffered, 1, 70s)"
    ran = simulate(replay: faults, () => screen_mixed_feed())
    expect ran.exit_code == 143
    expect_mixed_feed_report(ran.stdout, :stopped)
  })
}

// The totals come last, and every name that they count has been printed.
fn is_whole_report(printed: Str) -> Bool {
  totals = printed.lines().last() else return false
  if not printed.ends_with("\n") { return false }
  if totals.starts_with(`{"event":"summary"`) {
    totals.contains(`"close":` + "{printed.lines().size - 1},")
  } else {
    totals.contains(" close: {printed.count(": has the whole mark")} in cases")
  }
}

type StopMillis = Int where 100 <= it <= 4000
type WriteNumber = Int where 1 <= it <= 3
type StallSeconds = Int where 1 <= it <= 7200

test "whenever a run is stopped and however its reader stalls, the report is whole" (
  stop: StopMillis,
  stalled: WriteNumber,
  stall: StallSeconds,
  is_json: Bool,
) with scenarios {
  with_tool(() => {
    Peers.delay_ms = 700
    simulate(replay: "slow(Stdout.write_unbuffered, {stalled}, {stall}s)", () => {
      format = if is_json { "--json" } else { "" }
      process = start_command("screen marks --batch 1 --backlog 1 {format}")
      process.type_text("{mixed_feed.join("\n")}\n")
      scenarios.wait(Duration.from_ms(stop))
      process.signal(:term)
      expect process.wait_for_exit(3h) == 143 and is_whole_report(process.stdout())
    })
  })
}

test "a second signal ends a run at once, unless it's only the first one repeated" with scenarios {
  with_tool(() => {
    (first, second) = (each(SignalKind.int, :term, :hup), each(SignalKind.int, :term, :hup))
    simulate(replay: "slow(Stdout.write_unbuffered, 1, 600s)", () => {
      process = start_command("screen marks")
      process.type_text("acme.a\n")
      for _ in 0..2 {
        scenarios.wait(100ms)
        process.signal(first)
      }

      expect process.wait_for_exit(2m) is none
      process.signal(second)
      expect process.wait_for_exit(10ms) is some(code)
        and (code == first.exit_code() or code == second.exit_code())
    })
  })
}

test "whatever fails, no whole mark goes missing unless the exit code says so" with scenarios {
  with_tool(() => {
    ran = simulate(() => screen_mixed_feed())
    match ran.exit_code {
      2 if ran.stderr.contains("lookalike: the feed broke off") =>
        expect_mixed_feed_report(ran.stdout, :lookup_failed, screened_count(ran.stdout))
      2 => expect ran.stderr.starts_with("lookalike: \"marks\"") and Peers.batches.is_empty()
      3 => expect ran.stderr.contains("lookalike: the output is incomplete")
        or (ran.stderr == "lookalike: \"marks\": it was stopped\n" and ran.stdout == "")

      // A killed run only looks finished if its whole report came first, perhaps after a SIGTERM.
      137 if not ran.stdout.contains(" screened") => {}
      137 if not ran.stdout.contains(Gap.stopped.message) =>
        expect_mixed_feed_report(ran.stdout, :lookup_failed, screened_count(ran.stdout))

      // SIGTERM can come before main starts, before the feed has been read, or partway through it.
      143 if (ran.stdout == "" and ran.stderr == "") or ran.stdout.starts_with("0 screened") =>
        expect Peers.batches.is_empty()
      137 | 143 => expect_mixed_feed_report(ran.stdout, :stopped, screened_count(ran.stdout))
      else => {
        expect_mixed_feed_report(ran.stdout, :lookup_failed)
        expect ran.exit_code == if ran.stdout.contains("its lookup failed") { 1 } else { 0 }
      }
    }
  })
}

// The rate limit, and the pauses that the service asks for.
import io
import sim
import system { FakeDisk }
import tasks
import server/scenarios { Peers, run_command }
import ./desk { Desk, DeskState }
import ./findings { Registration }
import ./lookups { Pace, PerMinute }
import ./main { with_tool }
import ./pipeline
import ./registry { Record, Registry }
import ./samples { flood }
import ./service { Service, Trouble }
import ./vocabulary
import ./watchlist { Watchlist }

with Peers = Service {}

fn expect_spacing(least: Duration) {
  times = Peers.times
  for index in 1..times.size { expect times[index] - times[index - 1] >= least }
}

// A pause starts when the refusal gets back, and a request that's already on its way can't know.
fn expect_pauses_kept() {
  times = Peers.times
  for index, trouble in Peers.troubles.first_items(times.size) {
    seconds = trouble?.pause_seconds else continue
    heard = times[index] + Duration.from_ms(Peers.delay_ms)
    expect not times.any(time => heard < time < heard + Duration.from_seconds(seconds))
  }
}

test "slow lookups overlap, and keep to the rate" with scenarios {
  with_tool(() => {
    Peers.delay_ms = 3000
    start = Clock.monotonic()
    expect run_command("screen marks --batch 4 --rate 60", input: flood()).exit_code == 0
    expect Clock.monotonic() - start < 17s
    expect Peers.batches.size == 12 and Set.of(Peers.batches.flatten()).size == 48
    expect_spacing(1s)
  })
}

test "one refusal pauses every worker, and its retry keeps to the rate" with scenarios {
  with_tool(() => {
    Peers.troubles = [:long_pause]
    expect run_command("screen marks --batch 4 --rate 60", input: flood()).exit_code == 0
    expect Peers.times.size == 13 and Peers.times[1] - Peers.times[0] >= 30s
    expect_spacing(1s)
  })
}

test "workers that all retry at once keep to the rate, and to every pause" with scenarios {
  run_as_written()
  with_tool(() => {
    // The replies are slow enough for every worker to have a lookup under way.
    Peers.delay_ms = 8500
    Peers.troubles =
      List.filled(16, some(each(Trouble.short_pause, :maintenance, :broken, :hang_up)))
    ran = run_command("screen marks --batch 4 --rate 60 --workers 8", input: flood())
    expect ran.exit_code == 0 and ran.stdout.contains("36 in cases, 12 held by the mark's owner")
    expect Peers.times.size == 12 + 16 and Set.of(Peers.batches[..8]).size == 8
    expect_spacing(1s)
    expect_pauses_kept()
  })
}

test "a redirect isn't followed, since that request would have no turn" with scenarios {
  run_as_written()
  with_tool(() => {
    Peers.troubles = [:redirect]
    expect run_command("screen marks feed").exit_code == 1 and Peers.times.size == 1
  })
}

type Millis = Int where 0 <= it <= 25_000
type Answer = records | slow_down(Millis) | unavailable | refused
data Reply { answer: Answer, delay: Millis }

// It gives these replies in turn, and after them it answers at once.
shared type Timekeeper {
  replies: List<Reply>,
  spacing: Duration,
  asked: List<Text> = [],
  answered: List<Text> = [],
  next_allowed: MonotonicTime = MonotonicTime.distant_past(),
}

shared port Server = Timekeeper { receive, pause, times_asked, has_answered }

fn Timekeeper.receive(edit self, names: [Text]) -> Reply {
  now = Clock.monotonic()
  expect now >= @next_allowed
  @next_allowed = now + @spacing
  @asked.extend(names)
  reply = if @replies.is_empty() {
    Reply { answer: :records, delay: 0 }
  } else {
    @replies.remove(0)
  }

  if reply.answer is :records { @answered.extend(names) }
  reply
}

fn Timekeeper.pause(edit self, pause: Duration) {
  @next_allowed = max(@next_allowed, Clock.monotonic() + pause)
}

fn Timekeeper.times_asked(self, name: Str) -> Int { @asked.count(each => each == name) }
fn Timekeeper.has_answered(self, name: Str) -> Bool { @answered.has(name) }

type SlowRegistry {}

SlowRegistry is Registry {
  fn look_up(self, names: [Text]) -> Registry.look_up {
    reply = Server.receive(names)
    _ = tasks.sleep(Duration.from_ms(reply.delay))
    match reply.answer {
      :records => :records(
        Map.of(names, name => (name, Record.readable(Registration { holder: name, in_use: true })))
      )
      :slow_down(ms) => {
        Server.pause(Duration.from_ms(ms))
        :slow_down(Duration.from_ms(ms))
      }
      :unavailable => :unavailable("it's down")
      :refused => :refused("it's closed")
    }
  }
}

type Replies = List<Reply> where it.size <= 24
type Few = Int where 1 <= it <= 8

// This times each request as it's sent, which a test through a network can't do exactly.
test "whatever the service answers, it's never asked too fast and each name is filed once" (
  replies: Replies,
  rate: PerMinute,
  workers: Few,
  batch_size: Few,
) with Fs, Disk, FileInfo, FileControl = FakeDisk.new() {
  sim.set_max_delay(0ms)  // Otherwise a request takes a while to reach the fake.
  names = List.filled_by(16, n => "acme.t{n}") + List.filled_by(8, n => "pacmen.t{n}")
  io.save("feed", names.join("\n"))
  watchlist = Watchlist(samples.mark_list(["Acme"]), vocabulary.parse("pacmen"))
  with Server = Timekeeper { replies, spacing: 1m / rate } {
    with Registry = SlowRegistry {}, Pace = lookups.limiter(rate), Desk = DeskState(0) {
      expect pipeline.run(io.reader("feed"), watchlist, workers, batch_size, _ => {}) is none
      exhibits = Desk.cases().flatten()
      expect exhibits.map(each => each.found.domain.shown()).sorted() == names.sorted()
      for exhibit in exhibits {
        name = exhibit.found.domain.registered
        expect exhibit.finding
          == if Server.has_answered(name) {
            samples.held_by(name, in_use: true)
          } else {
            :unconfirmed(:lookup_failed)
          }

        expect 1 <= Server.times_asked(name) <= 5
      }
    }
  }
}

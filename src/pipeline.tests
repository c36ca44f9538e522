// These time each request as it's sent, which a test through a network can't do exactly.
import sim
import system { FakeDisk }
import ./desk { DeskState }
import ./findings { Registration }
import ./lookups { Pace, PerMinute }
import ./registry { Record }
import ./samples
import ./vocabulary

type Millis = Int where 0 <= it <= 25_000
type Answer = records | slow_down(Millis) | unavailable | refused
data Reply { answer: Answer, delay: Millis }

// It gives these replies in turn, and after them it answers at once.
shared type Service {
  replies: List<Reply>,
  spacing: Duration,
  asked: List<Text> = [],
  answered: List<Text> = [],
  next_allowed: MonotonicTime = MonotonicTime.distant_past(),
}

shared port Server = Service { receive, pause, times_asked, has_answered }

fn Service.receive(edit self, names: [Text]) -> Reply {
  now = Clock.monotonic()
  expect now >= @next_allowed
  @next_allowed = now + @spacing
  @asked.extend(names)
  reply = if @replies.is_empty() {
    Reply { answer: :records, delay: 0 }
  } else {
    @replies.remove(0)
  }

  if reply.answer is :records { @answered.extend(names) }
  reply
}

fn Service.pause(edit self, pause: Duration) {
  @next_allowed = max(@next_allowed, Clock.monotonic() + pause)
}

fn Service.times_asked(self, name: Str) -> Int { @asked.count(each => each == name) }
fn Service.has_answered(self, name: Str) -> Bool { @answered.has(name) }

type SlowRegistry {}

SlowRegistry is Registry {
  fn look_up(self, names: [Text]) -> Registry.look_up {
    reply = Server.receive(names)
    _ = tasks.sleep(Duration.from_ms(reply.delay))
    match reply.answer {
      :records => :records(
        Map.of(names, name => (name, Record.readable(Registration { holder: name, in_use: true })))
      )
      :slow_down(ms) => {
        Server.pause(Duration.from_ms(ms))
        :slow_down(Duration.from_ms(ms))
      }
      :unavailable => :unavailable("it's down")
      :refused => :refused("it's closed")
    }
  }
}

type Replies = List<Reply> where it.size <= 24
type Few = Int where 1 <= it <= 8

with Fs, Disk, FileInfo, FileControl = FakeDisk.new()

test "whatever the service answers, it's never asked too fast and each name is filed once" (
  replies: Replies,
  rate: PerMinute,
  workers: Few,
  batch_size: Few,
) {
  sim.set_max_delay(0ms)  // Otherwise a request takes a while to reach the fake.
  names = List.filled_by(16, n => "acme.t{n}") + List.filled_by(8, n => "pacmen.t{n}")
  io.save("feed", names.join("\n"))
  watchlist = Watchlist(samples.mark_list(["Acme"]), vocabulary.parse("pacmen"))
  with Server = Service { replies, spacing: 1m / rate } {
    with Registry = SlowRegistry {}, Pace = lookups.limiter(rate), Desk = DeskState(0) {
      expect run(io.reader("feed"), watchlist, workers, batch_size, _ => {}) is none
      exhibits = Desk.cases().flatten()
      expect exhibits.map(each => each.found.domain.shown()).sorted() == names.sorted()
      for exhibit in exhibits {
        name = exhibit.found.domain.registered
        expect exhibit.finding
          == if Server.has_answered(name) {
            samples.held_by(name, in_use: true)
          } else {
            :unconfirmed(:lookup_failed)
          }

        expect 1 <= Server.times_asked(name) <= 5
      }
    }
  }
}

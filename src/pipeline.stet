// Runs the intake and the lookups at the same time. They share only the Desk.
import io
import rate_limit
import semaphore
import tasks
import ./desk { Batch, Desk, Outcome }
import ./findings { Finding }
import ./intake { Intake }
import ./lookups
import ./registry { Registry }
import ./watchlist { Watchlist }

pub type BatchSize = Int where it >= 1
pub type Workers = Int where 1 <= it <= 65_535  // Each needs a TCP port of its own.

// Only one worker at a time waits for a turn, so a turn is never spent on an empty backlog.
shared port NextInLine = semaphore.Semaphore

// Returns once every close name has an outcome, with the error if the feed broke off. After a
// cancel, the names that were waiting are filed without a lookup.
pub fn run<E: Copy>(
  take feed: io.Reader,
  watchlist: Watchlist,
  workers: Workers,
  batch_size: BatchSize,
  announce: concurrent fn([Outcome]) fails E,
) -> io.Error? {
  var intake = Intake(feed)
  with NextInLine = semaphore.Semaphore.new(1) {
    (feed_error, _) = tasks.all(
      () => admit_feed(edit intake, watchlist, announce),
      () => tasks.each_index(workers, _ => work_through_backlog(batch_size, announce)),
    )

    leftover = Desk.take_batch(Desk.waiting())
    findings = leftover.suspects.map(_ => Finding.unconfirmed(:stopped))
    announce(Desk.settle(take leftover, findings))
    feed_error
  }
}

fn admit_feed<E>(
  edit intake: Intake,
  watchlist: Watchlist,
  announce: fn([Outcome]) fails E,
) -> io.Error? {
  var feed_error: io.Error? = none
  while not tasks.is_canceled() {
    screened = intake.screen_next(watchlist) catch e {
      if e.reason is not :canceled { feed_error = e }
      none
    }

    announce(Desk.admit(screened else break))
  }

  Desk.end_feed()
  feed_error
}

fn work_through_backlog<E>(batch_size: BatchSize, announce: fn([Outcome]) fails E) {
  // Every request to the service has a turn of its own.
  claim before Registry.look_up(_) {
    Registry.look_up.calls.size
      < rate_limit.wait_for_turn.calls.count(call => call.result is not none)
  }

  // A batch is settled with what the lookup found for its own names.
  claim before Desk.settle(batch, findings) {
    last lookups.look_up(names) returned found
      and found == findings
      and names == batch.suspects.map(suspect => suspect.domain.registered)
  }

  loop {
    batch = next_batch(batch_size) else return
    findings = lookups.look_up(batch.suspects.map(suspect => suspect.domain.registered))
    announce(Desk.settle(take batch, findings))
  }
}

// The names are chosen after the wait for a turn, which gives their relatives time to gather.
fn next_batch(batch_size: BatchSize) -> Batch? {
  semaphore.with_permit(NextInLine, () => {
    has_turn = desk.wait_for_names() and lookups.wait_for_turn()
    if has_turn { some(Desk.take_batch(min(batch_size, Desk.waiting()))) } else { none }
  }) catch _ {
    none
  }
}

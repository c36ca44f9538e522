// Asks the registry about a batch of names, within its rate limit.
import backoff
import rate_limit
import system
import tasks
import unicode
import ./findings { Finding, Gap, Registration }
import ./registry { Record, Registry }

const max_attempts = 5
const first_retry_delay = 500ms

pub type PerMinute = Int where 1 <= it <= 60_000  // The limiter's clock counts milliseconds.

pub shared port Pace = rate_limit.Limiter

// The turns are evenly spaced, so that no window of the service's sees a burst.
pub fn limiter(rate: PerMinute) -> rate_limit.Limiter {
  spacing = Duration.from_ms(60_000.ceil_div(rate))
  rate_limit.Limiter.new(rate_limit.WindowLimit { n: 1, per: spacing })
}

// Returns false if the task is canceled first.
pub fn wait_for_turn(is_retry: Bool = false) -> Bool {
  rate_limit.wait_for_turn(Pace, is_follow_up: is_retry) catch _ { return false }
  true
}

// Returns a finding for each name, in order. The caller has already waited for the first turn, so
// that it could choose the names at the last moment.
pub fn look_up(names: [Text]) -> List<Finding> {
  claim result.size == names.size

  // Each name gets its own record from the service's last answer, and is unconfirmed if there's
  // none that can be read.
  claim last Registry.look_up(asked) returned answer and asked == names and match answer {
    :records(records) | :cut_short(:records(records)) => every at, name in names {
      reports(result[at], records.get(name))
    }
    else => every finding in result { finding is :unconfirmed(:lookup_failed | :stopped) }
  }

  records = fetch_records(names) catch gap { return names.map(_ => Finding.unconfirmed(gap)) }
  for name in names {
    if records.get(name) is some(:unreadable) {
      Log.line("lookalike: the service's record for {system.unquoted_line(name)} can't be read")
    }
  }

  names.map(name => finding_in(records, name))
}

// The finding says what the record does, except that a blank holder is an undisclosed one.
spec fn reports(finding: Finding, record: Record?) -> Bool {
  sent = record else return finding is :unconfirmed(:no_record)
  :readable(given) = sent else return finding is :unconfirmed(:lookup_failed)
  :confirmed(found) = finding else return false
  is_blank = given.holder is some(holder) and unicode.trim(holder).is_empty()
  found.in_use == given.in_use
    and if is_blank { found.holder is none } else { found.holder == given.holder }
}

fn finding_in(records: Map<Text, Record>, name: Str) -> Finding {
  sent = records.get(name) else return :unconfirmed(:no_record)
  :readable(record) = sent else return :unconfirmed(:lookup_failed)
  is_blank = record.holder is some(holder) and unicode.trim(holder).is_empty()
  :confirmed(if is_blank { Registration { ..record, holder: none } } else { record })
}

fn fetch_records(names: [Text]) -> Map<Text, Record> {
  var retries = backoff.Backoff.new(max_attempts, first_retry_delay)
  loop {
    reason = match Registry.look_up(names) {
      :records(records) | :cut_short(:records(records)) => return records
      :refused(why) => give_up(why)
      :slow_down(pause) => {
        Pace.pause(pause)
        Log.line("lookalike: the lookup service asked for a pause of {pause}")
        "the service kept asking for a pause"
      }
      :unavailable(why) => why
      :timed_out | :canceled | :malformed | :cut_short(_) => "the service didn't answer"
    }

    if retries.wait() and wait_for_turn(is_retry: true) { continue }
    if tasks.is_canceled() { fail Gap.stopped }
    give_up(reason)
  }
}

fn give_up(reason: Str) -> never {
  Log.line("lookalike: a lookup failed: {system.unquoted_line(reason)}")
  fail Gap.lookup_failed
}

// All that a run knows. A close name moves from the backlog to a lookup, and then to the casebook.
import tasks
import ./backlog { Backlog }
import ./cases { Case, Casebook, Exhibit }
import ./findings { Finding }
import ./matches { Match, contains_whole }
import ./suspects { Suspect }

// What became of one match.
pub type Outcome = filed(Exhibit) | owned(Match, Finding) | dropped(Match)

// What screening found in one piece of the feed.
pub data Screened { names: Size = 0, malformed: Size = 0, suspects: List<Suspect> = [] }

// These count names, however many marks each is close to.
pub data Tally {
  screened: Int = 0,
  malformed: Int = 0,
  close: Int = 0,
  in_lookup: Int = 0,
  filed: Int = 0,
  owned: Int = 0,
  dropped: Int = 0,
  failed_lookups: Int = 0,
}

pub type DeskState {
  backlog: Backlog,
  casebook: Casebook,
  seen: Set<Text>,
  counts: Tally,
  has_feed_ended: Bool,
}
  // Each close name is counted in exactly one place.
  claim @counts.close
    == @backlog.size() + @counts.in_lookup + @counts.filed + @counts.owned + @counts.dropped

pub shared port Desk = DeskState {
  admit,
  end_feed,
  take_batch,
  settle,
  waiting,
  is_drained,
  tally,
  cases,
}

const changed = tasks.Notify.new()

pub fn DeskState.new(backlog_limit: Size) -> DeskState {
  DeskState {
    backlog: Backlog(backlog_limit),
    casebook: Casebook(),
    seen: Set(),
    counts: Tally {},
    has_feed_ended: false,
  }
}

// Puts new names in the backlog, and returns the matches that were dropped to make room.
pub fn DeskState.admit(edit self, screened: Screened) -> List<Outcome> {
  claim every outcome in result {
    outcome is :dropped(found) and not contains_whole(found.domain.value, found.mark.value)
  }

  @counts.screened += screened.names
  @counts.malformed += screened.malformed
  var outcomes = List<Outcome>()
  for suspect in screened.suspects {
    if not @seen.add(suspect.domain.shown()) { continue }
    @counts.close += 1
    dropped = @backlog.add(suspect) else continue
    @counts.dropped += 1
    for found in dropped.matches { outcomes.push(:dropped(found)) }
  }

  changed.wake_all()
  outcomes
}

pub fn DeskState.end_feed(edit self) {
  @has_feed_ended = true
  changed.wake_all()
}

// The caller has to `settle` these names, whatever becomes of their lookup.
pub fn DeskState.take_batch(edit self, max_size: Size) -> List<Suspect> {
  batch = @backlog.take_batch(max_size)
  @counts.in_lookup += batch.size
  batch
}

pub fn DeskState.settle(edit self, batch: [Suspect], findings: [Finding]) -> List<Outcome> {
  require findings.size == batch.size

  var outcomes = List<Outcome>()
  for index, suspect in batch {
    finding = findings[index]
    var is_filed = false
    for found in suspect.matches {
      if @casebook.file(found, finding) is some(exhibit) {
        is_filed = true
        outcomes.push(:filed(exhibit))
      } else {
        outcomes.push(:owned(found, finding))
      }
    }

    @counts.in_lookup -= 1
    if is_filed { @counts.filed += 1 } else { @counts.owned += 1 }
    if finding is :unconfirmed(:lookup_failed) { @counts.failed_lookups += 1 }
  }

  outcomes
}

pub fn DeskState.waiting(self) -> Size { @backlog.size() }
pub fn DeskState.is_drained(self) -> Bool { @has_feed_ended and @backlog.size() == 0 }
pub fn DeskState.tally(self) -> Tally { @counts }
pub fn DeskState.cases(self) -> List<Case> { @casebook.by_urgency() }

// Waits until a name needs a lookup. Returns false if none ever will, or if the task is canceled.
pub fn wait_for_names() -> Bool {
  changed.wait_until(forever, () => Desk.waiting() > 0 or Desk.is_drained()) and Desk.waiting() > 0
}

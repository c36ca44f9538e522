// All that a run knows. A close name moves from the backlog to a lookup, and then to the casebook.
import tasks
import ./backlog { Backlog }
import ./cases { Case, Casebook, Exhibit }
import ./findings { Finding }
import ./matches { Match, contains_whole }
import ./suspects { Suspect }

// What became of one match.
pub type Outcome = filed(Exhibit) | owned(Match, Finding) | dropped(Match)

// What screening found in one piece of the feed.
pub data Screened { names: Size = 0, malformed: Size = 0, suspects: List<Suspect> = [] }

// These count names, however many marks each is close to.
pub data Tally {
  screened: Int = 0,
  malformed: Int = 0,
  close: Int = 0,
  in_lookup: Int = 0,
  filed: Int = 0,
  owned: Int = 0,
  dropped: Int = 0,
  failed_lookups: Int = 0,
}

pub type DeskState {
  backlog: Backlog,
  casebook: Casebook,
  seen: Set<List<Char>>,
  counts: Tally,
  has_feed_ended: Bool,
}
  // Each close name is counted in exactly one place.
  claim @counts.close
    == @backlog.size() + @counts.in_lookup + @counts.filed + @counts.owned + @counts.dropped

pub shared port Desk = DeskState {
  admit,
  end_feed,
  take_batch,
  settle,
  waiting,
  is_drained,
  tally,
  cases,
}

const changed = tasks.Notify.new()

pub fn DeskState.new(backlog_limit: Size) -> DeskState {
  DeskState {
    backlog: Backlog(backlog_limit),
    casebook: Casebook(),
    seen: Set(),
    counts: Tally {},
    has_feed_ended: false,
  }
}

// The names that haven't been seen before, and only the first of any that are repeated.
spec fn new_names(suspects: [Suspect], seen: Set<List<Char>>) -> [Suspect] {
  last = suspects.last() else return []
  earlier = suspects[..suspects.size - 1]
  is_repeat = seen.has(last.domain.chars)
    or any each in earlier { each.domain.chars == last.domain.chars }
  new_names(earlier, seen) + if is_repeat { [] } else { [last] }
}

spec fn times_in(suspects: [Suspect], found: Match) -> Int {
  suspects.sum(suspect => suspect.matches.count_of(found))
}

spec fn match_of(outcome: Outcome) -> Match {
  match outcome {
    :filed(exhibit) => exhibit.found
    :owned(found, _) | :dropped(found) => found
  }
}

// Puts new names in the backlog, and returns the matches that were dropped to make room.
pub fn DeskState.admit(edit self, screened: Screened) -> List<Outcome> {
  claim every outcome in result {
    outcome is :dropped(found) and not contains_whole(found.domain.value, found.mark.value)
  }

  // Each match of a new name, and each that was waiting, is now either waiting or in the result.
  claim every found: Match {
    times_in(@backlog.names(), found) + result.map(match_of).count_of(found)
      == times_in((old @backlog).names(), found)
        + times_in(new_names(screened.suspects, old @seen), found)
  }

  // A name only counts as seen once it has been offered.
  claim every name: List<Char> {
    @seen.has(name)
      == ((old @seen).has(name)
        or any suspect in screened.suspects { suspect.domain.chars == name })
  }

  @counts.screened += screened.names
  @counts.malformed += screened.malformed
  var outcomes = List<Outcome>()
  for index, suspect in screened.suspects {
    invariant every name: List<Char> {
      @seen.has(name)
        == ((old @seen).has(name)
          or any each in screened.suspects[..index] { each.domain.chars == name })
    }

    invariant every found: Match {
      times_in(@backlog.names(), found) + outcomes.map(match_of).count_of(found)
        == times_in((old @backlog).names(), found)
          + times_in(new_names(screened.suspects[..index], old @seen), found)
    }

    if @seen.add(suspect.domain.chars) { outcomes.append(@enqueue(suspect)) }
  }

  changed.wake_all()
  outcomes
}

fn DeskState.enqueue(edit self, suspect: Suspect) -> List<Outcome> {
  claim every found: Match {
    times_in(@backlog.names(), found) + result.map(match_of).count_of(found)
      == times_in((old @backlog).names(), found) + suspect.matches.count_of(found)
  }

  @counts.close += 1
  dropped = @backlog.add(suspect) else return []
  @counts.dropped += 1
  outcomes = dropped.matches.map(found => Outcome.dropped(found))
  prove identical(outcomes.map(match_of), dropped.matches)
  prove every found: Match {
    times_in(@backlog.names() + [dropped], found)
      == times_in((old @backlog).names() + [suspect], found)
  } by {
    permutation_sum(
      @backlog.names() + [dropped],
      (old @backlog).names() + [suspect],
      each => each.matches.count_of(found),
    )
  }

  outcomes
}

pub fn DeskState.end_feed(edit self) {
  @has_feed_ended = true
  changed.wake_all()
}

// The caller has to `settle` these names, whatever becomes of their lookup.
pub fn DeskState.take_batch(edit self, max_size: Size) -> List<Suspect> {
  claim is_permutation(result + @backlog.names(), (old @backlog).names())
  claim result.size == min(max_size, old @backlog.size())

  batch = @backlog.take_batch(max_size)
  @counts.in_lookup += batch.size
  batch
}

pub fn DeskState.settle(edit self, batch: [Suspect], findings: [Finding]) -> List<Outcome> {
  require findings.size == batch.size

  var outcomes = List<Outcome>()
  for index, suspect in batch {
    finding = findings[index]
    var is_filed = false
    for found in suspect.matches {
      if @casebook.file(found, finding) is some(exhibit) {
        is_filed = true
        outcomes.push(:filed(exhibit))
      } else {
        outcomes.push(:owned(found, finding))
      }
    }

    @counts.in_lookup -= 1
    if is_filed { @counts.filed += 1 } else { @counts.owned += 1 }
    if finding is :unconfirmed(:lookup_failed) { @counts.failed_lookups += 1 }
  }

  outcomes
}

pub fn DeskState.waiting(self) -> Size { @backlog.size() }
pub fn DeskState.is_drained(self) -> Bool { @has_feed_ended and @backlog.size() == 0 }
pub fn DeskState.tally(self) -> Tally { @counts }
pub fn DeskState.cases(self) -> List<Case> { @casebook.by_urgency() }

// Waits until a name needs a lookup. Returns false if none ever will, or if the task is canceled.
pub fn wait_for_names() -> Bool {
  changed.wait_until(forever, () => Desk.waiting() > 0 or Desk.is_drained()) and Desk.waiting() > 0
}

// All that a run knows. A close name waits in the backlog or is set aside, moves from there to a
// lookup, and then goes to the casebook.
import tasks
import ./backlog { Backlog }
import ./cases { Case, Casebook, Exhibit }
import ./findings { Finding, is_owners }
import ./matches { Match }
import ./proxies { Proxies }
import ./suspects { Suspect }
import ./whole_marks { contains_whole }

// What became of one match. Its finding never gives a stand-in as the holder.
pub type Outcome = filed(Exhibit) | owned(Match, Finding) | dropped(Match)

// What screening found in one piece of the feed.
pub data Screened { names: Size = 0, malformed: Size = 0, suspects: List<Suspect> = [] }

// The names for one lookup. A batch can't be copied or dropped, so every task has to `settle` each
// one that it takes, exactly once.
pub unique type Batch { pub readonly suspects: List<Suspect> } must finish

// These count names, however many marks each is close to.
pub data Tally {
  screened: Int = 0,
  malformed: Int = 0,
  close: Int = 0,
  in_lookup: Int = 0,
  filed: Int = 0,
  only_coincidences: Int = 0,   // Of those filed, the ones that are in no other kind of case.
  with_failed_lookup: Int = 0,  // Of those filed, the ones whose lookup or record failed.
  owned: Int = 0,
  dropped: Int = 0,
}

pub type DeskState {
  backlog: Backlog,
  set_aside: Deque<Suspect>,
  casebook: Casebook,
  seen: Set<List<Char>>,
  counts: Tally,
  has_feed_ended: Bool,
}
  // Each close name is counted in exactly one place.
  claim @counts.close
    == @backlog.size()
      + @set_aside.size
      + @counts.in_lookup
      + @counts.filed
      + @counts.owned
      + @counts.dropped

  // The claims on these methods account for every name that moves.
  claim every pub method except [admit, take_batch] {
    identical(@backlog, old @backlog) and identical(@set_aside, old @set_aside)
  }
  claim every pub method except [admit] { identical(@seen, old @seen) }
  claim every pub method except [settle] { identical(@casebook, old @casebook) }

pub shared port Desk = DeskState {
  admit,
  end_feed,
  take_batch,
  settle,
  waiting,
  is_drained,
  tally,
  cases,
}

const changed = tasks.Notify.new()

pub fn DeskState.new(backlog_limit: Size, take proxies: Proxies = Proxies.empty()) -> DeskState {
  DeskState {
    backlog: Backlog(backlog_limit),
    set_aside: Deque(),
    casebook: Casebook(proxies),
    seen: Set(),
    counts: Tally {},
    has_feed_ended: false,
  }
}

spec fn DeskState.waiting_names(self) -> [Suspect] { @backlog.names() + @set_aside.items() }

// The names that haven't been seen before, and only the first of any that are repeated.
spec fn new_names(suspects: [Suspect], seen: Set<List<Char>>) -> [Suspect] {
  last = suspects.last() else return []
  earlier = suspects[..suspects.size - 1]
  is_repeat = seen.has(last.domain.chars)
    or any each in earlier { each.domain.chars == last.domain.chars }
  new_names(earlier, seen) + if is_repeat { [] } else { [last] }
}

spec fn times_in(suspects: [Suspect], found: Match) -> Int {
  suspects.sum(suspect => suspect.matches.count_of(found))
}

spec fn match_of(outcome: Outcome) -> Match {
  match outcome {
    :filed(exhibit) => exhibit.found
    :owned(found, _) | :dropped(found) => found
  }
}

spec fn finding_of(outcome: Outcome) -> Finding? {
  match outcome {
    :filed(exhibit) => exhibit.finding
    :owned(_, finding) => finding
    :dropped(_) => none
  }
}

spec fn exhibit_of(outcome: Outcome) -> Exhibit? {
  if outcome is :filed(exhibit) { exhibit } else { none }
}

// A match, the finding that's reported for it, and whether it's left out as the owner's.
type Settlement = (Match, Finding?, Bool)

spec fn settlement_of(outcome: Outcome) -> Settlement {
  (match_of(outcome), finding_of(outcome), outcome is :owned(_, _))
}

// Whether a name is the owner's goes by what the lookup found, whatever the proxies are.
spec fn right_settlement(found: Match, finding: Finding, proxies: Proxies) -> Settlement {
  (found, proxies.without_stand_in(finding), is_owners(finding, found.mark.value))
}

// Puts new names in the backlog or sets them aside. Returns the matches that were dropped.
pub fn DeskState.admit(edit self, screened: Screened) -> List<Outcome> {
  claim every outcome in result {
    outcome is :dropped(found) and not contains_whole(found.domain.value, found.mark.value)
  }

  // Each match of a new name, and each that was waiting, is now either waiting or in the result.
  claim every found: Match {
    times_in(@waiting_names(), found) + result.map(match_of).count_of(found)
      == times_in((old self).waiting_names(), found)
        + times_in(new_names(screened.suspects, old @seen), found)
  }

  // A name only counts as seen once it has been offered.
  claim every name: List<Char> {
    @seen.has(name)
      == ((old @seen).has(name)
        or any suspect in screened.suspects { suspect.domain.chars == name })
  }

  @counts.screened += screened.names
  @counts.malformed += screened.malformed
  var outcomes = List<Outcome>()
  for index, suspect in screened.suspects {
    invariant every name: List<Char> {
      @seen.has(name)
        == ((old @seen).has(name)
          or any each in screened.suspects[..index] { each.domain.chars == name })
    }

    invariant every found: Match {
      times_in(@waiting_names(), found) + outcomes.map(match_of).count_of(found)
        == times_in((old self).waiting_names(), found)
          + times_in(new_names(screened.suspects[..index], old @seen), found)
    }

    if @seen.add(suspect.domain.chars) { outcomes.append(@enqueue(suspect)) }
  }

  changed.wake_all()
  outcomes
}

fn DeskState.enqueue(edit self, suspect: Suspect) -> List<Outcome> {
  claim every found: Match {
    times_in(@waiting_names(), found) + result.map(match_of).count_of(found)
      == times_in((old self).waiting_names(), found) + suspect.matches.count_of(found)
  }

  // A name with only coincidences costs no other its place.
  claim if suspect.has_only_coincidences() {
    result.is_empty()
      and identical(@backlog, old @backlog)
      and @set_aside.items() == old @set_aside.items() + [suspect]
  }

  // The names that were set aside keep their order, and take up none of the backlog's room.
  claim (old @set_aside.items()).is_prefix_of(@set_aside.items())
  claim if old @backlog.size() < @backlog.limit { result.is_empty() }

  @counts.close += 1
  if suspect.has_only_coincidences() {
    @set_aside.push_back(suspect)
    return []
  }

  shed = @backlog.add(suspect) else return []
  if shed.has_coincidence() {
    @set_aside.push_back(shed)
    return []
  }

  @counts.dropped += 1
  outcomes = shed.matches.map(found => Outcome.dropped(found))
  prove identical(outcomes.map(match_of), shed.matches)

  outcomes
}

pub fn DeskState.end_feed(edit self) {
  @has_feed_ended = true
  changed.wake_all()
}

pub fn DeskState.take_batch(edit self, max_size: Size) -> Batch {
  claim is_permutation(result.suspects + @waiting_names(), (old self).waiting_names())
  claim result.suspects.size == min(max_size, old @backlog.size() + old @set_aside.size)

  // Names that were set aside only get the room that the backlog can't fill, the earliest first.
  spec from_backlog = min(max_size, (old @backlog).size())
  claim @backlog.size() == old @backlog.size() - from_backlog
  claim result.suspects[from_backlog..] + @set_aside.items() == old @set_aside.items()

  var suspects = @backlog.take_batch(max_size)
  while suspects.size < max_size and @set_aside.pop_front() is some(earliest) {
    suspects.push(earliest)
  }

  @counts.in_lookup += suspects.size
  Batch { suspects }
}

// Each of these names' matches, settled by the finding in that name's position.
spec fn paired(suspects: [Suspect], findings: [Finding], proxies: Proxies) -> [Settlement] {
  last = suspects.last() else return []
  at = suspects.size - 1
  finding = findings.get(at) else return []
  paired(suspects[..at], findings, proxies)
    + last.matches.map(found => right_settlement(found, finding, proxies))
}

pub fn DeskState.settle(edit self, take batch: Batch, findings: [Finding]) -> List<Outcome> {
  require findings.size == batch.suspects.size

  // Each match gets exactly one outcome, by its own name's finding.
  claim result.map(settlement_of) == paired(old batch.suspects, findings, old @casebook.proxies)

  // The owner's names stay out of the casebook, and all of the others go in.
  claim @casebook.exhibits == old @casebook.exhibits + result.filter_map(exhibit_of)

  Batch { suspects } = take batch
  var outcomes = List<Outcome>()
  for index, suspect in suspects {
    finding = findings[index]
    settled = file_matches(edit @casebook, suspect.matches, finding)
    @counts.in_lookup -= 1
    if settled.any(outcome => outcome is :filed(_)) {
      @counts.filed += 1
      if not settled.any(is_in_ordinary_case) { @counts.only_coincidences += 1 }
    } else {
      @counts.owned += 1
    }

    if finding is :unconfirmed(:lookup_failed) { @counts.with_failed_lookup += 1 }
    outcomes.append(settled)
  }

  outcomes
}

fn is_in_ordinary_case(outcome: Outcome) -> Bool {
  outcome is :filed(exhibit) and not exhibit.found.is_coincidence()
}

fn file_matches(edit casebook: Casebook, matches: [Match], finding: Finding) -> List<Outcome> {
  claim result.map(settlement_of)
    == matches.map(found => right_settlement(found, finding, old casebook.proxies))
  claim casebook.exhibits == old casebook.exhibits + result.filter_map(exhibit_of)

  var outcomes = List<Outcome>()
  for found in matches {
    outcomes.push(match casebook.file(found, finding) {
      :filed(exhibit) => :filed(exhibit)
      :owned(shown) => :owned(found, shown)
    })
  }

  outcomes
}

pub fn DeskState.waiting(self) -> Size { @backlog.size() + @set_aside.size }
pub fn DeskState.is_drained(self) -> Bool { @has_feed_ended and @waiting() == 0 }
pub fn DeskState.tally(self) -> Tally { @counts }

pub fn DeskState.cases(self) -> List<Case> {
  claim every exhibit: Exhibit {
    result.sum(case => case.count_of(exhibit)) == @casebook.exhibits.count_of(exhibit)
  }

  @casebook.by_urgency()
}

// Waits until a name needs a lookup. Returns false if none ever will, or if the task is canceled.
pub fn wait_for_names() -> Bool {
  changed.wait_until(forever, () => Desk.waiting() > 0 or Desk.is_drained()) and Desk.waiting() > 0
}

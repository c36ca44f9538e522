// The cases for examiners to read. Each has one holder's names that resemble one mark, or else all
// the names that have one mark by coincidence.
import ./findings { Finding, Registration, is_owners }
import ./marks { MarkId, holder_key }
import ./matches { Match }
import ./proxies { Proxies }

pub type Exhibit {
  pub readonly case_number: Int,
  pub readonly found: Match,
  pub readonly finding: Finding,

  // The finding as the lookup gave it, with any stand-in still there.
  original: ProofOnly<Finding>,
}
  // A case is made of exhibits, so it never has a name that's confirmed as the mark owner's.
  claim not is_owners(@original, @found.mark.value)

pub type Case = List<Exhibit> where it.size > 0

// What the casebook did with a match. Either way, any stand-in is gone from its finding.
pub type Filing = filed(Exhibit) | owned(Finding)

// Whom a case is against. Coincidences, and names with no known holder, are gathered by their mark
// alone.
type Party = holder(key: Text) | undisclosed | unconfirmed | coincidences

pub type Casebook {
  pub readonly proxies: Proxies,
  numbers: Map<(MarkId, Party), Int>,
  pub readonly exhibits: List<Exhibit>,
}
  // No case gives a stand-in as a name's holder, and that's all that it leaves out of a finding.
  claim every exhibit in @exhibits { not @proxies.has_stand_in(exhibit.finding) }
  claim every exhibit in @exhibits {
    exhibit.finding == @proxies.without_stand_in(exhibit.original)
  }
  claim every method { @proxies == old @proxies }

  // Each mark and party has a case number of its own, which all of its exhibits carry.
  claim every index, entry in @numbers.entry_list() { entry.value == index + 1 }
  claim every exhibit in @exhibits { @numbers.get(subject_of(exhibit)) == exhibit.case_number }

pub fn Casebook.new(take proxies: Proxies = Proxies.empty()) -> Casebook {
  Casebook { proxies, numbers: Map(), exhibits: [] }
}

// Puts a match in its case, which is opened if need be, unless the name is the owner's.
pub fn Casebook.file(edit self, found: Match, finding: Finding) -> Filing {
  claim (result is :owned(_)) == is_owners(finding, found.mark.value)
  claim match result {
    :filed(exhibit) => exhibit.found == found
      and exhibit.original == finding
      and exhibit.finding == @proxies.without_stand_in(finding)
      and @exhibits == old @exhibits + [exhibit]
    :owned(shown) => shown == @proxies.without_stand_in(finding) and identical(self, old self)
  }

  shown = @proxies.without_stand_in(finding)

  // This goes by what the lookup found, since the owner's own name may contain a listed phrase.
  if finding.confirms_owner_of(found.mark.value) { return :owned(shown) }

  next_number = @numbers.size + 1
  case_number = @numbers.get_or_insert((found.mark.id, party_of(found, shown)), next_number)
  exhibit = Exhibit { case_number, found, finding: shown, original: proof_only(finding) }
  @exhibits.push(exhibit)
  :filed(exhibit)
}

fn party_of(found: Match, finding: Finding) -> Party {
  if found.is_coincidence() { return :coincidences }
  match finding {
    :confirmed(Registration { holder: some(holder), .. }) => :holder(holder_key(holder))
    :confirmed(_) => :undisclosed
    :unconfirmed(_) => :unconfirmed
  }
}

spec fn subject_of(exhibit: Exhibit) -> (MarkId, Party) {
  (exhibit.found.mark.id, party_of(exhibit.found, exhibit.finding))
}

// Returns the cases, and the names in each, in the order that an examiner should read them.
pub fn Casebook.by_urgency(self) -> List<Case> {
  // Every exhibit is there once.
  claim every exhibit: Exhibit {
    result.sum(case => case.count_of(exhibit)) == @exhibits.count_of(exhibit)
  }

  // The report heads a case with its first exhibit's mark and party, which are those of the rest.
  claim every case in result {
    every exhibit in case { subject_of(exhibit) == subject_of(case[0]) }
  }

  // One party's names for a mark are never split between cases.
  claim every case in result {
    every exhibit in @exhibits {
      subject_of(exhibit) != subject_of(case[0]) or case.has(exhibit)
    }
  }

  ordered = @exhibits.sorted_by(exhibit => (not exhibit.finding.is_in_use(), -exhibit.found.score))
  var cases = by_number(ordered)
  prove every case in cases {
    every exhibit in case { subject_of(exhibit) == subject_of(case[0]) }
  }

  cases.sort_by(case => (case[0].found.is_coincidence(), -count_in_use(case)))
  cases
}

fn by_number(exhibits: [Exhibit]) -> List<Case> {
  claim every exhibit: Exhibit {
    result.sum(case => case.count_of(exhibit)) == exhibits.count_of(exhibit)
  }

  claim every case in result {
    every exhibit in case {
      exhibit.case_number == case[0].case_number and exhibits.has(exhibit)
    }
  }

  claim every case in result {
    every exhibit in exhibits {
      exhibit.case_number != case[0].case_number or case.has(exhibit)
    }
  }

  groups = exhibits.group_by(exhibit => exhibit.case_number)
  prove every exhibit: Exhibit {
    groups.entry_list().sum(entry => entry.value.count_of(exhibit)) == exhibits.count_of(exhibit)
  } by {
    sum_by_groups(exhibits, each => each.case_number, groups, each => Int(identical(each, exhibit)))
  }

  spec all = groups.entry_list().map(entry => entry.value)
  var cases = List<Case>()
  for _, case in take groups {
    invariant cases == all[..cases.size]

    cases.push(case)
  }

  cases
}

pub fn count_in_use(case: [Exhibit]) -> Int { case.count(exhibit => exhibit.finding.is_in_use()) }

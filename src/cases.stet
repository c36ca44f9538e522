// The cases for examiners to read. Each has one holder's names that resemble one mark.
import ./findings { Finding, Registration, is_owners }
import ./marks { MarkId, holder_key }
import ./matches { Match }

pub type Exhibit {
  pub readonly case_number: Int,
  pub readonly found: Match,
  pub readonly finding: Finding,
}
  // A case is made of exhibits, so it never has a name that's confirmed as the mark owner's.
  claim not is_owners(@finding, @found.mark.value)

pub type Case = List<Exhibit> where it.size > 0

// Whom a case is against. Names with no known holder are gathered by their mark alone.
type Party = holder(key: Text) | undisclosed | unconfirmed

pub type Casebook { numbers: Map<(MarkId, Party), Int>, pub readonly exhibits: List<Exhibit> }

pub fn Casebook.new() -> Casebook { Casebook { numbers: Map(), exhibits: [] } }

// Puts a match in its case, which is opened if need be. Returns none if the name is the owner's.
pub fn Casebook.file(edit self, found: Match, finding: Finding) -> Exhibit? {
  claim (result is none) == is_owners(finding, found.mark.value)
  claim if result is some(exhibit) {
    exhibit.found == found and exhibit.finding == finding and @exhibits == old @exhibits + [exhibit]
  } else {
    identical(self, old self)
  }

  if finding.confirms_owner_of(found.mark.value) { return none }
  next_number = @numbers.size + 1
  case_number = @numbers.get_or_insert((found.mark.id, party_of(finding)), next_number)
  exhibit = Exhibit { case_number, found, finding }
  @exhibits.push(exhibit)
  exhibit
}

fn party_of(finding: Finding) -> Party {
  match finding {
    :confirmed(Registration { holder: some(holder), .. }) => :holder(holder_key(holder))
    :confirmed(_) => :undisclosed
    :unconfirmed(_) => :unconfirmed
  }
}

// Returns the cases, and the names in each, in the order that an examiner should read them.
pub fn Casebook.by_urgency(self) -> List<Case> {
  ordered = @exhibits.sorted_by(exhibit => (not exhibit.finding.is_in_use(), -exhibit.found.score))
  var cases = List<Case>()
  for _, case in ordered.group_by(exhibit => exhibit.case_number) { cases.push(case) }
  cases.sort_by_int(case => -count_in_use(case))
  cases
}

pub fn count_in_use(case: [Exhibit]) -> Int { case.count(exhibit => exhibit.finding.is_in_use()) }

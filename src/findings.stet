// What a lookup showed about a name.
import json { Json }
import ./marks { Mark, holder_key }

pub type Finding = confirmed(Registration) | unconfirmed(Gap)

// `holder` is none if the service doesn't disclose it.
pub data Registration is Json { holder: Text?, in_use: Bool }

pub table Gap   | message: Str {
  no_record     | "the service has no record of it"
  lookup_failed | "its lookup failed"
  stopped       | "the run stopped before its lookup"
}

pub fn Finding.holder(self) -> Str? {
  :confirmed(registration) = self else return none
  try registration.holder
}

pub fn Finding.is_in_use(self) -> Bool { self is :confirmed(registration) and registration.in_use }

pub fn Finding.confirms_owner_of(self, mark: Mark) -> Bool {
  claim result == is_owners(self, mark)

  @holder() is some(holder) and mark.owners.has(holder_key(holder))
}

// The service named a holder, and that's one of the mark's owners.
pub spec fn is_owners(finding: Finding, mark: Mark) -> Bool {
  finding is :confirmed(Registration { holder: some(holder), .. })
    and any owner in mark.owners { owner == holder_key(holder) }
}

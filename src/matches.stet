// A name that's close to a mark, with the edits that turn it into the mark.
import ./domains { Domain }
import ./edits { Edit, are_true_edits, edited, is_typo, of_steps }
import ./endings { runs_into_ending }
import ./marks { Mark }
import ./readings { Reading, is_set_off }
import ./scores { Score, Scored, scored, whole_score }
import ./whole_marks { contains_whole, searched_size }

pub type Match {
  pub readonly domain: Frozen<Domain>,
  pub readonly mark: Frozen<Mark>,
  pub readonly score: Score,
  pub readonly edits: List<Edit>,

  // How the name reads, if it only has the mark by coincidence.
  pub readonly reads_as: Reading? = none,
}
  // The edits turn exactly this name into this mark.
  claim edited(@domain.chars, @edits) == @mark.letters

  // Each is of the kind that it says, and there are no more typos than the mark's size allows.
  claim are_true_edits(@domain.chars, @domain.ending_at, @mark.letters, @edits)
  claim @edits.count(change => is_typo(change.kind))
    <= if @score == whole_score { 0 } else { typos_allowed(@mark.letters.size) }

  // The top score goes to every name that contains the whole mark, and to no other.
  claim (@score == whole_score) == contains_whole(@domain.value, @mark.value)

  // Whatever the list of words holds, only some matches can be coincidences.
  claim if @reads_as is not none { can_be_coincidence(@domain.value, @mark.value, @score) }

spec fn typos_allowed(letter_count: Int) -> Int {
  if letter_count <= 3 { 0 } else if letter_count <= 10 { 1 } else { 2 }
}

// The mark is whole, has nothing to do with an ending, and isn't set off by separators.
spec fn can_be_coincidence(domain: Domain, mark: Mark, score: Score) -> Bool {
  score == whole_score
    and not mark.has_ending
    and not is_set_off(domain.chars[..domain.ending_at], mark.letters)
    and every end in domain.ending_at + 1..domain.chars.size + 1 {
      not runs_into_ending(domain, end, mark.letters)
    }
}

pub fn Match.set_reading(edit self, take reading: Reading) {
  proved require can_be_coincidence(@domain.value, @mark.value, @score)

  @reads_as = reading
}

pub fn Match.is_coincidence(self) -> Bool { @reads_as is not none }

// Returns none unless the name is close to the mark.
pub fn compare(domain: Frozen<Domain>, mark: Frozen<Mark>) -> Match? {
  claim if contains_whole(domain.value, mark.value) { result is not none }
  claim if result is some(found) { found.domain == domain and found.mark == mark }

  searched = searched_size(domain.value, mark.value)
  Scored { score, steps } = try scored(domain.chars, domain.ending_at, searched, mark.letters)
  Match { domain, mark, score, edits: of_steps(domain.chars, mark.letters, steps) }
}

// Decides whether a name is close to a mark, and how close.
part proofs/matches

import ./alignment { max_words_cost, reaches }
import ./domains { Domain }
import ./edits { Edit, are_true_edits, edited, is_typo, of_steps }
import ./endings { runs_into_ending }
import ./marks { Mark }
import ./readings { Reading, is_set_off }
import ./shapes { is_double_letter, split }
import ./spelling { has_run, is_separator, letters_in, occurs_in, spells, without_separators }
import ./whole_marks { contains_whole, searched_size }

const weakest_score = 50
pub const whole_score = 100

pub type Score = Int where weakest_score <= it <= whole_score

pub type Match {
  pub readonly domain: Frozen<Domain>,
  pub readonly mark: Frozen<Mark>,
  pub readonly score: Score,
  pub readonly edits: List<Edit>,

  // How the name reads, if it only has the mark by coincidence.
  pub readonly reads_as: Reading? = none,
}
  // The edits turn exactly this name into this mark.
  claim edited(@domain.chars, @edits) == @mark.letters

  // Each is of the kind that it says, and there are no more typos than the mark's size allows.
  claim are_true_edits(@domain.chars, @domain.ending_at, @mark.letters, @edits)
  claim @edits.count(change => is_typo(change.kind))
    <= if @score == whole_score { 0 } else { typos_allowed(@mark.letters.size) }

  // The top score goes to every name that contains the whole mark, and to no other.
  claim (@score == whole_score) == contains_whole(@domain.value, @mark.value)

  // Whatever the list of words holds, only some matches can be coincidences.
  claim if @reads_as is not none { can_be_coincidence(@domain.value, @mark.value, @score) }

// The mark is whole, has nothing to do with an ending, and isn't set off by separators.
spec fn can_be_coincidence(domain: Domain, mark: Mark, score: Score) -> Bool {
  score == whole_score
    and not mark.has_ending
    and not is_set_off(domain.chars[..domain.ending_at], mark.letters)
    and every end in domain.ending_at + 1..domain.chars.size + 1 {
      not runs_into_ending(domain, end, mark.letters)
    }
}

pub fn Match.set_reading(edit self, take reading: Reading) {
  proved require can_be_coincidence(@domain.value, @mark.value, @score)

  @reads_as = reading
}

pub fn Match.is_coincidence(self) -> Bool { @reads_as is not none }

spec fn typos_allowed(letter_count: Int) -> Int {
  if letter_count <= 3 { 0 } else if letter_count <= 10 { 1 } else { 2 }
}

// The most that an alignment may cost. A short mark is a typo away from many innocent words.
pub table max_cost(letter_count: Int) -> Size {
  1 or 2 => 1
  3      => 3
  4      => 8
  5      => 9
  6 or 7 => 11
  8..=10 => 13
  else   => 20
}

// Returns none unless the name is close to the mark.
pub fn compare(domain: Frozen<Domain>, mark: Frozen<Mark>) -> Match? {
  claim if contains_whole(domain.value, mark.value) { result is not none }
  claim if result is some(found) { found.domain == domain and found.mark == mark }

  searched = searched_size(domain.value, mark.value)
  best = alignment.align(domain.chars, domain.ending_at, searched, mark.letters)
  letters = without_separators(domain.chars[..searched])
  proof whole_mark_is_reached(domain.chars, searched, mark.letters)
  score = if has_run(letters, mark.letters) {
    whole_score
  } else {
    try inexact_score(letters, mark.letters, best.cost)
  }

  Match { domain, mark, score, edits: of_steps(domain.chars, mark.letters, best.steps) }
}

pub spec fn Match.is_like(self, other: Match) -> Bool {
  @domain == other.domain
    and @mark == other.mark
    and @score == other.score
    and @edits == other.edits
}

fn spelled_out(letters: [Char]) -> List<Char> {
  letters.flat_map(c => {
    if is_double_letter(c) and split(c) is some((first, second)) { [first, second] } else { [c] }
  })
}

// Scores letters that lack the whole mark, and that align with it at this cost.
pub fn inexact_score(letters: [Char], mark: [Char], cost: Size) -> Score? {
  claim result != whole_score

  limit = max_cost(mark.size)
  strongest = whole_score - 1
  if cost <= limit {
    return strongest - (strongest - weakest_score) * cost / limit
  }

  // A short mark allows few added words, but this name only differs in how it was typed.
  if cost <= max_words_cost and has_run(spelled_out(letters), mark) { weakest_score } else { none }
}

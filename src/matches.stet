// Decides whether a name is close to a mark, how close, and whether that's a coincidence.
part proofs/matches

import ./alignment { max_words_cost, reaches }
import ./domains { Domain }
import ./edits { Edit, are_true_edits, edited, is_typo, of_steps }
import ./endings { end_in_ending, runs_into_ending }
import ./marks { Mark }
import ./readings { Reading, Stem, is_set_off }
import ./shapes { is_double_letter, split }
import ./spelling { has_run, is_separator, letters_in, occurs_in, spells, without_separators }
import ./vocabulary { Vocabulary }
import ./whole_marks { contains_whole, searched_size }

const weakest_score = 50
pub const whole_score = 100

pub type Score = Int where weakest_score <= it <= whole_score

pub type Match {
  pub readonly domain: Frozen<Domain>,
  pub readonly mark: Frozen<Mark>,
  pub readonly score: Score,
  pub readonly edits: List<Edit>,

  // How the name reads, if it only has the mark by coincidence.
  pub readonly reads_as: Reading? = none,
}
  // The edits turn exactly this name into this mark.
  claim edited(@domain.chars, @edits) == @mark.letters

  // Each is of the kind that it says, and there are no more typos than the mark's size allows.
  claim are_true_edits(@domain.chars, @domain.ending_at, @mark.letters, @edits)
  claim @edits.count(change => is_typo(change.kind))
    <= if @score == whole_score { 0 } else { typos_allowed(@mark.letters.size) }

  // The top score goes to every name that contains the whole mark, and to no other.
  claim (@score == whole_score) == contains_whole(@domain.value, @mark.value)

  // Only a whole mark that has nothing to do with an ending can be a coincidence.
  claim if @reads_as is not none {
    @score == whole_score
      and not @mark.has_ending
      and every end in @domain.ending_at + 1..@domain.chars.size + 1 {
        not runs_into_ending(@domain.value, end, @mark.letters)
      }
  }

  // A mark that separators set off is never one, whatever the list of words holds.
  claim if @reads_as is not none {
    not is_set_off(@domain.chars[..@domain.ending_at], @mark.letters)
  }

pub fn Match.is_coincidence(self) -> Bool { @reads_as is not none }

spec fn typos_allowed(letter_count: Int) -> Int {
  if letter_count <= 3 { 0 } else if letter_count <= 10 { 1 } else { 2 }
}

// The most that an alignment may cost. A short mark is a typo away from many innocent words.
pub table max_cost(letter_count: Int) -> Size {
  1 or 2 => 1
  3      => 3
  4      => 8
  5      => 9
  6 or 7 => 11
  8..=10 => 13
  else   => 20
}

// Returns none unless the name is close to the mark.
pub fn compare(domain: Frozen<Domain>, mark: Frozen<Mark>) -> Match? {
  claim if contains_whole(domain.value, mark.value) { result is not none }
  claim if result is some(found) { found.domain == domain and found.mark == mark }

  searched = searched_size(domain.value, mark.value)
  best = alignment.align(domain.chars, domain.ending_at, searched, mark.letters)
  letters = without_separators(domain.chars[..searched])
  proof whole_mark_is_reached(domain.chars, searched, mark.letters)
  score = if has_run(letters, mark.letters) {
    whole_score
  } else {
    try inexact_score(letters, mark.letters, best.cost)
  }

  Match { domain, mark, score, edits: of_steps(domain.chars, mark.letters, best.steps) }
}

// Gives a reading to each of a name's matches that's a coincidence.
pub fn judged(domain: Domain, take matches: List<Match>, vocabulary: Vocabulary) -> List<Match> {
  proved require every found in matches { found.domain.value == domain }
  claim result.size == (old matches).size
  claim every at, found in result { found.is_like((old matches)[at]) }

  if vocabulary.is_empty() or not matches.any(may_be_coincidence) { return matches }
  stem = Stem(domain.chars[..domain.ending_at], vocabulary)
  for edit found in matches {
    if may_be_coincidence(found) and not has_imitation(stem.chars, found.mark.letters) {
      found = Match { ..found, reads_as: stem.reading_without(found.mark.letters) }
    }
  }

  matches
}

pub spec fn Match.is_like(self, other: Match) -> Bool {
  @domain == other.domain
    and @mark == other.mark
    and @score == other.score
    and @edits == other.edits
}

fn may_be_coincidence(found: Match) -> Bool {
  found.score == whole_score
    and not found.mark.has_ending
    and end_in_ending(found.domain.value, found.mark.letters) is none
}

// One of the pieces between the separators would be an inexact match, as a name by itself.
fn has_imitation(stem: [Char], mark: [Char]) -> Bool {
  stem.split_where(is_separator).any(piece => {
    not has_run(piece, mark)
      and inexact_score(piece, mark, alignment.align(piece, piece.size, piece.size, mark).cost)
        is not none
  })
}

fn spelled_out(letters: [Char]) -> List<Char> {
  letters.flat_map(c => {
    if is_double_letter(c) and split(c) is some((first, second)) { [first, second] } else { [c] }
  })
}

// Scores letters that lack the whole mark, and that align with it at this cost.
fn inexact_score(letters: [Char], mark: [Char], cost: Size) -> Score? {
  claim result != whole_score

  limit = max_cost(mark.size)
  strongest = whole_score - 1
  if cost <= limit {
    return strongest - (strongest - weakest_score) * cost / limit
  }

  // A short mark allows few added words, but this name only differs in how it was typed.
  if cost <= max_words_cost and has_run(spelled_out(letters), mark) { weakest_score } else { none }
}

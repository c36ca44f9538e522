// Decides whether a name is close to a mark, and how close.
part proofs/scores

import ./alignment { Alignment, max_words_cost, reaches }
import ./edits { Step }
import ./shapes { is_double_letter, split }
import ./spelling { has_run, letters_in, occurs_in, spells, without_separators }

const weakest_score = 50
pub const whole_score = 100

pub type Score = Int where weakest_score <= it <= whole_score
pub data Scored { score: Score, steps: List<Step> }

// The most that an alignment may cost. A short mark is a typo away from many innocent words.
pub table max_cost(letter_count: Int) -> Size {
  1 or 2 => 1
  3      => 3
  4      => 8
  5      => 9
  6 or 7 => 11
  8..=10 => 13
  else   => 20
}

// Returns none unless the name is close to the mark. The arguments are as for `alignment.align`.
pub fn scored(name: [Char], ending_at: Size, searched: Size, mark: [Char]) -> Scored? {
  Alignment { cost, steps } = alignment.align(name, ending_at, searched, mark)
  letters = without_separators(name[..searched])
  proof whole_mark_is_reached(name, searched, mark)
  score = if has_run(letters, mark) { whole_score } else { try inexact_score(letters, mark, cost) }
  Scored { score, steps }
}

// The word is scored as a name by itself. It has no ending, so all of it is searched.
pub fn is_close_alone(word: [Char], mark: [Char]) -> Bool {
  scored(word, ending_at: word.size, searched: word.size, mark) is not none
}

// Scores letters that lack the whole mark, and that align with it at this cost.
fn inexact_score(letters: [Char], mark: [Char], cost: Size) -> Score? {
  claim result != whole_score

  limit = max_cost(mark.size)
  strongest = whole_score - 1
  if cost <= limit {
    return strongest - (strongest - weakest_score) * cost / limit
  }

  if has_mark_as_typed(letters, mark, cost) { weakest_score } else { none }
}

// Thai, Lao and Armenian are typed with single characters, such as և, that are two of a mark's
// letters. A name that has the mark in that form isn't whole. But it's close even if the mark is
// too short to allow its added words, which are then all that it costs.
fn has_mark_as_typed(letters: [Char], mark: [Char], cost: Size) -> Bool {
  cost <= max_words_cost and has_run(with_double_letters_split(letters), mark)
}

fn with_double_letters_split(letters: [Char]) -> List<Char> {
  letters.flat_map(c => {
    if is_double_letter(c) and split(c) is some((first, second)) { [first, second] } else { [c] }
  })
}

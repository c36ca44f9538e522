// Decides which whole matches are only coincidences, as GE is in pagecount.com.
import ./domains { Domain }
import ./endings { end_in_ending }
import ./matches { Match }
import ./readings { Stem }
import ./scores { is_close_alone, whole_score }
import ./spelling { has_run, is_separator }
import ./vocabulary { Vocabulary }

// Gives a reading to each of a name's matches that's a coincidence.
pub fn judged(domain: Domain, take matches: List<Match>, vocabulary: Vocabulary) -> List<Match> {
  proved require every found in matches { found.domain.value == domain }
  claim result.size == (old matches).size
  claim every at, found in result { is_same_match(found, (old matches)[at]) }

  if vocabulary.is_empty() or not matches.any(may_be_coincidence) { return matches }
  stem = Stem(domain.chars[..domain.ending_at], vocabulary)
  for edit found in matches {
    if not may_be_coincidence(found) or has_imitation(stem.chars, found.mark.letters) { continue }
    if stem.reading_without(found.mark.letters) is some(reading) { found.set_reading(reading) }
  }

  matches
}

// The two differ at most in how they read.
spec fn is_same_match(a: Match, b: Match) -> Bool {
  a.domain == b.domain and a.mark == b.mark and a.score == b.score and a.edits == b.edits
}

fn may_be_coincidence(found: Match) -> Bool {
  found.score == whole_score
    and not found.mark.has_ending
    and end_in_ending(found.domain.value, found.mark.letters) is none
}

// One of the pieces between the separators would be an inexact match, as a name by itself.
fn has_imitation(stem: [Char], mark: [Char]) -> Bool {
  stem.split_where(is_separator)
    .any(piece => { not has_run(piece, mark) and is_close_alone(piece, mark) })
}

// Divides a name into as few parts as it can, to see whether a mark is one of them. A part is a
// listed word, a single character or the mark.
part proofs/readings

import ./domains { text_of }
import ./shapes { is_same_letter }
import ./spelling { is_separator, letters_in, separates, spells }
import ./vocabulary { Vocabulary }

// A name's parts as they're shown, such as "page" and "24".
pub type Reading = List<Text>

// A name before its ending. Its words are looked up once, however many marks it has.
pub type Stem {
  pub readonly chars: List<Char>,

  // For each position, where each listed word that starts there stops.
  word_ends: List<List<Size>>,
}
  claim @word_ends.size == @chars.size
  claim every start, ends in @word_ends {
    every end in ends { is_unbroken(@chars, start, end) }
  }

// There's something from `start` to `end`, and none of it is a separator.
spec fn is_unbroken(chars: [Char], start: Int, end: Int) -> Bool {
  0 <= start < end <= chars.size and every at in start..end { not separates(chars[at]) }
}

// The mark's first letter is at `start`, and its last is just before `end`.
spec fn is_mark_at(chars: [Char], start: Int, end: Int, mark: [Char]) -> Bool {
  0 <= start < end <= chars.size
    and not separates(chars[start])
    and not separates(chars[end - 1])
    and spells(letters_in(chars[start..end]), mark)
}

spec fn is_set_off_at(chars: [Char], start: Int, end: Int, mark: [Char]) -> Bool {
  is_mark_at(chars, start, end, mark)
    and (start == 0 or separates(chars[start - 1]))
    and (end == chars.size or separates(chars[end]))
}

// Somewhere the mark has a separator, or nothing, on each side, as in ge-page.
pub spec fn is_set_off(chars: [Char], mark: [Char]) -> Bool {
  any start in 0..chars.size {
    any end in 0..chars.size + 1 { is_set_off_at(chars, start, end, mark) }
  }
}

// The best reading of the name from some position on. Its first part, or the separator at that
// position, stops at `end`.
data Rest { parts: Int, has_mark: Bool, end: Int }

pub fn Stem.new(chars: [Char], vocabulary: Vocabulary) -> Stem {
  claim result.chars == chars

  Stem {
    chars,
    word_ends: List.filled_by(chars.size, start => word_ends(chars, start, vocabulary)),
  }
}

fn word_ends(chars: [Char], start: Size, vocabulary: Vocabulary) -> List<Size> {
  claim every end in result { is_unbroken(chars, start, end) }

  var ends = List<Size>()
  for at in start..min(start + vocabulary.longest, chars.size) {
    if is_separator(chars[at]) { break }
    if vocabulary.has(chars[start..at + 1]) { ends.push(at + 1) }
  }

  ends
}

// Returns a reading with the fewest parts, or none if any of those has the mark as a part.
pub fn Stem.reading_without(self, mark: [Char]) -> Reading? {
  require mark.size > 0
  claim if is_set_off(@chars, mark) { result is none }

  size = @chars.size
  var rests = List.filled(size + 1, Rest { parts: 0, has_mark: false, end: size })
  for at in reverse 0..size {
    // Each reading builds on later ones, which don't change again.
    invariant every later in at..size { follows(@chars, mark, rests, later, rests[later]) }

    rests[at] = @best_rest(at, mark, rests)
  }

  prove every start in 0..size {
    every end in 0..size + 1 {
      if is_set_off_at(@chars, start, end, mark) { rests[0].has_mark }
    }
  } by {
    set_off_mark_is_read(@chars, mark, rests, start, end, 0)
  }

  if rests[0].has_mark { none } else { shown(@chars, rests) }
}

// `rests` has the best reading from each later position.
fn Stem.best_rest(self, at: Size, mark: [Char], rests: [Rest]) -> Rest {
  require at < @chars.size and rests.size == @chars.size + 1 and mark.size > 0
  claim follows(@chars, mark, rests, at, result)

  if is_separator(@chars[at]) { return Rest { ..rests[at + 1], end: at + 1 } }

  var best = part_before(rests, at + 1)
  for end in @word_ends[at] { best = better(best, part_before(rests, end)) }
  end = end_of_mark(@chars, at, mark) else return best
  better(best, Rest { ..part_before(rests, end), has_mark: true })
}

fn part_before(rests: [Rest], end: Int) -> Rest {
  Rest { parts: rests[end].parts + 1, has_mark: rests[end].has_mark, end }
}

// The mark wins a tie, since one reading that has it is enough.
fn better(a: Rest, b: Rest) -> Rest {
  if (a.parts, not a.has_mark, -a.end) <= (b.parts, not b.has_mark, -b.end) { a } else { b }
}

// Returns where the mark stops, if it starts here. Unlike a word, it may have separators inside.
fn end_of_mark(stem: [Char], start: Size, mark: [Char]) -> Int? {
  require start < stem.size and mark.size > 0
  claim every end in 0..stem.size + 1 {
    if is_mark_at(stem, start, end, mark) { result == end }
  }

  var spelled: Size = 0
  for at in start..stem.size {
    invariant spelled < mark.size and spelled == letters_in(stem[start..at]).size

    prove every end in at + 1..stem.size + 1 {
      if not separates(stem[at]) and is_mark_at(stem, start, end, mark) {
        spells([stem[at]], [mark[spelled]]) and (end == at + 1) == (spelled + 1 == mark.size)
      }
    } by {
      next_letter(stem, start, at, end)
    }

    if is_separator(stem[at]) { continue }
    if not is_same_letter(stem[at], mark[spelled]) { return none }
    spelled += 1
    if spelled == mark.size { return at + 1 }
  }

  none
}

// Single characters that touch are shown together.
fn shown(stem: [Char], rests: [Rest]) -> Reading {
  var parts = List<Text>(), at = 0, follows_single = false
  while at < stem.size {
    end = rests[at].end
    is_single = end == at + 1 and not is_separator(stem[at])
    if is_single and follows_single {
      parts[parts.size - 1].push_char(stem[at])
    } else if not is_separator(stem[at]) {
      parts.push(text_of(stem[at..end]))
    }

    follows_single = is_single
    at = end
  }

  parts
}

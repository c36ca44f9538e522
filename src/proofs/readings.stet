// Why a mark that separators set off is in a shortest reading. No word reaches past a separator, so
// a reading has to stop on each side of the mark, and can't cover it in less than one part.
part of readings

// How the best reading from `at` relates to the later ones in `rests`. One that lacks the mark
// starts with an unbroken part, and is shorter than any that starts with the mark.
spec fn follows(chars: [Char], mark: [Char], rests: [Rest], at: Int, rest: Rest) -> Bool {
  if at < 0 or at >= chars.size or rests.size != chars.size + 1 { return false }
  if separates(chars[at]) {
    return rest.parts == rests[at + 1].parts and rest.has_mark == rests[at + 1].has_mark
  }

  rest.has_mark
    or (is_unbroken(chars, at, rest.end)
      and not rests[rest.end].has_mark
      and rest.parts == rests[rest.end].parts + 1
      and every end in at + 1..chars.size + 1 {
        if is_mark_at(chars, at, end, mark) { rest.parts <= rests[end].parts }
      })
}

proof fn set_off_mark_is_read(
  chars: [Char],
  mark: [Char],
  rests: [Rest],
  start: Int,
  end: Int,
  at: Int,
) {
  require rests.size == chars.size + 1 and is_set_off_at(chars, start, end, mark) and 0 <= at < end
  require every each in 0..chars.size { follows(chars, mark, rests, each, rests[each]) }
  claim rests[at].has_mark or (at > start and rests[at].parts > rests[end].parts)
  decreases end - at

  next = if not separates(chars[at]) { rests[at].end } else { at + 1 }
  if at < next < end { set_off_mark_is_read(chars, mark, rests, start, end, next) }
}

proof fn next_letter(chars: [Char], start: Int, at: Int, end: Int) {
  require 0 <= start <= at < end <= chars.size
    and not separates(chars[at])
    and not separates(chars[end - 1])

  spec before = letters_in(chars[start..at]).size
  spec letters = letters_in(chars[start..end])
  claim before < letters.size and letters[before] == chars[at]
  claim (end == at + 1) == (letters.size == before + 1)

  prove chars[start..end] == chars[start..at] + [chars[at]] + chars[at + 1..end]
}

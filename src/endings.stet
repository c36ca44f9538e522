// Follows a mark into a name's ending, which otherwise isn't searched. `domains.parse` finds where
// the ending starts.
import ./domains { Domain }
import ./spelling {
  has_same_letters, is_separator, letters_in, occurs_in, separates, spells, without_separators,
}

// The letters begin a word before the ending, and stop at `end` with a label, as in instagr.am.
pub spec fn runs_into_ending(domain: Domain, end: Int, letters: [Char]) -> Bool {
  name = domain.chars
  domain.ending_at < end <= name.size
    and (end == name.size or name[end] == '.')
    and not separates(name[end - 1])
    and any start in 0..domain.ending_at {
      (start == 0 or separates(name[start - 1]))
        and not separates(name[start])
        and spells(letters_in(name[start..end]), letters)
    }
}

// Returns where the letters stop, if they run into the name's ending.
pub fn end_in_ending(domain: Domain, letters: [Char]) -> Size? {
  claim if result is some(end) {
    runs_into_ending(domain, end, letters)
  } else {
    every end in domain.ending_at + 1..domain.chars.size + 1 {
      not runs_into_ending(domain, end, letters)
    }
  }

  for end in domain.ending_at + 1..domain.chars.size + 1 {
    if ends_label_with(domain, end, letters) { return end }
  }

  none
}

fn ends_label_with(domain: Domain, end: Int, letters: [Char]) -> Bool {
  require domain.ending_at < end <= domain.chars.size
  claim result == runs_into_ending(domain, end, letters)

  name = domain.chars
  if (end < name.size and name[end] != '.') or is_separator(name[end - 1]) { return false }
  for start in reverse 0..domain.ending_at {
    if is_separator(name[start]) or (start > 0 and not is_separator(name[start - 1])) { continue }
    word = without_separators(name[start..end])
    if word.size > letters.size { return false }
    if word.size == letters.size and has_same_letters(word, letters) { return true }
  }

  false
}

pub proof fn run_into_ending_occurs(domain: Domain, end: Int, mark: [Char], searched: Int) {
  require runs_into_ending(domain, end, mark) and end <= searched <= domain.chars.size
  claim occurs_in(mark, letters_in(domain.chars[..searched]))
}

// Which characters spell a mark, and whether a name has those in a row. Marks and names have to
// agree on the characters, or a name could be written just like a mark and still not contain it.
import unicode
import ./domains { is_ascii }
import ./shapes { is_same_letter, undecorated }

// Returns the letters and digits in lower case.
pub fn letters_of(title: Str) -> List<Char> {
  claim has_no_separator(result)

  plain = title.char_list().map(unstyled).join("")
  unicode.nfc(unicode.lower(plain)).char_list().filter(is_spelled)
}

// A name's separators are skipped, so a mark that had one among its letters could never be whole.
pub spec fn has_no_separator(letters: [Char]) -> Bool {
  every c in letters { is_separator(c) returns _ and not is_separator(c) }
}

// A name has to spell Ａ, ﬁ and ² in ASCII, and any letter in its plain form, which for Thai's
// U+0E33 is two characters. A symbol such as ™ isn't part of the mark.
fn unstyled(c: Char) -> Text {
  plain = unicode.nfkc("{c}")
  stands_for_ascii = plain.is_ascii() and not unicode.is_punctuation_or_symbol(c)
  if stands_for_ascii or is_spelled(c) { plain } else { "{c}" }
}

// A name may have these between a mark's letters. They're what a mark leaves out, except for a
// symbol such as ⓐ, which is a lookalike.
pub fn is_separator(c: Char) -> Bool {
  // Otherwise a mark and a name could both lose a letter, and still agree.
  claim if result { not unicode.is_letter(c) or unicode.is_default_ignorable(c) }

  if is_ascii(c) { return c is '-' | '_' | '.' }
  not is_spelled(c) and not is_spelled(undecorated(c))
}

// Some scripts write their vowels as combining characters. But a Latin, Greek or Cyrillic accent
// that couldn't be merged into its letter is only decoration, like the dot that İ leaves on its i.
fn is_spelled(c: Char) -> Bool {
  if c is '\u{300}'..='\u{36f}' { return false }
  is_combining = unicode.category(c) is :nonspacing_mark | :spacing_mark
  (unicode.is_letter(c) or unicode.is_digit(c) or is_combining)
    and not unicode.is_default_ignorable(c)
}

// What the claims take for a separator. For ASCII, they don't take `is_separator`'s word for it.
pub spec fn separates(c: Char) -> Bool {
  if Int(c) < 128 { c == '-' or c == '_' or c == '.' } else { is_separator(c) }
}

pub spec fn letters_in(name: [Char]) -> [Char] { name.filter(c => not separates(c)) }

pub spec fn spells(run: [Char], word: [Char]) -> Bool {
  run.size == word.size
    and every i, c in run { c == word[i] or (c is 'σ' | 'ς' and word[i] is 'σ' | 'ς') }
}

pub spec fn occurs_in(part: [Char], whole: [Char]) -> Bool {
  any at in 0..whole.size - part.size + 1 { spells(whole[at..at + part.size], part) }
}

pub fn without_separators(name: [Char]) -> List<Char> {
  claim result == letters_in(name)

  name.filter(c => not is_separator(c))
}

pub fn has_run(letters: [Char], run: [Char]) -> Bool {
  claim result == occurs_in(run, letters)

  for at in 0..letters.size - run.size + 1 {
    if has_same_letters(letters[at..at + run.size], run) { return true }
  }

  false
}

pub fn has_same_letters(a: [Char], b: [Char]) -> Bool {
  require a.size == b.size
  claim result == spells(a, b)

  for i, c in a {
    if not is_same_letter(c, b[i]) { return false }
  }

  true
}

pub proof fn part_occurs(name: [Char], start: Int, end: Int, mark: [Char]) {
  require 0 <= start <= end <= name.size and spells(letters_in(name[start..end]), mark)
  claim occurs_in(mark, letters_in(name))

  // A name's letters are those of its parts, one after another.
  prove name == name[..start] + name[start..end] + name[end..]
}

// Which characters spell a mark. Marks and names have to agree on that, or a name could be written
// just like a mark and still not contain it.
import unicode
import ./domains { is_ascii }
import ./shapes { undecorated }

// Returns the letters and digits in lower case.
pub fn letters_of(title: Str) -> List<Char> {
  claim has_no_separator(result)

  plain = title.char_list().map(unstyled).join("")
  unicode.nfc(unicode.lower(plain)).char_list().filter(is_spelled)
}

// A name's separators are skipped, so a mark that had one among its letters could never be whole.
pub spec fn has_no_separator(letters: [Char]) -> Bool {
  every c in letters { is_separator(c) returns _ and not is_separator(c) }
}

// A name has to spell Ａ, ﬁ and ² in ASCII, and any letter in its plain form, which for Thai's
// U+0E33 is two characters. A symbol such as ™ isn't part of the mark.
fn unstyled(c: Char) -> Text {
  plain = unicode.nfkc("{c}")
  stands_for_ascii = plain.is_ascii() and not unicode.is_punctuation_or_symbol(c)
  if stands_for_ascii or is_spelled(c) { plain } else { "{c}" }
}

// A name may have these between a mark's letters. They're what a mark leaves out, except for a
// symbol such as ⓐ, which is a lookalike.
pub fn is_separator(c: Char) -> Bool {
  // Otherwise a mark and a name could both lose a letter, and still agree.
  claim if result { not unicode.is_letter(c) or unicode.is_default_ignorable(c) }

  if is_ascii(c) { return c is '-' | '_' | '.' }
  not is_spelled(c) and not is_spelled(undecorated(c))
}

// Some scripts write their vowels as combining characters. But a Latin, Greek or Cyrillic accent
// that couldn't be merged into its letter is only decoration, like the dot that İ leaves on its i.
fn is_spelled(c: Char) -> Bool {
  if c is '\u{300}'..='\u{36f}' { return false }
  is_combining = unicode.category(c) is :nonspacing_mark | :spacing_mark
  (unicode.is_letter(c) or unicode.is_digit(c) or is_combining)
    and not unicode.is_default_ignorable(c)
}

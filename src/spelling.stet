// Which characters spell a mark. Marks and names have to agree on that, or a name could be written
// just like a mark and still not contain it.
import unicode
import ./domains { is_ascii }
import ./shapes { undecorated }

// Returns the letters and digits in lower case.
pub fn letters_of(title: Str) -> List<Char> {
  unicode.nfc(unicode.lower(title)).char_list().filter(is_spelled)
}

// A name may have these between a mark's letters. They're what a mark leaves out, except for a
// symbol such as ⓐ, which is a lookalike.
pub fn is_separator(c: Char) -> Bool {
  if is_ascii(c) { return c is '-' | '_' | '.' }
  not is_spelled(c) and not is_spelled(undecorated(c))
}

fn is_spelled(c: Char) -> Bool {
  is_combining = unicode.category(c) is :nonspacing_mark | :spacing_mark
  (unicode.is_letter(c) or unicode.is_digit(c) or is_combining)
    and not unicode.is_default_ignorable(c)
}

// Which characters a reader could mistake for each other.
import unicode
import ./domains

// Greek has two small sigmas, and which one a capital becomes depends on what follows it.
pub fn is_same_letter(a: Char, b: Char) -> Bool { a == b or (a is 'σ' | 'ς' and b is 'σ' | 'ς') }

// Two characters look alike if they have the same shape.
pub fn shape(c: Char) -> Char {
  claim if c is 'σ' | 'ς' { result == 'c' }

  plain_shape(if domains.is_ascii(c) or c is 'σ' | 'ς' { c } else { undecorated(c) })
}

// They're characters of one shape, or one is a pair that looks like the other.
pub spec fn look_alike(a: [Char], b: [Char]) -> Bool {
  if a.size == 1 and b.size == 1 {
    return shape(a[0]) returns _ and has_shape(b[0], shape(a[0]))
  }

  passes_for(a, b) or passes_for(b, a)
}

spec fn passes_for(pair: [Char], single: [Char]) -> Bool {
  pair.size == 2
    and single.size == 1
    and joined(pair[0], pair[1]) is some(letter)
    and has_shape(single[0], letter)
}

pub spec fn has_shape(c: Char, shaped: Char) -> Bool { shape(c) returns _ and shape(c) == shaped }

// Removes accents and variations of style, as in é and ａ.
pub fn undecorated(c: Char) -> Char {
  parts = unicode.nfkd("{c}").char_list()
  if parts[1..].all(part => unicode.category(part) is :nonspacing_mark) { parts[0] } else { c }
}

// Each row has the digits, and the Cyrillic, Greek, Armenian and rarer Latin letters, that pass for
// one ASCII letter. The two sigmas are the same letter, so they have to share a row.
table plain_shape(c: Char) -> Char {
  '4' or 'а' or 'α' or 'ɑ'        => 'a'
  '8' or 'ь' or 'ɓ'               => 'b'
  'с' or 'ς' or 'σ'               => 'c'
  'ԁ' or 'đ' or 'ɗ'               => 'd'
  '3' or 'е' or 'є' or 'ε'        => 'e'
  'ƒ'                             => 'f'
  '9' or 'ց' or 'ɡ'               => 'g'
  'һ' or 'հ' or 'ħ'               => 'h'
  'ј' or 'ϳ'                      => 'j'
  'к' or 'κ' or 'ĸ'               => 'k'
  '1' or 'i' or 'і' or 'ӏ' or 'ι' or 'ı' or 'ł' => 'l'
  'м'                             => 'm'
  'п' or 'η' or 'ո'               => 'n'
  '0' or 'о' or 'ο' or 'օ' or 'ø' => 'o'
  'р' or 'ρ'                      => 'p'
  'ԛ' or 'զ'                      => 'q'
  'г'                             => 'r'
  '5' or 'ѕ'                      => 's'
  '7' or 'т' or 'τ'               => 't'
  'υ' or 'ս'                      => 'u'
  'ѵ' or 'ν'                      => 'v'
  'ԝ' or 'ѡ' or 'ω'               => 'w'
  'х' or 'χ'                      => 'x'
  'у' or 'ү' or 'γ'               => 'y'
  '2'                             => 'z'
  else                            => c
}

// Thai, Lao and Armenian are typed with these, but a mark's letters and a registered name have two
// characters for each.
pub fn is_double_letter(c: Char) -> Bool { c is '\u{e33}' | '\u{eb3}' | 'ໜ' | 'ໝ' | 'և' }

// The letter that two letters look like, or stand for, when they're side by side.
pub table joined(first: Char, second: Char) -> Char? {
  'r'       | 'n'       => 'm'
  'v'       | 'v'       => 'w'
  'c'       | 'l'       => 'd'
  's'       | 's'       => 'ß'
  'a'       | 'e'       => 'æ'
  'o'       | 'e'       => 'œ'
  '\u{e4d}' | '\u{e32}' => '\u{e33}'
  '\u{ecd}' | '\u{eb2}' => '\u{eb3}'
  'ຫ'       | 'ນ'       => 'ໜ'
  'ຫ'       | 'ມ'       => 'ໝ'
  'ե'       | 'ւ'       => 'և'
  _         | _         => none
}

// The two letters that look like this one.
pub table split(letter: Char) -> (Char, Char)? {
  'm'       => ('r', 'n')
  'w'       => ('v', 'v')
  'd'       => ('c', 'l')
  'ß'       => ('s', 's')
  'æ'       => ('a', 'e')
  'œ'       => ('o', 'e')
  '\u{e33}' => ('\u{e4d}', '\u{e32}')
  '\u{eb3}' => ('\u{ecd}', '\u{eb2}')
  'ໜ'       => ('ຫ', 'ນ')
  'ໝ'       => ('ຫ', 'ມ')
  'և'       => ('ե', 'ւ')
  else      => none
}

claim every first: Char, second: Char, letter: Char {
  (joined(first, second) == letter) == (split(letter) == (first, second))
}

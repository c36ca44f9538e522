// Domain names, in the one form that the rest of the program compares.
import unicode
import ./punycode

// These are the limits of DNS.
const max_name_size = 253
const max_label_size = 63

pub type Domain {
  // The feed's spelling in lower case, which is what the lookup service knows it by.
  pub readonly registered: Text,

  // What a person sees, with Punycode decoded.
  pub readonly chars: List<Char>,

  // The position in `chars` of the dot that starts the ending, such as .com or .co.uk.
  pub readonly ending_at: Size,
} where ending_at < chars.size

pub table Problem | message: LogLine {
  not_utf8        | "it isn't UTF-8"
  too_long        | "it's longer than a domain name can be"
  bad_character   | "it has a character that a domain name can't have"
  empty_label     | "it has an empty label"
  no_ending       | "it has no ending, such as .com"
}

pub fn parse(line: [u8]) -> Domain {
  text = line.utf8() else fail Problem.not_utf8
  registered = unicode.nfc(unicode.lower(text.trim().trim_suffix(".")))
  if registered.char_count() > max_name_size { fail Problem.too_long }

  var chars = List<Char>()
  for label in registered.split('.') {
    if not chars.is_empty() { chars.push('.') }
    chars.append(parse_label(label))
  }

  ending_at = find_ending(chars) else fail Problem.no_ending
  Domain { registered, chars, ending_at }
}

fn find_ending(chars: [Char]) -> Size? {
  last = try chars.find_last('.')
  if chars[last + 1..] is not ['a'..='z', 'a'..='z'] { return last }
  previous = chars[..last].find_last('.') else return last
  if is_second_level(text_of(chars[previous + 1..last])) { previous } else { last }
}

// Many countries register names under these.
fn is_second_level(label: Str) -> Bool {
  label is "co" | "com" | "net" | "org" | "gov" | "edu" | "ac"
}

fn parse_label(label: Str) -> List<Char> {
  chars = label.char_list()
  if chars.is_empty() { fail Problem.empty_label }
  if chars.size > max_label_size { fail Problem.too_long }
  if not chars.all(is_label_char) { fail Problem.bad_character }

  // A label that only pretends to be Punycode can still be registered, so it's screened as it is.
  decode_label(label) else chars
}

fn decode_label(label: Str) -> List<Char>? {
  chars = try punycode.decode(try label.strip_prefix("xn--"))
  if chars.all(is_label_char) and not chars.all(is_ascii) { chars } else { none }
}

fn is_label_char(c: Char) -> Bool {
  if is_ascii(c) { return c is 'a'..='z' | '0'..='9' | '-' | '_' }
  not c.is_unsafe_to_print() and unicode.category(c) is not :space_separator
}

pub fn is_ascii(c: Char) -> Bool { Int(c) < 128 }

// Two spellings are the same name if they're shown alike.
pub fn Domain.shown(self) -> Text { text_of(@chars) }

pub fn text_of(chars: [Char]) -> Text {
  var text = ""
  for c in chars { text.push_char(c) }
  text
}

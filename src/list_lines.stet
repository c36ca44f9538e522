// What a line holds in the feed, the list of words and the list of proxies. All three ignore blank
// lines and # lines. But they differ in what they strip from a line first:
//
//   List      Byte-order marks   Outer spaces
//   feed      at the start       ASCII
//   words     anywhere           ASCII
//   proxies   anywhere           any in Unicode
import unicode

const byte_order_mark = "\u{feff}"

// A name is screened as it's registered, so an invisible character inside it stays, to be shown as
// an edit. The line may not be UTF-8.
pub fn name_in(line: [u8]) -> [u8]? {
  spec content = without_leading_byte_order_marks(line).trim()
  claim if content.is_empty() or content[0] == '#' { result is none } else { result == content }

  name = without_leading_byte_order_marks(line).trim()
  if is_ignored(name) { none } else { name }
}

// A word is later reduced to its letters, which removes any other spaces. So those only matter in
// front of a #, where they keep the line from being ignored.
pub fn each_word(list: Str, visit: fn(Str)) {
  for line in list.lines() {
    word = without_byte_order_marks(line).trim()
    if not is_ignored(word) { visit(word) }
  }
}

// A phrase is matched as it's written, so a space of any kind that was left on it would spoil it.
pub fn each_phrase(list: Str, visit: fn(Str)) {
  for line in list.lines() {
    phrase = unicode.trim(without_byte_order_marks(line))
    if not is_ignored(phrase) { visit(phrase) }
  }
}

fn is_ignored(content: [u8]) -> Bool { content is [] | ['#', ..] }

// Where files were joined, a line starts with the byte-order mark of each that began there.
fn without_leading_byte_order_marks(line: [u8]) -> [u8] {
  claim if not line.starts_with(byte_order_mark) { result == line }

  var rest = line
  while rest.strip_prefix(byte_order_mark) is some(after) { rest = after }
  rest
}

fn without_byte_order_marks(line: Str) -> Text { line.replace(byte_order_mark, "") }

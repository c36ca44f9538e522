// Returns what the line holds in the feed, in the list of words and in the list of proxies.
fn held(line: Str) -> (Text?, Text?, Text?) {
  var word: Text? = none, phrase: Text? = none
  each_word(line, found => word = found)
  each_phrase(line, found => phrase = found)
  (name_in(line).map(name => name.utf8_lossy()), word, phrase)
}

test "every list ignores blank lines and # lines, and strips the others' ends" {
  start = each("", "\u{feff}", "\u{feff}\u{feff}") + each("", " \t")
  expect held(start + each("", "\r", "# a")) == (none, none, none)
  expect held("{start}a #1 \r") == ("a #1", "a #1", "a #1")
}

test "only the feed keeps a byte-order mark that isn't at the start" {
  expect held("a\u{feff}b") == ("a\u{feff}b", "ab", "ab")
  expect held(" \u{feff}# a") == ("\u{feff}# a", none, none)
}

test "only the list of proxies loses spaces beyond ASCII" {
  expect held("\u{a0}a\u{3000}") == ("\u{a0}a\u{3000}", "\u{a0}a\u{3000}", "a")
  expect held("\u{a0}# a") == ("\u{a0}# a", "\u{a0}# a", none)
}

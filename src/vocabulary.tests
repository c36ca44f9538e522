import ./domains

fn listed(text: Str) -> List<Text> { parse(text).words.map(word => domains.text_of(word)) }

test "a word is reduced to its letters as a mark is" {
  expect listed("  PAGE\r\nHu\u{308}gel\nice cream\nit's\nH²O\nｿﾆｰ\npage")
    == ["page", "hügel", "icecream", "its", "h2o", "ソニー"]
}

test "byte-order marks, # lines and lines with no letters or digits are ignored" {
  text = "\u{feff}# words\n\n--\n  # more\n\u{feff}\u{feff}# joined\n\u{feff}page\n\u{feff}\nc#\n"
  expect listed(text) == ["page", "c"]
  expect parse(each("", "# none yet\n", "--\n")).is_empty()
}

test "only a whole word is found, with either sigma" {
  vocabulary = parse("pages\n{each("ΟΔΟΣ", "οδοσ")}\n")
  expect vocabulary.has(each("pages", "οδος", "οδοσ").char_list()) and vocabulary.longest == 5
  expect not vocabulary.has(each("", "page", "pagess").char_list())
}

import random
import ./plain

// `words` has spaces between them.
fn reading(stem: Str, mark: Str, words: Str) -> Text? {
  listed = vocabulary.parse(words.replace(" ", "\n"))
  Stem(stem.char_list(), listed).reading_without(mark.char_list()).map(parts => parts.join(" + "))
}

test "a mark inside a word, or across two, isn't a part" {
  expect reading("pineapple", "apple", "pine apple pineapple") == "pineapple"
  expect reading("pagecount", "ge", "page count") == "page + count"
  expect reading("big-elephant", "ge", "big elephant") == "big + elephant"
}

test "one shortest reading with the mark is enough" {
  expect reading("applestore", "apple", "apples tore store") is none
  expect reading("pineapple", "apple", "pine apple") is none
  expect reading("page-ge", "ge", "page") is none
  expect reading("taxi-x", "x", "taxi") is none and reading("taxi", "x", "taxi") == "taxi"
}

test "a reading may need the mark twice to be the shortest" {
  expect reading("abcde", "abcde", "") is none
  expect reading("abcdeabcde", "abcde", "ab cdeabc de") is none
}

test "only the mark may have separators inside" {
  expect reading(each("pa-ge", "pag-e", "pa.ge", "pa\u{200d}ge", "p♥age"), "ge", "page") is none
  expect reading(each("g-e", "ge-page", "page.g_e"), "ge", "page ge gepage") is none
}

test "the longest first part is shown, and then the longest second" {
  expect reading("pagestop", "ge", "page pages top stop") == "pages + top"
  expect reading("mypagestop", "ge", "my page pages top stop") == "my + pages + top"
  expect reading("pagestone", "ge", "page pages stone") == "page + stone"
}

test "single characters are shown together only if they touch" {
  expect reading("-zz-page24--x.y-", "ge", "page") == "zz + page + 24 + x + y"
  expect reading("a1page", "ge", "a page") == "a1 + page"
}

test "either sigma is the same letter, in a word and in the mark" {
  expect reading("μεθοδοσ24", "οδος", "ΜΕΘΟΔΟΣ") == "μεθοδοσ + 24"
  expect reading("οδοσ-μεθοδος", "οδος", "ΜΕΘΟΔΟΣ") is none
}

fn random_text(edit rng: random.Rng, alphabet: Str, max_size: Int) -> Text {
  letters = alphabet.char_list()
  text_of(List.filled_by(1 + rng.below(max_size), _ => letters[rng.below(letters.size)]))
}

test "a name is read as it is by trying every reading" {
  var rng = random.new(each(0..8)), coincidences = 0, others = 0
  for _ in 0..400 {
    mark = random_text(edit rng, "añ", 3)
    words = List.filled_by(rng.below(16), _ => random_text(edit rng, "añb", 4))
    stem = random_text(edit rng, "aaañññb-.", 9)
    expected = plain.reading_without(stem, mark, words)
    expect (stem, mark, words, reading(stem, mark, words.join(" ")))
      == (stem, mark, words, expected)
    if expected is none { others += 1 } else if stem.contains(mark) { coincidences += 1 }
  }

  expect coincidences > 10 and others > 10
}

import random
import ./plain
import ./samples { Letter, Slip, Slips, Word }

// Returns how many marks the name matched.
fn expect_same_as_every_mark(watchlist: Watchlist, name: Str) -> Int {
  domain = samples.domain(name)
  expected = watchlist.marks.filter_map(mark => compare(domain, mark))
  expect watchlist.screen(domain) == expected
  expected.size
}

test "a name can match several marks, or none" {
  watchlist = Watchlist(samples.mark_list(["Acme", "IBM", "Northwind", "Silverpine Bank"]))
  found = watchlist.screen(samples.domain("silvarpinebenk-1bm-acme.test"))
  expect found.map(each => each.mark.title) == ["Acme", "IBM", "Silverpine Bank"]
  expect watchlist.screen(samples.domain("flowers.test")).is_empty()
}

// In lower case, a capital sigma is ς at the end of a word and σ anywhere else.
test "a Greek mark is whole with either sigma" {
  watchlist = Watchlist(samples.mark_list([each("ΟΔΟΣ", "οδοσ")]))
  name = each("ΟΔΟΣ.test", "ΟΔΟΣshop.test", "ΟΔΟΣ-shop.test", "οδος.test")
  expect watchlist.screen(samples.domain(name)).map(found => found.score) == [100]
}

test "the index misses no match" (word: Word, other: Word, slips: Slips, has_prefix: Bool) {
  watchlist = Watchlist(samples.mark_list([samples.spelled(word), samples.spelled(other)]))
  name = samples.misspelled(word, slips)
  _ = expect_same_as_every_mark(watchlist, if has_prefix { "my{name}" } else { name })
}

fn random_letter(edit rng: random.Rng) -> Letter { Letter.all[rng.below(Letter.all.size)] }

fn random_slip(edit rng: random.Rng) -> Slip {
  (at, letter) = (u8(rng.below(256)), random_letter(edit rng))
  slips: List<Slip> = [
    :insert(at, letter),
    :remove(at),
    :change(at, letter),
    :swap(at),
    :hyphen(at),
    :join,
    :split,
  ]
  slips[rng.below(slips.size)]
}

// Generated words tend to be short, so this tries every length evenly.
test "the index misses no match for a mark of any length" {
  size = each(1..=16)
  var rng = random.new(size), match_count = 0
  for _ in 0..1000 {
    word = List.filled_by(size, _ => random_letter(edit rng))
    name = samples.misspelled(word, List.filled_by(3, _ => random_slip(edit rng)))
    watchlist = Watchlist(samples.mark_list([samples.spelled(word)]))
    match_count += expect_same_as_every_mark(watchlist, name)
  }

  expect match_count > 50
}

// Returns the title and score of each match. The titles have to be spelled as their letters are.
pub fn expect_plain_scores(watchlist: Watchlist, name: Str) -> List<(Text, Int)> {
  expected = watchlist.marks.filter_map(mark => (mark.title, try plain.score(name, mark.title)))
  found = watchlist.screen(samples.domain(name))
  expect found.map(each => (each.mark.title, Int(each.score))) == expected
  expected
}

fn every_word(alphabet: Str, max_size: Int) -> List<Text> {
  if max_size == 0 { return [] }
  letters = alphabet.char_list().map(c => "{c}")
  letters + every_word(alphabet, max_size - 1).flat_map(word => letters.map(c => "{word}{c}"))
}

test "every short slip, at either end of a mark or inside it, scores as in a plain search" {
  (before, after) = each(("", ""), ("", "odo"), ("odo", ""), ("od", "do"))
  letters = each("rnm", "nñ0")
  titles = every_word(letters, 3).map(word => "{before}{word}{after}")
  watchlist = Watchlist(samples.mark_list(titles.map(title => title[..])))
  for word in every_word("{letters}-", 3) {
    _ = expect_plain_scores(watchlist, "{before}{word}{after}.test")
  }
}

// Each mark after the first keeps a start of an earlier one, so they share much of the index.
fn related_words(edit rng: random.Rng, count: Int) -> List<Word> {
  var words = List<Word>()
  for _ in 0..count {
    size = 1 + rng.below(16)
    var word = if rng.choice(words) is some(earlier) {
      copy earlier.first_items(rng.below(size + 1))
    } else {
      List<Letter>()
    }

    while word.size < size { word.push(random_letter(edit rng)) }
    words.push(word)
  }

  words
}

test "among many marks that start alike, a name gets the scores that a plain search gives" {
  var rng = random.new(each(0..8)), inexact_count = 0
  words = related_words(edit rng, 60)
  watchlist =
    Watchlist(samples.mark_list(words.map(word => samples.spelled(word)).map(text => text[..])))
  for word in words {
    name = samples.misspelled(word, List.filled_by(rng.below(4), _ => random_slip(edit rng)))
    (before, after) = (["", "my", "my-"][rng.below(3)], ["", "up", "-up"][rng.below(3)])
    expected = expect_plain_scores(watchlist, "{before}{name.trim_suffix(".test")}{after}.test")
    inexact_count += expected.count(((title, score)) => title.char_count() > 3 and score < 100)
  }

  expect inexact_count > 20
}

// Every way to make one typo that starts at this letter.
fn typos_at(letters: [Char], at: Int) -> List<List<Char>> {
  (before, letter, rest) = (letters[..at], letters[at], letters[at + 1..])
  var typos: List<List<Char>> = [
    before + rest,
    before + ['x'] + rest,
    before + [letter, 'x'] + rest,
  ]
  if rest.first() is some(next) { typos.push(before + [next, letter] + rest[1..]) }
  typos
}

test "a mark is found through any typos that its size allows, and through no more" {
  size = each(3..=16)
  mark = "abcdefghjkmopqst"[..size]
  watchlist = Watchlist(samples.mark_list([mark]))
  for at in 0..size {
    for once in typos_at(mark.char_list(), at) {
      if domains.text_of(once).contains(mark) { continue }  // A letter at the end is an added word.
      expect is_close(watchlist, once) == (size > 3)
      for earlier in 0..at - 1 {
        for twice in typos_at(once, earlier) { expect is_close(watchlist, twice) == (size > 10) }
      }
    }
  }
}

fn is_close(watchlist: Watchlist, stem: [Char]) -> Bool {
  not watchlist.screen(samples.domain("{domains.text_of(stem)}.test")).is_empty()
}

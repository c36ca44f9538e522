import random
import ./samples { Letter, Slip, Slips, Word }

// Returns how many marks the name matched.
fn expect_same_as_every_mark(watchlist: Watchlist, name: Str) -> Int {
  domain = samples.domain(name)
  expected = watchlist.marks.filter_map(mark => compare(domain, mark))
  expect watchlist.screen(domain) == expected
  expected.size
}

test "a name can match several marks, or none" {
  watchlist = Watchlist(samples.mark_list(["Acme", "IBM", "Northwind", "Silverpine Bank"]))
  found = watchlist.screen(samples.domain("silvarpinebenk-1bm-acme.test"))
  expect found.map(each => each.mark.title) == ["Acme", "IBM", "Silverpine Bank"]
  expect watchlist.screen(samples.domain("flowers.test")).is_empty()
}

// In lower case, a capital sigma is ς at the end of a word and σ anywhere else.
test "a Greek mark is whole with either sigma" {
  watchlist = Watchlist(samples.mark_list([each("ΟΔΟΣ", "οδοσ")]))
  name = each("ΟΔΟΣ.test", "ΟΔΟΣshop.test", "ΟΔΟΣ-shop.test", "οδος.test")
  expect watchlist.screen(samples.domain(name)).map(found => found.score) == [100]
}

test "the index misses no match" (word: Word, other: Word, slips: Slips, has_prefix: Bool) {
  watchlist = Watchlist(samples.mark_list([samples.spelled(word), samples.spelled(other)]))
  name = samples.misspelled(word, slips)
  _ = expect_same_as_every_mark(watchlist, if has_prefix { "my{name}" } else { name })
}

fn random_letter(edit rng: random.Rng) -> Letter { Letter.all[rng.below(Letter.all.size)] }

fn random_slip(edit rng: random.Rng) -> Slip {
  (at, letter) = (u8(rng.below(256)), random_letter(edit rng))
  slips: List<Slip> = [
    :insert(at, letter),
    :remove(at),
    :change(at, letter),
    :swap(at),
    :hyphen(at),
    :join,
    :split,
  ]
  slips[rng.below(slips.size)]
}

// Generated words tend to be short, so this tries every length evenly.
test "the index misses no match for a mark of any length" {
  size = each(1..=16)
  var rng = random.new(size), match_count = 0
  for _ in 0..1000 {
    word = List.filled_by(size, _ => random_letter(edit rng))
    name = samples.misspelled(word, List.filled_by(3, _ => random_slip(edit rng)))
    watchlist = Watchlist(samples.mark_list([samples.spelled(word)]))
    match_count += expect_same_as_every_mark(watchlist, name)
  }

  expect match_count > 50
}

// Slow and obvious ways to score and to read a name, for the tests to compare with. They share no
// code and no numbers with the program, and only know the letters that the tests draw.

const lookalikes: List<(Text, Text)> = [
  ("rn", "m"),
  ("vv", "w"),
  ("cl", "d"),
  ("0", "o"),
  ("ñ", "n"),
]

// By the mark's size. Longer marks have the last one.
const limits: List<Int> = [0, 1, 1, 3, 8, 9, 11, 11, 13, 13, 13, 20]

const second_levels: List<Text> = ["co", "com", "net", "org", "gov", "edu", "ac"]

// Returns the name without its ending.
pub fn stem_of(name: Str) -> Text {
  labels = name.split('.').list()
  last = labels[labels.size - 1]
  has_two = labels.size >= 3
    and second_levels.any(label => label == labels[labels.size - 2])
    and last.size == 2
    and last.bytes.all(byte => byte.is_letter())
  labels[..labels.size - if has_two { 2 } else { 1 }].join(".")
}

fn is_gap(text: Str) -> Bool { text == "-" or text == "." }
fn without_gaps(text: Str) -> Text { text.replace("-", "").replace(".", "") }

// The mark is all of the name from the start of a word in the stem to the end of a label.
fn is_spread_over_labels(name: Str, stem: Str, mark: Str) -> Bool {
  labels = name.split('.').list()
  for count in 1..=labels.size {
    text = labels[..count].join(".")
    if text.ends_with("-") { continue }
    for at in 0..min(stem.size, text.size) {
      if at > 0 and text[at - 1] is not '-' | '.' { continue }
      if not is_gap(first(text[at..])) and without_gaps(text[at..]) == mark { return true }
    }
  }

  false
}

// The mark has no ending of its own.
pub fn score(name: Str, mark: Str) -> Int? {
  stem = stem_of(name)
  if without_gaps(stem).contains(mark) or is_spread_over_labels(name, stem, mark) { return 100 }

  limit = limits[min(mark.char_count(), limits.size - 1)]
  var costs = List<Int>(), before = "", rest = "{stem}"
  loop {
    cost = if before == "" {
      0
    } else if before.ends_with("-") or before.ends_with(".") {
      1
    } else {
      2
    }

    read(rest, mark, cost, limit, false, edit costs)
    if rest == "" { break }
    before.add(first(rest))
    rest = "{after(rest)}"
  }

  99 - 49 * (try costs.min()) / limit
}

// Adds the cost of every way to read the rest of the mark here that's within the limit.
fn read(name: Str, mark: Str, cost: Int, limit: Int, has_begun: Bool, edit costs: List<Int>) {
  if cost > limit { return }
  if has_begun and name != "" {
    read(after(name), mark, cost + if is_gap(first(name)) { 0 } else { 8 }, limit, true, edit costs)
  }

  if mark == "" {
    total = cost
      + if name == "" or first(name) == "." { 0 } else if first(name) == "-" { 1 } else { 2 }
    if total <= limit { costs.push(total) }
    return
  }

  read(name, after(mark), cost + 8, limit, true, edit costs)
  if name == "" { return }

  read(
    after(name),
    after(mark),
    cost + if first(name) == first(mark) { 0 } else { 8 },
    limit,
    true,
    edit costs,
  )
  if after(mark) != "" {
    for (second, second_cost) in spellings(first(after(mark))) {
      for (earlier, earlier_cost) in spellings(first(mark)) {
        rest = name.strip_prefix("{second}{earlier}") else continue
        swap_cost = 7 + second_cost + earlier_cost
        read(rest, after(after(mark)), cost + swap_cost, limit, true, edit costs)
      }
    }
  }

  for (one, other) in lookalikes {
    for (seen, meant) in [(one[..], other[..]), (other[..], one[..])] {
      if name.strip_prefix(seen) is some(rest) and mark.strip_prefix(meant) is some(left) {
        read(rest, left, cost + 1, limit, true, edit costs)
      }
    }
  }
}

// Each single character that can stand for this letter, and what it costs.
fn spellings(letter: Str) -> List<(Text, Int)> {
  var found: List<(Text, Int)> = [(letter, 0)]
  for (one, other) in lookalikes {
    if one.char_count() > 1 { continue }
    if one == letter { found.push((other, 1)) }
    if other == letter { found.push((one, 1)) }
  }

  found
}

data Part { text: Text, is_mark: Bool, follows_gap: Bool }

fn every_reading(stem: Str, mark: Str, words: [Text], follows_gap: Bool) -> List<List<Part>> {
  if stem == "" { return [[]] }
  if is_gap(first(stem)) { return every_reading(after(stem), mark, words, true) }

  var readings = List<List<Part>>(), text = ""
  for c in stem.chars {
    text.push_char(c)
    is_mark = without_gaps(text) == mark and not is_gap("{c}")
    if is_mark or text.char_count() == 1 or words.has(text) {
      for rest in every_reading(stem[text.size..], mark, words, false) {
        readings.push([Part { text, is_mark, follows_gap }] + rest)
      }
    }
  }

  readings
}

// How a name before its ending is shown, if none of its shortest readings has the mark.
pub fn reading_without(stem: Str, mark: Str, words: [Text]) -> Text? {
  readings = every_reading(stem, mark, words, false)
  shortest = readings.filter(parts => readings.map(other => other.size).min() == parts.size)
  if shortest.any(parts => parts.any(each => each.is_mark)) { return none }

  chosen = try shortest.max_by(parts => parts.map(each => each.text.char_count()))
  var shown = ""
  for index, each in chosen {
    joins = index > 0
      and not each.follows_gap
      and each.text.char_count() == 1
      and chosen[index - 1].text.char_count() == 1
    shown.add(if index == 0 or joins { each.text } else { " + {each.text}" })
  }

  shown
}

fn first(text: Str) -> Str { text[..text.char_list()[0].utf8_size()] }
fn after(text: Str) -> Str { text[first(text).size..] }

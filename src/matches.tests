import ./plain
import ./samples { Slips, Word }

pub fn score(name: Str, title: Str) -> Score? {
  compare(samples.domain(name), samples.mark_list([title])[0])?.score
}

test "a name with the whole mark has the top score, wherever the mark is" {
  name = each("acme.test", "pacmen.test", "a-c_me.test", "www.acme.co.uk", "acm3.myacmeshop.test")
  expect score(name, "Acme") == 100
  expect score(each("blue-finch.test", "bluefinch.test"), "Blue Finch") == 100
  expect score("taxis.test", "X") == 100
}

test "lookalikes beat swaps, which beat other typos, and added words weaken each" {
  expect score("n0rthwind.test", "Northwind") == 96
  expect score("n0rthwind-login.test", "Northwind") == 92
  expect score("nortwhind.test", "Northwind") == 73
  expect score("northwond.test", "Northwind") == 69
  expect score("myn0rthwondshop.test", "Northwind") == 50
}

test "a longer mark allows more typos" {
  expect score("ivm.test", "IBM") is none and score("1bm.test", "IBM") == 83
  expect score("acne.test", "Acme") == 50 and score("acne-cream.test", "Acme") is none
  expect score("southwind.test", "Northwind") is none
  expect score("silvarpinebenk.test", "Silverpine Bank") == 60
  expect score("sulvarpinebenk.test", "Silverpine Bank") is none
}

// `words` has spaces between them.
fn reads_as(name: Str, title: Str, words: Str) -> Text? {
  domain = samples.domain(name)
  compared = compare(domain, samples.mark_list([title])[0]) else panic("the name is close")
  found = judged(domain.value, [compared], vocabulary.parse(words.replace(" ", "\n")))[0]
  expect Match { ..found, reads_as: none } == compared
  found.reads_as.map(parts => parts.join(" + "))
}

test "a coincidence is read before the ending, and keeps its score and its edits" {
  expect reads_as("purchase.co.uk", "Chase", "purchase co uk") == "purchase"
  expect reads_as("www.latescore.com", "Tesco", "late score") == "www + late + score"
  expect reads_as("workshop.shop", "Shop", "workshop") == "workshop"
  expect reads_as("xn--hgel-0ra.de", "GE", "Hügel") == "hügel"
}

test "no inexact match is a coincidence, nor a mark that has an ending or runs into one" {
  expect reads_as("phase.com", "Chase", "phase") is none
  expect reads_as(each("homestays.com", "homestayscom.net"), "Stays.com", "homestays homestayscom")
    is none
  expect reads_as(each("latescore-tes.co", "latescore.tes.co.uk"), "Tesco", "late score tes")
    is none
}

test "a mark that separators set off isn't a coincidence, whatever words it's also in" (
  word: Word,
) {
  mark = samples.spelled(word)
  gap = each("-", "_", ".", "♥")
  spread = word.map(letter => letter.text).join(gap)
  name = each("{mark}", "{spread}", "{mark}{gap}x{mark}x", "x{mark}x{gap}{spread}{gap}x")
  expect reads_as("{name}.test", mark, "{mark} x{mark}x {mark}x{mark}x x{mark}x{mark}x") is none
}

test "a name is a coincidence just if it reads as one, and no piece alone is an inexact match" (
  word: Word,
  slips: Slips,
) {
  mark = samples.spelled(word)
  (host, gap) = ("xx{mark}xx", each("-", "."))
  other = each("", "y") + samples.misspelled(word, slips).trim_suffix(".test")
  stem = each("{other}{gap}{host}", "{host}{gap}{other}", "x{gap}{host}{other}")
  is_imitated = stem.replace(".", "-").split('-').any(piece => {
    not piece.is_empty() and plain.score("{piece}.test", mark) is some(score) and score < 100
  })

  reading = Stem(stem.char_list(), vocabulary.parse(host)).reading_without(mark.char_list())
  expect reads_as("{stem}.test", mark, host)
    == if is_imitated { none } else { reading.map(parts => parts.join(" + ")) }
}

test "a piece ends at any separator, and the name's ending isn't one of them" {
  expect reads_as("app1e{each("-", "_", ".", "♥", "--")}pineapple.com", "Apple", "pineapple")
    is none
  expect reads_as("pineapple.app1e", "Apple", "pineapple") == "pineapple"
  expect reads_as("ap-p1e-pineapple.com", "Apple", "pineapple") == "ap + p1e + pineapple"
}

test "making the edits by hand, from the right, gives the mark" (word: Word, slips: Slips) {
  mark = samples.mark_list([samples.spelled(word)])[0]
  found = compare(samples.domain(samples.misspelled(word, slips)), mark) else return
  var chars = copy found.domain.chars
  for change in found.edits.reversed() {
    expect chars[change.at..].starts_with(change.from)
    chars = chars[..change.at] + change.to + chars[change.at + change.from.size..]
  }

  expect domains.text_of(chars) == samples.spelled(word)
}

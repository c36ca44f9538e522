import ./samples { Slips, Word }

pub fn score(name: Str, title: Str) -> Score? {
  compare(samples.domain(name), samples.mark_list([title])[0])?.score
}

test "a name with the whole mark has the top score, wherever the mark is" {
  name = each("acme.test", "pacmen.test", "a-c_me.test", "www.acme.co.uk", "acm3.myacmeshop.test")
  expect score(name, "Acme") == 100
  expect score(each("blue-finch.test", "bluefinch.test"), "Blue Finch") == 100
  expect score("taxis.test", "X") == 100
}

test "lookalikes beat swaps, which beat other typos, and added words weaken each" {
  expect score("n0rthwind.test", "Northwind") == 96
  expect score("n0rthwind-login.test", "Northwind") == 92
  expect score("nortwhind.test", "Northwind") == 73
  expect score("northwond.test", "Northwind") == 69
  expect score("myn0rthwondshop.test", "Northwind") == 50
}

test "a longer mark allows more typos" {
  expect score("ivm.test", "IBM") is none and score("1bm.test", "IBM") == 83
  expect score("acne.test", "Acme") == 50 and score("acne-cream.test", "Acme") is none
  expect score("southwind.test", "Northwind") is none
  expect score("silvarpinebenk.test", "Silverpine Bank") == 60
  expect score("sulvarpinebenk.test", "Silverpine Bank") is none
}

test "making the edits by hand, from the right, gives the mark" (word: Word, slips: Slips) {
  mark = samples.mark_list([samples.spelled(word)])[0]
  found = compare(samples.domain(samples.misspelled(word, slips)), mark) else return
  var chars = copy found.domain.chars
  for change in found.edits.reversed() {
    expect chars[change.at..].starts_with(change.from)
    chars = chars[..change.at] + change.to + chars[change.at + change.from.size..]
  }

  expect domains.text_of(chars) == samples.spelled(word)
}

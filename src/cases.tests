import ./samples { held_by }

// Returns the number of each case that the name went into.
fn Casebook.file_name(edit self, name: Str, finding: Finding) -> List<Int> {
  samples.suspect(name).matches.filter_map(found => @file(found, finding)?.case_number)
}

test "the owner's names stay out, however the service capitalizes the owner" {
  var book = Casebook()
  expect book.file_name("acme.test", held_by(each("Acme Ltd", " ACME LTD "))).is_empty()
  expect book.by_urgency().is_empty()
}

test "a holder that only resembles the owner isn't the owner" {
  var book = Casebook()
  holder = each("Acme", "Acme Ltd 2", "Acrne Ltd", "\u{410}cme Ltd")
  expect book.file_name("acme.test", held_by(holder)) == [1]
}

test "owning one mark doesn't excuse a name from another's case" {
  var book = Casebook()
  expect book.file_name("acme-northwind.test", held_by("Acme Ltd")) == [1]
  expect book.exhibits[0].found.mark.title == "Northwind"
}

test "names share a case if they have the same mark and holder" {
  var book = Casebook()
  expect book.file_name("acme.test", held_by("Mallory")) == [1]
  expect book.file_name("acm3.test", held_by("Trudy")) == [2]
  expect book.file_name("acme-northwind.test", held_by("MALLORY")) == [1, 3]
  expect book.file_name("4cme.test", held_by(none)) == [4]
  expect book.file_name("acrne.test", :unconfirmed(:lookup_failed)) == [5]
  expect book.file_name("amce.test", :unconfirmed(:no_record)) == [5]
}

test "names in use come first, and then the closest" {
  var book = Casebook()
  _ = book.file_name("acm3.test", held_by("Eve"))
  _ = book.file_name("acme.test", held_by("Trudy"))
  _ = book.file_name("my-acme.test", held_by("Mallory"))
  _ = book.file_name("acne.test", held_by("Mallory", in_use: true))
  names = book.by_urgency().map(case => case.map(exhibit => exhibit.found.domain.shown()).join(" "))
  expect names == ["acne.test my-acme.test", "acme.test", "acm3.test"]
}

test "a mark's coincidences share a case of their own whoever holds them, unless the owner does" {
  var book = Casebook()
  expect book.file_name("pacmen.a", held_by("Mallory")) == [1]
  expect book.file_name("acme.a", held_by("Mallory")) == [2]
  expect book.file_name("pacmen.b", each(held_by("Eve"), held_by(none), :unconfirmed(:stopped)))
    == [1]
  expect book.file_name("pacmen-northwind.c", held_by("Mallory")) == [1, 3]
  expect book.file_name("pacmen.d", held_by("Acme Ltd")).is_empty()
}

test "a case of coincidences comes last, even with the most names in use" {
  var book = Casebook()
  _ = book.file_name("pacmen.test", held_by("Mallory", in_use: true))
  _ = book.file_name("acne.test", held_by("Eve"))
  expect book.by_urgency().map(case => case[0].case_number) == [2, 1]
}

test "names with stand-ins share the case of those with no holder, and stay in use or not" {
  var book = Casebook(proxies.parse("privacy\nby proxy"))
  expect book.file_name("acme.a", held_by("REDACTED FOR PRIVACY", in_use: true)) == [1]
  expect book.file_name("acme.b", held_by("Mallory")) == [2]
  expect book.file_name("acme.c", held_by(none)) == [1]
  expect book.file_name("acme.d", held_by("Domains By Proxy, LLC")) == [1]
  expect book.file_name("acme.e", :unconfirmed(:no_record)) == [3]
  expect book.by_urgency()[0].map(exhibit => exhibit.finding)
    == [held_by(none, in_use: true), held_by(none), held_by(none)]
}

test "an owner that has a listed phrase stays out of its mark's cases, and is a stand-in in others" {
  var book = Casebook(proxies.parse("ltd"))
  expect book.file_name(each("acme.test", "pacmen.test"), held_by("Acme Ltd")).is_empty()
  expect book.file_name("acme-northwind.test", held_by("Acme Ltd")) == [1]
  expect book.exhibits is [exhibit]
    and exhibit.found.mark.title == "Northwind"
    and exhibit.finding == held_by(none)
}

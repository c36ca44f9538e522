import ./samples { held_by }

// Returns the number of each case that the name went into.
fn Casebook.file_name(edit self, name: Str, finding: Finding) -> List<Int> {
  samples.suspect(name).matches.filter_map(found => @file(found, finding)?.case_number)
}

test "the owner's names stay out, however the service capitalizes the owner" {
  var book = Casebook()
  expect book.file_name("acme.test", held_by(each("Acme Ltd", " ACME LTD "))).is_empty()
  expect book.by_urgency().is_empty()
}

test "a holder that only resembles the owner isn't the owner" {
  var book = Casebook()
  holder = each("Acme", "Acme Ltd 2", "Acrne Ltd", "\u{410}cme Ltd")
  expect book.file_name("acme.test", held_by(holder)) == [1]
}

test "owning one mark doesn't excuse a name from another's case" {
  var book = Casebook()
  expect book.file_name("acme-northwind.test", held_by("Acme Ltd")) == [1]
  expect book.exhibits[0].found.mark.title == "Northwind"
}

test "names share a case if they have the same mark and holder" {
  var book = Casebook()
  expect book.file_name("acme.test", held_by("Mallory")) == [1]
  expect book.file_name("acm3.test", held_by("Trudy")) == [2]
  expect book.file_name("acme-northwind.test", held_by("MALLORY")) == [1, 3]
  expect book.file_name("4cme.test", held_by(none)) == [4]
  expect book.file_name("acrne.test", :unconfirmed(:lookup_failed)) == [5]
  expect book.file_name("amce.test", :unconfirmed(:no_record)) == [5]
}

test "names in use come first, and then the closest" {
  var book = Casebook()
  _ = book.file_name("acm3.test", held_by("Eve"))
  _ = book.file_name("acme.test", held_by("Trudy"))
  _ = book.file_name("my-acme.test", held_by("Mallory"))
  _ = book.file_name("acne.test", held_by("Mallory", in_use: true))
  names = book.by_urgency().map(case => case.map(exhibit => exhibit.found.domain.shown()).join(" "))
  expect names == ["acne.test my-acme.test", "acme.test", "acm3.test"]
}

test "a mark's coincidences share a case of their own whoever holds them, unless the owner does" {
  var book = Casebook()
  expect book.file_name("pacmen.a", held_by("Mallory")) == [1]
  expect book.file_name("acme.a", held_by("Mallory")) == [2]
  expect book.file_name("pacmen.b", each(held_by("Eve"), held_by(none), :unconfirmed(:stopped)))
    == [1]
  expect book.file_name("pacmen-northwind.c", held_by("Mallory")) == [1, 3]
  expect book.file_name("pacmen.d", held_by("Acme Ltd")).is_empty()
}

test "a case of coincidences comes last, even with the most names in use" {
  var book = Casebook()
  _ = book.file_name("pacmen.test", held_by("Mallory", in_use: true))
  _ = book.file_name("acne.test", held_by("Eve"))
  expect book.by_urgency().map(case => case[0].case_number) == [2, 1]
}

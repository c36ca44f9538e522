import server/scenarios { Peers, run_command }
import ./main { with_tool }
import ./samples { held_by }
import ./service { Service }

with Peers = Service {}

// Returns the number of each case that the name went into.
fn Casebook.file_name(edit self, name: Str, finding: Finding) -> List<Int> {
  samples.suspect(name).matches.filter_map(found => {
    if @file(found, finding) is :filed(exhibit) { some(exhibit.case_number) } else { none }
  })
}

test "the owner's names stay out, however the service capitalizes the owner" {
  var book = Casebook()
  expect book.file_name("acme.test", held_by(each("Acme Ltd", " ACME LTD "))).is_empty()
  expect book.by_urgency().is_empty()
}

test "a holder that only resembles the owner isn't the owner" {
  var book = Casebook()
  holder = each("Acme", "Acme Ltd 2", "Acrne Ltd", "\u{410}cme Ltd")
  expect book.file_name("acme.test", held_by(holder)) == [1]
}

test "owning one mark doesn't excuse a name from another's case" {
  var book = Casebook()
  expect book.file_name("acme-northwind.test", held_by("Acme Ltd")) == [1]
  expect book.exhibits[0].found.mark.title == "Northwind"
}

// Two spellings are of one party if they have the same number. That's written by hand, since the
// claims about owners use the program's own `holder_key`.
table Holder       | text: Str               | party: Int {
  plain            | "Émile Kay Ltd"         | 1
  capitals         | "ÉMILE KAY LTD"         | 1
  padded           | " émile kay ltd\u{a0}"  | 1
  combining_accent | "E\u{301}mile Kay Ltd"  | 1
  no_accent        | "Emile Kay Ltd"         | 2
  cyrillic_a       | "Émile K\u{430}y Ltd"   | 3
  wide_k           | "Émile Ｋay Ltd"        | 4
  invisible_joiner | "Émile K\u{200d}ay Ltd" | 5
  no_space         | "ÉmileKay Ltd"          | 6
  comma            | "Émile Kay, Ltd"        | 7
  shorter          | "Émile Kay"             | 8
  longer           | "Émile Kay Ltd 2"       | 9
}

table Title       | text: Str    | letters: Str {
  acme            | "Acme"       | "acme"
  acme_registered | "ACME®"      | "acme"
  finch           | "Blue Finch" | "bluefinch"
  finch_hyphen    | "blue-finch" | "bluefinch"
}

type Rows = List<(Title, Holder)> where 1 <= it.size <= 6

test "a name stays out of a mark's cases just if one of that mark's rows has its holder" (
  rows: Rows,
) with scenarios {
  run_as_written()
  with_tool(() => {
    listed = rows.map(((title, owner)) => "{title.text},\"{owner.text}\"\n")
    scenarios.write_file("marks", "mark,owner\n{listed.join("")}")
    names = Holder.all.map(holder => "acme-bluefinch.{holder.name}")
    Peers.other_holders = Map.of(Holder.all, holder => (names[Int(holder)], holder.text))
    lines = run_command("screen marks --json --batch 5", input: names.join("\n")).stdout.lines()

    for letters, own_rows in rows.group_by(((title, _)) => "{title.letters}") {
      for holder in Holder.all {
        is_owner = own_rows.any(((_, owner)) => owner.party == holder.party)
        about = lines.filter(line => {
          line.contains("\"name\":\"{names[Int(holder)]}\"")
            and line.contains("\"mark_letters\":\"{letters}\"")
        })

        expect about is [line]
          and line.starts_with(if is_owner { `{"event":"owned"` } else { `{"event":"filed"` })
      }
    }
  })
}

test "names share a case if they have the same mark and holder" {
  var book = Casebook()
  expect book.file_name("acme.test", held_by("Mallory")) == [1]
  expect book.file_name("acm3.test", held_by("Trudy")) == [2]
  expect book.file_name("acme-northwind.test", held_by("MALLORY")) == [1, 3]
  expect book.file_name("4cme.test", held_by(none)) == [4]
  expect book.file_name("acrne.test", :unconfirmed(:lookup_failed)) == [5]
  expect book.file_name("amce.test", :unconfirmed(:no_record)) == [5]
}

test "names in use come first, and then the closest" {
  var book = Casebook()
  _ = book.file_name("acm3.test", held_by("Eve"))
  _ = book.file_name("acme.test", held_by("Trudy"))
  _ = book.file_name("my-acme.test", held_by("Mallory"))
  _ = book.file_name("acne.test", held_by("Mallory", in_use: true))
  names = book.by_urgency().map(case => case.map(exhibit => exhibit.found.domain.shown()).join(" "))
  expect names == ["acne.test my-acme.test", "acme.test", "acm3.test"]
}

test "a mark's coincidences share a case of their own whoever holds them, unless the owner does" {
  var book = Casebook()
  expect book.file_name("pacmen.a", held_by("Mallory")) == [1]
  expect book.file_name("acme.a", held_by("Mallory")) == [2]
  expect book.file_name("pacmen.b", each(held_by("Eve"), held_by(none), :unconfirmed(:stopped)))
    == [1]
  expect book.file_name("pacmen-northwind.c", held_by("Mallory")) == [1, 3]
  expect book.file_name("pacmen.d", held_by("Acme Ltd")).is_empty()
}

test "a case of coincidences comes last, even with the most names in use" {
  var book = Casebook()
  _ = book.file_name("pacmen.test", held_by("Mallory", in_use: true))
  _ = book.file_name("acne.test", held_by("Eve"))
  expect book.by_urgency().map(case => case[0].case_number) == [2, 1]
}

test "names with stand-ins share the case of those with no holder, and stay in use or not" {
  var book = Casebook(proxies.parse("privacy\nby proxy"))
  expect book.file_name("acme.a", held_by("REDACTED FOR PRIVACY", in_use: true)) == [1]
  expect book.file_name("acme.b", held_by("Mallory")) == [2]
  expect book.file_name("acme.c", held_by(none)) == [1]
  expect book.file_name("acme.d", held_by("Domains By Proxy, LLC")) == [1]
  expect book.file_name("acme.e", :unconfirmed(:no_record)) == [3]
  expect book.by_urgency()[0].map(exhibit => exhibit.finding)
    == [held_by(none, in_use: true), held_by(none), held_by(none)]
}

test "an owner that has a listed phrase stays out of its mark's cases, and is a stand-in in others" {
  var book = Casebook(proxies.parse("ltd"))
  expect book.file_name(each("acme.test", "pacmen.test"), held_by("Acme Ltd")).is_empty()
  expect book.file_name("acme-northwind.test", held_by("Acme Ltd")) == [1]
  expect book.exhibits is [exhibit]
    and exhibit.found.mark.title == "Northwind"
    and exhibit.finding == held_by(none)
}

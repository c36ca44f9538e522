import server/scenarios { Peers }
import ./main { Example, expect_example }
import ./service { Service }

with Peers = Service {}

fn only_mark(title: Str) -> Frozen<Mark> { parse("mark,owner\n{title},Someone\n")[0] }

fn refusal(text: Str) -> Text {
  _ = parse(text) catch e { return e.reason }
  "accepted"
}

test "a mark is spelled with its letters and digits alone" {
  expect only_mark(each("Blue Finch®", "Blue Finch®\u{fe0f}")).letters == "bluefinch".char_list()
  expect only_mark("B&Q-24").letters == "bq24".char_list()
  expect only_mark("CAFE\u{301}").letters == "café".char_list()
}

test "only a mark that reads as a domain name has an ending" {
  expect only_mark(each("Stays.com", "Stays.com®")).has_ending
  expect not only_mark(each("Stays", "A.B.C", "A.B.C.", "St. Ives", "Radio 98.25")).has_ending
}

test "rows for one mark pool their owners, and other columns are ignored" {
  marks = parse("owner,class,mark\nFinch Ltd,9,Blue Finch\nAcme,7,Acme\nFINCH BV,9,blue-finch\n")
  expect marks.map(mark => (mark.id, mark.title)) == [(0, "Blue Finch"), (1, "Acme")]
  expect marks[0].owners == ["finch ltd", "finch bv"]
}

test "rows with the same letters are one mark, which has an ending if either does" {
  (first, second) = each(("Instagram", "Instagr.am"), ("Instagr.am", "Instagram"))
  expect parse("mark,owner\n{first},A\n{second},B\n") is [mark]
    and mark.title == first
    and mark.owners == ["a", "b"]
    and mark.has_ending
}

test "a list that can't be used is refused, with the reason" {
  expect refusal("mark,owner\n") == "it has no marks"
  expect refusal("mark,owner\nAcme,A\n---,B\n") == "mark: needs a letter or a digit, on line 3"
  expect refusal("mark,owner\nAcme, \n") == "owner: can't be blank, on line 2"
  expect refusal("mark\nAcme\n") == "owner: there's no column with this name, on line 1"
}

test "a mark with no letters ends the run, which names its line" with scenarios {
  expect_example(Example {
    marks: ["Acme,Acme Corp", "---,Nobody"],
    feed: ["acme.com"],
    stdout: "",
    stderr: "lookalike: can't use the list of marks: mark: needs a letter or a digit, on line 3\n",
    exit_code: 2,
  })
}

test "the columns may be in any order, and each of a name's marks has its own owners"
    with scenarios {
  expect_example(Example {
    columns: "owner,class,mark",
    marks: ["Finch Ltd,30,Blue Finch", "Acme Corp,7,Acme", " quickflip llc ,9,blue-finch®"],
    feed: [
      "bluefinch-acme.com", "acme-bluefinch.net", "blue-finch.com", "bluefinch.net",
      "bluefinch.org",
    ],
    stdout: """
      Case 3: Blue Finch, holder not disclosed (2 names, 2 known to be in use)
        blue-finch.com: has the whole mark, in use
          at 5, remove the separator "-"
          at 11, remove the ending ".com"
        bluefinch.net: has the whole mark, in use
          at 10, remove the ending ".net"

      Case 1: Acme, held by finch ltd (1 name, 1 known to be in use)
        bluefinch-acme.com: has the whole mark, in use
          at 1, remove the added "bluefinch-"
          at 15, remove the ending ".com"

      Case 2: Acme, held by Quickflip LLC (1 name, 1 known to be in use)
        acme-bluefinch.net: has the whole mark, in use
          at 5, remove the added "-bluefinch"
          at 15, remove the ending ".net"

      Case 4: Blue Finch, held by Parkside Domains (1 name, 0 known to be in use)
        bluefinch.org: has the whole mark, not in use
          at 10, remove the ending ".org"

      5 screened, 5 close: 5 in cases, 0 held by the mark's owner, 0 dropped

      """,
  })
}

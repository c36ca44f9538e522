import server/scenarios { Peers, start_command }
import ./main { Example, expect_example, with_tool }
import ./samples { held_by }
import ./service { Service }

with Peers = Service {}

fn screened(names: [Str]) -> Screened {
  Screened { names: names.size, suspects: names.map(name => samples.suspect(name)) }
}

test "a name that's repeated, in any spelling, is only taken once" {
  var desk = DeskState(9)
  _ = desk.admit(screened(["acme.test", "xn--cme-5cd.test", "ACME.test."]))
  repeats = screened(["acme.test", "\u{430}cme.test"])
  batch = desk.take_batch(9)
  expect batch.suspects.size == 2
  _ = desk.admit(repeats)
  expect desk.tally() == Tally { screened: 5, close: 2, in_lookup: 2 }

  _ = desk.settle(take batch, [held_by("Mallory"), held_by("Mallory")])
  _ = desk.admit(repeats)
  expect desk.tally() == Tally { screened: 7, close: 2, filed: 2 }
}

test "each match has an outcome, and each name is counted once" {
  var desk = DeskState(3)
  names = ["acme.test", "acme-northwind.test", "acm3.test", "acne.test"]
  expect desk.admit(screened(names)) is [:dropped(_)]

  findings = [held_by("Acme Ltd"), held_by("Acme Ltd"), :unconfirmed(:lookup_failed)]
  batch = desk.take_batch(9)
  expect desk.settle(take batch, findings) is [:owned(_, _), :owned(_, _), :filed(_), :filed(_)]
  expect desk.tally()
    == Tally { screened: 4, close: 4, filed: 2, owned: 1, dropped: 1, with_failed_lookup: 1 }
}

// Looks up one batch, and returns its names.
fn DeskState.look_up(edit self, max_size: Size) -> List<Text> {
  batch = @take_batch(max_size)
  names = batch.suspects.map(suspect => suspect.domain.shown())
  _ = @settle(take batch, names.map(_ => held_by("Mallory")))
  names
}

test "names that are set aside take no room in the backlog, and fill what's left of a lookup" {
  var desk = DeskState(2)
  expect desk.admit(screened(["pacmen.c", "acne.a", "pacmen.a", "acm3.a", "pacmen.b"])).is_empty()
  desk.end_feed()
  expect desk.look_up(1) == ["acm3.a"]
  expect desk.look_up(2) == ["acne.a", "pacmen.c"]
  expect desk.waiting() == 2 and not desk.is_drained()
  expect desk.look_up(9) == ["pacmen.a", "pacmen.b"] and desk.is_drained()
}

test "a name with a coincidence is set aside where it would be dropped, with all its matches" {
  var desk = DeskState(1)
  expect desk.admit(screened(["pacmen-northwond.a", "pacmen.a", "acm3.a"])).is_empty()
  expect desk.look_up(2) == ["acm3.a", "pacmen.a"]

  batch = desk.take_batch(9)
  expect desk.settle(take batch, [held_by("Mallory")]) is [:filed(_), :filed(_)]
}

// A score of none is for a name that has only a coincidence.
table Stem    | text: Str          | score: Int? | has_coincidence: Bool {
  whole       | "northwind"        | 100         | false
  lookalike   | "n0rthwind"        | 96          | false
  typo        | "northwond"        | 69          | false
  coincidence | "pacmen"           | none        | true
  with_whole  | "pacmen-northwind" | 100         | true
  with_close  | "pacmen-n0rthwind" | 92          | true
  with_typo   | "pacmen-northwond" | 66          | true
}

type Few = Int where 0 <= it <= 4
type Action = add(Stem) | look_up(Few)

test "names wait as they would in two plain lists" (limit: Few, actions: List<Action>) {
  var desk = DeskState(limit), ranked = List<(Text, Stem)>(), aside = List<Text>()
  for number, action in actions {
    match action {
      :add(stem) => {
        name = "{stem.text}.t{number}"
        var dropped = List<Text>()
        if stem.score is none { aside.push(name) } else { ranked.push((name, stem)) }
        ranked.sort_by(((_, each)) => -(each.score else 0))
        if ranked.size > limit and ranked.last()?.1.score != 100 and ranked.pop() is some(weakest) {
          if weakest.1.has_coincidence { aside.push(weakest.0) } else { dropped.push(weakest.0) }
        }

        outcomes = desk.admit(screened([name]))
        expect outcomes.size == dropped.size
        for outcome in outcomes {
          expect outcome is :dropped(found) and found.domain.shown() == dropped[0]
        }
      }
      :look_up(size) => {
        expected = copy (ranked.map(each => each.0) + aside).first_items(size)
        expect desk.look_up(size) == expected
        ranked.retain(each => not expected.has(each.0))
        aside.retain(name => not expected.has(name))
      }
    }

    expect desk.waiting() == ranked.size + aside.size
  }
}

test "a name is counted as only a coincidence if that's all that it's filed for" {
  (name, holder, filed, only_coincidences) = each(
    ("pacmen.a", "Mallory", 1, 1),
    ("pacmen.a", "Acme Ltd", 0, 0),
    ("pacmen-northwind.a", "Mallory", 1, 0),
    ("pacmen-northwind.a", "Acme Ltd", 1, 0),
    ("pacmen-northwind.a", "Northwind Ltd", 1, 1),
  )

  var desk = DeskState(9)
  _ = desk.admit(screened([name]))
  batch = desk.take_batch(9)
  _ = desk.settle(take batch, [held_by(holder)])
  expect desk.tally() == Tally { screened: 1, close: 1, filed, only_coincidences, owned: 1 - filed }
}

test "no outcome gives a stand-in, even one that's the owner" {
  var desk = DeskState(9, proxies.parse("ltd"))
  _ = desk.admit(screened(["acme-northwind.test"]))
  batch = desk.take_batch(9)
  outcomes = desk.settle(take batch, [held_by("Acme Ltd", in_use: true)])
  undisclosed = held_by(none, in_use: true)
  expect outcomes is [:owned(_, finding), :filed(exhibit)]
    and finding == undisclosed
    and exhibit.finding == undisclosed
}

test "coincidences leave the backlog's room to an imitation" with scenarios {
  expect_example(Example {
    marks: ["GE,General Electric", "PayPal,PayPal Inc"],
    words: "page\ncount\nlarge\nimages\n",
    feed: ["pagecount.com", "large.net", "images.org", "paypl.net", "paypa1.net"],
    options: "--backlog 1",
    stdout: """
      Case 1: PayPal, held by Quickflip LLC (1 name, 0 known to be in use)
        paypa1.net: scores 95, not in use
          at 6, replace the lookalike "1" with "l"
          at 7, remove the ending ".net"

      Case 2: GE, coincidences (3 names, 2 known to be in use)
        pagecount.com: reads as page + count, held by Quickflip LLC, in use
          at 1, remove the added "pa"
          at 5, remove the added "count"
          at 10, remove the ending ".com"
        images.org: reads as images, held by Parkside Domains, in use
          at 1, remove the added "ima"
          at 6, remove the added "s"
          at 7, remove the ending ".org"
        large.net: reads as large, held by Parkside Domains, not in use
          at 1, remove the added "lar"
          at 6, remove the ending ".net"

      5 screened, 5 close: 4 in cases (3 only as coincidences), 0 held by the mark's owner, 1 dropped

      """,
  })
}

test "an imitation with a coincidence is set aside, and not dropped" with scenarios {
  expect_example(Example {
    marks: ["GE,General Electric", "PayPal,PayPal Inc"],
    words: "page\n",
    feed: ["paypa1-page.com", "paypa1.net"],
    options: "--backlog 0",
    stdout: """
      Case 2: PayPal, held by J. Mallory (1 name, 1 known to be in use)
        paypa1-page.com: scores 91, in use
          at 6, replace the lookalike "1" with "l"
          at 7, remove the added "-page"
          at 12, remove the ending ".com"

      Case 1: GE, coincidences (1 name, 1 known to be in use)
        paypa1-page.com: reads as paypa1 + page, held by J. Mallory, in use
          at 1, remove the added "paypa1-pa"
          at 12, remove the ending ".com"

      2 screened, 2 close: 1 in cases (0 only as coincidences), 0 held by the mark's owner, 1 dropped

      """,
  })
}

test "names that are set aside are looked up while the feed is open, behind later ones"
    with scenarios {
  run_as_written()
  with_tool(() => {
    scenarios.write_file("words", "pacmen\n")
    Peers.delay_ms = 15_000
    process = start_command("screen marks --words words --rate 6 --batch 2 --backlog 1")
    for name in ["pacmen.a", "pacmen.b", "pacmen.c", "acne.d", "pacmen.e"] {
      process.type_text("{name}\n")
      scenarios.wait(1s)
    }

    scenarios.wait(1m)
    expect Peers.batches.map(batch => batch.join(" "))
      == ["pacmen.a", "acne.d pacmen.b", "pacmen.c pacmen.e"]
    process.close_input()
    expect process.wait_for_exit(1m) == 0
  })
}

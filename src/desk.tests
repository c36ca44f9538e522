import ./samples { held_by }

fn screened(names: [Str]) -> Screened {
  Screened { names: names.size, suspects: names.map(name => samples.suspect(name)) }
}

test "a name that's repeated, in any spelling, is only taken once" {
  var desk = DeskState(9)
  _ = desk.admit(screened(["acme.test", "xn--cme-5cd.test", "ACME.test."]))
  repeats = screened(["acme.test", "\u{430}cme.test"])
  batch = desk.take_batch(9)
  expect batch.suspects.size == 2
  _ = desk.admit(repeats)
  expect desk.tally() == Tally { screened: 5, close: 2, in_lookup: 2 }

  _ = desk.settle(take batch, [held_by("Mallory"), held_by("Mallory")])
  _ = desk.admit(repeats)
  expect desk.tally() == Tally { screened: 7, close: 2, filed: 2 }
}

test "each match has an outcome, and each name is counted once" {
  var desk = DeskState(3)
  names = ["acme.test", "acme-northwind.test", "acm3.test", "acne.test"]
  expect desk.admit(screened(names)) is [:dropped(_)]

  findings = [held_by("Acme Ltd"), held_by("Acme Ltd"), :unconfirmed(:lookup_failed)]
  batch = desk.take_batch(9)
  expect desk.settle(take batch, findings) is [:owned(_, _), :owned(_, _), :filed(_), :filed(_)]
  expect desk.tally()
    == Tally { screened: 4, close: 4, filed: 2, owned: 1, dropped: 1, failed_lookups: 1 }
}

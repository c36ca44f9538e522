import ./samples { held_by }

fn only_case(names: [Str], finding: Finding) -> List<Text> {
  var book = cases.Casebook()
  for name in names { _ = book.file(samples.suspect(name).matches[0], finding) }
  describe_case(book.by_urgency()[0]).trim_end().lines().map(line => "{line}")
}

test "a case explains each kind of edit" {
  names = ["xn--cme-5cd.io", "my-a-mce.io", "acne.io", "acxme.io", "ace.io"]
  expect only_case(names, held_by("Mallory", in_use: true)).join("\n") == """
    Case 1: Acme, held by Mallory (5 names, 5 known to be in use)
      \u{430}cme.io (xn--cme-5cd.io): scores 93, in use
        at 1, replace the lookalike "\u{430}" (U+0430) with "a"
        at 5, remove the ending ".io"
      my-a-mce.io: scores 50, in use
        at 1, remove the added "my-"
        at 5, remove the separator "-"
        at 6, swap "mc" to "cm"
        at 9, remove the ending ".io"
      acne.io: scores 50, in use
        at 3, replace "n" with "m"
        at 5, remove the ending ".io"
      acxme.io: scores 50, in use
        at 3, remove the extra "x"
        at 6, remove the ending ".io"
      ace.io: scores 50, in use
        at 3, insert the missing "m"
        at 4, remove the ending ".io"
    """
}

test "a case says why it has no holder" {
  expect only_case(["acme.io"], held_by(none))[..2] == [
    "Case 1: Acme, holder not disclosed (1 name, 0 known to be in use)",
    "  acme.io: has the whole mark, not in use",
  ]
  expect only_case(["acme.io"], :unconfirmed(:lookup_failed))[..2] == [
    "Case 1: Acme, holder not confirmed (1 name, 0 known to be in use)",
    "  acme.io: has the whole mark, its lookup failed",
  ]
}

test "a holder's name can't add a line or an escape" {
  lines = only_case(["acme.io"], held_by("M\nCase 2\u{1b}[2J"))
  expect lines[0].starts_with("Case 1: Acme, held by M\u{fffd}Case 2\u{fffd}[2J (")
}

test "a coincidence's own line says how it reads and who holds it" {
  (finding, said) = each(
    (held_by("Mallory"), "held by Mallory, not in use"),
    (held_by("M\nCase 2\u{1b}[2J"), "held by M\u{fffd}Case 2\u{fffd}[2J, not in use"),
    (held_by(none), "holder not disclosed, not in use"),
    (Finding.unconfirmed(:lookup_failed), "holder not confirmed, its lookup failed"),
  )

  expect only_case(["pacmen24.io"], finding) == [
    "Case 1: Acme, coincidences (1 name, 0 known to be in use)",
    "  pacmen24.io: reads as pacmen + 24, {said}",
    `    at 1, remove the added "p"`,
    `    at 6, remove the added "n24"`,
    `    at 9, remove the ending ".io"`,
  ]
}

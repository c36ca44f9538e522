import ./domains

// Returns the cost, and each edit's kind, position and letters.
fn explained(name: Str, mark: Str) -> (Int, Text) {
  domain = domains.parse(name)
  found = align(domain.chars, domain.ending_at, domain.ending_at, mark.char_list())
  changes = edits.of_steps(domain.chars, mark.char_list(), found.steps).map(change => {
    "{change.kind.name} {change.at} {domains.text_of(change.from)}>{domains.text_of(change.to)}"
  })

  (found.cost, changes.join(", "))
}

test "an ending and separators are free" {
  expect explained("acme.co.uk", "acme") == (0, "ending 4 .co.uk>")
  expect explained("ac-me.io", "acme") == (0, "separator 2 ->, ending 5 .io>")
}

test "added words cost more when they run into the mark" {
  expect explained("my-acme.io", "acme") == (1, "added_words 0 my->, ending 7 .io>")
  expect explained("acme-web-shop.io", "acme") == (1, "added_words 4 -web-shop>, ending 13 .io>")
  expect explained("acmeshop.io", "acme") == (2, "added_words 4 shop>, ending 8 .io>")
}

test "similar characters, alone or in pairs" {
  expect explained("acm3.io", "acme") == (1, "lookalike 3 3>e, ending 4 .io>")
  expect explained("xn--cme-5cd.io", "acme") == (1, "lookalike 0 \u{430}>a, ending 4 .io>")
  expect explained("acrne.io", "acme") == (1, "lookalike 2 rn>m, ending 5 .io>")
  expect explained("fem.io", "fern") == (1, "lookalike 2 m>rn, ending 3 .io>")
}

test "each kind of typo" {
  expect explained("amce.io", "acme") == (7, "swapped 1 mc>cm, ending 4 .io>")
  expect explained("acxe.io", "acme") == (8, "wrong_letter 2 x>m, ending 4 .io>")
  expect explained("acxme.io", "acme") == (8, "extra_letter 2 x>, ending 5 .io>")
  expect explained("ace.io", "acme") == (8, "missing_letter 2 >m, ending 3 .io>")
}

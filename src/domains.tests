test "case, surrounding spaces and a final dot don't matter" {
  domain = parse("  WWW.Acme.Co.UK. ")
  expect domain.registered == "www.acme.co.uk" and domain.shown() == "www.acme.co.uk"
  expect domain.ending_at == 8
}

test "each spelling of an international name is shown alike" {
  spelling = each("xn--bcher-kva.test", "XN--BCHER-KVA.test", "BÜCHER.test", "bu\u{308}cher.test")
  expect parse(spelling).shown() == "bücher.test"
}

test "Punycode that's damaged, is only ASCII or would reorder the screen isn't decoded" {
  name = each("xn--acme-9.test", "xn--acme-.test", "xn--ab-g4t.test", "xn--.test")
  expect parse(name).shown() == name
}

test "says what's wrong with a line that isn't a name" {
  expect parse([0xff, '.', 'a']) fails :not_utf8
  expect parse(each("acme", "acme.")) fails :no_ending
  expect parse(each("", ".test", "acme..test")) fails :empty_label
  expect parse(
    each("ac me.test", "http://acme.test", "a\u{1b}.test", "a\u{202e}.test")
  ) fails :bad_character
}

test "names and labels may be as long as DNS allows" {
  three_labels = "{"a".repeat(63)}.".repeat(3)
  expect parse(three_labels + "b".repeat(61)).chars.size == 253
  expect parse(three_labels + "b".repeat(62)) fails :too_long
  expect parse("a".repeat(64) + ".test") fails :too_long
}

test "any name that's accepted is safe to print" (label: Text, is_encoded: Bool) {
  domain = parse(if is_encoded { "xn--{label}.test" } else { "{label}.test" }) catch _ { return }
  expect not domain.chars.any(c => c.is_unsafe_to_print())
}

// The encodings come from Python's punycode codec.
test "decodes labels in several scripts" {
  expect decode("bcher-kva") == "bücher".char_list()
  expect decode("80ak6aa92e") == "аррӏе".char_list()
  expect decode("nrthwind-lgin-i7kj") == "nоrthwind-lоgin".char_list()
  expect decode("ihqwcrb4cv8a8dqg056pqjye") == "他们为什么不说中文".char_list()
  expect decode("b1abfaaepdrnnbgefbadotcwatmq2g4l") == "почемужеонинеговорятпорусски".char_list()
  expect decode("iacme-102c") == "i❤acme".char_list()
}

test "refuses a number that's cut short, a stray digit and a number that's too large" {
  expect decode(each("acme-9", "acme-a_", "99999999999999999999999a", "é-kva")) is none
}

test "no label decodes to more characters than it had" (encoded: Text) {
  if decode(encoded) is some(chars) { expect chars.size <= encoded.size }
}

// A name is only taken once, so a second encoding of it could be registered to hide it.
test "no two labels decode alike" {
  expect decode("-80ak6aa92e") is none

  var labels: List<Text> = [""], decoded = Set<List<Char>>()
  for _ in 0..5 {
    labels = labels.flat_map(label => "ab9z-".char_list().map(c => "{label}{c}"))
    for chars in labels.filter_map(label => decode(label)) { expect decoded.add(chars) }
  }

  expect decoded.size > 1000
}

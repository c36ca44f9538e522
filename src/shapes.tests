fn shapes_of(text: Str) -> Text { domains.text_of(text.char_list().map(shape)) }

test "digits, accents, wide letters and other alphabets have the shapes of plain letters" {
  expect shapes_of(each("apple", "4pp13", "appie", "àpplé", "ａｐｐｌｅ", "аррӏе")) == "apple"
}

test "syllables that only start alike have different shapes" { expect shape('한') != shape('하') }

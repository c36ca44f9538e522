fn shapes_of(text: Str) -> Text { domains.text_of(text.char_list().map(shape)) }

test "digits, accents, wide letters and other alphabets have the shapes of plain letters" {
  expect shapes_of(each("apple", "4pp13", "appie", "àpplé", "ａｐｐｌｅ", "аррӏе")) == "apple"
}

test "every letter has its lookalikes" {
  expect shapes_of("4аαɑ 8ьɓ сςσ ԁđɗ 3еєε ƒ 9ցɡ һհħ јϳ кκĸ 1iіӏιıł м пηո")
    == "aaaa bbb ccc ddd eeee f ggg hhh jj kkk lllllll m nnn"
  expect shapes_of("0оοօø рρ ԛզ г 5ѕ 7тτ υս ѵν ԝѡω хχ уүγ 2")
    == "ooooo pp qq r ss ttt uu vv www xx yyy z"
}

test "syllables that only start alike have different shapes" { expect shape('한') != shape('하') }

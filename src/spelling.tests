import server/scenarios { Peers, run_command }
import ./main { Example, expect_example, with_tool }
import ./matches { compare }
import ./samples
import ./service { Service }
import ./watchlist { Watchlist }

with Peers = Service {}

// Unicode in blocks of 4,096 code points, without most of those that are empty, private or all Han.
const blocks: List<Int> =
  List.filled_by(32, block => block).filter(block => block is not 5..=9 | 14) + [0x2f, 0xe0]

fn characters(block: Int) -> List<Char> {
  List
    .filled_by(4096, at => u32(block * 4096 + at))
    .filter_map(code => Char.of(code))
    .filter(c => unicode.category(c) is not :unassigned)
}

fn scores(title: Str, name: Str) -> List<Int> {
  Watchlist(samples.mark_list([title])).screen(samples.domain(name)).map(found => Int(found.score))
}

// A registered name never has a styled form of another character.
fn name_characters(block: Int) -> List<Char> {
  characters(block).filter(c => {
    _ = domains.parse("x{c}x.test") catch _ { return false }
    unicode.nfkc("{c}") == "{c}"
  })
}

// The claims start from the mark's letters, and this starts from how it's written.
test "a name that's spelled like the mark has all of it, whatever character is in the two" {
  for c in name_characters(each(blocks)) {
    expect (c, scores("Ac{c}me", "my-Ac{c}me.test")) == (c, [100])
  }
}

test "symbols and invisible characters don't hide a mark, and letters aren't skipped" {
  expect scores("Acme", each("a\u{200d}c\u{200d}me.test", "ac–me-shop.test", "ac♥me.test")) == [100]
  expect scores("Acme", each("ac中me.test", "ac٣me.test", "acm€.test")) == [50]
  expect scores("Acme", "ⓐⓒⓜⓔ.test") == [75]
}

test "a dotted capital I is an i, and an accent that's a character of its own isn't a typo" {
  expect scores("BİM", each("bim.test", "bim-market.test", "BİM.test")) == [100]
  expect scores("Bim", "BİM.test") == [100]
  expect scores("Acme", "ac\u{323}me-shop.test") == [100]
}

test "a name has the whole mark whichever of the two has a capital" {
  for c in characters(each(blocks)).filter(unicode.is_upper) {
    small = unicode.lower_char(c)
    if unicode.nfkc("{c}") != "{c}" { continue }
    expect (c, scores("x{c}x", "x{small}x.test")) == (c, [100])
    expect (c, scores("x{small}x", "x{c}x.test")) == (c, [100])
  }
}

test "no accent on any letter hides a mark" {
  letter = Char(each("abcdefghijklmnopqrstuvwxyz".bytes))
  for code in 0x300..0x370 {
    accent = Char.of(u32(code)) else panic("these are the combining accents")
    expect scores("x{letter}x", "x{letter}{accent}x-shop.test") is [_]
  }
}

test "a mark's wide letters, ligatures and raised digits are plain ones in a name" {
  (title, name) = each(("ＩＢＭ", "ibm-shop.test"), ("Paciﬁc", "pacific.test"), ("H²O", "h2o.test"))
  expect scores(title, name) == [100]
  expect scores("H²O", "shop.test") == [] and scores(each("Acme™", "AcmeⓇ"), "acme.test") == [100]
}

test "every style of a plain letter or digit spells the same mark" {
  for c in characters(each(blocks)) {
    unstyled = unicode.nfkd("{c}")
    is_symbol = unicode.is_punctuation_or_symbol(c)
    if not is_symbol and unstyled.bytes.all(byte => byte.is_letter() or byte.is_digit()) {
      expect (c, scores("Ac{c}me", "ac{unstyled}me.test")) == (c, [100])
    }
  }
}

test "a German mark is found in the name that spells it with ss" {
  expect scores("Straße", "strasse.test") == [95]
}

test "a letter that's two joined together is a lookalike of the two, anywhere in a mark" {
  (joined, apart) = each(("ß", "ss"), ("æ", "ae"), ("œ", "oe"))
  word = "kseaosptrukso"[..each(1..=13)]
  for at in 0..=word.size {
    (one, other) = ("{word[..at]}{joined}{word[at..]}", "{word[..at]}{apart}{word[at..]}")
    expect scores(one, "{other}.test") is [_] and scores(other, "{one}.test") is [_]
    expect compare(samples.domain("{other}.test"), samples.mark_list([one])[0]) is some(found)
      and found.edits.map(change => change.kind) == [:lookalike, :ending]
  }
}

test "a Thai or Lao mark is whole in the name that spells its vowel as two characters" {
  (title, letters) = each(("ท\u{e33}ดี", "ท\u{e4d}\u{e32}ดี"), ("ຄ\u{eb3}ດີ", "ຄ\u{ecd}\u{eb2}ດີ"))
  expect scores(title, "{letters}.com") == [100]
  expect samples.mark_list([title])[0].letters == letters.char_list()
}

test "a Thai mark is whole in its Punycode name" {
  expect scores("ท\u{e33}ดี", "xn--l3cf5fn1j.net") == [100]
}

test "a mark is whole in the name that's registered for it, whatever letter that has to respell" {
  for c in characters(each(blocks)).filter(unicode.is_letter) {
    registered = unicode.nfkc("ac{c}me").replace(" ", "")
    if registered == "ac{c}me" { continue }
    expect (c, scores("Ac{c}me", "my-{registered}.test")) == (c, [100])
  }
}

// Keyboards have these, though a registered name can't.
test "a name that has two letters as one character is reported, wherever the mark is in it" {
  double = each("\u{e33}", "\u{eb3}", "ໜ", "ໝ", "և")
  title = each("{double}", "k{double}", "k{double}do", "k{double}".repeat(3), double.repeat(25))
  for before in ["", "my", "my-"] {
    for after in ["", "up", "-up"] { expect scores(title, "{before}{title}{after}.test") is [_] }
  }
}

test "a name that has a mark just as it's written isn't dropped" with scenarios {
  run_as_written()
  with_tool(() => {
    title = each("Col·legi", "コカ・コーラ", "دیجی\u{200c}کالا", "L’Oréal", "I♥NY")
    scenarios.write_file("marks", "mark,owner\n{title},Someone\n")
    printed = run_command("screen marks --backlog 0", input: "{title}.test").stdout
    expect printed.contains(".test: has the whole mark, in use")
  })
}

test "a mark's accented letter isn't taken for a separator" with scenarios {
  expect_example(Example {
    marks: ["Café,Café SA"],
    feed: ["café.test", "my-café.test", "ca-fé.test"],
    options: "--backlog 0",
    stdout: """
      Case 1: Café, held by Parkside Domains (2 names, 0 known to be in use)
        café.test: has the whole mark, not in use
          at 5, remove the ending ".test"
        my-café.test: has the whole mark, not in use
          at 1, remove the added "my-"
          at 8, remove the ending ".test"

      3 screened, 3 close: 2 in cases, 1 held by the mark's owner, 0 dropped

      """,
  })
}

test "a Thai mark's edits end at the spelling that's registered" with scenarios {
  expect_example(Example {
    marks: ["ท\u{e33}ดี,Thamdee Ltd"],
    feed: ["ท\u{e4d}\u{e32}ดี.com", "xn--l3cf5fn1j.net"],
    options: "--backlog 0",
    stdout: """
      Case 1: ท\u{e33}ดี, holder not disclosed (1 name, 1 known to be in use)
        ท\u{e4d}\u{e32}ดี.com: has the whole mark, in use
          at 6, remove the ending ".com"

      Case 2: ท\u{e33}ดี, held by Quickflip LLC (1 name, 0 known to be in use)
        ท\u{e4d}\u{e32}ดี.net (xn--l3cf5fn1j.net): has the whole mark, not in use
          at 6, remove the ending ".net"

      2 screened, 2 close: 2 in cases, 0 held by the mark's owner, 0 dropped

      """,
  })
}

test "one letter for two, or two for one, is a single edit" with scenarios {
  expect_example(Example {
    marks: ["Straße,Strasse AG", "Acme,Acme Corp", "և,Yev LLC"],
    feed: ["strasse.de", "acrne.com", "myևup.am"],
    stdout: """
      Case 2: Acme, holder not disclosed (1 name, 1 known to be in use)
        acrne.com: scores 93, in use
          at 3, replace the lookalike "rn" with "m"
          at 6, remove the ending ".com"

      Case 1: Straße, held by J. Mallory (1 name, 0 known to be in use)
        strasse.de: scores 95, not in use
          at 5, replace the lookalike "ss" with "ß" (U+00DF)
          at 8, remove the ending ".de"

      Case 3: և, held by J. Mallory (1 name, 0 known to be in use)
        myևup.am: scores 50, not in use
          at 1, remove the added "my"
          at 3, replace the lookalike "և" (U+0587) with "\u{565}\u{582}"
          at 4, remove the added "up"
          at 6, remove the ending ".am"

      3 screened, 3 close: 3 in cases, 0 held by the mark's owner, 0 dropped

      """,
  })
}

import server/scenarios { Peers }
import ./domains { text_of }
import ./main { Example, expect_example }
import ./matches { compare, score }
import ./plain
import ./samples
import ./service { Service }
import ./watchlist { Watchlist, expect_plain_scores }

with Peers = Service {}

fn ending_of(name: Str) -> Text {
  domain = domains.parse(name)
  text_of(domain.chars[domain.ending_at..])
}

test "an ending is two labels only if they're like co.uk, and follow another" {
  second = each("co", "com", "net", "org", "gov", "edu", "ac")
  expect ending_of("a.{second}.nz") == ".{second}.nz" and ending_of("{second}.nz") == ".nz"
  expect ending_of("a.{second}.{second}.nz") == ".{second}.nz"
  expect ending_of("a.ne.jp") == ".jp" and ending_of("a.x{second}.nz") == ".nz"
  for last in ["n", "nzl", "n2", "рф"] { expect ending_of("a.{second}.{last}") == ".{last}" }
}

test "the ending is only searched for a mark that has one" {
  expect score("flowers.shop", "Shop") is none
  expect score("estates.com", "Tesco") is none
  expect score(each("mystays.com", "stays-com.test"), "Stays.com") == 100
  expect score("st4ys.com", "Stays.com") == 96
}

test "only an exact mark runs into the ending" {
  expect score(each("1nstagr.am", "instagr.an", "myinstagr.am", "instagr.amp"), "Instagram") is none
  expect score(each("my_instagr.am", "my♥instagr.am", "in.sta-gr.am"), "Instagram") == 100
}

test "a mark that's whole before the ending is explained there, though it runs into it too" {
  found = compare(samples.domain("mytesco.tes.co"), samples.mark_list(["Tesco"])[0])
  expect found?.edits.map(change => text_of(change.from)) == ["my", ".tes", ".co"]
}

test "what follows a mark is added words up to the name's ending, and the ending from there" {
  (title, start) = each(("Acme", "acme"), ("Acme", "my.acm3"), ("Acme.co", "acme.co"))
  rest = each("", "m", "-", "-shop") + each("", ".com", ".evil.co") + each(".uk", ".xyz")
  found = compare(samples.domain(start + rest), samples.mark_list([title])[0])
    else panic("the name is close")

  cut = max(plain.stem_of(start + rest).size - start.size, 0)
  expected = [("added_words", rest[..cut]), ("ending", rest[cut..])]
  after = found.edits.filter(change => change.at >= start.size)
  expect after.map(change => "{change.kind.name} {text_of(change.from)}")
    == expected.filter(((_, text)) => text != "").map(((kind, text)) => "{kind} {text}")
}

test "wherever a mark lies around a name's ending, it scores as in a plain search" {
  middle = each("", ".co", ".com", ".net", ".org", ".gov", ".edu", ".ac", ".c0", ".co-", ".co.co")
  letters = middle.replace(".", "").replace("-", "")
  titles = ["tes{letters}", "tes{letters}uk", "tes{letters}u", "s{letters}", "{letters}uk", "co"]
  watchlist = Watchlist(samples.mark_list(titles.map(title => title[..])))
  for first in ["tes", "my-tes", "my.tes", "estates", "te-s", "tes-", "tse", "co", "x--", "tesco"] {
    for last in ["uk", "co", "com", "u", "u0", "uñ", "ñ", "-uk", "uk-", "u-k"] {
      _ = expect_plain_scores(watchlist, "{first}{middle}.{last}")
    }
  }
}

test "an ending such as .co.uk doesn't complete a mark" with scenarios {
  expect_example(Example {
    marks: ["Tesco,Tesco Stores Ltd", "Cisco,Cisco Systems", "Viacom,Viacom Inc", "Shop,Shop Ltd"],
    feed: [
      "estates.co.uk", "francis.co.uk", "bolivia.com.br", "plates.co.nz", "estates.co",
      "tes.com.au", "flowers.shop",
    ],
    stdout: "7 screened, 0 close: 0 in cases, 0 held by the mark's owner, 0 dropped\n",
  })
}

test "a match before an ending such as .co.uk is explained as any other" with scenarios {
  expect_example(Example {
    marks: ["Tesco,Tesco Stores Ltd", "Stays.com,Stays BV"],
    feed: ["tesco.co.uk", "tecso.co.uk", "tesco-shop.com.au", "mystays.com.au"],
    stdout: """
      Case 1: Tesco, held by J. Mallory (1 name, 1 known to be in use)
        tesco.co.uk: has the whole mark, in use
          at 6, remove the ending ".co.uk"

      Case 2: Tesco, held by Quickflip LLC (2 names, 1 known to be in use)
        tesco-shop.com.au: has the whole mark, in use
          at 6, remove the added "-shop"
          at 11, remove the ending ".com.au"
        tecso.co.uk: scores 61, not in use
          at 3, swap "cs" to "sc"
          at 6, remove the ending ".co.uk"

      Case 3: Stays.com, held by Parkside Domains (1 name, 1 known to be in use)
        mystays.com.au: has the whole mark, in use
          at 1, remove the added "my"
          at 8, remove the separator "."
          at 12, remove the ending ".au"

      4 screened, 4 close: 4 in cases, 0 held by the mark's owner, 0 dropped

      """,
  })
}

test "a mark that runs into the ending is whole, and isn't dropped" with scenarios {
  expect_example(Example {
    marks: ["Instagram,Instagram LLC", "Tesco,Tesco Stores Ltd"],
    feed: ["instagr.am", "my-instagr.am", "tes.co", "tes.co.uk"],
    options: "--backlog 0",
    stdout: """
      Case 1: Instagram, holder not disclosed (1 name, 1 known to be in use)
        my-instagr.am: has the whole mark, in use
          at 1, remove the added "my-"
          at 11, remove the separator "."

      Case 2: Tesco, held by Quickflip LLC (2 names, 0 known to be in use)
        tes.co: has the whole mark, not in use
          at 4, remove the separator "."
        tes.co.uk: has the whole mark, not in use
          at 4, remove the separator "."
          at 7, remove the ending ".uk"

      4 screened, 4 close: 3 in cases, 1 held by the mark's owner, 0 dropped

      """,
  })
}

test "co is only part of the ending between a label and two letters" with scenarios {
  expect_example(Example {
    marks: ["Co,Co Ltd", "Tesco,Tesco Stores Ltd"],
    feed: ["co.uk", "flowers.co.uk", "estates.co.example"],
    stdout: """
      Case 1: Co, held by J. Mallory (2 names, 1 known to be in use)
        estates.co.example: has the whole mark, in use
          at 1, remove the added "estates."
          at 11, remove the ending ".example"
        co.uk: has the whole mark, not in use
          at 3, remove the ending ".uk"

      Case 2: Tesco, held by J. Mallory (1 name, 1 known to be in use)
        estates.co.example: has the whole mark, in use
          at 1, remove the added "esta"
          at 8, remove the separator "."
          at 11, remove the ending ".example"

      3 screened, 2 close: 2 in cases, 0 held by the mark's owner, 0 dropped

      """,
  })
}

test "labels between the mark and the ending are added words" with scenarios {
  expect_example(Example {
    marks: ["PayPal,PayPal Inc"],
    feed: ["paypal.com.secure-login.xyz", "paypal-help.evil.com", "paypa1.evil.co.uk"],
    stdout: """
      Case 1: PayPal, held by Quickflip LLC (1 name, 1 known to be in use)
        paypal.com.secure-login.xyz: has the whole mark, in use
          at 7, remove the added ".com.secure-login"
          at 24, remove the ending ".xyz"

      Case 2: PayPal, holder not disclosed (2 names, 1 known to be in use)
        paypa1.evil.co.uk: scores 95, in use
          at 6, replace the lookalike "1" with "l"
          at 7, remove the added ".evil"
          at 12, remove the ending ".co.uk"
        paypal-help.evil.com: has the whole mark, not in use
          at 7, remove the added "-help.evil"
          at 17, remove the ending ".com"

      3 screened, 3 close: 3 in cases, 0 held by the mark's owner, 0 dropped

      """,
  })
}

test "only the ending, or what the mark leaves of it, is called the ending" with scenarios {
  events = [
    `{"event":"filed","case":1,"name":"tes.co.uk","registered":"tes.co.uk",`
      + `"mark":"Tesco","mark_letters":"tesco","score":100,`
      + `"lookup":{"confirmed":{"holder":"Quickflip LLC","in_use":false}},`
      + `"edits":[{"kind":"separator","at":3,"from":".","to":""},`
      + `{"kind":"ending","at":6,"from":".uk","to":""}]}`,
    `{"event":"filed","case":2,"name":"tes.co.evil.xyz","registered":"tes.co.evil.xyz",`
      + `"mark":"Tesco","mark_letters":"tesco","score":100,`
      + `"lookup":{"confirmed":{"holder":"J. Mallory","in_use":false}},`
      + `"edits":[{"kind":"separator","at":3,"from":".","to":""},`
      + `{"kind":"added_words","at":6,"from":".evil","to":""},`
      + `{"kind":"ending","at":11,"from":".xyz","to":""}]}`,
    `{"event":"filed","case":3,"name":"tesco.ne.jp","registered":"tesco.ne.jp",`
      + `"mark":"Tesco","mark_letters":"tesco","score":100,`
      + `"lookup":{"confirmed":{"holder":"Parkside Domains","in_use":true}},`
      + `"edits":[{"kind":"added_words","at":5,"from":".ne","to":""},`
      + `{"kind":"ending","at":8,"from":".jp","to":""}]}`,
    `{"event":"summary","screened":3,"malformed":0,"close":3,"filed":3,"owned":0,` + `"dropped":0}`,
  ]

  expect_example(Example {
    marks: ["Tesco,Tesco Stores Ltd", "Stays.com,Stays BV"],
    feed: ["tes.co.uk", "tes.co.evil.xyz", "tesco.ne.jp"],
    options: "--json",
    stdout: events.join("\n") + "\n",
  })
}

test "labels after the mark cost nothing, unlike those before it and other added words"
    with scenarios {
  expect_example(Example {
    marks: ["PayPal,PayPal Inc", "Acme.co,Acme Corp"],
    feed: [
      "paypal-.com", "paypa1.evil.net", "evil.paypa1.com", "paypa1-evil.com", "paypa1evil.com",
      "acme.com",
    ],
    stdout: """
      Case 3: PayPal, held by J. Mallory (1 name, 1 known to be in use)
        evil.paypa1.com: scores 91, in use
          at 1, remove the added "evil."
          at 11, replace the lookalike "1" with "l"
          at 12, remove the ending ".com"

      Case 2: PayPal, held by Parkside Domains (2 names, 1 known to be in use)
        paypa1-evil.com: scores 91, in use
          at 6, replace the lookalike "1" with "l"
          at 7, remove the added "-evil"
          at 12, remove the ending ".com"
        paypa1.evil.net: scores 95, not in use
          at 6, replace the lookalike "1" with "l"
          at 7, remove the added ".evil"
          at 12, remove the ending ".net"

      Case 1: PayPal, held by Quickflip LLC (2 names, 1 known to be in use)
        paypa1evil.com: scores 86, in use
          at 6, replace the lookalike "1" with "l"
          at 7, remove the added "evil"
          at 11, remove the ending ".com"
        paypal-.com: has the whole mark, not in use
          at 7, remove the added "-"
          at 8, remove the ending ".com"

      Case 4: Acme.co, held by Quickflip LLC (1 name, 0 known to be in use)
        acme.com: has the whole mark, not in use
          at 5, remove the separator "."
          at 8, remove the ending "m"

      6 screened, 6 close: 6 in cases, 0 held by the mark's owner, 0 dropped

      """,
  })
}

// Swaps that move an accented letter or another lookalike.
import server/scenarios { Peers }
import ./domains
import ./main { Example, expect_example }
import ./samples
import ./service { Service }
import ./watchlist { Watchlist }

with Peers = Service {}

// The start of an alphabet, with an accent on the letters at these positions.
fn accented_at(size: Int, positions: [Int]) -> List<Char> {
  (bare, accented) = ("acdghjkmoprstuyz".char_list(), "áçďğĥĵķḿóṕřšťúýž".char_list())
  List.filled_by(size, at => if positions.has(at) { accented[at] } else { bare[at] })
}

test "a swap scores the same whichever letters are lookalikes, in the name or in the mark" {
  (size, count, is_mark_accented) = (each(4..=16), each(1, 2), each(false, true))
  var scores = List<List<Int>>()
  for first in 0..=size - count {
    var mark = accented_at(size, List.filled_by(count, n => first + n))
    var stem = accented_at(size, [])
    if not is_mark_accented { swap(edit mark, edit stem) }
    watchlist = Watchlist(samples.mark_list([domains.text_of(mark)]))
    for at in 1..size {
      var swapped = copy stem
      swapped.swap(at - 1, at)
      found = watchlist.screen(samples.domain("{domains.text_of(swapped)}.test"))
      scores.push_unique(found.map(each => Int(each.score)))
    }
  }

  expect scores is [score] and score.is_empty() == (size == 4 and count == 2)
}

test "a swap may move a letter that has lost its accent" with scenarios {
  expect_example(Example {
    marks: ["Pokémon,Nintendo"],
    feed: ["pokmeon.com", "poekmon.com", "pkoemon.com", "opkmeon.com"],
    stdout: """
      Case 1: Pokémon, held by Quickflip LLC (1 name, 1 known to be in use)
        pokmeon.com: scores 64, in use
          at 4, swap "me" to "ém"
          at 8, remove the ending ".com"

      Case 2: Pokémon, holder not disclosed (2 names, 1 known to be in use)
        poekmon.com: scores 64, in use
          at 3, swap "ek" to "ké"
          at 8, remove the ending ".com"
        pkoemon.com: scores 64, not in use
          at 2, swap "ko" to "ok"
          at 4, replace the lookalike "e" with "é" (U+00E9)
          at 8, remove the ending ".com"

      4 screened, 3 close: 3 in cases, 0 held by the mark's owner, 0 dropped

      """,
  })
}

test "a swap may move a lookalike" with scenarios {
  expect_example(Example {
    marks: ["Google,Google LLC", "ING,ING Groep"],
    feed: ["goo1ge.com", "g0o1ge.com", "nlg.com"],
    stdout: """
      Case 2: Google, holder not disclosed (1 name, 1 known to be in use)
        g0o1ge.com: scores 59, in use
          at 2, replace the lookalike "0" with "o"
          at 4, swap "1g" to "gl"
          at 7, remove the ending ".com"

      Case 1: Google, held by Parkside Domains (1 name, 0 known to be in use)
        goo1ge.com: scores 64, not in use
          at 4, swap "1g" to "gl"
          at 7, remove the ending ".com"

      3 screened, 2 close: 2 in cases, 0 held by the mark's owner, 0 dropped

      """,
  })
}

test "--json shows a swap that moves a lookalike as one edit" with scenarios {
  events = [
    `{"event":"owned","name":"citreon.com","registered":"citreon.com",`
      + `"mark":"Citroën","mark_letters":"citroën","score":64,`
      + `"lookup":{"confirmed":{"holder":"stellantis","in_use":false}},`
      + `"edits":[{"kind":"swapped","at":4,"from":"eo","to":"oë"},`
      + `{"kind":"ending","at":7,"from":".com","to":""}]}`,
    `{"event":"summary","screened":1,"malformed":0,"close":1,"filed":0,"owned":1,` + `"dropped":0}`,
  ]

  expect_example(Example {
    marks: ["Citroën,Stellantis"],
    feed: ["citreon.com"],
    options: "--json",
    stdout: events.join("\n") + "\n",
  })
}

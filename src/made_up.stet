// A made-up feed and lookup service, so that the program can be tried with nothing else.
import random { Rng }
import sha256
import tasks
import ./domains { text_of }
import ./findings { Registration }
import ./marks { Mark }
import ./registry { Record, Registry }
import ./watchlist { Watchlist }

const names_per_imitation = 50
const lookup_time = 800ms

const words: List<Text> =
  "shop login pay help my secure deals cloud garden studio".words().map(word => "{word}")

const endings: List<Text> = ["test", "example", "invalid"]
const squatters: List<Text> = ["Parkside Domains", "J. Mallory", "Quickflip LLC"]

const disguises: List<(Text, Text)> = [
  ("o", "0"),
  ("l", "1"),
  ("i", "l"),
  ("e", "3"),
  ("m", "rn"),
  ("w", "vv"),
  ("a", "\u{430}"),
  ("e", "é"),
]

// Returns a name for the feed. A few imitate one of the marks.
pub fn name(edit rng: Rng, marks: [Frozen<Mark>]) -> Text {
  ending = pick(edit rng, endings)
  if rng.below(names_per_imitation) == 0 {
    stem = imitation(edit rng, pick(edit rng, marks).letters)
    imitated = "{with_word(edit rng, stem)}.{ending}"
    if is_name(imitated) { return imitated }  // A mark can be too long for a name.
  }

  stem = nonsense(edit rng)
  "{with_word(edit rng, stem)}.{ending}"
}

fn is_name(text: Str) -> Bool {
  _ = domains.parse(text) catch _ { return false }
  true
}

fn pick<T: Copy>(edit rng: Rng, choices: [T]) -> T { choices[rng.below(choices.size)] }

fn nonsense(edit rng: Rng) -> Text {
  var text = ""
  for _ in 0..3 + rng.below(3) {
    text.push_char(Char(pick(edit rng, "bcdfghklmnprstvz".bytes)))
    text.push_char(Char(pick(edit rng, "aeiou".bytes)))
  }

  text
}

fn imitation(edit rng: Rng, take letters: List<Char>) -> Text {
  at = rng.below(letters.size)
  match rng.below(6) {
    0 => {}
    1 if at > 0 => letters.swap(at - 1, at)
    2 if at > 0 => _ = letters.remove(at)
    3 => letters.insert(at, letters[at])
    else => {
      (plain, disguise) = pick(edit rng, disguises)
      return text_of(letters).replace(plain, disguise)
    }
  }

  text_of(letters)
}

fn with_word(edit rng: Rng, stem: Str) -> Text {
  word = pick(edit rng, words)
  pick(edit rng, ["{stem}", "{word}-{stem}", "{stem}-{word}", "{stem}{word}"])
}

// It always gives the same answer about a name.
pub type MadeUpRegistry { watchlist: Frozen<Watchlist> }

pub fn MadeUpRegistry.new(watchlist: Frozen<Watchlist>) -> MadeUpRegistry {
  MadeUpRegistry { watchlist }
}

pub MadeUpRegistry is Registry {
  fn look_up(self, names: [Text]) -> Registry.look_up {
    if tasks.sleep(lookup_time) is not :woke { return :unavailable("it was interrupted") }
    var records = Map<Text, Record>()
    for registered in names {
      if not tasks.yield_now() { return :unavailable("it was interrupted") }
      records[registered] = :readable(@registration(registered)) catch problem {
        return :refused("{problem.message}")
      }
    }

    :records(records)
  }
}

fn MadeUpRegistry.registration(self, registered: Str) -> Registration {
  domain = Frozen.of(domains.parse(registered))
  var rng = random.new(sha256.sha256(registered)[0])
  holder: Text? = match rng.below(5) {
    0 if @watchlist.screen(domain).first() is some(first) => first.mark.owners[0]
    1 => none
    else => pick(edit rng, squatters)
  }

  Registration { holder, in_use: rng.below(2) == 0 }
}

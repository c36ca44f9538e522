// Values that the tests of several modules start from.
import ./domains { Domain }
import ./findings { Finding, Registration }
import ./marks { Mark }
import ./suspects { Suspect }
import ./vocabulary
import ./watchlist { Watchlist }

pub fn domain(name: Str) -> Frozen<Domain> { Frozen.of(domains.parse(name)) }

// Acme is owned by "Acme Ltd", and so on.
pub fn mark_list(titles: [Str]) -> List<Frozen<Mark>> {
  marks.parse("mark,owner\n" + titles.map(title => "{title},{title} Ltd\n").join(""))
}

// The name has to be close to Acme or Northwind. It has Acme by coincidence in "pacmen".
pub fn suspect(name: Str) -> Suspect {
  parsed = domain(name)
  watchlist = Watchlist(mark_list(["Acme", "Northwind"]), vocabulary.parse("pacmen"))
  Suspect.of(parsed, watchlist.screen(parsed)) else panic("the name is close to a mark")
}

pub fn held_by(holder: Text?, in_use: Bool = false) -> Finding {
  :confirmed(Registration { holder, in_use })
}

// There are few of these, so that generated names and marks often look alike.
pub table Letter | text: Str {
  r              | "r"
  n              | "n"
  m              | "m"
  v              | "v"
  w              | "w"
  c              | "c"
  l              | "l"
  d              | "d"
  o              | "o"
  zero           | "0"
  accented_n     | "ñ"
  han            | "中"
}

pub type Word = List<Letter> where 1 <= it.size <= 16
pub type Slips = List<Slip> where it.size <= 4

pub type Slip =
  | insert(u8, Letter)
  | remove(u8)
  | change(u8, Letter)
  | swap(u8)
  | hyphen(u8)
  | join
  | split

pub fn spelled(word: [Letter]) -> Text { word.map(letter => letter.text).join("") }

// Returns a domain name that has these slips in the word.
pub fn misspelled(word: Word, slips: Slips) -> Text {
  var text = spelled(word)
  for slip in slips { text = with_slip(text, slip) }
  if text.is_empty() { "x.test" } else { "{text}.test" }
}

fn with_slip(text: Str, slip: Slip) -> Text {
  var chars = text.char_list()
  size = chars.size
  if size == 0 { return text }
  match slip {
    :insert(at, letter) => chars.insert(Int(at) % (size + 1), letter.text.char_list()[0])
    :remove(at) => _ = chars.remove(Int(at) % size)
    :change(at, letter) => chars[Int(at) % size] = letter.text.char_list()[0]
    :swap(at) => chars.swap(Int(at) % size, (Int(at) + 1) % size)
    :hyphen(at) => chars.insert(Int(at) % (size + 1), '-')
    :join => return text.replace("rn", "m").replace("vv", "w").replace("cl", "d")
    :split => return text.replace("m", "rn").replace("w", "vv").replace("d", "cl")
  }

  domains.text_of(chars)
}

// A feed that has 12 names with the whole mark, 12 lookalikes, 12 typos and 12 of the owner's.
pub fn flood() -> Text {
  List.filled_by(12, n => "acne.t{n}\nacm3.t{n}\nacme.t{n}\nacme{n}.org\n").join("")
}

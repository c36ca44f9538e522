// The list of trademarks, and who owns each.
import csv
import unicode

// A mark's position in the list.
pub type MarkId = Size

pub data Mark {
  id: MarkId,
  title: Text,

  // The mark as a domain name would spell it, such as "bluefinch" for "Blue Finch®".
  letters: List<Char>,

  // Whether the mark is itself a domain name, such as "Stays.com".
  has_ending: Bool,

  // The `holder_key` of each name that the owner registers domains under.
  owners: List<Text>,
} where letters.size > 0

pub data InvalidList { reason: Text }

data Row is csv.Csv { mark: Title, owner: Owner }
type Title = Text where not letters_of(it).is_empty(), "needs a letter or a digit"
type Owner = Text where not unicode.trim(it).is_empty(), "can't be blank"

// Reads CSV with the columns mark and owner. A mark that's repeated has each of its rows' owners.
pub fn parse(text: Str) -> List<Frozen<Mark>> {
  rows = csv.decode<Row>(text, ',') catch e { fail InvalidList { reason: "{e}" } }
  if rows.is_empty() { fail InvalidList { reason: "it has no marks" } }

  var marks = List<Frozen<Mark>>()
  by_spelling = rows.group_by(row => (letters_of(row.mark), looks_like_domain(row.mark)))
  for (letters, has_ending), group in by_spelling {
    title = unicode.trim(group[0].mark)
    owners = group.map(row => holder_key(row.owner))
    marks.push(Frozen.of(Mark { id: marks.size, title, letters, has_ending, owners }))
  }

  marks
}

// Holders are compared whatever their case, but never by resemblance, which a squatter could fake.
pub fn holder_key(holder: Str) -> Text { unicode.name_key(holder) }

fn letters_of(title: Str) -> List<Char> {
  unicode.nfc(unicode.lower(title)).char_list().filter(is_spelled)
}

fn is_spelled(c: Char) -> Bool {
  is_combining = unicode.category(c) is :nonspacing_mark | :spacing_mark
  (unicode.is_letter(c) or unicode.is_digit(c) or is_combining)
    and not unicode.is_default_ignorable(c)
}

fn looks_like_domain(title: Str) -> Bool {
  (_, some(ending)) = unicode.trim(title).cut_last('.') else return false
  not ending.has(' ') and letters_of(ending).count(unicode.is_letter) >= 2
}

// The list of trademarks, and who owns each.
import csv
import unicode
import ./spelling { has_no_separator, letters_of }

// A mark's position in the list.
pub type MarkId = Size

pub type Mark {
  pub readonly id: MarkId,
  pub readonly title: Text,

  // The mark as a domain name would spell it, such as "bluefinch" for "Blue Finch®".
  pub readonly letters: List<Char>,

  // Whether any of its rows has it as a domain name, such as "Stays.com".
  pub readonly has_ending: Bool,

  // The `holder_key` of each name that the owner registers domains under.
  pub readonly owners: List<Text>,
} where letters.size > 0
  claim has_no_separator(@letters)

pub data InvalidList { reason: Text }

data Row is csv.Csv { mark: Title, owner: Owner }
type Title = Text where not letters_of(it).is_empty(), "needs a letter or a digit"
type Owner = Text where not unicode.trim(it).is_empty(), "can't be blank"

// A row, in the form that's compared.
type Listing { title: Text, letters: List<Char>, has_ending: Bool, owner: Text }
  claim has_no_separator(@letters)

spec fn is_about(listing: Listing, mark: Mark) -> Bool { listing.letters == mark.letters }

// Every row's owner reaches that row's mark, and a mark has no other owners.
spec fn has_listed_owners(marks: [Frozen<Mark>], listings: [Listing]) -> Bool {
  (every listing in listings {
    any mark in marks { is_about(listing, mark.value) }
  })
    and every mark in marks {
      mark.owners
        == listings.filter(listing => is_about(listing, mark.value)).map(listing => listing.owner)
    }
}

// Reads CSV with the columns mark and owner. A mark that's repeated has each of its rows' owners.
pub fn parse(text: Str) -> List<Frozen<Mark>> {
  claim if succeeds {
    csv.decode<Row>(text, ',') returns rows and has_listed_owners(result, rows.map(listing_of))
  }

  // Cases tell marks apart by their ids.
  claim if succeeds {
    every position, mark in result { mark.id == position }
  }

  rows = csv.decode<Row>(text, ',') catch e { fail InvalidList { reason: "{e}" } }
  if rows.is_empty() { fail InvalidList { reason: "it has no marks" } }
  pooled(rows.map(listing_of))
}

fn listing_of(row: Row) -> Listing {
  claim result.owner == holder_key(row.owner)

  Listing {
    title: unicode.trim(row.mark),
    letters: letters_of(row.mark),
    has_ending: looks_like_domain(row.mark),
    owner: holder_key(row.owner),
  }
}

fn pooled(listings: [Listing]) -> List<Frozen<Mark>> {
  claim has_listed_owners(result, listings)
  claim every position, mark in result { mark.id == position }

  // A mark's ending isn't lost by pooling it with a row that has none.
  claim every mark in result {
    mark.has_ending
      == any listing in listings { is_about(listing, mark.value) and listing.has_ending }
  }

  groups = listings.group_by(listing => listing.letters).entry_list()
  marks = List.filled_by(groups.size, id => Frozen.of(mark_of(id, groups[id].value)))
  prove every id, mark in marks {
    groups[id].value == listings.filter(listing => is_about(listing, mark.value))
  } by {
    filter_same(
      listings,
      listing => is_about(listing, mark.value),
      listing => listing.letters == groups[id].key,
    )
  }

  marks
}

fn mark_of(id: MarkId, group: [Listing]) -> Mark {
  Listing { title, letters, .. } = group[0]
  has_ending = group.any(listing => listing.has_ending)
  Mark { id, title, letters, has_ending, owners: group.map(listing => listing.owner) }
}

// Holders are compared whatever their case, but never by resemblance, which a squatter could fake.
pub fn holder_key(holder: Str) -> Text { unicode.name_key(holder) }

fn looks_like_domain(title: Str) -> Bool {
  (_, some(ending)) = unicode.trim(title).cut_last('.') else return false
  not ending.has(' ') and letters_of(ending).count(unicode.is_letter) >= 2
}

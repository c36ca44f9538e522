// What it is for a name to have a whole mark, and how much of the name is searched for one.
part proofs/whole_marks

import ./domains { Domain }
import ./endings { end_in_ending, run_into_ending_occurs, runs_into_ending }
import ./marks { Mark }
import ./spelling {
  has_no_separator, has_run, letters_in, occurs_in, part_occurs, separates, spells,
  without_separators,
}

// The mark's letters are all there in a row, perhaps with separators between them. The name's
// ending is only searched if the mark has one too, or a mark such as Shop would be in every .shop
// name.
pub spec fn contains_whole(domain: Domain, mark: Mark) -> Bool {
  claim if is_written_in(domain, mark) { result } by {
    written_mark_occurs(domain.chars[..domain.ending_at], mark.letters)
  }

  searched = if mark.has_ending { domain.chars[..] } else { domain.chars[..domain.ending_at] }
  occurs_in(mark.letters, letters_in(searched))
    or any end in domain.ending_at + 1..domain.chars.size + 1 {
      runs_into_ending(domain, end, mark.letters)
    }
}

// The mark's letters are in a row before the ending, with at most hyphens, underscores and dots
// between them. This is whole in any script, whatever else the program takes for a separator.
spec fn is_written_in(domain: Domain, mark: Mark) -> Bool {
  occurs_in(mark.letters, without_punctuation(domain.chars[..domain.ending_at]))
}

spec fn without_punctuation(name: [Char]) -> [Char] { name.filter(c => c is not '-' | '_' | '.') }

// Returns how much of the name to look for the mark in. A mark without an ending is only followed
// into the name's if that's the one place where it's whole.
pub fn searched_size(domain: Domain, mark: Mark) -> Size {
  claim result <= domain.chars.size
  claim contains_whole(domain, mark) == occurs_in(mark.letters, letters_in(domain.chars[..result]))

  prove if contains_whole(domain, mark) { occurs_in(mark.letters, letters_in(domain.chars)) } by {
    whole_mark_occurs(domain, mark)
  }

  if mark.has_ending { return domain.chars.size }
  end = end_in_ending(domain, mark.letters) else return domain.ending_at
  is_whole_before = has_run(without_separators(domain.chars[..domain.ending_at]), mark.letters)
  proof run_into_ending_occurs(domain, end, mark.letters, end)
  if is_whole_before { domain.ending_at } else { end }
}

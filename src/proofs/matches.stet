// Why the alignment and the index see every whole mark, and why it's explained with no typo.
part of matches

proof fn whole_mark_is_reached(name: [Char], searched: Int, mark: [Char]) {
  require 0 <= searched <= name.size
  claim if occurs_in(mark, letters_in(name[..searched])) {
    any end in 0..searched + 1 { reaches(name, end, mark, mark.size) }
  }

  decreases searched

  last_letters_are_reached(name, searched, mark, mark.size)
  if searched > 0 { whole_mark_is_reached(name, searched - 1, mark) }
}

proof fn last_letters_are_reached(name: [Char], end: Int, mark: [Char], size: Int) {
  require 0 <= end <= name.size and 0 <= size <= mark.size

  spec letters = letters_in(name[..end])
  claim if size <= letters.size and spells(letters[letters.size - size..], mark[..size]) {
    reaches(name, end, mark, size)
  }

  decreases end

  if end > 0 and size > 0 {
    last_letters_are_reached(name, end - 1, mark, size)
    last_letters_are_reached(name, end - 1, mark, size - 1)
  }
}

proof fn run_into_ending_occurs(domain: Domain, end: Int, mark: [Char], searched: Int) {
  require runs_into_ending(domain, end, mark) and end <= searched <= domain.chars.size
  claim occurs_in(mark, letters_in(domain.chars[..searched]))

  name = domain.chars
  prove every start in 0..domain.ending_at {
    if spells(letters_in(name[start..end]), mark) { occurs_in(mark, letters_in(name[..searched])) }
  } by {
    prove name[..searched] == name[..start] + name[start..end] + name[end..searched]
    at = letters_in(name[..start]).size
    prove letters_in(name[..searched])
      == letters_in(name[..start]) + letters_in(name[start..end]) + letters_in(name[end..searched])
    prove spells(letters_in(name[..searched])[at..at + mark.size], mark)
  }
}

pub proof fn whole_mark_occurs(domain: Domain, mark: Mark) {
  require contains_whole(domain, mark)
  claim occurs_in(mark.letters, letters_in(domain.chars))

  prove every end in domain.ending_at + 1..domain.chars.size + 1 {
    if runs_into_ending(domain, end, mark.letters) {
      occurs_in(mark.letters, letters_in(domain.chars))
    }
  } by {
    run_into_ending_occurs(domain, end, mark.letters, domain.chars.size)
  }
}

// Why the alignment and the index see every whole mark, and why it's explained with no typo.
part of matches

proof fn whole_mark_is_reached(name: [Char], searched: Int, mark: [Char]) {
  require 0 <= searched <= name.size
  claim if occurs_in(mark, letters_in(name[..searched])) {
    any end in 0..searched + 1 { reaches(name, end, mark, mark.size) }
  }

  decreases searched

  last_letters_are_reached(name, searched, mark, mark.size)
  if searched > 0 { whole_mark_is_reached(name, searched - 1, mark) }
}

proof fn last_letters_are_reached(name: [Char], end: Int, mark: [Char], size: Int) {
  require 0 <= end <= name.size and 0 <= size <= mark.size

  spec letters = letters_in(name[..end])
  claim if size <= letters.size and spells(letters[letters.size - size..], mark[..size]) {
    reaches(name, end, mark, size)
  }

  decreases end

  if end > 0 and size > 0 {
    last_letters_are_reached(name, end - 1, mark, size)
    last_letters_are_reached(name, end - 1, mark, size - 1)
  }
}

proof fn run_into_ending_occurs(domain: Domain, end: Int, mark: [Char], searched: Int) {
  require runs_into_ending(domain, end, mark) and end <= searched <= domain.chars.size
  claim occurs_in(mark, letters_in(domain.chars[..searched]))

  name = domain.chars
  prove every start in 0..domain.ending_at {
    if spells(letters_in(name[start..end]), mark) { occurs_in(mark, letters_in(name[..searched])) }
  } by {
    part_occurs(name[..searched], start, end, mark)
  }
}

pub proof fn whole_mark_occurs(domain: Domain, mark: Mark) {
  require contains_whole(domain, mark)
  claim occurs_in(mark.letters, letters_in(domain.chars))

  prove every end in domain.ending_at + 1..domain.chars.size + 1 {
    if runs_into_ending(domain, end, mark.letters) {
      occurs_in(mark.letters, letters_in(domain.chars))
    }
  } by {
    run_into_ending_occurs(domain, end, mark.letters, domain.chars.size)
  }
}

proof fn written_mark_occurs(name: [Char], mark: [Char]) {
  require has_no_separator(mark)
  claim if occurs_in(mark, without_punctuation(name)) { occurs_in(mark, letters_in(name)) }

  written = without_punctuation(name)
  punctuation_has_no_letters(name)
  prove every at in 0..written.size - mark.size + 1 {
    if spells(written[at..at + mark.size], mark) { occurs_in(mark, letters_in(written)) }
  } by {
    run = written[at..at + mark.size]
    prove every c in run { not separates(c) }
    filter_all(run, c => not separates(c))
    part_occurs(written, at, at + mark.size, mark)
  }
}

proof fn punctuation_has_no_letters(name: [Char]) {
  claim letters_in(without_punctuation(name)) == letters_in(name)

  if name.size > 0 { punctuation_has_no_letters(name[..name.size - 1]) }
}

// Why a name's letters have every whole mark in a row, and why a mark that's written out is whole.
part of whole_marks

pub proof fn whole_mark_occurs(domain: Domain, mark: Mark) {
  require contains_whole(domain, mark)
  claim occurs_in(mark.letters, letters_in(domain.chars))

  prove every end in domain.ending_at + 1..domain.chars.size + 1 {
    if runs_into_ending(domain, end, mark.letters) {
      occurs_in(mark.letters, letters_in(domain.chars))
    }
  } by {
    run_into_ending_occurs(domain, end, mark.letters, domain.chars.size)
  }
}

proof fn written_mark_occurs(name: [Char], mark: [Char]) {
  require has_no_separator(mark)
  claim if occurs_in(mark, without_punctuation(name)) { occurs_in(mark, letters_in(name)) }

  written = without_punctuation(name)
  punctuation_has_no_letters(name)
  prove every at in 0..written.size - mark.size + 1 {
    if spells(written[at..at + mark.size], mark) { occurs_in(mark, letters_in(written)) }
  } by {
    run = written[at..at + mark.size]
    prove every c in run { not separates(c) }
    filter_all(run, c => not separates(c))
    part_occurs(written, at, at + mark.size, mark)
  }
}

proof fn punctuation_has_no_letters(name: [Char]) {
  claim letters_in(without_punctuation(name)) == letters_in(name)

  if name.size > 0 { punctuation_has_no_letters(name[..name.size - 1]) }
}

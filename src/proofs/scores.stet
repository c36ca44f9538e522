// Why the alignment sees every whole mark, so that it's explained with no typo.
part of scores

proof fn whole_mark_is_reached(name: [Char], searched: Int, mark: [Char]) {
  require 0 <= searched <= name.size
  claim if occurs_in(mark, letters_in(name[..searched])) {
    any end in 0..searched + 1 { reaches(name, end, mark, mark.size) }
  }

  decreases searched

  last_letters_are_reached(name, searched, mark, mark.size)
  if searched > 0 { whole_mark_is_reached(name, searched - 1, mark) }
}

proof fn last_letters_are_reached(name: [Char], end: Int, mark: [Char], size: Int) {
  require 0 <= end <= name.size and 0 <= size <= mark.size

  spec letters = letters_in(name[..end])
  claim if size <= letters.size and spells(letters[letters.size - size..], mark[..size]) {
    reaches(name, end, mark, size)
  }

  decreases end

  if end > 0 and size > 0 {
    last_letters_are_reached(name, end - 1, mark, size)
    last_letters_are_reached(name, end - 1, mark, size - 1)
  }
}

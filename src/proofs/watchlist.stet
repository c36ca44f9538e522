// Why the index picks every mark that a name contains.
part of watchlist

// This is `shape`, with a value even if that call shouldn't return.
spec fn shape_of(c: Char) -> Char {
  if shape(c) returns _ { shape(c) } else { c }
}

spec fn shapes_of(letters: [Char]) -> [Char] { letters.map(shape_of) }

// One of the tries has the mark, or at least a start of it.
spec fn is_indexed(first: Trie, second: Trie, word: [Char], id: MarkId) -> Bool {
  any size in 1..word.size + 1 {
    first.holds(word[..size], id) or second.holds(word[..size], id)
  }
}

proof fn whole_mark_is_found(watchlist: Watchlist, domain: Domain, id: MarkId, found: [MarkId]) {
  spec name = shapes_of(letters_in(domain.chars))

  require id < watchlist.marks.size and contains_whole(domain, watchlist.marks[id].value)
  require every start in 0..name.size {
    watchlist.without_typos.are_found(0, name[start..], found)
      and watchlist.within_one_typo.are_found(0, name[start..], found)
  }

  claim found.has(id)

  whole_marks.whole_mark_occurs(domain, watchlist.marks[id].value)
  mark = watchlist.marks[id].letters
  letters = letters_in(domain.chars)
  prove every at in 0..letters.size - mark.size + 1 {
    if spells(letters[at..at + mark.size], mark) { found.has(id) }
  } by {
    prove every size in 1..mark.size + 1 { name[at..][..size] == shapes_of(mark)[..size] }
  }
}

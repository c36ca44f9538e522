import random

// There's a shape for every bit of a node's branches, and each of the last 38 shares its bit.
fn alphabet() -> List<Char> {
  "abcdefghijklmnopqrstuvwxyz".char_list()
    + List.filled_by(76, n => Char.of(u32(0x4e00 + n)) else panic("these are Han characters"))
}

test "every branch keeps its word, whatever order the others are added in" {
  var rng = random.new(each(0..10)), words = List<List<Char>>(), trie = Trie()
  for shape in alphabet() { words.extend([['a', shape, 'b'], [shape, 'e', 'f']]) }
  rng.shuffle(edit words)
  for id, word in words { trie.add(word, id) }

  for id, word in words {
    var found = List<MarkId>()
    trie.search(word, false, edit found)
    expect found.has(id)

    // The index is only of use if it finds little else.
    expect found.size == if word.all(shape => shape is 'a'..='z') { 1 } else { 2 }
  }
}

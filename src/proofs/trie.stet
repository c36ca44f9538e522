// Why a word stays in the trie as others are added.
part of trie

spec fn Trie.next(self, parent: Int, shape: Char) -> Size? {
  node = try @nodes.get(parent)
  if (node.branches & branch_bit(shape)) == 0 { return none }
  try node.children.get(rank(node.branches, branch_bit(shape)))
}

spec fn rank(branches: u64, bit: u64) -> Int { (branches & (bit -% 1)).count_ones() }

spec fn Trie.follow(self, node: Size, word: [Char]) -> Size? {
  first = word.first() else return node
  @follow(try @next(node, first), word[1..])
}

spec fn Trie.leads_to(self, node: Size, word: [Char], mark: MarkId) -> Bool {
  @follow(node, word) is some(end) and end < @nodes.size and @nodes[end].marks.has(mark)
}

// `found` has the mark of every word that `rest` starts with.
pub spec fn Trie.are_found(self, node: Size, rest: [Char], found: [MarkId]) -> Bool {
  every size in 0..rest.size + 1 {
    every mark: MarkId {
      if @leads_to(node, rest[..size], mark) { found.has(mark) }
    }
  }
}

// It still has every branch and every mark that `before` had.
spec fn Trie.extends(self, before: Trie) -> Bool {
  before.nodes.size <= @nodes.size and every at, node in before.nodes {
    node.marks.is_prefix_of(@nodes[at].marks) and every shape: Char {
      before.next(at, shape) is none or @next(at, shape) == before.next(at, shape)
    }
  }
}

proof fn extension_keeps_path(before: Trie, after: Trie, node: Size, word: [Char]) {
  require after.extends(before)
  claim before.follow(node, word) is none or after.follow(node, word) == before.follow(node, word)

  if word.first() is some(first) and before.next(node, first) is some(next) {
    extension_keeps_path(before, after, next, word[1..])
  }
}

proof fn path_grows(trie: Trie, node: Size, word: [Char], shape: Char) {
  claim if trie.follow(node, word) is some(end) {
    trie.follow(node, word + [shape]) == trie.next(end, shape)
  }

  if word.first() is some(first) and trie.next(node, first) is some(next) {
    path_grows(trie, next, word[1..], shape)
  }
}

spec fn is_one_bit(bit: u64) -> Bool { bit != 0 and (bit & (bit -% 1)) == 0 }

proof fn new_branch_counts(branches: u64, bit: u64) {
  require is_one_bit(bit)
  claim if (branches & bit) == 0 {
    (branches | bit).count_ones() == branches.count_ones() + 1
  } by bits

  claim rank(branches | bit, bit) == rank(branches, bit) by bits
  claim rank(branches, bit) + Int((branches & bit) != 0) <= branches.count_ones() by bits
}

// Adding `bit` moves `other`'s child along by one if it's later, and otherwise leaves it in place.
spec fn shifts_later_branches(branches: u64, bit: u64, other: u64) -> Bool {
  (branches & other) == 0
    or (((branches | bit) & other) != 0
      and if other > bit {
        rank(branches, other) >= rank(branches, bit)
          and rank(branches | bit, other) == rank(branches, other) + 1
      } else {
        rank(branches, other) < rank(branches, bit)
          and rank(branches | bit, other) == rank(branches, other)
      })
}

proof fn new_branch_shifts(branches: u64, bit: u64, other: u64) {
  require is_one_bit(bit) and is_one_bit(other) and (branches & bit) == 0
  claim shifts_later_branches(branches, bit, other)

  (below_bit, below_other) = (branches & (bit -% 1), branches & (other -% 1))
  if other > bit {
    prove (below_bit & ~below_other) == 0 by bits
    subset_has_fewer_ones(below_bit, below_other)
    prove (below_other & bit) == 0
      and ((branches | bit) & (other -% 1)) == (below_other | bit) by bits
    new_branch_counts(below_other, bit)
  } else {
    prove (branches & other) == 0 or below_other != below_bit by bits
    subset_has_fewer_ones(below_other, below_bit)
    prove ((branches | bit) & (other -% 1)) == below_other by bits
  }
}

proof fn subset_has_fewer_ones(some_bits: u64, all_bits: u64) {
  require (some_bits & ~all_bits) == 0
  claim some_bits == all_bits or some_bits.count_ones() < all_bits.count_ones() by bits
}

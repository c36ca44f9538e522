// Finds which of many words appear in a name, going by the shapes of their letters.
part proofs/trie

import ./marks { MarkId }
import ./shapes { joined, split }

// The root is the first node.
pub type Trie { nodes: List<Node> }
  claim @nodes.size > 0
  claim every node in @nodes {
    node.children.size == node.branches.count_ones()
      and every child in node.children { child < @nodes.size }
  }

// `branches` has a bit for each letter that can come next, and `children` is in the order of those.
type Node { branches: u64 = 0, children: List<Size> = [], marks: List<MarkId> = [] }

pub fn Trie.new() -> Trie { Trie { nodes: [Node {}] } }

// The word has been added for this mark.
pub spec fn Trie.holds(self, word: [Char], mark: MarkId) -> Bool { @leads_to(0, word, mark) }

pub spec fn Trie.holds_all_of(self, other: Trie) -> Bool {
  every word: List<Char>, mark: MarkId {
    if other.holds(word, mark) { @holds(word, mark) }
  }
}

// Shapes beyond a to z share bits, so a search may find too much, but never too little.
fn branch_bit(shape: Char) -> u64 {
  claim result != 0 and (result & (result -% 1)) == 0

  u64(1) << (if shape is 'a'..='z' { Int(shape) - Int('a') } else { 26 + Int(shape) % 38 })
}

fn Node.position_of(self, shape: Char) -> Int { (@branches & (branch_bit(shape) - 1)).count_ones() }

fn Trie.child(self, parent: Size, shape: Char) -> Size? {
  claim result == @next(parent, shape)

  node = @nodes[parent]
  if (node.branches & branch_bit(shape)) == 0 { return none }
  node.children[node.position_of(shape)]
}

fn Trie.grandchild(self, parent: Size, first: Char, second: Char) -> Size? {
  @child(try @child(parent, first), second)
}

pub fn Trie.add(edit self, word: [Char], mark: MarkId) {
  claim @holds(word, mark) and @holds_all_of(old self)

  var node: Size = 0
  for at, shape in word {
    invariant @extends(old self) and node < @nodes.size and @follow(0, word[..at]) == node

    spec before = self
    node = @child(node, shape) else @add_child(node, shape)
    proof extension_keeps_path(before, self, 0, word[..at])
    proof path_grows(self, 0, word[..at], shape)
  }

  spec unmarked = self
  @nodes[node].marks.push(mark)
  proof extension_keeps_path(unmarked, self, 0, word)
}

fn Trie.add_child(edit self, parent: Size, shape: Char) -> Size {
  proved require parent < @nodes.size and @next(parent, shape) is none
  claim @extends(old self) and @next(parent, shape) == result and result < @nodes.size

  spec branches = @nodes[parent].branches
  proof new_branch_counts(branches, branch_bit(shape))
  prove every other: Char {
    shifts_later_branches(branches, branch_bit(shape), branch_bit(other))
  } by {
    new_branch_shifts(branches, branch_bit(shape), branch_bit(other))
  }

  child = @nodes.size
  @nodes.push(Node {})
  edit node = @nodes[parent]
  node.children.insert(node.position_of(shape), child)
  node.branches |= branch_bit(shape)
  child
}

// Adds the mark of each word that's anywhere in the name, perhaps more than once.
pub fn Trie.search(self, name: [Char], allows_typo: Bool, edit found: List<MarkId>) {
  claim (old found).is_prefix_of(found)
  claim every start in 0..name.size { @are_found(0, name[start..], found) }

  for start in 0..name.size { @walk(0, name[start..], allows_typo, edit found) }
}

// This has to allow every step that the alignment module does.
fn Trie.walk(self, node: Size, rest: [Char], allows_typo: Bool, edit found: List<MarkId>) {
  claim (old found).is_prefix_of(found)
  claim @are_found(node, rest, found)

  found.extend(@nodes[node].marks)
  if allows_typo { @walk_past_typo(node, rest, edit found) }

  shape = rest.first() else return
  if @child(node, shape) is some(next) { @walk(next, rest[1..], allows_typo, edit found) }
  if split(shape) is some((first, second)) and @grandchild(node, first, second) is some(next) {
    @walk(next, rest[1..], allows_typo, edit found)
  }

  if rest.size > 1
      and joined(shape, rest[1]) is some(letter)
      and @child(node, letter) is some(next) {
    @walk(next, rest[2..], allows_typo, edit found)
  }
}

// Tries a missing letter, an extra one, a wrong one and a swap, in that order.
fn Trie.walk_past_typo(self, node: Size, rest: [Char], edit found: List<MarkId>) {
  claim (old found).is_prefix_of(found)

  for next in @nodes[node].children { @walk(next, rest, false, edit found) }
  if rest.is_empty() { return }

  @walk(node, rest[1..], false, edit found)
  for next in @nodes[node].children { @walk(next, rest[1..], false, edit found) }
  if rest.size > 1 and @grandchild(node, rest[1], rest[0]) is some(next) {
    @walk(next, rest[2..], false, edit found)
  }
}

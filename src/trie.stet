// Finds which of many words appear in a name, going by the shapes of their letters.
import ./marks { MarkId }
import ./shapes { joined, split }

// The root is the first node.
pub type Trie { nodes: List<Node> }

// `branches` has a bit for each letter that can come next, and `children` is in the order of those.
type Node { branches: u64 = 0, children: List<Size> = [], marks: List<MarkId> = [] }

pub fn Trie.new() -> Trie { Trie { nodes: [Node {}] } }

// Shapes beyond a to z share bits, so a search may find too much, but never too little.
fn branch_bit(shape: Char) -> u64 {
  u64(1) << (if shape is 'a'..='z' { Int(shape) - Int('a') } else { 26 + Int(shape) % 38 })
}

fn Node.position_of(self, shape: Char) -> Int { (@branches & (branch_bit(shape) - 1)).count_ones() }

fn Trie.child(self, parent: Size, shape: Char) -> Size? {
  node = @nodes[parent]
  if (node.branches & branch_bit(shape)) == 0 { return none }
  node.children[node.position_of(shape)]
}

fn Trie.grandchild(self, parent: Size, first: Char, second: Char) -> Size? {
  @child(try @child(parent, first), second)
}

pub fn Trie.add(edit self, word: [Char], mark: MarkId) {
  var node: Size = 0
  for shape in word { node = @child(node, shape) else @add_child(node, shape) }
  @nodes[node].marks.push(mark)
}

fn Trie.add_child(edit self, parent: Size, shape: Char) -> Size {
  child = @nodes.size
  @nodes.push(Node {})
  edit node = @nodes[parent]
  node.children.insert(node.position_of(shape), child)
  node.branches |= branch_bit(shape)
  child
}

// Adds the mark of each word that's anywhere in the name, perhaps more than once.
pub fn Trie.search(self, name: [Char], allows_typo: Bool, edit found: List<MarkId>) {
  for start in 0..name.size { @walk(0, name[start..], allows_typo, edit found) }
}

// This has to allow every step that the alignment module does.
fn Trie.walk(self, node: Size, rest: [Char], allows_typo: Bool, edit found: List<MarkId>) {
  found.extend(@nodes[node].marks)
  if allows_typo { @walk_past_typo(node, rest, edit found) }

  shape = rest.first() else return
  if @child(node, shape) is some(next) { @walk(next, rest[1..], allows_typo, edit found) }
  if split(shape) is some((first, second)) and @grandchild(node, first, second) is some(next) {
    @walk(next, rest[1..], allows_typo, edit found)
  }

  if rest.size > 1
      and joined(shape, rest[1]) is some(letter)
      and @child(node, letter) is some(next) {
    @walk(next, rest[2..], allows_typo, edit found)
  }
}

// Tries a missing letter, an extra one, a wrong one and a swap, in that order.
fn Trie.walk_past_typo(self, node: Size, rest: [Char], edit found: List<MarkId>) {
  for next in @nodes[node].children { @walk(next, rest, false, edit found) }
  if rest.is_empty() { return }

  @walk(node, rest[1..], false, edit found)
  for next in @nodes[node].children { @walk(next, rest[1..], false, edit found) }
  if rest.size > 1 and @grandchild(node, rest[1], rest[0]) is some(next) {
    @walk(next, rest[2..], false, edit found)
  }
}

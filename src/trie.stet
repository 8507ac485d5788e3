// Holds many spellings, so that a text can be compared with all of them a byte at a time.

// A node stands for the bytes that lead to it from the root.
pub type Node = Size
pub const root = 0

pub type Trie { edges: Map<(Node, u8), Node> = Map() }
  // Only one edge leads to a node, and none to the root.
  claim every _, node in @edges { root < node <= @edges.size }
  claim every edge, node in @edges {
    every other_edge, other in @edges {
      if node == other { edge == other_edge }
    }
  }

pub fn Trie.new() -> Trie { Trie {} }

pub fn Trie.add(edit self, spelling: [u8]) {
  var node: Node = root
  for byte in spelling { node = @add_edge(node, byte) }
}

fn Trie.add_edge(edit self, node: Node, byte: u8) -> Node {
  @edges.get_or_insert((node, byte), @edges.size + 1)
}

// Returns none if no spelling goes on with this byte.
pub fn Trie.next(self, node: Node, byte: u8) -> Node? { @edges.get((node, byte)) }

pub spec fn Trie.node_of(self, bytes: [u8]) -> Node? {
  last = bytes.last() else return root
  @next(try @node_of(bytes[..bytes.size - 1]), last)
}

pub proof fn nodes_differ(trie: Trie, a: [u8], b: [u8]) {
  claim if trie.node_of(a) is some(node) and trie.node_of(b) == node { a == b }

  if a.size > 0 and b.size > 0 { nodes_differ(trie, a[..a.size - 1], b[..b.size - 1]) }
}

pub proof fn dead_ends_stay_dead(trie: Trie, bytes: [u8], size: Int) {
  require 0 <= size <= bytes.size
  claim if trie.node_of(bytes[..size]) is none { trie.node_of(bytes) is none }

  if size < bytes.size { dead_ends_stay_dead(trie, bytes[..bytes.size - 1], size) }
}

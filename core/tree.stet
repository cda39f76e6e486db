// The shape of a story's comments: who replies to whom, what's removed, and how much is left to
// read under each one.

// The server's own number for a comment.
pub type CommentId = Int

// A position in a Tree. A reply always comes after its parent.
pub type Node = Size

// The story itself, which is the parent of the top-level comments. It has no id, and isn't
// readable.
pub const root = 0

// Each list has an item for every node.
pub type Tree {
  nodes: Map<CommentId, Node>,
  ids: List<CommentId>,
  parents: List<Node>,
  levels: List<Size>,
  readable: List<Bool>,
  counts: List<Int>,  // The readable comments in each node's subtree, with itself.
}

pub fn Tree.new() -> Tree {
  Tree { nodes: Map(), ids: [0], parents: [root], levels: [0], readable: [false], counts: [0] }
}

pub fn Tree.find(self, id: CommentId) -> Node? { @nodes.get(id) }

pub fn Tree.id(self, node: Node) -> CommentId { @ids[node] }

pub fn Tree.parent(self, node: Node) -> Node { @parents[node] }

// The root is at level 0, and the top-level comments are at 1.
pub fn Tree.level(self, node: Node) -> Size { @levels[node] }

pub fn Tree.is_readable(self, node: Node) -> Bool { @readable[node] }

// Counts the readable comments among `node` and its replies, at any depth.
pub fn Tree.readable_within(self, node: Node) -> Int { @counts[node] }

// Counts the readable comments among the replies to `node`, at any depth.
pub fn Tree.readable_below(self, node: Node) -> Int { @counts[node] - Int(@readable[node]) }

pub fn Tree.add(edit self, id: CommentId, parent: Node) -> Node {
  require parent < @parents.size and not @nodes.has(id)

  node = @parents.size
  @nodes[id] = node
  @ids.push(id)
  @parents.push(parent)
  @levels.push(@levels[parent] + 1)
  @readable.push(true)
  @counts.push(0)
  add_to_counts(edit @counts, @parents, node, 1)
  node
}

// The node stays, to hold the place of its replies.
pub fn Tree.remove(edit self, node: Node) {
  if not @readable[node] { return }
  @readable[node] = false
  add_to_counts(edit @counts, @parents, node, -1)
}

// Changes the count of `node` and of each of its ancestors.
fn add_to_counts(edit counts: [Int], parents: [Node], node: Node, change: Int) {
  var at = node
  while at != root {
    counts[at] += change
    at = parents[at]
  }

  counts[root] += change
}

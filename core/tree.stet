// The shape of a story's comments: who replies to whom, what's removed, and how much is left to
// read under each one.

part proofs/tree

// The server's own number for a comment.
pub type CommentId = Int

// A position in a Tree. A reply always comes after its parent.
pub type Node = Size

// The story itself, which is the parent of the top-level comments. It has no id, and isn't
// readable.
pub const root = 0

pub type Tree {
  nodes: Map<CommentId, Node>,
  ids: List<CommentId>,
  pub readonly parents: List<Node>,
  pub readonly levels: List<Size>,
  pub readonly readable: List<Bool>,
  counts: List<Int>,  // The readable comments in each node's subtree, with itself.
}
  claim @parents.size > 0 and @ids.size == @parents.size and @levels.size == @parents.size
  claim @readable.size == @parents.size and @counts.size == @parents.size
  claim not @readable[root] and @levels[root] == 0
  claim every node in 1..@parents.size { @parents[node] < node }
  claim every node in 1..@parents.size { @levels[node] == @levels[@parents[node]] + 1 }
  claim every node, level in @levels { level <= node }
  // Ids and nodes match one to one.
  claim every id, node in @nodes { root < node < @ids.size and @ids[node] == id }
  claim every node in 1..@ids.size { @nodes.get(@ids[node]) == node }
  // The counts are exact.
  claim every node, count in @counts { count == count_within(@parents, @readable, node) }

// Whether `node` is `top`, or a reply to it at any depth.
pub spec fn is_within(parents: [Node], node: Int, top: Int) -> Bool {
  decreases node
  claim if result { top <= node }

  node == top
    or (root < node < parents.size
      and parents[node] < node
      and is_within(parents, parents[node], top))
}

pub spec fn count_within(parents: [Node], readable: [Bool], top: Int) -> Int {
  range_list(0, readable.size)
    .count(node => readable.get(node) == true and is_within(parents, node, top))
}

// Whether each of these comments was added after those before it, so that none is there twice.
pub spec fn Tree.has_in_order(self, ids: [CommentId]) -> Bool {
  every j in 0..ids.size {
    every i in 0..j {
      @find(ids[i]) is some(earlier) and @find(ids[j]) is some(later) and earlier < later
    }
  }
}

pub spec fn Tree.is_removed(self, id: CommentId) -> Bool {
  @find(id) is some(node) and not @readable[node]
}

pub fn Tree.new() -> Tree {
  Tree { nodes: Map(), ids: [0], parents: [root], levels: [0], readable: [false], counts: [0] }
}

pub fn Tree.find(self, id: CommentId) -> Node? { @nodes.get(id) }

pub fn Tree.node(self, id: CommentId) -> Node { @nodes[id] }

pub fn Tree.id(self, node: Node) -> CommentId { @ids[node] }

pub fn Tree.id_unless_root(self, node: Node) -> CommentId? {
  if node == root { none } else { @ids[node] }
}

pub fn Tree.parent(self, node: Node) -> Node { @parents[node] }

// The root is at level 0, and the top-level comments are at 1.
pub fn Tree.level(self, node: Node) -> Size { @levels[node] }

pub fn Tree.is_readable(self, node: Node) -> Bool { @readable[node] }

// Counts the readable comments among `node` and its replies, at any depth.
pub fn Tree.readable_within(self, node: Node) -> Int { @counts[node] }

// Counts the readable comments among the replies to `node`, at any depth.
pub fn Tree.readable_below(self, node: Node) -> Int { @counts[node] - Int(@readable[node]) }

pub fn Tree.add(edit self, id: CommentId, parent: Node) -> Node {
  require parent < @parents.size and not @nodes.has(id)

  proof counts_after_adding(@parents, @readable, parent)
  node = @parents.size
  @nodes[id] = node
  @ids.push(id)
  @parents.push(parent)
  @levels.push(@levels[parent] + 1)
  @readable.push(true)
  @counts.push(0)
  add_to_counts(edit @counts, @parents, node, 1)
  node
}

// The node stays, to hold the place of its replies.
pub fn Tree.remove(edit self, node: Node) {
  proved require node < @parents.size
  claim never panics

  if not @readable[node] { return }
  proof counts_after_removing(@parents, @readable, node)
  @readable[node] = false
  add_to_counts(edit @counts, @parents, node, -1)
}

// Changes the count of `node` and of each of its ancestors.
fn add_to_counts(edit counts: [Int], parents: [Node], node: Node, change: Int) {
  proved require counts.size == parents.size and node < parents.size
  proved require every reply in 1..parents.size { parents[reply] < reply }
  proved require -1 <= change <= 1 and every count in counts { 0 <= count <= counts.size }
  claim never panics
  claim every top in 0..counts.size {
    counts[top] == (old counts)[top] + if is_within(parents, node, top) { change } else { 0 }
  }

  var at = node
  while at != root {
    invariant every top in 0..at + 1 {
      counts[top] == (old counts)[top]
        and is_within(parents, node, top) == is_within(parents, at, top)
    }

    invariant every top in at + 1..counts.size {
      counts[top] == (old counts)[top] + if is_within(parents, node, top) { change } else { 0 }
    }

    counts[at] += change
    at = parents[at]
  }

  counts[root] += change
}

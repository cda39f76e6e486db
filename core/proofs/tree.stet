part of tree

// A new comment adds one to the subtrees that it's in, and doesn't change how the others are
// related.
proof fn count_after_adding(parents: [Node], readable: [Bool], parent: Node, top: Int) {
  require readable.size == parents.size
  claim count_within(parents + [parent], readable + [true], top)
    == count_within(parents, readable, top) + Int(is_within(parents + [parent], parents.size, top))

  prove every node in 0..parents.size {
    is_within(parents + [parent], node, top) == is_within(parents, node, top)
  }
}

proof fn counts_after_adding(parents: [Node], readable: [Bool], parent: Node) {
  require readable.size == parents.size
  claim count_within(parents, readable, parents.size) == 0
  claim every top in 0..parents.size + 1 {
    count_within(parents + [parent], readable + [true], top)
      == count_within(parents, readable, top)
        + Int(is_within(parents + [parent], parents.size, top))
  } by {
    count_after_adding(parents, readable, parent, top)
  }
}

// A removal takes one from the subtrees that the comment is in.
proof fn counts_after_removing(parents: [Node], readable: [Bool], removed: Int) {
  require 0 <= removed < readable.size and readable[removed]
  claim every top in 0..parents.size {
    count_within(parents, readable.with_item_at(removed, false), top)
      == count_within(parents, readable, top) - Int(is_within(parents, removed, top))
  } by {
    count_differs_at(
      range_list(0, readable.size),
      removed,
      node => readable.with_item_at(removed, false).get(node) == true
        and is_within(parents, node, top),
      node => readable.get(node) == true and is_within(parents, node, top),
    )
  }
}

part of screen

// A page only changes a node's nearest shown ancestor if that was the page's top.
proof fn nearest_after_page(page: Page, tree: Tree, node: Node) {
  require page.is_sound(tree)
    and is_connected(tree.parents, page.shown_earlier)
    and node < tree.parents.size
  decreases node

  spec before = nearest_shown(tree, page.shown_earlier, node)
  spec after = nearest_shown(tree, page.shown, node)
  claim page.slots.has(after) == (before == page.top)
  claim before == page.top or after == before

  if node != root { nearest_after_page(page, tree, tree.parents[node]) }
}

pub proof fn Screen.blank_hides_all(self, tree: Tree) {
  require @shown.keys() == [root]
  claim every node: Node {
    is_in_hidden_reply(tree, @shown.keys(), node, root) == (root < node < tree.parents.size)
  } by {
    all_under_root(tree, node)
  }
}

proof fn Screen.markers_are_apart(self, tree: Tree) {
  require @is_sound(tree)
  claim @hides_once(tree)

  prove every node: Node {
    every id, top in @markers {
      if @hides(id, node, tree) {
        not @shown.has(node) and nearest_shown(tree, @shown, node) == top
      }
    }
  } by {
    hidden_under_nearest(tree, @shown, node, top)
  }
}

proof fn page_is_from_its_top(page: Page, tree: Tree) {
  require page.is_sound(tree) and is_connected(tree.parents, page.shown_earlier)
  claim every node in page.shown {
    page.shown_earlier.has(node)
      or is_in_hidden_reply(tree, page.shown_earlier.keys(), node, page.top)
  } by {
    nearest_after_page(page, tree, node)
    hidden_under_nearest(tree, page.shown_earlier, node, page.top)
  }
}

proof fn other_markers_are_kept(page: Page, tree: Tree) {
  require page.is_sound(tree) and is_connected(tree.parents, page.shown_earlier)
  claim every top in page.shown_earlier {
    every node: Node {
      top == page.top
        or is_behind(tree, page.shown.keys(), node, top)
          == is_behind(tree, page.shown_earlier.keys(), node, top)
    }
  } by {
    if node < tree.parents.size { nearest_after_page(page, tree, node) }
    hidden_under_nearest(tree, page.shown_earlier, node, top)
  }
}

// Once a screen has a page's nodes and markers, it was offered just what was behind the page's top.
proof fn Screen.page_is_offered(self, page: Page, first_new: MarkerId, tree: Tree) {
  require page.is_sound(tree) and is_connected(tree.parents, page.shown_earlier)
  require identical(@shown, page.shown) and page.has_markers(@markers, first_new)
  claim every node: Node {
    @was_offered(node, page.shown_earlier, first_new, tree)
      == is_behind(tree, page.shown_earlier.keys(), node, page.top)
  } by {
    if tree.readable.get(node) == true {
      spec nearest = nearest_shown(tree, page.shown, node)
      nearest_after_page(page, tree, node)
      hidden_under_nearest(tree, page.shown_earlier, node, page.top)
      prove every top, _ in page.slots {
        is_behind(tree, page.shown.keys(), node, top)
          == (not page.shown.has(node) and top == nearest)
      }

      // A hidden comment counts toward its nearest ancestor's marker, so that one isn't left out.
      if not page.shown.has(node) and page.slots.position(nearest) is some(at) {
        prove count_behind(tree, page.shown.keys(), nearest) > 0
        prove @hides(first_new + at, node, tree)
      }
    }
  }
}

// Of the nodes that a screen gains, just the readable ones are sent in full.
pub proof fn Screen.comments_are_readable_gains(self, rows: [Row], earlier: Set<Node>, tree: Tree) {
  require @gained_just(rows, earlier, tree) and every row in rows { row.respects_removals(tree) }
  claim every id: CommentId {
    rows.any(row => row.content == :comment(id))
      == (tree.find(id) is some(node)
        and tree.readable[node]
        and @shown.has(node)
        and not earlier.has(node))
  }
}

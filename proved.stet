// Laws about several calls, and about harm that must never happen. This file is only here for its
// proofs.

import ./extensible { Node }
import ./inner/changes { core_below, core_data }
import ./inner/tree { Tree, are_alike, is_within }
import ./inner/view { has_role }

// Whatever opens comes back unchanged from its own view, with nothing dropped.
pub fn round_trip(document: Node, extensions: [Text]) -> extensible.Written? {
  claim succeeds
  claim if succeeds and result is some(written) {
    written is :lossless(saved) and identical(saved, document)
  }

  reading = extensible.open(document, extensions) catch _ { return none }
  reading.write_back(reading.view)
}

// Whoever depends on a node's content can't miss the loss of a core node that's in it, or a change
// to that one's name or fields, however deep it is.
pub proof fn no_edit_hides_in_content(was: Node, now: Node, inner: Node) {
  require changes.agree_on(:content(was.id), was, now), is_core_below(inner, was)

  claim any same: Node {
    is_within(same, now) and is_copy(tree.tree_with(same, []), inner)
  }

  is_in_core_data(was, inner)
  alike_has_copy(core_data(was), core_data(now), inner)
  comes_from_a_node(now, inner)
}

spec fn is_core_below(inner: Node, node: Node) -> Bool {
  any child in node.children {
    (identical(child, inner) and inner.kind is :core)
      or (not has_role(child, :ignorable) and is_core_below(inner, child))
  }
}

spec fn is_copy(each: Tree, inner: Node) -> Bool {
  each.id == inner.id and each.name == inner.name and each.fields == inner.fields
}

spec fn has_copy(each: Tree, inner: Node) -> Bool {
  any child in each.children { is_copy(child, inner) or has_copy(child, inner) }
}

proof fn is_in_core_data(node: Node, inner: Node) {
  require is_core_below(inner, node)

  claim has_copy(core_data(node), inner)

  prove every child in node.children {
    if is_core_below(inner, child) { has_copy(core_data(child), inner) }
  } by {
    is_in_core_data(child, inner)
  }
}

proof fn alike_has_copy(a: Tree, b: Tree, inner: Node) {
  require are_alike(a, b), has_copy(a, inner)

  claim has_copy(b, inner)

  prove every at, child in a.children {
    if has_copy(child, inner) { has_copy(b.children[at], inner) }
  } by {
    alike_has_copy(child, b.children[at], inner)
  }
}

proof fn comes_from_a_node(node: Node, inner: Node) {
  require has_copy(core_data(node), inner)

  claim any same: Node {
    is_within(same, node) and is_copy(tree.tree_with(same, []), inner)
  }

  prove every child in node.children {
    if has_copy(core_data(child), inner) {
      any same: Node {
        is_within(same, child) and is_copy(tree.tree_with(same, []), inner)
      }
    }
  } by {
    comes_from_a_node(child, inner)
  }

  prove every child in node.children { is_within(child, child) and is_within(child, node) }
}

// Facts about trees and views that the proofs need. None of this is built.

import ./changes
import ./parts { Part, Source, is_intact, is_whole }
import ./tree {
  Dependency, Index, Node, Tree, are_alike, as_tree, has_unique_ids, holds, is_index_of, is_within,
}
import ./view { Known, is_all_known, seen, view_of }

// A tree that's like a view is its own view.
pub proof fn view_is_its_own(edited: Node, shown: Node, known: Known) {
  require is_all_known(shown, known), are_alike(as_tree(edited), as_tree(shown))

  claim are_alike(as_tree(shown), view_of(edited, known))

  alike_is_known(edited, shown, known)
  known_is_seen(edited, known)
  alike_both_ways(as_tree(edited), as_tree(shown))
}

proof fn alike_is_known(a: Node, b: Node, known: Known) {
  require is_all_known(b, known), are_alike(as_tree(a), as_tree(b))

  claim is_all_known(a, known)

  prove every at, child in a.children { is_all_known(child, known) } by {
    alike_is_known(child, b.children[at], known)
  }
}

proof fn known_is_seen(node: Node, known: Known) {
  require is_all_known(node, known)

  claim identical(view_of(node, known), as_tree(node))
  claim identical(seen(node, known), [as_tree(node)])

  prove every child in node.children { identical(seen(child, known), [as_tree(child)]) } by {
    known_is_seen(child, known)
  }
}

proof fn alike_both_ways(a: Tree, b: Tree) {
  require are_alike(a, b)

  claim are_alike(b, a)

  prove every at, child in b.children { are_alike(child, a.children[at]) } by {
    alike_both_ways(a.children[at], child)
  }
}

// Comparing two documents through their indexes finds just the changes that there are.
pub proof fn indexes_agree(original: Node, before: Index, saved: Node, after: Index) {
  require has_unique_ids(original), has_unique_ids(saved)
  require is_index_of(before, original), is_index_of(after, saved)

  claim every dependency: Dependency {
    changes.differs(dependency, before, after)
      == not changes.is_unchanged(dependency, original, saved)
  }

  prove every node: Node {
    if is_within(node, original) { before.has(node.id) and identical(before[node.id], node) }
  } by {
    id_names_one_node(original, node, before[node.id])
  }

  prove every node: Node {
    if is_within(node, saved) { after.has(node.id) and identical(after[node.id], node) }
  } by {
    id_names_one_node(saved, node, after[node.id])
  }
}

pub proof fn id_names_one_node(root: Node, a: Node, b: Node) {
  require has_unique_ids(root), is_within(a, root), is_within(b, root), a.id == b.id

  claim identical(a, b)

  prove every child in root.children {
    (not is_within(a, child) or holds(child, a.id))
      and (not is_within(b, child) or holds(child, a.id))
  }

  prove every child in root.children {
    if is_within(a, child) and is_within(b, child) { identical(a, b) }
  } by {
    id_names_one_node(child, a, b)
  }
}

pub proof fn id_has_one_kind(shown: Node, original: Node) {
  require has_unique_ids(original), view.comes_from(shown, original)

  claim every a: Node {
    every b: Node {
      if is_within(a, shown) and is_within(b, shown) and a.id == b.id { identical(a.kind, b.kind) }
    }
  }

  prove every a: Node {
    every b: Node {
      if is_within(a, original) and is_within(b, original) and a.id == b.id { identical(a, b) }
    }
  } by {
    id_names_one_node(original, a, b)
  }
}

pub proof fn shown_is_not_blank(shown: Node, original: Node, known: Known) {
  require has_unique_ids(original), view.comes_from(shown, original), is_all_known(shown, known)

  claim every node: Node {
    if is_within(node, original) and holds(shown, node.id) { not view.is_blank(node, known) }
  }

  prove every a: Node {
    every b: Node {
      if is_within(a, original) and is_within(b, original) and a.id == b.id { identical(a, b) }
    }
  } by {
    id_names_one_node(original, a, b)
  }
}

// The reader gets to a node only through the child that holds it.
pub proof fn reached_through(node: Node, child: Node, id: Str, known: Known) {
  require has_unique_ids(node),
    tree.is_among(child, node.children),
    holds(child, id),
    view.reaches(node, known, id)

  claim view.reaches(child, known, id) and view.reaches(child, known, child.id)
  claim every other: Text {
    if view.reaches(child, known, other) { view.reaches(node, known, other) }
  }

  claim view.is_blank(child, known) or not view.is_blank(node, known)
}

pub proof fn index_is_exact(root: Node, nodes: Index) {
  require has_unique_ids(root), is_index_of(nodes, root)

  claim tree.is_indexed(root, nodes)

  prove every node: Node {
    if is_within(node, root) { nodes.has(node.id) and identical(nodes[node.id], node) }
  } by {
    id_names_one_node(root, node, nodes[node.id])
  }

  all_are_indexed(root, nodes)
}

pub proof fn index_is_closed(root: Node, nodes: Index) {
  require has_unique_ids(root), is_index_of(nodes, root)

  claim tree.is_closed(nodes)

  index_is_exact(root, nodes)
  prove every _, node in nodes { tree.is_indexed(node, nodes) } by {
    indexed_within(root, node, nodes)
  }
}

proof fn all_are_indexed(root: Node, nodes: Index) {
  require every node: Node {
    if is_within(node, root) { nodes.has(node.id) and identical(nodes[node.id], node) }
  }

  claim tree.is_indexed(root, nodes)

  prove every child in root.children { tree.is_indexed(child, nodes) } by {
    all_are_indexed(child, nodes)
  }
}

pub proof fn unique_within(root: Node, node: Node) {
  require has_unique_ids(root), is_within(node, root)

  claim has_unique_ids(node)
}

pub proof fn child_is_below(root: Node, parent: Node, child: Node) {
  require has_unique_ids(root),
    is_within(parent, root),
    any each in parent.children { identical(each, child) }

  claim child.id != root.id and holds(root, child.id)

  prove every branch in root.children {
    if is_within(parent, branch) { holds(branch, child.id) }
  } by {
    child_is_below(branch, parent, child)
  }
}

pub proof fn has_a_parent(root: Node, id: Str) {
  claim if holds(root, id) and id != root.id {
    any parent: Node { is_within(parent, root) and tree.has_child(parent, id) }
  }

  prove every child in root.children {
    if holds(child, id) and id != child.id {
      any parent: Node { is_within(parent, child) and tree.has_child(parent, id) }
    }
  } by {
    has_a_parent(child, id)
  }
}

pub proof fn parent_is_unique(root: Node, a: Node, b: Node) {
  require has_unique_ids(root), is_within(a, root), is_within(b, root)

  claim identical(a, b) or every x in a.children {
    every y in b.children { x.id != y.id }
  }

  prove every branch in root.children {
    if is_within(a, branch) {
      every x in a.children { x.id != branch.id and holds(branch, x.id) }
    }
  } by {
    prove every x in a.children { x.id != branch.id and holds(branch, x.id) } by {
      child_is_below(branch, a, x)
    }
  }

  prove every branch in root.children {
    if is_within(b, branch) {
      every y in b.children { y.id != branch.id and holds(branch, y.id) }
    }
  }

  prove every branch in root.children {
    if is_within(a, branch) and is_within(b, branch) {
      identical(a, b) or every x in a.children {
        every y in b.children { x.id != y.id }
      }
    }
  } by {
    parent_is_unique(branch, a, b)
  }
}

// Nothing in a part that's kept or dropped whole is shown, or is a part of its own.
pub proof fn whole_is_sealed(root: Node, known: Known, part: Node, id: Str) {
  require has_unique_ids(root),
    is_within(part, root),
    is_whole(root, known, part.id),
    holds(part, id)

  claim not view.reaches(root, known, id)
  claim id == part.id or not is_whole(root, known, id)

  prove every child in root.children {
    if is_within(part, child) { holds(child, part.id) and holds(child, id) }
  } by {
    holds_within(child, part, id)
  }

  prove every child in root.children { holds(child, child.id) }
  prove every child in root.children {
    if is_within(part, child) and is_whole(child, known, part.id) {
      not view.reaches(child, known, id) and (id == part.id or not is_whole(child, known, id))
    }
  } by {
    whole_is_sealed(child, known, part, id)
  }

  prove every i, x in root.children {
    every j, y in root.children {
      if is_within(part, x) and (holds(y, id) or holds(y, part.id)) { i == j }
    }
  }
}

pub proof fn holds_within(root: Node, node: Node, id: Str) {
  require is_within(node, root), holds(node, id)

  claim holds(root, id)
}

pub proof fn within_within(root: Node, middle: Node, node: Node) {
  require is_within(middle, root), is_within(node, middle)

  claim is_within(node, root)
}

pub proof fn declared_further_out(outer: Node, inner: Node, dependency: Dependency) {
  require is_within(inner, outer), parts.declares_within(inner, dependency)

  claim parts.declares_within(outer, dependency)
}

pub proof fn original_is_intact(node: Node, source: Source) {
  require is_within(node, source.root)

  claim is_intact(node, source)

  prove every child in node.children { is_intact(child, source) } by {
    within_within(source.root, node, child)
    original_is_intact(child, source)
  }
}

pub proof fn whole_is_not_reached(root: Node, known: Known) {
  require has_unique_ids(root)

  claim every id: Text {
    not (is_whole(root, known, id) and view.reaches(root, known, id))
  }
}

pub proof fn whole_is_a_part(root: Node, known: Known) {
  claim every id: Text {
    if is_whole(root, known, id) { parts.is_part(root, known, id) }
  }
}

pub proof fn root_is_no_part(root: Node, known: Known) {
  require has_unique_ids(root), root.kind is :core

  claim not parts.is_part(root, known, root.id)
}

pub proof fn choices_are_indexed(unseen: [Part], original: Node, before: Index, known: Known) {
  require tree.is_indexed(original, before),
    every part in unseen { parts.is_labeled(part, original, known) }

  claim parts.are_choices_indexed(unseen, before)

  prove every part in unseen {
    if part.choice is some(choice) { tree.is_indexed(choice, before) }
  } by {
    if part.choice is some(choice) { indexed_within(original, choice, before) }
  }
}

// There's no part to drop inside a whole one.
pub proof fn whole_has_no_parts(node: Node, source: Source) {
  require has_unique_ids(source.root),
    is_intact(node, source),
    is_whole(source.root, source.known, node.id)

  claim every child in node.children {
    every id: Text {
      if holds(child, id) { not parts.is_outside_wholes(id, source) }
    }
  }

  unique_within(source.root, node)
  prove every id: Text {
    if holds(node, id) and id != node.id { not parts.is_outside_wholes(id, source) }
  } by {
    whole_is_sealed(source.root, source.known, node, id)
  }
}

pub proof fn indexed_within(root: Node, node: Node, nodes: Index) {
  require tree.is_indexed(root, nodes), is_within(node, root)

  claim tree.is_indexed(node, nodes)
}

pub proof fn holds_its_children(node: Node, nodes: Index, parent: Str, id: Str) {
  require tree.is_indexed(node, nodes),
    holds(node, parent),
    nodes.has(parent),
    tree.has_child(nodes[parent], id)

  claim holds(node, id)

  prove every child in node.children {
    if holds(child, parent) { holds(child, id) }
  } by {
    holds_its_children(child, nodes, parent, id)
  }
}

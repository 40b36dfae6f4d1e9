// Facts about trees and views that the proofs need. None of this is built.

import ./tree { Node, Tree, are_alike, as_tree }
import ./view { Known, is_all_known, seen, view_of }

// A tree that's like a view is its own view.
pub proof fn view_is_its_own(edited: Node, shown: Node, known: Known) {
  require is_all_known(shown, known), are_alike(as_tree(edited), as_tree(shown))

  claim are_alike(as_tree(shown), view_of(edited, known))

  alike_is_known(edited, shown, known)
  known_is_seen(edited, known)
  alike_both_ways(as_tree(edited), as_tree(shown))
}

proof fn alike_is_known(a: Node, b: Node, known: Known) {
  require is_all_known(b, known), are_alike(as_tree(a), as_tree(b))

  claim is_all_known(a, known)

  prove every at, child in a.children { is_all_known(child, known) } by {
    alike_is_known(child, b.children[at], known)
  }
}

proof fn known_is_seen(node: Node, known: Known) {
  require is_all_known(node, known)

  claim identical(view_of(node, known), as_tree(node))
  claim identical(seen(node, known), [as_tree(node)])

  prove every child in node.children { identical(seen(child, known), [as_tree(child)]) } by {
    known_is_seen(child, known)
  }

  prove every n in 0..=node.children.size {
    identical(
      node.children[..n].flat_map(child => seen(child, known)),
      node.children[..n].map(child => as_tree(child)),
    )
  }
}

proof fn alike_both_ways(a: Tree, b: Tree) {
  require are_alike(a, b)

  claim are_alike(b, a)

  prove every at, child in b.children { are_alike(child, a.children[at]) } by {
    alike_both_ways(a.children[at], child)
  }
}

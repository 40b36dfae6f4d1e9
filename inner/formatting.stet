// *Formatting* is the wrappers and the ignorable additions that a reader knows. This finds out
// cheaply that an edit has moved nothing near it, as most haven't.

import ./tree { Index, Node }
import ./view { Known }

// Whether an edit, at or below this node, has moved an old node into a wrapper or among siblings
// that have formatting.
pub fn is_rearranged(edited: Node, original: Index, known: Known) -> Bool {
  shown = if original.get(edited.id) is some(was) {
    view.shown_children(was, known) else panic("the document was opened for this reader")
  } else {
    List<read Node>()
  }

  has_formatting = edited.role() == :wrapper
    or edited.children.any(child => is_formatting(child))
    or shown.any(child => is_formatting(child))
  if has_formatting and not are_in_place(edited.children, shown, original) { return true }
  for child in edited.children {
    if is_rearranged(child, original, known) { return true }
  }

  false
}

fn is_formatting(node: Node) -> Bool { node.role() is some(:wrapper) | some(:ignorable) }

// Whether the old nodes of a row were all in it, and in this order.
fn are_in_place(row: [Node], shown: [read Node], original: Index) -> Bool {
  var next = 0
  for node in row {
    if not original.has(node.id) { continue }
    next += 1 + (shown[next..].find_where(was => was.id == node.id) else return false)
  }

  true
}

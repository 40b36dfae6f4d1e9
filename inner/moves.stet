// Puts each ignorable part that has lost its holder after its subject, which is the first node of
// the view that its own dependencies name. Whether it's stale is decided afterward.

import ./parts { Part }
import ./tree { Index, Malformed, Node }

// The ids of the parts that go right after each node, in order, by that node's id.
pub type Moves = Map<Text, List<Text>>

// `placed` has the trees that hold all the parts that still have a place. `document` has the edit,
// with its choices put back.
pub fn find(unseen: [Part], original: Index, placed: [read Node], document: Node) -> Moves {
  orphans = find_orphans(unseen, original, placed)
  if orphans.is_empty() { return Moves() }

  hidden = hidden_ids(unseen, original)
  var by_subject = Moves()
  for orphan in orphans {
    if subject_of(orphan, original, hidden) is some(subject) {
      by_subject.get_or_insert(subject, []).push(orphan.id)
    }
  }

  // Nothing can go beside the root, or beside an option of a choice.
  var moves = Moves()
  for parent in document.all() {
    if parent.kind is :choice { continue }
    for child in parent.children {
      if by_subject.swap_remove(child.id) is some(ids) { moves[child.id] = ids }
    }
  }

  moves
}

// Returns the ignorable parts that have a dependency but no place, in their original order.
fn find_orphans(unseen: [Part], original: Index, placed: [read Node]) -> List<read Node> {
  from original

  var present = Set<Str>()
  for root in placed {
    for node in root.all() {
      if node.role() == :ignorable { present.add(node.id) }
    }
  }

  var orphans = List<read Node>()
  for part in unseen {
    if part.is_ignorable() and not part.depends_on.is_empty() and not present.has(part.id) {
      orphans.push(original[part.id])
    }
  }

  orphans
}

// The ids of the original's nodes that weren't in the view.
fn hidden_ids(unseen: [Part], original: Index) -> Set<Str> {
  var ids = Set<Str>()
  for part in unseen {
    if part.is_frame {
      ids.add(part.id)
    } else {
      for node in original[part.id].all() { ids.add(node.id) }
    }
  }

  ids
}

fn subject_of(part: Node, original: Index, hidden: Set<Str>) -> Text? {
  for dependency in parts.declared(part) {
    id = dependency.target()
    if original.has(id) and not hidden.has(id) { return id }
  }

  none
}

// Fails if the moved parts make the document too deep.
pub fn apply(moves: Moves, edit document: Node, original: Index) fails Malformed {
  if moves.is_empty() { return }
  insert_below(edit document, moves, original)
  tree.check_depth(document)
}

fn insert_below(edit node: Node, moves: Moves, original: Index) {
  children = replace(edit node.children, [])
  for child in take children {
    var next = child

    // allow(may-not-terminate): each call is on a child of this node.
    insert_below(edit next, moves, original)
    ids = moves.get(next.id)
    node.children.push(next)
    if ids is some(following) {
      for id in following { node.children.push(original[id]) }
    }
  }
}

// What building keeps. The proofs are for any document as far as its whole parts go, and otherwise
// only for one with no divisible wrapper.

part of pieces

spec fn Pieces.is_listed(self, place: Place, id: Str) -> Bool {
  @places.get(place) is some(ids) and any each in ids { each == id }
}

// Whether building an entry comes across this node or this part.
spec fn Pieces.is_due(self, at: Int, id: Str) -> Bool {
  decreases @runs.entries.size - at

  entry = @runs.entries.get(at) else return false
  entry.node.id == id
    or @is_listed(:first_in(at), id)
    or any child in entry.children { at < child and (@is_beside(child, id) or @is_due(child, id)) }
}

spec fn Pieces.is_beside(self, at: Size, id: Str) -> Bool {
  @is_listed(:before(at), id) or @is_listed(:after(at), id)
}

// Whether each node of this tree that has no entry came with the children that it used to have.
pub spec fn Pieces.adds_only_subtrees(self, node: Node) -> Bool {
  every parent: Text {
    every child: Text {
      if holds(node, parent)
          and @original.has(parent)
          and tree.has_child(@original[parent], child) {
        has_entry(@runs.entries, parent) or holds(node, child)
      }
    }
  }
}

// The root's entry leads to every other.
proof fn due_at_root(pieces: Pieces, at: Size, id: Str) {
  require at < pieces.runs.entries.size, pieces.is_due(at, id)

  claim pieces.is_due(0, id)
  decreases at

  if pieces.runs.entries[at].parent is some(parent) { due_at_root(pieces, parent, id) }
}

proof fn all_are_due(pieces: Pieces) {
  claim every id: Text {
    if has_entry(pieces.runs.entries, id) or is_placed(pieces.places, id, pieces.runs.entries) {
      pieces.is_due(0, id)
    }
  }

  spec entries = pieces.runs.entries
  prove every at, entry in entries { pieces.is_due(0, entry.node.id) } by {
    due_at_root(pieces, at, entry.node.id)
  }

  prove every place, ids in pieces.places {
    every id in ids {
      if place.is_among(entries) { pieces.is_due(0, id) }
    }
  } by {
    listed_is_due(pieces, place, id)
  }
}

proof fn listed_is_due(pieces: Pieces, place: Place, id: Str) {
  require place.is_among(pieces.runs.entries), pieces.is_listed(place, id)

  claim pieces.is_due(0, id)

  match place {
    :first_in(at) => due_at_root(pieces, at, id)
    :before(at) | :after(at) => if pieces.runs.entries[at].parent is some(parent) {
      due_at_root(pieces, parent, id)
    }
  }
}

proof fn subtree_is_whole(pieces: Pieces, node: Node) {
  require tree.is_indexed(node, pieces.original)

  claim pieces.adds_only_subtrees(node)
}

spec fn Row.is_plain(self, pieces: Pieces) -> Bool {
  @open.is_empty() and every node in @nodes { pieces.adds_only_subtrees(node) }
}

// With no wrapper to divide, a row stays plain, loses nothing, and now has these parts.
spec fn Row.has_grown(self, was: Row, ids: [Str], pieces: Pieces) -> Bool {
  if not (pieces.runs.marks.has_no_wrapper() and was.is_plain(pieces)) { return true }
  @is_plain(pieces) and every id: Text {
    if any_holds(was.nodes, id) or any each in ids { each == id } { any_holds(@nodes, id) }
  }
}

// The same, for all the parts at a place.
spec fn Row.has_gained(self, was: Row, place: Place, pieces: Pieces) -> Bool {
  if pieces.places.get(place) is some(ids) {
    @has_grown(was, ids, pieces)
  } else {
    @has_grown(was, [], pieces)
  }
}

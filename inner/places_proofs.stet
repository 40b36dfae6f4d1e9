// Why no part that has a holder is left without a place, if there's no divisible wrapper.

part of places

// Whether this part has a place that exists.
pub spec fn is_placed(places: Places, id: Str, entries: [Entry]) -> Bool {
  any place, ids in places {
    place.is_among(entries) and any each in ids { each == id }
  }
}

// Whether this part showed nothing, and its parent has an entry and can take it back.
pub spec fn needs_place(
  id: Str,
  parent: Node,
  original: Inventory,
  hidden: Set<Str>,
  broken: Map<Text, Breakage>,
  entries: [Entry],
) -> Bool {
  tree.is_within(parent, original.root)
    and tree.has_child(parent, id)
    and (hidden.has(id) or parts.is_whole(original.root, original.known, id))
    and has_entry(entries, parent.id)
    and not (parent.kind is :choice and broken.has(parent.id))
}

// Whether the hidden parts gave the view nothing, and each old node with an entry gave it
// something.
pub spec fn are_apart(hidden: Set<Str>, entries: [Entry], original: Inventory) -> Bool {
  (every id in hidden {
    original.index.has(id) and is_blank(original.index[id], original.known)
  })
    and every node: Node {
      if tree.is_within(node, original.root) and has_entry(entries, node.id) {
        view.reaches(original.root, original.known, node.id) and not is_blank(node, original.known)
      }
    }
}

spec fn Finder.is_sound(self) -> Bool {
  identical(@flow.entries, @entries)
    and runs.is_tree(@entries)
    and every _, at in @entries_by_id { at < @entries.size }
}

spec fn Finder.is_real(self, place: Place) -> Bool {
  not @marks.numbers.is_empty() or place.is_among(@entries)
}

// Whether this is fit for going through a node's children. If it has an entry, they have a place.
spec fn Finder.fits(self, progress: Progress, parent: Node) -> Bool {
  (if progress.usual is some(place) { @is_real(place) } else { not @entries_by_id.has(parent.id) })
    and (not @marks.numbers.is_empty() or progress.holder is not some(:wrapper(_)))
}

// Whether going through this node gives that part a place, sooner or later.
spec fn Finder.is_due(self, node: Node, id: Str) -> Bool {
  any child in node.children { @is_due_through(node, child, id) }
}

spec fn Finder.is_due_through(self, parent: Node, child: Node, id: Str) -> Bool {
  if not @is_leaf(child.id) { return @is_due(child, id) }
  child.id == id
    and @entries_by_id.has(parent.id)
    and not (parent.kind is :choice and @broken.has(parent.id))
}

// Whether the finder stops at this node, and doesn't look inside.
spec fn Finder.is_leaf(self, id: Str) -> Bool {
  @hidden.has(id) or (@wholes.has(id) and not @entries_by_id.has(id) and not @marks.numbers.has(id))
}

// Whether this part has a place, or will get one from a node that's deferred.
spec fn Finder.covers(self, placing: Placing, id: Str) -> Bool {
  (any part in placing.parts { part.0 == id and @is_real(part.1) })
    or any node in placing.deferred { @is_due(node, id) }
}

spec fn Finder.forgets_nothing(self, now: Placing, was: Placing) -> Bool {
  every id: Text {
    if @covers(was, id) { @covers(now, id) }
  }
}

// The way down to a node that gave the view something passes no part that showed nothing.
proof fn due_from_above(finder: Finder, node: Node, parent: Node, id: Str, original: Inventory) {
  require tree.has_unique_ids(node), tree.is_indexed(node, original.index)
  require tree.is_within(parent, node),
    view.reaches(node, original.known, parent.id),
    not is_blank(parent, original.known)
  require finder.is_due(parent, id)
  require every each in finder.hidden {
    original.index.has(each) and is_blank(original.index[each], original.known)
  }

  require every each: Text {
    if view.reaches(node, original.known, each) { not finder.wholes.has(each) }
  }

  claim finder.is_due(node, id) and not is_blank(node, original.known)

  if identical(parent, node) { return }
  prove every child in node.children {
    if tree.is_within(parent, child) {
      finder.is_due(node, id) and not is_blank(node, original.known)
    }
  } by {
    lemmas.reached_through(node, child, parent.id, original.known)
    due_from_above(finder, child, parent, id, original)
    prove not finder.is_leaf(child.id)
    prove finder.is_due_through(node, child, id)
  }
}

proof fn needed_is_due(finder: Finder, original: Inventory) {
  require finder.marks.numbers.is_empty(), are_apart(finder.hidden, finder.entries, original)
  require every id: Text {
    finder.wholes.has(id) == parts.is_whole(original.root, original.known, id)
  }

  require every id: Text {
    finder.entries_by_id.has(id) == has_entry(finder.entries, id)
  }

  claim every parent: Node {
    every id: Text {
      if needs_place(id, parent, original, finder.hidden, finder.broken, finder.entries) {
        finder.is_due(original.root, id)
      }
    }
  }

  lemmas.whole_is_not_reached(original.root, original.known)
  prove every parent: Node {
    every id: Text {
      if needs_place(id, parent, original, finder.hidden, finder.broken, finder.entries) {
        finder.is_due(original.root, id)
      }
    }
  } by {
    due_from_above(finder, original.root, parent, id, original)
  }
}

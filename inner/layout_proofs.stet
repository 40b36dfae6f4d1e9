// What a Layout means, for the proofs here and in content.stet.

part of layout

// How many of a node's first `end` children were in the original.
spec fn old_count(parent: Node, end: Int, original: Index) -> Int {
  if end <= 0 or end > parent.children.size { return 0 }
  old_count(parent, end - 1, original)
    + if original.has(parent.children[end - 1].id) { 1 } else { 0 }
}

pub spec fn Layout.is_layout_of(self, edited: Node, original: Index) -> Bool {
  (@places.get(edited.id) is some(place) and @closed.has(place.parent))
    and (every id, _ in @places { holds(edited, id) })
    and (every id, _ in @wrappers { holds(edited, id) })
    and @is_in_order()
    and @has_all_of(edited, original)
}

// A wrapper's parent comes before it.
pub spec fn Layout.is_in_order(self) -> Bool {
  every id, span in @wrappers {
    if @places.get(id) is some(place) { place.parent < span.start }
  }
}

pub spec fn Layout.has_all_of(self, root: Node, original: Index) -> Bool {
  every node: Node {
    if is_within(node, root) { @has_children_of(node, original) and @has_span_of(node) }
  }
}

// A wrapper's span has the parents of just the nodes that are inside it.
pub spec fn Layout.has_span_of(self, node: Node) -> Bool {
  span = @wrappers.get(node.id) else return not has_role(node, :wrapper)
  has_role(node, :wrapper)
    and every id, place in @places { span.has(place.parent) == any_holds(node.children, id) }
}

// Each old child has a place, and old neighbors have neighboring places.
pub spec fn Layout.has_children_of(self, parent: Node, original: Index) -> Bool {
  every at, child in parent.children {
    if original.has(child.id) {
      @places.get(child.id) is some(place)
        and @closed.has(place.parent) == (parent.kind is :choice)
        and (at == 0
          or not original.has(parent.children[at - 1].id)
          or @follows(child.id, parent.children[at - 1].id))
    }
  }
}

pub spec fn Layout.follows(self, id: Str, previous: Str) -> Bool {
  @places.get(id) is some(a)
    and @places.get(previous) is some(b)
    and a.parent == b.parent
    and a.rank == b.rank + 1
}

// Whether some node other than the root has this place.
pub spec fn Layout.is_taken(self, place: Place) -> Bool {
  not @closed.has(place.parent) and any _, each in @places { each == place }
}

// All the numbers that are in use have been given out.
spec fn Layout.is_numbered(self) -> Bool {
  (every number in @closed { number < @next_number })
    and (every _, place in @places { place.parent < @next_number })
    and every _, span in @wrappers { span.end <= @next_number }
}

// What numbering a node may do: it places only what's below that node, under new numbers.
spec fn Layout.has_grown(self, was: Layout, node: Node) -> Bool {
  @next_number >= was.next_number
    and (every number: Size {
      number >= was.next_number or @closed.has(number) == was.closed.has(number)
    })
    and (every id: Text { holds(node, id) or @wrappers.get(id) == was.wrappers.get(id) })
    and every id: Text {
      @places.get(id) == was.places.get(id)
        or (not was.places.has(id)
          and any_holds(node.children, id)
          and @places.get(id) is some(place)
          and place.parent >= was.next_number)
    }
}

proof fn others_are_kept(now: Layout, was: Layout, added: Node, other: Node, original: Index) {
  require now.has_grown(was, added), was.is_numbered(), tree.are_disjoint(other, added)
  require was.has_all_of(other, original)

  claim now.has_all_of(other, original)

  prove every node: Node {
    if is_within(node, other) {
      now.has_children_of(node, original) and now.has_span_of(node)
    }
  } by {
    prove every id: Text {
      if holds(node, id) { holds(other, id) }
    } by {
      lemmas.holds_within(other, node, id)
    }

    prove holds(node, node.id)
  }
}

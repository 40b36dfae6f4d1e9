// What a Layout means, for the proofs here and in content.stet.

part of layout

// How many of a node's first `end` children were in the original.
spec fn old_count(parent: Node, end: Int, original: Index) -> Int {
  if end <= 0 or end > parent.children.size { return 0 }
  old_count(parent, end - 1, original)
    + if original.has(parent.children[end - 1].id) { 1 } else { 0 }
}

pub spec fn Layout.is_layout_of(self, edited: Node, original: Index) -> Bool {
  (@ranks.get(edited.id) is some(rank) and @closed.has(rank.parent))
    and (every id, _ in @ranks { holds(edited, id) })
    and (every id, _ in @wrappers { holds(edited, id) })
    and @is_in_order()
    and @has_all_of(edited, original)
}

// A wrapper's parent comes before it.
pub spec fn Layout.is_in_order(self) -> Bool {
  every id, span in @wrappers {
    if @ranks.get(id) is some(rank) { rank.parent < span.start }
  }
}

pub spec fn Layout.has_all_of(self, root: Node, original: Index) -> Bool {
  every node: Node {
    if is_within(node, root) { @has_children_of(node, original) and @has_span_of(node) }
  }
}

// A wrapper's span has the parents of just the nodes that are inside it.
pub spec fn Layout.has_span_of(self, node: Node) -> Bool {
  span = @wrappers.get(node.id) else return not has_role(node, :wrapper)
  has_role(node, :wrapper)
    and every id, rank in @ranks { span.has(rank.parent) == any_holds(node.children, id) }
}

// Each old child has a rank, and old neighbors have neighboring ranks.
pub spec fn Layout.has_children_of(self, parent: Node, original: Index) -> Bool {
  every at, child in parent.children {
    if original.has(child.id) {
      @ranks.get(child.id) is some(rank)
        and @closed.has(rank.parent) == (parent.kind is :choice)
        and (at == 0
          or not original.has(parent.children[at - 1].id)
          or @follows(child.id, parent.children[at - 1].id))
    }
  }
}

pub spec fn Layout.follows(self, id: Str, previous: Str) -> Bool {
  @ranks.get(id) is some(a)
    and @ranks.get(previous) is some(b)
    and a.parent == b.parent
    and a.nth == b.nth + 1
}

// Whether some node other than the root has this rank.
pub spec fn Layout.is_taken(self, rank: Rank) -> Bool {
  not @closed.has(rank.parent) and any _, each in @ranks { each == rank }
}

// All the numbers that are in use have been given out.
spec fn Layout.is_numbered(self) -> Bool {
  (every number in @closed { number < @next_number })
    and (every _, rank in @ranks { rank.parent < @next_number })
    and every _, span in @wrappers { span.end <= @next_number }
}

// What numbering a node may do: it ranks only what's below that node, under new numbers.
spec fn Layout.has_grown(self, was: Layout, node: Node) -> Bool {
  @next_number >= was.next_number
    and (every number: Size {
      number >= was.next_number or @closed.has(number) == was.closed.has(number)
    })
    and (every id: Text { holds(node, id) or @wrappers.get(id) == was.wrappers.get(id) })
    and every id: Text {
      @ranks.get(id) == was.ranks.get(id)
        or (not was.ranks.has(id)
          and any_holds(node.children, id)
          and @ranks.get(id) is some(rank)
          and rank.parent >= was.next_number)
    }
}

proof fn others_are_kept(now: Layout, was: Layout, added: Node, other: Node, original: Index) {
  require now.has_grown(was, added), was.is_numbered(), tree.are_disjoint(other, added)
  require was.has_all_of(other, original)

  claim now.has_all_of(other, original)

  prove every node: Node {
    if is_within(node, other) {
      now.has_children_of(node, original) and now.has_span_of(node)
    }
  } by {
    prove every id: Text {
      if holds(node, id) { holds(other, id) }
    } by {
      lemmas.holds_within(other, node, id)
    }

    prove holds(node, node.id)
  }
}

// What a Layout and an Extent mean, for the proofs here and in restore.stet.

part of layout

// How many of a node's first `end` children were in the original.
spec fn old_count(parent: Node, end: Int, original: Index) -> Int {
  if end <= 0 or end > parent.children.size { return 0 }
  old_count(parent, end - 1, original)
    + if original.has(parent.children[end - 1].id) { 1 } else { 0 }
}

pub spec fn Layout.is_layout_of(self, edited: Node, original: Index) -> Bool {
  @root == edited.id
    and (every id, _ in @places { id != edited.id and holds(edited, id) })
    and every parent: Node {
      if is_within(parent, edited) { @has_children_of(parent, original) }
    }
}

// Each old child has a place, and old neighbors have neighboring places.
pub spec fn Layout.has_children_of(self, parent: Node, original: Index) -> Bool {
  every at, child in parent.children {
    if original.has(child.id) {
      @places.get(child.id) is some(place)
        and @new_choices.has(place.parent) == (parent.kind is :choice)
        and (at == 0
          or not original.has(parent.children[at - 1].id)
          or @follows(child.id, parent.children[at - 1].id))
    }
  }
}

pub spec fn Layout.follows(self, id: Str, previous: Str) -> Bool {
  @places.get(id) is some(a)
    and @places.get(previous) is some(b)
    and a.parent == b.parent
    and a.rank == b.rank + 1
}

pub spec fn Layout.is_row(self, ids: [Text]) -> Bool {
  (every id in ids { id != @root and @places.has(id) })
    and every at in 1..ids.size { @follows(ids[at], ids[at - 1]) }
}

pub spec fn Layout.is_taken(self, place: Place) -> Bool {
  any _, each in @places { each == place }
}

// What an extent tells us about the nodes that it's of.
pub spec fn Layout.describes(self, extent: Extent, ids: [Text]) -> Bool {
  if ids.size == 0 { return extent is :never_shown }
  extent is not :never_shown
    and (if extent is :together(found) {
      @is_taken(Place { parent: found.parent, rank: found.last })
    })
    and (extent is :removed) == (every id in ids { id != @root and not @places.has(id) })
    and if @is_row(ids) {
      extent is :together(run)
        and run.count == ids.size
        and run.last == run.first + ids.size - 1
        and @places.get(ids[0]) == Place { parent: run.parent, rank: run.first }
        and @places.get(ids[ids.size - 1]) == Place { parent: run.parent, rank: run.last }
    }
}

pub proof fn join_is_described(layout: Layout, a: Extent, left: [Text], b: Extent, right: [Text]) {
  require layout.describes(a, left), layout.describes(b, right)

  claim if joined(a, b) returns both { layout.describes(both, left + right) }
}

// What the layout says of some old nodes is true of the edited view.
pub proof fn extent_is_true(
  layout: Layout,
  edited: Node,
  original: Index,
  extent: Extent,
  ids: [Text],
) {
  require layout.is_layout_of(edited, original), layout.describes(extent, ids), ids.size > 0
  require every id in ids { original.has(id) }

  claim (extent is :removed) == not any id in ids { holds(edited, id) }
  claim if is_in_place(ids, edited) {
    extent is :together(run)
      and run.last - run.first + 1 == run.count
      and not layout.new_choices.has(run.parent)
  }

  prove every id in ids {
    holds(edited, id) == (id == layout.root or layout.places.has(id))
  } by {
    lemmas.has_a_parent(edited, id)
  }
}

// Says where the nodes of the original have gone in an edited view, and whether some of them are
// still side by side.

part layout_proofs

import ./lemmas
import ./tree { Index, Node, holds, is_within }

// Where a node of the original is in the edited view, whose nodes are numbered in document order.
// The rank doesn't count new nodes, so they can come between a frame's nodes without splitting it.
pub data Place { parent: Size, rank: Size }

// `count` nodes that are children of one parent, and have ranks from `first` to `last`.
pub data Run { parent: Size, first: Size, last: Size, count: Size }

// What has become of the nodes that some part of the original gave to the view.
pub type Extent = never_shown | removed | together(Run) | scattered

pub data Layout {
  root: Text,
  places: Map<Text, Place> = Map(),

  // The choices that the reader made. They can hold only options, so no frame can go in one.
  new_choices: Set<Size> = Set(),
}

pub fn Layout.of(edited: Node, original: Index) -> Layout {
  proved require tree.has_unique_ids(edited)

  claim result.is_layout_of(edited, original)

  var layout = Layout { root: edited.id }
  nodes = edited.all()
  for number, parent in nodes {
    invariant every choice in layout.new_choices { choice < number }
    invariant every id, place in layout.places {
      place.parent < number and id != edited.id and holds(edited, id)
    }

    invariant every done in 0..number { layout.has_children_of(nodes[done], original) }

    proof lemmas.unique_within(edited, parent)
    prove every child in parent.children { holds(child, child.id) }
    layout.note_places(parent, number, original)
    prove every child in parent.children { child.id != edited.id and holds(edited, child.id) } by {
      lemmas.child_is_below(edited, parent, child)
    }

    prove every done in 0..number { layout.has_children_of(nodes[done], original) } by {
      lemmas.parent_is_unique(edited, parent, nodes[done])
    }
  }

  layout
}

fn Layout.note_places(edit self, parent: Node, number: Size, original: Index) {
  proved require not @new_choices.has(number)
  proved require every at, child in parent.children {
    every earlier in 0..at { parent.children[earlier].id != child.id }
  }

  claim @has_children_of(parent, original)
  claim every other: Size {
    other == number or @new_choices.has(other) == (old @new_choices).has(other)
  }

  claim every id: Text {
    @places.get(id) == (old @places).get(id)
      or (tree.has_child(parent, id) and @places.get(id) is some(place) and place.parent == number)
  }

  if parent.kind is :choice { @new_choices.add(number) }

  var rank = 0
  for at, child in parent.children {
    invariant rank == old_count(parent, at, original)
    invariant every done in 0..at {
      if original.has(parent.children[done].id) {
        @places.get(parent.children[done].id) is some(place)
          and place.parent == number
          and place.rank == old_count(parent, done, original)
      }
    }

    if not original.has(child.id) { continue }
    @places[child.id] = Place { parent: number, rank }
    rank += 1
  }
}

pub fn Layout.extent_of(self, id: Str) -> Extent {
  // Nothing can go around the root.
  if id == @root { return :scattered }
  Place { parent, rank } = @places.get(id) else return :removed
  :together(Run { parent, first: rank, last: rank, count: 1 })
}

pub fn joined(a: Extent, b: Extent) -> Extent {
  match (a, b) {
    (:never_shown, _) => b
    (_, :never_shown) | (_, :removed) => a
    (:removed, _) => b
    (:together(x), :together(y)) if x.parent == y.parent => :together(Run {
      parent: x.parent,
      first: min(x.first, y.first),
      last: max(x.last, y.last),
      count: x.count + y.count,
    })
    else => :scattered
  }
}

// Whether a frame can go around a run, and no other old node.
pub fn Layout.can_frame(self, run: Run) -> Bool {
  run.last - run.first + 1 == run.count and not @new_choices.has(run.parent)
}

// Whether these nodes come one right after another, in this order, and not as a choice's options.
pub spec fn is_in_place(ids: [Text], edited: Node) -> Bool {
  any parent: Node {
    is_within(parent, edited)
      and parent.kind is not :choice
      and any start in 0..parent.children.size { is_at(ids, parent, start) }
  }
}

pub spec fn is_at(ids: [Text], parent: Node, start: Int) -> Bool {
  start >= 0
    and start + ids.size <= parent.children.size
    and every at, id in ids { parent.children[start + at].id == id }
}

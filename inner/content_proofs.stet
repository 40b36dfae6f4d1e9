// What a Content and an Extent mean, for the proofs here and in restore.stet.

part of content

// Whether this says where the nodes with these ids are.
pub spec fn Content.describes(self, ids: [Text], layout: Layout) -> Bool {
  @was_shown == (ids.size > 0)
    and (every number: Size {
      @wrapped.covers(number) == any id in ids { wraps(layout, id, number) }
    })
    and (every group in @groups { is_real(group, ids, layout) })
    and (every parent: Size {
      @wrapped.covers(parent)
        or total(@groups, parent) == ids.count(id => is_in(layout, id, parent))
    })
    and @has_outermost()
}

spec fn wraps(layout: Layout, id: Str, number: Int) -> Bool {
  layout.ranks.has(id) and layout.wrappers.get(id) is some(span) and span.has(number)
}

spec fn is_in(layout: Layout, id: Str, parent: Int) -> Bool {
  layout.ranks.get(id) is some(rank) and rank.parent == parent
}

// A group starts and ends at nodes that have these ids.
spec fn is_real(group: Group, ids: [Text], layout: Layout) -> Bool {
  (any id in ids {
    layout.ranks.get(id) == Rank { parent: group.parent, nth: group.first }
  })
    and any id in ids {
      layout.ranks.get(id) == Rank { parent: group.parent, nth: group.last }
    }
}

spec fn total(groups: [Group], parent: Int) -> Int {
  groups.sum(group => if group.parent == parent { group.count } else { 0 })
}

// The first wrapper isn't inside another, so something counts if anything is left.
spec fn Content.has_outermost(self) -> Bool {
  (every number: Size { not @wrapped.covers(number) })
    or any group in @groups { @is_before_wrappers(group.parent) }
}

spec fn Content.is_before_wrappers(self, parent: Int) -> Bool {
  every number: Size {
    if @wrapped.covers(number) { parent < number }
  }
}

pub spec fn Content.has_extent(self, extent: Extent) -> Bool {
  match extent {
    :never_shown => not @was_shown
    :removed => @was_shown and @groups.size == 0
    :together(group) =>
      @groups.size == 1 and @groups[0] == group and not @wrapped.covers(group.parent)
    :scattered => any a in @groups {
      any b in @groups {
        a.parent != b.parent and not @wrapped.covers(a.parent) and not @wrapped.covers(b.parent)
      }
    }
  }
}

pub spec fn Content.is_sum_of(self, a: Content, b: Content) -> Bool {
  @was_shown == (a.was_shown or b.was_shown)
    and (identical(@groups, a.groups + b.groups) or identical(@groups, b.groups + a.groups))
    and every number: Size {
      @wrapped.covers(number) == (a.wrapped.covers(number) or b.wrapped.covers(number))
    }
}

// Whether these differ only in how their groups are merged, and in groups that don't count.
pub spec fn Content.is_like(self, was: Content) -> Bool {
  @was_shown == was.was_shown
    and identical(@wrapped, was.wrapped)
    and stands_for(@groups, was.groups, @wrapped)
}

spec fn stands_for(groups: [Group], earlier: [Group], wrapped: Spans) -> Bool {
  (every parent: Size {
    wrapped.covers(parent) or total(groups, parent) == total(earlier, parent)
  })
    and (every group in groups {
      (any was in earlier { was.parent == group.parent and was.first == group.first })
        and any was in earlier { was.parent == group.parent and was.last == group.last }
    })
    and every was in earlier {
      wrapped.covers(was.parent) or any group in groups { group.parent == was.parent }
    }
}

pub proof fn sum_is_described(
  sum: Content,
  a: Content,
  left: [Text],
  b: Content,
  right: [Text],
  layout: Layout,
) {
  require sum.is_sum_of(a, b), a.describes(left, layout), b.describes(right, layout)

  claim sum.describes(left + right, layout)
}

pub proof fn like_is_described(now: Content, was: Content, ids: [Text], layout: Layout) {
  require now.is_like(was), was.describes(ids, layout)

  claim now.describes(ids, layout)
}

// What an extent says of some old nodes is true of the edited view.
pub proof fn extent_is_true(
  found: Content,
  extent: Extent,
  ids: [Text],
  layout: Layout,
  edited: Node,
  original: Index,
) {
  require found.describes(ids, layout),
    found.has_extent(extent),
    layout.is_layout_of(edited, original)
  require every id in ids { original.has(id) }

  claim (extent is :never_shown) == (ids.size == 0)
  claim (extent is :never_shown | :removed) == not any id in ids { holds(edited, id) }
  claim if extent is :together(group) and group.can_be_framed(layout) {
    layout.is_taken(Rank { parent: group.parent, nth: group.last })
  }

  claim if extent is :together(_) | :scattered and is_in_place(counted(ids, edited), edited) {
    extent is :together(group) and group.can_be_framed(layout)
  }

  prove every id in ids { holds(edited, id) == layout.ranks.has(id) } by {
    lemmas.has_a_parent(edited, id)
  }

  spec row = counted(ids, edited)
  prove every id in ids {
    if layout.ranks.get(id) is some(rank) {
      found.wrapped.covers(rank.parent) == is_in_a_wrapper(id, ids, edited)
    }
  }

  if extent is :together(_) | :scattered and is_in_place(row, edited) {
    prove any _, start in layout.ranks { is_row(layout, row, start) } by {
      prove every parent: Node {
        every at in 0..parent.children.size {
          if is_within(parent, edited) and parent.kind is not :choice and is_at(row, parent, at) {
            layout.ranks.get(row[0]) is some(start) and is_row(layout, row, start)
          }
        }
      } by {
        neighbors_are_a_row(layout, row, parent, at, original)
      }
    }

    start = layout.ranks[row[0]]
    prove is_row(layout, row, start)

    prove every group in found.groups {
      found.wrapped.covers(group.parent)
        or (group.parent == start.parent and group.last - group.first < row.size)
    }

    prove ids.count(id => is_in(layout, id, start.parent)) == row.size by {
      count_same(
        ids,
        id => is_in(layout, id, start.parent),
        id => holds(edited, id) and not is_in_a_wrapper(id, ids, edited),
      )
    }
  }
}

// Whether these nodes have one rank after another, from `start` on, and a frame can go there.
spec fn is_row(layout: Layout, ids: [Text], start: Rank) -> Bool {
  not layout.closed.has(start.parent) and every at, id in ids {
    layout.ranks.get(id) is some(rank)
      and rank.parent == start.parent
      and rank.nth == start.nth + at
  }
}

proof fn neighbors_are_a_row(layout: Layout, ids: [Text], parent: Node, at: Int, original: Index) {
  require layout.has_children_of(parent, original),
    parent.kind is not :choice,
    is_at(ids, parent, at)
  require ids.size > 0, every id in ids { original.has(id) }

  claim layout.ranks.get(ids[0]) is some(start) and is_row(layout, ids, start)

  if ids.size > 1 {
    neighbors_are_a_row(layout, ids[..ids.size - 1], parent, at, original)
  }
}

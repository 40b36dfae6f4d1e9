// Works out what has become of a frame's content, and whether it's still side by side.
//
// A frame's content is the nodes that it gave to the view, and the children of each known wrapper
// among those, and so on. After an edit, a node that's anywhere inside one of those wrappers goes
// with that wrapper. The others count on their own.

part content_proofs

import ./layout { Layout, Rank }
import ./lemmas
import ./spans { Spans }
import ./tree { Index, Node, any_holds, holds, is_within }
import ./view { has_role }

// `count` nodes that are children of one parent, and have ranks from `first` to `last`.
pub data Group { parent: Size, first: Size, last: Size, count: Size }

// What has become of the nodes that count.
pub type Extent = never_shown | removed | together(Group) | scattered

// Where an edit has left the content of some part of the original. A frame passes its content on to
// the one around it, so that nested frames don't each look at every node.
pub type Content {
  was_shown: Bool = false,

  // In no order. Those whose parent is wrapped don't count, and are dropped when they're next met.
  groups: List<Group> = [],

  // The numbers of the content's wrappers, and of all that's inside them.
  wrapped: Spans = Spans(),
}

pub fn Content.new() -> Content {
  claim every layout: Layout { result.describes([], layout) }

  Content {}
}

// Adds one node of the view, without its children.
pub fn Content.add(edit self, id: Str, layout: Layout) {
  proved require layout.is_in_order()

  claim every ids: [Text] {
    if (old self).describes(ids, layout) { @describes(ids + [id], layout) }
  }

  @was_shown = true
  Rank { parent, nth } = layout.ranks.get(id) else return
  @groups.push(Group { parent, first: nth, last: nth, count: 1 })
  if layout.wrappers.get(id) is some(span) { @wrapped.add(span) }
}

// This takes time only for the smaller of the two.
pub fn Content.add_all(edit self, take other: Content) {
  claim @is_sum_of(old self, old other)

  if @groups.size < other.groups.size { swap(edit @groups, edit other.groups) }
  @was_shown = @was_shown or other.was_shown
  @groups.extend(other.groups)
  @wrapped.add_all(take other.wrapped)
}

// This merges the groups that it looks at, and stops as soon as two have different parents. So the
// frames around this one have little to look at again.
pub fn Content.extent(edit self) -> Extent {
  claim @is_like(old self) and @has_extent(result)

  if not @was_shown { return :never_shown }
  var group = @pop_counted() else return :removed
  while @pop_counted() is some(next) {
    invariant not @wrapped.covers(group.parent)
      and stands_for(@groups + [group], old @groups, @wrapped)

    if next.parent != group.parent {
      @groups.push(next)
      @groups.push(group)
      return :scattered
    }

    group = joined(group, next)
  }

  @groups.push(group)
  :together(group)
}

fn Content.pop_counted(edit self) -> Group? {
  claim if result is some(group) {
    not @wrapped.covers(group.parent) and stands_for(@groups + [group], old @groups, @wrapped)
  } else {
    @groups.size == 0 and stands_for([], old @groups, @wrapped)
  }

  while @groups.pop() is some(group) {
    invariant stands_for(@groups, old @groups, @wrapped)

    if not @wrapped.has(group.parent) { return group }
  }

  none
}

fn joined(a: Group, b: Group) -> Group {
  Group {
    parent: a.parent,
    first: min(a.first, b.first),
    last: max(a.last, b.last),
    count: a.count + b.count,
  }
}

// Whether a frame can go around this group, and no other old node.
pub fn Group.can_be_framed(self, layout: Layout) -> Bool {
  @last - @first < @count and not layout.closed.has(@parent)
}

// The nodes of some content that count, in their old order.
pub spec fn counted(ids: [Text], edited: Node) -> [Text] {
  ids.filter(id => holds(edited, id) and not is_in_a_wrapper(id, ids, edited))
}

pub spec fn is_in_a_wrapper(id: Str, ids: [Text], edited: Node) -> Bool {
  any wrapper: Node {
    is_within(wrapper, edited)
      and has_role(wrapper, :wrapper)
      and ids.has(wrapper.id)
      and any_holds(wrapper.children, id)
  }
}

// Whether these nodes come one right after another, in this order, and not as a choice's options.
pub spec fn is_in_place(ids: [Text], edited: Node) -> Bool {
  any parent: Node {
    is_within(parent, edited)
      and parent.kind is not :choice
      and any start in 0..parent.children.size { is_at(ids, parent, start) }
  }
}

pub spec fn is_at(ids: [Text], parent: Node, start: Int) -> Bool {
  start >= 0
    and start + ids.size <= parent.children.size
    and every at, id in ids { parent.children[start + at].id == id }
}

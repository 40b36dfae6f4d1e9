// Says where the nodes of the original have gone in an edited view.

part layout_proofs

import ./lemmas
import ./spans { Span }
import ./tree { Index, Node, any_holds, holds, is_within }
import ./view { has_role }

// Says that an old node is now the `nth` old child of a parent. The edit's nodes are numbered in
// document order. New children don't count, so they can come between a frame's nodes without
// splitting it.
pub data Rank { parent: Size, nth: Size }

// The root has no parent, so its rank has a number that no node does.
const above_root = 0

pub data Layout {
  ranks: Map<Text, Rank> = Map(),

  // The numbers of each wrapper and all that's inside it.
  wrappers: Map<Text, Span> = Map(),

  // No frame can go around the root, or directly in a choice that the reader made, since that can
  // hold only options.
  closed: Set<Size> = Set(),
  next_number: Size = above_root + 1,
}

pub fn Layout.of(edited: Node, original: Index) -> Layout {
  proved require tree.has_unique_ids(edited)

  claim result.is_layout_of(edited, original)

  var layout = Layout {}
  layout.ranks[edited.id] = Rank { parent: above_root, nth: 0 }
  layout.closed.add(above_root)
  layout.add(edited, original)
  layout
}

// Numbers a node and all that's below it.
fn Layout.add(edit self, node: Node, original: Index) {
  proved require tree.has_unique_ids(node) and @is_numbered() and @is_in_order()
  proved require every id: Text {
    if holds(node, id) {
      not @wrappers.has(id) and (id == node.id or not @ranks.has(id))
    }
  }

  claim @is_numbered() and @is_in_order() and @has_grown(old self, node)
  claim @has_all_of(node, original)

  prove every child in node.children { holds(child, child.id) }
  number = @next_number
  @next_number += 1
  @note_ranks(node, number, original)
  for at, child in node.children {
    invariant @is_numbered() and @is_in_order() and @has_grown(old self, node)
    invariant @has_children_of(node, original) and not @wrappers.has(node.id)
    invariant every i in 0..at { @has_all_of(node.children[i], original) }
    invariant every i in at..node.children.size {
      every id: Text {
        if holds(node.children[i], id) {
          not @wrappers.has(id) and (id == node.children[i].id or not @ranks.has(id))
        }
      }
    }

    spec was = self
    @add(child, original)
    prove every i in 0..at { @has_all_of(node.children[i], original) } by {
      others_are_kept(self, was, child, node.children[i], original)
    }
  }

  spec was = self
  if node.role() == :wrapper {
    @wrappers[node.id] = Span { start: number, end: @next_number }
  }

  prove every child in node.children { @has_all_of(child, original) } by {
    others_are_kept(self, was, Node { id: node.id }, child, original)
  }
}

fn Layout.note_ranks(edit self, parent: Node, number: Size, original: Index) {
  proved require not @closed.has(number)
  proved require every at, child in parent.children {
    every earlier in 0..at { parent.children[earlier].id != child.id }
  }

  claim @has_children_of(parent, original)
  claim every other: Size {
    other == number or @closed.has(other) == (old @closed).has(other)
  }

  claim every id: Text {
    @ranks.get(id) == (old @ranks).get(id)
      or (tree.has_child(parent, id) and @ranks.get(id) is some(rank) and rank.parent == number)
  }

  if parent.kind is :choice { @closed.add(number) }

  var nth = 0
  for at, child in parent.children {
    invariant nth == old_count(parent, at, original)
    invariant every done in 0..at {
      if original.has(parent.children[done].id) {
        @ranks.get(parent.children[done].id) is some(rank)
          and rank.parent == number
          and rank.nth == old_count(parent, done, original)
      }
    }

    if not original.has(child.id) { continue }
    @ranks[child.id] = Rank { parent: number, nth }
    nth += 1
  }
}

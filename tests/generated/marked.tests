// Random documents that are mostly unknown wrappers, with core nodes and notes in and around each,
// and edits that divide those wrappers. They're for a reader that knows only "a".

import extensible { Node }
import ./general
import ./making { Maker }
import ./wrapped

pub fn document(edit maker: Maker) -> Node {
  maker.holding(row_of(edit maker, 3) + [maker.holding([])])
}

fn row_of(edit maker: Maker, depth: Int) -> List<Node> {
  List.filled_by(1 + maker.below(3), _ => match maker.below(if depth > 0 { 12 } else { 4 }) {
    0 => maker.holding([], maker.light_addition(:ignorable, "b"))
    1..=3 => maker.holding([])
    4 => maker.holding(row_of(edit maker, depth - 1))
    5 => wrapped.any_node(edit maker, 0)
    else => {
      children = row_of(edit maker, depth - 1)
      maker.holding(
        children,
        if maker.below(3) == 0 {
          maker.addition(:wrapper, ["b"])
        } else {
          maker.light_addition(:wrapper, "b")
        },
      )
    }
  })
}

// Makes one edit, which usually moves a node, or puts a new one among the others.
pub fn shuffle(edit maker: Maker, edit view: Node) {
  match maker.below(8) {
    0 => general.change(edit maker, edit view, ["a"])
    1 => maker.insert(edit view, Node { id: "{maker.any_id()}-{2 + maker.below(2)}" })
    2 | 3 => maker.insert(edit view, maker.holding([]))
    4 => if maker.remove(edit view) is some(node) {
      maker.insert(edit view, maker.holding([node], maker.light_addition(:wrapper, "a")))
    }
    5 => general.surround(edit maker, edit view, ["a"])
    else => if maker.remove(edit view) is some(node) { maker.insert(edit view, node) }
  }
}

// Puts new nodes in many places, so that ordinary wrappers often take in one that's unmarked.
pub fn sprinkle(edit maker: Maker, edit node: Node) {
  for edit child in node.children { sprinkle(edit maker, edit child) }
  for at in reverse 1..node.children.size {
    if maker.below(4) > 0 { continue }
    node.children.insert(
      at,
      if maker.below(2) == 0 {
        maker.holding([])
      } else {
        maker.holding([], maker.light_addition(:ignorable, "a"))
      },
    )
  }
}

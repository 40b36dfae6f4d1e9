// Random documents that are mostly wrappers and choices, since the general ones seldom have one
// wrapper inside another, and edits to those wrappers. They're for a reader that knows only "a".

import extensible { Node }
import ./general
import ./making { Maker, values }
import /tests/model

pub fn document(edit maker: Maker) -> Node { maker.holding(row_of(edit maker, 4)) }

fn row_of(edit maker: Maker, depth: Int) -> List<Node> {
  if depth < 0 { return [] }
  List.filled_by(
    if maker.below(8) == 0 { 0 } else { 1 + maker.below(2) },
    _ => any_node(edit maker, depth - 1),
  )
}

pub fn any_node(edit maker: Maker, depth: Int) -> Node {
  children = row_of(edit maker, depth)
  match maker.below(16) {
    0..=4 => maker.holding(children, maker.light_addition(:wrapper, "a"))
    5..=7 => maker.holding(children, maker.light_addition(:wrapper, "b"))
    8 | 9 =>
      maker.holding(children, maker.light_addition(:ignorable, maker.one_of(["a", "a", "b"])))
    10..=12 => {
      alternative = maker.holding(row_of(edit maker, 0), maker.light_addition(:alternative, "b"))
      if maker.below(3) > 0 {
        return maker.holding([alternative, maker.holding(children, :fallback)], :choice)
      }

      maker.holding(
        [maker.holding(children, maker.light_addition(:alternative, "a")), alternative],
        :choice,
      )
    }
    else => maker.holding(if maker.below(2) == 0 { children } else { [] })
  }
}

// Makes one edit, which is usually to a wrapper or an ignorable addition, and keeps its children.
pub fn rewrap(edit maker: Maker, edit view: Node) {
  additions = view.all()
    .filter(node => node.role() == :wrapper or node.role() == :ignorable)
    .map(node => node.id)
  if additions.is_empty() or maker.below(5) == 0 {
    return general.change(edit maker, edit view, ["a"])
  }

  id = maker.one_of(additions)
  parent = model.parent(view, id) else return
  _ = view.change(copy parent.id, (edit node) => {
    // An earlier edit may have given the parent's id to another node too, which has to be refused.
    at = node.children.find_where(child => child.id == id) else return
    rewrap_child(edit maker, edit node.children, at)
  })
}

fn rewrap_child(edit maker: Maker, edit row: List<Node>, at: Int) {
  var node = row.remove(at), start = at
  match maker.below(8) {
    0 => node.fields["address"] = maker.one_of(values)
    1 => node = maker.holding([node], maker.light_addition(:wrapper, "a"))

    // It's removed, and its children stay.
    2 | 3 => return insert_all(edit row, at, node.children)

    // It changes places with its first child.
    4 => if not node.children.is_empty() {
      var inner = node.children.remove(0)
      insert_all(edit node.children, 0, replace(edit inner.children, []))
      inner.children.push(node)
      node = inner
    }

    // It lets go of its children, and goes around some run of the row.
    else => {
      insert_all(edit row, at, replace(edit node.children, []))
      start = maker.below(row.size + 1)
      end = start + maker.below(row.size - start + 1)
      node.children = copy row[start..end]
      row.remove_range(start, end)
    }
  }

  row.insert(start, node)
}

fn insert_all(edit row: List<Node>, at: Int, nodes: [Node]) { row = row[..at] + nodes + row[at..] }

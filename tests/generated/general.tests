// Random documents of every kind of node, and edits of every kind, for any reader.

import extensible { Node, Role }
import ./making { Maker, extensions, field_names, names, values }

pub fn document(edit maker: Maker) -> Node { maker.holding(row_of(edit maker, 3, 5)) }

fn row_of(edit maker: Maker, depth: Int, most: Int = 3) -> List<Node> {
  if depth < 0 { return [] }
  List.filled_by(maker.below(most + 1), _ => any_node(edit maker, depth - 1))
}

fn any_node(edit maker: Maker, depth: Int) -> Node {
  match maker.below(20) {
    0 => maker.holding(
      row_of(edit maker, depth),
      maker.addition(if maker.below(3) == 0 { :alternative } else { :essential }),
    )
    1..=4 => maker.holding(row_of(edit maker, depth), maker.addition(:ignorable))
    5..=8 => maker.holding(row_of(edit maker, depth), maker.addition(:wrapper))
    9..=11 => {
      var options = List.filled_by(
        1 + maker.below(2),
        _ => maker.holding(row_of(edit maker, depth), maker.addition(:alternative)),
      )
      if maker.below(8) > 0 {
        options.push(maker.holding(row_of(edit maker, max(depth, 0)), :fallback))
      }

      maker.holding(options, :choice)
    }
    else => maker.holding(row_of(edit maker, depth))
  }
}

// Makes one edit somewhere in a view. A few of them are ones that have to be refused.
pub fn change(edit maker: Maker, edit view: Node, known: [Text]) {
  needs = if known.is_empty() or maker.below(8) == 0 { extensions[..] } else { known }
  target = maker.id_in(view)
  _ = view.change(target, (edit node) => change_node(edit maker, edit node, needs))

  match maker.below(16) {
    0..=3 => if maker.remove(edit view) is some(node) { maker.insert(edit view, node) }
    4 => replace_root(edit maker, edit view)
    else => {}
  }
}

fn change_node(edit maker: Maker, edit node: Node, needs: [Text]) {
  match maker.below(20) {
    0..=2 => node.fields[maker.one_of(field_names)] = maker.one_of(values)
    3 | 4 => _ = node.fields.swap_remove(maker.one_of(field_names))
    5 => node.name = maker.one_of(names)
    6..=8 => _ = maker.remove(edit node)
    9 | 10 => node.children.reverse()
    11..=16 => surround(edit maker, edit node, needs)
    17 | 18 => if node.role() is some(role) { node.kind = maker.addition(role, needs) }
    else => if maker.below(2) == 0 {
      node.children.push(Node { id: maker.any_id() })
    } else {
      node.kind = if maker.below(2) == 0 { :core } else { maker.addition(:wrapper, needs) }
    }
  }
}

// Replaces a run of children, which is often empty, with a new node that holds them.
pub fn surround(edit maker: Maker, edit parent: Node, needs: [Text]) {
  start = maker.below(parent.children.size + 1)
  end = min(start + maker.below(3), parent.children.size)
  content = copy parent.children[start..end]
  node = match maker.below(5) {
    0 | 1 => maker.holding(content)
    2 | 3 => maker.holding(content, maker.addition(Role.all[maker.below(Role.all.size)], needs))
    else => choice_around(edit maker, content, needs)
  }

  parent.children.remove_range(start, end)
  parent.children.insert(start, node)
}

// Content that's only alternatives becomes options of the choice, and any other its fallback.
fn choice_around(edit maker: Maker, content: [Node], needs: [Text]) -> Node {
  first = maker.holding(row_of(edit maker, 0), maker.addition(:alternative, needs))
  if content.all(node => node.role() == :alternative) {
    return maker.holding([first] + content, :choice)
  }

  maker.holding([first, maker.holding(copy content, :fallback)], :choice)
}

// The new root is the old one under another id, or a new node around it, or a node from inside it.
fn replace_root(edit maker: Maker, edit view: Node) {
  match maker.below(3) {
    0 => view = maker.holding(view.children)
    1 => view = maker.holding([view])
    else => if maker.remove(edit view) is some(node) {
      rest = replace(edit view, node)
      if maker.below(2) == 0 { maker.insert(edit view, rest) }
    }
  }
}

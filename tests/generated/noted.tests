// Random documents with notes on nodes all over them, and edits that remove the notes' holders.
// They're for a reader that knows only "a".

import extensible { Addition, Dependency, Node }
import ./making { Maker }
import ./marked
import ./wrapped
import /tests/model

pub fn document(edit maker: Maker) -> Node {
  var root = maker.holding(row_of(edit maker, 3) + row_of(edit maker, 2))
  give_subjects(edit maker, edit root, model.ids(root))
  root
}

fn row_of(edit maker: Maker, depth: Int) -> List<Node> {
  List.filled_by(1 + maker.below(3), _ => match maker.below(if depth > 0 { 13 } else { 4 }) {
    0 | 1 => maker.holding([], maker.light_addition(:ignorable, "b"))
    2 | 3 => maker.holding([])
    4..=6 => maker.holding(row_of(edit maker, depth - 1))
    7 => maker.holding(row_of(edit maker, depth - 1), maker.light_addition(:wrapper, "a"))
    8 => wrapped.any_node(edit maker, 0)
    9 => maker.holding(row_of(edit maker, depth - 1), maker.addition(:wrapper, ["b"]))
    else => maker.holding(row_of(edit maker, depth - 1), maker.light_addition(:wrapper, "b"))
  })
}

fn give_subjects(edit maker: Maker, edit node: Node, ids: [Text]) {
  if node.kind is :addition(addition) and addition.role == :ignorable {
    on = List.filled_by(1 + maker.below(3), _ => Dependency.node(maker.one_of(ids)))
    node.kind = :addition(Addition { ..addition, depends_on: addition.depends_on + on })
  }

  for edit child in node.children { give_subjects(edit maker, edit child, ids) }
}

// Removes some nodes and leaves their children in their place, and may make one other edit.
pub fn dissolve(edit maker: Maker, edit view: Node) {
  kept =
    view.all().filter(node => node.children.is_empty() or maker.below(3) > 0).map(node => node.id)
  view.children = view.children.flat_map(child => model.only(child, kept))
  match maker.below(4) {
    0 => marked.sprinkle(edit maker, edit view)
    1 | 2 => marked.shuffle(edit maker, edit view)
    else => {}
  }
}

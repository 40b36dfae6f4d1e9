// Random paragraphs of formatted text, and edits that leave their core nodes in order. They're for
// a reader that knows only "a". The parts that show it nothing are named "hidden".

import extensible { Addition, Kind, Node, Role }
import ./making { Maker }
import /tests/model

// With `has_frames`, some text is in unknown wrappers and choices.
pub fn document(edit maker: Maker, has_frames: Bool) -> Node {
  maker.holding(
    List.filled_by(1 + maker.below(2), _ => maker.holding(text(edit maker, 3, has_frames)))
  )
}

// Each of these has a core node, so a frame around it stays among the others.
fn text(edit maker: Maker, depth: Int, has_frames: Bool) -> List<Node> {
  var row = List.filled_by(1 + maker.below(3), _ => any_node(edit maker, depth, has_frames))
  if not row.any(has_text) { row.insert(maker.below(row.size + 1), maker.holding([])) }
  row
}

fn any_node(edit maker: Maker, depth: Int, has_frames: Bool) -> Node {
  match maker.below(if depth == 0 { 6 } else if has_frames { 13 } else { 9 }) {
    0 | 1 => maker.holding([])
    2 => maker.holding([], bare(:ignorable, "a"))
    3 => Node { ..maker.holding([], bare(:ignorable, "b")), name: "hidden" }
    4 => Node { ..maker.holding([], bare(:wrapper, "b")), name: "hidden" }
    5 => Node { ..fallback_choice(edit maker, []), name: "hidden" }
    6 | 7 => maker.holding(text(edit maker, depth - 1, has_frames), bare(:wrapper, "a"))
    8 => {
      row = List.filled_by(maker.below(3), _ => any_node(edit maker, depth - 1, has_frames))
      maker.holding(row, bare(:wrapper, "a"))
    }
    9 => fallback_choice(edit maker, text(edit maker, depth - 1, has_frames))
    else => maker.holding(text(edit maker, depth - 1, has_frames), bare(:wrapper, "b"))
  }
}

fn fallback_choice(edit maker: Maker, take content: List<Node>) -> Node {
  maker.holding(
    [maker.holding([], bare(:alternative, "b")), maker.holding(content, :fallback)],
    :choice,
  )
}

fn bare(role: Role, extension: Str) -> Kind { :addition(Addition { extension, role }) }

fn has_text(node: Node) -> Bool { node.all().any(each => each.kind is :core) }

// Adds, removes or resizes a known wrapper in one paragraph, and leaves all else in order.
pub fn reformat(edit maker: Maker, edit view: Node) {
  edit paragraph = view.children[maker.below(view.children.size)]
  var wrapper = maker.holding([], bare(:wrapper, "a"))
  if maker.below(3) > 0 and any_with_role(edit maker, paragraph, :wrapper) is some(found) {
    paragraph = without(paragraph, found.id)
    if maker.below(3) == 0 { return }
    wrapper = found
  }

  parent = (any_with_role(edit maker, paragraph, :wrapper) else paragraph).id
  _ = paragraph.change(
    if maker.below(2) == 0 { parent } else { copy paragraph.id },
    (edit node) => {
      start = maker.below(node.children.size + 1)
      end = start + maker.below(node.children.size - start + 1)
      wrapper.children = copy node.children[start..end]
      if not has_text(wrapper) { return }
      node.children.remove_range(start, end)
      node.children.insert(start, wrapper)
    },
  )
}

// Adds, removes or moves an ignorable addition.
pub fn recomment(edit maker: Maker, edit view: Node) {
  var comment = maker.holding([], bare(:ignorable, "a"))
  if maker.below(4) > 0 and any_with_role(edit maker, view, :ignorable) is some(found) {
    view = without(view, found.id)
    if maker.below(4) == 0 { return }
    comment = found
  }

  edit paragraph = view.children[maker.below(view.children.size)]
  parent = (any_with_role(edit maker, paragraph, :wrapper) else paragraph).id
  _ = paragraph.change(
    if maker.below(2) == 0 { parent } else { copy paragraph.id },
    (edit node) => {
      node.children.insert(maker.below(node.children.size + 1), comment)
    },
  )
}

// Removes a core node, if there's one that had another beside it.
pub fn cut_word(edit maker: Maker, edit view: Node, original: Node) {
  words = model.nodes(original)[1..].flat_map(parent => {
    row = parent.children.filter(child => child.kind is :core)
    if row.size > 1 { row } else { [] }
  })

  if not words.is_empty() { view = without(view, words[maker.below(words.size)].id) }
}

fn any_with_role(edit maker: Maker, root: Node, role: Role) -> Node? {
  found = model.nodes(root).filter(node => node.role() == role)
  if found.is_empty() { none } else { found[maker.below(found.size)] }
}

fn without(root: Node, id: Str) -> Node {
  model.only(root, model.ids(root).filter(each => each != id))[0]
}

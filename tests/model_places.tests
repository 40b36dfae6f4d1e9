// A slow, plain statement of where edits to formatting may leave a hidden part, taken from
// "Where hidden parts go" in README.md. It allows any place beside a neighbor, where NOTES.md picks
// one, so only places.tests checks that pick. It calls nothing of the package's.

import extensible { Node }
import ./model { ids, nodes }

// A parent's id, and a rank among its children.
pub data Place { parent: Text, rank: Int }

pub data Versions { original: Node, view: Node, edited: Node }

fn is_formatting(node: Node) -> Bool { node.role() is some(:wrapper) | some(:ignorable) }

// Whether a node is a wrapper, or a choice or a fallback from the original.
fn Versions.is_clear(self, node: Node) -> Bool {
  node.role() == :wrapper or (node.kind is :choice | :fallback and not ids(@edited).has(node.id))
}

// The nearest node around this one that isn't looked through.
fn Versions.block(self, root: Node, id: Str) -> Node {
  parent = model.parent(root, id) else panic("the root isn't a part")
  if @is_clear(parent) { @block(root, parent.id) } else { parent }
}

// The ids of the old core nodes and the like that are directly in a block, with a part among them.
fn Versions.text(self, parent: Node, part: Str) -> List<Text> {
  parent.children.flat_map(child => {
    if child.id == part { return [child.id] }
    if @is_clear(child) { return @text(child, part) }
    if is_formatting(child) or not ids(@view).has(child.id) { [] } else { [child.id] }
  })
}

// Whether formatting may move this part. It can't if the edit only changed and removed nodes and
// added core ones, or if it added no formatting and there's none near the part.
pub fn Versions.may_shift(self, part: Str) -> Bool {
  shown = ids(@view)
  counted = nodes(@edited).filter(node => is_formatting(node) or ids(node).any(id => shown.has(id)))
  if shape(@edited, counted.map(node => node.id)) == shape(@view, ids(@edited)) { return false }

  near = ids(@block(@original, part))
  nodes(@view).any(node => is_formatting(node) and near.has(node.id))
    or nodes(@edited).any(node => {
      is_formatting(node) and (not shown.has(node.id) or ids(node).any(id => near.has(id)))
    })
}

// Writes how the nodes with these ids are nested.
pub fn shape(node: Node, kept: [Text]) -> Text {
  inner = node.children.map(child => shape(child, kept)).join("")
  if kept.has(node.id) { "{node.id}({inner})" } else { inner }
}

pub fn places_in(root: Node) -> List<Place> {
  nodes(root).flat_map(node => List.filled_by(node.children.size + 1, rank => Place {
    parent: node.id,
    rank,
  }))
}

pub fn with_part(take root: Node, place: Place, part: Node) -> Node {
  _ = root.change(place.parent, (edit node) => node.children.insert(place.rank, part))
  root
}

// Whether a part comes right after the nearest node that came before it and is in its block, or
// right before the nearest that came after it. If there's none, it has to be first or last, there
// or in something that held it.
pub fn Versions.is_by_a_neighbor(self, saved: Node, part: Str) -> Bool {
  was = @text(@block(@original, part), part)
  block = @block(saved, part)
  holders = nodes(block).filter(node => {
    ids(node).has(part) and model.find(@original, node.id) is some(held) and ids(held).has(part)
  })

  now = @text(block, part)
  left = was.filter(id => now.has(id))
  is_in_order = (before(now, part) == before(left, part)
    or before(now.reversed(), part) == before(left.reversed(), part))

  is_in_order
    or holders.any(holder => holder.id != part and before(@text(holder, part), part) is none)
}

fn before(row: [Text], id: Str) -> Text? { row.get((row.find(id) else panic("it's there")) - 1) }

// Finds the runs of marked siblings that get pieces. It lists the nodes and not the pieces, since
// each node may start a piece of every wrapper.

import ./marks { Marks }
import ./nesting { Entered, Layers, outside }
import ./tree { Node }

// Where a node is among the pieces. Other spots are named by their positions in the list.
pub data Spot {
  node: read Node,
  parent: Size?,
  children: List<Size> = [],

  // The wrappers that have a piece between this node and its parent.
  layers: Layers,

  // The innermost wrapper whose run goes on from the sibling before this one.
  joined: Size = outside,

  // How many levels it is below the root, counting every piece.
  depth: Size = 0,
}

// Returns the spots in document order. `hidden` has the ids of the parts to leave out.
pub fn find(root: read Node, hidden: Set<Text>, marks: Marks) -> List<Spot> {
  from root

  claim every spot in result { spot.node.id == root.id or not hidden.has(spot.node.id) }

  var spots = List<Spot>()
  _ = add_spots(root, none, hidden, marks, edit spots)

  var entered = Entered(marks.nesting)
  trim_layers(0, 0, marks, edit entered, edit spots)
  spots
}

// Works as if no node were inside a piece already. Returns the innermost wrapper for which this
// node isn't unmarked and holds nothing that is, or none if that's so for every wrapper.
fn add_spots(
  node: read Node,
  parent: Size?,
  hidden: Set<Text>,
  marks: Marks,
  edit spots: List<Spot>,
) -> Size? {
  from node

  claim every i, spot in spots {
    if i < old spots.size {
      spot.node.id == (old spots)[i].node.id
    } else {
      spot.node.id == node.id or not hidden.has(spot.node.id)
    }
  }

  claim spots.size >= old spots.size

  at = spots.size
  var held = marks.on(node.id)
  spots.push(Spot { node, parent, layers: Layers { inner: held else outside, outer: outside } })

  // The new nodes that will join a run if it goes on after them, and the innermost that still can.
  var between = List<Size>(), running: Size = outside
  for child in node.children {
    if hidden.has(child.id) { continue }
    next = spots.size
    spots[at].children.push(next)
    if add_spots(child, at, hidden, marks, edit spots) is some(inner) {
      held = marks.nesting.common(held else inner, inner)
      running = marks.nesting.common(running, marks.on(child.id) else inner)
    }

    mark = marks.on(child.id) else {
      between.push(next)
      continue
    }

    for new in between {
      spots[new].layers.inner = running
      spots[new].joined = running
    }

    between.clear()
    spots[next].joined = running
    running = mark
  }

  held
}

// Takes out of each spot's layers the wrappers that have a piece around its parent. `level` is the
// spot's depth before its own layers are counted.
fn trim_layers(at: Size, level: Size, marks: Marks, edit entered: Entered, edit spots: List<Spot>) {
  claim spots.size == old spots.size
  claim every i, spot in spots { spot.node.id == (old spots)[i].node.id }

  layers = entered.enter(spots[at].layers.inner, marks.nesting)
  depth = level + marks.nesting.count(layers)
  spots[at].layers = layers
  spots[at].depth = depth
  for rank in 0..spots[at].children.size {
    // allow(may-not-terminate): a spot's children come after it.
    trim_layers(spots[at].children[rank], depth + 1, marks, edit entered, edit spots)
  }

  entered.leave(layers, marks.nesting)
}

// The wrappers that have a piece that starts with this node.
pub fn Spot.starts(self) -> Layers {
  Layers { inner: @layers.inner, outer: max(@layers.outer, @joined) }
}

// Finds the runs of marked siblings that get pieces. It lists the nodes and not the pieces, since
// each node may start a piece of every wrapper.

import ./marks { Marks }
import ./nesting { Entered, Layers, outside }
import ./tree { Node }

// A node, and the pieces that go around it. Other entries are named by their indexes in the list.
pub data Entry {
  node: read Node,
  parent: Size?,
  children: List<Size> = [],

  // The wrappers that have a piece between this node and its parent.
  layers: Layers,

  // The innermost wrapper whose run goes on from the sibling before this one.
  joined: Size = outside,

  // How many levels it is below the root, counting every piece.
  depth: Size = 0,
}

pub type Runs {
  pub readonly marks: Marks,

  // In document order.
  pub readonly entries: List<Entry>,

  // The entry that starts each wrapper's first piece.
  pub readonly firsts: List<Size?>,
}
  claim @entries.size > 0 and is_tree(@entries)

// `root` is the edit with its frames back, and none of the parts that showed nothing.
pub fn find(root: read Node, take marks: Marks) -> Runs {
  from root, marks

  claim identical(result.marks, old marks)
  claim every id: Text { has_entry(result.entries, id) == tree.holds(root, id) }

  var entries = List<Entry>()
  _ = add_entries(root, none, marks, edit entries)

  var entered = Entered(marks.nesting)
  trim_layers(0, 0, marks, edit entered, edit entries)
  firsts = marks.nesting.first_in(entries.map(entry => entry.layers))
  Runs { marks, entries, firsts }
}

// Works as if no node were inside a piece already. Returns the innermost wrapper for which this
// node isn't unmarked and holds nothing that is, or none if that's so for every wrapper.
fn add_entries(node: read Node, parent: Size?, marks: Marks, edit entries: List<Entry>) -> Size? {
  from node

  proved require is_tree(entries)
  proved require if parent is some(above) { above < entries.size } else { entries.is_empty() }

  claim is_tree(entries) and entries.size > old entries.size
  claim every id: Text {
    has_entry(entries, id) == (has_entry(old entries, id) or tree.holds(node, id))
  }

  at = entries.size
  var held = marks.on(node.id)
  entries.push(Entry { node, parent, layers: Layers { inner: held else outside, outer: outside } })
  if parent is some(above) { entries[above].children.push(at) }

  // The new nodes that will join a run if it goes on after them, and the innermost that still can.
  var between = List<Size>(), running: Size = outside
  for nth, child in node.children {
    invariant is_tree(entries) and entries.size > at
    invariant every id: Text {
      has_entry(entries, id)
        == (has_entry(old entries, id)
          or node.id == id
          or any i in 0..nth { tree.holds(node.children[i], id) })
    }

    next = entries.size
    if add_entries(child, at, marks, edit entries) is some(inner) {
      held = marks.nesting.common(held else inner, inner)
      running = marks.nesting.common(running, marks.on(child.id) else inner)
    }

    mark = marks.on(child.id) else {
      between.push(next)
      continue
    }

    for new in between {
      entries[new].layers.inner = running
      entries[new].joined = running
    }

    between.clear()
    entries[next].joined = running
    running = mark
  }

  held
}

// Takes out of each entry's layers the wrappers that have a piece around its parent. `level` is the
// entry's depth before its own layers are counted.
fn trim_layers(
  at: Size,
  level: Size,
  marks: Marks,
  edit entered: Entered,
  edit entries: List<Entry>,
) {
  claim have_same_nodes(entries, old entries)

  layers = entered.enter(entries[at].layers.inner, marks.nesting)
  depth = level + marks.nesting.count(layers)
  entries[at].layers = layers
  entries[at].depth = depth
  for nth in 0..entries[at].children.size {
    // allow(may-not-terminate): an entry's children come after it.
    trim_layers(entries[at].children[nth], depth + 1, marks, edit entered, edit entries)
  }

  entered.leave(layers, marks.nesting)
}

// The wrappers that have a piece that starts with this node.
pub fn Entry.starts(self) -> Layers {
  Layers { inner: @layers.inner, outer: max(@layers.outer, @joined) }
}

pub spec fn has_entry(entries: [Entry], id: Str) -> Bool {
  any entry in entries { entry.node.id == id }
}

// The first entry is the root, and each other is a child of an earlier one.
pub spec fn is_tree(entries: [Entry]) -> Bool {
  every at, entry in entries {
    (every child in entry.children { at < child < entries.size })
      and if entry.parent is some(parent) {
        parent < at and entries[parent].children.has(at)
      } else {
        at == 0
      }
  }
}

spec fn have_same_nodes(now: [Entry], was: [Entry]) -> Bool {
  now.size == was.size and every at, entry in now {
    entry.node.id == was[at].node.id
      and entry.parent == was[at].parent
      and identical(entry.children, was[at].children)
  }
}

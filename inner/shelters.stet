// A *shelter* is an ordinary wrapper in a piece that keeps an unmarked node from ending the run,
// and that might be stale. Dropping it would leave that node in the piece, with nothing marked
// around it. So a shelter that turns out to be stale is withdrawn, and the runs are found again.

import ./inventory { Inventory }
import ./parts
import ./restore { Framed }
import ./runs { Runs }
import ./tree { Node }

pub fn find(runs: Runs, original: Inventory) -> Set<Text> {
  claim every id in result {
    runs.marks.is_marked(id)
      and original.index.has(id)
      and original.index[id].role() == :wrapper
      and parts.can_be_stale(original.index[id])
  }

  marks = runs.marks
  entries = runs.entries

  // The innermost wrapper whose run would go on right through each entry, if it were pruned.
  var unbroken = entries.map(entry => entry.layers.inner), found = Set<Text>()
  for at, entry in reverse entries {
    id = entry.node.id
    if not (original.frames.has(id)
        and marks.is_marked(id)
        and original.index[id].role() == :wrapper) {
      continue
    }

    for nth, child in entry.children {
      unbroken[at] = min(unbroken[at], unbroken[child])
      if nth > 0 { unbroken[at] = min(unbroken[at], entries[child].joined) }
    }

    if unbroken[at] < entry.layers.inner and parts.can_be_stale(original.index[id]) {
      found.add(id)
    }
  }

  found
}

// Returns the shelters to withdraw, given that some are doomed. Taking one out divides a piece,
// which may make another stale, and so on. Following that one at a time would take quadratic time,
// so all the rest go the second time, and there are three attempts at most.
pub fn to_withdraw(all: Set<Text>, doomed: Set<Text>, is_first_time: Bool) -> Set<Text> {
  claim every id in result { all.has(id) }

  if is_first_time { all.intersection(doomed) } else { all }
}

// Takes ordinary wrappers out again, as if they had been split.
pub fn withdraw(edit framed: Framed, wrappers: Set<Text>) {
  claim every id: Text {
    if tree.holds(framed.document, id) { tree.holds(old framed.document, id) }
  }

  claim identical(framed.divisible, old framed.divisible)
    and identical(framed.emptied, old framed.emptied)
  claim every id, why in framed.broken {
    (old framed.broken).get(id) == why or (why is :content_split and wrappers.has(id))
  }

  for id in wrappers { framed.broken[id] = :content_split }

  var children = List<Node>()
  add_children(framed.document, wrappers, edit children)
  framed.document.children = children
}

fn add_children(parent: Node, left_out: Set<Text>, edit row: List<Node>) {
  claim every id: Text {
    if tree.any_holds(row, id) { tree.any_holds(old row, id) or tree.holds(parent, id) }
  }

  for child in parent.children {
    if left_out.has(child.id) {
      add_children(child, left_out, edit row)
    } else {
      var children = List<Node>()
      add_children(child, left_out, edit children)
      row.push(child.with_children(children))
    }
  }
}

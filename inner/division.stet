// Puts the divisible wrappers back, once the choices and the other wrappers are.

import ./anchors
import ./marks { Marks, Origins }
import ./nesting { outside }
import ./parts { Part }
import ./pieces { Pieces }
import ./restore { Breakage, Restored }
import ./runs { Spot }
import ./stale { Forecast }
import ./tree { Index, Malformed, Node }
import ./view { Known }

// A wrapper that's stale gets only its first piece, which is all that a dependency can name. So
// pruning the result drops the whole of it, and no time goes into pieces that won't be saved.
pub fn divide(
  edit restored: Restored,
  original: Node,
  before: Index,
  unseen: [Part],
  known: Known,
  edited: Node,
  origins: Origins,
) -> Forecast fails Malformed {
  taken = names_in([original, edited])
  frames = Set.of(unseen.filter(part => part.is_frame).map(part => part.id))
  var withdrawn = Set<Text>()
  loop {
    marks = Marks(original, restored.divisible, origins)
    spots = runs.find(restored.document, restored.loose, marks)
    shelters = find_shelters(spots, frames)

    var broken = copy restored.broken
    pieces = plan(restored, marks, spots, before, edit broken)
    at_risk = shelters.union(pieces.divided().filter(id => can_be_stale(before[id])))
    var doomed = Set<Text>()
    if not at_risk.is_empty() {
      trial = pieces.build(restored.divisible, taken)
      doomed = Set.of(stale.foresee(trial, original, before, unseen, known).keys())
    }

    if not shelters.has_any(doomed) {
      document = pieces.build(doomed, taken)
      restored = Restored { document, broken }
      return Forecast { verdicts: Map.of(at_risk.keys(), id => (id, doomed.has(id))), withdrawn }
    }

    // Taking one out divides a piece, which may make another stale, and so on. Following that one
    // at a time would take quadratic time, so there are three passes at most.
    next = if withdrawn.is_empty() { shelters.intersection(doomed) } else { shelters }
    withdraw(edit restored, next)
    withdrawn.add_all(next)
  }
}

fn can_be_stale(wrapper: Node) -> Bool { not parts.declared(wrapper).is_empty() }

// Returns the ordinary wrappers that might be stale, and that keep an unmarked node from ending a
// run. Pruning one would leave that node in a piece, with nothing marked around it.
fn find_shelters(spots: [Spot], frames: Set<Text>) -> Set<Text> {
  // The innermost wrapper whose run would go on right through each spot, if it were pruned.
  var unbroken = spots.map(spot => spot.layers.inner), found = Set<Text>()
  for at, spot in reverse spots {
    if spot.node.role() != :wrapper or not frames.has(spot.node.id) { continue }
    for rank, child in spot.children {
      unbroken[at] = min(unbroken[at], unbroken[child])
      if rank > 0 { unbroken[at] = min(unbroken[at], spots[child].joined) }
    }

    if unbroken[at] < spot.layers.inner and can_be_stale(spot.node) { found.add(spot.node.id) }
  }

  found
}

// Takes ordinary wrappers out again, as if they had been split.
fn withdraw(edit restored: Restored, wrappers: Set<Text>) {
  for id in wrappers { restored.broken[id] = :content_split }

  var children = List<Node>()
  add_children(restored.document, wrappers, edit children)
  restored.document.children = children
}

fn add_children(parent: Node, left_out: Set<Text>, edit row: List<Node>) {
  for child in parent.children {
    if left_out.has(child.id) {
      add_children(child, left_out, edit row)
    } else {
      var children = List<Node>()
      add_children(child, left_out, edit children)
      row.push(child.with_children(children))
    }
  }
}

// Adds the wrappers that can't be put back to `broken`, and plans the pieces of the rest.
fn plan(
  restored: Restored,
  take marks: Marks,
  take spots: List<Spot>,
  before: Index,
  edit broken: Map<Text, Breakage>,
) -> Pieces fails Malformed {
  from restored, marks, spots, before

  original = marks.wrappers[outside]
  lost = breakages(marks, spots)
  if not lost.is_empty() {
    marks = Marks(original, restored.divisible.filter(id => not lost.has(id)), marks.origins)
    spots = runs.find(restored.document, restored.loose, marks)
  }

  for id, why in lost { broken[id] = why }
  hidden = anchors.find(original, restored.loose, Set.of(broken.keys()), marks, spots)
  Pieces(before, marks, spots, hidden)
}

fn breakages(marks: Marks, spots: [Spot]) -> Map<Text, Breakage> {
  present = marks.nesting.first_in(spots.map(spot => spot.layers))
  blocked = marks.nesting.first_in(
    spots.filter(spot => not can_be_wrapped(spot, spots)).map(spot => spot.layers)
  )

  var found = Map<Text, Breakage>()
  for id, wrapper in marks.numbers {
    if present[wrapper] is none { found[id] = :content_removed }
    if blocked[wrapper] is not none { found[id] = :content_split }
  }

  found
}

// The root has to be a core node, and a choice can hold only options.
fn can_be_wrapped(spot: Spot, spots: [Spot]) -> Bool {
  spot.parent is some(parent) and spots[parent].node.kind is not :choice
}

// The ids that these trees' nodes have, and that their dependencies name.
fn names_in(roots: [read Node]) -> Set<Str> {
  var names = Set<Str>()
  for root in roots {
    for node in root.all() {
      names.add(node.id)
      if node.kind is :addition(addition) {
        for dependency in addition.depends_on { names.add(dependency.target()) }
      }
    }
  }

  names
}

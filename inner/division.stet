// Puts the divisible wrappers back, once the choices and the other wrappers are.

import ./anchors
import ./marks { Marks, Origins }
import ./parts { Part }
import ./pieces { Pieces }
import ./restore { Breakage, Restored }
import ./runs { Spot }
import ./stale
import ./tree { Index, Malformed, Node }
import ./view { Known }

// A wrapper that's stale gets only its first piece, which is all that a dependency can name. So
// pruning the result drops the whole of it, and no time goes into pieces that won't be saved.
pub fn divide(
  restored: Restored,
  original: Node,
  before: Index,
  unseen: [Part],
  known: Known,
  origins: Origins,
) -> Restored fails Malformed {
  var broken = copy restored.broken
  pieces = plan(restored, original, before, origins, edit broken)
  taken = names_in([original, restored.document])
  trial = pieces.build(restored.divisible, taken)
  doomed = Set.of(stale.prune(trial, original, before, unseen, known).causes.keys())
  Restored { document: pieces.build(doomed, taken), broken }
}

// Adds the wrappers that can't be put back to `broken`, and plans the pieces of the rest.
fn plan(
  restored: Restored,
  original: Node,
  before: Index,
  origins: Origins,
  edit broken: Map<Text, Breakage>,
) -> Pieces fails Malformed {
  from restored, original, before, origins

  var marks = Marks(original, restored.divisible, origins)
  var spots = runs.find(restored.document, restored.loose, marks)
  lost = breakages(marks, spots)
  if not lost.is_empty() {
    marks = Marks(original, restored.divisible.filter(id => not lost.has(id)), origins)
    spots = runs.find(restored.document, restored.loose, marks)
  }

  for id, why in lost { broken[id] = why }
  hidden = anchors.find(original, restored.loose, Set.of(broken.keys()), marks, spots)
  Pieces(before, marks, spots, hidden)
}

fn breakages(marks: Marks, spots: [Spot]) -> Map<Text, Breakage> {
  present = marks.nesting.first_in(spots.map(spot => spot.layers))
  blocked = marks.nesting.first_in(
    spots.filter(spot => not can_be_wrapped(spot, spots)).map(spot => spot.layers)
  )

  var found = Map<Text, Breakage>()
  for id, wrapper in marks.numbers {
    if present[wrapper] is none { found[id] = :content_removed }
    if blocked[wrapper] is not none { found[id] = :content_split }
  }

  found
}

// The root has to be a core node, and a choice can hold only options.
fn can_be_wrapped(spot: Spot, spots: [Spot]) -> Bool {
  spot.parent is some(parent) and spots[parent].node.kind is not :choice
}

// The ids that these trees' nodes have, and that their dependencies name.
fn names_in(roots: [read Node]) -> Set<Str> {
  var names = Set<Str>()
  for root in roots {
    for node in root.all() {
      names.add(node.id)
      if node.kind is :addition(addition) {
        for dependency in addition.depends_on { names.add(dependency.target()) }
      }
    }
  }

  names
}

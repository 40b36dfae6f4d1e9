// The general way to place hidden parts, which keeps each between its neighbors. It starts from an
// edit that has its frames back.

import ./draft { Draft }
import ./inventory { Inventory }
import ./marks { Marks, Origins }
import ./moves { Moves }
import ./pieces { Pieces }
import ./places { Places }
import ./restore { Breakage, Framed }
import ./runs { Runs }
import ./tree { Malformed, Node }

// Where every piece and every part goes. Nothing has been built yet.
pub data Arrangement { pieces: Pieces, moved: Moves }

// `runs` is of the framed document, and `broken` includes the divisible wrappers that get no piece.
pub fn Arrangement.new(
  framed: Framed,
  take runs: Runs,
  broken: Map<Text, Breakage>,
  original: read Inventory,
) -> Arrangement fails Malformed {
  from runs, original

  claim succeeds or fails Malformed { flaw: :too_deep, .. }

  placed = places.find(original, framed.hidden, broken, runs)
  moved = find_moves(framed, placed, broken, original)
  pieces = Pieces(original.index, runs, placed)
  pieces.check_room_for(moved)
  Arrangement { pieces, moved }
}

fn find_moves(
  framed: Framed,
  by_place: Places,
  broken: Map<Text, Breakage>,
  original: Inventory,
) -> Moves {
  if framed.has_whole_view { return Moves() }

  var placed = List<read Node>()
  for _, ids in by_place {
    for id in ids { placed.push(original.index[id]) }
  }

  marking = framed.divisible.filter(id => broken.get(id) != :content_removed)
  moves.find(original, placed, marking, framed.document)
}

// Makes the draft of a save that has no wrapper to divide.
pub fn without_pieces(take framed: Framed, original: Inventory, edited: Node) -> Draft
    fails Malformed {
  proved require framed.is_of(original, edited) and framed.divisible.is_empty()

  claim succeeds or fails Malformed { flaw: :too_deep, .. }
  claim if succeeds { result.is_faithful(original, edited) }

  // Origins matter only to divisible wrappers.
  origins = Origins()
  found = runs.find(framed.document, Marks(original.root, framed.divisible, origins))
  Arrangement { pieces, moved } = Arrangement(framed, found, framed.broken, original)
  var document = pieces.build(doomed: Set(), taken: Set(), source: proof_only(original.source()))
  moves.apply(moved, edit document, original)
  Draft { document, broken: take framed.broken }
}

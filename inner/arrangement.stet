// The general way to place hidden parts, which keeps each between its neighbors. It starts from an
// edit that has its frames back.

import ./draft { Draft }
import ./inventory { Inventory }
import ./lemmas
import ./marks { Marks, Origins }
import ./moves { Moves }
import ./parts
import ./pieces { Pieces }
import ./places { Places }
import ./restore { Breakage, Framed }
import ./runs { Runs }
import ./tree { Malformed, Node }

// Where every piece and every part goes. Nothing has been built yet.
pub data Arrangement { pieces: Pieces, moved: Moves }

// `runs` is of the framed document, and `broken` includes the divisible wrappers that get no piece.
pub fn Arrangement.new(
  framed: Framed,
  take runs: Runs,
  broken: Map<Text, Breakage>,
  original: read Inventory,
) -> Arrangement fails Malformed {
  from runs, original

  claim succeeds or fails Malformed { flaw: :too_deep, .. }

  claim if succeeds {
    identical(result.pieces.runs, old runs) and identical(result.pieces.original, original.index)
  }

  claim if succeeds
      and (old runs).marks.has_no_wrapper()
      and places.are_apart(framed.hidden, (old runs).entries, original) {
    every parent: Node {
      every id: Text {
        if places.needs_place(id, parent, original, framed.hidden, broken, (old runs).entries) {
          places.is_placed(result.pieces.places, id, (old runs).entries)
        }
      }
    }
  }

  placed = places.find(original, framed.hidden, broken, runs)
  moved = find_moves(framed, placed, broken, original)
  pieces = Pieces(original.index, runs, placed)
  pieces.check_room_for(moved)
  Arrangement { pieces, moved }
}

fn find_moves(
  framed: Framed,
  by_place: Places,
  broken: Map<Text, Breakage>,
  original: Inventory,
) -> Moves {
  if framed.has_whole_view { return Moves() }

  var placed = List<read Node>()
  for _, ids in by_place {
    for id in ids { placed.push(original.index[id]) }
  }

  marking = framed.divisible.filter(id => broken.get(id) != :content_removed)
  moves.find(original, placed, marking, framed.document)
}

// Makes the draft of a save that has no wrapper to divide.
pub fn without_pieces(take framed: Framed, original: Inventory, edited: Node) -> Draft
    fails Malformed {
  proved require framed.is_of(original, edited) and framed.divisible.is_empty()

  claim succeeds or fails Malformed { flaw: :too_deep, .. }
  claim if succeeds {
    result.is_faithful(original, edited) and result.is_complete(original, edited)
  }

  // Origins matter only to divisible wrappers.
  origins = Origins()
  found = runs.find(framed.document, Marks(original.root, framed.divisible, origins))
  Arrangement { pieces, moved } = Arrangement(framed, found, framed.broken, original)
  proof lemmas.index_is_closed(original.root, original.index)
  document = pieces.build(doomed: Set(), taken: Set(), source: proof_only(original.source()))
  proof nothing_is_left_out(framed, pieces, document, original, edited)
  var made = Draft { document, broken: take framed.broken }
  made.move_parts(moved, original, proof_only(edited))
  made
}

proof fn nothing_is_left_out(
  framed: Framed,
  pieces: Pieces,
  document: Node,
  original: Inventory,
  edited: Node,
) {
  require framed.is_of(original, edited),
    framed.divisible.is_empty(),
    identical(pieces.original, original.index)
  require pieces.adds_only_subtrees(document)
  require every id: Text {
    runs.has_entry(pieces.runs.entries, id) == tree.holds(framed.document, id)
  }

  require every id: Text {
    if tree.holds(framed.document, id) { tree.holds(document, id) }
  }

  require every parent: Node {
    every id: Text {
      if places.needs_place(
        id, parent, original, framed.hidden, framed.broken, pieces.runs.entries,
      ) {
        tree.holds(document, id)
      }
    }
  }

  claim every id: Text {
    if parts.is_part(original.root, original.known, id) {
      tree.holds(document, id)
        or framed.broken.has(id)
        or restore.is_orphan(original.root, original.known, id, document, edited)
    }
  }

  lemmas.root_is_no_part(original.root, original.known)
  prove every parent: Node {
    if tree.is_within(parent, original.root) { tree.is_indexed(parent, original.index) }
  } by {
    lemmas.indexed_within(original.root, parent, original.index)
  }

  prove every id: Text {
    if parts.is_part(original.root, original.known, id) {
      tree.holds(document, id)
        or framed.broken.has(id)
        or restore.is_orphan(original.root, original.known, id, document, edited)
    }
  } by {
    lemmas.has_a_parent(original.root, id)
  }
}

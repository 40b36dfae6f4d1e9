// Makes the draft of a save that has divisible wrappers to put back.
//
// Which wrappers are stale depends on where their pieces go, and where the pieces go depends on
// which wrappers are stale. So this arranges everything as if none were, builds a trial document to
// find out, and only then builds the draft.

import ./arrangement { Arrangement }
import ./detours
import ./draft { Draft }
import ./inventory { Inventory }
import ./lemmas
import ./marks { Marks, Origins, may_be_split }
import ./moves
import ./parts { Basis }
import ./pieces
import ./restore { Breakage, Framed }
import ./runs { Entry, Runs }
import ./shelters
import ./stale { Forecast }
import ./tree { Malformed, Node }

type Division {
  original: read Inventory,
  edited: read Node,
  origins: read Origins,

  // The ids that a later piece can't have.
  taken: Set<Str>,
}

// One try at dividing the wrappers.
data Attempt { arranged: Arrangement, broken: Map<Text, Breakage>, shelters: Set<Text> }

pub fn divide(take framed: Framed, original: Inventory, edited: Node, origins: Origins) -> Draft
    fails Malformed {
  proved require framed.is_of(original, edited)

  claim succeeds or fails Malformed { flaw: :too_deep, .. }
  claim if succeeds { result.is_faithful(original, edited) }

  division = Division { original, edited, origins, taken: pieces.names_in([original.root, edited]) }
  var withdrawn = Set<Text>()
  loop {
    invariant can_divide(framed, original, edited)

    Attempt { arranged, broken, shelters: sheltering } = division.attempt(framed)
    at_risk = sheltering.union(division.deciding_frames(arranged))
    causes = if at_risk.is_empty() {
      Map<Text, Basis>()
    } else {
      division.try_out(arranged, framed)
    }

    doomed = Set.of(causes.keys())
    if not sheltering.has_any(doomed) {
      // Pruning checks that the trial was right about the parts that made a difference.
      verdicts = Map.of(at_risk.keys(), id => (id, doomed.has(id)))
      forecast = Forecast { verdicts, causes, withdrawn }
      return Draft { document: division.build(arranged, doomed), broken, forecast }
    }

    next = shelters.to_withdraw(sheltering, doomed, is_first_time: withdrawn.is_empty())
    shelters.withdraw(edit framed, next)
    withdrawn.add_all(next)
  }
}

fn Division.attempt(self, framed: Framed) -> Attempt fails Malformed {
  proved require can_divide(framed, @original, @edited)

  claim succeeds or fails Malformed { flaw: :too_deep, .. }
  claim if succeeds {
    result.arranged.pieces.leaves_wholes_alone(@original.source())
  }

  claim if succeeds { draft.are_true(result.broken, @original, @edited) }
  claim if succeeds {
    every id in result.shelters { may_be_split(id, @original.root) }
  }

  proof lemmas.index_is_closed(@original.root, @original.index)
  var found = runs.find(framed.document, Marks(@original.root, framed.divisible, @origins))
  sheltering = shelters.find(found, @original)
  lost = breakages(found)
  if not lost.is_empty() {
    kept = framed.divisible.filter(id => not lost.has(id))
    found = runs.find(framed.document, Marks(@original.root, kept, @origins))
  }

  // Without these steps, the claim about whole parts needs a long search.
  prove every entry in found.entries { tree.holds(framed.document, entry.node.id) }
  prove every node in found.marks.wrappers {
    not parts.is_whole(@original.root, @original.known, node.id)
  } by {
    lemmas.whole_is_a_part(@original.root, @original.known)
    lemmas.root_is_no_part(@original.root, @original.known)
  }

  var broken = copy framed.broken
  for id, why in lost {
    if why is :content_removed and not framed.emptied.has(id) {
      panic("{id} has content, but no piece")
    }

    broken[id] = why
  }

  Attempt { arranged: Arrangement(framed, found, broken, @original), broken, shelters: sheltering }
}

// Returns the divisible wrappers that can't have their pieces.
fn breakages(runs: Runs) -> Map<Text, Breakage> {
  claim every id, _ in result { runs.marks.numbers.has(id) }

  marks = runs.marks
  entries = runs.entries
  blocked = marks.nesting.first_in(
    entries.filter(entry => not can_be_wrapped(entry, entries)).map(entry => entry.layers)
  )

  var found = Map<Text, Breakage>()
  for id, wrapper in marks.numbers {
    if runs.firsts[wrapper] is none { found[id] = :content_removed }
    if blocked[wrapper] is not none { found[id] = :content_split }
  }

  found
}

// The root has to be a core node, and a choice can hold only options.
fn can_be_wrapped(entry: Entry, entries: [Entry]) -> Bool {
  entry.parent is some(parent) and entries[parent].node.kind is not :choice
}

// Returns the frames that might be stale, and whose loss would change what's built. Those are the
// wrappers that have several pieces. But the detour of a moved part may depend on any frame.
fn Division.deciding_frames(self, arranged: Arrangement) -> Set<Text> {
  frames = if arranged.moved.is_empty() {
    arranged.pieces.divided()
  } else {
    Set.of(@original.frames.map(id => Text(id)))
  }

  frames.filter(id => parts.can_be_stale(@original.index[id]))
}

// Returns the parts that will be stale. The trial gives each wrapper only its first piece, which is
// all that a dependency can name, so no time goes into pieces that won't be saved.
fn Division.try_out(self, arranged: Arrangement, framed: Framed) -> Map<Text, Basis> {
  proved require arranged.pieces.leaves_wholes_alone(@original.source())

  claim every id, cause in result { parts.lists_reliance(@original.parts, id, cause) }

  var trial = arranged.pieces.build(framed.divisible, @taken, proof_only(@original.source()))

  // Where an ignorable part is makes no difference to what's stale.
  for _, ids in arranged.moved {
    for id in ids { trial.children.push(@original.index[id]) }
  }

  stale.foresee(trial, @original)
}

// A wrapper that's doomed gets only its first piece, so pruning the draft drops the whole of it.
fn Division.build(self, arranged: Arrangement, doomed: Set<Text>) -> Node fails Malformed {
  proved require arranged.pieces.leaves_wholes_alone(@original.source())

  claim succeeds or fails Malformed { flaw: :too_deep, .. }
  claim if succeeds { parts.is_intact(result, @original.source()) }

  var document = arranged.pieces.build(doomed, @taken, proof_only(@original.source()))
  if not arranged.moved.is_empty() {
    routed = detours.reroute(arranged.moved, document, arranged.pieces, doomed, @taken)
    moves.apply(routed, edit document, @original)
  }

  document
}

// This is what's still true of the framed document once some shelters are withdrawn.
spec fn can_divide(framed: Framed, original: Inventory, edited: Node) -> Bool {
  framed.leaves_wholes_alone(original.source())
    and draft.are_true(framed.broken, original, edited)
    and every id in framed.emptied {
      restore.is_broken_in(original.root, original.known, id, :content_removed, edited)
    }
}

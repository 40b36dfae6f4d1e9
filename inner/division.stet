// Puts the divisible wrappers and the hidden parts back, once the choices and the other wrappers
// are, and then the parts that move to their subjects.

import ./places as places { Places }
import ./detours
import ./inventory { Inventory }
import ./lemmas
import ./marks { Marks, Origins, may_be_split }
import ./moves { Moves }
import ./parts { Basis, Part, Source, is_intact, is_whole }
import ./pieces { Pieces }
import ./restore { Breakage, Restored }
import ./runs { Entry, Runs }
import ./stale { Forecast }
import ./tree { Index, Malformed, Node }

type Division { original: read Inventory, origins: read Origins }

// One try at dividing the wrappers.
data Attempt {
  pieces: Pieces,
  broken: Map<Text, Breakage>,
  moved: Moves,

  // The ordinary wrappers that might be stale, and that keep an unmarked node from ending a run.
  // Pruning one would leave that node in a piece, with nothing marked around it.
  shelters: Set<Text>,
}

// A wrapper that's stale gets only its first piece, which is all that a dependency can name. So
// pruning the result drops the whole of it, and no time goes into pieces that won't be saved.
pub fn divide(
  edit restored: Restored,
  original: Inventory,
  edited: Node,
  origins: Origins,
) -> Forecast fails Malformed {
  proved require can_divide(restored, original.source())

  spec source = original.source()

  claim succeeds or fails Malformed { flaw: :too_deep, .. }
  claim if succeeds { is_intact(restored.document, source) }
  claim if succeeds { explains(old restored, restored.broken, original.root) }
  claim if succeeds {
    every id, cause in result.causes { parts.lists_reliance(original.parts, id, cause) }
  }

  proof lemmas.whole_is_not_reached(original.root, original.known)
  proof lemmas.whole_is_a_part(original.root, original.known)
  division = Division { original, origins }
  taken = names_in([original.root, edited])
  var withdrawn = Set<Text>()
  loop {
    invariant can_divide(restored, source)
      and explains(old restored, restored.broken, original.root)
    invariant identical(restored.emptied, old restored.emptied)

    Attempt { pieces, broken, moved, shelters } = division.attempt(restored)

    // Where a moved part goes among pieces may depend on whether any of the frames is kept.
    may_detour = not moved.is_empty() and not restored.divisible.is_empty()
    deciding = if may_detour {
      Set.of(original.frames.map(id => Text(id)))
    } else {
      pieces.divided()
    }

    at_risk = shelters.union(deciding.filter(id => can_be_stale(original.index[id])))
    var causes = Map<Text, Basis>()
    if not at_risk.is_empty() {
      var trial = pieces.build(restored.divisible, taken, proof_only(source))

      // Where an ignorable part is makes no difference to what's stale.
      for _, ids in moved {
        for id in ids { trial.children.push(original.index[id]) }
      }

      causes = stale.foresee(trial, original)
    }

    doomed = Set.of(causes.keys())
    if not shelters.has_any(doomed) {
      var document = pieces.build(doomed, taken, proof_only(source))
      if not moved.is_empty() {
        routed = detours.reroute(moved, document, pieces, doomed, taken)
        moves.apply(routed, edit document, original)
      }

      restored = Restored { document, broken }
      verdicts = Map.of(at_risk.keys(), id => (id, doomed.has(id)))
      return Forecast { verdicts, causes, withdrawn }
    }

    // Taking one out divides a piece, which may make another stale, and so on. Following that one
    // at a time would take quadratic time, so there are three attempts at most.
    next = if withdrawn.is_empty() { shelters.intersection(doomed) } else { shelters }
    withdraw(edit restored, next)
    withdrawn.add_all(next)
  }
}

fn Division.attempt(self, restored: Restored) -> Attempt fails Malformed {
  proved require can_divide(restored, @original.source())
  proved require not is_whole(@original.root, @original.known, @original.root.id)

  claim succeeds or fails Malformed { flaw: :too_deep, .. }
  claim if succeeds { result.pieces.leaves_wholes_alone(@original.source()) }
  claim if succeeds { explains(restored, result.broken, @original.root) }
  claim if succeeds {
    every id in result.shelters { may_be_split(id, @original.root) }
  }

  marks = Marks(@original.root, restored.divisible, @origins)
  var found = runs.find(restored.document, marks)
  shelters = @find_shelters(found.marks, found.entries)
  lost = breakages(found)
  if not lost.is_empty() {
    kept = Marks(@original.root, restored.divisible.filter(id => not lost.has(id)), @origins)
    found = runs.find(restored.document, kept)
  }

  var broken = copy restored.broken
  for id, why in lost {
    if why is :content_removed and not restored.emptied.has(id) {
      panic("{id} has content, but no piece")
    }

    broken[id] = why
  }

  placed = places.find(@original, restored.hidden, broken, found)
  moved = @find_moves(restored, placed, lost)
  pieces = Pieces(@original.index, found, placed)
  pieces.check_room_for(moved)
  Attempt { pieces, broken, moved, shelters }
}

fn Division.find_moves(
  self,
  restored: Restored,
  by_place: Places,
  lost: Map<Text, Breakage>,
) -> Moves {
  if restored.has_whole_view { return Moves() }

  var placed = List<read Node>()
  for _, ids in by_place {
    for id in ids { placed.push(@original.index[id]) }
  }

  marking = restored.divisible.filter(id => lost.get(id) != :content_removed)
  moves.find(@original, placed, marking, restored.document)
}

fn breakages(runs: Runs) -> Map<Text, Breakage> {
  claim every id, _ in result { runs.marks.numbers.has(id) }

  marks = runs.marks
  entries = runs.entries
  blocked = marks.nesting.first_in(
    entries.filter(entry => not can_be_wrapped(entry, entries)).map(entry => entry.layers)
  )

  var found = Map<Text, Breakage>()
  for id, wrapper in marks.numbers {
    if runs.firsts[wrapper] is none { found[id] = :content_removed }
    if blocked[wrapper] is not none { found[id] = :content_split }
  }

  found
}

// The root has to be a core node, and a choice can hold only options.
fn can_be_wrapped(entry: Entry, entries: [Entry]) -> Bool {
  entry.parent is some(parent) and entries[parent].node.kind is not :choice
}

fn Division.find_shelters(self, marks: Marks, entries: [Entry]) -> Set<Text> {
  claim every id in result {
    marks.is_marked(id)
      and @original.index.has(id)
      and @original.index[id].role() == :wrapper
      and can_be_stale(@original.index[id])
  }

  // The innermost wrapper whose run would go on right through each entry, if it were pruned.
  var unbroken = entries.map(entry => entry.layers.inner), found = Set<Text>()
  for at, entry in reverse entries {
    id = entry.node.id
    if not (@original.frames.has(id)
        and marks.is_marked(id)
        and @original.index[id].role() == :wrapper) {
      continue
    }

    for nth, child in entry.children {
      unbroken[at] = min(unbroken[at], unbroken[child])
      if nth > 0 { unbroken[at] = min(unbroken[at], entries[child].joined) }
    }

    if unbroken[at] < entry.layers.inner and can_be_stale(@original.index[id]) { found.add(id) }
  }

  found
}

fn can_be_stale(wrapper: Node) -> Bool { not parts.declared(wrapper).is_empty() }

// Takes ordinary wrappers out again, as if they had been split.
fn withdraw(edit restored: Restored, wrappers: Set<Text>) {
  claim restored.document.id == old restored.document.id
  claim identical(restored.divisible, old restored.divisible)
    and identical(restored.emptied, old restored.emptied)
  claim every id, why in restored.broken {
    (old restored.broken).get(id) == why or (why is :content_split and wrappers.has(id))
  }

  for id in wrappers { restored.broken[id] = :content_split }

  var children = List<Node>()
  add_children(restored.document, wrappers, edit children)
  restored.document.children = children
}

fn add_children(parent: Node, left_out: Set<Text>, edit row: List<Node>) {
  for child in parent.children {
    if left_out.has(child.id) {
      add_children(child, left_out, edit row)
    } else {
      var children = List<Node>()
      add_children(child, left_out, edit children)
      row.push(child.with_children(children))
    }
  }
}

// The ids that these trees' nodes have, and that their dependencies name.
fn names_in(roots: [read Node]) -> Set<Str> {
  var names = Set<Str>()
  for root in roots {
    for node in root.all() {
      names.add(node.id)
      if node.kind is :addition(addition) {
        for dependency in addition.depends_on { names.add(dependency.target()) }
      }
    }
  }

  names
}

// Whether each of these breakages was known before the division, or is one that it may add.
pub spec fn explains(restored: Restored, broken: Map<Text, Breakage>, original: Node) -> Bool {
  every id, why in broken {
    restored.broken.get(id) == why or match why {
      :content_removed => restored.emptied.has(id)
      :content_split => may_be_split(id, original)
    }
  }
}

// Whether dividing these wrappers can leave each whole part as it is.
pub spec fn can_divide(restored: Restored, source: Source) -> Bool {
  not is_whole(source.root, source.known, restored.document.id)
    and every id in restored.divisible { not is_whole(source.root, source.known, id) }
}

// Builds a document in which each divisible wrapper has gone back as pieces.

part pieces_proofs

import ./places { Places, is_placed }
import ./flow { Place }
import ./lemmas
import ./moves { Moves }
import ./nesting { Layers, outside }
import ./parts { Source, is_intact, is_whole }
import ./runs { Runs, has_entry }
import ./tree { Index, Malformed, Node, any_holds, depth_limit, holds }

// All that's needed to build it. This takes no more room when there are more pieces.
pub type Pieces {
  pub readonly original: read Index,
  pub readonly runs: Runs,
  pub readonly places: Places,
}

// Fails if the document would be too deep with every piece in it.
pub fn Pieces.new(original: read Index, take runs: Runs, take places: Places) -> Pieces
    fails Malformed {
  claim succeeds or fails Malformed { flaw: :too_deep, .. }
  claim if succeeds {
    identical(result.original, original)
      and identical(result.runs, old runs)
      and identical(result.places, old places)
  }

  pieces = Pieces { original, runs, places }
  pieces.check_depth()
  pieces
}

fn Pieces.check_depth(self) fails Malformed {
  claim succeeds or fails Malformed { flaw: :too_deep, .. }

  if @runs.entries.first_where(entry => entry.depth > depth_limit) is some(entry) {
    fail Malformed { id: entry.node.id, flaw: :too_deep }
  }

  for place, ids in @places {
    for id in ids {
      levels_left = Size.of(depth_limit - @depth_at(place, id))
        else fail Malformed { id, flaw: :too_deep }
      tree.check_depth(@original[id], levels_left)
    }
  }
}

// Fails if a moved part would be too deep beside its subject, with every piece around that.
pub fn Pieces.check_room_for(self, moves: Moves) fails Malformed {
  claim succeeds or fails Malformed { flaw: :too_deep, .. }

  for entry in @runs.entries {
    ids = moves.get(entry.node.id) else continue
    for id in ids { tree.check_depth(@original[id], depth_limit - entry.depth) }
  }
}

// How many levels a hidden part is below the root.
fn Pieces.depth_at(self, place: Place, id: Str) -> Int {
  match place {
    :first_in(at) => @runs.entries[at].depth + 1
    :before(at) | :after(at) => @runs.entries[at].depth - @runs.marks.nesting.count(Layers {
      inner: @runs.entries[at].layers.inner,
      outer: @level(id, at),
    })
  }
}

// The innermost of an entry's wrappers that has a piece around a hidden part beside it.
fn Pieces.level(self, id: Str, at: Size) -> Size {
  mark = @runs.marks.on(id) else panic("a hidden part comes from the original")
  max(
    @runs.marks.nesting.common(@runs.entries[at].layers.inner, mark),
    @runs.entries[at].layers.outer,
  )
}

// Returns the parts at a place. Those that are in more of its entry's pieces are nearer to that.
fn Pieces.parts_at(self, place: Place) -> List<Str> {
  claim every id: Text {
    if @is_listed(place, id) {
      any each in result { each == id }
    }
  }

  ids = @places.get(place) else return []
  match place {
    :first_in(_) => ids
    :before(at) => ids.sorted_by(id => @level(id, at))
    :after(at) => ids.sorted_by(id => -@level(id, at))
  }
}

// Returns the ids of the wrappers that have more than one piece.
pub fn Pieces.divided(self) -> Set<Text> {
  lasts = @runs.marks.nesting.first_in(@runs.entries.map(entry => entry.starts()).reversed())
  var found = Set<Text>()
  for number, last in lasts {
    if last is some(from_end) and @runs.firsts[number] != @runs.entries.size - 1 - from_end {
      found.add(@runs.marks.wrappers[number].id)
    }
  }

  found
}

// The wrappers in `doomed` get only their first piece, and all else is where it would be anyway.
// `taken` has the ids that the other pieces can't have, apart from the original's.
pub fn Pieces.build(self, doomed: Set<Text>, taken: Set<Str>, source: ProofOnly<Source>) -> Node {
  proved require @leaves_wholes_alone(source)

  claim is_intact(result, source)
  claim if @runs.marks.has_no_wrapper() {
    @adds_only_subtrees(result) and every id: Text {
      if has_entry(@runs.entries, id) or is_placed(@places, id, @runs.entries) { holds(result, id) }
    }
  }

  proof all_are_due(self)
  lasting = @lasting(doomed)
  var builder = Builder { pieces: self, taken, lasting, suffixes: List.filled(lasting.size, 1) }
  builder.build(0, source)
}

// Returns, for each wrapper, the innermost that is or holds it and isn't doomed.
pub fn Pieces.lasting(self, doomed: Set<Text>) -> List<Size> {
  var lasting: List<Size> = [outside]
  for number in 1..@runs.marks.wrappers.size {
    is_doomed = doomed.has(@runs.marks.wrappers[number].id)
    lasting.push(if is_doomed { lasting[@runs.marks.nesting.parents[number]] } else { number })
  }

  lasting
}

type Builder {
  pieces: read Pieces,
  taken: read Set<Str>,
  lasting: List<Size>,

  // The number at the end of each wrapper's latest piece, or 1 if there's none yet.
  suffixes: List<Int>,
}

// The children of a node, as far as they've been built.
type Row {
  nodes: List<Node> = [],

  // The pieces that are still taking nodes in, outermost first.
  open: List<OpenPiece> = [],
}

// It will go around a row's nodes from `start` on.
data OpenPiece { wrapper: Size, node: Node, start: Size }

fn Builder.build(edit self, at: Size, source: ProofOnly<Source>) -> Node {
  proved require @pieces.leaves_wholes_alone(source)

  spec is_plain = (old @pieces).runs.marks.has_no_wrapper()

  claim is_intact(result, source) and identical(@pieces, old @pieces)
  claim if is_plain {
    @pieces.adds_only_subtrees(result) and every id: Text {
      if @pieces.is_due(at, id) { holds(result, id) }
    }
  }

  pieces = @pieces
  entry = pieces.runs.entries[at]
  var row = Row {}
  pieces.add_first(at, edit row, source)
  for nth, child in entry.children {
    invariant if is_plain {
      row.is_plain(pieces) and every id: Text {
        if pieces.is_listed(:first_in(at), id) or any i in 0..nth {
          pieces.is_beside(entry.children[i], id) or pieces.is_due(entry.children[i], id)
        } {
          any_holds(row.nodes, id)
        }
      }
    }

    @add_before(child, edit row, source)

    // allow(may-not-terminate): an entry's children come after it.
    row.nodes.push(@build(child, source))
    pieces.add_after(child, edit row, source)
  }

  row.close_inside(outside)
  entry.node.with_children(row.nodes)
}

fn Pieces.add_first(self, at: Size, edit row: Row, source: ProofOnly<Source>) {
  proved require @leaves_wholes_alone(source) and row.is_intact(source)

  claim row.is_intact(source) and row.has_gained(old row, :first_in(at), self)

  ids = @parts_at(:first_in(at))
  for done, id in ids {
    invariant row.is_intact(source) and row.has_grown(old row, ids[..done], self)

    @add_part(id, edit row, source)
  }
}

// Ends the pieces that don't reach an entry, starts its own, and adds the parts that go among
// those.
fn Builder.add_before(edit self, at: Size, edit row: Row, source: ProofOnly<Source>) {
  proved require @pieces.leaves_wholes_alone(source) and row.is_intact(source)

  claim row.is_intact(source) and identical(@pieces, old @pieces)
  claim row.has_gained(old row, :before(at), @pieces)

  pieces = @pieces
  row.close_inside(pieces.runs.entries[at].joined)
  var starting = @starting_at(at)
  ids = pieces.parts_at(:before(at))
  for done, id in ids {
    invariant row.is_intact(source) and identical(@pieces, old @pieces)
    invariant row.has_grown(old row, ids[..done], pieces)
    invariant if pieces.runs.marks.has_no_wrapper() { starting.is_empty() }

    while starting.last() is some(wrapper) and wrapper <= pieces.level(id, at) {
      @open(wrapper, at, edit row, source)
      _ = starting.pop()
    }

    pieces.add_part(id, edit row, source)
  }

  for wrapper in reverse starting { @open(wrapper, at, edit row, source) }
}

fn Pieces.add_after(self, at: Size, edit row: Row, source: ProofOnly<Source>) {
  proved require @leaves_wholes_alone(source) and row.is_intact(source)

  claim row.is_intact(source) and row.has_gained(old row, :after(at), self)

  ids = @parts_at(:after(at))
  for done, id in ids {
    invariant row.is_intact(source) and row.has_grown(old row, ids[..done], self)

    row.close_inside(@level(id, at))
    @add_part(id, edit row, source)
  }
}

// Returns the wrappers that get a piece from this entry on, innermost first. Those whose first
// piece it is are inside the others.
fn Builder.starting_at(self, at: Size) -> List<Size> {
  claim every wrapper in result { outside < wrapper < @pieces.runs.marks.nesting.parents.size }

  starts = @pieces.runs.entries[at].starts()
  var found = List<Size>(), wrapper = starts.inner
  loop {
    if @pieces.runs.firsts[wrapper] != at { wrapper = @lasting[wrapper] }
    if wrapper <= starts.outer { return found }
    found.push(wrapper)
    wrapper = @pieces.runs.marks.nesting.parents[wrapper]
  }
}

fn Builder.open(edit self, wrapper: Size, at: Size, edit row: Row, source: ProofOnly<Source>) {
  proved require @pieces.leaves_wholes_alone(source) and row.is_intact(source)

  claim row.is_intact(source) and identical(@pieces, old @pieces)

  var node = @pieces.runs.marks.wrappers[wrapper].with_children([])
  if @pieces.runs.firsts[wrapper] != at { node.id = @next_id(wrapper) }
  row.open.push(OpenPiece { wrapper, node, start: row.nodes.size })
}

// Two wrappers never come to the same id, since what's before its last "-" says whose it is.
fn Builder.next_id(edit self, wrapper: Size) -> Text {
  claim not @pieces.original.has(result) and identical(@pieces, old @pieces)

  loop {
    @suffixes[wrapper] += 1
    id = "{@pieces.runs.marks.wrappers[wrapper].id}-{@suffixes[wrapper]}"
    if not @pieces.original.has(id) and not @taken.has(id) { return id }
  }
}

// The ids that these trees' nodes have, and that their dependencies name. No piece may have one.
pub fn names_in(roots: [read Node]) -> Set<Str> {
  var names = Set<Str>()
  for root in roots {
    for node in root.all() {
      names.add(node.id)
      if node.kind is :addition(addition) {
        for dependency in addition.depends_on { names.add(dependency.target()) }
      }
    }
  }

  names
}

// Returns the id of the wrapper that a built node is a later piece of, or else its own id.
pub fn owner(id: Str, taken: Set<Str>) -> Str {
  from id

  if taken.has(id) { id } else { id.cut_last('-').0 }
}

fn Pieces.add_part(self, id: Str, edit row: Row, source: ProofOnly<Source>) {
  proved require @leaves_wholes_alone(source) and row.is_intact(source)

  claim row.is_intact(source) and row.has_grown(old row, [id], self)

  node = @original[id]
  proof lemmas.original_is_intact(node, source)
  prove @adds_only_subtrees(node) by { subtree_is_whole(self, node) }
  row.nodes.push(node)
}

// Ends the pieces of the wrappers that are inside this one.
fn Row.close_inside(edit self, wrapper: Size) {
  claim every source: Source {
    if (old self).is_intact(source) { @is_intact(source) }
  }

  claim if (old @open).is_empty() { identical(self, old self) }

  while @open.last() is some(last) and last.wrapper > wrapper {
    var piece = @open.pop() else panic("there's a last one")
    piece.node.children = @nodes.split_off(piece.start)
    @nodes.push(piece.node)
  }
}

// Whether no node that gets new children is a part that's kept or dropped whole.
pub spec fn Pieces.leaves_wholes_alone(self, source: Source) -> Bool {
  tree.is_index_of(@original, source.root)
    and tree.is_closed(@original)
    and (every entry in @runs.entries { not is_whole(source.root, source.known, entry.node.id) })
    and every node in @runs.marks.wrappers { not is_whole(source.root, source.known, node.id) }
}

spec fn Row.is_intact(self, source: Source) -> Bool {
  (every node in @nodes { is_intact(node, source) })
    and every piece in @open { not is_whole(source.root, source.known, piece.node.id) }
}

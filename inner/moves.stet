// Puts each ignorable part that has lost its holder after its subject, which is the first node of
// the view that its own dependencies name. Whether it's stale is decided afterward.

import ./inventory { Inventory }
import ./lemmas
import ./parts { Source, is_intact, is_whole }
import ./tree { Index, Malformed, Node, any_holds, holds }

// The ids of the parts that go right after each node, in order, by that node's id.
pub type Moves = Map<Text, List<Text>>

// `placed` has the trees that hold all the parts that still have a place, and `marking` has the ids
// of the other divisible wrappers that weren't removed. `document` has the edit, with its choices
// put back.
pub fn find(original: Inventory, placed: [read Node], marking: Set<Text>, document: Node) -> Moves {
  orphans = find_orphans(original, placed, marking)
  if orphans.is_empty() { return Moves() }

  outside_view = ids_outside_view(original)
  var by_subject = Moves()
  for orphan in orphans {
    if subject_of(orphan, original.index, outside_view) is some(subject) {
      by_subject.get_or_insert(subject, []).push(orphan.id)
    }
  }

  // Nothing can go beside the root, or beside an option of a choice.
  var moves = Moves()
  for parent in document.all() {
    if parent.kind is :choice { continue }
    for child in parent.children {
      if by_subject.swap_remove(child.id) is some(ids) { moves[child.id] = ids }
    }
  }

  moves
}

// Returns the ignorable parts that have a dependency but no place, in their original order. Those
// that a removed divisible wrapper marked are left out, since they go with it.
fn find_orphans(original: Inventory, placed: [read Node], marking: Set<Text>) -> List<read Node> {
  from original

  var present = Set<Str>()
  for root in placed {
    for node in root.all() {
      if node.role() == :ignorable or node.is_divisible() { present.add(node.id) }
    }
  }

  var orphans = List<read Node>(), removed = Set<Str>()
  for part in original.parts {
    if present.has(part.id) or marking.has(part.id) or removed.has(part.id) { continue }
    node = original.index[part.id]
    if node.is_divisible() {
      for inner in node.all() { removed.add(inner.id) }
    } else if part.is_ignorable() and not part.depends_on.is_empty() {
      orphans.push(node)
    }
  }

  orphans
}

fn ids_outside_view(original: Inventory) -> Set<Str> {
  var ids = copy original.frames
  for part in original.parts {
    if part.is_frame { continue }
    for node in original.index[part.id].all() { ids.add(node.id) }
  }

  ids
}

fn subject_of(part: Node, original: Index, outside_view: Set<Str>) -> Text? {
  for dependency in parts.declared(part) {
    id = dependency.target()
    if original.has(id) and not outside_view.has(id) { return id }
  }

  none
}

// Fails if the moved parts make the document too deep.
pub fn apply(moves: Moves, edit document: Node, original: Inventory) fails Malformed {
  proved require is_intact(document, original.source())

  spec source = original.source()

  claim succeeds or fails Malformed { flaw: :too_deep, .. }
  claim is_intact(document, source) and has_only_grown([document], [old document], original.index)

  if moves.is_empty() { return }
  proof lemmas.index_is_closed(source.root, original.index)
  mover = Mover { moves, original: original.index, wholes: original.wholes() }
  mover.insert_below(edit document, proof_only(source))
  tree.check_depth(document)
}

// `wholes` has the ids of the parts that are kept or dropped whole, which nothing goes into.
type Mover { moves: read Moves, original: read Index, wholes: Set<Str> }

fn Mover.insert_below(self, edit node: Node, source: ProofOnly<Source>) {
  proved require @is_for(source) and is_intact(node, source)

  claim is_intact(node, source) and has_only_grown([node], [old node], @original)

  if node.children.is_empty() or @wholes.has(node.id) { return }
  spec was = node
  children = replace(edit node.children, [])
  for at, child in take children {
    invariant every each in node.children { is_intact(each, source) }
    invariant has_only_grown(node.children, was.children[..at], @original)

    @add(child, edit node.children, source)
  }
}

// Adds a node to its parent's children, and then the parts that follow it.
fn Mover.add(self, take node: Node, edit row: List<Node>, source: ProofOnly<Source>) {
  proved require @is_for(source) and is_intact(node, source)
  proved require every each in row { is_intact(each, source) }

  claim every each in row { is_intact(each, source) }
  claim has_only_grown(row, old row + [old node], @original)

  // allow(may-not-terminate): it calls this only on the node's children.
  @insert_below(edit node, source)
  following = @moves.get(node.id)
  row.push(node)
  ids = following else return
  for id in ids {
    part = @original[id]
    proof lemmas.original_is_intact(part, source)
    prove every parent: Text {
      every child: Text {
        if holds(part, parent)
            and @original.has(parent)
            and tree.has_child(@original[parent], child) {
          holds(part, child)
        }
      }
    } by {
      lemmas.holds_its_children(part, @original, parent, child)
    }

    row.push(part)
  }
}

spec fn Mover.is_for(self, source: Source) -> Bool {
  tree.is_index_of(@original, source.root) and tree.is_closed(@original) and every id: Text {
    if is_whole(source.root, source.known, id) { @wholes.has(id) }
  }
}

// Whether `now` lacks nothing that `was` had, and each node that it has gained came with its
// children.
pub spec fn has_only_grown(now: [Node], was: [Node], original: Index) -> Bool {
  (every id: Text {
    if any_holds(was, id) { any_holds(now, id) }
  })
    and every parent: Text {
      every child: Text {
        if any_holds(now, parent)
            and original.has(parent)
            and tree.has_child(original[parent], child) {
          any_holds(was, parent) or any_holds(now, child)
        }
      }
    }
}

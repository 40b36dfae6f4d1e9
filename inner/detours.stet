// Finds another place for each moved part that can't be its subject's next sibling, because it
// would leave a divisible wrapper that marks it, or be taken in by one that doesn't. The pieces
// stay as they are, so a detour can't make anything stale.

import ./marks { Marks }
import ./moves { Moves }
import ./nesting { outside }
import ./pieces { Pieces }
import ./tree { Node }

type Router {
  wanted: read Moves,
  marks: read Marks,
  doomed: read Set<Text>,
  taken: read Set<Str>,
  lasting: List<Size>,

  // The pieces around the node that's being visited, outermost first, and their wrappers.
  around: List<BuiltPiece> = [],
  entered: Set<Size> = Set.of([Size(outside)]),

  // The parts that have to stay in each wrapper, and the last child of its first piece.
  held_back: Map<Size, List<Text>> = Map(),
  ends: Map<Size, Text> = Map(),
  moves: Moves = Map(),
}

data BuiltPiece { wrapper: Size, id: Text }

// `document` is what was built from the last three arguments. This looks through the frames in
// `doomed`, since they won't be saved.
pub fn reroute(
  wanted: Moves,
  document: Node,
  built: Pieces,
  doomed: Set<Text>,
  taken: Set<Str>,
) -> Moves {
  var router = Router {
    wanted,
    marks: built.runs.marks,
    doomed,
    taken,
    lasting: built.lasting(doomed),
  }

  router.visit(document, 0)
  for wrapper, ids in router.held_back {
    router.moves.get_or_insert(router.ends[wrapper], []).extend(ids)
  }

  router.moves
}

// The first `admitting` of the pieces around this node may take in anything here, since it's inside
// a node that they mark.
fn Router.visit(edit self, node: Node, admitting: Size) {
  if @wanted.get(node.id) is some(ids) {
    for id in ids { @route(id, node.id, admitting) }
  }

  last = node.children.last() else return
  if @doomed.has(node.id) { return @visit_children(node, admitting) }
  wrapper = @marks.numbers.get(pieces.owner(node.id, @taken)) else {
    // A piece takes in only the nodes that it marks, and new ones that have no origin.
    is_marked = @marks.on(node.id) is not none
    return @visit_children(node, if is_marked { @around.size } else { admitting })
  }

  _ = @ends.get_or_insert(wrapper, last.id)
  @around.push(BuiltPiece { wrapper, id: node.id })
  @entered.add(wrapper)
  @visit_children(node, admitting)
  _ = @entered.swap_remove(wrapper)
  _ = @around.pop()
}

fn Router.visit_children(edit self, node: Node, admitting: Size) {
  for child in node.children { @visit(child, admitting) }
}

fn Router.route(edit self, id: Str, subject: Str, admitting: Size) {
  mark = @lasting[@marks.on(id) else panic("a moved part comes from the original")]
  if not @entered.has(mark) { return @held_back.get_or_insert(mark, []).push(id) }

  // Each of these marks the next, so those that mark the part come first.
  nearest = @around[admitting..]
  count = nearest.partition_point(piece => @marks.nesting.encloses(piece.wrapper, mark))
  previous: Text = if nearest.get(count) is some(piece) { piece.id } else { subject }
  @moves.get_or_insert(previous, []).push(id)
}

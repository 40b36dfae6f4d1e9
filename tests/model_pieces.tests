// A slow, plain statement of where a divisible wrapper's pieces go, taken from "Divisible wrappers"
// in README.md and in NOTES.md. It places one wrapper at a time, and calls nothing of the
// package's.

import extensible { Addition, Node }
import ./model { ids, nodes }

pub type Marking {
  origins: Map<Text, Text>,
  written: Set<Text>,
  taken: List<Text>,

  // The ids of all that's inside each node of the original.
  inside: Map<Text, List<Text>>,
}

pub fn Marking.new(original: Node, edited: Node, take origins: Map<Text, Text>) -> Marking {
  Marking {
    origins,
    written: Set.of(ids(edited)),
    taken: (nodes(original) + nodes(edited)).flat_map(names),
    inside: Map.of(nodes(original), node => (node.id, node.children.flat_map(ids))),
  }
}

// Whether this is a divisible wrapper that the reader doesn't know, and that gave it something.
pub fn is_divided(node: Node, known: [Text]) -> Bool {
  if node.kind is not :addition(Addition { role: :wrapper, divisible: true, .. }) { return false }
  content = model.content(node, known)
  not content.is_empty() and not content.has(node.id)
}

// The id of the wrapper that this is a later piece of, or else the id itself.
pub fn Marking.owner(self, id: Str) -> Text {
  if @inside.has(id) or @written.has(id) { id } else { id.cut_last('-').0 }
}

// Whether a wrapper marks a node, or none if the node is new and has no origin.
pub fn Marking.marks(self, wrapper: Str, id: Str) -> Bool? {
  owner = @owner(id)
  source = if @inside.has(owner) { owner } else { try @origins.get(id) }
  @inside[wrapper].has(source)
}

// Gives a wrapper its pieces, or says why it can't have them.
pub fn Marking.divide(self, edit saved: Node, wrapper: Node) -> Text? {
  if not ids(saved).any(id => @marks(wrapper.id, id) == true) { return "content_removed" }
  if @marks(wrapper.id, saved.id) == true { return "content_split" }

  var taken = @taken.filter(id => id != wrapper.id)
  divided = @with_pieces(saved, wrapper, edit taken)
  if not model.is_well_formed(divided) { return "content_split" }
  saved = divided
  none
}

fn names(node: Node) -> List<Text> { [node.id] + model.targets(node) }

fn Marking.with_pieces(self, parent: Node, wrapper: Node, edit taken: List<Text>) -> Node {
  var children = List<Node>(), start = 0
  while start < parent.children.size {
    run = @longest_run(parent.children[start..], wrapper.id)
    if run.is_empty() {
      children.push(@with_pieces(parent.children[start], wrapper, edit taken))
      start += 1
      continue
    }

    var id = copy wrapper.id, number = 1
    while taken.has(id) {
      number += 1
      id = "{wrapper.id}-{number}"
    }

    taken.push(id)
    children.push(Node { ..wrapper, id, children: run })
    start += run.size
  }

  Node { ..parent, children }
}

// Returns the run that starts this row, if one does.
fn Marking.longest_run(self, row: [Node], wrapper: Str) -> List<Node> {
  if @marks(wrapper, row[0].id) != true { return [] }
  end = row.find_where(node => {
    @marks(wrapper, node.id) != true and @has_unmarked(node, wrapper)
  }) else row.size

  var run = copy row[..end]
  while @marks(wrapper, run[run.size - 1].id) != true { _ = run.pop() }
  run
}

// Whether an ordinary wrapper has a node that this divisible one would keep out, if it weren't
// there.
pub fn Marking.shelters(self, node: Node, wrapper: Str) -> Bool {
  is_ordinary = node.role() == :wrapper and not @written.has(node.id)
  is_ordinary and @marks(wrapper, node.id) == true and node.children.any(child => {
    @shelters(child, wrapper)
      or (@marks(wrapper, child.id) != true and @has_unmarked(child, wrapper))
  })
}

fn Marking.has_unmarked(self, node: Node, wrapper: Str) -> Bool {
  ids(node).any(id => @marks(wrapper, id) == false)
}

// Takes a moved part away from its subject if it breaks rule 8 or 10 there. `moved` is in the
// order of their subjects, and `wrappers` has the divisible ones that were kept, in their original
// order.
pub fn Marking.keep_markings(self, edit saved: Node, moved: [Text], wrappers: [Text]) {
  var held_back = List<Node>()
  for id in reverse moved {
    var around =
      nodes(saved).filter(node => node.id != id and ids(node).has(id)).map(node => node.id)
    owners = around.map(each => @owner(each))
    if wrappers.any(wrapper => @marks(wrapper, id) == true and not owners.has(wrapper)) {
      held_back.insert(0, take_out(edit saved, id))
      continue
    }

    for at, owner in reverse owners {
      if wrappers.has(owner)
          and (around[at + 1..] + [id]).all(each => @marks(owner, each) != true) {
        part = take_out(edit saved, id)
        model.insert_after(edit saved, around[at], part)
        around.truncate(at)
      }
    }
  }

  for part in held_back {
    innermost =
      wrappers.last_where(wrapper => @marks(wrapper, part.id) == true) else panic("one marks it")
    _ = saved.change(innermost, (edit piece) => piece.children.push(part))
  }
}

fn take_out(edit root: Node, id: Str) -> Node {
  node = model.find(root, id) else panic("it was saved")
  root = model.only(root, ids(root).filter(each => not ids(node).has(each)))[0]
  node
}

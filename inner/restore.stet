// Puts what a reader didn't see back into its edited view, wherever there's still a place for it.
// Whether it's stale is decided afterward.
//
// A frame is a node that the view replaced with its content: an unknown wrapper, a choice or a
// chosen fallback. It goes back around that content. Anything else that the reader didn't see is
// loose, and goes back beside its old neighbors.

import ./tree { Index, Node }
import ./view { Known }

pub data Restored {
  document: Node,

  // The frames that couldn't be put back, by their ids.
  broken: Map<Text, Breakage>,
}

pub type Breakage = content_removed | content_split

// Where a node of the original is in the edited view, whose nodes are numbered in document order.
// The rank doesn't count new nodes, so they can come between a frame's nodes without splitting it.
data Place { parent: Size, rank: Size }

// `count` nodes that are children of one parent, and have ranks from `first` to `last`.
data Run { parent: Size, first: Size, last: Size, count: Size }

// What has become of the nodes that some part of the original gave to the view.
type Extent = never_shown | removed | together(Run) | scattered

// A frame to put back, and the rank of its first node.
data Frame { id: Text, first: Size }

type Plan {
  original: read Index,
  new_root: Text,
  places: Map<Text, Place> = Map(),

  // The choices that the reader made. They can hold only options, so no frame can go in one.
  new_choices: Set<Size> = Set(),

  // The frames that end at each place, innermost first.
  frames: Map<Place, List<Frame>> = Map(),
  loose: Set<Text> = Set(),
  broken: Map<Text, Breakage> = Map(),
}

// The edited view has to be well formed, and not use the id of a node that the reader didn't see.
pub fn put_back(root: Node, original: Index, known: Known, edited: Node) -> Restored {
  var plan = Plan { original, new_root: edited.id }
  for number, parent in edited.all() { plan.note_places(parent, number) }
  _ = plan.survey(root, known)
  Restored { document: plan.rebuild(edited), broken: plan.broken }
}

fn Plan.note_places(edit self, parent: Node, number: Size) {
  if parent.kind is :choice { @new_choices.add(number) }

  var rank = 0
  for child in parent.children {
    if not @original.has(child.id) { continue }
    @places[child.id] = Place { parent: number, rank }
    rank += 1
  }
}

// Plans what to do with the frames and the loose nodes in one part of the original.
fn Plan.survey(edit self, node: Node, known: Known) -> Extent {
  match view.treatment(node, known) {
    :show => {
      for child in node.children { _ = @survey(child, known) }

      // Nothing can go around the root.
      if node.id == @new_root { return :scattered }
      Place { parent, rank } = @places.get(node.id) else return :removed
      :together(Run { parent, first: rank, last: rank, count: 1 })
    }
    :unwrap => {
      var extent: Extent = :never_shown
      for child in node.children { extent = joined(extent, @survey(child, known)) }
      @plan_frame(node, extent)
      extent
    }
    :choose(chosen) => {
      extent = @survey(node.children[chosen], known)
      @plan_frame(node, extent)

      // The other options mean nothing outside their choice.
      if not @broken.has(node.id) {
        for at, option in node.children {
          if at != chosen { @loose.add(option.id) }
        }
      }

      extent
    }
    :hide => {
      @loose.add(node.id)
      :never_shown
    }
    :stop => panic("the document was opened for this reader")
  }
}

fn joined(a: Extent, b: Extent) -> Extent {
  match (a, b) {
    (:never_shown, _) => b
    (_, :never_shown) | (_, :removed) => a
    (:removed, _) => b
    (:together(x), :together(y)) if x.parent == y.parent => :together(Run {
      parent: x.parent,
      first: min(x.first, y.first),
      last: max(x.last, y.last),
      count: x.count + y.count,
    })
    else => :scattered
  }
}

fn Plan.plan_frame(edit self, node: Node, extent: Extent) {
  match extent {
    :never_shown => @loose.add(node.id)
    :removed => @broken[node.id] = :content_removed
    :together(run)
        if run.last - run.first + 1 == run.count and not @new_choices.has(run.parent) => {
      end = Place { parent: run.parent, rank: run.last }
      @frames.get_or_insert(end, []).push(Frame { id: node.id, first: run.first })
    }
    :together(_) | :scattered => @broken[node.id] = :content_split
  }
}

fn Plan.rebuild(self, edited: Node) -> Node {
  // `starts` says, for each rank, how many children there were just before that node was added.
  var children = List<Node>(), starts = List<Size>()
  for child in edited.children {
    start = children.size
    children.push(@rebuild(child))
    place = @places.get(child.id) else continue
    starts.push(start)
    frames = @frames.get(place) else continue
    for frame in frames {
      content = children.split_off(starts[frame.first])
      node = @original[frame.id]
      children.push(node.with_children(@with_loose(node, content)))
    }
  }

  if @original.get(edited.id) is some(was) { children = @with_loose(was, children) }
  edited.with_children(children)
}

// Adds a parent's loose nodes to its new children. Each follows the nearest of the siblings that
// used to come before it that's still there, or else goes first.
fn Plan.with_loose(self, parent: Node, take children: List<Node>) -> List<Node> {
  siblings = @old_children(parent)
  if not siblings.any(node => @loose.has(node.id)) { return children }

  positions = Map.of_pairs(List.filled_by(children.size, at => (children[at].id, at)))
  var gaps = List.filled(children.size + 1, List<Node>()), gap = 0
  for node in siblings {
    if positions.get(node.id) is some(at) {
      gap = at + 1
    } else if @loose.has(node.id) {
      gaps[gap].push(node)
    }
  }

  var merged = replace(edit gaps[0], [])
  for at, child in take children {
    merged.push(child)
    merged.append(replace(edit gaps[at + 1], []))
  }

  merged
}

// Returns a node's children in the original, with each broken frame replaced by what was in it.
fn Plan.old_children(self, parent: Node) -> List<read Node> {
  from parent

  var found = List<read Node>()
  for child in parent.children {
    if @broken.has(child.id) { found.append(@old_children(child)) } else { found.push(child) }
  }

  found
}

// Puts what a reader didn't see back into its edited view, wherever there's still a place for it.
// Whether it's stale is decided afterward.
//
// A frame is a node that the view replaced with its content: an unknown wrapper, a choice or a
// chosen fallback. It goes back around that content. Anything else that the reader didn't see is
// loose, and goes back beside its old neighbors.

import ./layout { Extent, Layout, Place }
import ./lemmas
import ./parts { Source, is_intact, is_whole }
import ./tree { Index, Node }
import ./view { Known, shown_ids }

pub data Restored {
  document: Node,

  // The frames that couldn't be put back, by their ids.
  broken: Map<Text, Breakage>,
}

pub type Breakage = content_removed | content_split

// A frame to put back, and the rank of its first node.
data Frame { id: Text, first: Size }

type Plan {
  original: read Index,
  source: ProofOnly<Source>,
  edited: ProofOnly<Node>,
  layout: Layout,

  // The frames that end at each place, innermost first.
  frames: Map<Place, List<Frame>> = Map(),
  loose: Set<Text> = Set(),
  broken: Map<Text, Breakage> = Map(),
}

// The edited view has to be well formed, and not use the id of a node that the reader didn't see.
pub fn put_back(root: Node, original: Index, known: Known, edited: Node) -> Restored {
  proved require tree.is_index_of(original, root)
    and tree.is_indexed(root, original)
    and tree.has_unique_ids(edited)
  proved require tree.has_unique_ids(root) and view.has_no_hidden_id(edited, root, known)

  claim every id, why in result.broken { is_broken_in(root, known, id, why, edited) }

  claim is_intact(result.document, Source { root, known })

  proof lemmas.whole_is_not_reached(root, known)
  var plan = Plan {
    original,
    source: proof_only(Source { root, known }),
    edited: proof_only(edited),
    layout: Layout.of(edited, original),
  }

  _ = plan.survey(root, known)
  Restored { document: plan.rebuild(edited), broken: plan.broken }
}

// Plans what to do with the frames and the loose nodes in one part of the original.
fn Plan.survey(edit self, node: Node, known: Known) -> Extent {
  proved require tree.is_indexed(node, @original) and @layout.is_layout_of(@edited, @original)

  claim @layout.describes(result, shown_ids(node, known))
  claim if (old self).explains_broken(known) { @explains_broken(known) }

  claim every id: Text {
    if @has_frame(id) { (old self).has_frame(id) or view.reaches(node, known, id) }
  }

  match view.treatment(node, known) {
    :show => {
      for child in node.children { _ = @survey(child, known) }
      @layout.extent_of(node.id)
    }
    :unwrap => {
      var extent: Extent = :never_shown
      for at, child in node.children {
        invariant @layout.describes(
          extent,
          node.children[..at].flat_map(each => shown_ids(each, known)),
        )
        invariant if (old self).explains_broken(known) { @explains_broken(known) }

        next = @survey(child, known)
        proof layout.join_is_described(
          @layout,
          extent,
          node.children[..at].flat_map(each => shown_ids(each, known)),
          next,
          shown_ids(child, known),
        )
        extent = layout.joined(extent, next)
      }

      @plan_frame(node, extent, known)
      extent
    }
    :choose(chosen) => {
      extent = @survey(node.children[chosen], known)
      @plan_frame(node, extent, known)

      // The other options mean nothing outside their choice.
      if not @broken.has(node.id) {
        for at, option in node.children {
          if at != chosen { @loose.add(option.id) }
        }
      }

      extent
    }
    :hide => {
      @loose.add(node.id)
      :never_shown
    }
    :stop => panic("the document was opened for this reader")
  }
}

fn Plan.plan_frame(edit self, node: Node, extent: Extent, known: Known) {
  proved require tree.is_indexed(node, @original) and @layout.is_layout_of(@edited, @original)
  proved require @layout.describes(extent, shown_ids(node, known))

  claim if (old self).explains_broken(known) { @explains_broken(known) }

  claim every id: Text {
    if @has_frame(id) { (old self).has_frame(id) or id == node.id }
  }

  prove if extent is not :never_shown {
    ((extent is :removed) == not any id in shown_ids(node, known) { tree.holds(@edited, id) })
      and if layout.is_in_place(shown_ids(node, known), @edited) {
        extent is :together(run) and @layout.can_frame(run)
      }
  } by {
    layout.extent_is_true(@layout, @edited, @original, extent, shown_ids(node, known))
  }

  match extent {
    :never_shown => @loose.add(node.id)
    :removed => @broken[node.id] = :content_removed
    :together(run) if @layout.can_frame(run) => {
      end = Place { parent: run.parent, rank: run.last }
      @frames.get_or_insert(end, []).push(Frame { id: node.id, first: run.first })
    }
    :together(_) | :scattered => @broken[node.id] = :content_split
  }
}

fn Plan.rebuild(self, edited: Node) -> Node {
  proved require tree.is_index_of(@original, @source.root)
  proved require every id: Text {
    if @has_frame(id) or tree.holds(edited, id) { not is_whole(@source.root, @source.known, id) }
  }

  claim is_intact(result, @source)

  // `starts` says, for each rank, how many children there were just before that node was added.
  var children = List<Node>(), starts = List<Size>()
  for child in edited.children {
    invariant every each in children { is_intact(each, @source) }

    start = children.size
    children.push(@rebuild(child))
    place = @layout.places.get(child.id) else continue
    starts.push(start)
    frames = @frames.get(place) else continue
    for frame in frames {
      invariant every each in children { is_intact(each, @source) }

      prove @has_frame(frame.id)
      content = children.split_off(starts[frame.first])
      node = @original[frame.id]
      children.push(node.with_children(@with_loose(node, content)))
    }
  }

  if @original.get(edited.id) is some(was) { children = @with_loose(was, children) }
  edited.with_children(children)
}

// Adds a parent's loose nodes to its new children. Each follows the nearest of the siblings that
// used to come before it that's still there, or else goes first.
fn Plan.with_loose(self, parent: Node, take children: List<Node>) -> List<Node> {
  proved require tree.is_within(parent, @source.root)
  proved require every child in children { is_intact(child, @source) }

  claim every child in result { is_intact(child, @source) }

  siblings = @old_children(parent)
  prove every node in siblings { is_intact(node, @source) } by {
    lemmas.within_within(@source.root, parent, node)
    lemmas.original_is_intact(node, @source)
  }

  if not siblings.any(node => @loose.has(node.id)) { return children }

  positions = Map.of_pairs(List.filled_by(children.size, at => (children[at].id, at)))
  var gaps = List.filled(children.size + 1, List<Node>()), gap = 0
  for node in siblings {
    invariant gaps.size == children.size + 1
    invariant every waiting in gaps {
      every each in waiting { is_intact(each, @source) }
    }

    if positions.get(node.id) is some(at) {
      gap = at + 1
    } else if @loose.has(node.id) {
      gaps[gap].push(node)
    }
  }

  var merged = replace(edit gaps[0], [])
  for at, child in take children {
    invariant every waiting in gaps {
      every each in waiting { is_intact(each, @source) }
    }

    invariant every each in merged { is_intact(each, @source) }

    merged.push(child)
    merged.append(replace(edit gaps[at + 1], []))
  }

  merged
}

// Returns a node's children in the original, with each broken frame replaced by what was in it.
fn Plan.old_children(self, parent: Node) -> List<read Node> {
  from parent

  claim every node in result { tree.is_within(node, parent) }

  var found = List<read Node>()
  for child in parent.children {
    if @broken.has(child.id) { found.append(@old_children(child)) } else { found.push(child) }
  }

  found
}

// Whether the frame with this id can't be put back, for this reason.
pub spec fn is_broken_in(root: Node, known: Known, id: Str, why: Breakage, edited: Node) -> Bool {
  any frame: Node {
    tree.is_within(frame, root)
      and frame.id == id
      and is_broken(shown_ids(frame, known), why, edited)
  }
}

// `content` has the ids of the nodes that the frame gave to the view.
pub spec fn is_broken(content: [Text], why: Breakage, edited: Node) -> Bool {
  is_any_left = any id in content { tree.holds(edited, id) }
  match why {
    :content_removed => content.size > 0 and not is_any_left
    :content_split => is_any_left and not layout.is_in_place(content, edited)
  }
}

spec fn Plan.explains_broken(self, known: Known) -> Bool {
  every id, why in @broken {
    @original.has(id) and is_broken(shown_ids(@original[id], known), why, @edited)
  }
}

spec fn Plan.has_frame(self, id: Str) -> Bool {
  any _, frames in @frames {
    any frame in frames { frame.id == id }
  }
}

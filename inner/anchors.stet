// Decides where the hidden parts go in a document that has divisible wrappers or formatting. As in
// restore.stet, each follows the nearest of its earlier siblings that's directly in its holder, or
// else goes first. Here a divisible wrapper can be that holder or that sibling, and any of its
// pieces will do.

import ./flow { Anchor }
import ./marks { Marks }
import ./nesting { Layers }
import ./remains { Remains }
import ./restore { Breakage }
import ./runs { Spot }
import ./tree { Node }

// A spot, or the number of a divisible wrapper.
type Holder = node(Size) | wrapper(Size)

// The ids of the parts at each anchor, in order.
pub type Anchors = Map<Anchor, List<Str>>

type Finder {
  marks: read Marks,
  spots: [Spot],
  hidden: read Set<Text>,
  broken: read Map<Text, Breakage>,
  positions: read Map<Str, Size>,
  remains: Map<Text, Remains>,

  // The spot that starts each wrapper's first piece.
  firsts: List<Size?>,

  // The last spot of a wrapper's last piece that's directly in a given holder.
  ends: Map<(Size, Holder), Size>,
}

// Leaves out the parts whose holder is gone. `hidden` has the options that weren't chosen too.
pub fn find(
  original: read Node,
  hidden: Set<Text>,
  broken: Map<Text, Breakage>,
  marks: Marks,
  spots: [Spot],
) -> Anchors {
  from original

  positions = Map.of_pairs(List.filled_by(spots.size, at => (spots[at].node.id[..], Size(at))))
  finder = Finder {
    marks,
    spots,
    hidden,
    broken,
    positions,
    remains: remains.find(original, hidden, positions),
    firsts: marks.nesting.first_in(spots.map(spot => spot.layers)),
    ends: last_pieces(marks, spots),
  }

  var anchors = Anchors()
  finder.add_held(original, edit anchors)
  anchors
}

fn last_pieces(marks: Marks, spots: [Spot]) -> Map<(Size, Holder), Size> {
  var ends = Map<(Size, Holder), Size>(), nested = List<Layers>()
  for at, spot in spots {
    var inner = copy spot.layers
    if not spot.layers.is_empty() and spot.parent is some(parent) {
      inner.outer = marks.nesting.outermost(spot.layers)
      ends[(inner.outer, :node(parent))] = at
    }

    nested.push(inner)
  }

  nested.reverse()
  for wrapper, found in marks.nesting.first_in(nested) {
    from_end = found else continue
    ends[(wrapper, :wrapper(marks.nesting.parents[wrapper]))] = spots.size - 1 - from_end
  }

  ends
}

fn Finder.add_held(self, node: read Node, edit anchors: Anchors) {
  from node

  holder = @as_holder(node)
  var anchor = holder.map(found => @start_of(found))
  @add_children(node, holder, edit anchor, edit anchors)
}

fn Finder.add_children(
  self,
  parent: read Node,
  holder: Holder?,
  edit anchor: Anchor?,
  edit anchors: Anchors,
) {
  from parent

  for child in parent.children {
    if @hidden.has(child.id) {
      // The other options mean nothing outside their choice.
      if parent.kind is :choice and @broken.has(parent.id) { continue }
      if anchor is some(place) { anchors.get_or_insert(place, []).push(child.id) }
    } else if @passes_parts_on(child) {
      @add_children(child, holder, edit anchor, edit anchors)
    } else {
      // allow(may-not-terminate): each call is on a child of this node.
      @add_held(child, edit anchors)
      if holder is some(found) and @end_in(found, child) is some(at) { anchor = :after(at) }
    }
  }
}

// Whether this is a frame or a known wrapper that's gone, and leaves its parts to its own holder.
fn Finder.passes_parts_on(self, node: Node) -> Bool {
  // What a divisible wrapper marked would be published without it.
  if @broken.get(node.id) is some(why) { return why is :content_split or not node.is_divisible() }
  node.role() == :wrapper and @as_holder(node) is none and @remains[node.id] is not :removed
}

fn Finder.as_holder(self, node: Node) -> Holder? {
  if @marks.numbers.get(node.id) is some(wrapper) { return :wrapper(wrapper) }
  :node(try @positions.get(node.id))
}

fn Finder.start_of(self, holder: Holder) -> Anchor {
  match holder {
    :node(at) => :first_in(at)
    :wrapper(number) => :before(@firsts[number] else panic("each wrapper has a piece"))
  }
}

// Returns the spot where one of a holder's old children ends, if it's still directly in that
// holder.
fn Finder.end_in(self, holder: Holder, child: Node) -> Size? {
  if @marks.numbers.get(child.id) is some(wrapper) { return @ends.get((wrapper, holder)) }
  at = try @positions.get(child.id)
  if holder_of(@spots[at]) == holder { at } else { none }
}

// What's directly around a spot's node.
fn holder_of(spot: Spot) -> Holder? {
  if spot.layers.is_empty() { :node(try spot.parent) } else { :wrapper(spot.layers.inner) }
}

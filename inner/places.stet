// Decides where the hidden parts go in a document that has divisible wrappers, or whose
// formatting was edited.
//
// As in restore.stet, a part's usual place is after the nearest of its earlier siblings that's
// directly in its holder, or else first. Here a divisible wrapper can be that holder or that
// sibling, and any of its pieces will do. trail.stet corrects that where formatting was edited.

import ./flow { Place, Flow }
import ./inventory { Inventory }
import ./marks { Marks }
import ./nesting { Layers }
import ./remains { Remains }
import ./restore { Breakage }
import ./runs { Entry, Runs }
import ./trail { HiddenPart, Placing, Trail }
import ./tree { Node }

// An entry, or the number of a divisible wrapper.
type Holder = node(Size) | wrapper(Size)

// The ids of the parts at each place, in order.
pub type Places = Map<Place, List<Str>>

type Finder {
  marks: read Marks,
  entries: [Entry],
  flow: read Flow,
  hidden: read Set<Text>,
  wholes: read Set<Str>,
  broken: read Map<Text, Breakage>,
  entries_by_id: read Map<Str, Size>,
  remains: Map<Text, Remains>,

  // The entry that starts each wrapper's first piece.
  firsts: [Size?],

  // The last entry of a wrapper's last piece that's directly in a given holder.
  ends: Map<(Size, Holder), Size>,
}

// How far a holder's old children have been gone through.
data Progress {
  holder: Holder?,
  frame: Size?,

  // The usual place of the next part, and the trail's count when that was found.
  usual: Place?,
  since: Int,
}

// Leaves out the parts whose holder is gone. The options that weren't chosen get places too.
pub fn find(
  original: read Inventory,
  hidden: Set<Text>,
  broken: Map<Text, Breakage>,
  runs: Runs,
) -> Places {
  from original

  flow = Flow(runs, original.index, original.frames)
  marks = runs.marks
  entries = runs.entries
  entries_by_id =
    Map.of_pairs(List.filled_by(entries.size, at => (entries[at].node.id[..], Size(at))))
  finder = Finder {
    marks,
    entries,
    flow,
    hidden,
    wholes: original.wholes,
    broken,
    entries_by_id,
    remains: remains.find(original, hidden, entries_by_id, flow),
    firsts: runs.firsts,
    ends: last_pieces(marks, entries),
  }

  var placing = Placing(), places = Places()
  placing.defer(original.root)
  while placing.take_deferred() is some(node) { finder.add_block(node, edit placing) }
  for (id, place) in placing.parts { places.get_or_insert(place, []).push(id) }
  places
}

fn last_pieces(marks: Marks, entries: [Entry]) -> Map<(Size, Holder), Size> {
  var ends = Map<(Size, Holder), Size>(), nested = List<Layers>()
  for at, entry in entries {
    var inner = copy entry.layers
    if not entry.layers.is_empty() and entry.parent is some(parent) {
      inner.outer = marks.nesting.outermost(entry.layers)
      ends[(inner.outer, :node(parent))] = at
    }

    nested.push(inner)
  }

  nested.reverse()
  for wrapper, found in marks.nesting.first_in(nested) {
    from_end = found else continue
    ends[(wrapper, :wrapper(marks.nesting.parents[wrapper]))] = entries.size - 1 - from_end
  }

  ends
}

// Goes through a node whose parts don't depend on what's outside it.
fn Finder.add_block(self, node: read Node, edit placing: Placing) {
  from node

  entry = @entries_by_id.get(node.id)
  var trail = Trail(entry.map(at => @flow.first_in(at)), @flow)
  if entry is some(at) and not @flow.is_block(at) {
    @add_wrapped(node, at, none, edit trail, edit placing)
  } else {
    @add_held(node, none, edit trail, edit placing)
  }

  trail.follow(none, none, @flow, edit placing)
}

// `frame` is the entry of the innermost frame around this node's parts, in the same block.
fn Finder.add_held(self, node: read Node, frame: Size?, edit trail: Trail, edit placing: Placing) {
  from node

  holder = @as_holder(node)
  var progress = Progress {
    holder,
    frame,
    usual: holder.map(found => @start_of(found)),
    since: trail.count,
  }

  @add_children(node, edit progress, edit trail, edit placing)
}

fn Finder.add_children(
  self,
  parent: read Node,
  edit progress: Progress,
  edit trail: Trail,
  edit placing: Placing,
) {
  from parent

  for child in parent.children {
    if @hidden.has(child.id) or (child.is_option() and @wholes.has(child.id)) {
      @add_hidden(child, parent, progress, edit trail, edit placing)
    } else if @passes_parts_on(child) {
      @add_children(child, edit progress, edit trail, edit placing)
    } else {
      end = if progress.holder is some(holder) { @end_in(holder, child) } else { none }

      // allow(may-not-terminate): each call is on a child of this node.
      @add_sibling(child, end, progress.frame, edit trail, edit placing)
      if end is some(at) {
        progress = Progress { ..progress, usual: :after(at), since: trail.count }
      }
    }
  }
}

fn Finder.add_hidden(
  self,
  node: read Node,
  parent: Node,
  progress: Progress,
  edit trail: Trail,
  edit placing: Placing,
) {
  from node

  // The other options mean nothing outside their choice, and never move in it.
  is_option = parent.kind is :choice
  if is_option and @broken.has(parent.id) { return }
  number = placing.add(node.id, progress.usual else return)
  if is_option { return }

  wrapper: Size? = if progress.holder is some(:node(at)) and @flow.is_known_wrapper(at) {
    at
  } else {
    none
  }

  trail.add(HiddenPart {
    number,
    mark: @marks.on(node.id) else panic("a hidden part comes from the original"),
    wrapper,
    frame: progress.frame,
    is_in_empty_wrapper: wrapper is some(at) and @has_no_text(at),
    is_usual_nearest: progress.since == trail.count,
  })
}

// Adds a node that was shown or held something that was. `end` is its last entry in its old holder.
fn Finder.add_sibling(
  self,
  node: read Node,
  end: Size?,
  frame: Size?,
  edit trail: Trail,
  edit placing: Placing,
) {
  from node

  match @as_holder(node) {
    none => placing.defer(node)
    some(:wrapper(_)) => {
      // Its parts follow its pieces anywhere, but the parts after it stay in their own holder.
      home: Size? = if end is some(at) { @flow.after(at) } else { trail.last }
      @add_held(node, frame, edit trail, edit placing)
      if not (home is some(position) and trail.is_in_block_of(position, @flow)) {
        trail.follow(none, home, @flow, edit placing)
      }
    }
    some(:node(at)) => {
      (before, after) = (@flow.before(at), @flow.after(at))
      is_here = trail.is_in_block_of(before, @flow)
      if not @flow.is_block(at) and (is_here or not @takes_parts_along(at)) {
        return @add_wrapped(node, at, frame, edit trail, edit placing)
      }

      placing.defer(node)
      if node.role() == :ignorable {
        // If it has stayed in the block that the text before it has left, it wasn't what moved.
        if not is_here and end is not none and trail.home == @flow.block_of(before) {
          trail.follow(before, after, @flow, edit placing)
        } else {
          trail.pass(before, after, @flow, edit placing)
        }

        trail.note_formatting()
      } else if @flow.is_block(at) and (is_here or end is not none) {
        trail.follow(before, after, @flow, edit placing)
      }
    }
  }
}

// Goes through a frame or a known wrapper. A frame's start counts as a neighbor, which keeps the
// parts before it out. So does its end, if it has no text to go by.
fn Finder.add_wrapped(
  self,
  node: read Node,
  at: Size,
  frame: Size?,
  edit trail: Trail,
  edit placing: Placing,
) {
  from node

  is_frame = not @flow.is_known_wrapper(at)
  if is_frame {
    trail.pass(@flow.before(at), @flow.first_in(at), @flow, edit placing)
  }

  trail.enter(at)
  @add_held(node, if is_frame { at } else { frame }, edit trail, edit placing)
  trail.leave(at)
  if not is_frame {
    trail.note_formatting()
  } else if @lacks_old_text(at) {
    trail.pass(@flow.last_in(at), @flow.after(at), @flow, edit placing)
  }
}

// Whether a frame or a known wrapper that has gone to another block is still its parts' holder.
fn Finder.takes_parts_along(self, at: Size) -> Bool {
  not @flow.is_known_wrapper(at) or @remains[@entries[at].node.id] is :with_it
}

fn Finder.lacks_old_text(self, at: Size) -> Bool {
  @remains[@entries[at].node.id] is :never_had_any | :removed
}

// Whether a known wrapper has none of its old text, and has gained no other.
fn Finder.has_no_text(self, at: Size) -> Bool {
  @lacks_old_text(at) and @flow.stretch_of(@flow.before(at)) == @flow.stretch_of(@flow.after(at))
}

// Whether this is a frame or a known wrapper that's gone, and leaves its parts to its own holder.
fn Finder.passes_parts_on(self, node: Node) -> Bool {
  // What a divisible wrapper marked would be published without it.
  if @broken.get(node.id) is some(why) { return why is :content_split or not node.is_divisible() }
  node.role() == :wrapper and @as_holder(node) is none and @remains[node.id] is not :removed
}

fn Finder.as_holder(self, node: Node) -> Holder? {
  if @marks.numbers.get(node.id) is some(wrapper) { return :wrapper(wrapper) }
  :node(try @entries_by_id.get(node.id))
}

fn Finder.start_of(self, holder: Holder) -> Place {
  match holder {
    :node(at) => :first_in(at)
    :wrapper(number) => :before(@firsts[number] else panic("each wrapper has a piece"))
  }
}

// Returns the entry where one of a holder's old children ends, if it's still directly in that
// holder.
fn Finder.end_in(self, holder: Holder, child: Node) -> Size? {
  if @marks.numbers.get(child.id) is some(wrapper) { return @ends.get((wrapper, holder)) }
  at = try @entries_by_id.get(child.id)
  if holder_of(@entries[at]) == holder { at } else { none }
}

// What's directly around an entry's node.
fn holder_of(entry: Entry) -> Holder? {
  if entry.layers.is_empty() { :node(try entry.parent) } else { :wrapper(entry.layers.inner) }
}

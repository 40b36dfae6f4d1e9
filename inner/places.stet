// Decides where each hidden part goes, the general way.
//
// This goes through the original in order, and gives each part its usual place, as restore.stet
// does. Here a divisible wrapper can be the part's holder or its sibling, and any of its pieces
// will do. It also tells trail.stet of each neighbor, and that corrects the place if it has to.

part places_proofs

import ./flow { Flow, Place }
import ./inventory { Inventory }
import ./lemmas
import ./marks { Marks }
import ./nesting { Layers }
import ./parts
import ./remains { Remains }
import ./restore { Breakage }
import ./runs { Entry, Runs, has_entry }
import ./trail { HiddenPart, Placing, Trail }
import ./tree { Node }
import ./view { is_blank }

// An entry, or the number of a divisible wrapper.
type Holder = node(Size) | wrapper(Size)

// The ids of the parts at each place, in order.
pub type Places = Map<Place, List<Str>>

type Finder {
  marks: read Marks,
  entries: [Entry],
  flow: read Flow,
  hidden: read Set<Str>,
  wholes: read Set<Str>,
  broken: read Map<Text, Breakage>,
  entries_by_id: read Map<Str, Size>,
  remains: Map<Text, Remains>,

  // The entry that starts each wrapper's first piece.
  firsts: [Size?],

  // The last entry of a wrapper's last piece that's directly in a given holder.
  ends: Map<(Size, Holder), Size>,
}

// How far a holder's old children have been gone through.
data Progress {
  holder: Holder?,

  // The entry of the innermost frame around these children, in the same block.
  frame: Size?,

  // The usual place of the next part, and the trail's count when that was found.
  usual: Place?,
  since: Int,
}

// What an edit has done with one of a holder's old children, other than a hidden part. The numbers
// are those of a divisible wrapper for `divided`, and otherwise of the child's entry.
type Fate =
  | unchosen              // It's an option that the reader wasn't shown.
  | taken_off             // It's a wrapper or a frame that's gone, but leaves its parts here.
  | gone                  // It was removed or went to another block, along with its parts.
  | divided(Size)         // It's a divisible wrapper, and goes back as pieces.
  | looked_through(Size)  // It's a wrapper or a frame, and the neighbors may be inside it.
  | neighbor(Size)        // It's text that's still in this block, or in its holder.
  | ignorable(Size)       // It's a neighbor only if it hasn't been moved past another.
  | left_behind(Size)     // It's ignorable, and stayed when the text before it moved away.

// Leaves out the parts whose holder is gone. The options that weren't chosen get places too.
pub fn find(
  original: read Inventory,
  hidden: Set<Str>,
  broken: Map<Text, Breakage>,
  runs: Runs,
) -> Places {
  from original

  require runs.entries.first() is some(root) and root.node.kind is :core

  claim if runs.marks.numbers.is_empty() and are_apart(hidden, runs.entries, original) {
    every parent: Node {
      every id: Text {
        if needs_place(id, parent, original, hidden, broken, runs.entries) {
          is_placed(result, id, runs.entries)
        }
      }
    }
  }

  flow = Flow(runs, original.index, original.frames)
  wholes = original.wholes()
  marks = runs.marks
  entries = runs.entries
  entries_by_id =
    Map.of_pairs(List.filled_by(entries.size, at => (entries[at].node.id[..], Size(at))))
  finder = Finder {
    marks,
    entries,
    flow,
    hidden,
    wholes,
    broken,
    entries_by_id,
    remains: remains.find(original.root, hidden, wholes, entries_by_id, flow),
    firsts: runs.firsts,
    ends: last_pieces(marks, entries),
  }

  var placing = Placing()
  placing.defer(original.root)
  while placing.take_deferred() is some(node) {
    invariant every id: Text {
      if finder.is_due(original.root, id) { finder.covers(placing, id) }
    }

    finder.add_block(node, edit placing)
  }

  prove if runs.marks.numbers.is_empty() and are_apart(hidden, entries, original) {
    every parent: Node {
      every id: Text {
        if needs_place(id, parent, original, hidden, broken, entries) {
          finder.is_due(original.root, id)
        }
      }
    }
  } by {
    needed_is_due(finder, original)
  }

  by_place(placing.parts)
}

fn by_place(parts: [(Str, Place)]) -> Places {
  claim every part in parts {
    result.get(part.1) is some(ids) and any id in ids { id == part.0 }
  }

  var places = Places()
  for (id, place) in parts { places.get_or_insert(place, []).push(id) }
  places
}

fn last_pieces(marks: Marks, entries: [Entry]) -> Map<(Size, Holder), Size> {
  var ends = Map<(Size, Holder), Size>(), nested = List<Layers>()
  for at, entry in entries {
    var inner = copy entry.layers
    if not entry.layers.is_empty() and entry.parent is some(parent) {
      inner.outer = marks.nesting.outermost(entry.layers)
      ends[(inner.outer, :node(parent))] = at
    }

    nested.push(inner)
  }

  nested.reverse()
  for wrapper, found in marks.nesting.first_in(nested) {
    from_end = found else continue
    ends[(wrapper, :wrapper(marks.nesting.parents[wrapper]))] = entries.size - 1 - from_end
  }

  ends
}

// Goes through a node whose parts don't depend on what's outside it.
fn Finder.add_block(self, node: read Node, edit placing: Placing) {
  from node

  proved require @is_sound()

  claim @forgets_nothing(placing, old placing)
  claim every id: Text {
    if @is_due(node, id) { @covers(placing, id) }
  }

  entry = @entries_by_id.get(node.id)
  var trail = Trail(entry.map(at => @flow.first_in(at)), @flow)
  if entry is some(at) and not @flow.is_block(at) {
    var progress = @enter(at, none, edit trail, edit placing)
    @add_children(node, edit progress, edit trail, edit placing)
    @leave(at, edit trail, edit placing)
  } else {
    var progress = @start(entry.map(at => Holder.node(at)), none, trail)
    @add_children(node, edit progress, edit trail, edit placing)
  }

  trail.follow(none, none, @flow, edit placing)
}

// This is the only function here that recurses, since JavaScript has little stack for each level.
fn Finder.add_children(
  self,
  parent: read Node,
  edit progress: Progress,
  edit trail: Trail,
  edit placing: Placing,
) {
  from parent

  proved require @is_sound() and @fits(progress, parent)

  claim @fits(progress, parent) and (old progress.usual is none or progress.usual is not none)
  claim @forgets_nothing(placing, old placing)
  claim every id: Text {
    if @is_due(parent, id) { @covers(placing, id) }
  }

  for nth, child in parent.children {
    invariant @fits(progress, parent) and (old progress.usual is none or progress.usual is not none)
    invariant @forgets_nothing(placing, old placing)
    invariant every id: Text {
      if any i in 0..nth { @is_due_through(parent, parent.children[i], id) } {
        @covers(placing, id)
      }
    }

    if @hidden.has(child.id) {
      @add_hidden(child, progress, edit trail, edit placing)
      continue
    }

    now = @as_holder(child)
    end = @end_in(progress.holder, now)
    match @fate_of(child, now, is_in_holder: end is not none, trail: trail) {
      :unchosen => @add_option(child, parent, progress, edit placing)
      :taken_off => @add_children(child, edit progress, edit trail, edit placing)
      :gone => placing.defer(child)
      :divided(wrapper) => {
        // Its parts follow its pieces anywhere, but the parts after it stay in their own holder.
        home: Size? = if end is some(at) { @flow.after(at) } else { trail.last }
        var inner = @start(:wrapper(wrapper), progress.frame, trail)
        @add_children(child, edit inner, edit trail, edit placing)
        trail.go_back_to(home, @flow, edit placing)
      }
      :looked_through(at) => {
        var inner = @enter(at, progress.frame, edit trail, edit placing)
        @add_children(child, edit inner, edit trail, edit placing)
        @leave(at, edit trail, edit placing)
      }
      :neighbor(at) => {
        placing.defer(child)
        trail.follow(@flow.before(at), @flow.after(at), @flow, edit placing)
      }
      :ignorable(at) => {
        placing.defer(child)
        trail.pass(@flow.before(at), @flow.after(at), @flow, edit placing)
        trail.note_formatting()
      }
      :left_behind(at) => {
        placing.defer(child)
        trail.follow(@flow.before(at), @flow.after(at), @flow, edit placing)
        trail.note_formatting()
      }
    }

    if end is some(at) {
      progress = Progress { ..progress, usual: :after(at), since: trail.count }
    }
  }
}

// `now` is what the node has become, and `is_in_holder` says whether that's still directly in its
// old holder.
fn Finder.fate_of(self, node: Node, now: Holder?, is_in_holder: Bool, trail: Trail) -> Fate {
  match now {
    none if @wholes.has(node.id) => :unchosen
    none => if @passes_parts_on(node) { :taken_off } else { :gone }
    some(:wrapper(wrapper)) => :divided(wrapper)
    some(:node(at)) => {
      block = @flow.block_of(@flow.before(at))
      is_here = trail.is_in_block_of(@flow.before(at), @flow)
      if not @flow.is_block(at) {
        if is_here or not @takes_parts_along(at) { :looked_through(at) } else { :gone }
      } else if node.role() == :ignorable {
        if not is_here and is_in_holder and trail.home == block {
          :left_behind(at)
        } else {
          :ignorable(at)
        }
      } else {
        if is_here or is_in_holder { :neighbor(at) } else { :gone }
      }
    }
  }
}

fn Finder.add_hidden(
  self,
  node: read Node,
  progress: Progress,
  edit trail: Trail,
  edit placing: Placing,
) {
  from node

  number = placing.add(node.id, progress.usual else return)
  wrapper: Size? = if progress.holder is some(:node(at)) and @flow.is_known_wrapper(at) {
    at
  } else {
    none
  }

  trail.add(HiddenPart {
    number,
    mark: @marks.on(node.id) else panic("a hidden part comes from the original"),
    wrapper,
    frame: progress.frame,
    is_in_empty_wrapper: wrapper is some(at) and @has_no_text(at),
    is_usual_nearest: progress.since == trail.count,
  })
}

// The other options mean nothing outside their choice, and never move in it.
fn Finder.add_option(
  self,
  option: read Node,
  parent: Node,
  progress: Progress,
  edit placing: Placing,
) {
  from option

  if parent.kind is :choice and @broken.has(parent.id) { return }
  _ = placing.add(option.id, progress.usual else return)
}

fn Finder.start(self, holder: Holder?, frame: Size?, trail: Trail) -> Progress {
  Progress { holder, frame, usual: holder.map(found => @start_of(found)), since: trail.count }
}

// Goes into a known wrapper or a frame. A frame's start counts as a neighbor, which keeps the parts
// before it out.
fn Finder.enter(
  self,
  at: Size,
  frame: Size?,
  edit trail: Trail,
  edit placing: Placing,
) -> Progress {
  is_frame = not @flow.is_known_wrapper(at)
  if is_frame {
    trail.pass(@flow.before(at), @flow.first_in(at), @flow, edit placing)
  }

  trail.enter(at)
  @start(:node(at), if is_frame { at } else { frame }, trail)
}

// A frame's end counts as a neighbor too, if it has no text to go by.
fn Finder.leave(self, at: Size, edit trail: Trail, edit placing: Placing) {
  trail.leave(at)
  if @flow.is_known_wrapper(at) {
    trail.note_formatting()
  } else if @lacks_old_text(at) {
    trail.pass(@flow.last_in(at), @flow.after(at), @flow, edit placing)
  }
}

// Whether a frame or a known wrapper that has gone to another block is still its parts' holder.
fn Finder.takes_parts_along(self, at: Size) -> Bool {
  not @flow.is_known_wrapper(at) or @remains[@entries[at].node.id] is :with_it
}

fn Finder.lacks_old_text(self, at: Size) -> Bool {
  @remains[@entries[at].node.id] is :never_had_any | :removed
}

// Whether a known wrapper has none of its old text, and has gained no other.
fn Finder.has_no_text(self, at: Size) -> Bool {
  @lacks_old_text(at) and @flow.stretch_of(@flow.before(at)) == @flow.stretch_of(@flow.after(at))
}

// Whether a node that's gone leaves its parts to its own holder.
fn Finder.passes_parts_on(self, node: Node) -> Bool {
  // What a divisible wrapper marked would be published without it.
  if @broken.get(node.id) is some(why) { return why is :content_split or not node.is_divisible() }
  node.role() == :wrapper and @remains[node.id] is not :removed
}

fn Finder.as_holder(self, node: Node) -> Holder? {
  if @marks.numbers.get(node.id) is some(wrapper) { return :wrapper(wrapper) }
  :node(try @entries_by_id.get(node.id))
}

fn Finder.start_of(self, holder: Holder) -> Place {
  match holder {
    :node(at) => :first_in(at)
    :wrapper(number) => :before(@firsts[number] else panic("each wrapper has a piece"))
  }
}

// Returns the entry where one of a holder's old children ends, if it's still directly in that
// holder.
fn Finder.end_in(self, holder: Holder?, child: Holder?) -> Size? {
  around = try holder
  match try child {
    :wrapper(wrapper) => @ends.get((wrapper, around))
    :node(at) => if holder_of(@entries[at]) == around { at } else { none }
  }
}

// What's directly around an entry's node.
fn holder_of(entry: Entry) -> Holder? {
  if entry.layers.is_empty() { :node(try entry.parent) } else { :wrapper(entry.layers.inner) }
}

// Numbers the positions between the nodes of an edited document, in document order, and says which
// of them a hidden part may have.
//
// Wrappers and frames are looked through, and any other node is a *block*. A block's positions are
// those directly in it, and in the wrappers and frames that it holds. The old nodes among them
// cut those into *stretches*, though ignorable additions don't.

import ./marks { Marks }
import ./nesting { outside }
import ./runs { Entry, Runs }
import ./tree { Index }

// These name entries. A part that's before or after one is inside those of its pieces that mark the
// part, and outside the others.
pub type Place = first_in(Size) | before(Size) | after(Size)

// Several pieces may end and start at one position, and a part there may be inside any of them.
// `offset` puts those parts in document order. It's 0 for one that's inside none.
pub data ExactPosition { position: Size, offset: Int = 0 }

ExactPosition is Ordered

// The pieces that end at one position are nested, and so are those that start there. An inner
// wrapper has a greater number, so its number can stand for its depth. The innermost piece ends
// first, and starts last.
fn in_ending_piece(position: Size, wrapper: Size) -> ExactPosition {
  ExactPosition { position, offset: -wrapper }
}

fn in_starting_piece(position: Size, wrapper: Size) -> ExactPosition {
  ExactPosition { position, offset: wrapper }
}

// The first three are entries. A stretch is named by its first position.
data Position { parent: Size, left: Size?, right: Size?, block: Size, stretch: Size }

// What an entry has between its first position and its last.
data Inside {
  first: Size,
  last: Size = 0,
  is_block: Bool,

  // Whether it's inside a known wrapper in the same block, or is one.
  is_wrapped: Bool,

  // Whether it's a known wrapper or an ignorable addition, or is a frame that holds one.
  has_formatting: Bool,

  // The innermost divisible wrapper of the nearest node at or above it that has one.
  marking: Size,

  // The divisible wrapper that has to mark a part here, since its piece would take the part in.
  needs: Size,
}

pub type Flow {
  marks: read Marks,
  pub readonly entries: [Entry],
  original: read Index,
  frames: read Set<Str>,
  positions: List<Position> = [],
  insides: List<Inside> = [],

  // The last position of each stretch, at its first one.
  ends: List<Size> = [],
}
  claim runs.is_tree(@entries)
  claim every position in @positions { position.is_among(@entries) }

// `frames` has the ids of the original's frames.
pub fn Flow.new(runs: read Runs, original: read Index, frames: read Set<Str>) -> Flow {
  from runs, original, frames

  // Every position but those beside the root is then in a block.
  require runs.entries.first() is some(root) and root.node.kind is :core

  claim identical(result.entries, runs.entries)

  entries = runs.entries
  var flow = Flow { marks: runs.marks, entries, original, frames }

  // The positions beside the root are in no block, and no part can have one.
  flow.push(Position { parent: 0, left: none, right: none, block: entries.size, stretch: 0 })
  flow.add(0, Inside {
    first: 0,
    is_block: true,
    is_wrapped: false,
    has_formatting: false,
    marking: outside,
    needs: outside,
  })

  flow
}

fn Flow.push(edit self, position: Position) {
  proved require position.is_among(@entries)

  @ends.push(@positions.size)
  @ends[position.stretch] = @positions.size
  @positions.push(position)
}

// Adds the positions inside an entry, and the one after it. The one before it is the last so far.
fn Flow.add(edit self, at: Size, outer: Inside) {
  claim identical(@entries, old @entries)

  entry = @entries[at]
  before = @positions[@positions.size - 1]
  is_frame = @frames.has(entry.node.id)
  is_wrapper = entry.node.role() == :wrapper and not is_frame
  is_ignorable = entry.node.role() == :ignorable

  // A piece may take in anything that's inside a node which it marks. But a frame may be stale.
  needs = if not is_frame and @marks.on(entry.node.id) is not none {
    outside
  } else if entry.layers.is_empty() {
    outer.needs
  } else {
    entry.layers.inner
  }

  inside = Inside {
    first: @positions.size,
    is_block: not is_frame and not is_wrapper,
    is_wrapped: is_wrapper or (is_frame and outer.is_wrapped),
    has_formatting: is_wrapper or is_ignorable,
    marking: if entry.layers.inner == outside { outer.marking } else { entry.layers.inner },
    needs,
  }

  @insides.push(inside)
  (block, stretch) = if inside.is_block {
    (at, inside.first)
  } else {
    (before.block, before.stretch)
  }

  @push(Position { parent: at, left: none, right: none, block, stretch })
  for child in entry.children {
    @positions[@positions.size - 1].right = child

    // allow(may-not-terminate): an entry's children come after it.
    @add(child, inside)
    if is_frame and @insides[child].has_formatting { @insides[at].has_formatting = true }
  }

  @insides[at].last = @positions.size - 1
  next = if not inside.is_block {
    @stretch_of(@positions.size - 1)
  } else if is_ignorable or not @original.has(entry.node.id) {
    before.stretch
  } else {
    @positions.size
  }

  left: Size? = if entry.parent is none { none } else { at }
  @push(Position { ..before, left, right: none, stretch: next })
}

pub fn Flow.first_in(self, entry: Size) -> Size { @insides[entry].first }

pub fn Flow.last_in(self, entry: Size) -> Size { @insides[entry].last }

pub fn Flow.before(self, entry: Size) -> Size { @first_in(entry) - 1 }

pub fn Flow.after(self, entry: Size) -> Size { @last_in(entry) + 1 }

pub fn Flow.is_in(self, position: Size, entry: Size) -> Bool {
  @first_in(entry) <= position <= @last_in(entry)
}

pub fn Flow.is_block(self, entry: Size) -> Bool { @insides[entry].is_block }

pub fn Flow.is_known_wrapper(self, entry: Size) -> Bool {
  not @is_block(entry) and not @frames.has(@entries[entry].node.id)
}

pub fn Flow.parent_of(self, position: Size) -> Size { @positions[position].parent }

pub fn Flow.block_of(self, position: Size) -> Size { @positions[position].block }

pub fn Flow.stretch_of(self, position: Size) -> Size { @positions[position].stretch }

// Returns the last position of the stretch that has this one.
pub fn Flow.end_of(self, position: Size) -> Size { @ends[@stretch_of(position)] }

pub fn Flow.is_wrapped(self, position: Size) -> Bool { @insides[@parent_of(position)].is_wrapped }

// Returns the next position in the same block.
pub fn Flow.next(self, position: Size) -> Size {
  if @positions[position].right is some(entry) and @is_block(entry) {
    @after(entry)
  } else {
    position + 1
  }
}

pub fn Flow.position_of(self, place: Place) -> Size {
  match place {
    :first_in(entry) => @first_in(entry)
    :before(entry) => @before(entry)
    :after(entry) => @after(entry)
  }
}

// Whether an edit to the formatting alone could have moved this place.
pub fn Flow.rests_on_formatting(self, place: Place) -> Bool {
  match place {
    :first_in(entry) if @is_block(entry) => false
    :first_in(entry) | :before(entry) | :after(entry) => @insides[entry].has_formatting
  }
}

pub fn Flow.place_of(self, exact: ExactPosition) -> Place {
  claim result.is_among(@entries)

  Position { parent, left, right, .. } = @positions[exact.position]
  if exact.offset > 0 {
    return :before(right else panic("a piece starts with a node"))
  }

  if left is some(entry) { :after(entry) } else { :first_in(parent) }
}

// Returns none if a part with this mark can't go there. It has to be in a piece of each wrapper
// that marks it, and it can't divide a piece, or be taken in by one that doesn't mark it.
pub fn Flow.exact_at(self, position: Size, mark: Size) -> ExactPosition? {
  Position { parent, left, right, block, .. } = @positions[position]
  nesting = @marks.nesting
  if @entries[parent].node.kind is :choice or not nesting.encloses(@insides[parent].needs, mark) {
    return none
  }

  var is_in_piece = nesting.encloses(mark, @insides[parent].marking)
    or nesting.encloses(mark, @insides[block].marking)
  if right is some(at) {
    entry = @entries[at]
    if entry.joined > entry.layers.outer and not nesting.encloses(entry.joined, mark) {
      return none
    }

    is_in_piece = is_in_piece or nesting.encloses(mark, entry.starts().outer)
  }

  if is_in_piece or (left is some(at) and nesting.encloses(mark, @entries[at].layers.outer)) {
    ExactPosition { position }
  } else if left is some(at) and nesting.encloses(mark, @entries[at].layers.inner) {
    in_ending_piece(position, mark)
  } else if right is some(at) and nesting.encloses(mark, @entries[at].layers.inner) {
    in_starting_piece(position, mark)
  } else {
    none
  }
}

// Whether this is in one of these entries, or beside one that isn't the root.
pub spec fn Place.is_among(self, entries: [Entry]) -> Bool {
  match self {
    :first_in(at) => at < entries.size
    :before(at) | :after(at) => 0 < at < entries.size
  }
}

spec fn Position.is_among(self, entries: [Entry]) -> Bool {
  @parent < entries.size
    and (if @left is some(at) { 0 < at < entries.size })
    and (if @right is some(at) { 0 < at < entries.size })
}

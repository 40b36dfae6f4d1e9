// Keeps each hidden part between its *neighbors*, which are the nearest nodes before and after it
// that are still in its block, whatever was done to the wrappers around them.
//
// A part's *usual* place is the one that its holder and its siblings give it. That's always safe,
// so the part goes there unless formatting has carried it off, or if there's nowhere better.

import sorted { SortedSet }
import ./flow { Place, Flow, ExactPosition }
import ./tree { Node }

// Where the parts go. Those of one block are in their original order.
pub type Placing {
  pub readonly parts: List<(Str, Place)> = [],

  // The nodes whose parts are still to come. Recursing into them would take much more stack.
  deferred: List<read Node> = [],

  // How far the parts have got that started from each position, so that none passes another.
  reached: Map<Size, ExactPosition> = Map(),

  // The ends of the stretches that a part has searched in vain. Searching again for each of the
  // others could take quadratic time.
  searched: Set<Size> = Set(),
}

pub fn Placing.new() -> Placing { Placing {} }

pub fn Placing.defer(edit self, node: read Node) {
  from node

  if not node.children.is_empty() { @deferred.push(node) }
}

pub fn Placing.take_deferred(edit self) -> read Node? { @deferred.pop() }

// Returns the part's number.
pub fn Placing.add(edit self, id: Str, usual: Place) -> Size {
  from id

  @parts.push((id, usual))
  @parts.size - 1
}

fn Placing.put(edit self, part: HiddenPart, exact: ExactPosition, start: Size, flow: Flow) {
  @reached[start] = exact
  @parts[part.number].1 = flow.place_of(exact)
}

pub data HiddenPart {
  number: Size,
  mark: Size,

  // The entries of the known wrapper that's directly around it, and of its innermost frame.
  wrapper: Size?,
  frame: Size?,

  // Whether that wrapper has no text, so that the part can only go by the wrapper itself.
  is_alone: Bool,

  // Whether its usual place comes from something at least as near to it as its earlier neighbor.
  is_usual_nearest: Bool,
}

// The first two have the entry of a known wrapper or a frame. The last says whether there's no
// formatting between the part and its earlier neighbor.
type Step = enter(Size) | leave(Size) | part(HiddenPart, Bool)

// Goes through one block of the original in order, and follows its nodes to where they are now.
pub type Trail {
  // The block that it starts in, and the position after the latest neighbor. They're none if the
  // block is gone. A divisible wrapper's pieces may lead it into other blocks.
  pub readonly home: Size?,
  pub readonly last: Size?,

  // How many neighbors there have been.
  pub readonly count: Int = 0,
  is_plain: Bool,

  // What has come since the latest neighbor. It waits for the next one.
  steps: List<Step> = [],

  // The first position in each wrapper and frame that was around the first of those steps.
  own: SortedSet<Size> = SortedSet.new(),
}

pub fn Trail.new(start: Size?, flow: Flow) -> Trail {
  Trail {
    home: start.map(position => flow.block_of(position)),
    last: start,
    is_plain: not (start is some(position) and flow.is_wrapped(position)),
  }
}

pub fn Trail.is_in_block_of(self, position: Size, flow: Flow) -> Bool {
  @last is some(last) and flow.block_of(last) == flow.block_of(position)
}

pub fn Trail.add(edit self, part: HiddenPart) { @steps.push(:part(part, @is_plain)) }

pub fn Trail.enter(edit self, entry: Size) { @steps.push(:enter(entry)) }

pub fn Trail.leave(edit self, entry: Size) { @steps.push(:leave(entry)) }

pub fn Trail.note_formatting(edit self) { @is_plain = false }

// Places the parts that were waiting for a neighbor that starts at `next`, and goes on from `last`.
// `next` is none if there isn't one.
pub fn Trail.follow(edit self, next: Size?, last: Size?, flow: Flow, edit placing: Placing) {
  for step in replace(edit @steps, []) {
    match step {
      :enter(entry) => _ = @own.add(flow.first_in(entry))
      :leave(entry) => _ = @own.remove(flow.first_in(entry))
      :part(part, is_plain) => if @last is some(start) {
        gap = Gap {
          flow,
          own: @own,
          start,
          next: if next is some(at) and @is_in_block_of(at, flow) { at } else { none },
        }

        gap.place(part, is_plain, edit placing)
      }
    }
  }

  @last = last
  @count += 1
  @is_plain = not (last is some(position) and flow.is_wrapped(position))
}

// Makes a neighbor of what's between two positions, if it hasn't been moved past one.
pub fn Trail.pass(edit self, before: Size, after: Size, flow: Flow, edit placing: Placing) {
  last = @last else return
  if before < last or flow.stretch_of(before) != flow.stretch_of(last) { return }
  was_plain = @is_plain
  @follow(before, after, flow, edit placing)
  @is_plain = was_plain
}

// From a part's earlier neighbor to its later one, or else to the end of the block.
data Gap { flow: read Flow, own: read SortedSet<Size>, start: Size, next: Size? }

fn Gap.place(self, part: HiddenPart, is_plain: Bool, edit placing: Placing) {
  usual = placing.parts[part.number].1
  position = @flow.position_of(usual)
  exact = @flow.exact_at(position, part.mark) else ExactPosition { position }
  (first, end) = @range_from(@start, part, placing)
  is_in_range = @is_near(position) and first <= exact and position <= end
  if is_in_range { placing.reached[@start] = exact }
  if is_plain and part.wrapper is none and not @flow.rests_on_formatting(usual) { return }
  if is_in_range {
    // A wrapper that was around the part's holder may now start inside it.
    if @flow.last_in(@flow.parent_of(position)) >= end
        and @better_than(position, end) is some(inner)
        and @flow.exact_at(inner, part.mark) is some(better) {
      placing.put(part, better, @start, @flow)
    }

    return
  }

  if not @is_near(position) and @stays_at(position, part) { return }

  // If a piece goes on past the earlier neighbor, there may still be room before the later one.
  last = @next else @flow.last_in(@flow.block_of(@start))
  if not @settle(@start, part, edit placing) and last > @flow.end_of(@start) {
    _ = @settle(@flow.stretch_of(last), part, edit placing)
  }
}

fn Gap.is_near(self, position: Size) -> Bool {
  @flow.stretch_of(position) == @flow.stretch_of(@start)
}

// Whether a part keeps a usual place that isn't next to its earlier neighbor.
fn Gap.stays_at(self, usual: Size, part: HiddenPart) -> Bool {
  if part.is_alone { return true }
  has_lost_neighbor = part.wrapper is some(entry) and not @flow.is_in(@start, entry)
  if not part.is_usual_nearest and not has_lost_neighbor { return false }

  // There's no place between neighbors that have changed places.
  if @next is some(next) and next < @start { return true }
  @flow.block_of(usual) == @flow.block_of(@start) and @start < usual <= (@next else usual)
}

// Returns the first position and the last that a part may have, from `start` on.
fn Gap.range_from(self, start: Size, part: HiddenPart, placing: Placing) -> (ExactPosition, Size) {
  var end = @flow.end_of(start)
  if @next is some(next) and next >= start { end = min(end, next) }
  if part.frame is some(entry) { end = min(end, @flow.last_in(entry)) }
  (placing.reached.get(start) else ExactPosition { position: start, offset: Int.min_value() }, end)
}

// Puts a part in the best place from `start` on in one stretch. Returns false if there's none.
fn Gap.settle(self, start: Size, part: HiddenPart, edit placing: Placing) -> Bool {
  (first, end) = @range_from(start, part, placing)
  if first.position > end
      or (part.frame is some(entry) and not @flow.is_in(first.position, entry)) {
    return false
  }

  // This never goes back, so it passes a place that the part may have only if it's sure of another.
  can_end = @flow.exact_at(end, part.mark) is some(last) and first <= last
  var position = first.position
  loop {
    if @flow.exact_at(position, part.mark) is some(exact) and first <= exact {
      if @better_than(position, end) is some(next)
          and (can_end or @flow.exact_at(next, part.mark) is not none) {
        position = next
        continue
      }

      placing.put(part, exact, start, @flow)
      return true
    }

    if position == end or (not can_end and placing.searched.has(end)) {
      placing.searched.add(end)
      return false
    }

    position = @flow.next(position)
  }
}

// Returns a later position, up to `end`, that's outside a wrapper or a frame which wasn't around
// the part, or else inside one that was.
fn Gap.better_than(self, position: Size, end: Size) -> Size? {
  parent = @flow.parent_of(position)
  if @flow.last_in(parent) < end {
    return if @own.has(@flow.first_in(parent)) { none } else { @flow.after(parent) }
  }

  var later = @own.iter().greater_than(position).at_most(end).descending()
  first = try later.next()
  if @flow.stretch_of(first) == @flow.stretch_of(position) { first } else { none }
}

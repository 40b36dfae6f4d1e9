// Keeps each hidden part between its *neighbors*, which are the nearest nodes before and after it
// that are still in its block, whatever was done to the wrappers around them.
//
// A part's usual place is the one that its holder and its siblings give it. That's always safe, so
// the part goes there unless formatting has carried it off, or if there's nowhere better.

import sorted { SortedSet }
import ./flow { Place, Flow, ExactPosition }
import ./tree { Node }

// Where the parts go. Those of one block are in their original order.
pub type Placing {
  pub readonly parts: List<(Str, Place)> = [],

  // The nodes whose parts are still to come. Recursing into them would take much more stack.
  pub readonly deferred: List<read Node> = [],

  // How far the parts have got that started from each position, so that none passes another.
  reached: Map<Size, ExactPosition> = Map(),

  // The ends of the stretches that a part has searched in vain. Searching again for each of the
  // others could take quadratic time.
  searched: Set<Size> = Set(),
}

pub fn Placing.new() -> Placing { Placing {} }

pub fn Placing.defer(edit self, node: read Node) {
  from node

  if not node.children.is_empty() { @deferred.push(node) }
}

pub fn Placing.take_deferred(edit self) -> read Node? { @deferred.pop() }

// Returns the part's number.
pub fn Placing.add(edit self, id: Str, usual: Place) -> Size {
  from id

  @parts.push((id, usual))
  @parts.size - 1
}

fn Placing.put(edit self, part: HiddenPart, exact: ExactPosition, start: Size, flow: Flow) {
  @reached[start] = exact
  @parts[part.number].1 = flow.place_of(exact)
}

pub data HiddenPart {
  number: Size,
  mark: Size,

  // The entries of the known wrapper that's directly around it, and of its innermost frame.
  wrapper: Size?,
  frame: Size?,

  // Whether that wrapper has no text, so that the part can only go by the wrapper itself.
  is_in_empty_wrapper: Bool,

  // Whether its usual place comes from something at least as near to it as its earlier neighbor.
  is_usual_nearest: Bool,
}

// The first two have the entry of a known wrapper or a frame. The last says whether there's no
// formatting between the part and its earlier neighbor.
type Step = enter(Size) | leave(Size) | part(HiddenPart, Bool)

// Goes through one block of the original in order, and follows its nodes to where they are now.
pub type Trail {
  // The block that it starts in, and the position after the latest neighbor. They're none if the
  // block is gone. A divisible wrapper's pieces may lead it into other blocks.
  pub readonly home: Size?,
  pub readonly last: Size?,

  // How many neighbors there have been.
  pub readonly count: Int = 0,
  is_plain: Bool,

  // What has come since the latest neighbor. It waits for the next one.
  steps: List<Step> = [],

  // The first position in each wrapper and frame that was around the first of those steps.
  own: SortedSet<Size> = SortedSet.new(),
}

pub fn Trail.new(start: Size?, flow: Flow) -> Trail {
  Trail {
    home: start.map(position => flow.block_of(position)),
    last: start,
    is_plain: not (start is some(position) and flow.is_wrapped(position)),
  }
}

pub fn Trail.is_in_block_of(self, position: Size, flow: Flow) -> Bool {
  @last is some(last) and flow.block_of(last) == flow.block_of(position)
}

pub fn Trail.add(edit self, part: HiddenPart) { @steps.push(:part(part, @is_plain)) }

pub fn Trail.enter(edit self, entry: Size) { @steps.push(:enter(entry)) }

pub fn Trail.leave(edit self, entry: Size) { @steps.push(:leave(entry)) }

pub fn Trail.note_formatting(edit self) { @is_plain = false }

// Places the parts that were waiting for a neighbor that starts at `next`, and goes on from `last`.
// `next` is none if there isn't one.
pub fn Trail.follow(edit self, next: Size?, last: Size?, flow: Flow, edit placing: Placing) {
  claim placing.corrects(old placing, flow)

  for step in replace(edit @steps, []) {
    match step {
      :enter(entry) => _ = @own.add(flow.first_in(entry))
      :leave(entry) => _ = @own.remove(flow.first_in(entry))
      :part(part, is_plain) => if @last is some(start) {
        gap = Gap {
          flow,
          own: @own,
          start,
          next: if next is some(at) and @is_in_block_of(at, flow) { at } else { none },
        }

        gap.place(part, is_plain, edit placing)
      }
    }
  }

  @last = last
  @count += 1
  @is_plain = not (last is some(position) and flow.is_wrapped(position))
}

// Makes a neighbor of what's between two positions, if it hasn't been moved past one.
pub fn Trail.pass(edit self, before: Size, after: Size, flow: Flow, edit placing: Placing) {
  claim placing.corrects(old placing, flow)

  last = @last else return
  if before < last or flow.stretch_of(before) != flow.stretch_of(last) { return }
  was_plain = @is_plain
  @follow(before, after, flow, edit placing)
  @is_plain = was_plain
}

// Goes on from `position` if a divisible wrapper's pieces have led out of its block.
pub fn Trail.go_back_to(edit self, position: Size?, flow: Flow, edit placing: Placing) {
  claim placing.corrects(old placing, flow)

  if position is some(at) and @is_in_block_of(at, flow) { return }
  @follow(none, position, flow, edit placing)
}

// From a part's earlier neighbor to its later one, or else to the end of the block.
data Gap { flow: read Flow, own: read SortedSet<Size>, start: Size, next: Size? }

// These are the cases of "Where a hidden part goes" in NOTES.md, by the same names and in the same
// order.
type Case =
  | away_from_formatting
  | already_after_neighbor
  | in_empty_wrapper
  | neighbors_swapped
  | neighbors_parted
  | carried_off

// The part is in its usual place to begin with.
fn Gap.place(self, part: HiddenPart, is_plain: Bool, edit placing: Placing) {
  claim placing.corrects(old placing, @flow)

  usual = placing.parts[part.number].1
  position = @flow.position_of(usual)
  exact = @flow.exact_at(position, part.mark) else ExactPosition { position }
  (first, end) = @range_from(@start, part, placing)
  is_in_range = @is_near(position) and first <= exact and position <= end
  if is_in_range { placing.reached[@start] = exact }
  match @case_of(part, usual, is_plain, is_in_range) {
    :away_from_formatting | :in_empty_wrapper | :neighbors_swapped | :neighbors_parted => {}
    :already_after_neighbor => @enter_own_wrapper(part, position, end, edit placing)
    :carried_off => @bring_back(part, edit placing)
  }
}

// `is_in_range` says whether the usual place is right after the earlier neighbor, and in order with
// the other parts there.
fn Gap.case_of(self, part: HiddenPart, usual: Place, is_plain: Bool, is_in_range: Bool) -> Case {
  if is_plain and part.wrapper is none and not @flow.rests_on_formatting(usual) {
    return :away_from_formatting
  }

  if is_in_range { return :already_after_neighbor }

  // Here it's by that neighbor, but has passed another part or an ignorable addition.
  position = @flow.position_of(usual)
  if @is_near(position) { return :carried_off }
  if part.is_in_empty_wrapper { return :in_empty_wrapper }
  if @has_closer_tie(part) and @are_neighbors_swapped() { return :neighbors_swapped }
  if @has_closer_tie(part) and @is_between_neighbors(position) { return :neighbors_parted }
  :carried_off
}

// Whether no old node, other than formatting, comes between a position and the earlier neighbor.
fn Gap.is_near(self, position: Size) -> Bool {
  @flow.stretch_of(position) == @flow.stretch_of(@start)
}

// Whether the usual place comes from something nearer than the earlier neighbor, or from a known
// wrapper that this neighbor has left.
fn Gap.has_closer_tie(self, part: HiddenPart) -> Bool {
  part.is_usual_nearest or (part.wrapper is some(entry) and not @flow.is_in(@start, entry))
}

fn Gap.are_neighbors_swapped(self) -> Bool { @next is some(next) and next < @start }

fn Gap.is_between_neighbors(self, position: Size) -> Bool {
  @flow.block_of(position) == @flow.block_of(@start) and @start < position <= (@next else position)
}

// A wrapper that was around the part's holder may now start inside it, right after the part.
fn Gap.enter_own_wrapper(self, part: HiddenPart, usual: Size, end: Size, edit placing: Placing) {
  if @flow.last_in(@flow.parent_of(usual)) >= end
      and @better_than(usual, end) is some(inner)
      and @flow.exact_at(inner, part.mark) is some(better) {
    placing.put(part, better, @start, @flow)
  }
}

// Puts a part right after its earlier neighbor. If a piece goes on past that, there may still be
// room right before the later one. Failing that too, it keeps its usual place.
fn Gap.bring_back(self, part: HiddenPart, edit placing: Placing) {
  last = @next else @flow.last_in(@flow.block_of(@start))
  if not @settle(@start, part, edit placing) and last > @flow.end_of(@start) {
    _ = @settle(@flow.stretch_of(last), part, edit placing)
  }
}

// Returns the first position and the last that a part may have, from `start` on.
fn Gap.range_from(self, start: Size, part: HiddenPart, placing: Placing) -> (ExactPosition, Size) {
  var end = @flow.end_of(start)
  if @next is some(next) and next >= start { end = min(end, next) }
  if part.frame is some(entry) { end = min(end, @flow.last_in(entry)) }
  (placing.reached.get(start) else ExactPosition { position: start, offset: Int.min_value() }, end)
}

// Puts a part in the best place from `start` on in one stretch. Returns false if there's none.
fn Gap.settle(self, start: Size, part: HiddenPart, edit placing: Placing) -> Bool {
  claim placing.corrects(old placing, @flow)

  (first, end) = @range_from(start, part, placing)
  if first.position > end
      or (part.frame is some(entry) and not @flow.is_in(first.position, entry)) {
    return false
  }

  // This never goes back, so it passes a place that the part may have only if it's sure of another.
  can_end = @flow.exact_at(end, part.mark) is some(last) and first <= last
  var position = first.position
  loop {
    if @flow.exact_at(position, part.mark) is some(exact) and first <= exact {
      if @better_than(position, end) is some(next)
          and (can_end or @flow.exact_at(next, part.mark) is not none) {
        position = next
        continue
      }

      placing.put(part, exact, start, @flow)
      return true
    }

    if position == end or (not can_end and placing.searched.has(end)) {
      placing.searched.add(end)
      return false
    }

    position = @flow.next(position)
  }
}

// Returns a later position, up to `end`, that's outside a wrapper or a frame which wasn't around
// the part, or else inside one that was.
fn Gap.better_than(self, position: Size, end: Size) -> Size? {
  parent = @flow.parent_of(position)
  if @flow.last_in(parent) < end {
    return if @own.has(@flow.first_in(parent)) { none } else { @flow.after(parent) }
  }

  var later = @own.iter().greater_than(position).at_most(end).descending()
  first = try later.next()
  if @flow.stretch_of(first) == @flow.stretch_of(position) { first } else { none }
}

// Whether this differs from an earlier version only in giving some parts other places that exist.
pub spec fn Placing.corrects(self, was: Placing, flow: Flow) -> Bool {
  identical(@deferred, was.deferred)
    and @parts.size == was.parts.size
    and every at, part in @parts {
      part.0 == was.parts[at].0 and (part.1 == was.parts[at].1 or part.1.is_among(flow.entries))
    }
}

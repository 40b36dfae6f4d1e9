// Opens, edits and saves a random document, and checks the rules in NOTES.md on what was saved.

import extensible { Dropped, Malformed, Node, Reason, Unsupported }
import ./generated/general
import ./generated/making { Maker }
import ./generated/marked
import ./generated/noted
import ./generated/wrapped
import ./model { datum, find, ids, nodes }
import ./model_pieces { Marking, is_divided }
import ./model_saving { Loss, Saving }
import /inner/samples { outline }
import /inner/tree

pub data Session {
  original: Node,
  known: List<Text>,
  view: Node,
  edited: Node,
  saved: Node,
  dropped: List<Dropped>,
  marking: Marking,

  // The divisible wrappers that the reader looked through.
  divided: List<Node>,
}

// What a session's document and edits are mostly about.
pub type Theme = anything | wrappers | markings | insertions | notes | deletions

// With `divides`, most wrappers are divisible, and some new nodes have origins.
pub fn session(seed: u64, theme: Theme = :anything, divides: Bool = false) -> Session? {
  var maker = Maker.new(seed)
  (drawn, known): (Node, List<Text>) = match theme {
    :anything => (general.document(edit maker), maker.known())
    :wrappers => (wrapped.document(edit maker), ["a"])
    :markings | :insertions => (marked.document(edit maker), ["a"])
    :notes | :deletions => (noted.document(edit maker), ["a"])
  }

  var original = drawn
  if divides { maker.make_divisible(edit original) }
  reading = extensible.open(original, known) catch Unsupported(_) { return none }
  var edited = copy reading.view
  for _ in 0..=maker.below(4) {
    match theme {
      :anything => general.change(edit maker, edit edited, known)
      :wrappers => wrapped.rewrap(edit maker, edit edited)
      :markings => marked.shuffle(edit maker, edit edited)
      :insertions => marked.sprinkle(edit maker, edit edited)
      :notes => noted.dissolve(edit maker, edit edited)
      :deletions => _ = maker.remove(edit edited)
    }
  }

  origins = if divides { maker.origins(reading.view, edited) } else { Map<Text, Text>() }
  if not model.is_allowed(edited, original, reading.view, known) {
    expect reading.write_back(edited, origins) fails Malformed { .. }
    return none
  }

  (saved, dropped) = match reading.write_back(edited, origins) {
    :lossless(saved) => (saved, List<Dropped>())
    :lossy(saved, dropped) => (saved, dropped)
  }

  shown = ids(reading.view)
  divided = nodes(original).filter(node => {
    is_divided(node, known) and shown.has(model.content(node, known)[0])
  })

  marking = Marking(original, edited, origins)
  Session { original, known, view: reading.view, edited, saved, dropped, marking, divided }
}

fn Session.is_divided(self, id: Str) -> Bool { @divided.any(wrapper => wrapper.id == id) }

// What was saved of a part, which is one node unless it was divided.
fn Session.pieces(self, id: Str) -> List<Node> {
  nodes(@saved).filter(node => @marking.owner(node.id) == id)
}

fn Session.unseen(self) -> List<Node> {
  shown = ids(@view)
  nodes(@original).filter(node => not shown.has(node.id))
}

// The ids of the nodes of a part's content that the edit has left, and that count on their own.
fn Session.content_left(self, id: Str) -> List<Text> {
  part = find(@original, id) else panic("a part comes from the original")
  model.counted(@edited, model.content(part, @known).filter(each => ids(@view).has(each)))
}

// The ids of the nodes that the reader saw and wrote, and that had nothing between them and this
// part but wrappers and other parts. This doesn't ask which of them count.
fn Session.marked_by(self, part: Node) -> List<Text> {
  shown = ids(@view)
  part.children.flat_map(child => {
    is_shown = shown.has(child.id)
    own: List<Text> = if is_shown and ids(@edited).has(child.id) { [child.id] } else { [] }
    if is_shown and child.role() != :wrapper { own } else { own + @marked_by(child) }
  })
}

// Whatever is done to known wrappers, no content leaves an unknown one unreported.
fn Session.expect_no_marking_lost(self) {
  for part in @unseen() {
    if not @is_divided(part.id) and find(@saved, part.id) is some(now) {
      expect Set.of(ids(now)).has_all(Set.of(@marked_by(part)))
    }
  }

  for Dropped { part, reason } in @dropped {
    was = find(@original, part.id) else panic("a part comes from the original")
    if reason is :content_removed { expect @marked_by(was).is_empty() }
  }
}

fn Session.expect_all_marked_in_pieces(self) {
  for wrapper in @divided {
    pieces = @pieces(wrapper.id)
    expect pieces.is_empty() == @dropped.any(each => each.part.id == wrapper.id)
    if pieces.is_empty() { continue }
    inside = pieces.flat_map(ids)
    expect ids(@saved).all(id => inside.has(id) or @marking.marks(wrapper.id, id) != true)
    expect pieces[0].id == wrapper.id
    expect pieces.all(
      piece => Node { ..piece, id: wrapper.id, children: wrapper.children } == wrapper
    )
  }
}

// The ids of all that was inside a divisible wrapper that's reported as removed.
pub fn Session.removed_with_marking(self) -> List<Text> {
  @dropped
    .filter(each => each.part.is_divisible() and each.reason is :content_removed | :parent_removed)
    .flat_map(each => (find(@original, each.part.id) else panic("it's a part")).children)
    .flat_map(ids)
}

pub fn Session.expect_nothing_outlives_its_marking(self) {
  expect not Set.of(ids(@saved)).has_any(Set.of(@removed_with_marking()))
}

fn Session.expect_no_unmarked_in_pieces(self) {
  for wrapper in @divided {
    expect not @pieces(wrapper.id)
      .flat_map(piece => piece.children)
      .any(child => @exposes(child, wrapper.id))
  }
}

// Whether this is or holds an unmarked node that isn't inside a marked one.
fn Session.exposes(self, node: Node, wrapper: Str) -> Bool {
  if @marking.marks(wrapper, node.id) is some(is_marked) { return not is_marked }
  node.children.any(child => @exposes(child, wrapper))
}

fn Session.expect_edits_kept(self) {
  expect model.only(@saved, ids(@edited)) == [@edited]
  expect model.seen(@saved, @known) == model.seen(@edited, @known)
}

fn Session.expect_nothing_stale(self) {
  kept = ids(@saved)
  for node in @unseen() {
    if not kept.has(node.id) { continue }
    for dependency in model.dependencies(@original, node, @known) {
      expect datum(@saved, dependency) == datum(@original, dependency)
    }
  }
}

// Whatever is done to the chosen option, no other reader is shown the old version. This looks only
// at what the reader wrote, and not at where the choice was put back.
fn Session.expect_no_old_version_kept(self) {
  for option in @unseen() {
    if find(@saved, option.id) is none { continue }
    best = model.chosen_instead(@original, option.id, @known) else continue

    // The choice may be inside a part that the reader didn't see.
    shown =
      (model.appearance(@original, best.id, @known) else []).filter(node => ids(@view).has(node.id))
    written = nodes(@edited).filter(node => shown.any(was => was.id == node.id))
    expect model.without_ignorables(written) == shown
  }
}

fn Session.expect_all_accounted_for(self) {
  reported = @dropped.flat_map(each => ids(each.part))
  expected = ids(@edited) + @unseen().map(node => node.id)
  kept = ids(@saved).filter(id => @marking.owner(id) == id or not @is_divided(@marking.owner(id)))
  expect (kept + reported).sorted() == expected.sorted()
}

fn Session.expect_kept_parts_intact(self) {
  for node in @unseen() {
    now = find(@saved, node.id) else continue
    expect Node { ..now, children: [] } == Node { ..node, children: [] }

    if @is_divided(node.id) { continue }

    // What was around some content is still around all that's left of it, and no other old content.
    held = model.only(now, ids(@edited)).map(each => each.id).filter(id => ids(@view).has(id))
    expect held.sorted() == @content_left(node.id).sorted()
    if node.role() == :ignorable or node.role() == :alternative { expect now == node }
  }
}

fn Session.expect_true_reasons(self) {
  for Dropped { part, reason } in @dropped {
    left = @content_left(part.id)
    match reason {
      :changed(dependency) => {
        expect nodes(part).any(node => model.dependencies(@original, node, @known).has(dependency))
        expect datum(@saved, dependency) != datum(@original, dependency)
      }
      :option_edited(id) => {
        expect model.chosen_instead(@original, part.id, @known)?.id == id
        expect model.appearance(@saved, id, @known) != model.appearance(@original, id, @known)
      }
      :parent_removed if @removed_with_marking().has(part.id) => {}
      :parent_removed => expect @has_lost_holder(part.id) and not @could_move(part)
      :content_removed => expect left.is_empty()
      :content_split if @is_divided(part.id) => expect @marks_root_or_option(part.id)
      :content_split => expect not left.is_empty() and not @are_side_by_side(left)
    }
  }
}

fn Session.marks_root_or_option(self, wrapper: Str) -> Bool {
  options = nodes(@edited).filter(node => node.kind is :choice).flat_map(choice => choice.children)
  ([@edited] + options).any(node => @marking.marks(wrapper, node.id) == true)
}

// Whether a part's choice is gone, or else the nearest node around it that the reader saw.
pub fn Session.has_lost_holder(self, id: Str) -> Bool {
  holder = model.parent(@original, id) else return false
  if ids(@view).has(holder.id) { return not ids(@saved).has(holder.id) }
  if ids(@saved).has(holder.id) { return false }
  holder.kind is :choice or @has_lost_holder(holder.id)
}

pub fn Session.could_move(self, part: Node) -> Bool {
  part.role() == :ignorable
    and model.subject(part, @original, @known) is some(subject)
    and model.parent(@saved, subject) is some(parent)
    and parent.kind is not :choice
}

fn Session.are_side_by_side(self, content: [Text]) -> Bool {
  nodes(@edited).filter(parent => parent.kind is not :choice).any(parent => {
    row = parent.children.map(child => child.id).filter(id => ids(@view).has(id))
    first = row.find_where(id => content.has(id)) else return false
    row[first..].first_items(content.size).sorted() == content.sorted()
  })
}

pub fn Session.expect_as_modeled(self) {
  (saved, losses) = Saving {
    original: @original,
    known: @known,
    edited: @edited,
    marking: @marking,
    actual: @saved,
  }.result()

  expect outline(@saved) == outline(saved)
  expect @saved == saved
  expect @dropped.map(each => Loss { part: each.part, why: case_of(each.reason) }) == losses
}

// A stale option may be given either reason, if both are true.
pub fn case_of(reason: Reason) -> Text {
  if reason is :changed(_) | :option_edited(_) { "changed" } else { "{reason}" }
}

pub fn Session.expect_rules(self) {
  @expect_edits_kept()
  @expect_no_marking_lost()
  @expect_all_marked_in_pieces()
  @expect_nothing_outlives_its_marking()
  @expect_no_unmarked_in_pieces()
  @expect_nothing_stale()
  @expect_no_old_version_kept()
  @expect_all_accounted_for()
  @expect_kept_parts_intact()
  @expect_true_reasons()
  expect model.is_well_formed(@saved)
  expect tree.are_equal(@edited, @view) == (@edited == @view)
  expect model.seen(@edited, @known) == some([extensible.open(@saved, @known).view])
}

// Plans how the parts go back into an edited view, and puts them back. Whether they're stale is
// decided afterward.
//
// A frame goes back around its content. A hidden part, or an option that wasn't chosen, showed the
// reader nothing, and goes back beside its old siblings. That's the quick way to place it, and
// writing.stet says when it will do.

part restore_proofs

import ./content { Content }
import ./inventory { Inventory }
import ./layout { Layout, Rank }
import ./lemmas
import ./parts { Source, is_intact, is_whole }
import ./tree { Index, Malformed, Node, any_holds, is_among }
import ./view { Known, content_ids }

// An edit with every part back that still has a holder. `broken` has the frames that couldn't be
// put back, by their ids.
pub data Restored { document: Node, broken: Map<Text, Breakage> }

// An edit with its choices and its ordinary wrappers back, and no other part. The general way of
// placing hidden parts starts from this.
pub data Framed {
  document: Node,
  broken: Map<Text, Breakage>,

  // The hidden parts, and the divisible wrappers that gave the view something.
  hidden: Set<Str>,
  divisible: Set<Text>,

  // Those of the divisible wrappers whose content is all removed. Something below it may be left.
  emptied: Set<Text>,
  has_whole_view: Bool,
}

pub type Breakage = content_removed | content_split

// A frame to put back, and the `nth` of its first node's rank.
data Frame { id: Text, first: Size }

pub type Plan {
  original: read Index,
  source: ProofOnly<Source>,
  edited: ProofOnly<Node>,
  layout: Layout,

  // The frames that end at each rank, innermost first.
  frames: Map<Rank, List<Frame>> = Map(),
  hidden: Set<Str> = Set(),

  // The options that weren't chosen, apart from those whose choice is broken.
  unchosen: Set<Str> = Set(),
  broken: Map<Text, Breakage> = Map(),
  pub readonly divisible: Set<Text> = Set(),
  emptied: Set<Text> = Set(),
  view_size: Int = 0,

  // Whether the edit removed a known wrapper.
  pub readonly has_lost_wrapper: Bool = false,
}

// The edited view has to be well formed, and not use the id of a node that the reader didn't see.
pub fn Plan.new(original: read Inventory, edited: Node) -> Plan {
  from original

  proved require tree.has_unique_ids(edited)
    and view.has_no_unseen_id(edited, original.root, original.known)

  claim result.is_for(original, edited)

  var plan = Plan {
    original: original.index,
    source: proof_only(original.source()),
    edited: proof_only(edited),
    layout: Layout.of(edited, original.index),
  }

  _ = plan.survey(original.root, original.known)
  plan
}

// Whether some hidden part, or some option that wasn't chosen, needs a place.
pub fn Plan.has_parts_to_place(self) -> Bool { not (@hidden.is_empty() and @unchosen.is_empty()) }

// Whether the edit has every node of the view, in which case no part has lost its holder.
pub fn Plan.has_whole_view(self, edited: Node) -> Bool {
  // The root has a rank even if it's new.
  old_count = @layout.ranks.size - if @original.has(edited.id) { 0 } else { 1 }
  old_count == @view_size
}

// Puts the frames back, and gives each part that showed nothing its usual place.
pub fn Plan.put_back_all(take self, original: ProofOnly<Inventory>, edited: Node) -> Restored
    fails Malformed {
  proved require @is_for(original, edited) and @divisible.is_empty()

  claim succeeds or fails Malformed { flaw: :too_deep, .. }
  claim if succeeds { is_intact(result.document, original.source()) }
  claim if succeeds {
    every id, why in result.broken { is_broken_in(original.root, original.known, id, why, edited) }
  }

  claim if succeeds {
    every id: Text {
      if parts.is_part(original.root, original.known, id) {
        tree.holds(result.document, id)
          or result.broken.has(id)
          or is_orphan(original.root, original.known, id, result.document, edited)
      }
    }
  }

  proof lemmas.whole_is_not_reached(original.root, original.known)
  document = @rebuild(edited)
  prove every id: Text {
    if parts.is_part(original.root, original.known, id) {
      tree.holds(document, id)
        or @broken.has(id)
        or is_orphan(original.root, original.known, id, document, edited)
    }
  } by {
    plan_is_followed(self, document, id)
  }

  // The parts that were put back can make it far deeper than either the original or the edit.
  tree.check_depth(document)
  Restored { document, broken: @broken }
}

// Puts back only the choices and the ordinary wrappers that gave the view something.
pub fn Plan.put_back_frames(take self, original: ProofOnly<Inventory>, edited: Node) -> Framed
    fails Malformed {
  proved require @is_for(original, edited)

  claim succeeds or fails Malformed { flaw: :too_deep, .. }
  claim if succeeds {
    result.is_of(original, edited) and identical(result.divisible, old @divisible)
  }

  proof lemmas.whole_is_not_reached(original.root, original.known)
  has_whole_view = @has_whole_view(edited)
  hidden = replace(edit @hidden, Set())
  @unchosen.clear()
  document = @rebuild(edited)
  prove every frame: Text {
    if (old self).is_due(edited, frame) { @is_due(edited, frame) }
  } by {
    same_frames_are_due(old self, self, edited, frame)
  }

  proof frames_were_seen(old self, document, original, edited)
  proof parts_are_left_to_place(old self, document, original, edited)
  tree.check_depth(document)
  Framed {
    document,
    broken: @broken,
    hidden,
    divisible: @divisible,
    emptied: @emptied,
    has_whole_view,
  }
}

// Plans what to do with the parts at or below one node of the original.
fn Plan.survey(edit self, node: read Node, known: Known) -> Content {
  from node

  proved require tree.is_indexed(node, @original) and @layout.is_layout_of(@edited, @original)

  claim result.describes(content_ids(node, known), @layout)
  claim @has_grown(old self, node, known)
  claim every id: Text {
    if parts.is_part(node, known, id) { @accounts_for(id) }
  }

  match view.treatment(node, known) {
    :show => {
      @view_size += 1
      if node.role() == :wrapper and not @layout.ranks.has(node.id) { @has_lost_wrapper = true }
      below = @survey_children(node, known)
      var found = if node.role() == :wrapper { below } else { Content() }
      spec inner: [Text] = if node.role() == :wrapper {
        content_of(node.children, known)
      } else {
        []
      }

      prove found.describes(inner, @layout)
      prove identical(content_ids(node, known), inner + [node.id])
      found.add(node.id, @layout)
      prove found.describes(inner + [node.id], @layout)
      found
    }
    :unwrap => {
      var found = @survey_children(node, known)
      @plan_frame(node, edit found, known)
      found
    }
    :choose(chosen) => {
      prove node.children.find_where(option => not view.is_unknown(option, known)) == chosen
      var found = @survey(node.children[chosen], known)
      @plan_frame(node, edit found, known)
      @plan_options(node, chosen)
      found
    }
    :hide => {
      @hidden.add(node.id)
      Content()
    }
    :stop => panic("the document was opened for this reader")
  }
}

fn Plan.survey_children(edit self, node: read Node, known: Known) -> Content {
  from node

  proved require tree.is_indexed(node, @original) and @layout.is_layout_of(@edited, @original)
  proved require view.treatment(node, known) is :show | :unwrap

  claim result.describes(content_of(node.children, known), @layout)
  claim @has_grown(old self, node, known) and @covers(node, node.children.size, known)

  var found = Content()
  for at, child in node.children {
    invariant @has_grown(old self, node, known) and @covers(node, at, known)

    next = @survey(child, known)
    spec was = found
    spec added = next
    found.add_all(next)
    spec done = content_of(node.children[..at], known)
    proof content.sum_is_described(found, was, done, added, content_ids(child, known), @layout)
  }

  found
}

fn Plan.plan_options(edit self, choice: read Node, chosen: Size) {
  from choice

  proved require tree.is_indexed(choice, @original) and choice.kind is :choice

  claim every id: Text {
    if (old self).accounts_for(id) { @accounts_for(id) }
  }

  claim every at, option in choice.children { at == chosen or @accounts_for(option.id) }

  claim every id in @unchosen {
    (old @unchosen).has(id)
      or any at, option in choice.children { at != chosen and option.id == id }
  }

  // The other options mean nothing outside their choice.
  if @broken.has(choice.id) { return }
  for at, option in choice.children {
    if at != chosen { @unchosen.add(option.id) }
  }
}

fn Plan.plan_frame(edit self, node: read Node, edit found: Content, known: Known) {
  from node

  proved require tree.is_indexed(node, @original) and @layout.is_layout_of(@edited, @original)
  proved require found.describes(content_ids(node, known), @layout)

  claim found.describes(content_ids(node, known), @layout)
  claim if (old self).explains_broken(known) { @explains_broken(known) }
  claim if (old self).knows_blanks(known) { @knows_blanks(known) }

  claim every id: Text {
    if @has_frame(id) { (old self).has_frame(id) or id == node.id }
  }

  claim every id in @divisible { (old @divisible).has(id) or id == node.id }

  claim every id: Text {
    if (old self).accounts_for(id) or id == node.id { @accounts_for(id) }
  }

  claim if (old self).has_real_ranks() { @has_real_ranks() }

  extent = found.extent()
  proof content.like_is_described(found, old found, content_ids(node, known), @layout)
  proof content.extent_is_true(found, extent, content_ids(node, known), @layout, @edited, @original)
  match extent {
    :never_shown => @hidden.add(node.id)
    _ if node.is_divisible() => {
      @divisible.add(node.id)
      if extent is :removed { @emptied.add(node.id) }
    }
    :removed => @broken[node.id] = :content_removed
    :together(group) if group.can_be_framed(@layout) => {
      end = Rank { parent: group.parent, nth: group.last }
      @frames.get_or_insert(end, []).push(Frame { id: node.id, first: group.first })
    }
    :together(_) | :scattered => @broken[node.id] = :content_split
  }
}

fn Plan.rebuild(self, edited: Node) -> Node {
  proved require tree.is_index_of(@original, @source.root)
    and tree.is_indexed(@source.root, @original)
  proved require every id: Text {
    if @has_frame(id) or tree.holds(edited, id) { not is_whole(@source.root, @source.known, id) }
  }

  claim @is_sound(result) and result.id == edited.id
  claim every id: Text {
    if @is_due(edited, id) { tree.holds(result, id) }
  }

  claim every id: Text {
    if not @has_parts_to_place() and tree.holds(result, id) {
      tree.holds(edited, id) or @has_frame(id)
    }
  }

  // `starts` says, for each old child, how many children there were just before it was added.
  var children = List<Node>(), starts = List<Size>()
  for at, child in edited.children {
    invariant every each in children { @is_sound(each) }
    invariant @adds_only_frames(children, edited)
    invariant every id: Text {
      if any i in 0..at {
        @ends_at(edited.children[i].id, id) or @is_due(edited.children[i], id)
      } {
        any_holds(children, id)
      }
    }

    start = children.size
    spec earlier = children
    children.push(@rebuild(child))
    rank = @layout.ranks.get(child.id) else continue
    starts.push(start)
    frames = @frames.get(rank) else continue
    for done, frame in frames {
      invariant every id: Text {
        if any_holds(earlier, id) or @is_due(child, id) or any i in 0..done { frames[i].id == id } {
          any_holds(children, id)
        }
      }

      @wrap(edit children, starts[frame.first], frame.id)
    }
  }

  if @original.get(edited.id) is some(was) { children = @with_usual_places(was, children) }
  edited.with_children(children)
}

// Puts a frame around the children from `start` on.
fn Plan.wrap(self, edit children: List<Node>, start: Size, id: Str) {
  proved require tree.is_index_of(@original, @source.root)
    and tree.is_indexed(@source.root, @original)
  proved require not is_whole(@source.root, @source.known, id)
  proved require every each in children { @is_sound(each) }

  claim every each in children { @is_sound(each) }
  claim every other: Text {
    if other == id or any_holds(old children, other) { any_holds(children, other) }
  }

  claim @has_parts_to_place() or every other: Text {
    if any_holds(children, other) { other == id or any_holds(old children, other) }
  }

  content = children.split_off(start)
  was = @original[id]
  children.push(was.with_children(@with_usual_places(was, content)))
}

fn Plan.showed_nothing(self, id: Str) -> Bool { @hidden.has(id) or @unchosen.has(id) }

// Adds a parent's hidden parts, or a choice's other options, to its new children. Each gets its
// *usual place*, after the nearest of its earlier siblings that's still there, or else first.
fn Plan.with_usual_places(self, parent: Node, take children: List<Node>) -> List<Node> {
  proved require tree.is_within(parent, @source.root) and tree.is_indexed(@source.root, @original)
  proved require every child in children { @is_sound(child) }

  claim every child in result { @is_sound(child) }
  claim @has_parts_to_place() or identical(result, old children)
  claim every id: Text {
    if any_holds(old children, id) { any_holds(result, id) }
  }

  claim every child in parent.children {
    if @is_waiting(child.id) { any_holds(result, child.id) }
  }

  if parent.children.is_empty() or not @has_parts_to_place() { return children }
  siblings = @old_children(parent)
  prove every node in siblings { @is_sound(node) } by {
    lemmas.within_within(@source.root, parent, node)
    original_is_sound(self, node)
  }

  if not siblings.any(node => @showed_nothing(node.id)) { return children }

  indexes = Map.of_pairs(List.filled_by(children.size, at => (children[at].id, at)))
  prove every id, _ in indexes { any_holds(children, id) }
  var gaps = List.filled(children.size + 1, List<Node>()), gap = 0
  for done, node in siblings {
    invariant every waiting in gaps {
      every each in waiting { @is_sound(each) }
    }

    invariant every i in 0..done {
      if @showed_nothing(siblings[i].id) {
        indexes.has(siblings[i].id) or any waiting in gaps { any_holds(waiting, siblings[i].id) }
      }
    }

    if indexes.get(node.id) is some(at) {
      gap = at + 1
    } else if @showed_nothing(node.id) {
      gaps[gap].push(node)
      prove any_holds(gaps[gap], node.id)
    }
  }

  spec all_gaps = gaps
  merged = interleaved(gaps, children)
  prove every id: Text {
    if any_holds(old children, id) { any_holds(merged, id) }
  }

  prove every waiting in all_gaps {
    every id: Text {
      if any_holds(waiting, id) { any_holds(merged, id) }
    }
  }

  merged
}

// Puts the first gap's nodes before the first child, and so on.
fn interleaved(take gaps: List<List<Node>>, take children: List<Node>) -> List<Node> {
  proved require gaps.size == children.size + 1

  claim every node: Node {
    is_among(node, result)
      == (is_among(node, old children) or any gap in old gaps { is_among(node, gap) })
  }

  var merged = replace(edit gaps[0], [])
  for at, child in take children {
    invariant every node: Node {
      is_among(node, merged)
        == (is_among(node, (old children)[..at])
          or any i in 0..=at { is_among(node, (old gaps)[i]) })
    }

    merged.push(child)
    merged.append(replace(edit gaps[at + 1], []))
  }

  merged
}

// Returns a node's children in the original, with each broken frame replaced by what was in it.
fn Plan.old_children(self, parent: Node) -> List<read Node> {
  from parent

  claim every node in result { tree.is_within(node, parent) }
  claim every child in parent.children {
    @broken.has(child.id) or any node in result { node.id == child.id }
  }

  var found = List<read Node>()
  @add_old_children(parent, edit found)
  found
}

fn Plan.add_old_children(self, parent: read Node, edit found: List<read Node>) {
  from parent

  claim every node in found {
    tree.is_listed(node, old found) or tree.is_within(node, parent)
  }

  claim every node in old found { tree.is_listed(node, found) }
  claim every child in parent.children { @broken.has(child.id) or tree.is_listed(child, found) }

  for child in parent.children {
    if @broken.has(child.id) { @add_old_children(child, edit found) } else { found.push(child) }
  }
}

// Whether this is what `put_back_frames` makes of an edit.
pub spec fn Framed.is_of(self, original: Inventory, edited: Node) -> Bool {
  @leaves_wholes_alone(original.source())
    and view.has_no_unseen_id(@document, original.root, original.known)
    and (every id in @hidden {
      original.index.has(id) and view.is_blank(original.index[id], original.known)
    })
    and @accounts_for_parts(original, edited)
    and (every id, why in @broken { is_broken_in(original.root, original.known, id, why, edited) })
    and every id in @emptied {
      is_broken_in(original.root, original.known, id, :content_removed, edited)
    }
}

// Each part is back, or is broken, or is still to be put back.
pub spec fn Framed.accounts_for_parts(self, original: Inventory, edited: Node) -> Bool {
  every id: Text {
    if parts.is_part(original.root, original.known, id) {
      tree.holds(@document, id)
        or @broken.has(id)
        or @divisible.has(id)
        or @hidden.has(id)
        or is_whole(original.root, original.known, id)
        or is_in_broken_choice(original.root, original.known, id, edited)
    }
  }
}

pub spec fn is_in_broken_choice(root: Node, known: Known, id: Str, edited: Node) -> Bool {
  any parent: Node {
    tree.is_within(parent, root)
      and tree.has_child(parent, id)
      and parent.kind is :choice
      and any why: Breakage { is_broken(content_ids(parent, known), why, edited) }
  }
}

// Whether no node that will get other children is a part that's kept or dropped whole.
pub spec fn Framed.leaves_wholes_alone(self, source: Source) -> Bool {
  every id: Text {
    if tree.holds(@document, id) or @divisible.has(id) {
      not is_whole(source.root, source.known, id)
    }
  }
}

// Whether the frame with this id can't be put back, for this reason.
pub spec fn is_broken_in(root: Node, known: Known, id: Str, why: Breakage, edited: Node) -> Bool {
  any frame: Node {
    tree.is_within(frame, root)
      and frame.id == id
      and is_broken(content_ids(frame, known), why, edited)
  }
}

// `ids` has those of the frame's content.
pub spec fn is_broken(ids: [Text], why: Breakage, edited: Node) -> Bool {
  is_any_left = any id in ids { tree.holds(edited, id) }
  match why {
    :content_removed => ids.size > 0 and not is_any_left
    :content_split => is_any_left and not content.is_in_place(content.counted(ids, edited), edited)
  }
}

// Whether the node that was directly around this one is gone, or is a choice that can't be put
// back.
pub spec fn is_orphan(root: Node, known: Known, id: Str, saved: Node, edited: Node) -> Bool {
  any parent: Node {
    tree.is_within(parent, root)
      and tree.has_child(parent, id)
      and (not tree.holds(saved, parent.id)
        or (parent.kind is :choice
          and any why: Breakage { is_broken(content_ids(parent, known), why, edited) }))
  }
}

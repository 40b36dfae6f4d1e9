// Turns an edited view back into a whole document, and accounts for what was dropped. `merge` has
// the steps of a save, and `Way` says why there's more than one way to take the second.

import ./arrangement
import ./division
import ./draft { Draft }
import ./formatting
import ./inventory { Inventory }
import ./lemmas
import ./marks { Origins }
import ./moves
import ./parts { Basis, Part, Source }
import ./restore { Breakage, Plan, Restored }
import ./stale { Pruned }
import ./tree { Dependency, Index, Malformed, Node }
import ./view { Known }

// `part` is as it was in the original. A wrapper, a choice or a chosen fallback comes without its
// children, since each of those was either shown to the reader or is a part of its own.
pub data Dropped { part: Node, reason: Reason }

pub type Reason =
  | changed(Dependency)
  | option_edited(Text)  // The reader edited the option with this id, which it was shown instead.
  | parent_removed       // The node that held it is gone.
  | content_removed      // The reader removed all that it held.
  | content_split        // What it held is no longer side by side, or nothing can go around it.

Dropped is Shown {
  fn text(self) -> Text {
    why = match @reason {
      :changed(dependency) => "{dependency} has changed"
      :option_edited(id) => "{id} was edited"
      :parent_removed => "what held it was removed"
      :content_removed => "its content was removed"
      :content_split => "its content was split up"
    }

    "{@part.id} was dropped, because {why}"
  }
}

pub data Outcome { document: Node, dropped: List<Dropped> }

pub fn merge(original: Node, known: Known, edited: Node, origins: Origins) -> Outcome
    fails Malformed {
  proved require tree.is_well_formed(original) and tree.is_well_formed(edited)
  proved require view.has_no_unseen_id(edited, original, known)

  spec source = Source { root: original, known }

  claim succeeds or fails Malformed { flaw: :too_deep, .. }
  claim if succeeds { reopens_as(result.document, edited, known) }
  claim if succeeds {
    every each in result.dropped { is_justified(each, result.document, original, known, edited) }
  }

  claim if succeeds { parts.is_intact(result.document, source) }
  claim if succeeds { is_fresh(result.document, original, known) }
  claim if succeeds {
    is_accounted_for(result.document, result.dropped, original, known)
  }

  // 1. List the parts, and see what the edit has done to each frame's content.
  inventory = Inventory(original, known)
  plan = Plan(inventory, edited)

  // 2. Put the parts back, and move those that have lost their holders to their subjects.
  way = way_for(plan, inventory, edited)
  drafted = match way {
    :quick => draft_quickly(plan, inventory, edited)
    :by_neighbors => {
      framed = plan.put_back_frames(proof_only(inventory), edited)
      arrangement.without_pieces(framed, inventory, edited)
    }
    :in_pieces => {
      framed = plan.put_back_frames(proof_only(inventory), edited)
      division.divide(framed, inventory, edited, origins)
    }
  }

  prove way is :in_pieces or drafted.is_complete(inventory, edited)

  // 3. Drop the stale parts, and make sure that the reader would see what it wrote.
  Draft { document: unpruned, broken, forecast } = take drafted
  Pruned { document, causes } = stale.prune(unpruned, inventory, forecast)
  check_reopens(document, edited, known)

  // 4. Report the parts that are missing.
  after = tree.index(document)
  dropped = report(inventory.parts, inventory.index, after, causes, broken)
  if way is :in_pieces {
    check_orphans(dropped, proof_only(original), inventory.index, after)
  }

  prove every each in dropped {
    if way is :in_pieces and each.reason is :parent_removed {
      restore.is_orphan(original, known, each.part.id, document, edited)
    }
  } by {
    lemmas.root_is_no_part(original, known)
    lemmas.has_a_parent(original, each.part.id)
  }

  Outcome { document, dropped }
}

// Hidden parts are placed in one of two ways. Most edits leave each in its usual place, after an
// old sibling, so the quick way adds them in the same pass as the frames. But formatting can take
// that sibling into a wrapper or somewhere else, and a divisible wrapper can turn it, or the
// holder, into several pieces. So the general way puts the frames back first, and then follows each
// part's neighbors. It takes up to twice as long.
type Way =
  | quick
  | by_neighbors  // The general way.
  | in_pieces     // The general way, with divisible wrappers to divide as well.

fn way_for(plan: Plan, original: Inventory, edited: Node) -> Way {
  claim (result is :in_pieces) == not plan.divisible.is_empty()

  if not plan.divisible.is_empty() { return :in_pieces }
  if not plan.has_parts_to_place() { return :quick }
  is_reformatted =
    plan.has_lost_wrapper or formatting.is_rearranged(edited, original.index, original.known)
  if is_reformatted { :by_neighbors } else { :quick }
}

fn draft_quickly(take plan: Plan, original: Inventory, edited: Node) -> Draft fails Malformed {
  proved require plan.is_for(original, edited) and plan.divisible.is_empty()

  claim succeeds or fails Malformed { flaw: :too_deep, .. }
  claim if succeeds {
    result.is_faithful(original, edited) and result.is_complete(original, edited)
  }

  has_whole_view = plan.has_whole_view(edited)
  Restored { document, broken } = plan.put_back_all(proof_only(original), edited)
  var made = Draft { document, broken }
  if not has_whole_view {
    moved = moves.find(original, [made.document], Set(), made.document)
    made.move_parts(moved, original, proof_only(edited))
  }

  made
}

// The report comes from what's missing at the end, so no step can drop a part without saying so.
fn report(
  unseen: [Part],
  before: Index,
  after: Index,
  causes: Map<Text, Basis>,
  broken: Map<Text, Breakage>,
) -> List<Dropped> {
  proved require every id, node in before { node.id == id }

  claim every id: Text {
    (any each in result { each.part.id == id }) == (parts.lists(unseen, id) and not after.has(id))
  }

  claim every each in result { each.reason == reason_for(each.part.id, causes, broken) }

  var dropped = List<Dropped>()
  for at, part in unseen {
    invariant every id: Text {
      (any each in dropped { each.part.id == id })
        == (parts.lists(unseen[..at], id) and not after.has(id))
    }

    if after.has(part.id) { continue }
    node = before[part.id]
    dropped.push(Dropped {
      part: if part.is_frame { node.with_children([]) } else { node },
      reason: reason_for(part.id, causes, broken),
    })
  }

  dropped
}

fn reason_for(id: Str, causes: Map<Text, Basis>, broken: Map<Text, Breakage>) -> Reason {
  match (causes.get(id), broken.get(id)) {
    (some(:dependency(dependency)), _) => :changed(dependency)
    (some(:appearance(chosen)), _) => :option_edited(chosen)
    (none, some(:content_removed)) => :content_removed
    (none, some(:content_split)) => :content_split
    (none, none) => :parent_removed
  }
}

// With divisible wrappers, it isn't proved that each part whose parent is saved gets a place. So
// this panics if a bug of ours has left one out.
fn check_orphans(dropped: [Dropped], original: ProofOnly<Node>, before: Index, after: Index) {
  proved require tree.is_indexed(original, before)

  claim every each in dropped {
    every parent: Node {
      if each.reason is :parent_removed
          and tree.is_within(parent, original)
          and tree.has_child(parent, each.part.id) {
        not after.has(parent.id)
      }
    }
  }

  orphans = Set.of(dropped.filter(each => each.reason is :parent_removed).map(each => each.part.id))
  if orphans.is_empty() { return }
  for id, node in before {
    if node.children.any(child => orphans.has(child.id)) and after.has(id) {
      panic("a part was dropped, though {id} is there to hold it")
    }
  }

  prove every parent: Node {
    if tree.is_within(parent, original) { tree.is_indexed(parent, before) }
  } by {
    lemmas.indexed_within(original, parent, before)
  }
}

// Only a bug of ours can make this panic, which is better than letting a caller overwrite its file.
fn check_reopens(saved: Node, edited: Node, known: Known) {
  proved require tree.is_well_formed(saved)

  claim reopens_as(saved, edited, known)

  if not view.look_alike(saved, edited, known) { panic("the saved document doesn't show the edit") }
}

// The reader can open what was saved, and sees what it wrote.
pub spec fn reopens_as(saved: Node, edited: Node, known: Known) -> Bool {
  tree.is_well_formed(saved)
    and not view.is_blocked(saved, known)
    and tree.are_alike(view.view_of(saved, known), view.view_of(edited, known))
}

// No part that was kept depends on data, or on an option's appearance, that differs from the
// original's.
pub spec fn is_fresh(saved: Node, original: Node, known: Known) -> Bool {
  every id: Text {
    every basis: Basis {
      if parts.relies(original, known, id, basis) and tree.holds(saved, id) {
        stale.is_unchanged(basis, original, saved, known)
      }
    }
  }
}

// What's reported is exactly the parts that are missing.
pub spec fn is_accounted_for(
  saved: Node,
  dropped: [Dropped],
  original: Node,
  known: Known,
) -> Bool {
  every id: Text {
    (any each in dropped { each.part.id == id })
      == (parts.is_part(original, known, id) and not tree.holds(saved, id))
  }
}

// The reason that's given for dropping a part is true.
pub spec fn is_justified(
  dropped: Dropped,
  saved: Node,
  original: Node,
  known: Known,
  edited: Node,
) -> Bool {
  id = dropped.part.id
  match dropped.reason {
    :changed(dependency) => is_stale(id, :dependency(dependency), saved, original, known)
    :option_edited(chosen) => is_stale(id, :appearance(chosen), saved, original, known)
    :content_removed => restore.is_broken_in(original, known, id, :content_removed, edited)
    :content_split => restore.is_broken_in(original, known, id, :content_split, edited)
      or marks.may_be_split(id, original)
    :parent_removed => restore.is_orphan(original, known, id, saved, edited)
  }
}

pub spec fn is_stale(id: Str, basis: Basis, saved: Node, original: Node, known: Known) -> Bool {
  parts.relies(original, known, id, basis) and not stale.is_unchanged(basis, original, saved, known)
}

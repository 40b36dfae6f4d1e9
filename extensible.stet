// Prepares an extensible document for a reader that knows only some extensions, and decides which
// unknown parts remain safe to keep after editing.

pub module

import ./inner/lemmas
import ./inner/parts { Source }
import ./inner/tree
import ./inner/view
import ./inner/writing

pub type Node = tree.Node
pub type Kind = tree.Kind
pub type Addition = tree.Addition
pub type Role = tree.Role
pub type Dependency = tree.Dependency
pub type Malformed = tree.Malformed
pub type Flaw = tree.Flaw
pub type Unsupported = view.Unsupported
pub type Dropped = writing.Dropped
pub type Reason = writing.Reason

// How many levels a document may have below its root.
pub const depth_limit = tree.depth_limit

// A document that has been opened for one reader.
pub type Reading {
  original: Node,
  known: view.Known,
  ids: Set<Text>,

  // What the reader sees.
  pub readonly view: Node,
}
  claim tree.is_well_formed(@original) and not view.is_blocked(@original, @known)
  claim identical(tree.as_tree(@view), view.view_of(@original, @known))
  claim view.is_all_known(@view, @known) and view.comes_from(@view, @original)
  claim every id: Text {
    if tree.holds(@view, id) { view.reaches(@original, @known, id) }
  }
  claim every id: Text { @ids.has(id) == tree.holds(@original, id) }

// Opens a document for a reader that knows the given extensions.
pub fn open(take document: Node, extensions: [Text]) -> Reading fails Malformed | Unsupported {
  claim succeeds
    == (tree.is_well_formed(old document) and not view.is_blocked(old document, Set.of(extensions)))

  claim if succeeds { view.is_all_known(result.view, Set.of(extensions)) }
  claim if succeeds {
    identical(tree.as_tree(result.view), view.view_of(old document, Set.of(extensions)))
  }

  claim if succeeds {
    identical(result.original, old document) and identical(result.known, Set.of(extensions))
  }

  tree.check(document)
  known = Set.of(extensions)
  seen = view.of(document, known)
  ids = Set.of(document.all().map(node => node.id))
  Reading { original: document, known, ids, view: seen }
}

// Whether the document has a node with this id, even one that the reader doesn't see. A new node
// needs an id that it doesn't have.
pub fn Reading.has_id(self, id: Str) -> Bool { @ids.has(id) }

// The whole document after an edit. If any part was dropped, it comes with the list of them, in
// their original order.
pub type Written = lossless(Node) | lossy(Node, List<Dropped>)

// Takes an edited copy of the view, puts back what the reader didn't see, and drops what's stale.
// The Reading isn't changed, so a later call can bring back a part whose edit has been undone.
//
// `origins` has, by a new node's id, the id of the node in the view that it was split or copied
// from. A divisible wrapper marks the new node just if it marks that one.
pub fn Reading.write_back(self, edited: Node, origins: Map<Text, Text> = Map()) -> Written
    fails Malformed {
  claim if identical(edited, @view) or @is_unedited(edited) {
    succeeds and result is :lossless(document) and identical(document, @original)
  }

  claim if succeeds {
    match result {
      :lossless(document) => @is_unedited(edited) or @is_safe(edited, document, [])
      :lossy(document, dropped) => not dropped.is_empty() and @is_safe(edited, document, dropped)
    }
  }

  spec is_valid = @is_allowed(edited) and @has_true_origins(edited, origins)

  claim if is_valid { succeeds or fails Malformed { flaw: :too_deep, .. } }
  claim if succeeds { @is_unedited(edited) or is_valid }
  claim if succeeds { writing.reopens_as(document_in(result), edited, @known) }

  if tree.are_equal(edited, @view) {
    proof lemmas.view_is_its_own(edited, @view, @known)
    return :lossless(@original)
  }

  @check_edit(edited)
  @check_origins(edited, origins)
  writing.Outcome { document, dropped } = writing.merge(@original, @known, edited, origins)
  if dropped.is_empty() { :lossless(document) } else { :lossy(document, dropped) }
}

pub spec fn Reading.is_unedited(self, edited: Node) -> Bool {
  tree.are_alike(tree.as_tree(edited), tree.as_tree(@view))
}

// The edit is well formed, the reader knows what it wrote, and each old id is on a node that the
// reader saw and that has kept its role.
pub spec fn Reading.is_allowed(self, edited: Node) -> Bool {
  tree.is_well_formed(edited) and view.is_readable(edited, @known) and every node: Node {
    if tree.is_within(node, edited) and tree.holds(@original, node.id) { keeps_role(node, @view) }
  }
}

pub spec fn keeps_role(node: Node, shown: Node) -> Bool {
  tree.holds(shown, node.id) and node.kind is :core | :addition(_) and every was: Node {
    if tree.is_within(was, shown) and was.id == node.id { was.role() == node.role() }
  }
}

// Each new node that has an origin has one that the reader saw.
pub spec fn Reading.has_true_origins(self, edited: Node, origins: Map<Text, Text>) -> Bool {
  every id, origin in origins {
    if tree.holds(edited, id) and not tree.holds(@original, id) { tree.holds(@view, origin) }
  }
}

pub spec fn document_in(written: Written) -> Node {
  match written {
    :lossless(document) | :lossy(document, _) => document
  }
}

// Nothing stale was kept, and the report has just the missing parts, each for a true reason.
pub spec fn Reading.is_safe(self, edited: Node, saved: Node, dropped: [Dropped]) -> Bool {
  writing.is_fresh(saved, @original, @known)
    and parts.is_intact(saved, Source { root: @original, known: @known })
    and writing.is_accounted_for(saved, dropped, @original, @known)
    and every each in dropped { writing.is_justified(each, saved, @original, @known, edited) }
}

fn Reading.check_edit(self, edited: Node) fails Malformed {
  claim succeeds == @is_allowed(edited)
  claim if succeeds {
    tree.is_well_formed(edited) and view.has_no_unseen_id(edited, @original, @known)
  }

  tree.check(edited)
  shown = tree.index(@view)
  proof lemmas.id_has_one_kind(@view, @original)
  proof lemmas.shown_is_not_blank(@view, @original, @known)
  for node in edited.all() {
    if not @has_id(node.id) { continue }
    was = shown.get(node.id) else fail Malformed { id: node.id, flaw: :id_in_use }

    // What goes back in and around a node may not be allowed there once it has another role.
    if node.role() != was.role() or node.kind is :choice | :fallback {
      fail Malformed { id: node.id, flaw: :role_changed }
    }
  }

  view.check_known(edited, @known)
}

fn Reading.check_origins(self, edited: Node, origins: Map<Text, Text>) fails Malformed {
  claim succeeds == @has_true_origins(edited, origins)

  if origins.is_empty() { return }
  shown = tree.index(@view)
  for node in edited.all() {
    if not @has_id(node.id) and origins.get(node.id) is some(origin) and not shown.has(origin) {
      fail Malformed { id: node.id, flaw: :unknown_origin }
    }
  }
}

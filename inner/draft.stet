// A *draft* is an edit with the parts put back, before the stale ones are dropped.

import ./inventory { Inventory }
import ./lemmas
import ./marks
import ./moves { Moves }
import ./parts { Source }
import ./restore { Breakage }
import ./stale { Forecast }
import ./tree { Index, Malformed, Node }

pub data Draft {
  document: Node,

  // The frames that couldn't be put back, by their ids.
  broken: Map<Text, Breakage>,
  forecast: Forecast = Forecast {},
}

// Puts the parts that have lost their holders after their subjects.
pub fn Draft.move_parts(edit self, moved: Moves, original: Inventory, edited: ProofOnly<Node>)
    fails Malformed {
  proved require @is_faithful(original, edited) and @is_complete(original, edited)

  claim succeeds or fails Malformed { flaw: :too_deep, .. }
  claim @is_faithful(original, edited) and (fails or @is_complete(original, edited))

  moves.apply(moved, edit @document, original)
  proof orphan_is_moved_or_stays(
    @document,
    old @document,
    original.source(),
    original.index,
    edited,
  )
}

// Moving parts brings back no holder without what it held.
proof fn orphan_is_moved_or_stays(
  now: Node,
  was: Node,
  source: Source,
  before: Index,
  edited: Node,
) {
  require tree.is_indexed(source.root, before), moves.has_only_grown([now], [was], before)

  claim every id: Text {
    if restore.is_orphan(source.root, source.known, id, was, edited) {
      tree.holds(now, id) or restore.is_orphan(source.root, source.known, id, now, edited)
    }
  }

  prove every parent: Node {
    if tree.is_within(parent, source.root) { tree.is_indexed(parent, before) }
  } by {
    lemmas.indexed_within(source.root, parent, before)
  }
}

// The whole parts are as they were, and each reason that the draft gives is a true one.
pub spec fn Draft.is_faithful(self, original: Inventory, edited: Node) -> Bool {
  parts.is_intact(@document, original.source())
    and are_true(@broken, original, edited)
    and every id, cause in @forecast.causes { parts.lists_reliance(original.parts, id, cause) }
}

pub spec fn are_true(broken: Map<Text, Breakage>, original: Inventory, edited: Node) -> Bool {
  every id, why in broken {
    restore.is_broken_in(original.root, original.known, id, why, edited)
      or (why is :content_split and marks.may_be_split(id, original.root))
  }
}

// Each part is there, or is broken, or has lost what held it.
pub spec fn Draft.is_complete(self, original: Inventory, edited: Node) -> Bool {
  every id: Text {
    if parts.is_part(original.root, original.known, id) {
      tree.holds(@document, id)
        or @broken.has(id)
        or restore.is_orphan(original.root, original.known, id, @document, edited)
    }
  }
}

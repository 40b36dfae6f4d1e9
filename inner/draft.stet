// A *draft* is an edit with the parts put back, before the stale ones are dropped.

import ./inventory { Inventory }
import ./marks
import ./parts
import ./restore { Breakage }
import ./stale { Forecast }
import ./tree { Node }

pub data Draft {
  document: Node,

  // The frames that couldn't be put back, by their ids.
  broken: Map<Text, Breakage>,
  forecast: Forecast = Forecast {},
}

// The whole parts are as they were, and each reason that the draft gives is a true one.
pub spec fn Draft.is_faithful(self, original: Inventory, edited: Node) -> Bool {
  parts.is_intact(@document, original.source())
    and are_true(@broken, original, edited)
    and every id, cause in @forecast.causes { parts.lists_reliance(original.parts, id, cause) }
}

pub spec fn are_true(broken: Map<Text, Breakage>, original: Inventory, edited: Node) -> Bool {
  every id, why in broken {
    restore.is_broken_in(original.root, original.known, id, why, edited)
      or (why is :content_split and marks.may_be_split(id, original.root))
  }
}

// Each part is there, or is broken, or has lost what held it.
pub spec fn Draft.is_complete(self, original: Inventory, edited: Node) -> Bool {
  every id: Text {
    if parts.is_part(original.root, original.known, id) {
      tree.holds(@document, id)
        or @broken.has(id)
        or restore.is_orphan(original.root, original.known, id, @document, edited)
    }
  }
}

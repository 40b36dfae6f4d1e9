// Works out once what the steps of a save need to know about the original.

import ./lemmas
import ./parts { Part, Source }
import ./tree { Index, Node }
import ./view { Known }

pub type Inventory {
  pub readonly root: read Node,
  pub readonly known: read Known,
  pub readonly index: Index,

  // The parts in document order, and the ids of those that are frames.
  pub readonly parts: List<Part>,
  pub readonly frames: Set<Str>,
}
  claim tree.is_well_formed(@root)
  claim tree.is_index_of(@index, @root) and tree.is_indexed(@root, @index)
  claim every part in @parts { parts.is_labeled(part, @root, @known) }
  claim every id: Text { parts.lists(@parts, id) == parts.is_part(@root, @known, id) }
  claim every part in @parts {
    if part.is_frame { @frames.has(part.id) }
  }

pub fn Inventory.new(root: read Node, known: read Known) -> Inventory {
  from root, known

  proved require tree.is_well_formed(root)

  claim identical(result.root, root) and identical(result.known, known)
  claim every id: Text {
    every basis: parts.Basis {
      parts.lists_reliance(result.parts, id, basis) == parts.relies(root, known, id, basis)
    }
  }

  index = tree.index(root)
  proof lemmas.index_is_exact(root, index)
  unseen = parts.unseen(root, known)
  var frames = Set<Str>()
  for part in unseen {
    if part.is_frame { frames.add(part.id) }
  }

  Inventory { root, known, index, parts: unseen, frames }
}

// The ids of the parts that are kept or dropped whole. Most saves never ask, and keeping them would
// slow those by up to a tenth.
pub fn Inventory.wholes(self) -> Set<Str> {
  claim every id: Text { result.has(id) == parts.is_whole(@root, @known, id) }

  proof lemmas.whole_is_not_reached(@root, @known)
  proof lemmas.whole_is_a_part(@root, @known)
  var ids = Set<Str>()
  for at, part in @parts {
    invariant every id: Text {
      ids.has(id) == any i in 0..at { @parts[i].id == id and not @parts[i].is_frame }
    }

    if not part.is_frame { ids.add(part.id) }
  }

  ids
}

pub spec fn Inventory.source(self) -> Source { Source { root: @root, known: @known } }

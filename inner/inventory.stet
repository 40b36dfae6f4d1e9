// Works out once what the steps of a save need to know about the original.

import ./lemmas
import ./parts { Part, Source }
import ./tree { Index, Node }
import ./view { Known }

pub type Inventory {
  pub readonly root: read Node,
  pub readonly known: read Known,
  pub readonly index: Index,

  // The parts in document order, and then the ids of each of their two sorts.
  pub readonly parts: List<Part>,
  pub readonly frames: Set<Str>,
  pub readonly wholes: Set<Str>,
}
  claim tree.is_well_formed(@root)
  claim tree.is_index_of(@index, @root) and tree.is_indexed(@root, @index)
  claim every part in @parts { parts.is_labeled(part, @root, @known) }
  claim every id: Text { parts.lists(@parts, id) == parts.is_part(@root, @known, id) }
  claim every part in @parts {
    if part.is_frame { @frames.has(part.id) }
  }
  claim every id: Text { @wholes.has(id) == parts.is_whole(@root, @known, id) }

pub fn Inventory.new(root: read Node, known: read Known) -> Inventory {
  from root, known

  proved require tree.is_well_formed(root)

  claim identical(result.root, root) and identical(result.known, known)
  claim every id: Text {
    every basis: parts.Basis {
      parts.lists_reliance(result.parts, id, basis) == parts.relies(root, known, id, basis)
    }
  }

  index = tree.index(root)
  proof lemmas.index_is_exact(root, index)
  unseen = parts.unseen(root, known)
  var frames = Set<Str>(), wholes = Set<Str>()
  for at, part in unseen {
    invariant every id: Text {
      wholes.has(id) == any i in 0..at { unseen[i].id == id and not unseen[i].is_frame }
    }

    if part.is_frame { frames.add(part.id) } else { wholes.add(part.id) }
  }

  proof lemmas.whole_is_not_reached(root, known)
  proof lemmas.whole_is_a_part(root, known)
  Inventory { root, known, index, parts: unseen, frames, wholes }
}

pub spec fn Inventory.source(self) -> Source { Source { root: @root, known: @known } }

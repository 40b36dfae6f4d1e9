// Drops the parts whose data has changed.

import ./cascade
import ./changes
import ./parts { Part }
import ./tree { Dependency, Index, Node }

pub data Pruned {
  document: Node,

  // The parts that were dropped, by their ids, each with a dependency that had changed.
  causes: Map<Text, Dependency>,
}

// Dropping one part can change the data of another, so this repeats until none is stale. The
// cascade foresees those changes, and the second pass should find nothing, but safety doesn't rest
// on that.
pub fn prune(take document: Node, before: Index, unseen: [Part]) -> Pruned {
  claim every part in unseen {
    if tree.holds(result.document, part.id) {
      every dependency in part.depends_on {
        not changes.differs(dependency, before, tree.index(result.document))
      }
    }
  }

  claim every id, cause in result.causes {
    parts.lists_reliance(unseen, id, cause)
      and changes.differs(cause, before, tree.index(result.document))
  }

  frames = Set.of(unseen.filter(part => part.is_frame).map(part => part.id))
  var causes = Map<Text, Dependency>()
  loop {
    invariant every id, cause in causes { parts.lists_reliance(unseen, id, cause) }

    after = tree.index(document)
    changed = find_changed(unseen, before, after)
    found = find_stale(unseen, changed, after)
    if found.is_empty() {
      if not causes.all((_, cause) => changed.has(cause)) {
        panic("the cascade foresaw a change that didn't happen")
      }

      return Pruned { document, causes }
    }

    stale = cascade.extended(found, unseen, after)
    remove_below(edit document, stale, frames)
    for id, cause in stale { causes[id] = cause }
  }
}

// Many parts may depend on the same large piece of content, which is only compared once.
fn find_changed(unseen: [Part], before: Index, after: Index) -> Set<Dependency> {
  claim every dependency in result { changes.differs(dependency, before, after) }
  claim every part in unseen {
    every dependency in part.depends_on {
      result.has(dependency) == changes.differs(dependency, before, after)
    }
  }

  var changed = Set<Dependency>()
  for dependency in all_dependencies(unseen) {
    if changes.has_changed(dependency, before, after) { changed.add(dependency) }
  }

  changed
}

fn all_dependencies(unseen: [Part]) -> Set<Dependency> {
  claim every part in unseen {
    every dependency in part.depends_on { result.has(dependency) }
  }

  var all = Set<Dependency>()
  for part in unseen { all.extend(part.depends_on) }
  all
}

fn find_stale(unseen: [Part], changed: Set<Dependency>, after: Index) -> Map<Text, Dependency> {
  claim if result.is_empty() {
    every part in unseen {
      if after.has(part.id) {
        every dependency in part.depends_on { not changed.has(dependency) }
      }
    }
  }

  claim every id, cause in result { parts.lists_reliance(unseen, id, cause) }

  var stale = Map<Text, Dependency>()
  for part in unseen {
    if not after.has(part.id) { continue }
    if part.depends_on.first_where(dependency => changed.has(dependency)) is some(cause) {
      stale[part.id] = cause
    }
  }

  stale
}

fn remove_below(edit node: Node, stale: Map<Text, Dependency>, frames: Set<Text>) {
  // allow(may-not-terminate): each call is on a child of this node.
  for edit child in node.children { remove_below(edit child, stale, frames) }
  if not node.children.any(child => stale.has(child.id)) { return }

  children = replace(edit node.children, [])
  for child in take children {
    if not stale.has(child.id) {
      node.children.push(child)
    } else if frames.has(child.id) {
      node.children.append(take child.children)
    }
  }
}

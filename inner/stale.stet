// Drops the parts whose data has changed.

import ./cascade
import ./changes
import ./lemmas
import ./parts { Part, Source, is_intact, is_outside_wholes }
import ./tree { Dependency, Index, Node }

pub data Pruned {
  document: Node,

  // The parts that were dropped, by their ids, each with a dependency that had changed.
  causes: Map<Text, Dependency>,
}

// Dropping one part can change the data of another, so this repeats until none is stale. The
// cascade foresees those changes, and the second pass should find nothing, but safety doesn't rest
// on that. The last pass also checks that each change that was foreseen has happened.
pub fn prune(
  take document: Node,
  before: Index,
  unseen: [Part],
  source: ProofOnly<Source>,
) -> Pruned {
  proved require tree.has_unique_ids(source.root) and is_intact(document, source)
  proved require every part in unseen { parts.is_labeled(part, source.root, source.known) }

  claim is_intact(result.document, source)
  claim has_lost_only(result.document, old document, result.causes, source)
  claim every part in unseen {
    if tree.holds(result.document, part.id) {
      every dependency in part.depends_on {
        not changes.differs(dependency, before, tree.index(result.document))
      }
    }
  }

  claim every id, cause in result.causes {
    parts.lists_reliance(unseen, id, cause)
      and changes.differs(cause, before, tree.index(result.document))
  }

  frames = Set.of(unseen.filter(part => part.is_frame).map(part => part.id))
  prove every part in unseen {
    frames.has(part.id) or parts.is_whole(source.root, source.known, part.id)
  }

  var causes = Map<Text, Dependency>()
  loop {
    invariant is_intact(document, source)
    invariant has_lost_only(document, old document, causes, source)
    invariant every id, cause in causes { parts.lists_reliance(unseen, id, cause) }

    after = tree.index(document)
    changed = find_changed(unseen, before, after)
    found = find_stale(unseen, changed, after)
    if found.is_empty() {
      if not causes.all((_, cause) => changed.has(cause)) {
        panic("the cascade foresaw a change that didn't happen")
      }

      return Pruned { document, causes }
    }

    stale = cascade.extended(found, unseen, after)
    remove_below(edit document, stale, frames, source)
    for id, cause in stale { causes[id] = cause }
  }
}

// Many parts may depend on the same large piece of content, which is only compared once.
fn find_changed(unseen: [Part], before: Index, after: Index) -> Set<Dependency> {
  claim every dependency in result { changes.differs(dependency, before, after) }
  claim every part in unseen {
    every dependency in part.depends_on {
      result.has(dependency) == changes.differs(dependency, before, after)
    }
  }

  var changed = Set<Dependency>()
  for dependency in all_dependencies(unseen) {
    if changes.has_changed(dependency, before, after) { changed.add(dependency) }
  }

  changed
}

fn all_dependencies(unseen: [Part]) -> Set<Dependency> {
  claim every part in unseen {
    every dependency in part.depends_on { result.has(dependency) }
  }

  var all = Set<Dependency>()
  for part in unseen { all.extend(part.depends_on) }
  all
}

fn find_stale(unseen: [Part], changed: Set<Dependency>, after: Index) -> Map<Text, Dependency> {
  claim if result.is_empty() {
    every part in unseen {
      if after.has(part.id) {
        every dependency in part.depends_on { not changed.has(dependency) }
      }
    }
  }

  claim every id, cause in result { parts.lists_reliance(unseen, id, cause) }

  var stale = Map<Text, Dependency>()
  for part in unseen {
    if not after.has(part.id) { continue }
    if part.depends_on.first_where(dependency => changed.has(dependency)) is some(cause) {
      stale[part.id] = cause
    }
  }

  stale
}

fn remove_below(
  edit node: Node,
  stale: Map<Text, Dependency>,
  frames: Set<Text>,
  source: ProofOnly<Source>,
) {
  proved require tree.has_unique_ids(source.root) and is_intact(node, source)
  proved require every id, _ in stale { is_outside_wholes(id, source) }
  proved require every id, _ in stale {
    frames.has(id) or parts.is_whole(source.root, source.known, id)
  }

  claim has_lost_only(node, old node, stale, source)
  claim node.id == old node.id and is_intact(node, source)
  claim if every child in old node.children { has_none_of(child, stale) } {
    identical(node, old node)
  }

  spec was = node
  prove if parts.is_whole(source.root, source.known, node.id) {
    every child in node.children { has_none_of(child, stale) }
  } by {
    lemmas.whole_has_no_parts(node, source)
  }

  for at, edit child in node.children {
    invariant every i in at..was.children.size { identical(node.children[i], was.children[i]) }
    invariant every i in 0..at {
      node.children[i].id == was.children[i].id
        and is_intact(node.children[i], source)
        and (not has_none_of(was.children[i], stale)
          or identical(node.children[i], was.children[i]))
    }

    // allow(may-not-terminate): each call is on a child of this node.
    remove_below(edit child, stale, frames, source)
  }

  prove if every child in was.children { has_none_of(child, stale) } {
    identical(node.children, was.children) and not node.children.any(child => stale.has(child.id))
  }

  prove has_lost_only(node, was, stale, source)
  if not node.children.any(child => stale.has(child.id)) { return }

  children = replace(edit node.children, [])
  spec all = children
  for at, child in take children {
    invariant every each in node.children { is_intact(each, source) }
    invariant every id: Text {
      if any each in node.children { tree.holds(each, id) } {
        any i in 0..at { tree.holds(all[i], id) }
      }
    }

    invariant every id: Text {
      if is_outside_wholes(id, source)
          and not stale.has(id)
          and any i in 0..at { tree.holds(all[i], id) } {
        any each in node.children { tree.holds(each, id) }
      }
    }

    if not stale.has(child.id) {
      node.children.push(child)
    } else if frames.has(child.id) {
      node.children.append(take child.children)
    } else {
      proof lemmas.whole_has_no_parts(child, source)
    }
  }
}

// Whether `now` has no new node, and lacks only the stale parts and what was inside the whole ones.
pub spec fn has_lost_only(
  now: Node,
  was: Node,
  stale: Map<Text, Dependency>,
  source: Source,
) -> Bool {
  every id: Text {
    if tree.holds(now, id) {
      tree.holds(was, id)
    } else {
      not tree.holds(was, id) or stale.has(id) or not is_outside_wholes(id, source)
    }
  }
}

spec fn has_none_of(node: Node, stale: Map<Text, Dependency>) -> Bool {
  not stale.has(node.id) and every id, _ in stale { not tree.holds(node, id) }
}

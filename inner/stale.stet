// Drops the parts whose data has changed.

import ./appearance { Edits }
import ./cascade
import ./changes { Comparison }
import ./inventory { Inventory }
import ./lemmas
import ./parts { Basis, Part, Source, is_intact, is_outside_wholes }
import ./scopes { Scopes }
import ./tree { Dependency, Index, Node }
import ./view { Known }

pub data Pruned {
  document: Node,

  // The parts that were dropped, by their ids, each with something of its own that had changed.
  causes: Map<Text, Basis>,
}

// What was taken for granted in building a document.
pub data Forecast {
  // Whether each of these parts will be stale, by their ids.
  verdicts: Map<Text, Bool> = Map(),

  // The parts that a trial found to be stale, which needn't be looked for again.
  causes: Map<Text, Basis> = Map(),

  // These were left out already. Each still gets a cause, if one of its dependencies has changed.
  withdrawn: Set<Text> = Set(),
}

// Returns the parts that pruning should drop, in half the time that it takes to be sure.
pub fn foresee(document: Node, original: Inventory) -> Map<Text, Basis> {
  claim every id, cause in result { parts.lists_reliance(original.parts, id, cause) }

  tree.check(document) catch flaw { panic("the trial document is malformed: {flaw}") }
  after = tree.index(document)
  proof lemmas.index_is_closed(original.root, original.index)
  var comparison = Comparison(original.index, after)
  edits = appearance.compare(original.root, document, original.known)
  found = find_stale(original.parts, edit comparison, edits)
  if found.is_empty() { return found }
  cascade.extended(found, original.parts, Scopes(original.root, original.index), after)
}

// Dropping one part can change the data of another, so this repeats until none is stale. The
// cascade foresees those changes, and the second pass should find nothing, but safety doesn't rest
// on that. The last pass also checks that each change that was foreseen has happened.
pub fn prune(take document: Node, original: Inventory, forecast: Forecast = Forecast {}) -> Pruned {
  proved require is_intact(document, original.source())
  proved require every id, cause in forecast.causes {
    parts.lists_reliance(original.parts, id, cause)
  }

  spec source = original.source()

  claim tree.is_well_formed(result.document) and is_intact(result.document, source)
  claim has_lost_only(result.document, old document, result.causes, source)
  claim every part in original.parts {
    every basis: Basis {
      if tree.holds(result.document, part.id) and part.relies_on(basis) {
        is_unchanged(basis, original.root, result.document, original.known)
      }
    }
  }

  claim every id, cause in result.causes {
    parts.lists_reliance(original.parts, id, cause)
      and not is_unchanged(cause, original.root, result.document, original.known)
  }

  root = original.root
  before = original.index
  unseen = original.parts
  frames = original.frames

  var causes = copy forecast.causes
  if not causes.is_empty() {
    remove_below(edit document, causes, frames, proof_only(source))
  }

  loop {
    // Each pass leaves whole the parts that it keeps.
    invariant is_intact(document, source)

    // It loses nothing without a cause, which is why the report can give each part a reason.
    invariant has_lost_only(document, old document, causes, source)
    invariant every id, cause in causes { parts.lists_reliance(unseen, id, cause) }

    // Only a bug of ours can make this panic. The comparison relies on the ids being unique.
    tree.check(document) catch flaw { panic("the saved document is malformed: {flaw}") }
    after = tree.index(document)
    proof lemmas.index_is_closed(root, before)
    var comparison = Comparison(before, after)
    edits = appearance.compare(root, document, original.known)
    found = find_stale(unseen, edit comparison, edits)
    if found.is_empty() {
      if forecast.verdicts.any((id, is_stale) => is_stale != causes.has(id)) {
        panic("the document was built for other parts to be stale")
      }

      add_causes(forecast.withdrawn, unseen, edit comparison, edit causes)
      check_causes(causes, edit comparison, edits)
      proof lemmas.indexes_agree(root, before, document, after)
      return Pruned { document, causes }
    }

    stale = cascade.extended(found, unseen, Scopes(root, before), after)
    remove_below(edit document, stale, frames, proof_only(source))
    spec earlier = causes
    for id, cause in stale { causes[id] = cause }

    // No cause is forgotten. Without this step, the second invariant needs a long search.
    prove every id: Text { causes.has(id) == (earlier.has(id) or stale.has(id)) }
  }
}

fn add_causes(
  ids: Set<Text>,
  unseen: [Part],
  edit comparison: Comparison,
  edit causes: Map<Text, Basis>,
) {
  proved require every id, cause in causes { parts.lists_reliance(unseen, id, cause) }

  claim comparison.is_like(old comparison)
  claim every id, cause in causes { parts.lists_reliance(unseen, id, cause) }
  claim every id, _ in old causes { causes.has(id) }

  for part in unseen {
    if ids.has(part.id) and first_changed(part.depends_on, edit comparison) is some(cause) {
      causes[part.id] = :dependency(cause)
    }
  }
}

fn check_causes(causes: Map<Text, Basis>, edit comparison: Comparison, edits: Edits) {
  claim every _, cause in causes {
    match cause {
      :dependency(dependency) =>
        changes.differs(dependency, (old comparison).before, (old comparison).after)
      :appearance(id) => edits.get(id) == true
    }
  }

  for _, cause in causes {
    has_changed = match cause {
      :dependency(dependency) => comparison.has_changed(dependency)
      :appearance(id) => was_edited(id, edits)
    }

    if not has_changed { panic("a part was dropped for a change that didn't happen") }
  }
}

fn find_stale(unseen: [Part], edit comparison: Comparison, edits: Edits) -> Map<Text, Basis> {
  proved require parts.are_choices_indexed(unseen, comparison.before)

  claim comparison.is_like(old comparison)
  claim if result.is_empty() {
    every part in unseen {
      if comparison.after.has(part.id) {
        is_fresh(part, comparison.before, comparison.after, edits)
      }
    }
  }

  claim every id, cause in result { parts.lists_reliance(unseen, id, cause) }

  var stale = Map<Text, Basis>(), by_choice = Map<Text, Dependency?>()
  for part in unseen {
    if not comparison.after.has(part.id) { continue }
    if part.choice is some(choice)
        and first_changed_in(choice, edit comparison, edit by_choice) is some(cause) {
      stale[part.id] = :dependency(cause)
    } else if first_changed(part.depends_on, edit comparison) is some(cause) {
      stale[part.id] = :dependency(cause)
    } else if part.chosen is some(id) and was_edited(id, edits) {
      stale[part.id] = :appearance(id)
    }
  }

  stale
}

fn was_edited(id: Str, edits: Edits) -> Bool {
  edits.get(id) else panic("an option whose content is unchanged is still the chosen one")
}

fn first_changed(dependencies: [Dependency], edit comparison: Comparison) -> Dependency? {
  claim comparison.is_like(old comparison)
  claim result
    == dependencies.first_where(each => changes.differs(each, comparison.before, comparison.after))

  for dependency in dependencies {
    if comparison.has_changed(dependency) { return dependency }
  }

  none
}

// Looks at all that's declared in a node. `by_choice` has the answers for the choices that have
// already been searched, so nested ones are only searched once.
fn first_changed_in(
  node: Node,
  edit comparison: Comparison,
  edit by_choice: Map<Text, Dependency?>,
) -> Dependency? {
  proved require tree.is_indexed(node, comparison.before)
  proved require are_causes(by_choice, comparison.before, comparison.after)

  claim comparison.is_like(old comparison)
  claim are_causes(by_choice, comparison.before, comparison.after)
  claim is_cause_in(node, result, comparison.before, comparison.after)

  if by_choice.get(node.id) is some(answer) { return answer }

  var cause = first_changed(parts.declared(node), edit comparison)
  for at, child in node.children {
    invariant cause is none or is_cause_in(node, cause, comparison.before, comparison.after)
    invariant cause is not none or every dependency: Dependency {
      if parts.declares(node, dependency)
          or any i in 0..at { parts.declares_within(node.children[i], dependency) } {
        not changes.differs(dependency, comparison.before, comparison.after)
      }
    }

    if cause is not none { break }
    cause = first_changed_in(child, edit comparison, edit by_choice)
  }

  if node.kind is :choice { by_choice[node.id] = cause }
  cause
}

fn remove_below(
  edit node: Node,
  stale: Map<Text, Basis>,
  frames: Set<Str>,
  source: ProofOnly<Source>,
) {
  proved require tree.has_unique_ids(source.root) and is_intact(node, source)
  proved require every id, _ in stale { is_outside_wholes(id, source) }
  proved require every id, _ in stale {
    frames.has(id) or parts.is_whole(source.root, source.known, id)
  }

  claim has_lost_only(node, old node, stale, source)
  claim node.id == old node.id and is_intact(node, source)
  claim if every child in old node.children { has_none_of(child, stale) } {
    identical(node, old node)
  }

  spec was = node
  prove if parts.is_whole(source.root, source.known, node.id) {
    every child in node.children { has_none_of(child, stale) }
  } by {
    lemmas.whole_has_no_parts(node, source)
  }

  children = replace(edit node.children, [])
  for at, child in take children {
    invariant have_lost_only(node.children, was.children[..at], stale, source)
    invariant if every i in 0..at { has_none_of(was.children[i], stale) } {
      identical(node.children, was.children[..at])
    }

    add_kept(child, edit node.children, stale, frames, source)
  }
}

// Adds what's left of a node to its parent's children.
fn add_kept(
  take node: Node,
  edit kept: List<Node>,
  stale: Map<Text, Basis>,
  frames: Set<Str>,
  source: ProofOnly<Source>,
) {
  proved require tree.has_unique_ids(source.root) and is_intact(node, source)
  proved require every each in kept { is_intact(each, source) }
  proved require every id, _ in stale { is_outside_wholes(id, source) }
  proved require every id, _ in stale {
    frames.has(id) or parts.is_whole(source.root, source.known, id)
  }

  claim every each in kept { is_intact(each, source) }
  claim have_lost_only(kept, old kept + [old node], stale, source)
  claim if has_none_of(old node, stale) { identical(kept, old kept + [old node]) }

  if not stale.has(node.id) {
    // allow(may-not-terminate): it calls this only on the node's children.
    remove_below(edit node, stale, frames, source)
    kept.push(node)
  } else if frames.has(node.id) {
    for at, child in take node.children {
      invariant have_lost_only(kept, old kept + (old node).children[..at], stale, source)

      add_kept(child, edit kept, stale, frames, source)
    }
  } else {
    proof lemmas.whole_has_no_parts(node, source)
  }
}

pub spec fn is_unchanged(basis: Basis, original: Node, saved: Node, known: Known) -> Bool {
  match basis {
    :dependency(dependency) => changes.is_unchanged(dependency, original, saved)
    :appearance(id) => appearance.is_unchanged(id, original, saved, known)
  }
}

spec fn is_fresh(part: Part, before: Index, after: Index, edits: Edits) -> Bool {
  (if part.chosen is some(id) { edits.get(id) == false }) and every dependency: Dependency {
    if part.relies_on(:dependency(dependency)) { not changes.differs(dependency, before, after) }
  }
}

// Whether this is a changed dependency that's declared in a node, or is none because there's none.
spec fn is_cause_in(node: Node, cause: Dependency?, before: Index, after: Index) -> Bool {
  if cause is some(found) {
    return parts.declares_within(node, found) and changes.differs(found, before, after)
  }

  every dependency: Dependency {
    if parts.declares_within(node, dependency) { not changes.differs(dependency, before, after) }
  }
}

spec fn are_causes(answers: Map<Text, Dependency?>, before: Index, after: Index) -> Bool {
  every id, cause in answers {
    before.has(id) and is_cause_in(before[id], cause, before, after)
  }
}

// Whether `now` has no new node, and lacks only the stale parts and what was inside the whole ones.
pub spec fn has_lost_only(now: Node, was: Node, stale: Map<Text, Basis>, source: Source) -> Bool {
  every id: Text {
    if tree.holds(now, id) {
      tree.holds(was, id)
    } else {
      not tree.holds(was, id) or stale.has(id) or not is_outside_wholes(id, source)
    }
  }
}

spec fn have_lost_only(now: [Node], was: [Node], stale: Map<Text, Basis>, source: Source) -> Bool {
  every id: Text {
    if tree.any_holds(now, id) {
      tree.any_holds(was, id)
    } else {
      not tree.any_holds(was, id) or stale.has(id) or not is_outside_wholes(id, source)
    }
  }
}

spec fn has_none_of(node: Node, stale: Map<Text, Basis>) -> Bool {
  not stale.has(node.id) and every id, _ in stale { not tree.holds(node, id) }
}

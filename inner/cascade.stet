// Works out which other parts become stale when some are dropped. Comparing the documents again
// would find those too, but only one link at a time, so a long chain would take quadratic time.

import ./parts { Basis, Part }
import ./scopes { Scopes }
import ./tree { Dependency, Index, Node }

type Cascade {
  // The parts that are still waiting on each dependency, by their indexes in the list of parts.
  dependents: Map<Dependency, List<Size>> = Map(),
  by_target: Map<Text, List<Dependency>> = Map(),
  parents: Map<Str, Str> = Map(),

  // The indexes of the fallbacks that are still waiting on a choice, by that choice's id.
  fallbacks: Map<Text, Size> = Map(),

  // The nodes whose content has already been found to change.
  altered: Set<Str> = Set(),
  pending: List<Dependency> = [],
}

// Returns `stale`, along with the parts of the document that dropping those would make stale.
pub fn extended(
  take stale: Map<Text, Basis>,
  unseen: [Part],
  take scopes: Scopes,
  document: Index,
) -> Map<Text, Basis> {
  proved require parts.are_choices_indexed(unseen, scopes.original)

  claim every id, cause in result {
    (old stale).get(id) == cause or parts.lists_reliance(unseen, id, cause)
  }

  var cascade = Cascade.new(unseen, scopes, document)
  for part in unseen {
    if stale.has(part.id) { cascade.drop(part, document) }
  }

  while cascade.pending.pop() is some(dependency) {
    invariant are_dependents(cascade.dependents, unseen)
      and are_fallbacks(cascade.fallbacks, unseen)

    var dependents = cascade.dependents.swap_remove(dependency) else []
    for choice in scopes.take_choices(dependency) {
      invariant are_fallbacks(cascade.fallbacks, unseen)
      invariant every at in dependents {
        at < unseen.size and unseen[at].relies_on(:dependency(dependency))
      }

      if cascade.fallbacks.swap_remove(choice) is some(at) { dependents.push(at) }
    }

    for at in dependents {
      part = unseen[at]
      if stale.has(part.id) { continue }
      stale[part.id] = :dependency(dependency)
      cascade.drop(part, document)
    }
  }

  stale
}

fn Cascade.new(unseen: [Part], scopes: Scopes, document: Index) -> Cascade {
  from document

  claim are_dependents(result.dependents, unseen) and are_fallbacks(result.fallbacks, unseen)

  var cascade = Cascade {}
  for at, part in unseen {
    if not document.has(part.id) { continue }
    if part.choice is some(choice) { cascade.fallbacks[choice.id] = at }
    for dependency in part.depends_on {
      cascade.dependents.get_or_insert(dependency, []).push(at)
      cascade.by_target.get_or_insert(dependency.target(), []).push(dependency)
    }
  }

  for dependency, _ in scopes.innermost {
    cascade.by_target.get_or_insert(dependency.target(), []).push(dependency)
  }

  for id, node in document {
    for child in node.children { cascade.parents[child.id] = id }
  }

  cascade
}

// Notes the data that changes when this part is dropped.
fn Cascade.drop(edit self, part: Part, document: Index) {
  claim identical(@dependents, old @dependents) and identical(@fallbacks, old @fallbacks)

  node = document[part.id]
  if part.is_frame { return @remove(node.id) }
  for inner in node.all() { @remove(inner.id) }

  // An option is the only kind of part that's core data of the nodes around it.
  if not node.is_option() { return }
  var id = @parents[node.id]
  @pending.push(:children(id))
  while not @altered.has(id) {
    @altered.add(id)
    @pending.push(:content(id))
    if document[id].role() == :ignorable { return }
    id = @parents.get(id) else return
  }
}

fn Cascade.remove(edit self, id: Str) {
  if @by_target.swap_remove(id) is some(dependencies) { @pending.append(dependencies) }
}

spec fn are_dependents(dependents: Map<Dependency, List<Size>>, unseen: [Part]) -> Bool {
  every dependency, indexes in dependents {
    every at in indexes { at < unseen.size and unseen[at].depends_on.has(dependency) }
  }
}

spec fn are_fallbacks(fallbacks: Map<Text, Size>, unseen: [Part]) -> Bool {
  every id, at in fallbacks {
    at < unseen.size and unseen[at].choice is some(choice) and choice.id == id
  }
}

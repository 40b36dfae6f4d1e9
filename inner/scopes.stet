// Finds the choices that a dependency is declared in. A list of them for each dependency would take
// too much memory when choices are nested, so this keeps only the innermost, and goes outward.

import ./lemmas
import ./parts { declares_within }
import ./tree { Dependency, Index, Node, is_within }

pub type Scopes {
  pub readonly original: read Index,

  // These hold the ids of choices.
  pub readonly innermost: Map<Dependency, List<Str>> = Map(),
  outer: Map<Str, Str> = Map(),
}
  claim every dependency, choices in @innermost {
    every id in choices { is_declared_in(@original, id, dependency) }
  }
  claim every id, around in @outer {
    @original.has(id) and @original.has(around) and is_within(@original[id], @original[around])
  }

pub fn Scopes.new(root: read Node, original: read Index) -> Scopes {
  proved require tree.is_indexed(root, original)

  claim identical(result.original, original)

  var scopes = Scopes { original }
  scopes.add(root, none)
  scopes
}

fn Scopes.add(edit self, node: read Node, choice: Str?) {
  from node, choice

  proved require tree.is_indexed(node, @original)
  proved require if choice is some(id) { @original.has(id) and is_within(node, @original[id]) }

  claim identical(@original, old @original)

  if choice is some(id) {
    for dependency in parts.declared(node) { @innermost.get_or_insert(dependency, []).push(id) }
    if node.kind is :choice { @outer[node.id] = id }
  }

  for child in node.children {
    prove if choice is some(id) { is_within(child, @original[id]) } by {
      if choice is some(id) { lemmas.within_within(@original[id], node, child) }
    }

    @add(child, if node.kind is :choice { node.id } else { choice })
  }
}

// Returns the choices that this dependency is declared in. It may leave out those that an earlier
// call has returned.
pub fn Scopes.take_choices(edit self, dependency: Dependency) -> List<Str> {
  claim identical(@original, old @original)
  claim every id in result { is_declared_in(@original, id, dependency) }

  var found = List<Str>()
  for innermost in @innermost.swap_remove(dependency) else [] {
    invariant every id in found { is_declared_in(@original, id, dependency) }

    var id = innermost
    found.push(id)
    while @outer.swap_remove(id) is some(around) {
      proof lemmas.declared_further_out(@original[around], @original[id], dependency)
      id = around
      found.push(id)
    }
  }

  found
}

spec fn is_declared_in(original: Index, id: Str, dependency: Dependency) -> Bool {
  original.has(id) and declares_within(original[id], dependency)
}

// Lists the parts of a document that a reader doesn't see, and what each depends on.

import ./tree { Dependency, Node }
import ./view { Known, has_role, is_unknown }

// A frame is a single node, whose children stay if it's dropped. Any other part is kept or dropped
// whole, since we can't tell whether it would still make sense with a piece missing.
pub data Part {
  id: Str,
  is_frame: Bool,
  depends_on: List<Dependency>,

  // A fallback that wasn't chosen also depends on all that's declared in its choice. That isn't
  // copied here, since the fallbacks of nested choices would each have it.
  choice: read Node? = none,

  // For an option that wasn't chosen, the id of the one that was.
  chosen: Str? = none,
}

pub fn Part.is_ignorable(self) -> Bool { not @is_frame and @chosen is none }

// Something that a part is stale without: some data, or how the option with this id looks.
pub type Basis = dependency(Dependency) | appearance(Text)

// Returns the parts in document order.
pub fn unseen(root: Node, known: Known) -> List<Part> {
  from root

  claim every id: Text { lists(result, id) == is_part(root, known, id) }
  claim every id: Text {
    every basis: Basis {
      lists_reliance(result, id, basis) == relies(root, known, id, basis)
    }
  }

  claim every part in result { is_labeled(part, root, known) }

  var parts = List<Part>()
  add_parts(root, known, edit parts)
  parts
}

fn add_parts(node: read Node, known: Known, edit parts: List<Part>) {
  from node

  claim every id: Text {
    lists(parts, id) == (lists(old parts, id) or is_part(node, known, id))
  }

  claim every id: Text {
    every basis: Basis {
      lists_reliance(parts, id, basis)
        == (lists_reliance(old parts, id, basis) or relies(node, known, id, basis))
    }
  }

  claim every part in parts { is_among(part, old parts) or is_labeled(part, node, known) }

  match view.treatment(node, known) {
    :show => add_parts_below(node, known, edit parts)
    :unwrap => {
      parts.push(Part { id: node.id, is_frame: true, depends_on: declared(node) })
      add_parts_below(node, known, edit parts)
    }
    :choose(chosen) => {
      parts.push(Part { id: node.id, is_frame: true, depends_on: [] })
      for at, option in node.children {
        invariant every id: Text {
          lists(parts, id)
            == (lists(old parts, id) or node.id == id or has_part(node, chosen, at, known, id))
        }

        invariant every id: Text {
          every basis: Basis {
            lists_reliance(parts, id, basis)
              == (lists_reliance(old parts, id, basis)
                or has_reliance(node, chosen, at, known, id, basis))
          }
        }

        invariant every part in parts { is_among(part, old parts) or is_labeled(part, node, known) }

        if at == chosen {
          add_parts(option, known, edit parts)
        } else {
          parts.push(passed_over(option, node, node.children[chosen]))
        }
      }
    }
    :hide => parts.push(Part { id: node.id, is_frame: false, depends_on: declared_within(node) })
    :stop => panic("the document was opened for this reader")
  }
}

fn add_parts_below(node: read Node, known: Known, edit parts: List<Part>) {
  from node

  claim every id: Text {
    lists(parts, id)
      == (lists(old parts, id) or any child in node.children { is_part(child, known, id) })
  }

  claim every id: Text {
    every basis: Basis {
      lists_reliance(parts, id, basis)
        == (lists_reliance(old parts, id, basis)
          or any child in node.children { relies(child, known, id, basis) })
    }
  }

  claim every part in parts {
    is_among(part, old parts) or any child in node.children { is_labeled(part, child, known) }
  }

  for at, child in node.children {
    invariant every id: Text {
      every basis: Basis {
        lists_reliance(parts, id, basis)
          == (lists_reliance(old parts, id, basis)
            or any i in 0..at { relies(node.children[i], known, id, basis) })
      }
    }

    add_parts(child, known, edit parts)
  }
}

// An option says what the chosen one does in another way, so it depends on that one's content and
// appearance. A fallback can't declare anything, and depends on whatever is declared anywhere in
// its choice.
fn passed_over(option: Node, choice: Node, chosen: Node) -> Part {
  claim result.id == option.id and not result.is_frame
  claim if result.choice is some(node) { identical(node, choice) }
  claim every basis: Basis {
    result.relies_on(basis) == option_relies(option, choice, chosen, basis)
  }

  var part = Part { id: option.id, is_frame: false, depends_on: [], chosen: chosen.id }
  if option.kind is :fallback {
    part.choice = choice
  } else {
    part.depends_on = declared_within(option)
  }

  part.depends_on.push(:content(chosen.id))
  part
}

pub fn declared(node: Node) -> List<Dependency> {
  if node.kind is :addition(addition) { addition.depends_on } else { [] }
}

pub fn can_be_stale(frame: Node) -> Bool { not declared(frame).is_empty() }

fn declared_within(node: Node) -> List<Dependency> {
  claim every dependency: Dependency { result.has(dependency) == declares_within(node, dependency) }

  if node.children.is_empty() { return declared(node) }
  node.all().flat_map(inner => declared(inner))
}

// The claims are written in terms of these definitions, which share nothing with the code above.

// Whether the id is that of a part, at or below a node that the reader gets to.
pub spec fn is_part(node: Node, known: Known, id: Str) -> Bool {
  claim if result { tree.holds(node, id) }

  if node.kind is :choice {
    chosen = node.children.find_where(option => not is_unknown(option, known)) else return false
    node.id == id
      or is_part(node.children[chosen], known, id)
      or any at, option in node.children { at != chosen and option.id == id }
  } else if is_unknown(node, known) and not has_role(node, :wrapper) {
    node.id == id
  } else {
    (node.id == id and (node.kind is :fallback or is_unknown(node, known)))
      or any child in node.children { is_part(child, known, id) }
  }
}

// Whether it's a part that's kept or dropped whole.
pub spec fn is_whole(node: Node, known: Known, id: Str) -> Bool {
  claim if result { tree.holds(node, id) }

  if node.kind is :choice {
    chosen = node.children.find_where(option => not is_unknown(option, known)) else return false
    is_whole(node.children[chosen], known, id)
      or any at, option in node.children { at != chosen and option.id == id }
  } else if is_unknown(node, known) and not has_role(node, :wrapper) {
    node.id == id
  } else {
    any child in node.children { is_whole(child, known, id) }
  }
}

// A document and its reader, for the functions that need them only in their claims.
pub data Source { root: Node, known: Known }

// Whether each whole part in this tree is exactly as it was in the original.
pub spec fn is_intact(node: Node, source: Source) -> Bool {
  (not is_whole(source.root, source.known, node.id) or tree.is_within(node, source.root))
    and every child in node.children { is_intact(child, source) }
}

pub spec fn is_outside_wholes(id: Str, source: Source) -> Bool {
  is_whole(source.root, source.known, id) or view.reaches(source.root, source.known, id)
}

pub spec fn is_labeled(part: Part, node: Node, known: Known) -> Bool {
  (if part.choice is some(choice) { tree.is_within(choice, node) })
    and if part.is_frame {
      view.reaches(node, known, part.id)
    } else {
      is_whole(node, known, part.id)
    }
}

// Whether such a part depends on this.
pub spec fn relies(node: Node, known: Known, id: Str, basis: Basis) -> Bool {
  if node.kind is :choice {
    chosen = node.children.find_where(option => not is_unknown(option, known)) else return false
    relies(node.children[chosen], known, id, basis) or any at, option in node.children {
      at != chosen and option.id == id and option_relies(option, node, node.children[chosen], basis)
    }
  } else if is_unknown(node, known) and not has_role(node, :wrapper) {
    node.id == id and basis is :dependency(dependency) and declares_within(node, dependency)
  } else {
    (node.id == id
        and is_unknown(node, known)
        and basis is :dependency(dependency)
        and declares(node, dependency))
      or any child in node.children { relies(child, known, id, basis) }
  }
}

pub spec fn option_relies(option: Node, choice: Node, chosen: Node, basis: Basis) -> Bool {
  match basis {
    :dependency(dependency) => (dependency is :content(id) and id == chosen.id)
      or declares_within(if option.kind is :fallback { choice } else { option }, dependency)
    :appearance(id) => id == chosen.id
  }
}

pub spec fn declares(node: Node, dependency: Dependency) -> Bool {
  node.kind is :addition(addition) and addition.depends_on.has(dependency)
}

pub spec fn declares_within(part: Node, dependency: Dependency) -> Bool {
  any node: Node { tree.is_within(node, part) and declares(node, dependency) }
}

pub spec fn are_choices_indexed(parts: [Part], original: tree.Index) -> Bool {
  every part in parts {
    if part.choice is some(choice) { tree.is_indexed(choice, original) }
  }
}

spec fn is_among(part: Part, parts: [Part]) -> Bool {
  any each in parts { identical(each, part) }
}

pub spec fn lists(parts: [Part], id: Str) -> Bool {
  any part in parts { part.id == id }
}

pub spec fn lists_reliance(parts: [Part], id: Str, basis: Basis) -> Bool {
  any part in parts { part.id == id and part.relies_on(basis) }
}

pub spec fn Part.relies_on(self, basis: Basis) -> Bool {
  match basis {
    :dependency(dependency) => @depends_on.has(dependency)
      or (@choice is some(choice) and declares_within(choice, dependency))
    :appearance(id) => @chosen is some(chosen) and chosen == id
  }
}

// These two are `is_part` and `relies` for the first `count` options of a choice.
spec fn has_part(choice: Node, chosen: Int, count: Int, known: Known, id: Str) -> Bool {
  any at, option in choice.children {
    at < count and if at == chosen { is_part(option, known, id) } else { option.id == id }
  }
}

spec fn has_reliance(
  choice: Node,
  chosen: Int,
  count: Int,
  known: Known,
  id: Str,
  basis: Basis,
) -> Bool {
  best = choice.children.get(chosen) else return false
  any at, option in choice.children {
    at < count
      and if at == chosen {
        relies(option, known, id, basis)
      } else {
        option.id == id and option_relies(option, choice, best, basis)
      }
  }
}

// Decides what a reader sees of a document.

import ./tree { Addition, Malformed, Node, Role, Tree, as_tree, tree_with }

// The extensions that a reader knows.
pub type Known = Set<Text>

// The reader can't do without the node with this id, which is an addition or a choice. `missing`
// has the extensions that it lacks for the addition, or for any of the choice's alternatives.
pub data Unsupported { id: Text, missing: List<Text> }

Unsupported is Shown {
  fn text(self) -> Text {
    "{@id} can't be read without an extension that isn't known: {@missing.join(", ")}"
  }
}

pub type Treatment = show | unwrap | choose(Size) | hide | stop

// What happens to a node that the reader gets to.
pub fn treatment(node: Node, known: Known) -> Treatment {
  match node.kind {
    :core => :show
    :fallback => :unwrap
    :choice => {
      at = node.children.find_where(option => suits(option, known)) else return :stop
      :choose(at)
    }
    :addition(addition) if is_known(addition, known) => :show
    :addition(addition) => match addition.role {
      :essential | :alternative => :stop
      :ignorable => :hide
      :wrapper => :unwrap
    }
  }
}

fn is_known(addition: Addition, known: Known) -> Bool {
  known.has(addition.extension) and addition.also_needs.all(extension => known.has(extension))
}

fn suits(option: Node, known: Known) -> Bool {
  if option.kind is :addition(addition) { is_known(addition, known) } else { true }
}

// Returns what the reader sees of a core node.
pub fn of(node: Node, known: Known) -> Node fails Unsupported {
  claim fails == any child in node.children { is_blocked(child, known) }
  claim if succeeds {
    result.kind == node.kind and every child in result.children { is_all_known(child, known) }
  }

  claim if succeeds {
    identical(as_tree(result), tree_with(node, node.children.flat_map(child => seen(child, known))))
  }

  var children = List<Node>()
  for child in node.children { add_shown(child, known, edit children) }
  node.with_children(children)
}

fn add_shown(node: Node, known: Known, edit shown: List<Node>) fails Unsupported {
  claim fails == is_blocked(node, known)
  claim if every each in old shown { is_all_known(each, known) } {
    every each in shown { is_all_known(each, known) }
  }

  claim if succeeds {
    identical(
      shown.map(each => as_tree(each)),
      (old shown).map(each => as_tree(each)) + seen(node, known),
    )
  }

  match treatment(node, known) {
    :show => shown.push(of(node, known))
    :unwrap => for child in node.children { add_shown(child, known, edit shown) }
    :choose(at) => add_shown(node.children[at], known, edit shown)
    :hide => {}
    :stop => fail Unsupported { id: node.id, missing: missing(node, known).keys() }
  }
}

// Fails if the content that's chosen from an edited view has something that the reader doesn't
// know. It couldn't open what it had saved, or wouldn't see that part of it.
pub fn check_known(node: Node, known: Known) fails Malformed {
  match treatment(node, known) {
    :choose(at) => return check_known(node.children[at], known)
    :show => {}
    :unwrap if node.kind is :fallback => {}
    :unwrap | :hide | :stop => fail Malformed { id: node.id, flaw: :not_known }
  }

  for child in node.children { check_known(child, known) }
}

fn missing(node: Node, known: Known) -> Set<Text> {
  var needed = Set<Text>()
  if node.kind is :addition(addition) {
    needed.add(addition.extension)
    needed.extend(addition.also_needs)
  } else {
    for option in node.children { needed.add_all(missing(option, known)) }
  }

  needed.difference(known)
}

// The claims are written in terms of these definitions, which share nothing with the code above.

pub spec fn is_unknown(node: Node, known: Known) -> Bool {
  node.kind is :addition(addition)
    and (not known.has(addition.extension)
      or any name in addition.also_needs { not known.has(name) })
}

pub spec fn has_role(node: Node, role: Role) -> Bool {
  node.kind is :addition(addition) and addition.role == role
}

// Whether the content that's chosen from this node has something that the reader can't do without.
pub spec fn is_blocked(node: Node, known: Known) -> Bool {
  if node.kind is :choice {
    at = node.children.find_where(option => not is_unknown(option, known)) else return true
    is_blocked(node.children[at], known)
  } else if is_unknown(node, known) and not has_role(node, :wrapper) {
    not has_role(node, :ignorable)
  } else {
    any child in node.children { is_blocked(child, known) }
  }
}

// Whether a tree has only core nodes and additions that the reader knows.
pub spec fn is_all_known(node: Node, known: Known) -> Bool {
  (node.kind is :core | :addition(_))
    and not is_unknown(node, known)
    and every child in node.children { is_all_known(child, known) }
}

// What a reader sees in this node's place, if it isn't blocked.
pub spec fn seen(node: Node, known: Known) -> [Tree] {
  if node.kind is :choice {
    at = node.children.find_where(option => not is_unknown(option, known)) else return []
    return seen(node.children[at], known)
  }

  if is_unknown(node, known) and not has_role(node, :wrapper) { return [] }
  content = node.children.flat_map(child => seen(child, known))
  if node.kind is :fallback or is_unknown(node, known) {
    content
  } else {
    [tree_with(node, content)]
  }
}

// Decides what a reader sees of a document.

import ./tree { Addition, Malformed, Node, Role, Tree, are_alike, as_tree, tree_with }

// The extensions that a reader knows.
pub type Known = Set<Text>

// The reader can't do without the node with this id, which is an addition or a choice. `missing`
// has the extensions that it lacks for the addition, or for any of the choice's alternatives.
pub data Unsupported { id: Text, missing: List<Text> }

Unsupported is Shown {
  fn text(self) -> Text {
    "{@id} can't be read without an extension that isn't known: {@missing.join(", ")}"
  }
}

pub type Treatment = show | unwrap | choose(Size) | hide | stop

// What happens to a node that the reader gets to.
pub fn treatment(node: Node, known: Known) -> Treatment {
  match node.kind {
    :core => :show
    :fallback => :unwrap
    :choice => {
      at = node.children.find_where(option => suits(option, known)) else return :stop
      :choose(at)
    }
    :addition(addition) if is_known(addition, known) => :show
    :addition(addition) => match addition.role {
      :essential | :alternative => :stop
      :ignorable => :hide
      :wrapper => :unwrap
    }
  }
}

fn is_known(addition: Addition, known: Known) -> Bool {
  known.has(addition.extension) and addition.also_needs.all(extension => known.has(extension))
}

fn suits(option: Node, known: Known) -> Bool {
  if option.kind is :addition(addition) { is_known(addition, known) } else { true }
}

// Returns what the reader sees of a core node.
pub fn of(node: Node, known: Known) -> Node fails Unsupported {
  claim fails == is_blocked_below(node, known)
  claim if succeeds {
    result.kind == node.kind and every child in result.children { is_all_known(child, known) }
  }

  claim if succeeds { identical(as_tree(result), view_of(node, known)) }
  claim if succeeds { comes_from(result, node) }

  claim if succeeds {
    every id: Text {
      if tree.holds(result, id) {
        id == node.id or any child in node.children { reaches(child, known, id) }
      }
    }
  }

  var children = List<Node>()
  for child in node.children { add_shown(child, known, edit children) }
  node.with_children(children)
}

fn add_shown(node: Node, known: Known, edit shown: List<Node>) fails Unsupported {
  claim fails == is_blocked(node, known)
  claim if every each in old shown { is_all_known(each, known) } {
    every each in shown { is_all_known(each, known) }
  }

  claim if succeeds {
    identical(
      shown.map(each => as_tree(each)),
      (old shown).map(each => as_tree(each)) + seen(node, known),
    )
  }

  claim every id: Text {
    if any each in shown { tree.holds(each, id) } {
      reaches(node, known, id) or any each in old shown { tree.holds(each, id) }
    }
  }

  claim every each in shown { tree.is_among(each, old shown) or comes_from(each, node) }

  match treatment(node, known) {
    :show => shown.push(of(node, known))
    :unwrap => for child in node.children { add_shown(child, known, edit shown) }
    :choose(at) => add_shown(node.children[at], known, edit shown)
    :hide => {}
    :stop => fail Unsupported { id: node.id, missing: missing(node, known).keys() }
  }
}

// Fails if the content that's chosen from an edited view has something that the reader doesn't
// know. It couldn't open what it had saved, or wouldn't see that part of it.
pub fn check_known(node: Node, known: Known) fails Malformed {
  claim succeeds == is_readable(node, known)

  match treatment(node, known) {
    :choose(at) => return check_known(node.children[at], known)
    :show => {}
    :unwrap if node.kind is :fallback => {}
    :unwrap | :hide | :stop => fail Malformed { id: node.id, flaw: :not_known }
  }

  for child in node.children { check_known(child, known) }
}

// Whether the reader can open `saved`, and sees the same in it as in `edited`. This is like
// comparing their views, but copies nothing.
pub fn look_alike(saved: Node, edited: Node, known: Known) -> Bool {
  claim if result { not is_blocked_below(saved, known) }
  claim if result { are_alike(view_of(saved, known), view_of(edited, known)) }

  if not tree.have_same_head(saved, edited) { return false }
  ours = shown_children(saved, known) else return false
  theirs = shown_children(edited, known) else return false
  if ours.size != theirs.size { return false }
  for at, child in ours {
    // allow(may-not-terminate): each call is on nodes that are below these.
    if not look_alike(child, theirs[at], known) { return false }
  }

  true
}

// Returns none if the read stops at one of them.
pub fn shown_children(node: Node, known: Known) -> List<read Node>? {
  from node

  claim if result is some(found) {
    identical(found.map(each => view_of(each, known)), view_of(node, known).children)
  }

  claim if result is some(found) {
    is_blocked_below(node, known) == any each in found { is_blocked_below(each, known) }
  }

  var found = List<read Node>()
  for child in node.children {
    if not find_shown(child, known, edit found) { return none }
  }

  found
}

// Adds the nodes that are shown in this one's place. Returns false if the read stops there.
fn find_shown(node: read Node, known: Known, edit found: List<read Node>) -> Bool {
  from node

  claim if result {
    identical(
      found.map(each => view_of(each, known)),
      (old found).map(each => view_of(each, known)) + seen(node, known),
    )
  }

  claim if result {
    (any each in found { is_blocked_below(each, known) })
      == (is_blocked(node, known) or any each in old found { is_blocked_below(each, known) })
  }

  match treatment(node, known) {
    :show => found.push(node)
    :unwrap => for child in node.children {
      if not find_shown(child, known, edit found) { return false }
    }
    :choose(at) => return find_shown(node.children[at], known, edit found)
    :hide => {}
    :stop => return false
  }

  true
}

fn missing(node: Node, known: Known) -> Set<Text> {
  var needed = Set<Text>()
  if node.kind is :addition(addition) {
    needed.add(addition.extension)
    needed.extend(addition.also_needs)
  } else {
    for option in node.children { needed.add_all(missing(option, known)) }
  }

  needed.difference(known)
}

// The claims are written in terms of these definitions, which share nothing with the code above.

pub spec fn is_unknown(node: Node, known: Known) -> Bool {
  node.kind is :addition(addition)
    and (not known.has(addition.extension)
      or any name in addition.also_needs { not known.has(name) })
}

pub spec fn has_role(node: Node, role: Role) -> Bool {
  node.kind is :addition(addition) and addition.role == role
}

// Whether the content that's chosen from this node has something that the reader can't do without.
pub spec fn is_blocked(node: Node, known: Known) -> Bool {
  if node.kind is :choice {
    at = node.children.find_where(option => not is_unknown(option, known)) else return true
    is_blocked(node.children[at], known)
  } else if is_unknown(node, known) and not has_role(node, :wrapper) {
    not has_role(node, :ignorable)
  } else {
    any child in node.children { is_blocked(child, known) }
  }
}

// Whether a tree has only core nodes and additions that the reader knows.
pub spec fn is_all_known(node: Node, known: Known) -> Bool {
  (node.kind is :core | :addition(_))
    and not is_unknown(node, known)
    and every child in node.children { is_all_known(child, known) }
}

// Whether each node of a view has the id and the kind of some node of the original.
pub spec fn comes_from(shown: Node, original: Node) -> Bool {
  every each: Node {
    if tree.is_within(each, shown) {
      any was: Node {
        tree.is_within(was, original) and was.id == each.id and identical(was.kind, each.kind)
      }
    }
  }
}

// Whether the reader knows all of the content that's chosen from this node.
pub spec fn is_readable(node: Node, known: Known) -> Bool {
  if node.kind is :choice {
    at = node.children.find_where(option => not is_unknown(option, known)) else return false
    return is_readable(node.children[at], known)
  }

  not is_unknown(node, known) and every child in node.children { is_readable(child, known) }
}

// What a reader sees in this node's place, if it isn't blocked.
pub spec fn seen(node: Node, known: Known) -> [Tree] {
  if node.kind is :choice {
    at = node.children.find_where(option => not is_unknown(option, known)) else return []
    return seen(node.children[at], known)
  }

  if is_unknown(node, known) and not has_role(node, :wrapper) { return [] }
  content = node.children.flat_map(child => seen(child, known))
  if node.kind is :fallback or is_unknown(node, known) {
    content
  } else {
    [tree_with(node, content)]
  }
}

// What a reader sees of a node that it's shown.
pub spec fn view_of(node: Node, known: Known) -> Tree {
  tree_with(node, node.children.flat_map(child => seen(child, known)))
}

pub spec fn is_blocked_below(node: Node, known: Known) -> Bool {
  any child in node.children { is_blocked(child, known) }
}

// The ids of the nodes that a reader sees in this one's place, and of the children of each wrapper
// among those, and so on.
pub spec fn content_ids(node: Node, known: Known) -> [Text] {
  claim every id in result { tree.holds(node, id) }

  if node.kind is :choice {
    at = node.children.find_where(option => not is_unknown(option, known)) else return []
    return content_ids(node.children[at], known)
  }

  is_shown = node.kind is not :fallback and not is_unknown(node, known)
  own: [Text] = if is_shown { [node.id] } else { [] }
  if node.kind is not :fallback and not has_role(node, :wrapper) { return own }
  node.children.flat_map(child => content_ids(child, known)) + own
}

// Whether the id is that of a node that the reader is shown, or of a frame that it looks through.
pub spec fn reaches(node: Node, known: Known, id: Str) -> Bool {
  claim if result { tree.holds(node, id) }

  if node.kind is :choice {
    at = node.children.find_where(option => not is_unknown(option, known)) else return false
    return node.id == id or reaches(node.children[at], known, id)
  }

  if is_unknown(node, known) and not has_role(node, :wrapper) { return false }
  node.id == id or any child in node.children { reaches(child, known, id) }
}

// Whether a node gives the view nothing. No node that the reader is shown is blank.
pub spec fn is_blank(node: Node, known: Known) -> Bool { content_ids(node, known).size == 0 }

// Whether each old id in a tree is that of a node that the reader is shown, or of a frame that
// gives it something.
pub spec fn has_no_unseen_id(edited: Node, original: Node, known: Known) -> Bool {
  (every id: Text {
    if tree.holds(edited, id) and tree.holds(original, id) { reaches(original, known, id) }
  })
    and every node: Node {
      if tree.is_within(node, original) and tree.holds(edited, node.id) {
        not is_blank(node, known)
      }
    }
}

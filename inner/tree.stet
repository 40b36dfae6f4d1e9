// The tree that a document is made of, and what makes one well formed.

// A document is its root node. The id is how a node is recognized after an edit, and how a
// dependency names it, so no two nodes of a document may share one.
pub data Node {
  id: Text,
  name: Text = "",
  kind: Kind = :core,
  fields: Map<Text, Text> = Map(),
  children: List<Node> = [],
}

pub type Kind =
  | core  // Ordinary content, which every reader knows.
  | addition(Addition)
  | choice    // Its children are alternatives, best first, and then perhaps a fallback.
  | fallback  // Its children are for the readers that know none of the choice's alternatives.

// A reader knows an addition if it knows `extension` and all of `also_needs`.
pub data Addition {
  extension: Text,
  role: Role,
  depends_on: List<Dependency> = [],
  also_needs: List<Text> = [],

  // Whether a wrapper is true of each thing inside it, so that it can go back in several pieces.
  divisible: Bool = false,
}

// What a reader that doesn't know an addition does about it.
pub type Role =
  | essential    // It stops.
  | ignorable    // It skips the addition and all that's in it.
  | wrapper      // It reads the addition's children in its place.
  | alternative  // It tries the choice's next option. Outside a choice, it stops.

// Some data of the node with the given id. Each also covers that node's existence and its name.
// `children` and `content` are about core data, so below that node they skip ignorable additions
// and look through wrappers. To depend on one of those, name it.
pub type Dependency =
  | node(Text)
  | field(Text, Text)  // The value of the field with this name, or its absence.
  | children(Text)     // Which children it has, and their order.
  | content(Text)      // Its fields and kind, and everything below it.

// The id of the node that this dependency is on.
pub fn Dependency.target(self) -> Str {
  claim self is :node(id) | :field(id, _) | :children(id) | :content(id) and result == id

  match self {
    :node(id) | :field(id, _) | :children(id) | :content(id) => id
  }
}

Dependency is Shown {
  fn text(self) -> Text {
    match self {
      :node(id) => "the node {id}"
      :field(id, name) => "the field {name} of {id}"
      :children(id) => "the list of children of {id}"
      :content(id) => "the content of {id}"
    }
  }
}

// How many levels a document may have below its root. Walking a tree takes stack for each level,
// and a native program runs out after about 50,000.
pub const depth_limit = 10_000

pub data Malformed { id: Text, flaw: Flaw }

pub type Flaw =
  | root_not_core
  | id_in_use
  | empty_choice
  | not_an_option
  | misplaced_fallback
  | role_changed
  | not_known
  | too_deep
  | unknown_origin

Malformed is Shown {
  fn text(self) -> Text {
    match @flaw {
      :root_not_core => "the root, {@id}, isn't a core node"
      :id_in_use => "two nodes have the id {@id}"
      :empty_choice => "the choice {@id} has no options"
      :not_an_option => "{@id} is in a choice, but is neither an alternative nor a fallback"
      :misplaced_fallback => "the fallback {@id} isn't the last option of a choice"
      :role_changed => "{@id} has another role than it had, so it needs a new id"
      :not_known => "{@id} needs an extension that the reader who wrote it doesn't know"
      :too_deep => "{@id} is more than {depth_limit} levels below the root"
      :unknown_origin => "the origin of {@id} wasn't in the view"
    }
  }
}

pub fn Node.role(self) -> Role? {
  claim every role: Role {
    (result == role) == (@kind is :addition(addition) and addition.role == role)
  }

  if @kind is :addition(addition) { addition.role } else { none }
}

// Whether this is something that a choice can hold.
pub fn Node.is_option(self) -> Bool { @kind is :fallback or @role() == :alternative }

pub fn Node.is_divisible(self) -> Bool {
  @kind is :addition(Addition { role: :wrapper, divisible: true, .. })
}

// Returns a copy of this node that has other children.
pub fn Node.with_children(self, take children: List<Node>) -> Node {
  Node { id: @id, name: @name, kind: @kind, fields: @fields, children }
}

// Returns this node and all that are below it, in document order.
pub fn Node.all(self) -> List<read Node> {
  claim every node: Node { is_listed(node, result) == is_within(node, self) }

  var nodes = List<read Node>()
  collect(self, edit nodes)
  nodes
}

fn collect(node: read Node, edit nodes: List<read Node>) {
  from node

  claim every other: Node {
    is_listed(other, nodes) == (is_listed(other, old nodes) or is_within(other, node))
  }

  nodes.push(node)
  for child in node.children { collect(child, edit nodes) }
}

// Calls `change` on the node with this id, at or below this one. Returns false if there's none.
pub fn Node.change(edit self, id: Str, change: fn(edit Node)) -> Bool {
  if @id == id {
    change(edit self)
    return true
  }

  for edit child in @children {
    // allow(may-not-terminate): each call is on a child of this node.
    if child.change(id, change) { return true }
  }

  false
}

// A document's nodes, by their ids.
pub type Index = Map<Str, read Node>

pub fn index(root: Node) -> Index {
  claim is_index_of(result, root)

  Map.of(root.all(), node => (node.id[..], node))
}

// Fails if a document isn't well formed.
pub fn check(root: Node) fails Malformed {
  claim succeeds == is_well_formed(root)

  if root.kind is not :core { fail Malformed { id: root.id, flaw: :root_not_core } }
  check_depth(root)

  var ids = Set<Str>()
  check_nodes(root, edit ids)
}

// `ids` has those of the nodes that came before this one.
fn check_nodes(node: read Node, edit ids: Set<Str>) fails Malformed {
  from node

  claim succeeds
    == (has_unique_ids(node)
      and has_valid_choices(node)
      and every id: Text { not ((old ids).has(id) and holds(node, id)) })
  claim if succeeds {
    every id: Text { ids.has(id) == ((old ids).has(id) or holds(node, id)) }
  }

  if ids.has(node.id) { fail Malformed { id: node.id, flaw: :id_in_use } }
  ids.add(node.id)
  check_options(node)
  for at, child in node.children {
    invariant every id: Text {
      ids.has(id)
        == ((old ids).has(id) or node.id == id or any i in 0..at { holds(node.children[i], id) })
    }

    invariant every i in 0..at {
      has_unique_ids(node.children[i])
        and has_valid_choices(node.children[i])
        and not holds(node.children[i], node.id)
        and (every id: Text { not ((old ids).has(id) and holds(node.children[i], id)) })
        and every j in 0..i { are_disjoint(node.children[j], node.children[i]) }
    }

    check_nodes(child, edit ids)
  }
}

// Fails if a tree is too deep. It goes no deeper than the limit, so it's safe on any tree.
pub fn check_depth(node: Node, levels_left: Size = depth_limit) fails Malformed {
  claim succeeds == fits_in(node, levels_left)
  claim succeeds or fails Malformed { flaw: :too_deep, .. }

  for child in node.children {
    if levels_left == 0 { fail Malformed { id: child.id, flaw: :too_deep } }
    check_depth(child, levels_left - 1)
  }
}

fn check_options(parent: Node) fails Malformed {
  claim succeeds == has_valid_options(parent)

  is_choice = parent.kind is :choice
  if is_choice and parent.children.is_empty() {
    fail Malformed { id: parent.id, flaw: :empty_choice }
  }

  for at, child in parent.children {
    if is_choice and not child.is_option() { fail Malformed { id: child.id, flaw: :not_an_option } }

    // A fallback suits every reader, so none would reach the options after it.
    if child.kind is :fallback and not (is_choice and at == parent.children.size - 1) {
      fail Malformed { id: child.id, flaw: :misplaced_fallback }
    }
  }
}

// Whether two nodes are the same, apart from their children.
pub fn have_same_head(a: Node, b: Node) -> Bool {
  a.id == b.id and a.name == b.name and a.kind == b.kind and a.fields == b.fields
}

// This is `==`, written out because the prover can't follow the built-in one through a tree of
// Maps.
pub fn are_equal(a: Node, b: Node) -> Bool {
  claim if identical(a, b) { result }
  claim result == are_alike(as_tree(a), as_tree(b))

  if not have_same_head(a, b) { return false }
  if a.children.size != b.children.size { return false }
  for at, child in a.children {
    if not are_equal(child, b.children[at]) { return false }
  }

  true
}

// Whether a tree has a node with this id.
pub spec fn holds(root: Node, id: Str) -> Bool {
  claim result == any node: Node { node.id == id and is_within(node, root) }

  root.id == id or any child in root.children { holds(child, id) }
}

pub spec fn any_holds(nodes: [Node], id: Str) -> Bool {
  any node in nodes { holds(node, id) }
}

pub spec fn is_within(node: Node, root: Node) -> Bool {
  identical(node, root) or any child in root.children { is_within(node, child) }
}

pub spec fn is_index_of(nodes: Index, root: Node) -> Bool {
  (every id: Text { nodes.has(id) == holds(root, id) })
    and every id, node in nodes { node.id == id and is_within(node, root) }
}

// Whether looking up the id of any node in this tree gives that very node.
pub spec fn is_indexed(node: Node, nodes: Index) -> Bool {
  claim if result {
    every id: Text {
      if holds(node, id) { nodes.has(id) }
    }
  }

  nodes.has(node.id)
    and identical(nodes[node.id], node)
    and every child in node.children { is_indexed(child, nodes) }
}

// Whether an index has all that's below each of its nodes.
pub spec fn is_closed(nodes: Index) -> Bool {
  every id, node in nodes { node.id == id and is_indexed(node, nodes) }
}

pub spec fn has_child(parent: Node, id: Str) -> Bool {
  any child in parent.children { child.id == id }
}

pub spec fn is_among(node: Node, nodes: [Node]) -> Bool {
  any each in nodes { identical(each, node) }
}

pub spec fn is_listed(node: Node, nodes: [read Node]) -> Bool {
  any each in nodes { identical(each, node) }
}

// The limit is README.md's, and not `depth_limit`, so that the proof notices if they differ.
pub spec fn is_well_formed(root: Node) -> Bool {
  root.kind is :core and fits_in(root, 10_000) and has_unique_ids(root) and has_valid_choices(root)
}

// Whether there are at most this many levels below a node.
pub spec fn fits_in(node: Node, levels: Int) -> Bool {
  every child in node.children { levels > 0 and fits_in(child, levels - 1) }
}

pub spec fn has_unique_ids(node: Node) -> Bool {
  every at, child in node.children {
    has_unique_ids(child)
      and not holds(child, node.id)
      and every earlier in 0..at { are_disjoint(node.children[earlier], child) }
  }
}

pub spec fn are_disjoint(a: Node, b: Node) -> Bool {
  every id: Text { not (holds(a, id) and holds(b, id)) }
}

pub spec fn has_valid_choices(node: Node) -> Bool {
  has_valid_options(node) and every child in node.children { has_valid_choices(child) }
}

// A choice holds alternatives and then perhaps a fallback, and nothing else holds a fallback.
pub spec fn has_valid_options(node: Node) -> Bool {
  if node.kind is not :choice {
    return every child in node.children { child.kind is not :fallback }
  }

  node.children.size > 0 and every at, option in node.children {
    option.kind is :addition(Addition { role: :alternative, .. })
      or (option.kind is :fallback and at == node.children.size - 1)
  }
}

// A Node for proofs, whose lists can be any size.
pub spec data Tree {
  id: Text,
  name: Text,
  kind: Kind,
  fields: Map<Text, Text>,
  children: List<Tree>,
}

pub spec fn tree_with(node: Node, children: [Tree]) -> Tree {
  Tree { id: node.id, name: node.name, kind: node.kind, fields: node.fields, children }
}

pub spec fn as_tree(node: Node) -> Tree {
  tree_with(node, node.children.map(child => as_tree(child)))
}

// Whether two trees are the same, apart from the order of each node's fields.
pub spec fn are_alike(a: Tree, b: Tree) -> Bool {
  a.id == b.id
    and a.name == b.name
    and a.kind == b.kind
    and a.fields == b.fields
    and a.children.size == b.children.size
    and every at, child in a.children { are_alike(child, b.children[at]) }
}

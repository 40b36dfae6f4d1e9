// A slow, plain statement of the rules, which calls nothing of the package's.

import extensible { Addition, Dependency, Node }

pub fn nodes(node: Node) -> List<Node> { [node] + node.children.flat_map(nodes) }

pub fn ids(node: Node) -> List<Text> { nodes(node).map(each => each.id) }

pub fn find(root: Node, id: Str) -> Node? { nodes(root).first_where(node => node.id == id) }

pub fn parent(root: Node, id: Str) -> Node? {
  nodes(root).first_where(node => node.children.any(child => child.id == id))
}

fn is_unknown(node: Node, known: [Text]) -> Bool {
  node.kind is :addition(a) and ([a.extension] + a.also_needs).any(name => not known.has(name))
}

pub fn chosen(choice: Node, known: [Text]) -> Node? {
  choice.children.first_where(option => not is_unknown(option, known))
}

// Returns what the reader sees in this node's place, or none if the read has to stop.
pub fn seen(node: Node, known: [Text]) -> List<Node>? {
  if node.kind is :choice { return seen(try chosen(node, known), known) }
  if is_unknown(node, known) {
    if node.kind is :addition(Addition { role: :ignorable, .. }) { return [] }
    if node.kind is not :addition(Addition { role: :wrapper, .. }) { return none }
  }

  var children = List<Node>()
  for child in node.children { children.append(try seen(child, known)) }
  if node.kind is :fallback or is_unknown(node, known) {
    children
  } else {
    [Node { ..node, children }]
  }
}

fn core_data(node: Node) -> Node {
  children = node.children.flat_map(child => match child.kind {
    :addition(Addition { role: :ignorable, .. }) => List<Node>()
    :addition(Addition { role: :wrapper, .. }) => core_data(child).children
    else => [core_data(child)]
  })

  Node { ..node, children }
}

// Returns the data that a dependency names, as a node with everything else left out.
pub fn datum(root: Node, dependency: Dependency) -> Node? {
  match dependency {
    :node(id) => Node { id, name: (try find(root, id)).name }
    :field(id, name) => {
      node = try find(root, id)
      Node { id, name: node.name, fields: node.fields.filter((key, _) => key == name) }
    }
    :children(id) => {
      node = core_data(try find(root, id))
      Node { id, name: node.name, children: node.children.map(child => Node { id: child.id }) }
    }
    :content(id) => core_data(try find(root, id))
  }
}

fn declared(node: Node) -> List<Dependency> {
  if node.kind is :addition(addition) { addition.depends_on } else { [] }
}

// What a node itself depends on, apart from the nodes that are in it.
pub fn dependencies(root: Node, node: Node, known: [Text]) -> List<Dependency> {
  var all = declared(node)
  choice = parent(root, node.id) else return all
  if choice.kind is :choice and chosen(choice, known) is some(best) and best.id != node.id {
    all.push(:content(best.id))
    if node.kind is :fallback { all.append(nodes(choice).flat_map(declared)) }
  }

  all
}

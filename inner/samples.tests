// Short ways to write a document in a test.
import ./tree { Addition, Dependency, Node, Role }

pub fn core(id: Str, take children: List<Node> = []) -> Node { Node { id, children } }

pub fn choice(id: Str, take children: List<Node>) -> Node { Node { id, kind: :choice, children } }

pub fn fallback(id: Str, take children: List<Node>) -> Node {
  Node { id, kind: :fallback, children }
}

// The addition's extension has the same name as its id, unless one is given.
pub fn added(
  role: Role,
  id: Str,
  take children: List<Node> = [],
  take on: List<Dependency> = [],
  extension: Str? = none,
) -> Node {
  addition = Addition { extension: extension else id, role, depends_on: on }
  Node { id, kind: :addition(addition), children }
}

pub fn divisible(id: Str, take children: List<Node>, take on: List<Dependency> = []) -> Node {
  addition = Addition { extension: id, role: :wrapper, depends_on: on, divisible: true }
  Node { id, kind: :addition(addition), children }
}

// Writes a tree's ids, as in "doc(a b(c))".
pub fn outline(node: Node) -> Text {
  if node.children.is_empty() { return node.id }
  "{node.id}({node.children.map(child => outline(child)).join(" ")})"
}

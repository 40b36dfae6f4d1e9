// A slow, plain statement of the rules, which calls nothing of the package's.

import extensible { Addition, Dependency, Node, Role }

pub fn nodes(node: Node) -> List<Node> { [node] + node.children.flat_map(nodes) }

pub fn ids(node: Node) -> List<Text> { nodes(node).map(each => each.id) }

pub fn find(root: Node, id: Str) -> Node? { nodes(root).first_where(node => node.id == id) }

pub fn parent(root: Node, id: Str) -> Node? {
  nodes(root).first_where(node => node.children.any(child => child.id == id))
}

pub fn insert_after(edit root: Node, id: Str, node: Node) {
  holder = parent(root, id) else panic("nothing goes beside the root")
  at = holder.children.find_where(child => child.id == id) else panic("that's its parent")
  _ = root.change(holder.id, (edit found) => found.children.insert(at + 1, node))
}

fn is_unknown(node: Node, known: [Text]) -> Bool {
  node.kind is :addition(a) and ([a.extension] + a.also_needs).any(name => not known.has(name))
}

pub fn chosen(choice: Node, known: [Text]) -> Node? {
  choice.children.first_where(option => not is_unknown(option, known))
}

// Returns what the reader sees in this node's place, or none if the read has to stop.
pub fn seen(node: Node, known: [Text]) -> List<Node>? {
  if node.kind is :choice { return seen(try chosen(node, known), known) }
  if is_unknown(node, known) {
    if node.kind is :addition(Addition { role: :ignorable, .. }) { return [] }
    if node.kind is not :addition(Addition { role: :wrapper, .. }) { return none }
  }

  var children = List<Node>()
  for child in node.children { children.append(try seen(child, known)) }
  if node.kind is :fallback or is_unknown(node, known) {
    children
  } else {
    [Node { ..node, children }]
  }
}

// The ids of the nodes that a part gives to the view, and of the children of each wrapper among
// those, and so on.
pub fn content(part: Node, known: [Text]) -> List<Text> {
  (seen(part, known) else []).flat_map(through_wrappers)
}

fn through_wrappers(node: Node) -> List<Text> {
  if role(node) != :wrapper { return [node.id] }
  [node.id] + node.children.flat_map(through_wrappers)
}

// The nodes of some content that an edit has left, apart from those inside one of its wrappers.
pub fn counted(edited: Node, content: [Text]) -> List<Text> {
  is_content = content.has(edited.id)
  own: List<Text> = if is_content { [edited.id] } else { [] }
  if is_content and role(edited) == :wrapper { return own }
  own + edited.children.flat_map(child => counted(child, content))
}

// Takes out the nodes that don't have one of these ids, and leaves their children in their place.
pub fn only(node: Node, kept: [Text]) -> List<Node> {
  children = node.children.flat_map(child => only(child, kept))
  if kept.has(node.id) { [Node { ..node, children }] } else { children }
}

fn role(node: Node) -> Role? {
  if node.kind is :addition(a) { a.role } else { none }
}

pub fn is_well_formed(root: Node) -> Bool {
  root.kind is :core and Set.of(ids(root)).size == ids(root).size and nodes(root).all(node => {
    others = node.children.filter(child => child.kind is not :fallback)
    if node.kind is not :choice { return others == node.children }
    not node.children.is_empty()
      and others.all(option => role(option) == :alternative)
      and node.children.reversed()[1..].all(option => option.kind is not :fallback)
  })
}

fn is_all_known(node: Node, known: [Text]) -> Bool {
  if node.kind is :choice {
    return chosen(node, known) is some(best) and is_all_known(best, known)
  }

  not is_unknown(node, known) and node.children.all(child => is_all_known(child, known))
}

// Whether a reader may save this tree in place of its view.
pub fn is_allowed(edited: Node, original: Node, view: Node, known: [Text]) -> Bool {
  is_well_formed(edited) and is_all_known(edited, known) and nodes(edited).all(node => {
    was = find(original, node.id) else return true
    ids(view).has(node.id) and role(node) == role(was) and node.kind is :core | :addition(_)
  })
}

fn core_data(node: Node) -> Node {
  children = node.children.flat_map(child => match child.kind {
    :addition(Addition { role: :ignorable, .. }) => List<Node>()
    :addition(Addition { role: :wrapper, .. }) => core_data(child).children
    else => [core_data(child)]
  })

  Node { ..node, children }
}

// Returns the data that a dependency names, as a node with everything else left out.
pub fn datum(root: Node, dependency: Dependency) -> Node? {
  match dependency {
    :node(id) => Node { id, name: (try find(root, id)).name }
    :field(id, name) => {
      node = try find(root, id)
      Node { id, name: node.name, fields: node.fields.filter((key, _) => key == name) }
    }
    :children(id) => {
      node = core_data(try find(root, id))
      Node { id, name: node.name, children: node.children.map(child => Node { id: child.id }) }
    }
    :content(id) => core_data(try find(root, id))
  }
}

pub fn declared(node: Node) -> List<Dependency> {
  if node.kind is :addition(addition) { addition.depends_on } else { [] }
}

// The ids that a node's own dependencies name, in order.
pub fn targets(node: Node) -> List<Text> {
  declared(node).map(on => match on {
    :node(id) | :field(id, _) | :children(id) | :content(id) => id
  })
}

pub fn subject(part: Node, root: Node, known: [Text]) -> Text? {
  shown = (try seen(root, known)).flat_map(ids)
  targets(part).first_where(id => shown.has(id))
}

// What a node itself depends on, apart from the nodes that are in it.
pub fn dependencies(root: Node, node: Node, known: [Text]) -> List<Dependency> {
  var all = declared(node)
  best = chosen_instead(root, node.id, known) else return all
  all.push(:content(best.id))
  if node.kind is :fallback and parent(root, node.id) is some(choice) {
    all.append(nodes(choice).flat_map(declared))
  }

  all
}

// The option that the reader is shown in place of this one.
pub fn chosen_instead(root: Node, id: Str, known: [Text]) -> Node? {
  choice = try parent(root, id)
  if choice.kind is not :choice { return none }
  best = try chosen(choice, known)
  if best.id == id { none } else { best }
}

// What the reader sees of an option, leaving out the ignorable additions.
pub fn appearance(root: Node, id: Str, known: [Text]) -> List<Node>? {
  without_ignorables(try seen(try find(root, id), known))
}

pub fn without_ignorables(row: [Node]) -> List<Node> {
  row
    .filter(node => role(node) != :ignorable)
    .map(node => Node { ..node, children: without_ignorables(node.children) })
}

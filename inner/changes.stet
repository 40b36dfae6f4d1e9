// Decides whether the data that a dependency names differs between two versions of a document. That
// doesn't depend on what any reader knows, or on the steps that led from one version to the other.

import ./tree { Dependency, Index, Node }

pub fn has_changed(dependency: Dependency, before: Index, after: Index) -> Bool {
  id = dependency.target()
  was = before.get(id) else return after.has(id)
  now = after.get(id) else return true
  if was.name != now.name { return true }

  match dependency {
    :node(_) => false
    :field(_, name) => was.fields.get(name) != now.fields.get(name)
    :children(_) => child_ids(was) != child_ids(now)
    :content(_) => not same_content(was, now)
  }
}

fn child_ids(node: Node) -> List<Text> { core_children(node).map(child => child.id) }

fn same_content(a: Node, b: Node) -> Bool {
  if a.id != b.id or a.name != b.name or a.kind != b.kind or a.fields != b.fields { return false }

  ours = core_children(a)
  theirs = core_children(b)
  if ours.size != theirs.size { return false }
  for at, child in ours {
    // allow(may-not-terminate): each call is on nodes that are below these.
    if not same_content(child, theirs[at]) { return false }
  }

  true
}

// Returns a node's children without its ignorable additions, and with each wrapper replaced by its
// content. Other additions count as core data, since no reader can make do without them.
fn core_children(node: Node) -> List<read Node> {
  var found = List<read Node>()
  for child in node.children {
    match child.role() {
      some(:ignorable) => {}
      some(:wrapper) => found.append(core_children(child))
      some(:essential) | some(:alternative) | none => found.push(child)
    }
  }

  found
}

// Decides whether the data that a dependency names differs between two versions of a document. That
// doesn't depend on what any reader knows, or on the steps that led from one version to the other.

import ./lemmas
import ./tree { Dependency, Index, Node, Tree, are_alike, tree_with }
import ./view { has_role }

// Many parts may depend on the same large piece of content, or on pieces that are inside each
// other, so this remembers what it has compared.
pub type Comparison {
  pub readonly before: read Index,
  pub readonly after: read Index,
  verdicts: Map<Dependency, Bool> = Map(),

  // Whether a node's content is the same, by its id.
  contents: Map<Text, Bool> = Map(),
}
  claim tree.is_closed(@before) and tree.is_closed(@after)
  claim every dependency, verdict in @verdicts { verdict == differs(dependency, @before, @after) }
  claim every id, is_same in @contents {
    @before.has(id)
      and @after.has(id)
      and is_same == are_alike(core_data(@before[id]), core_data(@after[id]))
  }

pub fn Comparison.new(before: read Index, after: read Index) -> Comparison {
  proved require tree.is_closed(before) and tree.is_closed(after)

  Comparison { before, after }
}

pub fn Comparison.has_changed(edit self, dependency: Dependency) -> Bool {
  claim result == differs(dependency, @before, @after)
  claim @is_like(old self)

  if @verdicts.get(dependency) is some(verdict) { return verdict }
  verdict = @compare(dependency)
  @verdicts[dependency] = verdict
  verdict
}

fn Comparison.compare(edit self, dependency: Dependency) -> Bool {
  claim result == differs(dependency, @before, @after)
  claim @is_like(old self)

  id = dependency.target()
  was = @before.get(id) else return @after.has(id)
  now = @after.get(id) else return true
  if was.name != now.name { return true }

  match dependency {
    :node(_) => false
    :field(_, name) => was.fields.get(name) != now.fields.get(name)
    :children(_) => child_ids(was) != child_ids(now)
    :content(_) => not @same_content(was, now)
  }
}

fn child_ids(node: Node) -> List<Text> {
  claim result == core_below(node).map(child => child.id)

  core_children(node).map(child => child.id)
}

fn Comparison.same_content(edit self, a: Node, b: Node) -> Bool {
  proved require tree.is_indexed(a, @before) and tree.is_indexed(b, @after)

  claim result == are_alike(core_data(a), core_data(b))
  claim @is_like(old self)

  if not tree.have_same_head(a, b) { return false }
  if a.children.is_empty() and b.children.is_empty() { return true }
  if @contents.get(a.id) is some(answer) { return answer }

  is_same = @same_children(a, b)
  @contents[a.id] = is_same
  is_same
}

fn Comparison.same_children(edit self, a: Node, b: Node) -> Bool {
  proved require tree.is_indexed(a, @before) and tree.is_indexed(b, @after)
  proved require tree.have_same_head(a, b)

  claim result == are_alike(core_data(a), core_data(b))
  claim @is_like(old self)

  ours = core_children(a)
  theirs = core_children(b)
  if ours.size != theirs.size { return false }
  for at, child in ours {
    // Each id names one node in each document, so an answer can be remembered by id.
    proof lemmas.indexed_within(a, child, @before)
    proof lemmas.indexed_within(b, theirs[at], @after)

    // allow(may-not-terminate): each call is on nodes that are below these.
    if not @same_content(child, theirs[at]) { return false }
  }

  true
}

// Returns a node's children without its ignorable additions, and with each wrapper replaced by its
// content. Other additions count as core data, since no reader can make do without them.
fn core_children(node: Node) -> List<read Node> {
  claim identical(result.map(child => core_data(child)), core_below(node))
  claim every child in result { tree.is_within(child, node) }

  var found = List<read Node>()
  add_core_children(node, edit found)
  found
}

fn add_core_children(node: read Node, edit found: List<read Node>) {
  from node

  claim identical(
    found.map(child => core_data(child)),
    (old found).map(child => core_data(child)) + core_below(node),
  )
  claim every child in found {
    tree.is_listed(child, old found) or tree.is_within(child, node)
  }

  for child in node.children {
    match child.role() {
      some(:ignorable) => {}
      some(:wrapper) => add_core_children(child, edit found)
      some(:essential) | some(:alternative) | none => found.push(child)
    }
  }
}

// The claims are written in terms of these definitions, which share nothing with the code above.

// Whether two comparisons are of the same documents.
pub spec fn Comparison.is_like(self, other: Comparison) -> Bool {
  identical(@before, other.before) and identical(@after, other.after)
}

// Whether the data that a dependency names is the same in two documents.
pub spec fn is_unchanged(dependency: Dependency, before: Node, after: Node) -> Bool {
  id = dependency.target()
  tree.holds(before, id) == tree.holds(after, id) and every was: Node {
    every now: Node {
      if was.id == id
          and now.id == id
          and tree.is_within(was, before)
          and tree.is_within(now, after) {
        agree_on(dependency, was, now)
      }
    }
  }
}

// The opposite, for documents that have been indexed.
pub spec fn differs(dependency: Dependency, before: Index, after: Index) -> Bool {
  match (before.get(dependency.target()), after.get(dependency.target())) {
    (some(was), some(now)) => not agree_on(dependency, was, now)
    (none, none) => false
    else => true
  }
}

// Whether two versions of a node have the same data, of the kind that a dependency names.
pub spec fn agree_on(dependency: Dependency, was: Node, now: Node) -> Bool {
  was.name == now.name and match dependency {
    :node(_) => true
    :field(_, name) => was.fields.get(name) == now.fields.get(name)
    :children(_) => core_below(was).map(child => child.id) == core_below(now).map(child => child.id)
    :content(_) => are_alike(core_data(was), core_data(now))
  }
}

pub spec fn core_data(node: Node) -> Tree { tree_with(node, core_below(node)) }

pub spec fn core_below(node: Node) -> [Tree] {
  node.children.flat_map(child => if has_role(child, :ignorable) {
    []
  } else if has_role(child, :wrapper) {
    core_below(child)
  } else {
    [tree_with(child, core_below(child))]
  })
}

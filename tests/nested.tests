// Makes documents that have a wide body inside many levels, so that anything that's done or kept
// once for each level around a node stands out.

import extensible { Dependency, Node }
import /inner/samples { added, choice, core, divisible, fallback }

const depth = 400
const width = 800

// What a level is made of. The reader knows the extension "known".
pub type Layer =
  | section
  | known_wrapper
  | unknown_wrapper
  | divisible_wrapper
  | known_ignorable
  | unknown_ignorable
  | chosen_alternative
  | chosen_fallback

// What the additions of a level depend on.
pub type Need = the_title | its_node | its_children | its_content

pub data Level { layer: Layer, need: Need }

pub type Edit = change_title | change_body | split_body | remove_body | remove_wrappers

pub fn document(levels: [Level]) -> Node { around_all(body(), levels) }

// The levels are repeated until it's deep enough.
pub fn around_all(take content: List<Node>, levels: [Level]) -> Node {
  for n in 0..depth {
    content = [around(content, levels[n % levels.size], "level{n}")]
  }

  // Every edit makes this stale, so that some part is always dropped.
  count = added(:ignorable, "count", on: [:content("doc")])
  core("doc", [core("title"), count] + content)
}

// How many levels of that document are wrappers whose children or content something depends on.
pub fn watched_wrappers(levels: [Level]) -> Int {
  List.filled_by(depth, n => levels[n % levels.size]).count(level => {
    level.layer is :known_wrapper | :unknown_wrapper | :divisible_wrapper
      and level.need is :its_children | :its_content
  })
}

fn body() -> List<Node> {
  var nodes: List<Node> = [core("long".repeat(10_000), List.filled_by(width, n => core("item{n}")))]
  for n in 0..width {
    nodes.push(core("p{n}"))
    nodes.push(added(:ignorable, "note{n}", on: [:field("p{n}", "text")]))
  }

  nodes
}

fn around(take content: List<Node>, level: Level, id: Str) -> Node {
  on: Dependency = match level.need {
    :the_title => :content("title")
    :its_node => :node(id)
    :its_children => :children(id)
    :its_content => :content(id)
  }

  content.push(added(:ignorable, "{id}-note", on: [on]))
  match level.layer {
    :section => core(id, content)
    :known_wrapper => added(:wrapper, id, content, on: [on], extension: "known")
    :unknown_wrapper => added(:wrapper, id, content, on: [on])
    :divisible_wrapper => divisible(id, content, [on])
    :known_ignorable => added(:ignorable, id, content, on: [on], extension: "known")
    :unknown_ignorable => added(:ignorable, id, content, on: [on])
    :chosen_alternative => choice(id, [
      added(:alternative, "{id}-a", content, on: [on], extension: "known"),
      fallback("{id}-f", []),
    ])
    :chosen_fallback =>
      choice(id, [added(:alternative, "{id}-a", on: [on]), fallback("{id}-f", content)])
  }
}

pub fn edited(take view: Node, kind: Edit) -> Node {
  match kind {
    :change_title => view.children[0].name = "changed"
    :change_body => _ = view.change("p{width - 1}", (edit node) => { node.name = "changed" })
    :split_body => if view.children.size > 2 { view.children.swap(0, 2) }
    :remove_body => view.children.truncate(1)
    :remove_wrappers => {
      for child in replace(edit view.children, []) { add_unwrapped(child, edit view.children) }
    }
  }

  view.fields["saved"] = "today"
  view
}

fn add_unwrapped(node: Node, edit row: List<Node>) {
  if node.role() != :wrapper { return row.push(node) }
  for child in node.children { add_unwrapped(child, edit row) }
}

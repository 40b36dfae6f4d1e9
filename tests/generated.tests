// Makes random documents and edits. There are few ids, extensions and values, so that dependencies
// and edits often meet.

import extensible { Addition, Dependency, Kind, Node, Role }
import random

pub const extensions: List<Text> = ["a", "b", "c"]
const names: List<Text> = ["", "paragraph", "heading"]
const field_names: List<Text> = ["text", "color"]
const values: List<Text> = ["", "red", "blue"]

pub type Maker { rng: random.Rng, count: Int = 0 }

pub fn Maker.new(seed: u64) -> Maker { Maker { rng: random.new(seed) } }

pub fn Maker.below(edit self, limit: Int) -> Int { @rng.below(limit) }

pub fn Maker.known(edit self) -> List<Text> { extensions.filter(_ => @below(2) == 0) }

fn Maker.one_of(edit self, words: [Text]) -> Text { words[@below(words.size)] }

pub fn Maker.document(edit self) -> Node { @holding(@nodes(3, 5)) }

// Returns a new node, with some name and fields.
fn Maker.holding(edit self, take children: List<Node>, take kind: Kind = :core) -> Node {
  @count += 1
  var node = Node { id: "n{@count}", name: @one_of(names), kind, children }
  for _ in 0..@below(3) { node.fields[@one_of(field_names)] = @one_of(values) }
  node
}

fn Maker.nodes(edit self, depth: Int, most: Int = 3) -> List<Node> {
  if depth < 0 { return [] }
  List.filled_by(@below(most + 1), _ => @node(depth - 1))
}

fn Maker.node(edit self, depth: Int) -> Node {
  match @below(20) {
    0 => @holding(@nodes(depth), @addition(if @below(3) == 0 { :alternative } else { :essential }))
    1..=4 => @holding(@nodes(depth), @addition(:ignorable))
    5..=8 => @holding(@nodes(depth), @addition(:wrapper))
    9..=11 => {
      var options =
        List.filled_by(1 + @below(2), _ => @holding(@nodes(depth), @addition(:alternative)))
      if @below(8) > 0 { options.push(@holding(@nodes(max(depth, 0)), :fallback)) }
      @holding(options, :choice)
    }
    else => @holding(@nodes(depth))
  }
}

fn Maker.addition(edit self, role: Role, needs: [Text] = extensions) -> Kind {
  :addition(Addition {
    extension: @one_of(needs),
    role,
    depends_on: List.filled_by(@below(3), _ => @dependency()),
    also_needs: if @below(6) == 0 { [@one_of(needs)] } else { [] },
  })
}

// Its node may come later in the document, be made by an edit, or never exist.
fn Maker.any_id(edit self) -> Text { "n{1 + @below(@count + 6)}" }

fn Maker.dependency(edit self) -> Dependency {
  id = @any_id()
  match @below(4) {
    0 => :node(id)
    1 => :field(id, @one_of(field_names))
    2 => :children(id)
    else => :content(id)
  }
}

// Makes one edit somewhere in a view. A few of them are ones that have to be refused.
pub fn Maker.change(edit self, edit view: Node, known: [Text]) {
  needs = if known.is_empty() or @below(8) == 0 { extensions[..] } else { known }
  target = @id_in(view)
  _ = view.change(target, (edit node) => @change_node(edit node, needs))

  match @below(16) {
    0..=3 => if @remove(edit view) is some(node) { @insert(edit view, node) }
    4 => @replace_root(edit view)
    else => {}
  }
}

fn Maker.change_node(edit self, edit node: Node, needs: [Text]) {
  match @below(20) {
    0..=2 => node.fields[@one_of(field_names)] = @one_of(values)
    3 | 4 => _ = node.fields.swap_remove(@one_of(field_names))
    5 => node.name = @one_of(names)
    6..=8 => _ = @remove(edit node)
    9 | 10 => node.children.reverse()
    11..=16 => @surround(edit node, needs)
    17 | 18 => if node.role() is some(role) { node.kind = @addition(role, needs) }
    else => if @below(2) == 0 {
      node.children.push(Node { id: @any_id() })
    } else {
      node.kind = if @below(2) == 0 { :core } else { @addition(:wrapper, needs) }
    }
  }
}

// Replaces a run of children, which is often empty, with a new node that holds them.
fn Maker.surround(edit self, edit parent: Node, needs: [Text]) {
  start = @below(parent.children.size + 1)
  end = min(start + @below(3), parent.children.size)
  content = copy parent.children[start..end]
  node = match @below(5) {
    0 | 1 => @holding(content)
    2 | 3 => @holding(content, @addition(Role.all[@below(Role.all.size)], needs))
    else => @choice_around(content, needs)
  }

  parent.children.remove_range(start, end)
  parent.children.insert(start, node)
}

// Content that's only alternatives becomes options of the choice, and any other its fallback.
fn Maker.choice_around(edit self, content: [Node], needs: [Text]) -> Node {
  first = @holding(@nodes(0), @addition(:alternative, needs))
  if content.all(node => node.role() == :alternative) {
    return @holding([first] + content, :choice)
  }

  @holding([first, @holding(copy content, :fallback)], :choice)
}

// The new root is the old one under another id, or a new node around it, or a node from inside it.
fn Maker.replace_root(edit self, edit view: Node) {
  match @below(3) {
    0 => view = @holding(view.children)
    1 => view = @holding([view])
    else => if @remove(edit view) is some(node) {
      rest = replace(edit view, node)
      if @below(2) == 0 { @insert(edit view, rest) }
    }
  }
}

fn Maker.id_in(edit self, node: Node) -> Text {
  if node.children.is_empty() or @below(3) == 0 { return node.id }
  @id_in(node.children[@below(node.children.size)])
}

fn Maker.insert(edit self, edit view: Node, node: Node) {
  target = @id_in(view)
  _ = view.change(target, (edit parent) => {
    parent.children.insert(@below(parent.children.size + 1), node)
  })
}

fn Maker.remove(edit self, edit node: Node) -> Node? {
  if node.children.is_empty() { return none }
  at = @below(node.children.size)
  if @below(2) == 0 and @remove(edit node.children[at]) is some(removed) { return removed }
  node.children.remove(at)
}

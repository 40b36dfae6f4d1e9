// Makes random documents and edits. There are few ids, extensions and values, so that dependencies
// and edits often meet.

import extensible { Addition, Dependency, Node, Role }
import random

pub const extensions: List<Text> = ["a", "b", "c"]

pub type Maker { rng: random.Rng, count: Int = 0 }

pub fn Maker.new(seed: u64) -> Maker { Maker { rng: random.new(seed) } }

pub fn Maker.below(edit self, limit: Int) -> Int { @rng.below(limit) }

pub fn Maker.known(edit self) -> List<Text> { extensions.filter(_ => @below(2) == 0) }

pub fn Maker.document(edit self) -> Node { Node { id: @new_id(), children: @nodes(3, 5) } }

fn Maker.new_id(edit self) -> Text {
  @count += 1
  "n{@count}"
}

fn Maker.nodes(edit self, depth: Int, most: Int = 3) -> List<Node> {
  if depth < 0 { return [] }
  List.filled_by(@below(most + 1), _ => @node(depth - 1))
}

fn Maker.node(edit self, depth: Int) -> Node {
  match @below(20) {
    0 => @addition(if @below(3) == 0 { :alternative } else { :essential }, depth)
    1..=4 => @addition(:ignorable, depth)
    5..=8 => @addition(:wrapper, depth)
    9..=11 => {
      id = @new_id()
      var options = List.filled_by(1 + @below(2), _ => @addition(:alternative, depth))
      if @below(8) > 0 {
        options.push(Node { id: @new_id(), kind: :fallback, children: @nodes(max(depth, 0)) })
      }

      Node { id, kind: :choice, children: options }
    }
    else => Node { id: @new_id(), children: @nodes(depth) }
  }
}

fn Maker.addition(edit self, role: Role, depth: Int) -> Node {
  addition = Addition {
    extension: extensions[@below(3)],
    role,
    depends_on: List.filled_by(@below(3), _ => @dependency()),
    also_needs: if @below(6) == 0 { [extensions[@below(3)]] } else { [] },
  }

  Node { id: @new_id(), kind: :addition(addition), children: @nodes(depth) }
}

// The target may come later in the document, be made by an edit, or never exist.
fn Maker.dependency(edit self) -> Dependency {
  id = "n{1 + @below(@count + 6)}"
  match @below(4) {
    0 => :node(id)
    1 => :field(id, "text")
    2 => :children(id)
    else => :content(id)
  }
}

// Makes one edit somewhere in a view.
pub fn Maker.change(edit self, edit view: Node) {
  match @below(8) {
    0 | 1 => @somewhere(edit view, (edit node) => { node.fields["text"] = "again" })
    2 => @somewhere(edit view, (edit node) => { node.name = "renamed" })
    3 => @insert(edit view, Node { id: @new_id() })
    4 => _ = @remove(edit view)
    5 => @somewhere(edit view, (edit node) => node.children.reverse())
    else => if @remove(edit view) is some(node) { @insert(edit view, node) }
  }
}

fn Maker.somewhere(edit self, edit node: Node, change: fn(edit Node)) {
  if node.children.is_empty() or @below(3) == 0 { return change(edit node) }
  @somewhere(edit node.children[@below(node.children.size)], change)
}

fn Maker.insert(edit self, edit view: Node, node: Node) {
  pick = @below(1000)
  @somewhere(edit view, (edit parent) => {
    parent.children.insert(pick % (parent.children.size + 1), node)
  })
}

fn Maker.remove(edit self, edit node: Node) -> Node? {
  if node.children.is_empty() { return none }
  at = @below(node.children.size)
  if @below(2) == 0 and @remove(edit node.children[at]) is some(removed) { return removed }
  node.children.remove(at)
}

// What the families of random documents and edits in this folder share. There are few ids,
// extensions and values, so that dependencies and edits often meet.

import extensible { Addition, Dependency, Kind, Node, Role }
import random
import /tests/model

pub const extensions: List<Text> = ["a", "b", "c"]
pub const names: List<Text> = ["", "paragraph", "heading"]
pub const field_names: List<Text> = ["text", "color"]
pub const values: List<Text> = ["", "red", "blue"]

pub type Maker { rng: random.Rng, count: Int = 0 }

pub fn Maker.new(seed: u64) -> Maker { Maker { rng: random.new(seed) } }

pub fn Maker.below(edit self, limit: Int) -> Int { @rng.below(limit) }

pub fn Maker.known(edit self) -> List<Text> { extensions.filter(_ => @below(2) == 0) }

pub fn Maker.one_of(edit self, words: [Text]) -> Text { words[@below(words.size)] }

// Its node may come later in the document, be made by an edit, or never exist.
pub fn Maker.any_id(edit self) -> Text { "n{1 + @below(@count + 6)}" }

// Returns a new node, with some name and fields.
pub fn Maker.holding(edit self, take children: List<Node>, take kind: Kind = :core) -> Node {
  @count += 1
  var node = Node { id: "n{@count}", name: @one_of(names), kind, children }
  for _ in 0..@below(3) { node.fields[@one_of(field_names)] = @one_of(values) }
  node
}

pub fn Maker.addition(edit self, role: Role, needs: [Text] = extensions) -> Kind {
  :addition(Addition {
    extension: @one_of(needs),
    role,
    depends_on: List.filled_by(@below(3), _ => @dependency()),
    also_needs: if @below(6) == 0 { [@one_of(needs)] } else { [] },
  })
}

// Few of these declare anything, so that they're seldom stale for that reason.
pub fn Maker.light_addition(edit self, role: Role, extension: Str) -> Kind {
  :addition(Addition {
    extension,
    role,
    depends_on: if @below(6) == 0 { [@dependency()] } else { [] },
  })
}

fn Maker.dependency(edit self) -> Dependency {
  id = @any_id()
  match @below(4) {
    0 => :node(id)
    1 => :field(id, @one_of(field_names))
    2 => :children(id)
    else => :content(id)
  }
}

// Makes most of a document's wrappers divisible.
pub fn Maker.make_divisible(edit self, edit node: Node) {
  if node.kind is :addition(addition) and @below(3) > 0 {
    node.kind = :addition(Addition { ..addition, divisible: true })
  }

  for edit child in node.children { @make_divisible(edit child) }
}

pub fn Maker.id_in(edit self, node: Node) -> Text {
  if node.children.is_empty() or @below(3) == 0 { return node.id }
  @id_in(node.children[@below(node.children.size)])
}

pub fn Maker.insert(edit self, edit view: Node, node: Node) {
  target = @id_in(view)
  _ = view.change(target, (edit parent) => {
    parent.children.insert(@below(parent.children.size + 1), node)
  })
}

pub fn Maker.remove(edit self, edit node: Node) -> Node? {
  if node.children.is_empty() { return none }
  at = @below(node.children.size)
  if @below(2) == 0 and @remove(edit node.children[at]) is some(removed) { return removed }
  node.children.remove(at)
}

// Gives some nodes an origin in the view, whether or not they're new.
pub fn Maker.origins(edit self, view: Node, edited: Node) -> Map<Text, Text> {
  var origins = Map<Text, Text>()
  for id in model.ids(edited) {
    if @below(3) == 0 { origins[id] = @one_of(model.ids(view)) }
  }

  origins
}

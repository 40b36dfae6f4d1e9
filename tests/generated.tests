// Makes random documents and edits. There are few ids, extensions and values, so that dependencies
// and edits often meet.

import extensible { Addition, Dependency, Kind, Node, Role }
import random
import ./model

pub const extensions: List<Text> = ["a", "b", "c"]
const names: List<Text> = ["", "paragraph", "heading"]
const field_names: List<Text> = ["text", "color"]
const values: List<Text> = ["", "red", "blue"]

pub type Maker { rng: random.Rng, count: Int = 0 }

pub fn Maker.new(seed: u64) -> Maker { Maker { rng: random.new(seed) } }

pub fn Maker.below(edit self, limit: Int) -> Int { @rng.below(limit) }

pub fn Maker.known(edit self) -> List<Text> { extensions.filter(_ => @below(2) == 0) }

fn Maker.one_of(edit self, words: [Text]) -> Text { words[@below(words.size)] }

pub fn Maker.document(edit self) -> Node { @holding(@nodes(3, 5)) }

// Returns a new node, with some name and fields.
fn Maker.holding(edit self, take children: List<Node>, take kind: Kind = :core) -> Node {
  @count += 1
  var node = Node { id: "n{@count}", name: @one_of(names), kind, children }
  for _ in 0..@below(3) { node.fields[@one_of(field_names)] = @one_of(values) }
  node
}

fn Maker.nodes(edit self, depth: Int, most: Int = 3) -> List<Node> {
  if depth < 0 { return [] }
  List.filled_by(@below(most + 1), _ => @node(depth - 1))
}

fn Maker.node(edit self, depth: Int) -> Node {
  match @below(20) {
    0 => @holding(@nodes(depth), @addition(if @below(3) == 0 { :alternative } else { :essential }))
    1..=4 => @holding(@nodes(depth), @addition(:ignorable))
    5..=8 => @holding(@nodes(depth), @addition(:wrapper))
    9..=11 => {
      var options =
        List.filled_by(1 + @below(2), _ => @holding(@nodes(depth), @addition(:alternative)))
      if @below(8) > 0 { options.push(@holding(@nodes(max(depth, 0)), :fallback)) }
      @holding(options, :choice)
    }
    else => @holding(@nodes(depth))
  }
}

fn Maker.addition(edit self, role: Role, needs: [Text] = extensions) -> Kind {
  :addition(Addition {
    extension: @one_of(needs),
    role,
    depends_on: List.filled_by(@below(3), _ => @dependency()),
    also_needs: if @below(6) == 0 { [@one_of(needs)] } else { [] },
  })
}

// Its node may come later in the document, be made by an edit, or never exist.
fn Maker.any_id(edit self) -> Text { "n{1 + @below(@count + 6)}" }

fn Maker.dependency(edit self) -> Dependency {
  id = @any_id()
  match @below(4) {
    0 => :node(id)
    1 => :field(id, @one_of(field_names))
    2 => :children(id)
    else => :content(id)
  }
}

// Makes one edit somewhere in a view. A few of them are ones that have to be refused.
pub fn Maker.change(edit self, edit view: Node, known: [Text]) {
  needs = if known.is_empty() or @below(8) == 0 { extensions[..] } else { known }
  target = @id_in(view)
  _ = view.change(target, (edit node) => @change_node(edit node, needs))

  match @below(16) {
    0..=3 => if @remove(edit view) is some(node) { @insert(edit view, node) }
    4 => @replace_root(edit view)
    else => {}
  }
}

fn Maker.change_node(edit self, edit node: Node, needs: [Text]) {
  match @below(20) {
    0..=2 => node.fields[@one_of(field_names)] = @one_of(values)
    3 | 4 => _ = node.fields.swap_remove(@one_of(field_names))
    5 => node.name = @one_of(names)
    6..=8 => _ = @remove(edit node)
    9 | 10 => node.children.reverse()
    11..=16 => @surround(edit node, needs)
    17 | 18 => if node.role() is some(role) { node.kind = @addition(role, needs) }
    else => if @below(2) == 0 {
      node.children.push(Node { id: @any_id() })
    } else {
      node.kind = if @below(2) == 0 { :core } else { @addition(:wrapper, needs) }
    }
  }
}

// Replaces a run of children, which is often empty, with a new node that holds them.
fn Maker.surround(edit self, edit parent: Node, needs: [Text]) {
  start = @below(parent.children.size + 1)
  end = min(start + @below(3), parent.children.size)
  content = copy parent.children[start..end]
  node = match @below(5) {
    0 | 1 => @holding(content)
    2 | 3 => @holding(content, @addition(Role.all[@below(Role.all.size)], needs))
    else => @choice_around(content, needs)
  }

  parent.children.remove_range(start, end)
  parent.children.insert(start, node)
}

// Content that's only alternatives becomes options of the choice, and any other its fallback.
fn Maker.choice_around(edit self, content: [Node], needs: [Text]) -> Node {
  first = @holding(@nodes(0), @addition(:alternative, needs))
  if content.all(node => node.role() == :alternative) {
    return @holding([first] + content, :choice)
  }

  @holding([first, @holding(copy content, :fallback)], :choice)
}

// The new root is the old one under another id, or a new node around it, or a node from inside it.
fn Maker.replace_root(edit self, edit view: Node) {
  match @below(3) {
    0 => view = @holding(view.children)
    1 => view = @holding([view])
    else => if @remove(edit view) is some(node) {
      rest = replace(edit view, node)
      if @below(2) == 0 { @insert(edit view, rest) }
    }
  }
}

fn Maker.id_in(edit self, node: Node) -> Text {
  if node.children.is_empty() or @below(3) == 0 { return node.id }
  @id_in(node.children[@below(node.children.size)])
}

fn Maker.insert(edit self, edit view: Node, node: Node) {
  target = @id_in(view)
  _ = view.change(target, (edit parent) => {
    parent.children.insert(@below(parent.children.size + 1), node)
  })
}

pub fn Maker.remove(edit self, edit node: Node) -> Node? {
  if node.children.is_empty() { return none }
  at = @below(node.children.size)
  if @below(2) == 0 and @remove(edit node.children[at]) is some(removed) { return removed }
  node.children.remove(at)
}

// The documents above seldom have one wrapper inside another, so these are mostly wrappers and
// choices. They're for a reader that knows only "a".
pub fn Maker.wrapped_document(edit self) -> Node { @holding(@wrapped_nodes(4)) }

fn Maker.wrapped_nodes(edit self, depth: Int) -> List<Node> {
  if depth < 0 { return [] }
  List.filled_by(if @below(8) == 0 { 0 } else { 1 + @below(2) }, _ => @wrapped_node(depth - 1))
}

fn Maker.wrapped_node(edit self, depth: Int) -> Node {
  children = @wrapped_nodes(depth)
  match @below(16) {
    0..=4 => @holding(children, @light_addition(:wrapper, "a"))
    5..=7 => @holding(children, @light_addition(:wrapper, "b"))
    8 | 9 => @holding(children, @light_addition(:ignorable, @one_of(["a", "a", "b"])))
    10..=12 => {
      alternative = @holding(@wrapped_nodes(0), @light_addition(:alternative, "b"))
      if @below(3) > 0 {
        return @holding([alternative, @holding(children, :fallback)], :choice)
      }

      @holding([@holding(children, @light_addition(:alternative, "a")), alternative], :choice)
    }
    else => @holding(if @below(2) == 0 { children } else { [] })
  }
}

// Makes most of a document's wrappers divisible.
pub fn Maker.make_divisible(edit self, edit node: Node) {
  if node.kind is :addition(addition) and @below(3) > 0 {
    node.kind = :addition(Addition { ..addition, divisible: true })
  }

  for edit child in node.children { @make_divisible(edit child) }
}

// These are mostly unknown wrappers, with core nodes and notes in and around each. They're for a
// reader that knows only "a".
pub fn Maker.marked_document(edit self) -> Node { @holding(@marked_nodes(3) + [@holding([])]) }

fn Maker.marked_nodes(edit self, depth: Int) -> List<Node> {
  List.filled_by(1 + @below(3), _ => match @below(if depth > 0 { 12 } else { 4 }) {
    0 => @holding([], @light_addition(:ignorable, "b"))
    1..=3 => @holding([])
    4 => @holding(@marked_nodes(depth - 1))
    5 => @wrapped_node(0)
    else => {
      children = @marked_nodes(depth - 1)
      @holding(
        children,
        if @below(3) == 0 { @addition(:wrapper, ["b"]) } else { @light_addition(:wrapper, "b") },
      )
    }
  })
}

// Makes one edit, which usually moves a node, or puts a new one among the others.
pub fn Maker.shuffle(edit self, edit view: Node) {
  match @below(8) {
    0 => @change(edit view, ["a"])
    1 => @insert(edit view, Node { id: "{@any_id()}-{2 + @below(2)}" })
    2 | 3 => @insert(edit view, @holding([]))
    4 => if @remove(edit view) is some(node) {
      @insert(edit view, @holding([node], @light_addition(:wrapper, "a")))
    }
    5 => @surround(edit view, ["a"])
    else => if @remove(edit view) is some(node) { @insert(edit view, node) }
  }
}

// Puts new nodes in many places, so that ordinary wrappers often take in one that's unmarked.
pub fn Maker.sprinkle(edit self, edit node: Node) {
  for edit child in node.children { @sprinkle(edit child) }
  for at in reverse 1..node.children.size {
    if @below(4) > 0 { continue }
    node.children.insert(
      at,
      if @below(2) == 0 { @holding([]) } else { @holding([], @light_addition(:ignorable, "a")) },
    )
  }
}

// These have notes on nodes all over the document, in holders that a reader can remove. They're for
// a reader that knows only "a".
pub fn Maker.noted_document(edit self) -> Node {
  var document = @holding(@noted_nodes(3) + @noted_nodes(2))
  @give_subjects(edit document, model.ids(document))
  document
}

fn Maker.noted_nodes(edit self, depth: Int) -> List<Node> {
  List.filled_by(1 + @below(3), _ => match @below(if depth > 0 { 13 } else { 4 }) {
    0 | 1 => @holding([], @light_addition(:ignorable, "b"))
    2 | 3 => @holding([])
    4..=6 => @holding(@noted_nodes(depth - 1))
    7 => @holding(@noted_nodes(depth - 1), @light_addition(:wrapper, "a"))
    8 => @wrapped_node(0)
    9 => @holding(@noted_nodes(depth - 1), @addition(:wrapper, ["b"]))
    else => @holding(@noted_nodes(depth - 1), @light_addition(:wrapper, "b"))
  })
}

fn Maker.give_subjects(edit self, edit node: Node, ids: [Text]) {
  if node.kind is :addition(addition) and addition.role == :ignorable {
    on = List.filled_by(1 + @below(3), _ => Dependency.node(@one_of(ids)))
    node.kind = :addition(Addition { ..addition, depends_on: addition.depends_on + on })
  }

  for edit child in node.children { @give_subjects(edit child, ids) }
}

// Removes some nodes and leaves their children in their place, and may make one other edit.
pub fn Maker.dissolve(edit self, edit view: Node) {
  kept = view.all().filter(node => node.children.is_empty() or @below(3) > 0).map(node => node.id)
  view.children = view.children.flat_map(child => model.only(child, kept))
  match @below(4) {
    0 => @sprinkle(edit view)
    1 | 2 => @shuffle(edit view)
    else => {}
  }
}

// Gives some nodes an origin in the view, whether or not they're new.
pub fn Maker.origins(edit self, view: Node, edited: Node) -> Map<Text, Text> {
  var origins = Map<Text, Text>()
  for id in model.ids(edited) {
    if @below(3) == 0 { origins[id] = @one_of(model.ids(view)) }
  }

  origins
}

// Few of these declare anything, so that they're seldom stale for that reason.
fn Maker.light_addition(edit self, role: Role, extension: Str) -> Kind {
  :addition(Addition {
    extension,
    role,
    depends_on: if @below(6) == 0 { [@dependency()] } else { [] },
  })
}

// Makes one edit, which is usually to a wrapper or an ignorable addition, and keeps its children.
pub fn Maker.rewrap(edit self, edit view: Node) {
  additions = view.all()
    .filter(node => node.role() == :wrapper or node.role() == :ignorable)
    .map(node => node.id)
  if additions.is_empty() or @below(5) == 0 { return @change(edit view, ["a"]) }

  id = @one_of(additions)
  parent = model.parent(view, id) else return
  _ = view.change(copy parent.id, (edit node) => {
    // An earlier edit may have given the parent's id to another node too, which has to be refused.
    at = node.children.find_where(child => child.id == id) else return
    @rewrap_child(edit node.children, at)
  })
}

fn Maker.rewrap_child(edit self, edit row: List<Node>, at: Int) {
  var node = row.remove(at), start = at
  match @below(8) {
    0 => node.fields["address"] = @one_of(values)
    1 => node = @holding([node], @light_addition(:wrapper, "a"))

    // It's removed, and its children stay.
    2 | 3 => return insert_all(edit row, at, node.children)

    // It changes places with its first child.
    4 => if not node.children.is_empty() {
      var inner = node.children.remove(0)
      insert_all(edit node.children, 0, replace(edit inner.children, []))
      inner.children.push(node)
      node = inner
    }

    // It lets go of its children, and goes around some run of the row.
    else => {
      insert_all(edit row, at, replace(edit node.children, []))
      start = @below(row.size + 1)
      end = start + @below(row.size - start + 1)
      node.children = copy row[start..end]
      row.remove_range(start, end)
    }
  }

  row.insert(start, node)
}

fn insert_all(edit row: List<Node>, at: Int, nodes: [Node]) { row = row[..at] + nodes + row[at..] }

// These are paragraphs of formatted text, for a reader that knows only "a". The parts that show it
// nothing are named "hidden". With `has_frames`, some text is in unknown wrappers and choices.
pub fn Maker.formatted_document(edit self, has_frames: Bool) -> Node {
  @holding(List.filled_by(1 + @below(2), _ => @holding(@formatted_text(3, has_frames))))
}

// Each of these has a core node, so a frame around it stays among the others.
fn Maker.formatted_text(edit self, depth: Int, has_frames: Bool) -> List<Node> {
  var row = List.filled_by(1 + @below(3), _ => @formatted_node(depth, has_frames))
  if not row.any(has_text) { row.insert(@below(row.size + 1), @holding([])) }
  row
}

fn Maker.formatted_node(edit self, depth: Int, has_frames: Bool) -> Node {
  match @below(if depth == 0 { 6 } else if has_frames { 13 } else { 9 }) {
    0 | 1 => @holding([])
    2 => @holding([], bare(:ignorable, "a"))
    3 => Node { ..@holding([], bare(:ignorable, "b")), name: "hidden" }
    4 => Node { ..@holding([], bare(:wrapper, "b")), name: "hidden" }
    5 => Node { ..@fallback_choice([]), name: "hidden" }
    6 | 7 => @holding(@formatted_text(depth - 1, has_frames), bare(:wrapper, "a"))
    8 => {
      row = List.filled_by(@below(3), _ => @formatted_node(depth - 1, has_frames))
      @holding(row, bare(:wrapper, "a"))
    }
    9 => @fallback_choice(@formatted_text(depth - 1, has_frames))
    else => @holding(@formatted_text(depth - 1, has_frames), bare(:wrapper, "b"))
  }
}

fn Maker.fallback_choice(edit self, take content: List<Node>) -> Node {
  @holding([@holding([], bare(:alternative, "b")), @holding(content, :fallback)], :choice)
}

fn bare(role: Role, extension: Str) -> Kind { :addition(Addition { extension, role }) }

fn has_text(node: Node) -> Bool { node.all().any(each => each.kind is :core) }

// Adds, removes or resizes a known wrapper in one paragraph, and leaves all else in order.
pub fn Maker.reformat(edit self, edit view: Node) {
  edit paragraph = view.children[@below(view.children.size)]
  var wrapper = @holding([], bare(:wrapper, "a"))
  if @below(3) > 0 and @any_with_role(paragraph, :wrapper) is some(found) {
    paragraph = without(paragraph, found.id)
    if @below(3) == 0 { return }
    wrapper = found
  }

  parent = (@any_with_role(paragraph, :wrapper) else paragraph).id
  _ = paragraph.change(if @below(2) == 0 { parent } else { copy paragraph.id }, (edit node) => {
    start = @below(node.children.size + 1)
    end = start + @below(node.children.size - start + 1)
    wrapper.children = copy node.children[start..end]
    if not has_text(wrapper) { return }
    node.children.remove_range(start, end)
    node.children.insert(start, wrapper)
  })
}

// Adds, removes or moves an ignorable addition.
pub fn Maker.recomment(edit self, edit view: Node) {
  var comment = @holding([], bare(:ignorable, "a"))
  if @below(4) > 0 and @any_with_role(view, :ignorable) is some(found) {
    view = without(view, found.id)
    if @below(4) == 0 { return }
    comment = found
  }

  edit paragraph = view.children[@below(view.children.size)]
  parent = (@any_with_role(paragraph, :wrapper) else paragraph).id
  _ = paragraph.change(if @below(2) == 0 { parent } else { copy paragraph.id }, (edit node) => {
    node.children.insert(@below(node.children.size + 1), comment)
  })
}

// Removes a core node, if there's one that had another beside it.
pub fn Maker.cut_word(edit self, edit view: Node, original: Node) {
  words = model.nodes(original)[1..].flat_map(parent => {
    row = parent.children.filter(child => child.kind is :core)
    if row.size > 1 { row } else { [] }
  })

  if not words.is_empty() { view = without(view, words[@below(words.size)].id) }
}

fn Maker.any_with_role(edit self, root: Node, role: Role) -> Node? {
  found = model.nodes(root).filter(node => node.role() == role)
  if found.is_empty() { none } else { found[@below(found.size)] }
}

fn without(root: Node, id: Str) -> Node {
  model.only(root, model.ids(root).filter(each => each != id))[0]
}

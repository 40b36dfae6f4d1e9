// Tries documents that are small, but shaped to be costly. A test counts CPU time in steps, so
// these limits don't depend on the machine.

import extensible { Addition, Dependency, Malformed, Node, Written, depth_limit }
import tasks { Limits }
import ./nested { Edit, Layer, Level, Need }
import /inner/samples { added, choice, core, divisible, fallback }

// Renames the root, and returns how many parts that drops.
fn save(document: Node, known: [Text], limits: Limits) -> Int {
  tasks.isolated(limits, () => {
    reading = extensible.open(document, known)
    written = reading.write_back(Node { ..reading.view, name: "renamed" })
    if written is :lossy(_, dropped) { dropped.size } else { 0 }
  })
}

test "the fallbacks of nested choices don't each copy the dependencies inside them" {
  on = List.filled_by(2_000, n => Dependency.node("missing{n}")) + [Dependency.node("doc")]
  var inner = added(:essential, "x", on: on), known: List<Text> = ["x"]
  for n in 0..500 {
    inner = choice("c{n}", [added(:alternative, "a{n}", [inner]), fallback("f{n}", [])])
    known.push("a{n}")
  }

  expect save(core("doc", [inner]), known, Limits { memory: 16 << 20 }) == 500
}

test "a node's children don't each copy its id" {
  parent = core("p".repeat(50_000), List.filled_by(2_000, n => core("p{n}")))
  document = core("doc", [parent, added(:ignorable, "x", on: [:node("doc")])])
  expect save(document, [], Limits { memory: 16 << 20 }) == 1
}

test "nested choices don't each compare the content inside them" {
  var content = List.filled_by(2_000, n => core("p{n}"))
  for n in 0..500 {
    content = [choice("c{n}", [added(:alternative, "a{n}"), fallback("f{n}", content)])]
  }

  expect save(core("doc", content), [], Limits { cpu: :total(100ms) }) == 0
}

test "nested wrappers that are stale don't each move the content inside them" {
  var content = List.filled_by(4_000, n => core("p{n}"))
  for n in 0..2_000 {
    content = [added(:wrapper, "w{n}", content, on: [:node("doc")])]
  }

  expect save(core("doc", content), [], Limits { cpu: :total(100ms) }) == 2_000
}

test "a wrapper's children aren't listed again by each wrapper inside it" {
  var content = List.filled_by(4_000, n => core("p{n}"))
  for n in 0..2_000 { content = [added(:wrapper, "w{n}", content)] }
  content.push(
    added(:ignorable, "x", on: List.filled_by(20, n => Dependency.children("w{1_980 + n}")))
  )
  expect save(core("doc", content), [], Limits { cpu: :total(100ms) }) == 0
}

// The limits are for each node. They don't allow for how deep it is, apart from README.md's one
// exception, which is the wrappers around it whose children or content something depends on.
fn expect_in_proportion(levels: [Level], edit_kind: Edit) {
  document = nested.document(levels)
  count = document.all().size
  each_node = 5us + 1us * nested.watched_wrappers(levels) / 4
  tasks.isolated(Limits { memory: count * 3_000, cpu: :total(each_node * count) }, () => {
    reading = extensible.open(document, ["known"])
    _ = reading.write_back(nested.edited(reading.view, edit_kind))
  })
}

test "the cost is in proportion to the size, whatever is nested" {
  set_time_limit(120s)
  expect_in_proportion([Level { layer: each(Layer.all), need: each(Need.all) }], each(Edit.all))
}

test "the cost is in proportion to the size, whatever is nested in what" (
  levels: [Level; 3],
  edit_kind: Edit,
) {
  set_time_limit(120s)
  expect_in_proportion(levels, edit_kind)
}

fn known_wrapper(id: Str, take children: List<Node>) -> Node {
  added(:wrapper, id, children, extension: "known")
}

// Where an edit puts the known wrappers that used to be around all of the body.
type Nesting = as_before | inside_out | emptied | removed

test "nested frames don't each look at the content that has left its known wrappers" {
  set_time_limit(120s)
  depth = 500
  width = 2_000
  var content = List.filled_by(width, n => known_wrapper("bold{n}", [core("p{n}")]))
  for n in 0..depth {
    content = [added(:wrapper, "secret{n}", [known_wrapper("link{n}", content)])]
  }

  // Each paragraph is taken out of its bold, and perhaps gets a parent of its own.
  has_own_parent = each(false, true)
  var body = List.filled_by(width, n => width - 1 - n).flat_map(n => {
    paragraph = if has_own_parent { core("new{n}", [core("p{n}")]) } else { core("p{n}") }
    [known_wrapper("bold{n}", []), paragraph]
  })

  nesting = each(Nesting.all)
  for n in 0..depth {
    match nesting {
      :as_before => body = [known_wrapper("link{n}", body)]
      :inside_out => body = [known_wrapper("link{depth - 1 - n}", body)]
      :emptied => body.push(known_wrapper("link{n}", []))
      :removed => {}
    }
  }

  document = core("doc", content)
  edited = core("doc", body)
  count = document.all().size
  written = tasks.isolated(Limits { memory: count * 3_000, cpu: :total(5us * count) }, () => {
    extensible.open(document, ["known"]).write_back(edited)
  })

  is_split = has_own_parent and nesting is :emptied | :removed
  expect (if written is :lossy(_, dropped) { dropped.size } else { 0 })
    == if is_split { depth } else { 0 }
}

test "nested choices don't each search for the link that was changed" {
  var content = List.filled_by(4_000, n => core("p{n}")) + [known_wrapper("link", [])]
  has_heading = each(false, true)
  for n in 0..500 {
    if has_heading { content.insert(0, core("heading{n}")) }
    content = [choice("c{n}", [added(:alternative, "a{n}"), fallback("f{n}", content)])]
  }

  document = core("doc", content)
  written = tasks.isolated(Limits { cpu: :total(5us * document.all().size) }, () => {
    reading = extensible.open(document, ["known"])
    var edited = copy reading.view
    _ = edited.change("link", (edit link) => { link.fields["address"] = "new" })
    reading.write_back(edited)
  })

  expect written is :lossy(_, dropped) and dropped.size == 500
}

// The limits are for each of `count` nodes.
fn written_within(count: Int, document: Node, edited: Node) -> Written {
  tasks.isolated(Limits { memory: count * 3_000, cpu: :total(5us * count) }, () => {
    extensible.open(document, ["known"]).write_back(edited)
  })
}

// Puts nodes inside this many divisible wrappers, each of which also holds a note.
fn marked(take content: List<Node>, depth: Int, on: [Dependency] = []) -> List<Node> {
  for n in 0..depth {
    content = [divisible("secret{n}", content + [added(:ignorable, "note{n}")], on)]
  }

  content
}

fn numbered(prefix: Str, count: Int) -> List<Node> {
  List.filled_by(count, n => core("{prefix}{n}"))
}

// Puts an unmarked node after each marked one.
fn alternating(count: Int) -> List<Node> {
  List.filled_by(2 * count, n => core("{if n % 2 == 0 { "p" } else { "x" }}{n / 2}"))
}

test "nested divisible wrappers don't each look at the nodes inside them" {
  set_time_limit(120s)
  document = core("doc", marked(numbered("p", 2_000), 500))
  var body = numbered("p", 2_000)
  if each(false, true) {
    body =
      body.map(node => if node.id is "p0" | "p1999" { node } else { core("new-{node.id}", [node]) })
  } else {
    for n in 0..500 { body = [core("new{n}", body)] }
  }

  expect written_within(document.all().size, document, core("doc", body)) is :lossless(_)
}

test "many pieces cost no more than the result that they're in" {
  set_time_limit(120s)
  document = core("doc", marked(numbered("p", 100), 100) + numbered("x", 100))
  written = written_within(100 * 100, document, core("doc", alternating(100)))
  expect written is :lossless(saved) and saved.all().size == 1 + 300 + 100 * 100
}

test "the pieces of wrappers that are stale or split are never built" {
  set_time_limit(120s)
  is_stale = each(false, true)
  content = marked(numbered("p", 1_001), 500, if is_stale { [:node("doc")] } else { [] })
  document = core("doc", content + numbered("x", 1_000))
  edited = core(
    if is_stale { "new" } else { "p1000" },
    [Node { id: "doc", name: "renamed" }] + alternating(1_000),
  )
  written = written_within(document.all().size, document, edited)
  expect written is :lossy(_, dropped) and dropped.size == 500
}

test "nor are they if the last one would be too deep" {
  set_time_limit(120s)
  document = core("doc", marked(numbered("p", 1_001), 500) + numbered("x", 1_000))
  var deep = core("p1000")
  for n in 0..depth_limit - 500 { deep = core("new{n}", [deep]) }
  edited = core("doc", alternating(1_000) + [deep])
  expect written_within(edited.all().size, document, edited) fails Malformed {
    id: "p1000",
    flaw: :too_deep,
  }
}

test "a chain of wrappers that each shelter a node isn't followed one at a time" {
  set_time_limit(120s)
  count = 300
  document = core("doc", List.filled_by(count, n => {
    on = Dependency.content(if n == 0 { "doc" } else { "secret{n - 1}" })
    seal = added(:wrapper, "seal{n}", [core("a{n}"), core("b{n}")], on: [on])
    core("p{n}", [divisible("secret{n}", [seal]), known_wrapper("link{n}", [])])
  }))

  edited = Node {
    id: "doc",
    name: "renamed",
    children: List.filled_by(count, n => {
      core("p{n}", [
        core("a{n}"),
        known_wrapper("bold{n}", [known_wrapper("link{n}", [])]),
        core("b{n}"),
      ])
    }),
  }

  expect written_within(4 * document.all().size, document, edited) is :lossy(_, dropped)
    and dropped.size == count
}

// A holder of notes that are all on one node.
fn notes_on(subject: Str, count: Int) -> Node {
  core("holder", List.filled_by(count, n => added(:ignorable, "moved{n}", on: [:node(subject)])))
}

test "moved parts don't each pass the others, or each pass the pieces around their subject" {
  set_time_limit(120s)
  depth = each(0, 500)
  notes = notes_on(each("p", "x"), 2_000)
  content = if each(false, true) {
    marked([core("p"), notes], depth)
  } else {
    marked([core("p")], depth) + [notes]
  }

  document = core("doc", content + [core("x")])
  count = document.all().size
  expect written_within(count, document, core("doc", [core("p"), core("x")])) is :lossless(saved)
    and saved.all().size == count - 1
}

fn in_choices(take node: Node, depth: Int) -> Node {
  for n in 0..depth {
    node = choice("c{n}", [added(:alternative, "chart{n}"), fallback("f{n}", [node])])
  }

  core("doc", [node])
}

test "nested choices don't each compare a large node that was changed" {
  set_time_limit(120s)
  var large = core("a")
  if each(false, true) {
    for n in 0..200_000 { large.fields["field{n}"] = "" }
  } else {
    large.fields["text"] = "x".repeat(20_000_000)
  }

  var changed = copy large
  changed.fields[large.fields.keys()[large.fields.size - 1]].add("!")
  edited = core("doc", [changed])
  depth = each(1, 4_999)
  document = in_choices(large, depth)
  written = tasks.isolated(Limits { cpu: :total(50ms + 30us * depth) }, () => {
    extensible.open(document, []).write_back(edited)
  })

  expect written is :lossy(_, dropped)
    and dropped.map(each => each.part.id) == List.filled_by(depth, n => "chart{depth - 1 - n}")
}

// Which of a node's data is large.
type Bulk = many_fields | long_text | long_name | many_dependencies

// The two versions differ only at the very end of that data.
fn bulky(bulk: Bulk, version: Str) -> Node {
  var node = core("large")
  match bulk {
    :many_fields => {
      for n in 0..20_000 { node.fields["field{n}"] = "" }
      node.fields["last"] = version
    }
    :long_text => node.fields["text"] = "x".repeat(2_000_000) + version
    :long_name => node.name = "x".repeat(2_000_000) + version
    :many_dependencies => {
      on = List.filled(20_000, Dependency.node("title")) + [Dependency.node(version)]
      node.kind = :addition(Addition { extension: "known", role: :wrapper, depends_on: on })
    }
  }

  node
}

test "a large node is read only a few times, whatever it's nested in and whatever is edited" {
  set_time_limit(120s)
  bulk = each(Bulk.all)
  levels = [
    Level { layer: each(:chosen_fallback, :chosen_alternative), need: :its_content },
    Level { layer: each(Layer.all), need: :its_node },
  ]

  document = nested.around_all([core("first"), bulky(bulk, "old"), core("last")], levels)
  var edited = copy extensible.open(document, ["known"]).view
  _ = match each("first", "large", "last") {
    "large" => edited.change("large", (edit node) => { node = bulky(bulk, "new") })
    id => edited.change(id, (edit node) => { node.name = "changed" })
  }

  expect tasks.isolated(Limits { cpu: :total(20ms) }, () => {
    extensible.open(document, ["known"]).write_back(edited)
  }) succeeds
}

// What an edit does to a body that was inside many known wrappers.
type Rewrapping = take_off | renew | around_first | around_last | reverse_inside | move_comments

fn wrapped_in(prefix: Str, depth: Int, take content: List<Node>) -> List<Node> {
  for n in 0..depth { content = [known_wrapper("{prefix}{n}", content)] }
  content
}

fn comment(n: Int) -> Node { added(:ignorable, "comment{n}", extension: "known") }

test "hidden parts don't each pass the wrappers or the new nodes between their neighbors" {
  set_time_limit(120s)
  (depth, width) = (400, 800)
  is_marked = each(false, true)
  var content = List
    .filled_by(width, n => {
      notes: List<Node> = [comment(n), added(:ignorable, "aside{n}")]
      [core("p{n}"), added(:ignorable, "note{n}")]
        + if is_marked { [divisible("own{n}", notes)] } else { notes }
    })
    .join([])

  for n in 0..depth {
    content = [added(:ignorable, "before{n}")] + content + [added(:ignorable, "after{n}")]
    content = [
      known_wrapper("bold{n}", if is_marked { [divisible("secret{n}", content)] } else { content }),
    ]
  }

  words = numbered("p", width)
  (first, last, new) = (words[0], words[width - 1], numbered("new", width))
  body = match each(Rewrapping.all) {
    :take_off => words
    :renew => wrapped_in("italic", depth, new + words)
    :around_first => wrapped_in("bold", depth, [first] + new) + words[1..]
    :around_last => [first] + new + wrapped_in("bold", depth, [last])
    :reverse_inside => wrapped_in("italic", depth, words.reversed() + new)
    :move_comments =>
      wrapped_in("bold", depth, [first] + new + [last] + List.filled_by(width, n => comment(n)))
  }

  document = core("doc", content)
  written = written_within(2 * document.all().size, document, core("doc", body))
  :lossless(saved) | :lossy(saved, _) = written
  expect saved.all().count(node => node.id.starts_with("note")) == width
}

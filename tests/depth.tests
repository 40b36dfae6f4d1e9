// Tries documents that are at the limit on depth, and far past it.

import extensible { Addition, Dependency, Kind, Malformed, Node, Role, depth_limit }

fn unknown(role: Role) -> Kind { :addition(Addition { extension: "x", role }) }

// Puts a node inside this many others. The one that's n levels above it has the id "{prefix}{n}".
fn buried(take node: Node, levels: Int, kind: Kind = :core, prefix: Str = "n") -> Node {
  for n in 1..=levels { node = Node { id: "{prefix}{n}", kind, children: [node] } }
  node
}

fn document(levels: Int, kind: Kind = :core) -> Node {
  Node { id: "doc", children: [buried(Node { id: "leaf" }, levels - 1, kind)] }
}

test "the deepest document can be opened, edited and written back" {
  set_time_limit(120s)
  var original = document(10_000, each(Kind.core, unknown(:wrapper)))
  count = Addition { extension: "x", role: :ignorable, depends_on: [:content("doc")] }
  original.children.push(Node { id: "count", kind: :addition(count) })
  reading = extensible.open(original, [])
  var edited = copy reading.view
  expect edited.change("leaf", (edit node) => { node.name = "changed" })

  :lossy(saved, dropped) = reading.write_back(edited) else panic("the count was kept")
  expect dropped.map(each => each.part.id) == ["count"]
  expect saved.all().size == 10_001 and saved.all()[10_000].name == "changed"
}

test "a deeper one is refused, even if the reader wouldn't see that far" {
  deep = document(each(10_001, 100_000), each(Kind.core, unknown(:ignorable)))
  expect extensible.open(deep, []) fails Malformed { flaw: :too_deep, .. }
}

test "an edit that's too deep is refused" {
  reading = extensible.open(document(1), [])
  expect reading.write_back(document(each(10_001, 100_000))) fails Malformed { flaw: :too_deep, .. }
}

test "an edit is refused if putting the wrappers back makes it too deep" {
  count = each(2, 12)
  wrapped = List.filled_by(count, n => {
    buried(Node { id: "p{n}" }, depth_limit - 1, unknown(:wrapper), "w{n}-")
  })

  // Each paragraph is moved into the next, and takes all of its wrappers along.
  var nested = List<Node>()
  for n in 0..count { nested = [Node { id: "p{n}", children: nested }] }
  reading = extensible.open(Node { id: "doc", children: wrapped }, [])
  edited = Node { id: "doc", children: nested }
  expect reading.write_back(edited) fails Malformed { flaw: :too_deep, .. }
}

test "an edit is accepted just as long as the hidden parts fit too" {
  hidden = buried(Node { id: "leaf" }, depth_limit - 3, unknown(:ignorable))
  reading =
    extensible.open(Node { id: "doc", children: [Node { id: "p", children: [hidden] }] }, [])

  fits = Node { id: "doc", children: [buried(Node { id: "p" }, 1, :core, "new")] }
  expect reading.write_back(fits) is :lossless(_)

  too_deep = Node { id: "doc", children: [buried(Node { id: "p" }, 2, :core, "new")] }
  expect reading.write_back(too_deep) fails Malformed { id: "leaf", flaw: :too_deep }
}

test "the deepest wrappers can be edited, whether or not the reader knows them" {
  set_time_limit(120s)
  known: Kind = :addition(Addition { extension: "known", role: :wrapper })
  inner = buried(Node { id: "leaf" }, depth_limit - 2, known)
  original = Node { id: "doc", children: [buried(inner, 1, unknown(:wrapper), "secret")] }
  reading = extensible.open(original, ["known"])
  edited = Node { id: "doc", children: [buried(Node { id: "leaf" }, depth_limit - 3, known)] }

  :lossless(saved) = reading.write_back(edited) else panic("the unknown wrapper was dropped")
  expect saved.children[0].id == "secret1" and saved.all().size == depth_limit
}

test "the deepest choices notice an edit to a wrapper inside them" {
  set_time_limit(120s)
  var node = Node { id: "link", kind: :addition(Addition { extension: "known", role: :wrapper }) }
  count = depth_limit / 2 - 1
  for n in 0..count {
    other = Node { id: "other{n}", kind: unknown(:alternative) }
    chosen = Node { id: "chosen{n}", kind: :fallback, children: [node] }
    node = Node { id: "choice{n}", kind: :choice, children: [other, chosen] }
  }

  reading = extensible.open(Node { id: "doc", children: [node] }, ["known"])
  var edited = copy reading.view
  edited.children[0].fields["address"] = "new"
  expect reading.write_back(edited) is :lossy(_, dropped) and dropped.size == count
}

const divisible: Kind = :addition(Addition { extension: "x", role: :wrapper, divisible: true })

test "the deepest divisible wrappers can be divided, and the deepest nodes can be in a piece" {
  set_time_limit(120s)
  (wrappers, others) = each((depth_limit - 1, 0), (1, depth_limit - 2))
  a = buried(Node { id: "a" }, others)
  inner = Node { id: "w0", kind: divisible, children: [a, Node { id: "b" }] }
  original = Node {
    id: "doc",
    children: [buried(inner, wrappers - 1, divisible, "w"), Node { id: "x" }],
  }

  edited = Node { id: "doc", children: [a, Node { id: "x" }, Node { id: "b" }] }
  expect extensible.open(original, []).write_back(edited) is :lossless(saved)
    and saved.all().size == 4 + others + 2 * wrappers
}

test "later pieces count toward the limit, even if they're stale" {
  set_time_limit(120s)
  on: List<Dependency> = each([], [:content("doc")])
  kind: Kind =
    :addition(Addition { extension: "x", role: :wrapper, depends_on: on, divisible: true })
  note = buried(Node { id: "leaf" }, each(0, 3), unknown(:ignorable))
  b = Node { id: "b" }
  inner = Node { id: "inner", kind, children: [Node { id: "a" }, b] }
  outer = Node { id: "outer", kind, children: [inner, note] }
  reading = extensible.open(Node { id: "doc", children: [outer] }, [])

  // Below the new nodes there's a piece of outer, and then a piece of inner and b, or else the
  // note.
  room = depth_limit - 1 - max(2, note.all().size)
  fits = Node { id: "doc", children: [Node { id: "a" }, buried(b, room, :core, "new")] }
  expect (reading.write_back(fits) is :lossless(_)) == on.is_empty()

  too_deep = Node { id: "doc", children: [Node { id: "a" }, buried(b, room + 1, :core, "new")] }
  expect reading.write_back(too_deep) fails Malformed { flaw: :too_deep, .. }
}

test "a hidden part in a marked node counts the pieces around that" {
  set_time_limit(120s)
  is_first = each(false, true)
  var children: List<Node> = [buried(Node { id: "leaf" }, 3, unknown(:ignorable)), Node { id: "a" }]
  if not is_first { children.reverse() }
  (holder, seen) = each(
    (Node { id: "w", kind: divisible, children }, Node { id: "a" }),
    (
      buried(Node { id: "p", children }, 1, divisible, "w"),
      Node { id: "p", children: [Node { id: "a" }] },
    ),
  )

  reading = extensible.open(Node { id: "doc", children: [holder] }, [])
  room = depth_limit - 4 - seen.all().size
  expect reading.write_back(Node { id: "doc", children: [buried(seen, room, :core, "new")] })
    is :lossless(_)
  expect reading.write_back(Node {
    id: "doc",
    children: [buried(seen, room + 1, :core, "new")],
  }) fails Malformed { id: "leaf", flaw: :too_deep }
}

// A holder of a note that's on "a", and has this many levels below it.
fn held_note(levels: Int) -> Node {
  kind: Kind = :addition(Addition { extension: "x", role: :ignorable, depends_on: [:node("a")] })
  note = Node { id: "note", kind, children: [buried(Node { id: "leaf" }, levels - 1)] }
  Node { id: "holder", children: [note] }
}

test "a moved part has to fit beside its subject, even if it's stale" {
  set_time_limit(120s)
  var content: List<Node> = [Node { id: "a" }, held_note(3)]
  pieces = each(0, 1)
  if pieces == 1 {
    content = [Node { id: "w", kind: divisible, children: content }]
  }

  reading = extensible.open(Node { id: "doc", children: content }, [])

  a = Node { id: "a", name: each("", "renamed") }
  room = depth_limit - 4 - pieces
  fits = Node { id: "doc", children: [buried(a, room, :core, "new")] }
  expect (reading.write_back(fits) is :lossless(_)) == a.name.is_empty()

  too_deep = Node { id: "doc", children: [buried(a, room + 1, :core, "new")] }
  expect reading.write_back(too_deep) fails Malformed { id: "leaf", flaw: :too_deep }
}

test "the later pieces around its subject count, even if they're stale" {
  set_time_limit(120s)
  marking = Addition {
    extension: "x",
    role: :wrapper,
    depends_on: [:node("holder")],
    divisible: true,
  }

  (a, b) = (Node { id: "a" }, Node { id: "b" })
  wrapper = Node { id: "w", kind: :addition(marking), children: [b, a, held_note(3)] }
  reading = extensible.open(Node { id: "doc", children: [wrapper] }, [])

  fits = Node { id: "doc", children: [b, buried(a, depth_limit - 5, :core, "new")] }
  expect reading.write_back(fits) is :lossy(_, dropped)
    and dropped.map(each => each.part.id) == ["w"]

  too_deep = Node { id: "doc", children: [b, buried(a, depth_limit - 4, :core, "new")] }
  expect reading.write_back(too_deep) fails Malformed { id: "leaf", flaw: :too_deep }
}

test "one that stays in its wrapper has to fit there too" {
  set_time_limit(120s)
  (a, b) = (Node { id: "a" }, Node { id: "b" })
  wrapper = Node { id: "w", kind: divisible, children: [b, held_note(3)] }
  reading = extensible.open(Node { id: "doc", children: [a, wrapper] }, [])

  fits = Node { id: "doc", children: [a, buried(b, depth_limit - 5, :core, "new")] }
  expect reading.write_back(fits) is :lossless(_)

  too_deep = Node { id: "doc", children: [a, buried(b, depth_limit - 4, :core, "new")] }
  expect reading.write_back(too_deep) fails Malformed { id: "leaf", flaw: :too_deep }
}

test "the deepest part can be refused a place beside the deepest subject" {
  set_time_limit(120s)
  a = buried(Node { id: "a" }, depth_limit - 1, each(Kind.core, divisible), "w")
  reading = extensible.open(Node { id: "doc", children: [a, held_note(depth_limit - 2)] }, [])
  edited = Node { id: "doc", children: [reading.view.children[0]] }
  expect reading.write_back(edited) fails Malformed { flaw: :too_deep, .. }
}

const formatting: Kind = :addition(Addition { extension: "known", role: :wrapper })

test "the deepest hidden part keeps its place when its word is made bold" {
  set_time_limit(120s)
  (a, b) = (Node { id: "a" }, Node { id: "b" })
  note = Node { id: "note", kind: unknown(:ignorable) }
  kind = each(Kind.core, formatting, unknown(:wrapper), divisible)
  inner = buried(Node { id: "p", children: [a, note, b] }, depth_limit - 3, kind)
  reading = extensible.open(Node { id: "doc", children: [inner] }, ["known"])

  var edited = copy reading.view
  expect edited.change("p", (edit p) => { p.children[0] = buried(a, 1, formatting, "bold") })
  expect reading.write_back(edited) is :lossless(saved)
    and saved.all().last_items(4).map(node => node.id) == ["bold1", "a", "note", "b"]
}

test "a hidden part has to fit where it keeps its place, and not where its wrapper has gone" {
  set_time_limit(120s)
  (a, b, c) = (Node { id: "a" }, Node { id: "b" }, Node { id: "c" })
  note = buried(Node { id: "leaf" }, depth_limit - 2, unknown(:ignorable))
  bold = Node { id: "bold", kind: formatting, children: [a, note, b, c] }
  reading = extensible.open(Node { id: "doc", children: [bold] }, ["known"])

  last = buried(Node { ..bold, children: [c] }, 1, formatting, "italic")
  expect reading.write_back(Node { id: "doc", children: [a, b, last] }) is :lossless(_)

  all = buried(Node { id: "link", kind: formatting, children: [a, b, c] }, 1, formatting, "italic")
  expect reading.write_back(Node { id: "doc", children: [all] }) fails Malformed {
    id: "leaf",
    flaw: :too_deep,
  }
}

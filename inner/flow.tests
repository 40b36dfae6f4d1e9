import /tests/notation { parse }

// Returns what `describe` says of each position in the root's block. "seal" is a frame.
fn described(original: Str, edited: Str, describe: fn(Flow, Marks, Size) -> Text?) -> Text {
  root = parse(original)
  document = parse(edited)
  origins = Map<Text, Text>()
  marks = Marks(root, Set.of(["secret", "lang"]), origins)
  found_runs = runs.find(document, marks)
  index = tree.index(root)
  frames: Set<Str> = Set.of(["seal"])
  flow = Flow(found_runs, index, frames)

  var found = List<Text>(), position = flow.first_in(0)
  loop {
    if describe(flow, marks, position) is some(text) { found.push(text) }
    if position == flow.last_in(0) { return found.join(" ") }
    position = flow.next(position)
  }
}

// Writes "a(" for first in a, "<a" for before it, and "a>" for after it.
fn Flow.name(self, exact: ExactPosition) -> Text {
  match @place_of(exact) {
    :first_in(at) => "{@entries[at].node.id}("
    :before(at) => "<{@entries[at].node.id}"
    :after(at) => "{@entries[at].node.id}>"
  }
}

test "only old nodes end a stretch, and wrappers and frames are looked through" {
  ends = described(
    "doc(a comment seal(b) q(c))",
    "doc(bold(a new) comment seal(b) q(c))",
    (flow, _, position) => {
      if flow.end_of(position) == position { flow.name(ExactPosition { position }) } else { none }
    },
  )

  expect ends == "bold( seal( seal> q>"
}

fn allowed(original: Str, edited: Str) -> Text {
  described(original, edited, (flow, marks, position) => {
    flow.name(try flow.exact_at(position, try marks.on("note")))
  })
}

test "a marked part can go only in a piece" {
  expect allowed("doc(x secret(a b note))", "doc(x a bold(b))") == "<a a> <b b>"
  expect allowed("doc(secret(bold(a) note) x)", "doc(bold(x a))") == "<bold bold( x> a> bold>"
}

test "an unmarked one can go in a piece only inside a marked node that can't be stale" {
  expect allowed("doc(secret(a b c) note)", "doc(a bold(b) c)") == "doc( c>"
  expect allowed("doc(secret(a bold(b)) note)", "doc(a bold(b))") == "doc( bold( b> bold>"
  expect allowed("doc(secret(seal(a)) note)", "doc(seal(a))") == "doc( seal>"
}

test "one that's in an outer wrapper stays between the pieces of an inner one" {
  expect allowed("doc(secret(lang(a b) note c))", "doc(a b c)") == "<a b> c>"
}

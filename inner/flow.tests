import /tests/notation { parse }

// Returns what `describe` says of each position in the root's block. "seal" is a frame.
fn described(original: Str, edited: Str, describe: fn(Flow, Marks, Size) -> Text?) -> Text {
  root = parse(original)
  document = parse(edited)
  origins = Map<Text, Text>()
  marks = Marks(root, Set.of(["secret", "lang"]), origins)
  spots = runs.find(document, Set(), marks)
  index = tree.index(root)
  frames: Set<Text> = Set.of(["seal"])
  flow = Flow(marks, spots, index, frames)

  var found = List<Text>(), position = flow.first_in(0)
  loop {
    if describe(flow, marks, position) is some(text) { found.push(text) }
    if position == flow.last_in(0) { return found.join(" ") }
    position = flow.next(position)
  }
}

// Writes "a(" for first in a, "<a" for before it, and "a>" for after it.
fn Flow.name(self, slot: Slot) -> Text {
  match @anchor_of(slot) {
    :first_in(at) => "{@spots[at].node.id}("
    :before(at) => "<{@spots[at].node.id}"
    :after(at) => "{@spots[at].node.id}>"
  }
}

test "only old nodes end a stretch, and wrappers and frames are looked through" {
  ends = described(
    "doc(a comment seal(b) q(c))",
    "doc(bold(a new) comment seal(b) q(c))",
    (flow, _, position) => {
      if flow.end_of(position) == position { flow.name(Slot { position }) } else { none }
    },
  )

  expect ends == "bold( seal( seal> q>"
}

fn slots(original: Str, edited: Str) -> Text {
  described(original, edited, (flow, marks, position) => {
    flow.name(try flow.slot_at(position, try marks.on("note")))
  })
}

test "a marked part can go only in a piece" {
  expect slots("doc(x secret(a b note))", "doc(x a bold(b))") == "<a a> <b b>"
  expect slots("doc(secret(bold(a) note) x)", "doc(bold(x a))") == "<bold bold( x> a> bold>"
}

test "an unmarked one can go in a piece only inside a marked node that can't be stale" {
  expect slots("doc(secret(a b c) note)", "doc(a bold(b) c)") == "doc( c>"
  expect slots("doc(secret(a bold(b)) note)", "doc(a bold(b))") == "doc( bold( b> bold>"
  expect slots("doc(secret(seal(a)) note)", "doc(seal(a))") == "doc( seal>"
}

test "one that's in an outer wrapper stays between the pieces of an inner one" {
  expect slots("doc(secret(lang(a b) note c))", "doc(a b c)") == "<a b> c>"
}

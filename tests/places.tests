// Where a hidden part goes when known wrappers and ignorable additions are edited around it. Here
// "secret" and "lang" are divisible, and "C" is short for a choice whose fallback is empty.

import extensible { Node }
import ./notation { depending, summary }

fn parse(text: Str) -> Node {
  notation.parse(text.replace("C", "choice(chart plain)"), divisible: ["secret", "lang"])
}

fn written(original: Node, edited: Node) -> List<Text> {
  summary(extensible.open(original, notation.known).write_back(edited))
    .map(line => line.replace("choice(chart plain)", "C"))
}

fn saved(original: Str, edited: Str) -> List<Text> { written(parse(original), parse(edited)) }

fn with_note_on(id: Str, text: Str) -> Node { depending(parse(text), "note", :content(id)) }

fn orphaned(id: Str) -> Text { "{id} was dropped, because what held it was removed" }

test "taking off a bold leaves its hidden parts where they were, whatever they're on" {
  expect saved("doc(p(bold(a C b)) count)", "doc(p(a b))") == ["doc(p(a C b) count)"]

  text = "doc(h p(bold(a note b)))"
  original = each(parse(text), with_note_on("h", text), with_note_on("b", text))
  expect written(original, parse("doc(h p(a b))")) == ["doc(h p(a note b))"]
}

test "a part goes with a known wrapper that's moved or deleted along with its content" {
  expect saved("doc(p(bold(a note)) q)", "doc(p q(bold(a)))") == ["doc(p q(bold(a note)))"]

  original = "doc(p(a bold(b note)))"
  expect written(with_note_on("a", original), parse("doc(p(a))")) == ["doc(p(a note))"]
  expect saved(original, "doc(p(a))") == ["doc(p(a))", orphaned("note")]
  expect saved("doc(p(a) q(b C))", "doc(p(a b))")
    == ["doc(p(a b))", orphaned("choice"), orphaned("chart"), orphaned("plain")]
}

test "adding a bold doesn't move a choice or drop a word count, and nor does taking it off again" {
  (edited, expected) = each(
    ("doc(p(bold(a) b))", "doc(p(bold(a) C b) count)"),
    ("doc(p(bold(a b)))", "doc(p(bold(a C b)) count)"),
  )

  expect saved("doc(p(a C b) count)", edited) == [expected]
  expect saved(expected, "doc(p(a b))") == ["doc(p(a C b) count)"]
}

test "nor does resizing a bold" {
  expect saved("doc(p(bold(a C b c)) count)", "doc(p(a b bold(c)))")
    == ["doc(p(a C b bold(c)) count)"]
}

test "nor does moving a comment" {
  expect saved("doc(p(a comment C b) count)", "doc(p(a b comment))")
    == ["doc(p(a C b comment) count)"]
  expect saved("doc(choice1(chart1 plain1(a comment C b)))", "doc(a b comment)")
    == ["doc(choice1(chart1 plain1(a C b comment)))"]
}

test "a note still follows its word when that's made bold, and other things are edited too" {
  expect saved("doc(p(a note b))", "doc(p(bold(a) b))") == ["doc(p(bold(a) note b))"]

  var edited = parse("doc(p(bold(a) b new) q(c))")
  var expected = parse("doc(p(bold(a) note b new) q(c))")
  expect edited.change("c", (edit node) => { node.fields["text"] = "new" })
  expect expected.change("c", (edit node) => { node.fields["text"] = "new" })
  expect extensible.open(parse("doc(p(a note b) q(c))"), notation.known).write_back(edited)
    == :lossless(expected)
}

test "it enters a bold only to keep its place" {
  expect saved("doc(p(a b note))", "doc(p(bold(a b)))") == ["doc(p(bold(a b) note))"]
  expect saved("doc(p(secret(a) note b))", "doc(p(bold(a b)))")
    == ["doc(p(bold(secret(a) note b)))"]
}

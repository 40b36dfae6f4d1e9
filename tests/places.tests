// Where a hidden part goes when known wrappers and ignorable additions are edited around it.

import extensible
import ./notation { orphaned, parse, saved, saved_document, stale, with_new_text, written }

test "taking off a bold leaves its hidden parts where they were, whatever they're on" {
  expect saved("doc(p(bold(a C b)) count)", "doc(p(a b))") == ["doc(p(a C b) count)"]

  on = each("", "note:h", "note:b")
  expect saved("doc(h p(bold(a note b)))", "doc(h p(a b))", on: on) == ["doc(h p(a note b))"]
}

test "a part goes with a known wrapper that's moved or deleted along with its content" {
  expect saved("doc(p(bold(a note)) q)", "doc(p q(bold(a)))") == ["doc(p q(bold(a note)))"]

  original = "doc(p(a bold(b note)))"
  expect saved(original, "doc(p(a))", on: "note:a") == ["doc(p(a note))"]
  expect saved(original, "doc(p(a))") == ["doc(p(a))", orphaned("note")]
  expect saved("doc(p(a) q(b C))", "doc(p(a b))")
    == ["doc(p(a b))", orphaned("choice"), orphaned("chart"), orphaned("plain")]
}

test "adding a bold doesn't move a choice or drop a word count, and nor does taking it off again" {
  (edited, expected) = each(
    ("doc(p(bold(a) b))", "doc(p(bold(a) C b) count)"),
    ("doc(p(bold(a b)))", "doc(p(bold(a C b)) count)"),
  )

  expect saved("doc(p(a C b) count)", edited) == [expected]
  expect saved(expected, "doc(p(a b))") == ["doc(p(a C b) count)"]
}

test "nor does resizing a bold" {
  expect saved("doc(p(bold(a C b c)) count)", "doc(p(a b bold(c)))")
    == ["doc(p(a C b bold(c)) count)"]
}

test "nor does moving a comment" {
  expect saved("doc(p(a comment C b) count)", "doc(p(a b comment))")
    == ["doc(p(a C b comment) count)"]
  expect saved("doc(choice1(chart1 plain1(a comment C b)))", "doc(a b comment)")
    == ["doc(choice1(chart1 plain1(a C b comment)))"]
}

test "several parts between two new wrappers keep their order, there and back" {
  original = parse("doc(p(a note1 C note2 b) count)")
  edited = "doc(p(bold(a) italic(b)))"
  expect written(original, parse(edited)) == ["doc(p(bold(a) note1 C note2 italic(b)) count)"]

  reading = extensible.open(saved_document(original, edited), notation.known)
  expect reading.write_back(parse("doc(p(a b))")) == :lossless(original)
}

test "a note still follows its word when that's made bold, and other things are edited too" {
  expect saved("doc(p(a note b))", "doc(p(bold(a) b))") == ["doc(p(bold(a) note b))"]

  edited = with_new_text("doc(p(bold(a) b new) q(c))", "c")
  expected = with_new_text("doc(p(bold(a) note b new) q(c))", "c")
  expect extensible.open(parse("doc(p(a note b) q(c))"), notation.known).write_back(edited)
    == :lossless(expected)
}

test "a part that's stale is dropped when its bold is taken off, and the others stay" {
  original = parse("doc(p(bold(a note1 b note2)) count)", on: "note1:a note2:b")
  edited = with_new_text("doc(p(a b))", "a")
  expect written(original, edited)
    == ["doc(p(a b note2))", stale("note1", "a"), stale("count", "p")]
  expect extensible.open(original, notation.known).write_back(edited) is :lossy(document, _)
    and document.children[0].children[0] == edited.children[0].children[0]
}

test "it enters a bold only to keep its place" {
  expect saved("doc(p(a b note))", "doc(p(bold(a b)))") == ["doc(p(bold(a b) note))"]
  expect saved("doc(p(secret(a) note b))", "doc(p(bold(a b)))")
    == ["doc(p(bold(secret(a) note b)))"]
}

test "it leaves one only to keep its place" {
  expect saved("doc(bold(a note b))", "doc(a bold(b))") == ["doc(a bold(note b))"]
  expect saved("doc(bold(a note b))", "doc(bold(a) b)") == ["doc(bold(a note) b)"]
  expect saved("doc(bold(a b note))", "doc(bold(a) b)") == ["doc(bold(a) b note)"]
  expect saved("doc(bold(italic(a note b c)))", "doc(a bold(b italic(c)))")
    == ["doc(a bold(note b italic(c)))"]
}

test "it stays on its side of a comment that hasn't moved" {
  edited = "doc(bold(a comment) b)"
  expect saved("doc(a note comment b)", edited) == ["doc(bold(a note comment) b)"]
  expect saved("doc(a comment note b)", edited) == ["doc(bold(a comment) note b)"]
  expect saved("doc(secret(a comment note))", "doc(comment q(a))")
    == ["doc(secret(comment note) q(secret-2(a)))"]
}

test "it stays in the pieces that mark it, and out of the others" {
  expect saved("doc(secret(a note) b)", "doc(bold(a) b)") == ["doc(bold(secret(a note)) b)"]
  expect saved("doc(x secret(comment note a))", "doc(comment x a)")
    == ["doc(secret(comment) x secret-2(note a))"]
  expect saved("doc(secret(bold(a)) note b)", "doc(a bold(b))") == ["doc(secret(a bold(note b)))"]
  expect saved("doc(secret(a b) note x)", "doc(bold(b a) x)") == ["doc(bold(secret(b a)) note x)"]
}

test "it enters an unknown wrapper along with the text after it, but never leaves one" {
  expect saved("doc(seal(bold(a)) note b)", "doc(bold(a b))") == ["doc(seal(bold(a note b)))"]
  expect saved("doc(a seal(bold(note)) b c)", "doc(a b bold(c))") == ["doc(a b seal(bold(note c)))"]
  expect saved("doc(a seal(comment note) b)", "doc(a b comment)") == ["doc(a b seal(comment note))"]
}

test "it keeps its place in a wrapper that's moved and reformatted at once" {
  expect saved("doc(p(bold(a b note)) q)", "doc(p q(bold(a) b))") == ["doc(p q(bold(a) b note))"]
  expect saved("doc(p(secret(a b note c)))", "doc(q(a bold(b) c))")
    == ["doc(q(secret(a bold(b) note c)))"]
  expect saved("doc(x bold(note a))", "doc(bold(a) italic(x))") == ["doc(bold(note a) italic(x))"]
  expect saved("doc(p(bold(a note)) q(b))", "doc(p(a) q(bold(b)))") == ["doc(p(a note) q(bold(b)))"]
  expect saved("doc(p(seal(bold(a note))))", "doc(a)") == ["doc(seal(a note))"]
  expect saved("doc(a bold(note) b)", "doc(a b bold)") == ["doc(a b bold(note))"]
}

test "if other edits part its neighbors, it follows its earlier sibling, even into a bold" {
  expect saved("doc(x a note b)", "doc(bold(a) x b)") == ["doc(bold(a) note x b)"]
  expect saved("doc(a note b)", "doc(b bold(a))") == ["doc(b bold(a) note)"]
  expect saved("doc(x a note b)", "doc(bold(x) b)") == ["doc(bold(x) note b)"]
  expect saved("doc(bold(a b) note x)", "doc(x bold(b a))") == ["doc(x bold(b a) note)"]
  expect saved("doc(a comment note b x)", "doc(a x comment b)") == ["doc(a x comment note b)"]
}

test "formatting that isn't next to it makes no difference" {
  expect saved("doc(secret(a b) note x y)", "doc(b x a bold(y))")
    == ["doc(secret(b) x secret-2(a) note bold(y))"]
}

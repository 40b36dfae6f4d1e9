// What becomes of a hidden part that has lost its holder. Here "secret" and "lang" are divisible.

import extensible { Node }
import ./notation { depending, summary }

// The dependencies are written as in "note:a sig:note", which says that note depends on the content
// of a, and sig on that of note.
fn document(text: Str, on: Str) -> Node {
  var root = notation.parse(text, divisible: ["secret", "lang"])
  for word in on.words() {
    (id, target) = word.cut(':')
    root = depending(root, id, :content(target else panic("an id comes with what it's on")))
  }

  root
}

fn written(original: Node, edited: Node) -> List<Text> {
  summary(extensible.open(original, ["bold", "comment", "table"]).write_back(edited))
}

fn saved(original: Str, on: Str, edited: Str) -> List<Text> {
  written(document(original, on), notation.parse(edited))
}

fn with_new_text(edited: Str, id: Str) -> Node {
  var root = notation.parse(edited)
  expect root.change(id, (edit node) => { node.fields["text"] = "new" })
  root
}

fn orphaned(id: Str) -> Text { "{id} was dropped, because what held it was removed" }

fn stale(id: Str, on: Str) -> Text { "{id} was dropped, because the content of {on} has changed" }

test "a note follows its subject when the bold that held it is deleted, but not if it's taken off" {
  original = "doc(p(a bold(b note c) d))"
  expect saved(original, "note:a", "doc(p(a d))") == ["doc(p(a note d))"]
  expect saved(original, "note:d", "doc(p(a d))") == ["doc(p(a d note))"]
  expect saved(original, "", "doc(p(a d))") == ["doc(p(a d))", orphaned("note")]
  expect saved(original, each("note:b", "note:c", ""), "doc(p(a b c d))")
    == ["doc(p(a b note c d))"]
}

test "it outlives its paragraph, unless its subject is changed or removed" {
  original = "doc(p(a) q(note b))"
  expect saved(original, "note:b", "doc(p(a b))") == ["doc(p(a b note))"]
  expect written(document(original, "note:b"), with_new_text("doc(p(a b))", "b"))
    == ["doc(p(a b))", stale("note", "b")]
  expect saved(original, "note:b", "doc(p(a))") == ["doc(p(a))", orphaned("note")]
}

test "it doesn't move while it has a holder" {
  expect saved("doc(p(a) q(note b))", "note:b", "doc(p(a b) q)") == ["doc(p(a b) q(note))"]
  expect saved("doc(a q(seal(b note)))", "note:a", "doc(a b)") == ["doc(a seal(b note))"]
  expect saved("doc(a q(seal(b note)))", "note:a", "doc(a q)")[0] == "doc(a q(note))"
}

test "those that move to one subject keep their order, and come before the parts that stayed" {
  expect saved("doc(p(a note1) q(note2 note3))", "note1:a note2:a note3:a", "doc(p(a))")
    == ["doc(p(a note2 note3 note1))"]
}

test "the subject is the first node of the view that it names, and others can still depend on it" {
  expect saved("doc(p(a b) q(note) sig)", "note:missing note:b note:a sig:note", "doc(p(a b))")
    == ["doc(p(a b note) sig)"]

  unseen = each("note", "seal", "sig", "x", "choice", "chart", "y", "plain")
  rest = "seal(b) sig(x) choice(chart(y) plain(c))"
  expect saved("doc(a q(note) {rest})", "note:{unseen} note:a", "doc(a b c)")
    == ["doc(a note {rest})"]
}

test "neither a later dependency nor one inside it stands in for the subject" {
  expect saved("doc(a b q(note))", "note:b note:a", "doc(a)") == ["doc(a)", orphaned("note")]
  expect saved("doc(a q(note(sig)))", "sig:a", "doc(a)") == ["doc(a)", orphaned("note")]
}

test "a new node isn't a subject" {
  expect saved("doc(a q(note))", "note:b", "doc(a b)") == ["doc(a b)", orphaned("note")]
  expect saved("doc(a q(note))", "note:b note:a", "doc(a b)") == ["doc(a b)", stale("note", "b")]
}

test "it goes inside the wrappers and choices that are around its subject" {
  expect saved("doc(seal(a) q(note))", "note:a", "doc(a)") == ["doc(seal(a note))"]
  expect saved("doc(choice(chart plain(a)) q(note))", "note:a", "doc(a)")
    == ["doc(choice(chart plain(a note)))"]
  expect saved("doc(a q(note))", "note:a", "doc(choice(table plain(a)))")
    == ["doc(choice(table plain(a note)))"]
}

test "it can't go beside the root" {
  original = depending(notation.parse("doc(a q(note))"), "note", :field("doc", "title"))
  expect written(original, notation.parse("doc(a)")) == ["doc(a)", orphaned("note")]
  expect written(original, notation.parse("a(doc)")) == ["a(doc note)"]
  expect saved("doc(note a)", "note:a", "root(a)") == ["root(a note)"]
  expect saved("doc(a q(note))", "note:a", "a") == ["a", orphaned("note")]
}

test "it can't go beside an option of a choice" {
  expect saved("doc(choice(table plain(a)) q(note))", "note:table", "doc(table)")
    == ["doc(choice(table plain(a)))", orphaned("note")]
  expect saved("doc(table q(note))", "note:table", "doc(choice(table))")
    == ["doc(choice(table))", orphaned("note")]
  expect saved("doc(table q(note))", "note:table", "doc(table)") == ["doc(table note)"]
}

test "no other kind of part moves, but a note can leave one that's dropped" {
  expect saved("doc(a q(seal(note)))", "seal:a note:a", "doc(a)")
    == ["doc(a note)", orphaned("seal")]
  expect saved("doc(a q(choice(chart(sig) plain(note))))", "chart:a sig:a note:a", "doc(a)")
    == ["doc(a note)", orphaned("choice"), orphaned("chart"), orphaned("plain")]
  expect saved("doc(a q(seal(b note)))", "note:a", "doc(a)")
    == ["doc(a note)", "seal was dropped, because its content was removed"]
}

test "a moved part is stale if anything in it is, and so are those that depend on it" {
  expect saved("doc(a q(note(sig1)) sig2)", "note:a sig1:q sig2:note", "doc(a)")
    == ["doc(a)", stale("note", "q"), stale("sig2", "note")]
}

test "it goes into a piece with its subject if both are marked" {
  expect saved("doc(secret(a b q(note1) note2) x)", "note1:b", "doc(a x b)")
    == ["doc(secret(a) x secret-2(b note1 note2))"]
  expect saved("doc(secret(a b q(note)))", "note:a", "doc(a b)") == ["doc(secret(a note b))"]
}

test "inside a marked node, it doesn't matter which of the two is marked" {
  expect saved("doc(secret(p(a b)) q(note))", "note:a", "doc(p(a b))")
    == ["doc(secret(p(a note b)))"]
  expect saved("doc(a secret(p q(note)))", "note:a", "doc(p(a))") == ["doc(secret(p(a note)))"]
  expect saved("doc(secret(seal(a)) q(note))", "note:a", "doc(a)") == ["doc(secret(seal(a note)))"]
}

test "a piece doesn't take in an unmarked one, which follows the piece instead" {
  expect saved("doc(secret(a b) sig q(note))", "note:a sig:secret secret:secret", "doc(a b)")
    == ["doc(secret(a b) note sig)"]
  expect saved("doc(secret(lang(a b c)) q(note))", "note:b", "doc(a bold(b) c)")
    == ["doc(secret(lang(a bold(b) c)) note)"]
  expect saved("doc(secret(lang(a b) q(note)) x)", "note:b", "doc(a x b)")
    == ["doc(secret(lang(a)) x secret-2(lang-2(b) note))"]
  expect saved("doc(secret(seal(a)) q(note))", "note:a seal:q", "doc(a)")
    == ["doc(secret(a) note)", stale("seal", "q")]
}

test "a marked one doesn't leave its wrapper, and goes last in the first piece instead" {
  expect saved("doc(a secret(q(note) b))", "note:a", "doc(a b)") == ["doc(a secret(b note))"]
  expect saved("doc(secret(a lang(q(note1 note2) b c)))", "note1:a note2:b", "doc(b a c)")
    == ["doc(secret(lang(b note2 note1) a lang-2(c)))"]
  expect saved("doc(p(a) secret(q(note1 note2) b))", "note1:a note2:p", "doc(p(a) b)")
    == ["doc(p(a) secret(b note2 note1))"]
}

test "a divisible wrapper that's stale doesn't keep it from its subject" {
  original = each("doc(secret(a b) q(note))", "doc(a secret(q(note) b))")
  expect saved(original, "note:a secret:q", "doc(a b)") == ["doc(a note b)", stale("secret", "q")]
}

fn emptied(id: Str) -> Text { "{id} was dropped, because its content was removed" }

test "a divisible wrapper that's removed takes its hidden parts along, even those with a subject" {
  on = each("", "note:a")
  expect saved(each("doc(a secret(b note))", "doc(a q(secret(b note)))"), on, "doc(a)")
    == ["doc(a)", emptied("secret"), orphaned("note")]
  expect saved("doc(a q(secret(note)))", on, "doc(a)")
    == ["doc(a)", orphaned("secret"), orphaned("note")]
  expect saved("doc(a secret(b choice(chart plain)))", "", "doc(a)")
    == ["doc(a)", emptied("secret"), orphaned("choice"), orphaned("chart"), orphaned("plain")]
}

test "one that's kept, stale or split doesn't, and nor does an ordinary one" {
  expect saved("doc(a secret(b c note))", "", "doc(a c)") == ["doc(a secret(c note))"]
  expect saved("doc(a seal(b note))", "", "doc(a)") == ["doc(a note)", emptied("seal")]
  expect written(document("doc(a secret(b note))", "secret:a"), with_new_text("doc(a b)", "a"))
    == ["doc(a b note)", stale("secret", "a")]
  expect saved("doc(a secret(b q(note)))", "note:a", "b(a)")
    == ["b(a note)", "secret was dropped, because its content was split up"]
}

test "a divided wrapper that depends on a moved part is kept just if that is" {
  original = "doc(secret(a b) x q(note))"
  expect saved(original, "note:x secret:note", "doc(a x b)")
    == ["doc(secret(a) x note secret-2(b))"]
  expect saved(original, "note:x note:q secret:note", "doc(a x b)")
    == ["doc(a x b)", stale("secret", "note"), stale("note", "q")]
}

test "it moves if it loses its holder when a stale wrapper is taken out of a piece" {
  expect saved("doc(secret(p(seal(a note b))) x)", "note:b seal:p", "doc(a bold(x) b)")
    == ["doc(secret(a) bold(x) secret-2(b note))", stale("seal", "p")]
}

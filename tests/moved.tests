// What becomes of a hidden part that has lost its holder.

import ./notation { depending, emptied, orphaned, parse, saved, stale, with_new_text, written }

test "a note follows its subject when the bold that held it is deleted, but not if it's taken off" {
  original = "doc(p(a bold(b note c) d))"
  expect saved(original, "doc(p(a d))", on: "note:a") == ["doc(p(a note d))"]
  expect saved(original, "doc(p(a d))", on: "note:d") == ["doc(p(a d note))"]
  expect saved(original, "doc(p(a d))") == ["doc(p(a d))", orphaned("note")]
  expect saved(original, "doc(p(a b c d))", on: each("note:b", "note:c", ""))
    == ["doc(p(a b note c d))"]
}

test "it outlives its paragraph, unless its subject is changed or removed" {
  original = "doc(p(a) q(note b))"
  expect saved(original, "doc(p(a b))", on: "note:b") == ["doc(p(a b note))"]
  expect written(parse(original, on: "note:b"), with_new_text("doc(p(a b))", "b"))
    == ["doc(p(a b))", stale("note", "b")]
  expect saved(original, "doc(p(a))", on: "note:b") == ["doc(p(a))", orphaned("note")]
}

test "it doesn't move while it has a holder" {
  expect saved("doc(p(a) q(note b))", "doc(p(a b) q)", on: "note:b") == ["doc(p(a b) q(note))"]
  expect saved("doc(a q(seal(b note)))", "doc(a b)", on: "note:a") == ["doc(a seal(b note))"]
  expect saved("doc(a q(seal(b note)))", "doc(a q)", on: "note:a")[0] == "doc(a q(note))"
}

test "those that move to one subject keep their order, and come before the parts that stayed" {
  expect saved("doc(p(a note1) q(note2 note3))", "doc(p(a))", on: "note1:a note2:a note3:a")
    == ["doc(p(a note2 note3 note1))"]
}

test "the subject is the first node of the view that it names, and others can still depend on it" {
  expect saved("doc(p(a b) q(note) sig)", "doc(p(a b))", on: "note:missing note:b note:a sig:note")
    == ["doc(p(a b note) sig)"]

  unseen = each("note", "seal", "sig", "x", "choice", "chart", "y", "plain")
  rest = "seal(b) sig(x) choice(chart(y) plain(c))"
  expect saved("doc(a q(note) {rest})", "doc(a b c)", on: "note:{unseen} note:a")
    == ["doc(a note {rest})"]
}

test "neither a later dependency nor one inside it stands in for the subject" {
  expect saved("doc(a b q(note))", "doc(a)", on: "note:b note:a") == ["doc(a)", orphaned("note")]
  expect saved("doc(a q(note(sig)))", "doc(a)", on: "sig:a") == ["doc(a)", orphaned("note")]
}

test "a new node isn't a subject" {
  expect saved("doc(a q(note))", "doc(a b)", on: "note:b") == ["doc(a b)", orphaned("note")]
  expect saved("doc(a q(note))", "doc(a b)", on: "note:b note:a")
    == ["doc(a b)", stale("note", "b")]
}

test "it goes inside the wrappers and choices that are around its subject" {
  expect saved("doc(seal(a) q(note))", "doc(a)", on: "note:a") == ["doc(seal(a note))"]
  expect saved("doc(choice(chart plain(a)) q(note))", "doc(a)", on: "note:a")
    == ["doc(choice(chart plain(a note)))"]
  expect saved("doc(a q(note))", "doc(choice(table plain(a)))", on: "note:a")
    == ["doc(choice(table plain(a note)))"]
}

test "it leaves an ordinary wrapper to reach its subject" {
  expect saved("doc(a seal(b q(note)))", "doc(a b)", on: "note:a") == ["doc(a note seal(b))"]
}

test "it can't go beside the root" {
  original = depending(parse("doc(a q(note))"), "note", :field("doc", "title"))
  expect written(original, parse("doc(a)")) == ["doc(a)", orphaned("note")]
  expect written(original, parse("a(doc)")) == ["a(doc note)"]
  expect saved("doc(note a)", "root(a)", on: "note:a") == ["root(a note)"]
  expect saved("doc(a q(note))", "a", on: "note:a") == ["a", orphaned("note")]
}

test "it can't go beside an option of a choice" {
  expect saved("doc(choice(table plain(a)) q(note))", "doc(table)", on: "note:table")
    == ["doc(choice(table plain(a)))", orphaned("note")]
  expect saved("doc(table q(note))", "doc(choice(table))", on: "note:table")
    == ["doc(choice(table))", orphaned("note")]
  expect saved("doc(table q(note))", "doc(table)", on: "note:table") == ["doc(table note)"]
}

test "no other kind of part moves, but a note can leave one that's dropped" {
  expect saved("doc(a q(seal(note)))", "doc(a)", on: "seal:a note:a")
    == ["doc(a note)", orphaned("seal")]
  expect saved("doc(a q(choice(chart(sig) plain(note))))", "doc(a)", on: "chart:a sig:a note:a")
    == ["doc(a note)", orphaned("choice"), orphaned("chart"), orphaned("plain")]
  expect saved("doc(a q(seal(b note)))", "doc(a)", on: "note:a")
    == ["doc(a note)", "seal was dropped, because its content was removed"]
}

test "a moved part is stale if anything in it is, and so are those that depend on it" {
  expect saved("doc(a q(note(sig1)) sig2)", "doc(a)", on: "note:a sig1:q sig2:note")
    == ["doc(a)", stale("note", "q"), stale("sig2", "note")]
}

test "it goes into a piece with its subject if both are marked" {
  expect saved("doc(secret(a b q(note1) note2) x)", "doc(a x b)", on: "note1:b")
    == ["doc(secret(a) x secret-2(b note1 note2))"]
  expect saved("doc(secret(a b q(note)))", "doc(a b)", on: "note:a") == ["doc(secret(a note b))"]
}

test "inside a marked node, it doesn't matter which of the two is marked" {
  expect saved("doc(secret(p(a b)) q(note))", "doc(p(a b))", on: "note:a")
    == ["doc(secret(p(a note b)))"]
  expect saved("doc(a secret(p q(note)))", "doc(p(a))", on: "note:a") == ["doc(secret(p(a note)))"]
  expect saved("doc(secret(seal(a)) q(note))", "doc(a)", on: "note:a")
    == ["doc(secret(seal(a note)))"]
}

test "a piece doesn't take in an unmarked one, which follows the piece instead" {
  expect saved("doc(secret(a b) sig q(note))", "doc(a b)", on: "note:a sig:secret secret:secret")
    == ["doc(secret(a b) note sig)"]
  expect saved("doc(secret(lang(a b c)) q(note))", "doc(a bold(b) c)", on: "note:b")
    == ["doc(secret(lang(a bold(b) c)) note)"]
  expect saved("doc(secret(lang(a b) q(note)) x)", "doc(a x b)", on: "note:b")
    == ["doc(secret(lang(a)) x secret-2(lang-2(b) note))"]
  expect saved("doc(secret(seal(a)) q(note))", "doc(a)", on: "note:a seal:q")
    == ["doc(secret(a) note)", stale("seal", "q")]
}

test "a marked one doesn't leave its wrapper, and goes last in the first piece instead" {
  expect saved("doc(a secret(q(note) b))", "doc(a b)", on: "note:a") == ["doc(a secret(b note))"]
  expect saved("doc(secret(a lang(q(note1 note2) b c)))", "doc(b a c)", on: "note1:a note2:b")
    == ["doc(secret(lang(b note2 note1) a lang-2(c)))"]
  expect saved("doc(p(a) secret(q(note1 note2) b))", "doc(p(a) b)", on: "note1:a note2:p")
    == ["doc(p(a) secret(b note2 note1))"]
}

test "a divisible wrapper that's stale doesn't keep it from its subject" {
  original = each("doc(secret(a b) q(note))", "doc(a secret(q(note) b))")
  expect saved(original, "doc(a b)", on: "note:a secret:q")
    == ["doc(a note b)", stale("secret", "q")]
}

test "a divisible wrapper that's removed takes its hidden parts along, even those with a subject" {
  on = each("", "note:a")
  expect saved(each("doc(a secret(b note))", "doc(a q(secret(b note)))"), "doc(a)", on: on)
    == ["doc(a)", emptied("secret"), orphaned("note")]
  expect saved("doc(a q(secret(note)))", "doc(a)", on: on)
    == ["doc(a)", orphaned("secret"), orphaned("note")]
  expect saved("doc(a secret(b choice(chart plain)))", "doc(a)")
    == ["doc(a)", emptied("secret"), orphaned("choice"), orphaned("chart"), orphaned("plain")]
}

test "that goes for nested ones, but an ordinary wrapper leaves its parts in the piece around it" {
  expect saved("doc(a secret(lang(b note)))", "doc(a)", on: "note:a")
    == ["doc(a)", emptied("secret"), emptied("lang"), orphaned("note")]
  expect saved("doc(a secret(seal(b note) c))", "doc(a c)", on: "note:a")
    == ["doc(a secret(note c))", emptied("seal")]
}

test "one that's kept, stale or split doesn't, and nor does an ordinary one" {
  expect saved("doc(a secret(b c note))", "doc(a c)") == ["doc(a secret(c note))"]
  expect saved("doc(a seal(b note))", "doc(a)") == ["doc(a note)", emptied("seal")]
  expect written(parse("doc(a secret(b note))", on: "secret:a"), with_new_text("doc(a b)", "a"))
    == ["doc(a b note)", stale("secret", "a")]
  expect saved("doc(a secret(b q(note)))", "b(a)", on: "note:a")
    == ["b(a note)", "secret was dropped, because its content was split up"]
}

test "a divided wrapper that depends on a moved part is kept just if that is" {
  original = "doc(secret(a b) x q(note))"
  expect saved(original, "doc(a x b)", on: "note:x secret:note")
    == ["doc(secret(a) x note secret-2(b))"]
  expect saved(original, "doc(a x b)", on: "note:x note:q secret:note")
    == ["doc(a x b)", stale("secret", "note"), stale("note", "q")]
}

test "it moves if it loses its holder when a stale wrapper is taken out of a piece" {
  expect saved("doc(secret(p(seal(a note b))) x)", "doc(a bold(x) b)", on: "note:b seal:p")
    == ["doc(secret(a) bold(x) secret-2(b note))", stale("seal", "p")]
}

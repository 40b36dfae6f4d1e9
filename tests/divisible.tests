// What becomes of divisible wrappers. Those are "secret" and "lang", and "seal" is an ordinary one.

import extensible { Malformed, Node }
import ./notation {
  depending, emptied, parse, saved, saved_document, summary, with_new_text, written,
}

test "making part of a divisible wrapper bold doesn't lose it, as it does an ordinary one" {
  expect saved("doc(secret(a b c))", "doc(a bold(b) c)") == ["doc(secret(a bold(b) c))"]
  expect saved("doc(secret(a b c))", "doc(bold(a) b c)") == ["doc(bold(secret(a)) secret-2(b c))"]

  edited = each("doc(a bold(b) c)", "doc(bold(a) b c)")
  expect saved("doc(seal(a b c))", edited)
    == [edited, "seal was dropped, because its content was split up"]
}

test "hidden parts follow their earlier siblings into the pieces, or follow the last piece" {
  original = "doc(p(secret(a note1 b) note2))"
  expect saved(original, "doc(p(a) q(b))") == ["doc(p(secret(a note1) note2) q(secret-2(b)))"]
  expect saved(original, "doc(p(bold(a) b))") == ["doc(p(bold(secret(a note1)) secret-2(b) note2))"]
  expect saved("doc(secret(lang(a b note1) note2) x)", "doc(a x b)")
    == ["doc(secret(lang(a)) x secret-2(lang-2(b note1) note2))"]
}

test "a hidden part with no such sibling goes first in the first piece" {
  expect saved("doc(secret(a note1 lang(note2 b c)) x)", "doc(c x b)")
    == ["doc(secret(note1 lang(note2 c)) x secret-2(lang-2(b)))"]
}

test "it marks nodes at any depth, and is removed only if none of them is left" {
  original = "doc(p(x) secret(q(a)))"
  expect saved(original, "doc(p(x a))") == ["doc(p(x secret(a)))"]
  expect saved(original, "doc(p(x))")
    == ["doc(p(x))", "secret was dropped, because its content was removed"]
  expect saved("doc(secret(lang(a note) b))", "doc(b)") == [
    "doc(secret(b))",
    "lang was dropped, because its content was removed",
    "note was dropped, because what held it was removed",
  ]
}

test "a new node stays outside at a run's edge" {
  expect saved("doc(secret(a))", "doc(a bold(b) c)") == ["doc(secret(a) bold(b) c)"]
  expect saved("doc(secret(p(a b)))", "doc(p(a) q(b))") == ["doc(secret(p(a)) q(secret-2(b)))"]
}

test "a new node between marked ones goes inside, unless it holds an unmarked one" {
  original = "doc(secret(a b) x)"
  expect saved(original, "doc(a bold(x) b)") == ["doc(secret(a) bold(x) secret-2(b))"]
  expect saved(original, "doc(a y b x)") == ["doc(secret(a y b) x)"]
  expect saved(original, "doc(a(x) b)") == ["doc(secret(a(x) b))"]
}

test "wrappers and choices nest in their old order" {
  expect saved("doc(secret(lang(a b) c) x)", "doc(a x b c)")
    == ["doc(secret(lang(a)) x secret-2(lang-2(b) c))"]
  expect saved("doc(seal(secret(p(a b))))", "doc(p(a) b)")
    == ["doc(seal(secret(p(a))) secret-2(b))"]
  expect saved("doc(secret(choice(chart plain(a)) b) x)", "doc(b x a)")
    == ["doc(secret(b) x secret-2(choice(chart plain(a))))"]
}

test "it's split if a piece would go around the root, and the wrappers in it may still be kept" {
  expect saved("doc(secret(p note lang(a)))", "p(doc(a))")
    == ["p(doc(note lang(a)))", "secret was dropped, because its content was split up"]
}

test "it's split if a piece would go around an option of a new choice" {
  reading = extensible.open(parse("doc(secret(a chart b))"), ["chart"])
  expect summary(reading.write_back(parse("doc(a b choice(chart))")))
    == ["doc(a b choice(chart))", "secret was dropped, because its content was split up"]
  expect summary(reading.write_back(parse("doc(a choice(chart) b)")))
    == ["doc(secret(a choice(chart) b))"]
}

test "a dependency on it means its first piece" {
  original = depending(parse("doc(p(secret(a b)) count sig)"), "sig", :content("secret"))
  expect written(original, parse("doc(p(bold(a) b))")) == [
    "doc(p(bold(secret(a)) secret-2(b)) count)",
    "sig was dropped, because the content of secret has changed",
  ]
}

test "a later piece depends on what the wrapper did, which may be the first piece" {
  original = depending(parse("doc(p(secret(a b)))"), "secret", :node("secret"))
  expect written(original, parse("doc(p(a) q(b))")) == ["doc(p(secret(a)) q(secret-2(b)))"]
  expect written(saved_document(original, "doc(p(a) q(b))"), parse("doc(p q(b))")) == [
    "doc(p q(b))",
    emptied("secret"),
    "secret-2 was dropped, because the node secret has changed",
  ]
}

test "pieces never join again, so a new node between them needs an origin" {
  divided = saved_document(parse("doc(secret(a b))"), "doc(bold(a) b)")
  expect written(divided, parse("doc(a b)")) == ["doc(secret(a) secret-2(b))"]

  plain = saved_document(divided, "doc(a b)")
  expect written(plain, parse("doc(a new b)")) == ["doc(secret(a) new secret-2(b))"]
  expect written(plain, parse("doc(a new b)"), "new:a") == ["doc(secret(a new) secret-2(b))"]
}

test "if it's stale, all its pieces go, and it's reported once" {
  original = depending(parse("doc(secret(a b) t)"), "secret", :field("t", "text"))
  expect written(original, with_new_text("doc(a t b)", "t"))
    == ["doc(a t b)", "secret was dropped, because the field text of t has changed"]
}

test "what was in a stale wrapper's pieces stays where it was put" {
  original = depending(parse("doc(secret(lang(a b) note) t)"), "secret", :field("t", "text"))
  expect written(original, with_new_text("doc(a t(b))", "t"))[0] == "doc(lang(a) t(lang-2(b) note))"
}

test "a piece doesn't take an id that a node has or a dependency names" {
  original = depending(parse("doc(secret(a b) secret-2 note)"), "note", :node("secret-3"))
  expect written(original, parse("doc(a secret-2 b)"))
    == ["doc(secret(a) secret-2 note secret-4(b))"]

  edited = depending(parse("doc(bold(a) b secret-5 comment)"), "comment", :node("secret-4"))
  expect written(original, edited) == ["doc(bold(secret(a)) secret-6(b) note secret-5 comment)"]
}

test "each piece is a copy of the wrapper" {
  var original = depending(parse("doc(secret(a b) x)"), "secret", :node("x"))
  original.children[0].name = "marking"
  original.children[0].fields["level"] = "top"
  :lossless(document) = extensible.open(original, []).write_back(parse("doc(a x b)"))
    else panic("dividing loses nothing")
  expect document.children[2]
    == Node { ..original.children[0], id: "secret-2", children: [Node { id: "b" }] }
}

test "being divisible doesn't matter if it's known, or gave the view nothing" {
  reading = extensible.open(parse("doc(secret(a b))"), ["secret"])
  expect summary(reading.write_back(parse("doc(secret(a) b)"))) == ["doc(secret(a) b)"]
  expect saved("doc(a secret(note) b)", "doc(b a)") == ["doc(b a secret(note))"]
}

test "a new node is marked if its origin is, even one that was removed" {
  expect saved("doc(secret(a))", "doc(a bold(b) c)", "b:a c:a") == ["doc(secret(a bold(b) c))"]
  expect saved("doc(secret(p(a b)))", "doc(p(a) q(b))", "q:p") == ["doc(secret(p(a) q(b)))"]
  expect saved("doc(secret(lang(a) note) x)", "doc(x b)", "b:a") == ["doc(x secret(lang(b) note))"]
}

test "a new node is unmarked if its origin is" {
  original = "doc(secret(a b) x)"
  origins = each("y:x", "y:doc")
  expect saved(original, "doc(a y b x)", origins) == ["doc(secret(a) y secret-2(b) x)"]
  expect saved(original, "doc(a bold(y) b)", origins) == ["doc(secret(a) bold(y) secret-2(b))"]
}

test "a new node's children need origins of their own" {
  expect saved("doc(secret(a) x)", "doc(a y(b) x)", "y:x b:a")
    == ["doc(secret(a) y(secret-2(b)) x)"]
  expect saved("doc(secret(a b) x)", "doc(y(a c b))", "y:x") == ["doc(y(secret(a c b)))"]
}

test "a marked new node can't be the root, or an option that's outside every piece" {
  (edited, origins) = each(("root(a)", "root:a"), ("doc(choice(plain(a)))", "plain:a"))
  expect saved("doc(secret(a))", edited, origins)
    == [edited, "secret was dropped, because its content was split up"]
  expect saved("doc(secret(a))", "doc(choice(plain(a)))", "choice:a plain:a")
    == ["doc(secret(choice(plain(a))))"]
}

test "an origin doesn't matter to an ordinary wrapper" {
  expect saved("doc(seal(a))", "doc(a b)", "b:a") == ["doc(seal(a) b)"]
  expect saved("doc(seal(a b) x)", "doc(a y b)", "y:x") == ["doc(seal(a y b))"]
}

test "an origin has to have been in the view" {
  origin = each("secret", "note", "c", "b", "missing")
  original = each("doc(secret(a note))", "doc(a)")
  expect saved(original, "doc(a bold(b) c)", "c:{origin} b:{origin}") fails Malformed {
    id: "b",
    flaw: :unknown_origin,
  }

  expect "{Malformed { id: "b", flaw: :unknown_origin }}" == "the origin of b wasn't in the view"
}

test "an entry that isn't for a new node is ignored" {
  origins = each("x:a", "a:x", "a:missing", "missing:secret", "secret:x", "note:missing")
  expect saved("doc(secret(a note) x)", "doc(a x)", origins) == ["doc(secret(a note) x)"]
  expect saved("doc(secret(a note) x)", "doc(x a)", origins) == ["doc(x secret(a note))"]
}

test "an ordinary wrapper in a piece can take in an unmarked node, as long as it's kept" {
  original = depending(parse("doc(secret(c seal(a note b)) t)"), "seal", :field("t", "text"))
  expect written(original, parse("doc(c a bold(t) b)")) == ["doc(secret(c seal(a note bold(t) b)))"]
  expect written(original, with_new_text("doc(c a bold(t) b)", "t")) == [
    "doc(secret(c a note) bold(t) secret-2(b))",
    "seal was dropped, because the field text of t has changed",
  ]
}

test "only the stale ones of those are dropped, however they're nested" {
  var original = parse("doc(secret(seal1(seal2(a b)) seal3(c d)) x)")
  original = depending(original, "seal1", :content("seal1"))
  original = depending(original, "seal2", :content("seal2"))
  original = depending(original, "seal3", :node("x"))
  expect written(original, parse("doc(a y b c z d x)"), "y:x z:x") == [
    "doc(secret(a) y secret-2(b seal3(c z d)) x)",
    "seal1 was dropped, because the content of seal1 has changed",
    "seal2 was dropped, because the content of seal2 has changed",
  ]
}

test "one that's stale only while it's there is dropped as split" {
  original = depending(parse("doc(secret(seal(a comment)) x)"), "seal", :content("secret"))
  expect written(original, parse("doc(a bold(x) comment)")) == [
    "doc(secret(a) bold(x) secret-2(comment))",
    "seal was dropped, because its content was split up",
  ]
}

test "if dividing a piece makes another of those stale, all that could follow go at once" {
  var original = parse("doc(secret(seal1(a b)) lang(seal2(c d) seal3(e f) seal4(g h)) t)")
  original = depending(original, "seal1", :field("t", "text"))
  original = depending(original, "seal2", :content("secret"))
  original = depending(original, "seal3", :node("t"))
  edited = with_new_text("doc(a comment b c x d e y f g z h t)", "t")
  expect written(original, edited, "comment:t x:t y:t z:t") == [
    "doc(secret(a) comment secret-2(b) lang(c) x lang-2(d e) y lang-3(f seal4(g z h)) t)",
    "seal1 was dropped, because the field text of t has changed",
    "seal2 was dropped, because the content of secret has changed",
    "seal3 was dropped, because its content was split up",
  ]
}

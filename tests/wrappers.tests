// What edits to known wrappers do to the parts around them.

import ./notation { saved }

test "an unknown wrapper stays around the content of a known one that's removed" {
  expect saved("doc(secret(bold(a) b))", "doc(a b)") == ["doc(secret(a b))"]
  expect saved("doc(secret(bold(a b)))", "doc(a b)") == ["doc(secret(a b))"]
  expect saved("doc(secret(bold(italic(a) b)) c)", "doc(a b c)") == ["doc(secret(a b) c)"]
  expect saved("doc(choice(plain(bold(a) b)))", "doc(a b)") == ["doc(choice(plain(a b)))"]
}

test "it stays around content that's taken out of a known wrapper, or put into one" {
  original = "doc(secret(bold(a b) c))"
  expect saved(original, "doc(a bold(b) c)") == ["doc(secret(a bold(b) c))"]
  expect saved(original, "doc(bold(a b c))") == ["doc(secret(bold(a b c)))"]
}

test "content that's anywhere inside one of its known wrappers goes with that one" {
  original = "doc(secret(bold(a) italic(b)) link(c))"
  expect saved(original, "doc(bold(link(new(c(a)))) italic(b))")
    == ["doc(secret(bold(link(new(c(a)))) italic(b)))"]
  expect saved(original, "doc(italic(bold a b))") == ["doc(secret(italic(bold a b)))"]
  expect saved(original, "doc(link(a b c))") == ["doc(link(secret(a b) c))"]
}

test "it's split if that content is, and removed only if none is left" {
  original = "doc(secret(bold(a b)) c)"
  edited = each("doc(a c b)", "doc(bold(a) c b)", "doc(bold(a) new(b))", "doc(bold(a) c(b))")
  expect saved(original, edited) == [edited, "secret was dropped, because its content was split up"]
  expect saved(original, "doc(c)")
    == ["doc(c)", "secret was dropped, because its content was removed"]
}

test "what's below any other node isn't content" {
  original = "doc(secret(p(bold(a)) b))"
  expect saved(original, "doc(p b bold(a))") == ["doc(secret(p b) bold(a))"]
  expect saved(original, "doc(bold(a p b))") == ["doc(bold(a secret(p b)))"]
}

test "each of two nested unknown wrappers goes by its own known ones" {
  original = "doc(secret1(bold(a) secret2(italic(b) c)))"
  expect saved(original, "doc(bold(a b c))") == ["doc(secret1(bold(a secret2(b c))))"]
  expect saved(original, "doc(italic(b) bold(a c))") == [
    "doc(secret1(italic(b) bold(a c)))",
    "secret2 was dropped, because its content was split up",
  ]
}

test "a hidden part is dropped with the known wrapper that held it" {
  expect saved("doc(secret(bold(a note)) b)", "doc(a b)")
    == ["doc(secret(a) b)", "note was dropped, because what held it was removed"]
}

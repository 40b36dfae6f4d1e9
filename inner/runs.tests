import /tests/notation { parse }

// Writes each node's id and depth, and the wrappers between it and its parent, outermost first.
// Those whose piece starts there have a "+".
fn found(original: Str, edited: Str) -> Text {
  root = parse(original)
  document = parse(edited)
  origins = Map<Text, Text>()
  marks = Marks(root, Set.of(["secret", "lang"]), origins)
  find(document, marks).entries[1..]
    .map(entry => {
      var text = "{entry.node.id}@{entry.depth}", wrapper = entry.layers.inner
      while wrapper != entry.layers.outer {
        text = "{if wrapper > entry.starts().outer { "+" } else { "" }}{marks.wrappers[wrapper].id}/{text}"
        wrapper = marks.nesting.parents[wrapper]
      }

      text
    })
    .join(" ")
}

test "an unmarked node ends a run" {
  expect found("doc(secret(a b c) x note)", "doc(a b x c)")
    == "+secret/a@2 secret/b@2 x@1 +secret/c@2"
}

test "a new node joins a run only between marked ones" {
  expect found("doc(secret(a b))", "doc(n1 a n2 n3 b n4)")
    == "n1@1 +secret/a@2 secret/n2@2 secret/n3@2 secret/b@2 n4@1"
}

test "a new node ends a run if it holds an unmarked one, however deep" {
  expect found("doc(secret(a b c) x)", "doc(a n1 n2(b(x)) c)")
    == "+secret/a@2 n1@1 n2@1 +secret/b@3 x@4 +secret/c@2"
}

test "a node that's already inside a piece gets no other" {
  expect found("doc(secret(p lang(a)) x)", "doc(p(x(a)))") == "+secret/p@2 x@3 +lang/a@5"
}

test "an inner run can end while the outer one goes on" {
  expect found("doc(secret(lang(a b) c))", "doc(a n(c) b)")
    == "+secret/+lang/a@3 secret/n@2 c@3 secret/+lang/b@3"
}

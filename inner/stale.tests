import ./samples { added, choice, core, fallback, outline }

// Prunes a document from which the node "a" has been removed.
fn pruned(rest: List<Node>) -> Text {
  original = core("doc", [core("a")] + rest)
  known = Known()
  result = prune(core("doc", rest), Inventory(original, known))
  causes = result.causes.map((id, cause) => {
    :dependency(dependency) = cause else panic("no option was edited")
    " {id}:{dependency.target()}"
  })

  outline(result.document) + causes.join("")
}

test "a stale part goes whole, and a stale wrapper leaves its content" {
  expect pruned([added(:ignorable, "x", [core("b")], on: [:node("a")])]) == "doc x:a"
  expect pruned([added(:wrapper, "w", [core("b")], on: [:node("a")])]) == "doc(b) w:a"
}

test "a part whose data is the same stays" {
  expect pruned([core("b"), added(:ignorable, "x", on: [:content("b")])]) == "doc(b x)"
}

test "a part that depends on something in a dropped part goes too" {
  expect pruned([
    added(:ignorable, "z", on: [:node("y")]),
    added(:ignorable, "y", on: [:field("b", "text")]),
    added(:ignorable, "x", [core("b")], on: [:node("a")]),
  ]) == "doc x:a y:b z:y"
}

test "dropping an option changes the content around it, and dropping an ignorable part doesn't" {
  watcher = added(:ignorable, "y", on: [:content("b")])
  options = choice("c", [added(:alternative, "x", on: [:node("a")]), fallback("f", [])])
  expect pruned([watcher, core("b", [options])]) == "doc(b(c(f))) x:a y:b"
  expect pruned([watcher, core("b", [added(:ignorable, "x", on: [:node("a")])])]) == "doc(y b) x:a"
}

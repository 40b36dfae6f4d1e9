import ./samples { added, choice, core, fallback }

// The parts that are stale if "x" is.
fn stale_with_x(take children: List<Node>, known: [Text] = []) -> List<Text> {
  document = core("doc", children)
  stale = Map.of_pairs([(Text("x"), Basis.dependency(:node("gone")))])
  index = tree.index(document)
  extended(stale, parts.unseen(document, Set.of(known)), Scopes(document, index), index)
    .keys()
    .sorted()
}

test "a whole chain is found at once, even if it's a cycle" {
  expect stale_with_x([
    added(:wrapper, "w", [core("a")], on: [:node("y")]),
    added(:ignorable, "x", [core("b")], on: [:node("z")]),
    added(:ignorable, "y", on: [:field("b", "text")]),
    added(:ignorable, "z", on: [:content("w")]),
    added(:ignorable, "safe", on: [:node("a"), :content("doc")]),
  ]) == ["w", "x", "y", "z"]
}

test "an option's loss changes the content around it, as far as an ignorable addition" {
  options = choice("c", [added(:alternative, "x"), fallback("f", [])])
  children = [
    added(:ignorable, "known", [core("a", [options])]),
    added(:ignorable, "on_c", on: [:children("c")]),
    added(:ignorable, "on_a", on: [:content("a")]),
    added(:ignorable, "on_known", on: [:content("known")]),
    added(:ignorable, "safe", on: [:node("c"), :children("a"), :content("f"), :content("doc")]),
  ]

  expect stale_with_x(children, ["known"]) == ["on_a", "on_c", "on_known", "x"]
}

test "a loss reaches the fallback of each choice around what depends on it" {
  inner = added(:essential, "e", on: [:node("x")])
  options = choice("c", [added(:alternative, "a", [inner]), fallback("f", [])])

  // The ignorable addition keeps the loss of "f" from changing the content of "b".
  around = added(:alternative, "b", [added(:ignorable, "i", [options])])
  children = [
    added(:ignorable, "x"),
    choice("outer", [around, fallback("g", [])]),
    choice("other", [added(:alternative, "d"), fallback("safe", [])]),
  ]

  expect stale_with_x(children, ["a", "b", "d", "e", "i"]) == ["f", "g", "x"]
}

import ./samples { added, choice, core, fallback, outline }

fn seen(take children: List<Node>, known: [Text] = []) -> Text {
  outline(of(core("doc", children), Set.of(known)))
}

test "a known addition is shown, whatever its role" {
  addition = added(each(:essential, :ignorable, :wrapper, :alternative), "x", [core("a")])
  expect seen([addition], ["x"]) == "doc(x(a))"
}

test "an unknown ignorable addition is left out, with all that's in it" {
  expect seen([core("a"), added(:ignorable, "x", [core("b"), added(:essential, "y")])]) == "doc(a)"
}

test "an unknown wrapper gives way to its content" {
  inner = added(:wrapper, "y", [core("c")])
  expect seen([core("a"), added(:wrapper, "x", [core("b"), inner]), core("d")]) == "doc(a b c d)"
}

test "an unknown essential addition stops the read wherever the reader gets to it" {
  essential = added(each(:essential, :alternative), "x")
  place = each(
    essential,
    core("a", [essential]),
    added(:wrapper, "unknown", [essential]),
    added(:ignorable, "known", [essential]),
    choice("c", [fallback("f", [essential])]),
    choice("c", [added(:alternative, "known", [essential]), fallback("f", [])]),
  )

  expect seen([place], ["known"]) fails Unsupported { id: "x", missing: ["x"] }
}

test "the first alternative that the reader knows is chosen, or else the fallback" {
  options = choice("c", [
    added(:alternative, "x", [added(:essential, "z")]),
    added(:alternative, "y"),
    fallback("f", [core("a"), core("b")]),
  ])

  expect seen([options], ["z", "y", "x"]) == "doc(x(z))"
  expect seen([options], ["y"]) == "doc(y)"
  expect seen([options]) == "doc(a b)"
}

test "an addition is known only if all that it needs is" {
  addition = Addition { extension: "x", role: :alternative, also_needs: ["y", "z"] }
  options = choice("c", [Node { id: "a", kind: :addition(addition) }])
  expect seen([options], ["x", "y", "z"]) == "doc(a)"
  expect seen([options], ["y"]) fails Unsupported { id: "c", missing: ["x", "z"] }
}

test "a choice that has nothing for the reader stops the read" {
  options = choice("c", [added(:alternative, "x"), added(:alternative, "y")])
  expect seen([options]) fails Unsupported { id: "c", missing: ["x", "y"] }
}

test "two trees look alike if the reader opens both, and sees the same" {
  edited = core("doc", [core("a"), core("b")])
  framed = core("doc", [added(:wrapper, "w", [core("a"), added(:ignorable, "x")]), core("b")])
  expect look_alike(framed, edited, Set())

  other = each(core("c"), core("b", [core("c")]), added(:ignorable, "b"), added(:essential, "b"))
  expect not look_alike(core("doc", [core("a"), other]), edited, Set())
}

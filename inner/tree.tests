import ./samples { added, choice, core, fallback }

test "every node is indexed, in document order" {
  options = choice("c", [added(:alternative, "x"), fallback("f", [core("b")])])
  document = core("doc", [core("a"), options])
  check(document)
  expect index(document).keys() == ["doc", "a", "c", "x", "f", "b"]
}

test "the root has to be a core node" {
  expect check(added(:wrapper, "w")) fails Malformed { id: "w", flaw: :root_not_core }
}

test "an id can't be used twice, even inside an addition" {
  document = core("doc", [core("a"), added(:ignorable, "x", [core("a")])])
  expect check(document) fails Malformed { id: "a", flaw: :id_in_use }
}

test "a choice needs an option" {
  expect check(core("doc", [choice("c", [])])) fails Malformed { id: "c", flaw: :empty_choice }
}

test "a choice holds only options" {
  document = core("doc", [choice("c", [each(core("a"), added(:essential, "a"), choice("a", []))])])
  expect check(document) fails Malformed { id: "a", flaw: :not_an_option }
}

test "a fallback comes last in a choice, and nowhere else" {
  early = choice("c", [fallback("f", []), added(:alternative, "x")])
  document = core("doc", [each(early, fallback("f", []))])
  expect check(document) fails Malformed { id: "f", flaw: :misplaced_fallback }
}

test "a node is changed by its id" {
  var document = core("doc", [core("a"), core("b", [core("c")])])
  expect document.change("c", (edit node) => node.children.push(core("d")))
  expect not document.change("missing", (edit node) => node.children.clear())
  expect document == core("doc", [core("a"), core("b", [core("c", [core("d")])])])
}

test "two trees differ if anything in any of their nodes does" {
  original = core("doc", [core("a", [core("b")])])
  other = each(
    core("c"),
    Node { id: "b", name: "heading" },
    Node { id: "b", kind: :fallback },
    Node { id: "b", fields: Map.of_pairs([(Text("text"), Text(""))]) },
    core("b", [core("c")]),
  )

  expect are_equal(original, original)
  expect not are_equal(original, core("doc", [core("a", [other])]))
}

test "are_equal agrees with ==" (a: Node, b: Node) {
  expect are_equal(a, b) == (a == b)
  expect are_equal(a, a)

  var reordered = copy a
  reordered.fields = Map.of_pairs(a.fields.map((name, value) => (name, value)).reversed())
  expect are_equal(a, reordered)
}

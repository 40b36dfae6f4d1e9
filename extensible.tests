import ./inner/samples { added, core, outline }

test "a document is checked, and then viewed" {
  document = core("doc", [core("a"), added(:ignorable, "x"), added(:essential, "y")])
  expect outline(open(document, ["y"]).view) == "doc(a y)"
  expect open(document, ["x"]) fails Unsupported { id: "y", missing: ["y"] }
  expect open(core("a", [core("a")]), []) fails Malformed { id: "a", flaw: :id_in_use }
}

import ./samples { added, choice, core, fallback }

test "a frame depends on what it declares, and a whole part on all that's declared in it" {
  nested = added(:essential, "y", on: [:node("y's")])
  hidden = added(:ignorable, "x", [core("a", [nested])], on: [:node("x's")])
  document = core("doc", [added(:wrapper, "w", [hidden], on: [:node("w's")])])
  expect unseen(document, Set()) == [
    Part { id: "w", is_frame: true, depends_on: [:node("w's")] },
    Part { id: "x", is_frame: false, depends_on: [:node("x's"), :node("y's")] },
  ]
}

test "options depend on the chosen one, and a fallback on what any alternative does" {
  options = choice("c", [
    added(:alternative, "x", on: [:node("x's")]),
    added(:alternative, "y", on: [:node("y's")]),
    fallback("f", [core("a")]),
  ])

  expect unseen(core("doc", [options]), Set.of([Text("y")])) == [
    Part { id: "c", is_frame: true, depends_on: [] },
    Part { id: "x", is_frame: false, depends_on: [:node("x's"), :content("y")], chosen: "y" },
    Part { id: "f", is_frame: false, depends_on: [:content("y")], choice: options, chosen: "y" },
  ]
}

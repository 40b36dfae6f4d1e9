import ./inner/samples { added, choice, core, fallback, outline }
import ./tests/notation { parse, saved, saved_document, summary }

test "a document is checked, and then viewed" {
  document = core("doc", [core("a"), added(:ignorable, "x"), added(:essential, "y")])
  expect outline(open(document, ["y"]).view) == "doc(a y)"
  expect open(document, ["x"]) fails Unsupported { id: "y", missing: ["y"] }
  expect open(core("a", [core("a")]), []) fails Malformed { id: "a", flaw: :id_in_use }
}

fn report() -> Node {
  core("doc", [
    core("title"),
    added(:ignorable, "count", on: [:content("body")]),
    core("body", [
      added(:wrapper, "lock", [core("p1"), core("p2")], on: [:content("lock")]),
      choice("figure", [added(:alternative, "chart"), fallback("plain", [core("picture")])]),
      added(:ignorable, "comment", [core("reply")], on: [:node("p1")]),
    ]),
  ])
}

test "without edits, the original comes back" {
  reading = open(report(), each([], ["chart"], ["count", "lock", "chart", "comment"]))
  expect reading.write_back(reading.view) == :lossless(report())
}

test "an edit that nothing depends on loses nothing" {
  reading = open(report(), [])
  var edited = copy reading.view, expected = report()
  edited.children[0].fields["text"] = "Sales"
  expected.children[0].fields["text"] = "Sales"
  expect reading.write_back(edited) == :lossless(expected)
}

test "an edit drops what depends on it, and undoing the edit brings that back" {
  reading = open(report(), [])
  var edited = copy reading.view
  edited.children[1].children[0].fields["text"] = "Hello"
  expect summary(reading.write_back(edited)) == [
    "doc(title body(p1 p2 figure(chart plain(picture)) comment(reply)))",
    "count was dropped, because the content of body has changed",
    "lock was dropped, because the content of lock has changed",
  ]

  edited.children[1].children[0].fields.clear()
  edited.fields["author"] = "Ann"
  expect reading.write_back(edited) is :lossless(_)
}

test "editing the fallback drops the alternative" {
  reading = open(report(), ["count"])
  var edited = copy reading.view
  edited.children[2].children[2].fields["source"] = "new.png"
  expect summary(reading.write_back(edited)) == [
    "doc(title count body(lock(p1 p2) figure(plain(picture)) comment(reply)))",
    "chart was dropped, because the content of plain has changed",
  ]
}

test "editing an alternative drops the fallback, so a plain reader isn't shown the old one" {
  reading = open(report(), ["count", "chart"])
  var edited = copy reading.view
  edited.children[2].children[2].fields["style"] = "pie"
  :lossy(document, dropped) = reading.write_back(edited) else panic("the fallback was kept")
  expect dropped
    == [Dropped { part: fallback("plain", [core("picture")]), reason: :changed(:content("chart")) }]
  expect open(document, []) fails Unsupported { id: "figure", missing: ["chart"] }
}

test "removing a node reports every part that was in it" {
  expect summary(open(report(), []).write_back(core("doc", [core("title")]))) == [
    "doc(title)",
    "count was dropped, because the content of body has changed",
    "lock was dropped, because its content was removed",
    "figure was dropped, because its content was removed",
    "chart was dropped, because what held it was removed",
    "plain was dropped, because its content was removed",
    "comment was dropped, because what held it was removed",
  ]
}

test "a new node can't take the id of one that the reader doesn't see" {
  reading = open(report(), [])
  id = each("count", "reply", "lock", "figure", "chart", "plain")
  expect reading.has_id(id) and not reading.has_id("new")
  expect reading.write_back(core("doc", [core(id)])) fails Malformed { flaw: :id_in_use, .. }
}

test "an edited view has to be well formed, and its nodes keep their roles" {
  reading = open(report(), ["chart"])
  expect reading.write_back(core("doc", [core("a"), core("a")])) fails Malformed {
    id: "a",
    flaw: :id_in_use,
  }

  changed = each(core("chart"), added(:ignorable, "p1"), choice("p1", [fallback("f", [])]))
  expect reading.write_back(core("doc", [changed])) fails Malformed { flaw: :role_changed, .. }
}

test "a fallback is stale if anything deep inside an alternative is" {
  chart = added(:alternative, "chart", [added(:essential, "series", on: [:content("table")])])
  options = choice("c", [added(:alternative, "figure"), chart, fallback("plain", [core("bars")])])
  reading = open(core("doc", [core("table"), options]), ["figure"])
  var edited = copy reading.view
  edited.children[0].fields["total"] = "7"
  expect summary(reading.write_back(edited)) == [
    "doc(table c(figure))",
    "chart was dropped, because the content of table has changed",
    "plain was dropped, because the content of table has changed",
  ]
}

test "a reader can't save an addition that it doesn't know" {
  unknown = added(each(:essential, :ignorable, :wrapper, :alternative), "x")
  place = each(
    unknown,
    core("a", [unknown]),
    choice("c", [fallback("f", [unknown])]),
    choice("c", [added(:alternative, "known", [unknown]), fallback("f", [])]),
  )

  reading = open(core("doc"), ["known"])
  expect reading.write_back(core("doc", [place])) fails Malformed { id: "x", flaw: :not_known }
}

test "a reader can't make an addition need an extension that it doesn't know" {
  reading = open(core("doc", [added(:essential, "x")]), ["x"])
  var edited = copy reading.view
  edited.children[0].kind = :addition(
    each(
      Addition { extension: "y", role: :essential },
      Addition { extension: "x", role: :essential, also_needs: ["y"] },
    )
  )

  expect reading.write_back(edited) fails Malformed { id: "x", flaw: :not_known }
}

test "a new choice needs an option for its writer, and the others can be for anyone" {
  reading = open(core("doc"), [])
  foreign = added(:alternative, "x", [added(:essential, "y")])
  expect reading.write_back(core("doc", [choice("c", [foreign])])) fails Malformed {
    id: "c",
    flaw: :not_known,
  }

  edited = core("doc", [choice("c", [foreign, fallback("f", [core("a")])])])
  expect reading.write_back(edited) == :lossless(edited)
  expect outline(open(edited, []).view) == "doc(a)"
}

test "a copy of the chosen option is outside any choice, so other readers can't open the result" {
  (original, edited) = ("doc(choice(table(a) plain(b)))", "doc(table(a) table2(a2))")
  expect saved(original, edited, each("", "table2:table a2:a"))
    == ["doc(choice(table(a) plain(b)) table2(a2))"]
  expect open(saved_document(parse(original), edited), []) fails Unsupported {
    id: "table2",
    missing: ["table"],
  }
}

fn with_fields(text: Str, names: [Text]) -> Node {
  var root = parse(text)
  expect root.change("a", (edit node) => {
    for name in names { node.fields[name] = "the value of {name}" }
  })

  root
}

test "the order of a node's fields isn't data, and is saved as the reader wrote it" {
  reading = open(with_fields("doc(p(a) count)", ["x", "y"]), [])
  written = reading.write_back(with_fields("doc(p(a) new)", ["y", "x"]))
  expect summary(written) == ["doc(p(a) count new)"]
  expect written is :lossless(document)
    and document.children[0].children[0].fields.keys() == ["y", "x"]
}

test "a dropped part says which data has changed, or that its content was split" {
  (reason, why) = each(
    (Reason.changed(:node("a")), "the node a has changed"),
    (Reason.changed(:field("a", "text")), "the field text of a has changed"),
    (Reason.changed(:children("a")), "the list of children of a has changed"),
    (Reason.content_split, "its content was split up"),
  )

  expect "{Dropped { part: core("x"), reason }}" == "x was dropped, because {why}"
}

test "an addition's content includes what it says of itself" {
  watcher = added(:ignorable, "x", on: [:content("k")])
  reading = open(core("doc", [added(:essential, "k"), watcher]), ["k"])
  edited = core("doc", [added(:essential, "k", on: [:node("doc")])])
  expect summary(reading.write_back(edited))
    == ["doc(k)", "x was dropped, because the content of k has changed"]
}

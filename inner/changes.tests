import ./samples { added, choice, core, fallback }
import ./tree

// Says which of the four kinds of dependency on the node "p" have changed.
fn changed(take before: Node, take after: Node) -> List<Text> {
  was = core("doc", [before])
  now = core("doc", [after])
  kinds: List<(Text, Dependency)> = [
    ("node", :node("p")),
    ("field", :field("p", "text")),
    ("children", :children("p")),
    ("content", :content("p")),
  ]

  before_index = tree.index(was)
  after_index = tree.index(now)
  var comparison = Comparison(before_index, after_index)
  kinds.filter(kind => comparison.has_changed(kind.1)).map(kind => kind.0)
}

fn with_field(id: Str, name: Str, value: Str) -> Node {
  Node { id, fields: Map.of_pairs([(Text(name), Text(value))]) }
}

test "removing, creating or renaming a node changes all of its data" {
  all: List<Text> = ["node", "field", "children", "content"]
  expect changed(core("p"), core("q")) == all
  expect changed(core("q"), core("p")) == all
  expect changed(core("p"), Node { id: "p", name: "heading" }) == all
}

test "a node that was moved, or was never there, hasn't changed" {
  expect changed(core("p"), core("q", [core("p")])) == []
  expect changed(core("q"), core("r")) == []
}

test "a field is changed by a new value, and an empty one differs from none" {
  expect changed(with_field("p", "text", "a"), with_field("p", "text", "b")) == ["field", "content"]
  expect changed(core("p"), with_field("p", "text", "")) == ["field", "content"]
  expect changed(core("p"), with_field("p", "color", "red")) == ["content"]
}

test "children are changed by their order, and content by anything below" {
  before = core("p", [core("a"), core("b")])
  expect changed(before, core("p", [core("b"), core("a")])) == ["children", "content"]
  expect changed(before, core("p", [core("a"), with_field("b", "text", "b")])) == ["content"]
  expect changed(before, core("p", [core("a"), core("b", [core("c")])])) == ["content"]
}

test "ignorable additions and wrappers aren't core data, and other additions are" {
  before = core("p", [core("a")])
  expect changed(before, core("p", [added(:wrapper, "x", [core("a")]), added(:ignorable, "y")]))
    == []

  other = each(added(:essential, "x"), choice("c", [fallback("f", [])]))
  expect changed(before, core("p", [core("a"), other])) == ["children", "content"]
}

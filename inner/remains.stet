// Says what an edit has left of the text in each wrapper and frame. That's the nodes directly in
// it, or in the wrappers and frames that it holds, apart from the ignorable additions.

import ./tree { Node }

pub type Remains = never_had_any | removed | some_left

// `hidden` has the ids of the parts that showed nothing, and `spots` has those of the edit's nodes.
pub fn find(original: Node, hidden: Set<Text>, spots: Map<Str, Size>) -> Map<Text, Remains> {
  var survey = Survey { hidden, spots }
  _ = survey.add(original)
  survey.found
}

type Survey {
  hidden: read Set<Text>,
  spots: read Map<Str, Size>,
  found: Map<Text, Remains> = Map(),
}

// Returns what's left of the text that this node gives to the one around it.
fn Survey.add(edit self, node: Node) -> Remains {
  if @hidden.has(node.id) { return :never_had_any }
  var inner = Remains.never_had_any
  for child in node.children {
    next = @add(child)
    if Int(next) > Int(inner) { inner = next }
  }

  if node.role() == :ignorable { return :never_had_any }
  if node.role() != :wrapper and node.kind is not :choice | :fallback {
    return if @spots.has(node.id) { :some_left } else { :removed }
  }

  @found[node.id] = inner
  inner
}

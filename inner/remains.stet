// Says what an edit has left of the text in each wrapper and frame. That's the nodes directly in
// it, or in the wrappers and frames that it holds, apart from the ignorable additions.

import ./flow { Flow }
import ./tree { Node }

pub type Remains =
  | never_had_any
  | removed
  | some_left
  | with_it  // Something that it held is left in the block that it's now in.

// `entries` has the index of each entry, by its node's id.
pub fn find(
  original: Node,
  hidden: Set<Str>,
  wholes: Set<Str>,
  entries: Map<Str, Size>,
  flow: Flow,
) -> Map<Text, Remains> {
  var survey = Survey {
    hidden,
    wholes,
    entries,
    flow,
    counts: List.filled(flow.entries.size + 1, 0),
  }

  _ = survey.add(original)
  survey.found
}

type Survey {
  hidden: read Set<Str>,
  wholes: read Set<Str>,
  entries: read Map<Str, Size>,
  flow: read Flow,

  // How many nodes of text have been seen so far that are now in each block.
  counts: List<Int>,
  found: Map<Text, Remains> = Map(),
}

// Text counts as removed only if there was some, and none of it is left.
table together(one: Remains, other: Remains) -> Remains {
  :never_had_any             | :never_had_any             => :never_had_any
  :never_had_any or :removed | :never_had_any or :removed => :removed
  _                          | _                          => :some_left
}

// Returns what's left of the text that this node gives to the one around it.
fn Survey.add(edit self, node: Node) -> Remains {
  if @hidden.has(node.id) or (node.is_option() and @wholes.has(node.id)) { return :never_had_any }
  block = @entries.get(node.id).map(at => @flow.block_of(@flow.before(at)))
  earlier = block.map(at => @counts[at])
  var inner = Remains.never_had_any
  for child in node.children { inner = together(inner, @add(child)) }

  if node.role() == :ignorable { return :never_had_any }
  if node.role() != :wrapper and node.kind is not :choice | :fallback {
    @counts[block else return :removed] += 1
    return :some_left
  }

  @found[node.id] = if block.map(at => @counts[at]) != earlier { :with_it } else { inner }
  inner
}

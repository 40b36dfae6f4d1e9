// Says which divisible wrappers mark each node.

import ./nesting { Nesting, outside }
import ./tree { Node }

// The node of the view that each new node was split or copied from, by their ids.
pub type Origins = Map<Text, Text>

pub type Marks {
  // By their numbers. The root stands in for `outside`.
  pub readonly wrappers: List<read Node>,
  pub readonly numbers: Map<Str, Size>,
  pub readonly nesting: Nesting,

  // The innermost wrapper around each node of the original, which implies the others.
  innermost: Map<Str, Size>,
  pub readonly origins: read Origins,
}

type Numbering {
  wrappers: List<read Node>,
  parents: List<Size> = [outside],
  numbers: Map<Str, Size> = Map(),
  innermost: Map<Str, Size> = Map(),
}

// `divisible` has the ids of the wrappers that count.
pub fn Marks.new(root: read Node, divisible: Set<Text>, origins: read Origins) -> Marks {
  from root, origins

  var numbering = Numbering { wrappers: [root] }
  numbering.add(root, outside, divisible)
  Numbering { wrappers, parents, numbers, innermost } = take numbering
  Marks { wrappers, numbers, nesting: Nesting(parents), innermost, origins }
}

fn Numbering.add(edit self, node: read Node, around: Size, divisible: Set<Text>) {
  from node

  @innermost[node.id] = around
  var inner = around
  if divisible.has(node.id) {
    inner = @wrappers.size
    @wrappers.push(node)
    @parents.push(around)
    @numbers[node.id] = inner
  }

  for child in node.children { @add(child, inner, divisible) }
}

// Returns the innermost wrapper that marks a node, which is `outside` if all leave it unmarked. A
// new node without an origin is neither marked nor unmarked, and has none.
pub fn Marks.on(self, id: Str) -> Size? {
  @innermost.get(id) else @innermost.get(try @origins.get(id))
}

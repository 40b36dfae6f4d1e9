// Says which divisible wrappers mark each node.

import ./nesting { Nesting, outside }
import ./tree { Node }

pub type Marks {
  // By their numbers. The root stands in for `outside`.
  pub readonly wrappers: List<read Node>,
  pub readonly numbers: Map<Str, Size>,
  pub readonly nesting: Nesting,

  // The innermost wrapper around each node of the original, which implies the others.
  innermost: Map<Str, Size>,
}

type Numbering {
  wrappers: List<read Node>,
  parents: List<Size> = [outside],
  numbers: Map<Str, Size> = Map(),
  innermost: Map<Str, Size> = Map(),
}

// `divisible` has the ids of the wrappers that count.
pub fn Marks.new(root: read Node, divisible: Set<Text>) -> Marks {
  from root

  var numbering = Numbering { wrappers: [root] }
  numbering.add(root, outside, divisible)
  Numbering { wrappers, parents, numbers, innermost } = take numbering
  Marks { wrappers, numbers, nesting: Nesting(parents), innermost }
}

fn Numbering.add(edit self, node: read Node, around: Size, divisible: Set<Text>) {
  from node

  @innermost[node.id] = around
  var inner = around
  if divisible.has(node.id) {
    inner = @wrappers.size
    @wrappers.push(node)
    @parents.push(around)
    @numbers[node.id] = inner
  }

  for child in node.children { @add(child, inner, divisible) }
}

// Returns the innermost wrapper that marks a node, which is `outside` if all leave it unmarked. A
// new node is neither marked nor unmarked, and has none.
pub fn Marks.on(self, id: Str) -> Size? { @innermost.get(id) }

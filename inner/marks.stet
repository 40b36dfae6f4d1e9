// Says which divisible wrappers mark each node.

import ./nesting { Nesting, outside }
import ./tree { Addition, Node }

// The node of the view that each new node was split or copied from, by their ids.
pub type Origins = Map<Text, Text>

pub type Marks {
  // By their numbers. The root stands in for `outside`.
  pub readonly wrappers: List<read Node>,
  pub readonly numbers: Map<Str, Size>,
  pub readonly nesting: Nesting,

  // The innermost wrapper around each node of the original, which implies the others.
  innermost: Map<Str, Size>,
  origins: read Origins,
}

type Numbering {
  wrappers: List<read Node>,
  parents: List<Size> = [outside],
  numbers: Map<Str, Size> = Map(),
  innermost: Map<Str, Size> = Map(),
}

// `divisible` has the ids of the wrappers that count.
pub fn Marks.new(root: read Node, divisible: Set<Text>, origins: read Origins) -> Marks {
  from root, origins

  claim result.is_of(root, divisible)
  claim if divisible.is_empty() { result.has_no_wrapper() }

  var numbering = Numbering { wrappers: [root] }
  numbering.add(root, outside, divisible)
  Numbering { wrappers, parents, numbers, innermost } = take numbering
  Marks { wrappers, numbers, nesting: Nesting(parents), innermost, origins }
}

fn Numbering.add(edit self, node: read Node, around: Size, divisible: Set<Text>) {
  from node

  claim every wrapper in @wrappers {
    tree.is_listed(wrapper, old @wrappers) or divisible.has(wrapper.id)
  }

  claim if divisible.is_empty() {
    @parents.size == old @parents.size and @numbers.size == old @numbers.size
  }

  claim every id, _ in @numbers { (old @numbers).has(id) or may_be_split(id, node) }
  claim every id, wrapper in @innermost {
    (old @innermost).get(id) == wrapper
      or (wrapper == around and tree.holds(node, id))
      or is_divisible_or_marked(node, id)
  }

  @innermost[node.id] = around
  var inner = around
  if node.is_divisible() and divisible.has(node.id) {
    inner = @wrappers.size
    @wrappers.push(node)
    @parents.push(around)
    @numbers[node.id] = inner
  }

  for child in node.children { @add(child, inner, divisible) }
}

// Returns the innermost wrapper that marks a node, which is `outside` if all leave it unmarked. A
// new node without an origin is neither marked nor unmarked, and has none.
pub fn Marks.on(self, id: Str) -> Size? {
  @innermost.get(id) else @innermost.get(try @origins.get(id))
}

// Whether this is a node of the original that some wrapper marks.
pub fn Marks.is_marked(self, id: Str) -> Bool {
  @innermost.get(id) is some(wrapper) and wrapper != outside
}

// Whether this is a wrapper that's divisible, or that has a dependency and is inside one that is.
// Those are split by rules that no claim states.
pub spec fn may_be_split(id: Str, original: Node) -> Bool {
  is_divisible_or_marked(original, id) and any node: Node {
    tree.is_within(node, original)
      and node.id == id
      and node.kind is :addition(addition)
      and addition.role == :wrapper
      and (addition.divisible or addition.depends_on.size > 0)
  }
}

// Whether this is the id of a divisible wrapper, or of a node that's inside one.
spec fn is_divisible_or_marked(root: Node, id: Str) -> Bool {
  claim if result { tree.holds(root, id) }

  if root.kind is :addition(Addition { role: :wrapper, divisible: true, .. }) {
    tree.holds(root, id)
  } else {
    any child in root.children { is_divisible_or_marked(child, id) }
  }
}

pub spec fn Marks.has_no_wrapper(self) -> Bool {
  @nesting.parents.size == 1 and @numbers.is_empty()
}

pub spec fn Marks.is_of(self, root: Node, divisible: Set<Text>) -> Bool {
  (every wrapper in @wrappers { wrapper.id == root.id or divisible.has(wrapper.id) })
    and (every id, _ in @numbers { may_be_split(id, root) })
    and every id, wrapper in @innermost { wrapper == outside or is_divisible_or_marked(root, id) }
}

// Decides whether a chosen option looks the same to a reader in two versions of a document. Unlike
// its content, its appearance includes the wrappers that the reader knows. Neither includes the
// ignorable additions.

import ./lemmas
import ./tree { Node, is_within }
import ./view { Known, has_role, is_unknown }

// What a reader sees of a document, written out flat so that each chosen option is a slice of it.
// Nested options would otherwise each list the nodes inside them.
type Outline {
  // A node, and then its children's steps, and then none.
  steps: List<read Node?> = [],

  // By their ids, with each after those that are inside it.
  options: Map<Str, Chosen> = Map(),

  // What's left out of the steps so far may have choices of its own.
  left_out: List<read Node> = [],
}

data Chosen { option: read Node, start: Size, end: Size }

// What has been found so far, by an index in one outline and one in the other.
type Findings {
  // How many steps are the same from there on.
  matches: Map<(Size, Size), Size> = Map(),

  // The steps that differ. Finding that out can take time for all of a node's data.
  differences: Set<(Size, Size)> = Set(),
}

// Whether each option that's chosen in both documents was edited, by its id.
pub type Edits = Map<Str, Bool>

pub fn compare(original: Node, saved: Node, known: Known) -> Edits {
  from original

  proved require tree.has_unique_ids(original) and tree.has_unique_ids(saved)

  claim every id, is_edited in result { is_edited == not is_unchanged(id, original, saved, known) }

  before = Outline.of(original, known)
  after = Outline.of(saved, known)
  var edits = Edits(), findings = Findings {}
  for id, was in before.options {
    now = after.options.get(id) else continue
    is_same = are_same(before.steps, was, after.steps, now, edit findings)
    prove is_same == is_unchanged(id, original, saved, known) by {
      one_pair_decides(original, was.option, saved, now.option, known)
    }

    edits[id] = not is_same
  }

  edits
}

fn Outline.of(root: read Node, known: Known) -> Outline {
  from root

  claim result.is_of(root, known)

  var outline = Outline { left_out: [root] }
  while outline.left_out.pop() is some(node) { outline.add(node, known, proof_only(root)) }

  outline
}

fn Outline.add(edit self, node: read Node, known: Known, root: ProofOnly<Node>) {
  from node

  proved require @is_of(root, known) and is_within(node, root)

  claim @is_of(root, known) and identical(@steps, old @steps + steps_of(node, known))

  prove every child in node.children { is_within(child, root) } by {
    lemmas.within_within(root, node, child)
  }

  treatment = view.treatment(node, known)
  if treatment is :choose(chosen) {
    for at, other in node.children {
      if at != chosen { @left_out.push(other) }
    }

    option = node.children[chosen]
    start = @steps.size
    @add(option, known, root)
    @options[option.id] = Chosen { option, start, end: @steps.size }
  } else if treatment is :stop or node.role() == :ignorable {
    for child in node.children { @left_out.push(child) }
  } else {
    if treatment is :show { @steps.push(node) }
    for child in node.children { @add(child, known, root) }
    if treatment is :show { @steps.push(none) }
  }
}

// An option that's around this one can then skip the steps that were compared here.
fn are_same(
  ours: [read Node?],
  was: Chosen,
  theirs: [read Node?],
  now: Chosen,
  edit findings: Findings,
) -> Bool {
  proved require was.start <= was.end <= ours.size and now.start <= now.end <= theirs.size
  proved require are_true(findings, ours, theirs)

  claim are_true(findings, ours, theirs)
  claim result == are_alike(ours[was.start..was.end], theirs[now.start..now.end])

  size = was.end - was.start
  if size != now.end - now.start { return false }

  var count = 0
  while count < size {
    invariant is_match(ours, was.start, theirs, now.start, count)

    here = (was.start + count, now.start + count)
    if findings.matches.get(here) is some(skipped) {
      count += skipped
    } else if not findings.differences.has(here) and is_same_step(ours[here.0], theirs[here.1]) {
      count += 1
    } else {
      prove not is_alike(ours[was.start..was.end][count], theirs[now.start..now.end][count])
      findings.differences.add(here)
      break
    }
  }

  if count > 0 { findings.matches[(was.start, now.start)] = count }
  count >= size
}

fn is_same_step(a: read Node?, b: read Node?) -> Bool {
  match (a, b) {
    (some(ours), some(theirs)) => tree.have_same_head(ours, theirs)
    (none, none) => true
    else => false
  }
}

// The claims are written in terms of these definitions, which share nothing with the code above.

// Whether the reader sees the same of the node with this id in two documents, leaving out the
// ignorable additions.
pub spec fn is_unchanged(id: Str, before: Node, after: Node, known: Known) -> Bool {
  every was: Node {
    every now: Node {
      if was.id == id and now.id == id and is_within(was, before) and is_within(now, after) {
        are_alike(steps_of(was, known), steps_of(now, known))
      }
    }
  }
}

// Each node that's seen in this one's place, at any depth, with a none after its children.
pub spec fn steps_of(node: Node, known: Known) -> [Node?] {
  if node.kind is :choice {
    at = node.children.find_where(option => not is_unknown(option, known)) else return []
    return steps_of(node.children[at], known)
  }

  if has_role(node, :ignorable) { return [] }
  if is_unknown(node, known) and not has_role(node, :wrapper) { return [] }
  inner = node.children.flat_map(child => steps_of(child, known))
  if node.kind is :fallback or is_unknown(node, known) {
    inner
  } else {
    [some(node)] + inner + [none]
  }
}

pub spec fn are_alike(ours: [Node?], theirs: [Node?]) -> Bool {
  ours.size == theirs.size and every at, step in ours { is_alike(step, theirs[at]) }
}

spec fn is_alike(ours: Node?, theirs: Node?) -> Bool {
  a = ours else return theirs is none
  theirs is some(b)
    and a.id == b.id
    and a.name == b.name
    and a.kind == b.kind
    and a.fields == b.fields
}

spec fn Outline.is_of(self, root: Node, known: Known) -> Bool {
  (every node in @left_out { is_within(node, root) }) and every id, each in @options {
    each.option.id == id
      and is_within(each.option, root)
      and each.start <= each.end <= @steps.size
      and identical(@steps[each.start..each.end], steps_of(each.option, known))
  }
}

spec fn are_true(findings: Findings, ours: [Node?], theirs: [Node?]) -> Bool {
  (every from_here, count in findings.matches {
    is_match(ours, from_here.0, theirs, from_here.1, count)
  })
    and every here in findings.differences {
      here.0 < ours.size and here.1 < theirs.size and not is_alike(ours[here.0], theirs[here.1])
    }
}

spec fn is_match(ours: [Node?], start: Int, theirs: [Node?], other: Int, count: Int) -> Bool {
  0 <= start
    and 0 <= other
    and start + count <= ours.size
    and other + count <= theirs.size
    and every at in start..start + count { is_alike(ours[at], theirs[at - start + other]) }
}

proof fn one_pair_decides(before: Node, was: Node, after: Node, now: Node, known: Known) {
  require tree.has_unique_ids(before), tree.has_unique_ids(after)
  require is_within(was, before), is_within(now, after), was.id == now.id

  claim is_unchanged(was.id, before, after, known)
    == are_alike(steps_of(was, known), steps_of(now, known))

  prove every node: Node {
    if is_within(node, before) and node.id == was.id { identical(node, was) }
  } by {
    lemmas.id_names_one_node(before, node, was)
  }

  prove every node: Node {
    if is_within(node, after) and node.id == was.id { identical(node, now) }
  } by {
    lemmas.id_names_one_node(after, node, now)
  }
}

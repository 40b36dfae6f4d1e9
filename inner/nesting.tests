// Compares each answer with a walk that takes one wrapper at a time.

import random

// Each wrapper goes in the one before it, or in one that's around that.
fn drawn(edit rng: random.Rng) -> Nesting {
  var parents: List<Size> = [outside]
  for wrapper in 1..=rng.below(40) {
    var parent: Size = wrapper - 1
    while rng.below(5) < 2 { parent = parents[parent] }
    parents.push(parent)
  }

  Nesting(parents)
}

fn Nesting.any_wrapper(self, edit rng: random.Rng) -> Size { rng.below(@parents.size) }

fn Nesting.outward(self, wrapper: Size) -> List<Size> {
  if wrapper == outside { [outside] } else { [wrapper] + @outward(@parents[wrapper]) }
}

fn Nesting.any_layers(self, edit rng: random.Rng) -> Layers {
  around = @outward(@any_wrapper(edit rng))
  Layers { inner: around[0], outer: around[rng.below(around.size)] }
}

fn Nesting.listed(self, layers: Layers) -> List<Size> {
  @outward(layers.inner).filter(wrapper => not @outward(layers.outer).has(wrapper))
}

test "the common wrapper of two is the innermost that's around both" (seed: u64) {
  var rng = random.new(seed)
  nesting = drawn(edit rng)
  a = nesting.any_wrapper(edit rng)
  for b in 0..nesting.parents.size {
    expect nesting.outward(a).first_where(each => nesting.outward(b).has(each))
      == nesting.common(a, b)
  }
}

test "layers are counted, and their outermost is found" (seed: u64) {
  var rng = random.new(seed)
  nesting = drawn(edit rng)
  for _ in 0..20 {
    layers = nesting.any_layers(edit rng)
    expect nesting.count(layers) == nesting.listed(layers).size
    if not layers.is_empty() {
      expect nesting.listed(layers).last() == nesting.outermost(layers)
    }
  }
}

test "each wrapper is found in the first layers that have it" (seed: u64) {
  var rng = random.new(seed)
  nesting = drawn(edit rng)
  list = List.filled_by(20, _ => nesting.any_layers(edit rng))
  for wrapper, found in nesting.first_in(list) {
    expect found == list.find_where(layers => nesting.listed(layers).has(wrapper))
  }
}

test "entering a wrapper adds just those that haven't been entered, until they're left" (
  seed: u64,
) {
  var rng = random.new(seed)
  nesting = drawn(edit rng)
  var entered = Entered(nesting), stack = List<Layers>()
  for _ in 0..60 {
    if rng.below(2) == 0 and stack.pop() is some(layers) {
      entered.leave(layers, nesting)
      continue
    }

    inner = nesting.any_wrapper(edit rng)
    members = stack.flat_map(layers => nesting.listed(layers))
    added = entered.enter(inner, nesting)
    expect nesting.listed(added)
      == nesting.outward(inner).filter(each => each != outside and not members.has(each))
    expect nesting.outward(inner).has(added.outer)
    stack.push(added)
  }
}

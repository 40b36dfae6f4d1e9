// Says which divisible wrappers were inside which, and answers questions about many of them at once
// without visiting each. They're numbered in document order, so of two that are nested, the inner
// one has the greater number.

// Stands for no wrapper, and counts as being around all of them.
pub const outside = 0

// The wrappers from `inner` outward, up to but not including `outer`.
pub data Layers { inner: Size, outer: Size }

pub fn Layers.is_empty(self) -> Bool { @inner == @outer }

// Each wrapper makes a chain with the largest one that's directly in it, and so on. A walk outward
// crosses a chain in one step, and each chain that it leaves at least doubles the wrappers below.
pub type Nesting {
  pub readonly parents: List<Size>,
  depths: List<Size>,
  largest_children: List<Size>,

  // The outermost wrapper of each one's chain.
  heads: List<Size>,
}

// `parents` has the wrapper that's directly around each one, and starts with `outside` for itself.
pub fn Nesting.new(take parents: List<Size>) -> Nesting {
  var sizes: List<Size> = List.filled(parents.size, 1)
  var largest_children: List<Size> = List.filled(parents.size, outside)
  for wrapper in reverse 1..parents.size {
    parent = parents[wrapper]
    sizes[parent] += sizes[wrapper]
    largest = largest_children[parent]
    if largest == outside or sizes[wrapper] > sizes[largest] { largest_children[parent] = wrapper }
  }

  var depths: List<Size> = [0], heads: List<Size> = [outside]
  for wrapper in 1..parents.size {
    parent = parents[wrapper]
    depths.push(depths[parent] + 1)
    heads.push(if largest_children[parent] == wrapper { heads[parent] } else { wrapper })
  }

  Nesting { parents, depths, largest_children, heads }
}

pub fn Nesting.count(self, layers: Layers) -> Size { @depths[layers.inner] - @depths[layers.outer] }

// Returns the innermost wrapper that is or holds both of these.
pub fn Nesting.common(self, one: Size, other: Size) -> Size {
  var a = one, b = other
  while @heads[a] != @heads[b] {
    if @heads[a] > @heads[b] { a = @parents[@heads[a]] } else { b = @parents[@heads[b]] }
  }

  min(a, b)
}

// Whether one wrapper is another, or was around it.
pub fn Nesting.encloses(self, outer: Size, inner: Size) -> Bool { @common(outer, inner) == outer }

pub fn Nesting.outermost(self, layers: Layers) -> Size {
  require not layers.is_empty()

  var wrapper = layers.inner
  while @heads[wrapper] != @heads[layers.outer] {
    head = @heads[wrapper]
    wrapper = @parents[head]
    if wrapper == layers.outer { return head }
  }

  @largest_children[layers.outer]
}

// Returns, for each wrapper, the index of the first of these that includes it.
pub fn Nesting.first_in(self, list: [Layers]) -> List<Size?> {
  var found: List<Size?> = List.filled(@parents.size, none)

  // A wrapper that has been found leads outward, toward the nearest one that hasn't.
  var next: List<Size> = List.filled_by(@parents.size, wrapper => wrapper)
  for at, layers in list {
    var wrapper = layers.inner
    while wrapper > layers.outer {
      if found[wrapper] is none {
        found[wrapper] = at
        next[wrapper] = @parents[wrapper]
      }

      next[wrapper] = next[next[wrapper]]
      wrapper = next[wrapper]
    }
  }

  found
}

// A set of wrappers that has all those around each of its members. So it only has to keep the
// innermost one of each chain, which it does by that chain's head.
pub type Entered { innermost: List<Size?> }

pub fn Entered.new(nesting: Nesting) -> Entered {
  var innermost: List<Size?> = List.filled(nesting.parents.size, none)
  innermost[outside] = outside
  Entered { innermost }
}

// Adds a wrapper and those around it, and returns the ones that weren't there yet.
pub fn Entered.enter(edit self, inner: Size, nesting: Nesting) -> Layers {
  var wrapper = inner
  loop {
    head = nesting.heads[wrapper]
    was = @innermost[head]
    @innermost[head] = max(wrapper, was else wrapper)
    if was is some(outer) { return Layers { inner, outer: min(wrapper, outer) } }
    wrapper = nesting.parents[head]
  }
}

// Undoes the latest `enter` that hasn't been undone, given what it returned.
pub fn Entered.leave(edit self, layers: Layers, nesting: Nesting) {
  var wrapper = layers.inner
  while nesting.heads[wrapper] != nesting.heads[layers.outer] {
    @innermost[nesting.heads[wrapper]] = none
    wrapper = nesting.parents[nesting.heads[wrapper]]
  }

  if wrapper != layers.outer { @innermost[nesting.heads[wrapper]] = layers.outer }
}

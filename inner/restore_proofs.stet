// The terms and lemmas that only the proofs of restore.stet use.

part of restore

// Whether this is a finished plan for an edit.
pub spec fn Plan.is_for(self, original: Inventory, edited: Node) -> Bool {
  identical(@original, original.index)
    and identical(@source.root, original.root)
    and identical(@source.known, original.known)
    and identical(@edited, edited)
    and view.has_no_unseen_id(edited, original.root, original.known)
    and @layout.is_layout_of(edited, @original)
    and @has_real_ranks()
    and @explains_broken(original.known)
    and @knows_blanks(original.known)
    and (every id in @unchosen { is_whole(original.root, original.known, id) })
    and (every id: Text {
      if @has_frame(id) or @divisible.has(id) { view.reaches(original.root, original.known, id) }
    })
    and every id: Text {
      if parts.is_part(original.root, original.known, id) { @accounts_for(id) }
    }
}

// What surveying some of `node` may do to a plan: it forgets nothing, gives true reasons, and adds
// only frames that the reader gets to.
spec fn Plan.has_grown(self, was: Plan, node: Node, known: Known) -> Bool {
  (every id: Text {
    if was.accounts_for(id) { @accounts_for(id) }
  })
    and (every id: Text {
      if @has_frame(id) { was.has_frame(id) or view.reaches(node, known, id) }
    })
    and (every id in @divisible { was.divisible.has(id) or view.reaches(node, known, id) })
    and (not was.explains_broken(known) or @explains_broken(known))
    and (every id in @unchosen { was.unchosen.has(id) or is_whole(node, known, id) })
    and (not was.knows_blanks(known) or @knows_blanks(known))
    and (not was.has_real_ranks() or @has_real_ranks())
}

// Whether the plan accounts for the parts in the first `count` children of a node.
spec fn Plan.covers(self, node: Node, count: Int, known: Known) -> Bool {
  every at, child in node.children {
    every id: Text {
      if at < count and parts.is_part(child, known, id) { @accounts_for(id) }
    }
  }
}

spec fn content_of(nodes: [Node], known: Known) -> [Text] {
  nodes.flat_map(each => content_ids(each, known))
}

spec fn Plan.explains_broken(self, known: Known) -> Bool {
  (every id, why in @broken { @explains(id, why, known) })
    and every id in @emptied { @explains(id, :content_removed, known) }
}

spec fn Plan.explains(self, id: Str, why: Breakage, known: Known) -> Bool {
  @original.has(id) and is_broken(content_ids(@original[id], known), why, @edited)
}

// The hidden parts gave the view nothing, and the frames that go back gave it something.
spec fn Plan.knows_blanks(self, known: Known) -> Bool {
  (every id in @hidden { @original.has(id) and view.is_blank(@original[id], known) })
    and every id: Text {
      if @has_frame(id) {
        @original.has(id) and not view.is_blank(@original[id], known)
      }
    }
}

spec fn Plan.has_frame(self, id: Str) -> Bool {
  any _, frames in @frames {
    any frame in frames { frame.id == id }
  }
}

// Whether the plan says what becomes of this part.
spec fn Plan.accounts_for(self, id: Str) -> Bool {
  @showed_nothing(id)
    or @broken.has(id)
    or @divisible.has(id)
    or @has_frame(id)
    or @is_in_broken_choice(id)
}

spec fn Plan.is_in_broken_choice(self, id: Str) -> Bool {
  any frame, _ in @broken {
    @original.get(frame) is some(node) and node.kind is :choice and tree.has_child(node, id)
  }
}

// Each frame ends at some node of the edited view, so the rebuild comes across it.
spec fn Plan.has_real_ranks(self) -> Bool {
  every rank, _ in @frames { @layout.is_taken(rank) }
}

// Whether this part goes back as soon as its parent does.
spec fn Plan.is_waiting(self, id: Str) -> Bool { @showed_nothing(id) and not @broken.has(id) }

// Whether the last node of this frame is that child.
spec fn Plan.ends_at(self, child: Str, frame: Str) -> Bool {
  @layout.ranks.get(child) is some(rank)
    and @frames.get(rank) is some(frames)
    and any each in frames { each.id == frame }
}

// Whether this frame goes somewhere below a node of the edited view.
spec fn Plan.is_due(self, node: Node, frame: Str) -> Bool {
  any child in node.children { @ends_at(child.id, frame) or @is_due(child, frame) }
}

spec fn Plan.is_waiting_in(self, parent: Str, id: Str) -> Bool {
  @original.get(parent) is some(was) and tree.has_child(was, id) and @is_waiting(id)
}

spec fn Plan.adds_only_frames(self, nodes: [Node], edited: Node) -> Bool {
  @has_parts_to_place() or every id: Text {
    if any_holds(nodes, id) { tree.holds(edited, id) or @has_frame(id) }
  }
}

// The whole parts in a tree are as they were, and each of its nodes has the children that were
// waiting for it.
spec fn Plan.is_sound(self, node: Node) -> Bool {
  is_intact(node, @source) and every parent: Text {
    every id: Text {
      if tree.holds(node, parent) and @is_waiting_in(parent, id) { tree.holds(node, id) }
    }
  }
}

proof fn original_is_sound(plan: Plan, node: Node) {
  require tree.is_within(node, plan.source.root), tree.is_indexed(plan.source.root, plan.original)

  claim plan.is_sound(node)

  lemmas.original_is_intact(node, plan.source)
  lemmas.indexed_within(plan.source.root, node, plan.original)
  prove every parent: Text {
    every id: Text {
      if tree.holds(node, parent) and plan.is_waiting_in(parent, id) { tree.holds(node, id) }
    }
  } by {
    lemmas.holds_its_children(node, plan.original, parent, id)
  }
}

proof fn frame_is_due(plan: Plan, node: Node, child: Str, frame: Str) {
  require tree.holds(node, child), child != node.id, plan.ends_at(child, frame)

  claim plan.is_due(node, frame)

  prove every each in node.children {
    if tree.holds(each, child) and child != each.id { plan.is_due(each, frame) }
  } by {
    frame_is_due(plan, each, child, frame)
  }
}

// Whatever the plan accounts for is in the document that it built, or is missing for a reason.
proof fn plan_is_followed(plan: Plan, document: Node, id: Str) {
  require plan.accounts_for(id), id != plan.source.root.id, tree.holds(plan.source.root, id)
  require tree.is_index_of(plan.original, plan.source.root),
    tree.is_indexed(plan.source.root, plan.original)
  require plan.layout.is_layout_of(plan.edited, plan.original),
    plan.has_real_ranks(),
    plan.explains_broken(plan.source.known)
  require plan.is_sound(document)
  require every frame: Text {
    if plan.is_due(plan.edited, frame) { tree.holds(document, frame) }
  }

  claim tree.holds(document, id)
    or plan.broken.has(id)
    or plan.divisible.has(id)
    or is_orphan(plan.source.root, plan.source.known, id, document, plan.edited)

  prove every child, _ in plan.layout.ranks {
    if plan.ends_at(child, id) { tree.holds(document, id) }
  } by {
    frame_is_due(plan, plan.edited, child, id)
  }

  lemmas.has_a_parent(plan.source.root, id)
  prove every parent: Node {
    if tree.is_within(parent, plan.source.root)
        and tree.has_child(parent, id)
        and plan.is_waiting(id) {
      plan.is_waiting_in(parent.id, id)
    }
  } by {
    lemmas.indexed_within(plan.source.root, parent, plan.original)
  }
}

// A document with just the frames that a plan puts back has nothing that the reader didn't get to.
proof fn frames_were_seen(plan: Plan, document: Node, original: Inventory, edited: Node) {
  require plan.is_for(original, edited)
  require every id: Text {
    if tree.holds(document, id) { tree.holds(edited, id) or plan.has_frame(id) }
  }

  claim view.has_no_unseen_id(document, original.root, original.known)

  prove every node: Node {
    if tree.is_within(node, original.root) { tree.is_indexed(node, original.index) }
  } by {
    lemmas.indexed_within(original.root, node, original.index)
  }
}

proof fn parts_are_left_to_place(plan: Plan, document: Node, original: Inventory, edited: Node) {
  require plan.is_for(original, edited)
  require every frame: Text {
    if plan.is_due(edited, frame) { tree.holds(document, frame) }
  }

  claim every id: Text {
    if parts.is_part(original.root, original.known, id) {
      tree.holds(document, id)
        or plan.broken.has(id)
        or plan.divisible.has(id)
        or plan.hidden.has(id)
        or is_whole(original.root, original.known, id)
        or is_in_broken_choice(original.root, original.known, id, edited)
    }
  }

  prove every id: Text {
    if plan.has_frame(id) { tree.holds(document, id) }
  } by {
    prove every child, _ in plan.layout.ranks {
      if plan.ends_at(child, id) { tree.holds(document, id) }
    } by {
      frame_is_due(plan, edited, child, id)
    }
  }
}

proof fn same_frames_are_due(was: Plan, now: Plan, node: Node, frame: Str) {
  require identical(was.layout, now.layout), identical(was.frames, now.frames)

  claim was.is_due(node, frame) == now.is_due(node, frame)

  prove every child in node.children { was.is_due(child, frame) == now.is_due(child, frame) } by {
    same_frames_are_due(was, now, child, frame)
  }
}

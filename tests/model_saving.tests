// A slow, plain statement of what a write gives, taken from NOTES.md. It puts back one part at a
// time, and calls nothing of the package's.

import extensible { Node }
import ./model { datum, find, ids, nodes }
import ./model_pieces { Marking, is_divided }
import ./model_places { Place, Versions, shape, with_part }

// `why` is the name of its Reason's case, or "changed" for either kind of stale part.
pub data Loss { part: Node, why: Text }

// Edits to formatting may leave a hidden part several places. Of those, this takes the one that it
// has in `actual`, if any.
pub data Saving { original: Node, known: List<Text>, edited: Node, marking: Marking, actual: Node }

// A frame comes without its children. `content` has the ids of the nodes that it was around.
data Part { node: Node, content: List<Text> = [], is_divided: Bool = false }

// Returns the saved document, and what was dropped from it. The wrappers in `withdrawn` sheltered
// an unmarked node in an earlier try.
pub fn Saving.result(self, withdrawn: [Text] = []) -> (Node, List<Loss>) {
  parts = @parts(@original)
  var saved = copy @edited, broken = Map<Text, Text>()
  for part in reverse parts {
    if part.content.is_empty() or part.is_divided { continue }
    breakage: Text? = if withdrawn.has(part.node.id) { "content_split" } else { @breakage(part) }
    if breakage is some(why) { broken[part.node.id] = why } else { @wrap(edit saved, part) }
  }

  shelters = nodes(saved)
    .filter(node => parts.any(part => part.is_divided and @marking.shelters(node, part.node.id)))
    .filter(node => not model.declared(node).is_empty())
    .map(node => node.id)

  for part in parts {
    if part.is_divided and @marking.divide(edit saved, part.node) is some(why) {
      broken[part.node.id] = why
    }
  }

  hidden = parts.filter(part => part.content.is_empty()).map(part => part.node.id)
  emptied = parts.filter(part => broken.get(part.node.id) == "content_removed")
  for part in parts {
    if part.content.is_empty() and not @is_marked_by_any(emptied, part) {
      @place(edit saved, part.node, broken.keys(), hidden)
    }
  }

  placed = ids(saved)
  removed = emptied + parts.filter(part => part.content.is_empty() and not placed.has(part.node.id))
  for part in reverse parts {
    if not @is_marked_by_any(removed, part) { @move(edit saved, part.node) }
  }

  restored = ids(saved)
  while parts.first_where(part => @is_stale(part, saved)) is some(part) { @drop(edit saved, part) }

  kept = ids(saved)
  stale = shelters.filter(id => not kept.has(id))
  if not stale.is_empty() {
    return @result(if withdrawn.is_empty() { stale } else { withdrawn + shelters })
  }

  arrivals = parts.filter(part => kept.has(part.node.id) and not placed.has(part.node.id))
  moved = arrivals
    .sorted_by(
      part => kept.find(model.subject(part.node, @original, @known) else panic("it moved"))
        else panic("its subject was saved")
    )
    .map(part => part.node.id)
  wrappers = parts.filter(part => part.is_divided and kept.has(part.node.id))
  @marking.keep_markings(edit saved, moved, wrappers.map(part => part.node.id))

  losses = parts.filter(part => not kept.has(part.node.id)).map(part => {
    id = part.node.id
    has_changed = withdrawn.has(id) and @has_changed(part, saved)
    why: Text = if restored.has(id) or has_changed {
      "changed"
    } else {
      broken.get(id) else "parent_removed"
    }

    Loss { part: part.node, why }
  })

  (saved, losses)
}

fn Saving.parts(self, node: Node) -> List<Part> {
  content = model.content(node, @known)
  if content.has(node.id) { return node.children.flat_map(child => @parts(child)) }
  if node.role() == :ignorable { return [Part { node }] }

  frame = Part {
    node: Node { ..node, children: [] },
    content,
    is_divided: is_divided(node, @known),
  }

  [frame] + node.children.flat_map(child => {
    is_passed_over = node.kind is :choice and model.chosen(node, @known) != some(child)
    if is_passed_over { [Part { node: child }] } else { @parts(child) }
  })
}

fn Saving.is_marked_by_any(self, wrappers: [Part], part: Part) -> Bool {
  wrappers.any(
    each => each.node.is_divisible() and @marking.marks(each.node.id, part.node.id) == true
  )
}

// Says why a frame can't go back around its content.
fn Saving.breakage(self, frame: Part) -> Text? {
  left = model.counted(@edited, frame.content)
  first = left.first() else return "content_removed"
  parent = model.parent(@edited, first) else return "content_split"
  old_ids = ids(@original)
  row = parent.children.map(child => child.id).filter(id => old_ids.has(id))
  start = row.find(first) else panic("it's an old node")
  is_together = row[start..].first_items(left.size) == left
  if is_together and parent.kind is not :choice { none } else { "content_split" }
}

// The frames that were inside this one are already back.
fn Saving.wrap(self, edit node: Node, frame: Part) {
  written = ids(@edited)
  is_content = node.children.map(child => {
    model.only(child, written).any(each => frame.content.has(each.id))
  })

  first = is_content.find(true) else {
    for edit child in node.children { @wrap(edit child, frame) }
    return
  }

  end = is_content.size - (is_content.reversed().find(true) else panic("one was found"))
  wrapped = Node { ..frame.node, children: copy node.children[first..end] }
  node.children.remove_range(first, end)
  node.children.insert(first, wrapped)
}

// The parts that came before this one are already back.
fn Saving.place(self, edit saved: Node, part: Node, broken: [Text], hidden: [Text]) {
  parent = model.parent(@original, part.id) else panic("the root isn't a part")
  if parent.kind is :choice and broken.has(parent.id) { return }

  left = nodes(@original).filter(node => not broken.has(node.id) and not @is_taken_off(node))
  [outline] = model.only(@original, left.map(node => node.id)) else panic("the root isn't a frame")
  holder = model.parent(outline, part.id) else panic("the root isn't a part")
  siblings = holder.children.map(child => child.id)
  earlier = siblings[..siblings.find(part.id) else panic("that's its parent")].filter(
    id => not hidden.has(id)
  )

  // A divisible wrapper may have several pieces, and any other node is its own only one.
  holders = nodes(saved).filter(node => @marking.owner(node.id) == holder.id)
  first = holders.first() else return
  places = earlier.flat_map(id => holders.filter_map(node => {
    (node.id, 1 + (try node.children.find_last_where(child => @marking.owner(child.id) == id)))
  }))

  (id, at) = places.last() else (first.id, 0)
  row = (find(saved, id) else panic("it's a holder")).children
  usual = Place {
    parent: id,
    rank: at + (row[at..].find_where(node => not hidden.has(node.id)) else row.size - at),
  }

  is_fixed = parent.kind is :choice or hidden.has(parent.id)
  saved = with_part(saved, if is_fixed { usual } else { @shifted(saved, part.id, usual) }, part)
}

fn Saving.shifted(self, saved: Node, id: Str, usual: Place) -> Place {
  part = find(@original, id) else panic("it's a part")
  common = (ids(saved) + ids(part)).filter(each => ids(@actual).has(each))
  wanted = shape(@actual, common)
  if shape(with_part(saved, usual, part), common) == wanted { return usual }

  some([view]) = model.seen(@original, @known) else panic("it was opened")
  versions = Versions { original: @original, view, edited: @edited }
  if not versions.may_shift(id) { return usual }
  model_places.places_in(saved).first_where(place => {
    placed = with_part(saved, place, part)
    shape(placed, common) == wanted and versions.is_by_a_neighbor(placed, id)
  }) else usual
}

// Whether this is a known wrapper that the edit removed, and not along with its text.
fn Saving.is_taken_off(self, node: Node) -> Bool {
  if node.role() != :wrapper or not model.content(node, @known).has(node.id) { return false }
  text = model.content(node, @known)
    .filter(id => find(@original, id)?.role() is not some(:wrapper) | some(:ignorable))
  written = ids(@edited)
  not written.has(node.id) and (text.is_empty() or text.any(id => written.has(id)))
}

// Puts an ignorable part that found no place right after its subject, if it can.
fn Saving.move(self, edit saved: Node, part: Node) {
  if part.role() != :ignorable or ids(saved).has(part.id) { return }
  subject = model.subject(part, @original, @known) else return
  if model.parent(saved, subject) is some(parent) and parent.kind is not :choice {
    model.insert_after(edit saved, subject, part)
  }
}

fn Saving.is_stale(self, part: Part, saved: Node) -> Bool {
  if find(saved, part.node.id) is none { return false }
  if model.chosen_instead(@original, part.node.id, @known) is some(best)
      and model.appearance(saved, best.id, @known) != model.appearance(@original, best.id, @known) {
    return true
  }

  @has_changed(part, saved)
}

fn Saving.has_changed(self, part: Part, saved: Node) -> Bool {
  nodes(part.node).any(node => {
    model.dependencies(@original, node, @known).any(on => datum(saved, on) != datum(@original, on))
  })
}

fn Saving.drop(self, edit saved: Node, part: Part) {
  gone = ids(saved).filter(id => ids(part.node).has(@marking.owner(id)))
  [rest] =
    model.only(saved, ids(saved).filter(id => not gone.has(id))) else panic("the root isn't a part")
  saved = rest
}

// Tries random edits that leave the core nodes in order. The checks compare what's saved with the
// original, and use no model of where a part goes.

import extensible { Node }
import ./generated/formatted
import ./generated/making { Maker }
import ./generated/marked
import ./model { ids, nodes }
import /inner/samples { outline }

data Save { original: Node, view: Node, edited: Node, saved: Node }

// What's edited besides the known wrappers.
type Extra = nothing | comments | insertions | deletions

fn save(seed: Int, extra: Extra, has_frames: Bool) -> Save {
  var maker = Maker.new(u64(seed)), original = formatted.document(edit maker, has_frames)
  maker.make_divisible(edit original)
  reading = extensible.open(original, ["a"])
  var edited = copy reading.view
  for _ in 0..=maker.below(5) {
    formatted.reformat(edit maker, edit edited)
    if extra is :comments { formatted.recomment(edit maker, edit edited) }
  }

  if extra is :insertions { marked.sprinkle(edit maker, edit edited) }
  if extra is :deletions { formatted.cut_word(edit maker, edit edited, original) }
  :lossless(saved) | :lossy(saved, _) = reading.write_back(edited)
  Save { original, view: reading.view, edited, saved }
}

fn Save.hidden(self) -> List<Text> {
  nodes(@original).filter(node => node.name == "hidden").map(node => node.id)
}

// An outline of just the hidden parts and the old core nodes, and perhaps the old comments.
fn Save.order(self, root: Node, has_comments: Bool) -> Text {
  shown =
    nodes(@view).filter(node => node.kind is :core or (has_comments and node.role() == :ignorable))
  written = ids(@edited)
  left = shown.map(node => node.id).filter(id => written.has(id))
  outline(model.only(root, left + @hidden())[0])
}

test "no hidden part is lost, or carried past a core node or another hidden part" {
  set_time_limit(120s)
  (extra, has_frames) = (each(Extra.all), each(false, true))
  for seed in 0..200 {
    written = save(seed, extra, has_frames)
    has_comments = extra is not :comments
    expect written.order(written.saved, has_comments)
      == written.order(written.original, has_comments)
  }
}

// The ids of the wrappers around a node.
fn wrappers_around(root: Node, id: Str) -> Set<Text> {
  around =
    nodes(root).filter(node => node.role() == :wrapper and node.children.flat_map(ids).has(id))
  Set.of(around.map(node => node.id))
}

// Returns the document with a node put in each place that there is.
fn each_placement(parent: Node, node: Node) -> List<Node> {
  row = parent.children
  List
      .filled_by(row.size + 1, at => row[..at] + [node] + row[at..])
      .map(children => Node { ..parent, children })
    + List
      .filled_by(row.size, at => each_placement(row[at], node).map(child => {
        Node { ..parent, children: row[..at] + [child] + row[at + 1..] }
      }))
      .join([])
}

// The wrappers that a part enters or leaves, if it's saved like this.
fn Save.crossed(self, saved: Node, id: Str) -> Set<Text> {
  was = wrappers_around(@original, id).intersection(Set.of(ids(@edited)))
  now = wrappers_around(saved, id)
  was.difference(now).union(now.difference(was))
}

test "a part enters or leaves a known wrapper only if it has to" {
  set_time_limit(120s)
  extra = each(Extra.nothing, Extra.insertions)
  for seed in 0..100 {
    written = save(seed, extra, has_frames: false)
    for id in written.hidden() {
      crossed = written.crossed(written.saved, id)
      if crossed.is_empty() { continue }
      part = model.find(written.saved, id) else panic("it was lost")
      [rest] = model.only(written.saved, ids(written.saved).filter(each => not ids(part).has(each)))
        else panic("the root isn't a part")
      expect not each_placement(rest, part).any(other => {
        fewer = written.crossed(other, id)
        fewer.size < crossed.size
          and crossed.has_all(fewer)
          and written.order(other, true) == written.order(written.original, true)
      })
    }
  }
}

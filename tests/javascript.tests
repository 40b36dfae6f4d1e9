// JavaScript has far less stack than a native program. test/javascript.sh runs this there.

import extensible { Node }
import ./notation { known, parse }
import /inner/samples { added, choice, core, divisible, fallback }

// README.md says that about 2,000 fit. This leaves a margin for other engines.
const levels = 1_800

type Layer = section | known_wrapper | unknown_wrapper | divisible_wrapper | chosen_fallback

fn inside(take node: Node, layer: Layer) -> Node {
  for n in 0..if layer is :chosen_fallback { levels / 2 } else { levels } {
    id = "level{n}"
    node = match layer {
      :section => core(id, [node])
      :known_wrapper => added(:wrapper, id, [node], extension: "bold")
      :unknown_wrapper => added(:wrapper, id, [node])
      :divisible_wrapper => divisible(id, [node])
      :chosen_fallback => choice(id, [added(:alternative, "{id}-a"), fallback("{id}-f", [node])])
    }
  }

  core("doc", [node])
}

test "a word can be made bold inside almost 2,000 levels of any kind" {
  reading = extensible.open(inside(parse("p(a note b)"), each(Layer.all)), known)
  var edited = copy reading.view
  expect edited.change("p", (edit node) => { node = parse("p(bold(a) b)") })
  :lossless(saved) | :lossy(saved, _) = reading.write_back(edited)
  expect saved.all().last_items(4).map(node => node.id) == ["bold", "a", "note", "b"]
}

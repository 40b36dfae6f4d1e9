// Lists the parts of a document that a reader doesn't see, and what each depends on.

import ./tree { Dependency, Node }
import ./view { Known }

// A frame is a single node, whose children stay if it's dropped. Any other part is kept or dropped
// whole, since we can't tell whether it would still make sense with a piece missing.
pub data Part { id: Text, is_frame: Bool, depends_on: List<Dependency> }

// Returns the parts in document order.
pub fn unseen(root: Node, known: Known) -> List<Part> {
  var parts = List<Part>()
  add_parts(root, known, edit parts)
  parts
}

fn add_parts(node: Node, known: Known, edit parts: List<Part>) {
  match view.treatment(node, known) {
    :show => for child in node.children { add_parts(child, known, edit parts) }
    :unwrap => {
      parts.push(Part { id: node.id, is_frame: true, depends_on: declared(node) })
      for child in node.children { add_parts(child, known, edit parts) }
    }
    :choose(chosen) => {
      parts.push(Part { id: node.id, is_frame: true, depends_on: [] })
      for at, option in node.children {
        if at == chosen {
          add_parts(option, known, edit parts)
        } else {
          parts.push(passed_over(option, node, node.children[chosen]))
        }
      }
    }
    :hide => parts.push(Part { id: node.id, is_frame: false, depends_on: declared_within(node) })
    :stop => panic("the document was opened for this reader")
  }
}

// An option says what the chosen one does in another way, so it depends on that one's content. A
// fallback can't declare anything, and depends on whatever the alternatives do.
fn passed_over(option: Node, choice: Node, chosen: Node) -> Part {
  var depends_on = declared_within(option)
  depends_on.push(:content(chosen.id))
  if option.kind is :fallback { depends_on.append(choice.children.flat_map(declared)) }
  Part { id: option.id, is_frame: false, depends_on }
}

fn declared(node: Node) -> List<Dependency> {
  if node.kind is :addition(addition) { addition.depends_on } else { [] }
}

fn declared_within(node: Node) -> List<Dependency> { node.all().flat_map(inner => declared(inner)) }

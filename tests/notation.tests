// Reads documents that are written as in "doc(secret(a b))". A node's id says what kind it is, and
// may end in digits so that a document can have several of one kind.

import extensible { Addition, Dependency, Kind, Node, Role, Written }
import /inner/samples { outline }

// The reader doesn't know "secret", "lang", "seal", "note", "sig", "count" or "chart".
pub const known: List<Text> = ["bold", "italic", "link", "comment"]

// The wrappers of the extensions in `divisible` say that they are.
pub fn parse(text: Str, divisible: [Text] = []) -> Node {
  var open: List<Node> = [Node { id: "" }]
  for word in text.replace("(", " ( ").replace(")", " ) ").words() {
    if word == "(" {
      parent = open[open.size - 1].children.pop() else panic("a ( follows an id")
      open.push(parent)
    } else {
      node = if word == ")" {
        open.pop() else panic("a ) follows a (")
      } else {
        named(word, divisible)
      }

      open[open.size - 1].children.push(node)
    }
  }

  open[0].children[0]
}

fn named(id: Str, divisible: [Text]) -> Node {
  extension = id.trim_chars(ascii_set("0123456789"))
  kind: Kind = match extension {
    "bold" | "italic" | "link" | "secret" | "lang" | "seal" =>
      :addition(Addition { extension, role: :wrapper, divisible: divisible.has(extension) })
    "comment" | "note" | "sig" => :addition(Addition { extension, role: :ignorable })
    "count" => :addition(Addition { extension, role: :ignorable, depends_on: [:content("p")] })
    "chart" | "table" => :addition(Addition { extension, role: :alternative })
    "choice" => :choice
    "plain" => :fallback
    else => :core
  }

  Node { id, kind }
}

pub fn depending(take root: Node, id: Str, take on: Dependency) -> Node {
  expect root.change(id, (edit node) => {
    :addition(addition) = node.kind else panic("only an addition has dependencies")
    node.kind = :addition(Addition { ..addition, depends_on: addition.depends_on + [on] })
  })

  root
}

// Returns an outline of the document, and then a line for each part that was dropped.
pub fn summary(written: Written) -> List<Text> {
  match written {
    :lossless(document) => [outline(document)]
    :lossy(document, dropped) => [outline(document)] + dropped.map(each => "{each}")
  }
}

pub fn saved(original: Str, edited: Str) -> List<Text> {
  summary(extensible.open(parse(original), known).write_back(parse(edited)))
}

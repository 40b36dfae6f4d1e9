// Reads, saves and writes documents in the notation of README.md, as in "doc(secret(a b))". A
// node's id says what kind it is, and may end in digits so that a document can have several of one
// kind. "C" is short for a choice whose fallback is empty.

import extensible { Addition, Dependency, Kind, Node, Written }
import /inner/samples { outline }

// The reader doesn't know "secret", "lang", "seal", "note", "sig", "count" or "chart".
pub const known: List<Text> = ["bold", "italic", "link", "comment", "table"]

const empty_choice = "choice(chart plain)"

// `on` is written as in "note:a sig:note", which says that note depends on the content of a, and
// sig on that of note.
pub fn parse(text: Str, on: Str = "") -> Node {
  var open: List<Node> = [Node { id: "" }]
  for word in text.replace("C", empty_choice).replace("(", " ( ").replace(")", " ) ").words() {
    if word == "(" {
      parent = open[open.size - 1].children.pop() else panic("a ( follows an id")
      open.push(parent)
    } else {
      node = if word == ")" { open.pop() else panic("a ) follows a (") } else { named(word) }
      open[open.size - 1].children.push(node)
    }
  }

  var root = open[0].children[0]
  for (id, target) in pairs(on) { root = depending(root, id, :content(target)) }
  root
}

fn named(id: Str) -> Node {
  extension = id.trim_chars(ascii_set("0123456789"))
  kind: Kind = match extension {
    "bold" | "italic" | "link" | "seal" => :addition(Addition { extension, role: :wrapper })
    "secret" | "lang" => :addition(Addition { extension, role: :wrapper, divisible: true })
    "comment" | "note" | "sig" => :addition(Addition { extension, role: :ignorable })
    "count" => :addition(Addition { extension, role: :ignorable, depends_on: [:content("p")] })
    "chart" | "table" => :addition(Addition { extension, role: :alternative })
    "choice" => :choice
    "plain" => :fallback
    else => :core
  }

  Node { id, kind }
}

fn pairs(text: Str) -> List<(Text, Text)> {
  text.words().map(word => {
    (first, second) = word.cut(':')
    (Text(first), Text(second else panic("a pair is written as in a:b")))
  })
}

pub fn depending(take root: Node, id: Str, take on: Dependency) -> Node {
  expect root.change(id, (edit node) => {
    :addition(addition) = node.kind else panic("only an addition has dependencies")
    node.kind = :addition(Addition { ..addition, depends_on: addition.depends_on + [on] })
  })

  root
}

pub fn with_new_text(text: Str, id: Str) -> Node {
  var root = parse(text)
  expect root.change(id, (edit node) => { node.fields["text"] = "new" })
  root
}

// Returns an outline of the document, and then a line for each part that was dropped.
pub fn summary(result: Written) -> List<Text> {
  :lossless(document) | :lossy(document, _) = result
  var lines: List<Text> = [outline(document).replace(empty_choice, "C")]
  if result is :lossy(_, dropped) { lines.extend(dropped.map(each => "{each}")) }
  lines
}

// `origins` is written as in "b:a c:a", which says that b and c came from a.
pub fn written(original: Node, edited: Node, origins: Str = "") -> List<Text> {
  summary(extensible.open(original, known).write_back(edited, Map.of_pairs(pairs(origins))))
}

pub fn saved(original: Str, edited: Str, origins: Str = "", on: Str = "") -> List<Text> {
  written(parse(original, on), parse(edited), origins)
}

// Returns what's saved, for a test that goes on to open it again.
pub fn saved_document(original: Node, edited: Str) -> Node {
  :lossless(document) | :lossy(document, _) =
    extensible.open(original, known).write_back(parse(edited))
  document
}

// These are lines of a summary.

pub fn orphaned(id: Str) -> Text { "{id} was dropped, because what held it was removed" }

pub fn emptied(id: Str) -> Text { "{id} was dropped, because its content was removed" }

pub fn stale(id: Str, on: Str) -> Text {
  "{id} was dropped, because the content of {on} has changed"
}

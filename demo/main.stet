// A plain text editor opens a report that several plug-ins have added to, and edits it.

import extensible { Addition, Dependency, Node, Role }

fn paragraph(id: Str, text: Str) -> Node {
  Node { id, name: "paragraph", fields: Map.of_pairs([(Text("text"), Text(text))]) }
}

fn addition(
  id: Str,
  extension: Str,
  role: Role,
  take depends_on: List<Dependency> = [],
  take children: List<Node> = [],
) -> Node {
  Node { id, kind: :addition(Addition { extension, role, depends_on }), children }
}

fn report() -> Node {
  sales = paragraph("sales", "We sold 40 boats.")
  figure = Node {
    id: "figure",
    kind: :choice,
    children: [
      addition("chart", "charts", :alternative),
      Node {
        id: "no-chart",
        kind: :fallback,
        children: [paragraph("caption", "Sales are rising.")],
      },
    ],
  }

  Node {
    id: "report",
    children: [
      paragraph("title", "Spring report"),
      addition("comment", "comments", :ignorable, [:node("title")]),
      addition("approval", "signatures", :wrapper, [:content("approval")], [sales]),
      figure,
      addition("word-count", "statistics", :ignorable, [:content("report")]),
    ],
  }
}

fn print_tree(node: Node, depth: Int = 1) {
  text = if node.fields.get("text") is some(words) { ": {words}" } else { "" }
  Console.print("{"  ".repeat(depth)}{node.id}{text}")
  for child in node.children { print_tree(child, depth + 1) }
}

fn main() {
  reading = extensible.open(report(), [])
  Console.print("The editor sees:")
  print_tree(reading.view)

  var edited = copy reading.view
  _ = edited.change("sales", (edit node) => { node.fields["text"] = "We sold 400 boats." })

  saved = match reading.write_back(edited) {
    :lossless(document) => document
    :lossy(document, dropped) => {
      for part in dropped { Console.print("Warning: {part}.") }
      document
    }
  }

  Console.print("It saves:")
  print_tree(saved)
}

// Times the package on large documents. Its argument is how many units each one has.

import extensible { Addition, Dependency, Node, Role }

fn added(role: Role, id: Str, take on: Dependency, take children: List<Node> = []) -> Node {
  Node { id, kind: :addition(Addition { extension: "x", role, depends_on: [on] }), children }
}

fn choice(n: Int, take on: Dependency) -> Node {
  fallback = Node { id: "fallback{n}", kind: :fallback, children: [Node { id: "p{n}" }] }
  Node { id: "choice{n}", kind: :choice, children: [added(:alternative, "x{n}", on), fallback] }
}

// In the chains, each part depends on the one before, so one edit makes all of them stale.
type Shape = mixed | all_on_root | chain_of_parts | chain_of_choices

fn unit(shape: Shape, n: Int) -> Node {
  match shape {
    :mixed => added(:wrapper, "w{n}", :content("w{n}"), [
      choice(n, :node("p{n}")),
      added(:ignorable, "note{n}", :field("p{n}", "text")),
    ])
    :all_on_root => added(:ignorable, "x{n}", :content("doc"))
    :chain_of_parts =>
      added(:ignorable, "x{n}", :content(if n == 0 { "first" } else { "x{n - 1}" }))
    :chain_of_choices => choice(n, :content(if n == 0 { "first" } else { "choice{n - 1}" }))
  }
}

fn main() -> u8 {
  count = Env.args().first()?.to_int() else 100_000
  for shape in Shape.all {
    children = [Node { id: "first" }] + List.filled_by(count, n => unit(shape, n))
    start = Clock.monotonic()
    reading = extensible.open(Node { id: "doc", children }, [])
    opened = Clock.monotonic()
    var edited = copy reading.view
    edited.children[0].fields["text"] = "changed"
    dropped = if reading.write_back(edited) is :lossy(_, parts) { parts.size } else { 0 }
    Console.print(
      "{shape.name}: opened in {opened - start}, written in {Clock.monotonic() - opened}, {dropped} dropped"
    )
  }

  0
}

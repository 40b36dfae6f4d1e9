import ./samples { added, choice, core, fallback, outline }

// Returns an outline of the result, and then the frames that were broken.
fn restored(take original: List<Node>, take edited: List<Node>, known: [Text] = []) -> Text {
  Restored { document, broken } =
    put_back(core("doc", original), core("doc", edited), Set.of(known))
  outline(document) + broken.map((id, why) => " {id}:{why.name}").join("")
}

fn put_back(original: Node, edited: Node, known: Known) -> Restored {
  inventory = Inventory(original, known)
  Plan(inventory, edited).put_back_all(proof_only(inventory), edited)
}

fn plain(ids: Str) -> List<Node> { ids.words().map(id => core(id)) }

test "a hidden part follows the nearest earlier sibling that's still there" {
  original = [added(:ignorable, "x"), core("a"), core("b"), added(:ignorable, "y"), core("c")]
  expect restored(original, plain("a b c")) == "doc(x a b y c)"
  expect restored(original, plain("c b new a")) == "doc(x c b y new a)"
  expect restored(original, plain("a c")) == "doc(x a y c)"
  expect restored(original, plain("c")) == "doc(x y c)"
}

test "a hidden part moves with its parent, and goes when that does" {
  original = [core("a", [added(:ignorable, "x")]), core("b")]
  expect restored(original, [core("b", plain("a"))]) == "doc(b(a(x)))"
  expect restored(original, plain("b")) == "doc(b)"
}

test "a wrapper goes back around what's left of its content, and anything new in between" {
  original = [added(:wrapper, "w", plain("a b c")), core("d")]
  expect restored(original, plain("a b c d")) == "doc(w(a b c) d)"
  expect restored(original, plain("d n1 c n2 a n3")) == "doc(d n1 w(c n2 a) n3)"
  expect restored(original, [core("d", plain("a b"))]) == "doc(d(w(a b)))"
}

test "a wrapper is broken when its content is split or gone, and its hidden parts stay" {
  original = [added(:wrapper, "w", [core("a"), added(:ignorable, "x"), core("b")]), core("c")]
  expect restored(original, plain("a c b")) == "doc(a x c b) w:content_split"
  expect restored(original, [core("a"), core("c", plain("b"))]) == "doc(a x c(b)) w:content_split"
  expect restored(original, plain("c")) == "doc(x c) w:content_removed"
}

test "an inner wrapper can break while the outer one holds, and the other way around" {
  original = [added(:wrapper, "v", [added(:wrapper, "w", plain("a b")), core("c")]), core("d")]
  expect restored(original, plain("c a b d")) == "doc(v(c w(a b)) d)"
  expect restored(original, plain("a c b d")) == "doc(v(a c b) d) w:content_split"
  expect restored(original, plain("a b d c")) == "doc(w(a b) d c) v:content_split"
}

test "a frame that showed nothing is a hidden part too" {
  empty = choice("c", [added(:alternative, "y"), fallback("f", [])])
  original = [core("a"), added(:wrapper, "w", [added(:ignorable, "x")]), empty, core("b")]
  expect restored(original, plain("b a")) == "doc(b a w(x) c(y f))"
}

test "a choice follows its chosen content, and its other options go when it's broken" {
  options = choice("c", [added(:alternative, "x"), fallback("f", plain("a b"))])
  original = [options, core("d")]
  expect restored(original, plain("d a b")) == "doc(d c(x f(a b)))"
  expect restored(original, [core("d", [added(:alternative, "x")])], ["x"]) == "doc(d(c(x f(a b))))"
  expect restored(original, plain("a d b")) == "doc(a d b) f:content_split c:content_split"
  expect restored(original, plain("d"), ["x"]) == "doc(d) c:content_removed"
}

test "an alternative that the reader puts in a new choice leaves its old one" {
  original = [choice("c", [added(:alternative, "x"), fallback("f", plain("a"))])]
  edited = [choice("c2", [added(:alternative, "x"), fallback("f2", plain("b"))])]
  expect restored(original, edited, ["x"]) == "doc(c2(x f2(b))) c:content_split"
}

test "a frame is split if some of its content becomes the root" {
  original = core("doc", [added(:wrapper, "w", plain("a b"))])
  edited = core("a", each(plain(""), plain("b")))
  Restored { document, broken } = put_back(original, edited, Set())
  expect document == edited and broken.get("w") == :content_split
}

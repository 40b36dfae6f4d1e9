// What edits to known wrappers do to the parts around them.

import extensible { Addition }
import ./notation { depending, parse, saved, summary }
import /inner/samples { outline }

test "an unknown wrapper stays around the content of a known one that's removed" {
  expect saved("doc(seal(bold(a) b))", "doc(a b)") == ["doc(seal(a b))"]
  expect saved("doc(seal(bold(a b)))", "doc(a b)") == ["doc(seal(a b))"]
  expect saved("doc(seal(bold(italic(a) b)) c)", "doc(a b c)") == ["doc(seal(a b) c)"]
  expect saved("doc(choice(plain(bold(a) b)))", "doc(a b)") == ["doc(choice(plain(a b)))"]
}

test "it stays around content that's taken out of a known wrapper, or put into one" {
  original = "doc(seal(bold(a b) c))"
  expect saved(original, "doc(a bold(b) c)") == ["doc(seal(a bold(b) c))"]
  expect saved(original, "doc(bold(a b c))") == ["doc(seal(bold(a b c)))"]
}

test "content that's anywhere inside one of its known wrappers goes with that one" {
  original = "doc(seal(bold(a) italic(b)) link(c))"
  expect saved(original, "doc(bold(link(new(c(a)))) italic(b))")
    == ["doc(seal(bold(link(new(c(a)))) italic(b)))"]
  expect saved(original, "doc(italic(bold a b))") == ["doc(seal(italic(bold a b)))"]
  expect saved(original, "doc(link(a b c))") == ["doc(link(seal(a b) c))"]
}

test "it's split if that content is, and removed only if none is left" {
  original = "doc(seal(bold(a b)) c)"
  edited = each("doc(a c b)", "doc(bold(a) c b)", "doc(bold(a) new(b))", "doc(bold(a) c(b))")
  expect saved(original, edited) == [edited, "seal was dropped, because its content was split up"]
  expect saved(original, "doc(c)")
    == ["doc(c)", "seal was dropped, because its content was removed"]
}

test "what's below any other node isn't content" {
  original = "doc(seal(p(bold(a)) b))"
  expect saved(original, "doc(p b bold(a))") == ["doc(seal(p b) bold(a))"]
  expect saved(original, "doc(bold(a p b))") == ["doc(bold(a seal(p b)))"]
}

test "each of two nested unknown wrappers goes by its own known ones" {
  original = "doc(seal1(bold(a) seal2(italic(b) c)))"
  expect saved(original, "doc(bold(a b c))") == ["doc(seal1(bold(a seal2(b c))))"]
  expect saved(original, "doc(italic(b) bold(a c))")
    == ["doc(seal1(italic(b) bold(a c)))", "seal2 was dropped, because its content was split up"]
}

test "a hidden part is dropped with the known wrapper that held it only if its content is too" {
  expect saved("doc(seal(bold(a note)) b)", "doc(a b)") == ["doc(seal(a note) b)"]
  expect saved("doc(seal(bold(a note) b))", "doc(b)")
    == ["doc(seal(b))", "note was dropped, because what held it was removed"]
  expect saved(each("doc(a bold(note) b)", "doc(a bold(comment note) b)"), "doc(a b)")
    == ["doc(a note b)"]
}

// Changes the link's address, and checks that the new one is saved.
fn readdressed(original: Str, known: [Text] = notation.known) -> extensible.Written {
  reading = extensible.open(parse(original), known)
  var edited = copy reading.view
  expect edited.change("link", (edit link) => { link.fields["address"] = "new" })
  written = reading.write_back(edited)
  :lossless(document) | :lossy(document, _) = written
  expect document.all().any(node => node.id == "link" and node.fields.get("address") == "new")
  written
}

const chart_dropped = "chart was dropped, because plain was edited"

test "changing a link drops the other options, but not what depends on the content around it" {
  expect summary(readdressed("doc(choice(chart plain(p(link(a)))) count)"))
    == ["doc(choice(plain(p(link(a)))) count)", chart_dropped]
}

test "a signature covers a link's address only if it names the link" {
  original = parse("doc(p(link(a)) sig1 sig2)", on: "sig1:p")
  var edited = parse("doc(p(link(a)))")
  edited.children[0].children[0].fields["address"] = "new"
  expect notation.written(depending(original, "sig2", :field("link", "address")), edited)
    == ["doc(p(link(a)) sig1)", "sig2 was dropped, because the field address of link has changed"]
}

test "changing a link in an alternative drops the fallback" {
  written = readdressed("doc(choice(chart(link(a)) plain(b)))", notation.known + ["chart"])
  expect summary(written)
    == ["doc(choice(chart(link(a))))", "plain was dropped, because chart was edited"]
  expect written is :lossy(_, [dropped]) and outline(dropped.part) == "plain(b)"
}

test "so does adding or removing a known wrapper, or changing what it's around" {
  expect saved("doc(choice(chart plain(link(a))))", "doc(a)")
    == ["doc(choice(plain(a)))", chart_dropped]
  expect saved(
    "doc(choice(chart plain(p(a comment(link(b))))))",
    "doc(p(bold(a) comment(link(b))))",
  ) == ["doc(choice(plain(p(bold(a) comment(link(b))))))", chart_dropped]

  shown = each("bold(link(a)) b", "link(bold(a) b)", "link(bold a) b", "link(bold) a b")
  expect saved("doc(choice(chart plain(link(bold(a)) b)))", "doc({shown})")
    == ["doc(choice(plain({shown})))", chart_dropped]
}

test "an edit to an ignorable addition, or to what's in it, leaves the other options alone" {
  original = "doc(choice(chart plain(p(a comment(link(b))))))"
  expect summary(readdressed(original)) == [original]
  shown = each("p(a)", "p(comment(link(b)) a)", "p(a comment(b) comment2)")
  expect saved(original, "doc({shown})") == ["doc(choice(chart plain({shown})))"]
}

test "so does moving one into a wrapper, even if it takes a choice along" {
  expect saved(
    "doc(choice(chart plain(link(a) choice2(chart2 plain2(comment)))))",
    "doc(link(a comment))",
  ) == ["doc(choice(chart plain(link(a choice2(chart2 plain2(comment))))))"]
}

test "so does a wrapper around all of the choice" {
  expect saved(
    "doc(choice(chart plain(p(a comment(link(b))))))",
    "doc(bold(p(a comment(link(b)))))",
  ) == ["doc(bold(choice(chart plain(p(a comment(link(b)))))))"]
  expect summary(readdressed("doc(link(choice(chart plain(a))))"))
    == ["doc(link(choice(chart plain(a))))"]
}

test "so does the loss of an unknown wrapper" {
  var original = parse("doc(title choice(chart plain(seal(link(a)))))")
  watcher = Addition { extension: "seal", role: :wrapper, depends_on: [:node("title")] }
  expect original.change("seal", (edit node) => { node.kind = :addition(watcher) })
  expect summary(extensible.open(original, notation.known).write_back(parse("doc(link(a))")))
    == ["doc(choice(chart plain(link(a))))", "seal was dropped, because the node title has changed"]
}

test "a link is part of each option around it, as far as an ignorable addition" {
  inner = "choice2(chart2 plain2(link(a)))"
  expect summary(readdressed("doc(choice(chart plain(b {inner})))")) == [
    "doc(choice(plain(b choice2(plain2(link(a))))))",
    chart_dropped,
    "chart2 was dropped, because plain2 was edited",
  ]

  expect summary(readdressed("doc(choice(chart plain(b comment({inner}))))")) == [
    "doc(choice(chart plain(b comment(choice2(plain2(link(a)))))))",
    "chart2 was dropped, because plain2 was edited",
  ]
}

test "what depends on a dropped option goes too" {
  expect summary(readdressed("doc(p(choice(chart plain(link(a)))) count)")) == [
    "doc(p(choice(plain(link(a)))))",
    chart_dropped,
    "count was dropped, because the content of p has changed",
  ]
}

import /tests/notation { parse }

fn rearranges(edited: Str) -> Bool {
  original = parse("doc(p(a seal(bold(b c)) note comment) q(d e))")
  is_rearranged(parse(edited), tree.index(original), Set.of(notation.known))
}

test "adding and removing nodes rearranges no formatting, and nor does moving those apart from it" {
  expect not rearranges(
    each(
      "doc(p(a bold(b c) comment) q(d e))",
      "doc(p(new bold(c italic(x)) comment2) q(d))",
      "doc(q(e a d) p(bold(b c) comment))",
    )
  )
}

test "adding, removing or resizing a wrapper around old nodes does, and so does moving a comment" {
  expect rearranges(
    each(
      "doc(p(a bold(b c) comment) q(italic(d) e))",
      "doc(p(a b c comment) q(d e))",
      "doc(p(a bold(b) c comment) q(d e))",
      "doc(p(bold(a b c) comment) q(d e))",
      "doc(p(comment a bold(b c)) q(d e))",
      "doc(p(a bold(b c)) q(d comment e))",
    )
  )
}

import /tests/notation { parse }

// The ids of the chosen options that look different.
fn edited(original: Str, saved: Str) -> List<Text> {
  before = parse(original)
  compare(before, parse(saved), Set.of(notation.known))
    .filter_map((id, is_edited) => if is_edited { Text(id) } else { none })
    .sorted()
}

fn in_choice(row: Str) -> Text { "doc(choice(chart plain({row})))" }

test "an option is edited by any change to the nodes that are seen, or to how they nest" {
  row = each("a b", "bold(a) c", "italic(a) b", "bold(a b)", "bold a b", "b bold(a)", "bold(a) b c")
  expect edited(in_choice("bold(a) b"), in_choice(row)) == ["plain"]
}

test "it isn't edited by ignorable additions, or by anything that isn't seen" {
  row = each("bold(a comment(c)) note b", "secret(bold(a) b)", "bold(choice2(chart2 plain2(a))) b")
  expect edited(in_choice("bold(a) b"), in_choice(row)) == []
}

test "an inner option can be edited while the outer one isn't, and the other way around" {
  original = in_choice("choice2(plain2(a b)) c")
  expect edited(original, in_choice("choice2(plain2(a)) b c")) == ["plain2"]
  expect edited(original, in_choice("choice2(plain2(a b)) d")) == ["plain"]
  expect edited(original, in_choice("choice2(plain2(a d)) c")) == ["plain", "plain2"]
}

test "an option is compared wherever it has gone" {
  moved = "choice2(plain2(bold(a)))"
  row = each("comment({moved})", "choice(chart({moved}) plain)", "chart({moved})")
  expect edited("doc(choice2(plain2(a)))", "doc({row})") == ["plain2"]
}

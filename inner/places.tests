import /tests/notation { parse }

// Says where each note goes. "seal" is a frame that's broken.
fn placed(original: Str, edited: Str) -> Text {
  root = parse(original)
  document = parse(edited)
  known = Set.of(notation.known)
  inventory = Inventory(root, known)
  origins = Map<Text, Text>()
  found = runs.find(document, Marks(root, Set.of(["secret", "lang"]), origins))
  entries = found.entries
  hidden: Set<Str> = Set.of(["note1", "note2"])
  find(inventory, hidden, Map.of_pairs([(Text("seal"), Breakage.content_split)]), found)
    .map(
      (place, ids) => "{ids.join(" ")} " + match place {
        :first_in(at) => "first in {entries[at].node.id}"
        :before(at) => "before {entries[at].node.id}"
        :after(at) => "after {entries[at].node.id}"
      }
    )
    .join(", ")
}

test "a wrapper's part follows the nearest earlier sibling that's directly in a piece" {
  original = "doc(secret(a b note1 c) x)"
  expect placed(original, "doc(a x bold(b) c)") == "note1 after b"
  expect placed(original, "doc(c x a)") == "note1 after a"
  expect placed(original, "doc(a c(b))") == "note1 after a"
  expect placed(original, "doc(c(a b))") == "note1 before c"
}

test "a part follows a wrapper's last piece among its siblings" {
  original = "doc(x secret(a b c) note1)"
  expect placed(original, "doc(a x b q(c))") == "note1 after b"
  expect placed(original, "doc(a x b bold(c))") == "note1 after bold"
  expect placed(original, "doc(x q(a b c))") == "note1 after x"
  expect placed(original, "doc(q(x a))") == "note1 first in doc"
}

test "that goes for a wrapper inside another, whose own parts come first" {
  original = "doc(secret(lang(a b note1 c) note2 p) x)"
  expect placed(original, "doc(a x bold(b) p(c))") == "note1 note2 after b"
  expect placed(original, "doc(p(a))") == "note1 after a, note2 before p"
}

test "a broken frame's parts pass to its holder, and a removed node's have no place" {
  expect placed("doc(secret(a seal(note1 b) p(note2)))", "doc(b a)") == "note1 after a"
}

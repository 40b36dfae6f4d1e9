# extensible
A Stet package that prepares an extensible document for a reader that knows only some extensions. After the reader has edited its view, the package puts the unknown parts back, drops those that the edits made stale, and reports each of them.

Add it with `stet add PATH/TO/THIS/FOLDER me/extensible`, and then:

```stet
import me/extensible { Addition, Node }

fn main() {
  counter = Addition { extension: "statistics", role: :ignorable, depends_on: [:content("intro")] }
  document = Node {
    id: "doc",
    children: [Node { id: "intro" }, Node { id: "word-count", kind: :addition(counter) }],
  }

  // This reader knows only "tables", so its view has no word count.
  reading = extensible.open(document, ["tables"])
  var edited = copy reading.view
  edited.children[0].fields["text"] = "Hello"

  saved = match reading.write_back(edited) {
    :lossless(whole) => whole
    :lossy(rest, dropped) => {
      for part in dropped { Console.print("{part}") }
      rest
    }
  }

  Console.print("{saved.children.size} node is left")
}
```
```
word-count was dropped, because the content of intro has changed
1 node is left
```

demo/main.stet is a longer example, with a wrapper and a choice. Build it with `stet build demo/main.stet -o tmp/demo`.

## Documents
A document is a tree of `Node`s, which you map your own format onto. Each has an `id` that's unique in the document, a `name`, text `fields`, `children` and a `kind`. A reader sees `:core` nodes, and the additions whose `extension` and `also_needs` it knows. For the rest:

| The node | The reader gets |
|-|-|
| An unknown `:essential` addition | An `Unsupported` failure, with the node's id and the missing extensions |
| An unknown `:ignorable` addition | Nothing, and none of its children |
| An unknown `:wrapper` addition | Its children, in its place |
| A `:choice`, whose children are `:alternative` additions and then perhaps a `:fallback` | The first alternative that it knows, or else the fallback's children, or else `Unsupported` |

An addition's `depends_on` lists the data that it was made from:

| Dependency | It has changed if |
|-|-|
| `:node(id)` | That node was removed, created or given another name. This goes for the three below as well |
| `:field(id, name)` | That field was set, changed or removed |
| `:children(id)` | A child was added, removed or moved |
| `:content(id)` | The node's fields or `kind` changed, or anything below it |

Below the named node, ignorable additions don't count, and wrappers are looked through, so bold doesn't make a word count stale.

The options of a choice that weren't chosen also depend on the content of the one that was, and on its *appearance*, which is what the reader sees of it, leaving out ignorable additions and all that's in them. So they're dropped if a known wrapper in it is added, removed, changed or put around other nodes, and if nothing else that they depend on has changed, the reason is `:option_edited`, with the chosen option's id. As long as the choice itself is kept, they outlive the loss of an unknown wrapper, and a new wrapper around all of the choice, which goes outside it. They also outlive edits to ignorable additions, so **other readers may see a comment as it was**. A fallback that wasn't chosen depends as well on all that's declared in its alternatives, however deep.

## Calls
| Call | What it does |
|-|-|
| `open(document, extensions)` | Returns a `Reading`, or fails with `Malformed` or `Unsupported` |
| `reading.view` | The tree that the reader sees. Copy it, and set, add, remove or move what you like. A node is recognized by its id |
| `reading.has_id(id)` | Says whether an id is taken, perhaps by a node that the reader doesn't see |
| `node.change(id, f)` | Edits the node with that id, and says whether there was one |
| `reading.write_back(edited, origins)` | Returns `:lossless(document)` or `:lossy(document, dropped)`. Each `Dropped` has the `part` itself and a `reason`. It fails with `Malformed` if the edited tree is, takes the id of a node outside the view, gives an old node another role, or has an addition that the reader doesn't know. `origins` is optional, and is described under "Divisible wrappers" |

**An addition that the reader knows is the reader's to keep up to date.** It's saved as the reader left it, even if its data has changed. A reader may also add a choice, if one of its options suits that reader. The other options may need any extensions.

An unknown wrapper that isn't divisible, or a choice, goes back around what's left of its *content*, if that's still side by side. Here that doesn't mean a `:content` dependency's data, but the nodes that it gave the view, the children of each known wrapper among those, and so on. A node that the edit leaves anywhere inside one of those wrappers goes with that wrapper, and any other *counts* on its own. So removing the bold from `secret(bold(a) b)` saves `secret(a b)`.

A document may have 10,000 levels below its root (`depth_limit`). `open` fails with `Malformed` for a deeper one, and so does `write_back` if the edited tree is deeper, with or without the unknown parts put back, counting each piece of a divisible wrapper. That keeps both within a native program's stack, but as JavaScript they run out of stack at about 2,000 levels, and a browser's may be smaller still. A `Node`'s own methods, such as `change`, don't check the depth.

Time and memory grow in proportion to the size of the document, the result and the report, however deep they are, as long as ids and names are short, and apart from a logarithmic factor for looking up wrappers. The result can be much larger than the document, since each node may need a piece of every divisible wrapper around it, but no time goes into the pieces of one that's dropped. The exception is a `:children` or `:content` dependency on a wrapper, which takes time for each node that the wrapper is around: 100,000 paragraphs inside 9,999 such wrappers take 47 seconds to write back. So give an untrusted document a CPU limit, with `tasks.isolated`. On one core, bench/main.stet opens a document of 1.2 million nodes in half a second, and writes it back in two or three.

## Divisible wrappers
A wrapper that's true of each thing inside it, such as a language or a secrecy marking, can say `divisible: true`. A reader that doesn't know it then can't lose it by ordinary editing, since it goes back as one or more *pieces*. When you save, you can also give each new node an *origin*, which is the node of your view that you split or copied it from.

```stet
import me/extensible { Addition, Node }

fn outline(node: Node) -> Text {
  if node.children.is_empty() { return node.id }
  "{node.id}({node.children.map(outline).join(" ")})"
}

fn main() {
  marking = Addition { extension: "secrecy", role: :wrapper, divisible: true }
  secret = Node { id: "secret", kind: :addition(marking), children: [Node { id: "text" }] }
  document = Node { id: "doc", children: [Node { id: "p", children: [secret] }] }
  reading = extensible.open(document, [])

  // The reader cuts the text in two, and puts the second half in a new paragraph.
  var edited = copy reading.view
  edited.children.push(Node { id: "q", children: [Node { id: "rest" }] })

  var origins = Map<Text, Text>()
  origins["q"] = "p"
  origins["rest"] = "text"
  if reading.write_back(edited, origins) is :lossless(saved) { Console.print(outline(saved)) }
  if reading.write_back(edited) is :lossless(saved) { Console.print(outline(saved)) }
}
```
```
doc(p(secret(text)) q(secret-2(rest)))
doc(p(secret(text)) q(rest))
```

**A new node without an origin can fall outside the wrapper,** as `rest` does in the second save, and that isn't reported. So give an origin to all that you split or copy, including its children.

- The wrapper *marks* every node that was inside it, at any depth, and the original's other nodes are *unmarked*. A new node is marked or unmarked just as its origin is, even if you removed that one.
- Choices and other wrappers go back first. Then each longest run of marked siblings gets a piece, unless it's already inside one. A new node between them goes inside, unless it is or holds an unmarked node. New nodes at a run's edges stay outside. Nested divisible wrappers keep their order.
- Each piece is a copy of the wrapper. The first keeps its id, and is what a dependency on it means. The rest add `-2`, `-3` and so on, skipping any id that a node has or a dependency names.
- Dividing isn't reported. The wrapper is dropped, and reported once, if it's stale, if nothing that it marked is left in the edit (`:content_removed`), or if a piece would have to go around the root or an option of a new choice (`:content_split`).
- If it's dropped because its content or its holder was removed, every hidden part that it marked goes too, as `:parent_removed`, even one with a subject. So `doc(a secret(b note))`, written as `doc(a)`, saves `doc(a)`.
- An entry of `origins` that isn't for a new node is ignored. Otherwise, an origin that wasn't in the view fails with `Malformed`, whose flaw is `:unknown_origin` and whose id is the new node's.

NOTES.md says where hidden parts go among the pieces, and what happens when an ordinary wrapper in a piece is stale.

## Where hidden parts go
A *hidden part* is an unknown ignorable addition, or an unknown wrapper or a choice that showed the reader nothing. It keeps its place among the content around it when you add, remove or resize known wrappers, or add, remove or move ignorable additions. It enters or leaves a known wrapper only to keep that place, or to stay in a piece.

| The original | Written as | Saves |
|-|-|-|
| `p(a note b)` | `p(bold(a) b)` | `p(bold(a) note b)` |
| `p(a note b)` | `p(bold(a b))` | `p(bold(a note b))` |
| `p(bold(a note b))` | `p(a b)` | `p(a note b)` |
| `p(a comment note b)` | `p(a b comment)` | `p(a note b comment)` |

**Where other edits leave no one right place, it follows the nearest of its earlier siblings that's still there, even inside a wrapper, or else goes first in its holder.** So `p(a note b)`, written as `p(b bold(a))`, saves `p(b bold(a) note)`. It goes with a known wrapper that you move or delete together with its content, and with any other holder. NOTES.md has the details.

## Parts that lose their holder
A hidden part goes with the node that holds it. If you remove that node, as when you delete a bold passage or join two paragraphs, an unknown ignorable addition moves to its *subject*. That's the first node of your view that its own `depends_on` names, in the order that they're listed. So if note depends on b, then `doc(p(a) q(note b))`, written as `doc(p(a b))`, saves as `doc(p(a b note))`.

- It becomes its subject's next sibling. Several that move to one subject keep their original order, and come before any other hidden part that follows it.
- It's then like any other part. If it's stale, it's dropped as `:changed`. If not, it's kept just as it was, isn't reported, and other parts may go on depending on it. It counts toward the limit on depth either way.
- It's dropped as `:parent_removed` if it has no subject, if you removed its subject, if that's the root or an option of a choice in what you save, or if a divisible wrapper that marked it was removed.
- No other kind of part moves, and neither does one whose holder is still there.

**A divisible wrapper that's kept can hold a moved part away from its subject.** If the wrapper marks the part and has no piece around the subject, the part goes last in its first piece. If it doesn't mark the part, that goes right after the piece that has the subject, unless the subject is inside a marked node there. So a secret note stays secret, and no piece is cut or added. NOTES.md has the rule for nested wrappers.

## What's proved
The proofs cover calls that return or fail, and don't rule out a panic. Those about an edit rely on the result's ids being unique, which is checked on every call.

Reading:
- `open` succeeds just when the document is well formed, and its chosen content has no unknown essential addition and no choice with nothing for the reader. Well formed means a core root, unique ids, at most 10,000 levels, choices that hold options and nothing else, and no fallback but at the end of a choice.
- The view is exactly the chosen content, in order, with its names and fields. It has only core nodes and additions that the reader knows.

Writing an unedited view returns the original, with nothing dropped.

The rest is about writing an edited one. A *part* is something that `open` left out of the view: an unknown addition, a choice or an option. What's inside an ignorable part, or an option that wasn't chosen, belongs to that part. **For a divisible wrapper, these rules are proved only of the first piece.** That the others are kept or dropped with it is only tested.
- An edit or an origin that breaks the rules above is never accepted. Any other is accepted, unless it's refused as too deep.
- No kept part depends on data that differs between the original and the result, as the table of dependencies defines that. This covers dependencies declared deep inside a part, a fallback's dependencies, and data that was lost with another part.
- An option that wasn't chosen is kept only if the chosen one has the same appearance in the original and the result. Which of the edit's nodes go into the chosen option is only tested.
- If a node's content counts as unchanged, it still has every core node that it had outside ignorable additions, with the same name and fields.
- An ignorable part, or an option that wasn't chosen, is exactly as it was if it's kept, even if it was moved.
- The report names exactly the parts that are missing from the result.
- Each part is dropped for a reason, of which the table below says what's proved. **That no part is dropped needlessly is only tested.**

| Reason | What's proved |
|-|-|
| `:changed` | The part does depend on that data. The dependency may be declared deep inside it, or be one that an option gets from its choice |
| `:option_edited` | The part is an option that wasn't chosen, and the id is that of the one that was |
| `:content_removed` | The part had some content, and the edit has none of it. For a divisible wrapper, this is checked on every call. That nothing deeper which it marked is left is only tested |
| `:content_split` | The edit has some of the part's content, but the nodes that count are apart, in another order, the root, or options of a new choice. This reason is only tested for a divisible wrapper, and for a wrapper that has a dependency and is inside a divisible one |
| `:parent_removed` | The node directly around the part isn't in the result, or is a choice whose content was removed or split. This is only checked on every call if any unknown divisible wrapper gave the view something. That the part couldn't move to a subject is only tested |

## What's checked on every call
After an edit, `write_back` checks these itself, and panics sooner than return a result that breaks one. The checks are proved to mean what's said here. That they never fail is only tested.
- The result is well formed, so no part is in it twice. The same reader can open it, and sees there just what it wrote. Of a choice that it added, it sees the option that suits it.
- The data that a `:changed` reason names does differ in the result, and so does the appearance of the option that an `:option_edited` names.

## What's only tested
These are checked by examples, and against a plain model of the whole result and report, on random documents, readers and edits:
- The options that a reader wrote for other readers are saved.
- Where a kept part goes. Next to an edited wrapper or ignorable addition, the model asks only that it's beside one of its old neighbors, or first in something that held it, and examples check the rule for other edits. Other random tests check that formatting never loses a hidden part, carries it past a core node or another hidden part, or puts it in or out of a known wrapper needlessly.
- A kept wrapper or choice is unchanged, and still around all that's left of its content, whatever was done to the known wrappers.
- Where a divisible wrapper's pieces go, and their ids. Unless it's reported, all that it marked is inside one of them, and if it is, none is left. No piece takes in an unmarked node, unless that's inside a marked one.
- A divisible wrapper is dropped as removed or split only as described above. If it's removed, no hidden part that it marked is saved.
- A wrapper or a choice survives when its content is reordered, is partly removed or has new nodes put into it. NOTES.md has one exception, for a wrapper inside a divisible one.
- The other options are dropped for no edit but those described above.
- The ignorable parts in any other dropped wrapper or fallback pass to the node that held it.
- Which parts move to their subjects, and where they go. None moves unless it has lost its holder.
- Parts that depend on each other, or on themselves, aren't dropped without some other cause.
- The report is in the original order, and each entry holds its part as it was.

Only examples check what a failure says, `node.change`, that an edit is refused as too deep only past the limit, and that the deepest documents fit on the stack. The limits on time and memory are tested on documents that nest each kind of node at least 400 times.

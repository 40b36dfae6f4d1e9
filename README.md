# extensible
Documents gather additions from plug-ins that other programs have never heard of, such as comments, charts and signatures. This Stet package lets your program edit such a document safely. It gives you a view with only the content that you understand. When you save, it puts the unknown parts back, drops those that your edits made out of date, and tells you about each one that it dropped.

The main rules are proved. A read stops at an essential addition that you don't know, and an unedited document comes back unchanged. No part is kept once its data has changed, and every part that's dropped is reported. It's only tested that each part goes back in the right place, and that none is dropped needlessly. "How sure it is", below, says just what the proofs cover.

## Try it
Run these commands in the folder that holds this package's folder, which is called `extensible` here.

```sh
stet new hello tool empty
cd hello
stet add ../extensible me/extensible
```

Replace src/main.stet with this program. It opens a document that has a word count from an unknown plug-in, edits the text that was counted, and saves.

```stet
import me/extensible { Addition, Node }

fn main() {
  counter = Addition { extension: "statistics", role: :ignorable, depends_on: [:content("intro")] }
  document = Node {
    id: "doc",
    children: [Node { id: "intro" }, Node { id: "word-count", kind: :addition(counter) }],
  }

  // This reader knows only "tables", so its view has no word count.
  reading = extensible.open(document, ["tables"])
  var edited = copy reading.view
  edited.children[0].fields["text"] = "Hello"

  saved = match reading.write_back(edited) {
    :lossless(whole) => whole
    :lossy(rest, dropped) => {
      for part in dropped { Console.print("{part}") }
      rest
    }
  }

  Console.print("{saved.children.size} node is left")
}
```

Then `stet run` prints:

```text
word-count was dropped, because the content of intro has changed
1 node is left
```

For a longer example, with a signature and a chart, run `stet run demo/main.stet` in this package's folder.

## Documents
A document is a tree of `Node`s, which you map your own format onto. Each node has an `id` that's unique in the document, a `name`, text `fields`, `children` and a `kind`.

A *reader* is a program like yours, with a list of the extensions that it knows. Its *view* has the `:core` nodes, and the additions whose `extension` and `also_needs` it knows. This table says what happens to the rest.

| The node | The reader gets |
|-|-|
| An unknown `:essential` addition | The read fails with `Unsupported`, which has the node's id and the missing extensions. |
| An unknown `:ignorable` addition | It gets nothing, and none of the addition's children. |
| An unknown `:wrapper` addition | It gets the wrapper's children, in its place. |
| A `:choice`, whose children are its *options*: `:alternative` additions, and then perhaps a `:fallback` | It gets the first alternative that it knows, or else the fallback's children, or else `Unsupported`. |

Each unknown addition, choice or option that the view leaves out is a *part*. An addition's `depends_on` lists the data that it was made from. A part is *stale* once any of that has changed, and is then dropped.

| Dependency | It has changed if |
|-|-|
| `:node(id)` | That node was removed, created or given another name. This goes for the three below as well. |
| `:field(id, name)` | That field was set, changed or removed. |
| `:children(id)` | A child was added, removed or moved. |
| `:content(id)` | The node's fields or `kind` changed, or anything below it did. |

Below the named node, ignorable additions don't count, and wrappers are looked through. So making a word bold doesn't make a word count stale.

## Calls
| Call | What it does |
|-|-|
| `open(document, extensions)` | It returns a `Reading`, or fails with `Malformed` or `Unsupported`. |
| `reading.view` | This is the tree that the reader sees. Copy it, and set, add, remove or move what you like. A node is recognized by its id. |
| `node.change(id, f)` | It edits the node with that id, and says whether there was one. |
| `reading.has_id(id)` | It says whether an id is taken, perhaps by a node that the reader doesn't see. |
| `reading.write_back(edited, origins)` | It returns `:lossless(document)` or `:lossy(document, dropped)`. Each `Dropped` has the `part` itself and a `reason`. You can leave out `origins`, which is described under "Divisible wrappers". |

`write_back` fails with `Malformed` if the edited tree isn't well formed, takes the id of a node outside the view, gives an old node another role, or has an addition that the reader doesn't know. A reader may add a choice, if one of its options suits that reader. The other options may need any extensions.

## How the examples are written
From here on, `x(y z)` means a node x whose children are y and z. A node's name in an example says what kind it is, and a digit at the end doesn't change that.

| Name | What it is | The reader knows it |
|-|-|-|
| `bold`, `link` | A wrapper | Yes |
| `comment` | An ignorable addition | Yes |
| `table` | An alternative | Yes |
| `seal` | An ordinary wrapper | No |
| `secret` | A divisible wrapper, which can be put back in several pieces | No |
| `note` | An ignorable addition | No |
| `chart` | An alternative | No |
| `choice`, `plain` | A choice, and its fallback | They need no extension |
| Any other | A core node | Yes |

For example, the view of `doc(seal(a b) note)` is `doc(a b)`. If the reader edits that to `doc(b a)`, we say that the document, *written as* `doc(b a)`, *saves* `doc(seal(b a) note)`.

## What to watch out for
- **An addition that you know is yours to keep up to date.** It's saved as you left it, even if its data has changed.
- **Editing an option can lock other readers out.** The other options are dropped, and reported. If the fallback is among them, a reader without your extension can no longer open the document.
- **So can copying an option, and that isn't reported.** The copy is outside any choice, with or without `origins`. `doc(choice(table(a) plain(b)))`, written as `doc(table(a) table2(a2))`, saves `doc(choice(table(a) plain(b)) table2(a2))`. A reader that doesn't know tables then gets `Unsupported`. To avoid that, put the copy in a new choice with a fallback.
- **A dependency on a paragraph's content doesn't notice a change to a known link's address,** since a link is a wrapper, and wrappers are looked through. So a signature on that paragraph is kept. To cover the address, the signature has to name the link itself, as in `:field("link", "address")`.
- **Other readers may see a comment as it was.** Editing or deleting an ignorable addition in your option leaves the other options alone, along with their copies of it.

A *divisible* wrapper, such as a secrecy marking, is put back in several *pieces* if you pull its content apart. When you save, you can give each new node an *origin*, which is the node that you split or copied it from, and it's then marked as that one is. There are three things to know about these:
- **A new node can fall outside a divisible wrapper,** and that isn't reported. So give an origin to all that you split or copy, including its children.
- **The pieces of a divisible wrapper never join again.** `doc(secret(a b))`, written as `doc(bold(a) b)`, then reopened and written as `doc(a b)`, saves `doc(secret(a) secret-2(b))`. If you reopen that and put a new node between a and b, it isn't secret unless its origin is.
- **A later piece depends on whatever the wrapper did, which may be the first piece.** Say that secret depends on the node secret, and a save has made `doc(p(secret(a)) q(secret-2(b)))`. If you reopen that and delete a, both pieces are dropped, so b is no longer secret. Both are reported.

## The rules in detail
NOTES.md has the rules that are finer still.

### Ordinary wrappers and choices
An unknown wrapper that isn't divisible, or a choice, goes back around what's left of its *content*, if that's still side by side. Otherwise it's dropped, and the content stays.

Here, content doesn't mean a `:content` dependency's data. It means the nodes that the part gave the view, the children of each known wrapper among those, and so on. A node that the edit leaves anywhere inside one of those wrappers goes with that wrapper, and any other *counts* on its own. So `seal(bold(a) b)`, written as `a b`, saves `seal(a b)`.

The options that weren't chosen depend on the content of the one that was, even if they declare nothing. They also depend on its *appearance*, which is what the reader sees of it, leaving out ignorable additions and all that's in them. So they're dropped if a known wrapper in it is added, removed, changed or put around other nodes. If nothing else that they depend on has changed, the reason is `:option_edited`, with the chosen option's id.

As long as the choice itself is kept, those options outlive the loss of an unknown wrapper, and a new wrapper around all of the choice, which goes outside it. A fallback that wasn't chosen depends as well on all that's declared in its alternatives, however deep.

### Where hidden parts go
A *hidden part* is an unknown ignorable addition, or an unknown wrapper or a choice that showed the reader nothing. Its *holder* is the node that held it. It keeps its place among the content around it when you add, remove or resize known wrappers, or add, remove or move ignorable additions. It enters or leaves a known wrapper only to keep that place, or to stay in a piece of a divisible wrapper.

| The original | Written as | Saves |
|-|-|-|
| `p(a note b)` | `p(bold(a) b)` | `p(bold(a) note b)` |
| `p(a note b)` | `p(bold(a b))` | `p(bold(a note b))` |
| `p(bold(a note b))` | `p(a b)` | `p(a note b)` |
| `p(a comment note b)` | `p(a b comment)` | `p(a note b comment)` |

**Where other edits leave no one right place, it follows the nearest of its earlier siblings that's still there, even inside a wrapper, or else goes first in its holder.** So `p(a note b)`, written as `p(b bold(a))`, saves `p(b bold(a) note)`. It goes with a known wrapper that you move or delete together with its content, and with any other holder. So it stays in an unknown wrapper or a choice that's kept, even if that carries it past a core node.

### Parts that lose their holder
An unknown ignorable addition moves to its *subject* if you remove its holder, as when you delete a bold passage or join two paragraphs. Its subject is the first node of your view that its own `depends_on` names, in the order that they're listed. So if note depends on b, then `doc(p(a) q(note b))`, written as `doc(p(a b))`, saves as `doc(p(a b note))`.

- It becomes its subject's next sibling. Several that move to one subject keep their original order, and come before any other hidden part that follows it.
- It's then like any other part. If it's stale, it's dropped as `:changed`. If not, it's kept just as it was, isn't reported, and other parts may go on depending on it. It counts toward the limit on depth either way.
- It's dropped as `:parent_removed` if it has no subject, if you removed its subject, if that's the root or an option of a choice in what you save, or if a divisible wrapper that marked it was removed.
- No other kind of part moves, and neither does one whose holder is still there.

### Divisible wrappers
A wrapper that's true of each thing inside it, such as a language or a secrecy marking, can say `divisible: true`. A reader that doesn't know it then can't lose it by ordinary editing, since it goes back as one or more *pieces*. When you save, you can also give each new node an *origin*, which is the node of your view that you split or copied it from.

```stet
import me/extensible { Addition, Node }

fn outline(node: Node) -> Text {
  if node.children.is_empty() { return node.id }
  "{node.id}({node.children.map(outline).join(" ")})"
}

fn main() {
  marking = Addition { extension: "secrecy", role: :wrapper, divisible: true }
  secret = Node { id: "secret", kind: :addition(marking), children: [Node { id: "text" }] }
  document = Node { id: "doc", children: [Node { id: "p", children: [secret] }] }
  reading = extensible.open(document, [])

  // The reader cuts the text in two, and puts the second half in a new paragraph.
  var edited = copy reading.view
  edited.children.push(Node { id: "q", children: [Node { id: "rest" }] })

  var origins = Map<Text, Text>()
  origins["q"] = "p"
  origins["rest"] = "text"
  if reading.write_back(edited, origins) is :lossless(saved) { Console.print(outline(saved)) }
  if reading.write_back(edited) is :lossless(saved) { Console.print(outline(saved)) }
}
```

This prints the two lines below. In the second save, `rest` has no origin, and so falls outside the wrapper.

```text
doc(p(secret(text)) q(secret-2(rest)))
doc(p(secret(text)) q(rest))
```

- The wrapper *marks* every node that was inside it, at any depth, and the original's other nodes are *unmarked*. A new node is marked or unmarked just as its origin is, even if you removed that one.
- Choices and other wrappers go back first. Then each longest run of marked siblings gets a piece, unless it's already inside one. A new node between them goes inside, unless it is or holds an unmarked node. New nodes at a run's edges stay outside. Nested divisible wrappers keep their order.
- Each piece is a copy of the wrapper. The first keeps its id, and is what a dependency on it means. The rest add `-2`, `-3` and so on, skipping any id that a node has or a dependency names.
- Dividing isn't reported. The wrapper is dropped, and reported once, if it's stale, if nothing that it marked is left in the edit (`:content_removed`), or if a piece would have to go around the root or an option of a new choice (`:content_split`).
- If it's dropped because its content or its holder was removed, every hidden part that it marked goes too, as `:parent_removed`, even one with a subject. So `doc(a secret(b note))`, written as `doc(a)`, saves `doc(a)`.
- An entry of `origins` that isn't for a new node is ignored. Otherwise, an origin that wasn't in the view fails with `Malformed`, whose flaw is `:unknown_origin` and whose id is the new node's.

**A divisible wrapper that's kept can hold a moved part away from its subject.** If the wrapper marks the part and has no piece around the subject, the part goes last in its first piece. If it doesn't mark the part, that goes right after the piece that has the subject, unless the subject is inside a marked node there. So a secret note stays secret, and no piece is cut or added.

### Limits
A document may have 10,000 levels below its root (`depth_limit`). `open` fails with `Malformed` for a deeper one. So does `write_back` if the edited tree is deeper, with or without the unknown parts put back, counting each piece of a divisible wrapper. A `Node`'s own methods, such as `change`, don't check the depth.

That limit keeps both calls within a native program's stack. As JavaScript they run out of stack at about 2,000 levels, and a browser's stack may be smaller still.

Time and memory grow in proportion to the size of the document, the result and the report, however deep they are. That assumes that ids and names are short, and leaves out a logarithmic factor for looking up wrappers. On one core, bench/main.stet opens a document of 1.2 million nodes in half a second, and writes it back in two or three. There are two reasons to give an untrusted document a CPU limit, with `tasks.isolated`:
- The result can be much larger than the document, since each node may need a piece of every divisible wrapper around it. No time goes into the pieces of one that's dropped.
- A `:children` or `:content` dependency on a wrapper is the one exception to that growth. It takes time for all that the wrapper is around, so 100,000 paragraphs inside 9,999 such wrappers take 47 seconds to write back.

## How sure it is
### What's proved
The proofs cover calls that return or fail, and don't rule out a panic. Those about an edit rely on the result's ids being unique, which is checked on every call.

These are proved of reading:
- `open` succeeds just when the document is well formed, and its chosen content has no unknown essential addition and no choice with nothing for the reader. Well formed means a core root, unique ids, at most 10,000 levels, choices that hold options and nothing else, and no fallback but at the end of a choice.
- The view is exactly the chosen content, in order, with its names and fields. It has only core nodes and additions that the reader knows.

Writing an unedited view returns the original, with nothing dropped.

The rest is about writing an edited one. What's inside an ignorable part, or an option that wasn't chosen, belongs to that part. **For a divisible wrapper, these rules are proved only of the first piece.** That the others are kept or dropped with it is only tested.
- An edit or an origin that breaks the rules above is never accepted. Any other is accepted, unless it's refused as too deep.
- No kept part depends on data that differs between the original and the result, as the table of dependencies defines that. This covers dependencies declared deep inside a part, a fallback's dependencies, and data that was lost with another part.
- An option that wasn't chosen is kept only if the chosen one has the same appearance in the original and the result. Which of the edit's nodes go into the chosen option is only tested.
- If a node's content counts as unchanged, it still has every core node that it had outside ignorable additions, with the same name and fields.
- An ignorable part, or an option that wasn't chosen, is exactly as it was if it's kept, even if it was moved.
- The report names exactly the parts that are missing from the result.
- Each part is dropped for a reason, of which the table below says what's proved. **That no part is dropped needlessly is only tested.**

| Reason | What's proved |
|-|-|
| `:changed` | The part does depend on that data. The dependency may be declared deep inside it, or be one that an option gets from its choice. |
| `:option_edited` | The part is an option that wasn't chosen, and the id is that of the one that was. |
| `:content_removed` | The part had some content, and the edit has none of it. For a divisible wrapper, this is checked on every call. That nothing deeper which it marked is left is only tested. |
| `:content_split` | The edit has some of the part's content, but the nodes that count are apart, in another order, the root, or options of a new choice. This reason is only tested for a divisible wrapper, and for a wrapper that has a dependency and is inside a divisible one. |
| `:parent_removed` | The node directly around the part isn't in the result, or is a choice whose content was removed or split. This is proved of every save in which no unknown divisible wrapper gave the view something, and is checked on every call in the others. That the part couldn't move to a subject is only tested. |

### What's checked on every call
After an edit, `write_back` checks these itself, and panics sooner than return a result that breaks one. The checks are proved to mean what's said here. That they never fail is only tested.
- The result is well formed, so no part is in it twice. The same reader can open it, and sees there just what it wrote. Of a choice that it added, it sees the option that suits it.
- The data that a `:changed` reason names does differ in the result, and so does the appearance of the option that an `:option_edited` names.

### What's only tested
These are checked by examples, and against a plain model of the whole result and report, on random documents, readers and edits:
- The options that a reader wrote for other readers are saved.
- A kept part goes where the rules above say. Next to an edited wrapper or ignorable addition, the model asks only that it's beside one of its old neighbors, or first in something that held it, and examples check the rule for other edits. Other random tests check that formatting never loses a hidden part, carries it past a core node or another hidden part, or puts it in or out of a known wrapper needlessly.
- A kept wrapper or choice is unchanged, and still around all that's left of its content, whatever was done to the known wrappers.
- A divisible wrapper's pieces have the places and the ids described above. Unless it's reported, all that it marked is inside one of them, and if it is, none is left. No piece takes in an unmarked node, unless that's inside a marked one.
- A divisible wrapper is dropped as removed or split only as described above. If it's removed, no hidden part that it marked is saved.
- A wrapper or a choice survives when its content is reordered, is partly removed or has new nodes put into it. NOTES.md has one exception, for a wrapper inside a divisible one.
- The other options are dropped for no edit but those described above.
- The ignorable parts in any other dropped wrapper or fallback pass to the node that held it.
- Parts move to their subjects as described above. None moves unless it has lost its holder.
- Parts that depend on each other, or on themselves, aren't dropped without some other cause.
- The report is in the original order, and each entry holds its part as it was.

Only examples check what a failure says, `node.change`, that an edit is refused as too deep only past the limit, and that the deepest documents fit on the stack, both natively and, at 1,800 levels, as JavaScript. The limits on time and memory are tested on documents that nest each kind of node at least 400 times.

## Working on the package
inner/README.md is a map of the source files and of the words that they use. A change has to pass these two commands, which take about two minutes.

```sh
stet prove --thorough
stet test --thorough --scripts
```

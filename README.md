# extensible
A Stet package that prepares an extensible document for a reader that knows only some extensions. After the reader has edited its view, the package puts the unknown parts back, drops those that the edits made stale, and reports each of them.

Add it with `stet add PATH/TO/THIS/FOLDER me/extensible`, and then:

```stet
import me/extensible { Addition, Node }

fn main() {
  counter = Addition { extension: "statistics", role: :ignorable, depends_on: [:content("intro")] }
  document = Node {
    id: "doc",
    children: [Node { id: "intro" }, Node { id: "word-count", kind: :addition(counter) }],
  }

  // This reader knows only "tables", so its view has no word count.
  reading = extensible.open(document, ["tables"])
  var edited = copy reading.view
  edited.children[0].fields["text"] = "Hello"

  saved = match reading.write_back(edited) {
    :lossless(whole) => whole
    :lossy(rest, dropped) => {
      for part in dropped { Console.print("{part}") }
      rest
    }
  }

  Console.print("{saved.children.size} node is left")
}
```
```
word-count was dropped, because the content of intro has changed
1 node is left
```

demo/main.stet is a longer example, with a wrapper and a choice. Build it with `stet build demo/main.stet -o tmp/demo`.

## Documents
A document is a tree of `Node`s, which you map your own format onto. Each has an `id` that's unique in the document, a `name`, text `fields`, `children` and a `kind`. A reader sees `:core` nodes, and the additions whose `extension` and `also_needs` it knows. For the rest:

| The node | The reader gets |
|-|-|
| An unknown `:essential` addition | An `Unsupported` failure, with the node's id and the missing extensions |
| An unknown `:ignorable` addition | Nothing, and none of its children |
| An unknown `:wrapper` addition | Its children, in its place |
| A `:choice`, whose children are `:alternative` additions and then perhaps a `:fallback` | The first alternative that it knows, or else the fallback's children, or else `Unsupported` |

An addition's `depends_on` lists the data that it was made from:

| Dependency | It has changed if |
|-|-|
| `:node(id)` | That node was removed, created or given another name. This goes for the three below as well |
| `:field(id, name)` | That field was set, changed or removed |
| `:children(id)` | A child was added, removed or moved |
| `:content(id)` | The node's fields changed, or anything below it |

Below the named node, ignorable additions don't count, and wrappers are looked through. The options of a choice that weren't chosen also depend on the content of the one that was, and a fallback that wasn't chosen depends on all that's declared in its alternatives, however deep.

## Calls
| Call | What it does |
|-|-|
| `open(document, extensions)` | Returns a `Reading`, or fails with `Malformed` or `Unsupported` |
| `reading.view` | The tree that the reader sees. Copy it, and set, add, remove or move what you like. A node is recognized by its id |
| `reading.has_id(id)` | Says whether an id is taken, perhaps by a node that the reader doesn't see |
| `node.change(id, f)` | Edits the node with that id, and says whether there was one |
| `reading.write_back(edited)` | Returns `:lossless(document)` or `:lossy(document, dropped)`. Each `Dropped` has the `part` itself and a `reason`. It fails with `Malformed` if the edited tree is, takes a hidden node's id, gives an old node another role, or has an addition that the reader doesn't know |

**An addition that the reader knows is the reader's to keep up to date.** It's saved as the reader left it, even if its data has changed. A reader may also add a choice, if one of its options suits that reader. The other options may need any extensions.

A document may have 10,000 levels below its root (`depth_limit`). `open` fails with `Malformed` for a deeper one, and so does `write_back` if the edited tree is deeper, with or without the unknown parts put back. That keeps both within a native program's stack, but a browser's is much smaller. A `Node`'s own methods, such as `change`, don't check the depth.

The work grows with the number of nodes, and at worst with that times their depth. On one core, bench/main.stet opens a document of 1.2 million nodes in half a second, and writes it back in three.

## What's proved
A *part* is an unknown addition, a choice or an option that's in the chosen content but not in the view. For calls that return:
- The read fails if the chosen content has an unknown essential addition, or a choice with nothing for the reader. Otherwise it succeeds, if the document passes the check that it's well formed. That check is only tested.
- A view has only core nodes and additions that the reader knows.
- Writing back an unedited view returns the original, with nothing dropped.
- `write_back` returns either the original itself, or a document that has no part with a dependency that the comparison finds changed. That covers dependencies declared deep inside a part, and data that was lost with another part. The comparison, which is the table above, is only tested.
- Unless the original is returned, the report names exactly the parts whose ids are missing from the result.

## What's only tested
These are checked by examples, and against a plain model on random documents, readers and edits:
- The view has all of the chosen content, in order.
- The reader's edits are all in the result, and the result is well formed.
- A part is dropped only for a true reason, and a kept part is unchanged.
- A kept wrapper or choice is still around its content.

Where a kept part goes among its siblings is checked only by examples.

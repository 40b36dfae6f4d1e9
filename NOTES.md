# Notes

## Open questions
SPEC.md is a brief, so these were decided here. The owner may want them otherwise.

- **Which format?** It names none. The package works on a tree of nodes that a program maps its own format onto, so "reproduces the original document" means the same tree, and not the same bytes.
- **What is an unknown part's "core data"?** Whatever its dependencies name. A node's content leaves out the ignorable additions and the wrappers in it, known or not, so adding a comment to a paragraph doesn't make a word count stale.
- **Do the other alternatives survive an edit of the chosen one?** Not if its content has changed, even if they declare no dependency, since two readers would then see different documents. If that drops the fallback, readers without the extension can no longer open the document.
- **What if no alternative suits a reader, and there's no fallback?** The read stops, as it does for an essential addition.
- **May a reader write an addition that it doesn't know?** No, since it wouldn't see that in what it saved, and an essential one would lock it out. The exception is in a choice that it adds, where the options that it wouldn't choose are for other readers.
- **How deep may a document be?** 10,000 levels below its root, so that no document can use up the stack. A deeper one is malformed for every reader, even one that wouldn't be shown the deep part. An edit is refused if it's deeper than that once the unknown parts are back, even if dropping the stale ones would have made it fit. As JavaScript the stack runs out well before that, so a page would need a lower limit, which callers can't set today.
- **Should a costly document be refused?** None is, apart from its depth. Thousands of nested wrappers that each depend on their own content can still keep a write busy for a minute or more (README.md). A limit on such nesting would stop that, but would refuse well-formed documents.

## Rules that must always hold
1. I'm never shown a document whose chosen content has an essential addition that I don't know. In a well-formed document, nothing outside the chosen content stops me from reading.
2. My view has all the ordinary content that was chosen for me, and no addition that I don't know.
3. If I change nothing, I get back the document that I opened.
4. An unknown part is never kept after data that it depends on has changed.
5. Every part that's dropped is reported, and nothing else is.
6. An unknown part that my edits didn't affect is kept, just as it was.
7. My edits are never lost: when I open what I saved, I see what I wrote. Of a choice that I added, I see the option that suits me, and the others are saved too.
8. An unknown wrapper that's kept is still around all that's left of its content, whatever I did to the known wrappers.
9. An option that I wasn't shown is never kept after I've changed anything but ignorable additions in the one that I was shown.

## Other rules
- An alternative outside a choice is treated as essential. A chosen alternative is never given up for a later one because of what's inside it.
- A dependency may name a node that doesn't exist. It has changed only once that node is created.
- An ignorable part, or an option that wasn't chosen, is kept or dropped whole. It's stale if any addition in it is.
- A hidden part moves with the node that holds it, and is dropped with it, even if that node is a known wrapper whose content stays. Among its siblings, it follows the nearest one that used to come before it and is still there, or else goes first.
- The content of an unknown wrapper, a choice or a chosen fallback is the nodes that it gave the view, the old children of each known wrapper among those, and so on through nested wrappers. After an edit, a node of that content that's anywhere inside one of those wrappers goes with that wrapper. Any other counts on its own, and the next two rules are about the nodes that count.
- An unknown wrapper or a choice follows its content, for as long as what's left of that is side by side. New nodes between that content go inside it, and new nodes at its edges stay outside.
- A wrapper or a choice is dropped if its content is all removed, is split by an old node, goes to different parents, or becomes the root or an option of a new choice. A choice's other options go with it. What's left of the content stays, and the ignorable parts in it pass to the node that held it.
- Dropped parts are reported in their original order, each with one reason. A wrapper, a choice or a chosen fallback is reported without its children.
- Only the final view counts, so an edit that's undone drops nothing. The order of a node's fields isn't data.

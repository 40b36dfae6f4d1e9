# Notes

## Open questions
- **Should moving a comment away from a choice cost the other options?** A known ignorable addition is content like any other node, if the choice gave it to the view or it was in a known wrapper there. So `choice(chart plain(bold(a comment))) c`, written as `bold(a) c comment`, splits the choice, and chart goes with it, though only a comment was moved. Leaving such additions out of a choice's content would keep chart.

## Rules that must always hold
1. I'm never shown a document whose chosen content has an essential addition that I don't know. In a well-formed document, nothing outside the chosen content stops me from reading.
2. My view has all the ordinary content that was chosen for me, and no addition that I don't know.
3. If I change nothing, I get back the document that I opened.
4. An unknown part is never kept after data that it depends on has changed.
5. Every part that's dropped is reported, and nothing else is.
6. An unknown part that my edits didn't affect is kept, just as it was.
7. My edits are never lost: when I open what I saved, I see what I wrote. Of a choice that I added, I see the option that suits me, and the others are saved too.
8. An unknown wrapper that's kept is still around all that's left of its content, whatever I did to the known wrappers.
9. An option that I wasn't shown is never kept after I've changed anything but ignorable additions in the one that I was shown.

## Other rules
- "Reproduces the original document" means the same tree, and not the same bytes.
- An unknown part's core data is whatever its dependencies name.
- The other options are dropped after an edit of the chosen one even if they declare no dependency. If that drops the fallback, readers without the extension can no longer open the document.
- The limit on depth is the same for every reader, even one that wouldn't be shown the deep part. An edit is refused if it's too deep once the unknown parts are back, even if dropping the stale ones would have made it fit. Callers can't set a lower limit, even for a page, whose stack runs out well before it.
- No document is refused for being costly, apart from its depth.
- An alternative outside a choice is treated as essential. A chosen alternative is never given up for a later one because of what's inside it.
- A dependency may name a node that doesn't exist. It has changed only once that node is created.
- An ignorable part, or an option that wasn't chosen, is kept or dropped whole. It's stale if any addition in it is.
- A hidden part moves with the node that holds it, and is dropped with it, even if that node is a known wrapper whose content stays. Among its siblings, it follows the nearest one that used to come before it and is still there, or else goes first.
- The content of an unknown wrapper, a choice or a chosen fallback is the nodes that it gave the view, the old children of each known wrapper among those, and so on through nested wrappers. After an edit, a node of that content that's anywhere inside one of those wrappers goes with that wrapper. Any other counts on its own, and the next two rules are about the nodes that count.
- An unknown wrapper or a choice follows its content, for as long as what's left of that is side by side. New nodes between that content go inside it, and new nodes at its edges stay outside.
- A wrapper or a choice is dropped if its content is all removed, is split by an old node, goes to different parents, or becomes the root or an option of a new choice. A choice's other options go with it. What's left of the content stays, and the ignorable parts in it pass to the node that held it.
- Dropped parts are reported in their original order, each with one reason. A wrapper, a choice or a chosen fallback is reported without its children.
- Only the final view counts, so an edit that's undone drops nothing. The order of a node's fields isn't data.

# Notes

## Rules that must always hold
1. I'm never shown a document whose chosen content has an essential addition that I don't know. In a well-formed document, nothing outside the chosen content stops me from reading.
2. My view has all the ordinary content that was chosen for me, and no addition that I don't know.
3. If I change nothing, I get back the document that I opened.
4. An unknown part is never kept after data that it depends on has changed.
5. Every part that's dropped is reported, and nothing else is.
6. An unknown part that my edits didn't affect is kept, just as it was.
7. My edits are never lost: when I open what I saved, I see what I wrote. Of a choice that I added, I see the option that suits me, and the others are saved too.
8. An unknown wrapper that's kept is still around all that's left of its content, whatever I did to the known wrappers. For a divisible one, that's its pieces together.
9. An option that I wasn't shown is never kept after I've changed anything but ignorable additions in the one that I was shown.
10. Unless a divisible wrapper is reported as dropped, everything in what I save that it marked is inside one of its pieces.
11. A piece never takes in an unmarked node, unless that's now inside a marked one.
12. Saving takes time and memory in proportion to the document, the result and the report, however many divisible wrappers or choices are nested. README.md has the exceptions.
13. A part that's moved to its subject and kept is saved once, just as it was, and isn't reported.
14. A part moves to its subject only if it has lost its holder, so a save in which none has is unaffected.
15. No hidden part is saved once a divisible wrapper that marked it has been dropped as removed.
16. Adding, removing or resizing known wrappers around content that stays in order never loses a hidden part that isn't stale, or carries it past a core node. Rules 15 and 17 come first.
17. A hidden part stays in an unknown wrapper or a choice that's kept, even if that carries it past a core node. So `a seal(bold(note)) b c`, written as `a b bold(c)`, saves `a b seal(bold(note c))`.

## Other rules
- "Reproduces the original document" means the same tree, and not the same bytes.
- An unknown part's core data is whatever its dependencies name.
- The other options are dropped after an edit of the chosen one even if they declare no dependency. If that drops the fallback, readers without the extension can no longer open the document.
- The limit on depth is the same for every reader, even one that wouldn't be shown the deep part. An edit is refused if it's too deep once the unknown parts are back, even if dropping the stale ones would have made it fit. Pieces count, even those of a stale wrapper. A moved part has to fit beside its subject, and also wherever else it's put. Callers can't set a lower limit, even for a page, whose stack runs out well before it.
- No document is refused for being costly, apart from its depth.
- An alternative outside a choice is treated as essential. A chosen alternative is never given up for a later one because of what's inside it.
- A dependency may name a node that doesn't exist. It has changed only once that node is created.
- An ignorable part, or an option that wasn't chosen, is kept or dropped whole. It's stale if any addition in it is.
- An ignorable part also moves to its subject from a wrapper or a chosen fallback that gave the view nothing, if that has lost its own holder. Nothing moves out of a divisible wrapper that's removed, another ignorable part or an option that wasn't chosen.
- A moved part enters and leaves ordinary wrappers and choices freely, and that isn't reported.
- The content of an unknown wrapper, a choice or a chosen fallback is the nodes that it gave the view, the old children of each known wrapper among those, and so on through nested wrappers. After an edit, a node of that content that's anywhere inside one of those wrappers goes with that wrapper. Any other counts on its own, and the next two rules are about the nodes that count.
- An ordinary unknown wrapper or a choice follows its content, for as long as what's left of that is side by side. New nodes between that content go inside it, and new nodes at its edges stay outside.
- An ordinary wrapper or a choice is dropped if its content is all removed, is split by an old node, goes to different parents, or becomes the root or an option of a new choice. A choice's other options go with it. What's left of the content stays, and the ignorable parts in it pass to the node that held it.
- A known ignorable addition is content like any other node, so moving a comment away from a choice may split it. `choice(chart plain(bold(a comment))) c`, written as `bold(a) c comment`, drops the choice and chart.
- Dropped parts are reported in their original order, each with one reason. A wrapper, a choice or a chosen fallback is reported without its children.
- Only the final view counts, so an edit that's undone drops nothing. The order of a node's fields isn't data.
- Only an unknown divisible wrapper that gave the view something is divided. It marks the choices, wrappers and hidden parts that were inside it too. A new node ends a run however deep the unmarked node in it is.
- Pieces are numbered in document order, and skip the ids that are had or named in either the original or the edit.
- When a divisible wrapper is stale, its hidden parts stay where its pieces put them. When it's split, they pass to the node that held it.
- A hidden part doesn't keep a divisible wrapper alive, even if it's moved. `secret(a note)`, written without a, drops secret as removed, and note with it.
- If several origins weren't in the view, the failure names the first such node in document order, and any other flaw of the edit comes before it.
- A marked ordinary wrapper *shelters* a node if a new node between its content, or between that of an ordinary wrapper directly in it, is or holds one that's unmarked. If it's stale, the save starts again without it, as if it had been split, to keep rule 11. So `secret(seal(a b)) x`, written as `a bold(x) b` with seal stale, saves `secret(a) bold(x) secret-2(b)`. If that makes another one stale, the save starts a last time without any that shelter a node and have a dependency, since going one at a time would break rule 12. Each is reported with a dependency that has changed, or as split if none has.
- A moved part never divides a piece or gets one of its own. If a divisible wrapper that's kept marks it, and has no piece around its subject, it goes last in the first piece of the innermost kept one that marks it. Otherwise, if rule 11 keeps it out of some pieces around its subject, it goes right after the outermost of those. So with note on a, `secret(a b) q(note)` written as `a b` saves `secret(a b) note`, and `a secret(q(note) b)` saves `a secret(b note)`. Parts that are sent to one place are in the order that their subjects have in what I save.

### Where a hidden part goes
*Text* here means nodes other than wrappers and ignorable additions.

**Its holder.** A known wrapper that's removed is *taken off*, and passes its hidden parts to its own holder, unless it had some text and the edit has none of that anywhere. One that goes to another node takes them along if any of its text goes there too.

**Its usual place** is after the nearest of its earlier siblings that's still directly in its holder, or else first there. If the holder is a divisible wrapper, any of its pieces will do, and first means in the first piece. If the sibling is one, the part follows its last piece that's directly in the holder.

**Its neighbors** are the nearest old nodes before and after it that are still in the same node, looking through wrappers and choices. A known ignorable addition is one only if it hasn't been moved past another.

The first of these cases that fits says where it goes:
1. **Away from formatting.** If no known wrapper or ignorable addition is next to the part or its usual place, it keeps that place.
2. **Already after its neighbor.** So it does if that place is right after its earlier neighbor, apart from new nodes and the ends of wrappers. But it enters a wrapper that held it and now starts there.
3. **In an empty wrapper.** So it does if it's directly in a known wrapper that now has no text, wherever that has gone.
4. **Neighbors swapped.** So it does if its neighbors have changed places, and it has a *closer tie*. That means that its usual place comes from something nearer than its earlier neighbor, or from a known wrapper that this neighbor has left.
5. **Neighbors parted.** So it does if it has a closer tie, and that place is still between its neighbors.
6. **Carried off.** Otherwise it goes after its earlier neighbor, outside each wrapper that ends there and didn't hold it, and inside each that starts there and did. If rule 10 or 11 forbids that, it takes the first place there that they allow, then one right before its later neighbor, and then its usual one.

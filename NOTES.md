# Notes
These use the words and the notation of README.md. There's no open question.

## Rules that must always hold
1. I'm never shown a document whose chosen content has an essential addition that I don't know. In a well-formed document, nothing outside the chosen content stops me from reading.
2. My view has all the ordinary content that was chosen for me, and no addition that I don't know.
3. If I change nothing, I get back the document that I opened.
4. An unknown part is never kept after data that it depends on has changed.
5. Every part that's dropped is reported, and nothing else is.
6. An unknown part that my edits didn't affect is kept, just as it was.
7. My edits are never lost: when I open what I saved, I see what I wrote. Of a choice that I added, I see the option that suits me, and the others are saved too.
8. An unknown wrapper that's kept is still around all that's left of its content, whatever I did to the known wrappers. If it's divisible, everything in what I save that it marked is inside one of its pieces.
9. An option that I wasn't shown is never kept after I've changed anything but ignorable additions in the one that I was shown.
10. A piece never takes in an unmarked node, unless that's now inside a marked one.
11. Saving takes time and memory in proportion to the document, the result and the report, however many divisible wrappers or choices are nested. README.md has the exceptions.
12. A part moves to its subject only if it has lost its holder. If it's kept, it's saved once, just as it was, and isn't reported.
13. No hidden part is saved once a divisible wrapper that marked it has been dropped as removed.
14. A hidden part stays in an unknown wrapper or a choice that's kept, even if that carries it past a core node. So `a seal(bold(note)) b c`, written as `a b bold(c)`, saves `a b seal(bold(note c))`. A part whose holder is some other node in there, such as a paragraph, goes with that node or to its subject.
15. Apart from rules 13 and 14, adding, removing or resizing known wrappers around content that stays in order never loses a hidden part that isn't stale, or carries it past a core node.

## Other rules
### Reading and saving
- "Reproduces the original document" means the same tree, and not the same bytes.
- An alternative outside a choice is treated as essential. A chosen alternative is never given up for a later one because of what's inside it.
- An unknown part's core data is whatever its dependencies name, which may be a node that doesn't exist yet. Only the final view counts, so an edit that's undone drops nothing. The order of a node's fields isn't data, and they're saved in the order that I wrote, unless I changed nothing else.
- An ignorable part, or an option that wasn't chosen, is kept or dropped whole. It's stale if any addition in it is.
- Each dropped part is reported with one reason. A wrapper, a choice or a chosen fallback is reported without its children.
- If several origins weren't in the view, the failure names the first such node in document order, and any other flaw of the edit comes before it.
- No document is refused for being costly, apart from its depth. That limit is the same for every reader, even one that wouldn't be shown the deep part, and callers can't lower it. Stale parts count toward it, with all of their pieces. A moved part has to fit beside its subject, and also wherever else it's put.

### Ordinary wrappers and choices
- These go by the nodes of their content that count, which include known ignorable additions. New nodes between those go inside, and new nodes at their edges stay outside.
- One is dropped if those nodes are all removed, are split by an old node, go to different parents, or become the root or an option of a new choice. A choice's other options go with it, and the hidden parts in it pass to its holder. So `choice(chart plain(bold(a comment))) c`, written as `bold(a) c comment`, drops the choice and chart.

### Divisible wrappers
- Only one that's unknown and gave the view something is divided. It marks the choices, wrappers and hidden parts that were inside it too. A new node ends a run however deep the unmarked node in it is.
- Pieces are numbered in document order, and skip the ids that are had or named in either the original or the edit.
- A hidden part doesn't keep one alive, even if it's moved. When one is stale, its hidden parts stay where its pieces put them. When it's split, they pass to its holder.
- A marked ordinary wrapper *shelters* a node if a new node between its content, or between that of an ordinary wrapper directly in it, is or holds one that's unmarked. If it's stale, the save starts again without it, as if it had been split, to keep rule 10. So `secret(seal(a b)) x`, written as `a bold(x) b` with seal stale, saves `secret(a) bold(x) secret-2(b)`. If that makes another one stale, the save starts a last time without any that shelter a node and have a dependency, since going one at a time would break rule 11. Each is reported with a dependency that has changed, or as split if none has.

### Parts that move to their subjects
- An ignorable part also moves from a wrapper or a chosen fallback that gave the view nothing, if that has lost its own holder. Nothing moves out of another ignorable part, or an option that wasn't chosen.
- A moved part enters and leaves ordinary wrappers and choices freely, and that isn't reported. So with note on a, `a seal(b q(note))`, written as `a b`, saves `a note seal(b)`.
- Among nested divisible wrappers, a part that's held back goes last in the first piece of the innermost kept one that marks it. One that rule 10 keeps out of some pieces around its subject goes right after the outermost of those. Parts that are sent to one place are in the order that their subjects have in what I save.

### Where a hidden part goes
*Text* here means nodes other than wrappers and ignorable additions.

**Its holder.** A known wrapper that's removed is *taken off*, and passes its hidden parts to its own holder, unless it had some text and the edit has none of that anywhere. One that goes to another node takes them along if any of its text goes there too.

**Its usual place** is after the nearest of its earlier siblings that's still directly in its holder, or else first there. If the holder is a divisible wrapper, any of its pieces will do, and first means in the first piece. If the sibling is one, the part follows its last piece that's directly in the holder.

**Its neighbors** are the nearest old nodes before and after it that are still in the same node, looking through wrappers and choices. A known ignorable addition is one only if it hasn't been moved past another.

The first of these cases that fits says where it goes:
1. **Away from formatting.** If no known wrapper or ignorable addition is next to the part or its usual place, it keeps that place.
2. **Already after its neighbor.** It keeps its usual place if that's right after its earlier neighbor, apart from new nodes and the ends of wrappers. But it enters a wrapper that held it and now starts there.
3. **In an empty wrapper.** It keeps its usual place if it's directly in a known wrapper that now holds no old text, wherever that has gone.
4. **Neighbors swapped.** It keeps its usual place if its neighbors have changed places, and it has a *closer tie*. That means that its usual place comes from something nearer than its earlier neighbor, or from a known wrapper that this neighbor has left.
5. **Neighbors parted.** It keeps its usual place if it has a closer tie, and that place is still between its neighbors.
6. **Carried off.** Otherwise it goes after its earlier neighbor, outside each wrapper that ends there and didn't hold it, and inside each that starts there and did. If rule 8 or 10 forbids that, it takes the first place there that they allow, then one right before its later neighbor, and then its usual one.

# A map of inner/
Start at `merge` in writing.stet, which has the steps of a save. x.tests tests x.stet, and ../tests tests the whole package, mostly in the notation of ../README.md.

## Files
| Job | File | What it does |
|-|-|-|
| Reading | tree | Defines a document, and checks that it's well formed |
| | view | Decides what a reader sees |
| Saving | writing | Takes the steps below, chooses the way, and writes the report |
| 1. Plan | parts, inventory | Lists the parts, and keeps that list with the original's index |
| | layout | Ranks the old nodes in the edit |
| | content, spans | Says whether a frame's content is still side by side |
| | restore | Plans each frame's return, and puts the frames back |
| | formatting | Says whether the edit moved anything near formatting |
| 2. Draft | draft, moves | Holds the result, and moves parts to their subjects |
| The quick way | restore | Gives each hidden part its usual place as the frames go back |
| The general way | arrangement | Takes the steps in the next five rows |
| | marks, nesting | Says which divisible wrappers mark each node, and how they nest |
| | runs | Gives each node an entry, and finds the runs that get pieces |
| | flow, remains | Numbers the positions, and says what's left of each wrapper's text |
| | places, trail | Finds each hidden part's usual place, and corrects it by its neighbors |
| | pieces | Builds the document |
| With divisible wrappers | division | Tries an arrangement out, to learn which wrappers are stale |
| | shelters, detours | Keeps unmarked nodes out of pieces, and moved parts on the right side of them |
| 3. Prune | stale | Drops the stale parts |
| | changes, appearance | Says whether some data, or a chosen option's appearance, has changed |
| | cascade, scopes | Finds the parts that go stale when others are dropped |
| Proofs | lemmas, and content_proofs, layout_proofs, restore_proofs, places_proofs and pieces_proofs | Has the terms and lemmas that only proofs use |

## Words
../README.md defines *part*, *hidden part*, *holder*, *subject*, *content*, *stale*, *mark* and *piece*, and ../NOTES.md defines *text*, *usual place*, *neighbor* and *shelter*. The code adds these.

| Word | Meaning |
|-|-|
| frame | A part that the view replaces with its children: an unknown wrapper, a choice or a chosen fallback. It's *broken* if it can't go back around its content |
| whole | Any other part, which is kept or dropped with all that's in it: an unknown ignorable addition, or an *unchosen* option. An unchosen option isn't a hidden part, since it never moves in its choice |
| formatting | The wrappers and ignorable additions that the reader knows |
| draft | The edit with the parts put back, before the stale ones are pruned |
| doomed | Found by a trial to be stale, and not yet pruned |
| entry | A node of the edit or a frame, with the pieces that go around it |
| run | The marked siblings that one piece goes around |
| block | A node that isn't a wrapper or a frame, such as a paragraph |
| stretch | The positions of a block between two of its old nodes of text |

Three words say where something is.

| Word | Meaning |
|-|-|
| rank | Which of its parent's old children an old node now is. Frames go back by ranks |
| place | Where a hidden part goes: before, after or first in an entry |
| position | A numbered point between nodes, by which places are compared. An *exact* one also says which of the pieces that end or start there it's in |

# Reviews

## 2027-01-09, at c5576b2
I found one bug, which is slowness on an unlikely document. I saw no wrong answer, lost part or panic.

### What I tried
- 220,000 random documents, each edited and saved up to three times in a row, against the tests' model and rules. These mixed all of the tests' kinds of edit, had more dependencies on wrappers and on the ids of pieces, and moved old nodes into new wrappers, comments and options for other readers. One tripped the check of rule 9, since the reader had put a wrapper that it doesn't know inside the chosen option. README.md allows that, as it's no part of the option's appearance.
- From another project, built: README.md's two examples, and documents at the limit on depth, made of each kind of node. Those ran in main, in `tasks.isolated` and in `tasks.map`. An edit that would be a million levels deep with its wrappers back is refused cleanly. The demo and the benchmark ran too.
- Eight wide shapes at two sizes, up to 1.6 million nodes, with many pieces, moved notes, options, dependencies or sheltering wrappers. Their time grew about in proportion.
- Each gap below, by hand. I didn't try JavaScript.

### Bug: saving a large node inside nested choices takes time for its size times their depth
**Input.** Start with one core node, `a`, that has large fields. Put it inside `choice(chart plain(…))` many times over, with new ids each time and no dependencies. Open that for a reader that knows nothing. Change the last character of a's text, or the value of its last field, and write back.

**Right answer.** It should take about as long as one choice does, plus the 0.04 s that 4,999 choices take around an empty node. README.md says that time grows in proportion to the size of the document, the result and the report, "however deep they are, as long as ids and names are short". Its one exception is a dependency on a wrapper, and there's no wrapper here.

**What it did.** It drops every chart, as it should, but takes this long:

| a has | 1 choice | 500 choices | 4,999 choices |
|-|-|-|-|
| 20 MB of text | 0.02 s | 0.6 s | 5.9 s |
| 200,000 fields | 0.06 s | 2.6 s | 24 s |
| 1,000,000 fields | 0.5 s | | 281 s |

With the 20 MB of text left alone, and an edit elsewhere, 4,999 choices take 0.04 s. This matters mostly for an untrusted document.

### Gaps for the owner to decide
README.md or NOTES.md allows each of these, but it could hurt a user. The notation is TICKET.md's, and `secret` is an unknown divisible wrapper.

1. **Deleting a secret passage can leave its hidden note behind, unmarked.** With note on a, `doc(a q(secret(b note)))` written as `doc(a)` saves `doc(a note)`, and so does `doc(a q(secret(note)))`. `doc(a secret(b note))` does that with no dependency. The report says only that secret was dropped, which a user who has just deleted it expects. README.md's "a secret note stays secret" holds only while the wrapper is kept.
2. **Content can leave a wrapper in a save that's called lossless.** With note on a, `doc(a seal(b q(note)))` written as `doc(a b)` saves `doc(a note seal(b))`. `doc(seal(p(a)))` written as `doc(p a)` saves `doc(seal(p) a)`. If a is split with no origin given, `doc(secret(a))` saves as `doc(secret(a) rest)`.
3. **Content can enter one in the same way.** `doc(secret(seal(a b)) x)` written as `doc(a bold(x) b)` saves `doc(secret(seal(a bold(x) b)))`, so x is now sealed and secret.
4. **An edit outside a choice can lock other readers out.** With note on c, take `doc(choice(table(a note) plain(b)) c)` and edit c. That drops plain along with note, so a reader without table can no longer open the document. Any edit of table does the same. The report names plain, but not that result.
5. **A comment that I deleted is still there for other readers.** `doc(choice(chart(comment2) plain(a comment1)))` written as `doc(a)` keeps chart's copy of it, and is lossless.
6. **A moved note can go out of other readers' sight.** With note on a, `doc(choice(chart plain(a)) q(note))` written as `doc(a)` puts note in plain, as the ticket asks. A reader that knows chart and note used to see it, and now doesn't.
7. **A signature outlives a change to a known wrapper.** With sig on p, `doc(p(bold(a)) sig)` keeps sig when a field of bold changes. That field could be a link's address.
8. **Bold can drop what depends on a divisible wrapper's content.** With sig on secret, `doc(secret(a b) sig)` written as `doc(bold(a) b)` drops sig, though no core data changed. If secret depends on its own content, it's dropped itself.
9. **A sound wrapper can be dropped because of two others.** Take three of `secret(seal(a b))`, each written with `bold(comment)` between its a and b, where the comment is an old, unmarked one. If the first seal is stale and the second is on the first secret, the third is dropped as split, though what it depends on is untouched.
10. **Each piece copies all of its wrapper's dependencies.** A divisible wrapper around 4,000 nodes, with a dependency on each, takes 1 GB to save once each node is in a bold of its own.
11. **The exception for a dependency on a wrapper is in bytes, and not only in nodes.** One node with 20 MB of text, inside 9,999 wrappers that each depend on their own content, takes 8 s to save after an edit elsewhere.

NOTES.md's open question, about a moved part and a divisible wrapper, is still open. Both of its examples save as it says.

## 2027-01-09, second review, at 2597804
I found one more bug, which an ordinary edit reaches: bold can move a hidden chart, and drop a word count. The code hasn't changed since the first review, so its bug and gaps still stand.

### What I tried
The first review's random tests used the tests' own model, so mine compared saves with the original and with each other.
- 79,000 saves that put one node in bold. Where no choice or option was dropped, the document's core data shouldn't change. It did in 427, each of which had a choice that showed the reader nothing. That's the bug below.
- 53,000 saves that change one field. No part moved.
- 37,000 saves repeated with odd ids: empty, only hyphens, ending in `-2`, or with line breaks and emoji. Each gave the same shape and dropped the same parts.
- By hand, what other readers see after a save, and two or three saves in a row.
- Deep parts moved to the bottom of deep edits, and documents and edits of 3 million levels, in optimized and development builds. Each was saved or refused cleanly.
- JavaScript. 86 of the tests pass there, which is all that I ran. A built library saves 2,000 levels, as README.md says, and a result of 960,000 nodes.

### Bug: bold moves a choice that showed the reader nothing, and makes a word count stale
**Input.** In TICKET.md's notation, take `doc(p(a choice(chart plain) b) count)`. The fallback is empty, so a reader without chart just skips it. count is an unknown ignorable addition on p's content. The view is `doc(p(a b))`. Write it as `doc(p(bold(a) b))`.

**Right answer.** The save is lossless, with the chart still between a and b, as in `doc(p(bold(a) choice(chart plain) b) count)`. README.md says that "bold doesn't make a word count stale", and NOTES.md's rule 6 keeps a part that the edit didn't affect. If the fallback holds a node, the choice does stay there, and count is kept.

**What it did.** It saves `doc(p(choice(chart plain) bold(a) b))`, and says "count was dropped, because the content of p has changed". The reader changed no core data. The save did, by moving the chart.

| The original | Written as | Saves | Reported |
|-|-|-|-|
| `doc(p(a choice(chart plain) b))` | `doc(p(bold(a) b))` | `doc(p(choice(chart plain) bold(a) b))` | Nothing |
| `doc(p(bold(a) choice(chart plain) b) count)` | `doc(p(a b))` | `doc(p(choice(chart plain) a b))` | count |
| `doc(p(a comment choice(chart plain) b) count)` | `doc(p(a b comment))` | `doc(p(a b comment choice(chart plain)))` | count |
| `doc(choice1(chart1 plain1(a comment choice2(chart2 plain2) b)))` | `doc(a b comment)` | `doc(choice1(plain1(a b comment choice2(chart2 plain2))))` | chart1 |

The first row is called lossless, but a reader that knows chart used to see `a chart b`, and now sees `chart a b`. Taking the bold off in a later save doesn't bring it back. The last row only moves a comment, and README.md says that the other options "outlive edits to ignorable additions".

These places fit NOTES.md's rule that a hidden part follows an earlier sibling "or else goes first". So for such a choice, that rule conflicts with the promises above.

### More gaps for the owner to decide
README.md or NOTES.md allows each of these. As before, `secret` is an unknown divisible wrapper.

12. **Making a word bold sends its note to the start of the paragraph.** With note on a, `doc(p(a note b))` written as `doc(p(bold(a) b))` saves `doc(p(note bold(a) b))`, and is lossless. A footnote's mark would now come before its word. Likewise, with note on b, `doc(p(a b note) q(c))` written as `doc(p(a) q(b c))` leaves note after a.
13. **Joining two paragraphs or taking off a bold deletes a chart that has an empty fallback.** `doc(p(a) q(b choice(chart plain)))` written as `doc(p(a b))` drops the chart, and so does `doc(p(bold(a choice(chart plain) b)))` written as `doc(p(a b))`. It's reported, but the user never saw the chart, and nothing made it stale.
14. **Copying an option locks other readers out, in a save that's called lossless.** `doc(choice(table(a) plain(b)))` written as `doc(table(a) table2(a2))` saves table2 outside any choice, even with origins. A reader without table could open the original, and now gets `Unsupported`. Unlike gap 4, nothing is reported.
15. **Pieces never join again, so new text in a secret passage can be unmarked.** `doc(secret(a b))` written as `doc(a new b)` saves `doc(secret(a new b))`. But make a bold and then plain again, saving and reopening each time, and the same edit of the same view saves `doc(secret(a) new secret-2(b))`. Typed text has no origin to give.
16. **Deleting the first piece can unmark all the others.** Say secret depends on `:node("secret")`, and an earlier save made `doc(p(secret(a)) q(secret-2(b)))`. Reopened and written as `doc(p q(b))`, that drops secret-2 too, so b is no longer secret. Both are reported.

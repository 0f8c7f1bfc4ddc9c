# Notes

## Open questions about the spec
None.

## Rules that must always hold
1. Unless it's undone, a bulk edit reaches every matching record whose cataloger hadn't seen it, even one that was entered offline at the same time.
2. A bulk edit never touches a record that was entered by someone who had already seen it.
3. My hand correction is never overwritten by a bulk edit whose author hadn't seen it.
4. Nodes with the same operations hold identical text in every field, whatever order those arrived in.
5. What I do comes after everything that I had seen, on every node.
6. No operation that a node has accepted or shown is lost, whatever messages go missing and whenever it crashes. Once nodes can talk again, they all get it.
7. A field's trace, full or short, names the operation that really gave it its text.
8. Whether a record meets my bulk edit's condition never depends on a bulk edit that I hadn't seen.
9. A refused bulk edit or undo changes nothing on any node.
10. On a node that holds an undo, no text comes from the undone edit, whatever arrives later.
11. An undo never changes whether a record meets the condition of someone who hadn't seen that undo.
12. If I undo an edit straight after `edits` lists its records, just those records change, in that field alone, to the very texts that it showed.
13. Every operation that changed a field's text is in its short trace, in the order and words of the full trace.
14. The operations that a short trace lists and counts add up to those of the full trace.
15. `why` changes nothing.
16. A script with a misspelled line, such as one of README.md's slips in typing, runs no line.
17. Two scripts whose names and texts differ only in how their accents were typed print the same thing.

## Other rules
- The agreed order is by Lamport time. In a tie, the node that's listed first in `nodes` goes first.
- A bulk edit's condition is judged on the record as it would stand with only its entry, the hand corrections by anyone who hadn't seen the edit, and the bulk edits and undos that its author had seen, under these same rules. So an object that's moved out of Bombay by hand escapes a concurrent bulk edit of Bombay's objects, and one that's moved into Bombay gets it.
- A bulk edit changes one field. The edits that match make their changes in the agreed order, each to the text that the field has at its turn. So of two concurrent `set`s the later stands, two concurrent replacements both act even if they're the same, and concurrent edits that move shelf A to B, and B to A, swap them.
- A bulk edit's effect on a record can be withdrawn when a concurrent operation arrives: a correction can stop it or take the record out of its condition, and an earlier bulk edit can leave a replacement nothing to change.
- Anyone who holds a bulk edit can undo it. Hand corrections stand, and the other bulk edits each change the text that they now find. A field that only the undone edit gave a record is gone from it, but stays known.
- Concurrent undos of one edit act as one, and having seen any of them counts. An undo can't be undone, and making the edit again is a new edit.
- In every trace of its field, an undone edit's reason is "undone by", with the first undo in the agreed order, even for a record that it never reached. An undo has no row. A field that's gone from a record is only traced if it's named.
- `edits` counts or lists a record if its text would differ, were that one edit undone at that node now. So it leaves out a record that would only lose a blank field.
- The counts of `edits` are exact, even where that's slow because many replacements build on one another in every record.
- Of two concurrent hand corrections to one field, the later in the agreed order stands. A bulk edit that's concurrent with either of them leaves the field alone, even if its author had seen the one that stands.
- A trace names the last concurrent correction that stopped a bulk edit. It says that the correction "wins" if it has the star, and otherwise that it "stopped it".
- In a trace, a failed test quotes the text that it was judged on. "gave", and a replacement that finds nothing to change, quote the text at the edit's turn.
- For `why`, the entry goes first, and each operation finds the text that the rows above it in the full trace left. So of two concurrent corrections to the same text, it's the later that changed nothing. Giving blank text to a field that the record lacks changes nothing either.
- A row of a short trace may say "over the concurrent" of a correction that's left out.
- A correction protects its field even if it leaves the text as it was. Text that was only entered has no such protection.
- A field that a record lacks counts as blank, so `where place=` matches it and `set` adds it.
- Once composed, text is compared exactly, with no regard for words: replacing Siam also changes Siamese.
- A word is cut at its `=` or `~` before it's composed, so that sign never merges with a U+0338 after it to make ≠. The text that a replacement leaves isn't composed again.
- If a replacement contains what it replaces, any text that already reads that way is left alone, even where it overlaps itself. So replacing York with New York never gives New New York, replacing I with II leaves III, and making such a replacement twice is the same as once.
- A replacement that would change nothing traces as "no match", and never gets the star. A `set` or a correction gets it even if the text was already so.
- A node refuses a label that it has used, a correction to a record that it doesn't hold, and any action or trace while it's down. That stops the script, after what it has already printed.
- A node also refuses a bulk edit that tests an unknown field against blank (that is, empty) text, by `=` or `~`, and names the first such field. A field is known if the edit changes it, or if an operation that the node holds enters, corrects or bulk edits it, even with blank text or no effect. Being tested doesn't make it known. An edit from a peer is never refused for this.
- A node refuses an undo of an operation that it doesn't hold, that isn't a bulk edit, or that it already holds an undo of. `edits` is refused in the same way, and while the node is down, but may name an undone edit.
- Whitespace is what Unicode calls White_Space, so a CR with no LF after it is a slip, even at the script's end. A quote may open after any `=` or `~`, even one that's escaped or inside a text.
- An operation's name is a node's name, the word's last `#`, and a number from 1, which may have leading zeros. Any other word there makes a misspelled line, as does a number too large for a signed 64-bit integer.
- Names of nodes, labels and fields can't be empty, or have spaces, control characters or any of `=~/:*`. A field's name can't have `!`, `<` or `>` either. A line with such a name is misspelled.
- A `faults` line turns off the faults that it doesn't name. A percentage is at most 99, so that `settle` ends.
- An action that a power cut interrupts is reported, and the seed decides whether it was saved. The rest of an `enter coin*50` isn't entered, and the script goes on.
- `restart` calls off a `crash … after` that hasn't happened yet. Until then, that node has no random crashes.
- Records are listed by node, and then in the order that they were entered. Columns are in the order that fields first appear in those records: entered, then corrected, then bulk edited. Control characters in text print as U+FFFD. So do the invisible direction marks of Hebrew and Arabic in a trace, but a table leaves them out.
- A large run with random crashes may be slow. So may one in which a cataloger keeps testing a field while a backlog of edits to it arrives.

# Notes

## Open questions about the spec
None.

## Rules that must always hold
1. Unless it's undone, a bulk edit reaches every matching record whose cataloger hadn't seen it, even one that was entered offline at the same time.
2. A bulk edit never touches a record that was entered by someone who had already seen it.
3. My hand correction is never overwritten by a bulk edit whose author hadn't seen it.
4. Whether a record meets my bulk edit's condition never depends on a bulk edit or an undo that I hadn't seen.
5. Nodes with the same operations hold identical text in every field, whatever order those arrived in.
6. What I do comes after everything that I had seen, on every node.
7. No operation that a node has accepted or shown is lost, whatever messages go missing and whenever it crashes. Once nodes can talk again, they all get it.
8. On a node that holds an undo, no text comes from the undone edit, whatever arrives later.
9. If I undo an edit straight after `edits` lists its records, just those records change, in that field alone, to the very texts that it showed.
10. A field's trace, full or short, names the operation that really gave it its text.
11. A short trace lists every operation that changed the field's text, in the order and words of the full trace, and counts all that it leaves out.
12. Neither `why` nor a refused bulk edit or undo changes anything on any node.
13. A script with a misspelled line, such as one of README.md's slips in typing, runs no line.
14. Two scripts whose names and texts differ only in how their accents were typed print the same thing.

## Other rules
These are the ones that neither SPEC.md nor README.md gives.

### Bulk edits and corrections
- If two operations have the same Lamport time, the one whose node is listed first in `nodes` goes first in the agreed order.
- A condition counts the hand corrections of anyone who hadn't seen the edit. So an object that's moved out of Bombay by hand escapes a concurrent bulk edit of Bombay's objects, and one that's moved into Bombay gets it.
- A bulk edit can lose its effect on a record when a concurrent operation arrives: a correction can stop it or take the record out of its condition, and an earlier bulk edit can leave a replacement nothing to change.
- Of two concurrent hand corrections to one field, the later in the agreed order stands. A bulk edit that's concurrent with either of them leaves the field alone, even if its author had seen the one that stands.
- A correction protects its field even if it leaves the text as it was. Text that was only entered has no such protection.
- A field that a record lacks counts as blank (that is, empty), so `where place=` matches it and `set` adds it.
- Text is compared with no regard for words, so replacing Siam also changes Siamese.
- If a replacement contains what it replaces, any text that already reads that way is left alone, even where it overlaps itself. So replacing York with New York never gives New New York, replacing I with II leaves III, and making such a replacement twice is the same as once.

### Undoing
- A field that only an undone edit gave a record is gone from it, and is only traced if it's named.
- Concurrent undos of one edit act as one, and having seen any of them counts.
- The counts and lists of `edits` are exact, and go by text alone. So they leave out a record that would only lose a blank field.

### Traces
- A `set` or a correction gets the star even if the text was already so. A replacement that would change nothing never does, and traces as "no match".
- A failed test quotes the text that it was judged on. "gave", and a replacement that finds nothing to change, quote the text at the edit's turn.
- A trace names the last concurrent correction that stopped a bulk edit. It says that the correction "wins" if it has the star, and otherwise that it "stopped it".
- An undo has no row. The edit's reason is "undone by", with the first undo in the agreed order, even for a record that the edit never reached.
- In a short trace, an operation changed the text if it left it other than the rows above it in the full trace did. So of two concurrent corrections to the same text it's the later that changed nothing, and nor does giving blank text to a field that the record lacks. A row may say "over the concurrent" of a correction that's left out.

### Refusals
- The refusal of a test against blank text goes for `~` as well as `=`, and names the first unknown field. An operation that enters, corrects or bulk edits a field makes it known even if it has blank text, has no effect or is undone. An edit from a peer is never refused for this.
- `edits` is refused for an operation that the node doesn't hold or that isn't a bulk edit, but it may name an undone edit.

### Reading a script
- Names of nodes, labels and fields can't be empty, or have spaces, control characters or any of `=~/:*`. A line with such a name is misspelled.
- An operation's name is a node's name, the word's last `#`, and a number from 1, which may have leading zeros. Any other word there makes a misspelled line, as does a number too large for a signed 64-bit integer.
- Whitespace is what Unicode calls White_Space, so a CR with no LF after it is a slip, even at the script's end.
- A quote may open after any `=` or `~`, even one that's escaped or inside a text.
- A word is cut at its `=` or `~` before it's composed, so that sign never merges with a U+0338 after it to make ≠.

### Faults
- A `faults` line turns off the faults that it doesn't name. A percentage is at most 99, so that `settle` ends.
- An action that a power cut interrupts is reported, and the seed decides whether it was saved. The rest of an `enter coin*50` isn't entered, and the script goes on.
- `restart` calls off a `crash … after` that hasn't happened yet. Until then, that node has no random crashes.

### Printing
- Records are listed by node, and then in the order that they were entered. Columns are in the order that fields first appear in those records: entered, then corrected, then bulk edited.
- Control characters in text print as U+FFFD. So do the invisible direction marks of Hebrew and Arabic in a trace, but a table leaves them out.

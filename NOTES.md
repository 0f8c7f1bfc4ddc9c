# Notes

## Open questions about the spec
- **A concurrent correction to a field that the condition reads.** The spec only covers one to the field that the bulk edit changes. Here the condition is judged on the corrected text. So an object that's moved out of Bombay by hand escapes a concurrent bulk edit of Bombay's objects, and one that's moved into Bombay gets it.
- **Two overlapping bulk edits that are concurrent.** The spec asks only for a consistent order. Here they take turns, and the second is judged on what the first left. So of two renames of Bombay, the first stands, because the second no longer matches. That also holds if they change different fields: while Ann renames Bombay, Bo enters a coin and sets `coast=west where place=Bombay`. If Ann's edit goes first, the coin loses the coast that Bo had seen, and the order depends on how many operations each had made. And two catalogers who each replace 00 with 0 both see 1000 become 100, but end with 10. The alternative is to judge each edit without the concurrent ones, and let the later win where both write to one field.
- **Two concurrent hand corrections to one field.** The later in the agreed order stands. A bulk edit that's concurrent with either of them leaves the field alone, even if its author had seen the one that stands. So if Ann corrects a place to Poona, while Bo corrects it to Bombay and then renames Bombay to Mumbai, it can end as Bombay, which neither of them wanted. The alternatives are to let only the correction that stands stop a bulk edit (Mumbai), or to let the one that stops it stand (Poona).
- **A condition on a field that no record has.** It counts as blank, with no warning. So the misspelled `where plce=` matches every record, and so does `where place!=`, which tests a field called `place!`. The alternative is to refuse `!`, `<` and `>` in names, and to warn of a field that the node has never seen.

## Rules that must always hold
1. A bulk edit reaches every matching record whose cataloger hadn't seen it, even one that was entered offline at the same time.
2. A bulk edit never touches a record that was entered by someone who had already seen it.
3. My hand correction is never overwritten by a bulk edit whose author hadn't seen it.
4. Nodes with the same operations hold identical text in every field, whatever order those arrived in.
5. What I do comes after everything that I had seen, on every node.
6. No operation that a node has accepted or shown is lost, whatever messages go missing and whenever it crashes. Once nodes can talk again, they all get it.
7. A field's trace names the operation that really gave it its text.

## Other rules
- The agreed order is by Lamport time. In a tie, the node that's listed first in `nodes` goes first.
- A bulk edit changes one field. It's judged again whenever a concurrent operation arrives, so its effect on a record can be withdrawn.
- A bulk edit isn't judged on a correction by someone who had seen it. But that correction can change what an earlier bulk edit did, if it's concurrent with that one, and so still bring the record under the later edit or take it out.
- A correction protects its field even if it leaves the text as it was. Text that was only entered has no such protection.
- A field that a record lacks counts as blank, so `where place=` matches it and `set` adds it.
- Text is compared exactly, with no regard for words: replacing Siam also changes Siamese.
- If a replacement contains what it replaces, any text that already reads that way is left alone, even where it overlaps itself. So replacing York with New York never gives New New York, replacing I with II leaves III, and making such a replacement twice is the same as once.
- A replacement that would change nothing traces as "no match", and never gets the star. A `set` or a correction gets it even if the text was already so.
- A node refuses a label that it has used, a correction to a record that it doesn't hold, and any action or trace while it's down. That stops the script, after what it has already printed. A misspelled line stops it before anything runs.
- Names of nodes, labels and fields can't be empty, or have spaces, control characters or any of `=~/:*`.
- A `faults` line turns off the faults that it doesn't name. A percentage is at most 99, so that `settle` ends.
- An action that a power cut interrupts is reported, and the seed decides whether it was saved. The rest of an `enter coin*50` isn't entered, and the script goes on.
- `restart` calls off a `crash … after` that hasn't happened yet. Until then, that node has no random crashes.
- Records are listed by node, and then in the order that they were entered. Columns are in the order that fields first appear in those records: entered, then corrected, then bulk edited. Control characters in text print as U+FFFD. So do the invisible direction marks of Hebrew and Arabic in a trace, but a table leaves them out.

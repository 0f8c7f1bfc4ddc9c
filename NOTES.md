# Notes

## Open questions about the spec
- **A concurrent correction to a field that the condition reads.** The spec only covers one to the field that the bulk edit changes. Here the condition is judged on the corrected text. So an object that's moved out of Bombay by hand escapes a concurrent bulk edit of Bombay's objects, and one that's moved into Bombay gets it.
- **Two overlapping bulk edits that are concurrent.** The spec asks only for a consistent order. Here they take turns, and the second is judged on what the first left. So of two renames of Bombay, the first stands, because the second no longer matches.
- **Two concurrent hand corrections to one field.** The later in the agreed order stands. A bulk edit that's concurrent with either of them leaves the field alone, even if its author had seen the one that stands.

## Rules that must always hold
1. A bulk edit reaches every matching record whose cataloger hadn't seen it, even one that was entered offline at the same time.
2. A bulk edit never touches a record that was entered by someone who had already seen it.
3. My hand correction is never overwritten by a bulk edit whose author hadn't seen it.
4. Nodes with the same operations hold identical text in every field, whatever order those arrived in.
5. What I do comes after everything that I had seen, on every node.
6. Nothing that a node has accepted or shown is lost, whatever messages go missing and whenever it crashes. Once nodes can talk again, they all get it.
7. A field's trace names the operation that really gave it its text.

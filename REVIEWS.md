# Reviews

## 2027-01-07, at ab18a06
**No bug found.**

### What I tried
- About 300,000 random scripts, against a separate model written from NOTES.md. They had 1 to 4 nodes, splits, losses, crashes, corrections, overlapping replacements and undos. Every field's text, the operations and star in `trace` and `why`, and the counts of `why` and `edits` agreed.
- 5,000 runs with power cuts in the middle of entering and receiving records. No accepted entry was lost, and the nodes always agreed. `settle` also ended with every fault at 99%, and with the largest delay.
- Odd scripts: a byte order mark, CR LF, control characters, Persian, Japanese, emoji, `#` in a node's name, the largest numbers, a file cut short, a link, and the program's own output.
- 100,000 records with 100 to 200 bulk edits, on up to 50 nodes, with undos and chains of replacements, and 4,000 records with 4,000 renames. Each took seconds, apart from the run with crashes below.

### For the owner to decide
Each of these follows README.md or NOTES.md, but could hurt a user.

1. **`why` lists one operation that changed nothing, against the ticket.** If Ann and Bo both run `bulk set p=Mumbai where p=Bombay` at once, `why` lists both, and counts neither. The ticket leaves out the second "whatever the reason". It's listed because it has the star, which is the open question in NOTES.md. The words "full or short" in rule 7 were added along with `why`, and aren't the ticket's.
2. **Shell quoting can change a line without warning.** `ann: bulk set lot=No #5 where place=Goa` sets `lot` to "No" in every record, since the comment takes the `where` with it. `ann: enter v title=Ann's place=John's` enters the title "Anns place=Johns", and no place.
3. **One misspelling turns off the refusal of that misspelling for good.** After `bulk set plce=Goa` and its undo, no record has `plce`. Yet `bulk set status=unplaced where plce=` is accepted, and overwrites every record's status.
4. **Texts that look the same may not match.** `where place=Bogotá` misses a record whose accent was typed as a separate character. The trace then says `no match: place was "Bogotá"`.
5. **A full trace is held in memory.** On 100,000 records after 200 renames, `trace ann` took 4 GB and 12 seconds. `why ann` took 177 MB and 1 second.
6. **Many catalogers cost more than README.md says.** It gives "two or three times as long" for concurrent edits that test the field that they change. With 100 of those on 100,000 records, `show` took about 3 times as long from 20 nodes as from one, and about 10 times (6 seconds) from 50.

These are still so, and earlier tickets accepted them:
- Two concurrent `bulk replace 00 with 0 in price where price=1000` take 1000 to 10.
- A correction that itself lost still stops a concurrent rename, so the field can end as "Bombay".
- With `crash=5` on a bad network, 100,000 records take about a minute to settle.

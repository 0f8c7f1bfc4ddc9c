# Reviews

## 2027-01-07, at ab18a06
**No bug found.**

### What I tried
- About 300,000 random scripts, against a separate model written from NOTES.md. They had 1 to 4 nodes, splits, losses, crashes, corrections, overlapping replacements and undos. Every field's text, the operations and star in `trace` and `why`, and the counts of `why` and `edits` agreed.
- 5,000 runs with power cuts in the middle of entering and receiving records. No accepted entry was lost, and the nodes always agreed. `settle` also ended with every fault at 99%, and with the largest delay.
- Odd scripts: a byte order mark, CR LF, control characters, Persian, Japanese, emoji, `#` in a node's name, the largest numbers, a file cut short, a link, and the program's own output.
- 100,000 records with 100 to 200 bulk edits, on up to 50 nodes, with undos and chains of replacements, and 4,000 records with 4,000 renames. Each took seconds, apart from the run with crashes below.

### For the owner to decide
Each of these follows README.md or NOTES.md, but could hurt a user.

1. **`why` lists one operation that changed nothing, against the ticket.** If Ann and Bo both run `bulk set p=Mumbai where p=Bombay` at once, `why` lists both, and counts neither. The ticket leaves out the second "whatever the reason". It's listed because it has the star, which is the open question in NOTES.md. The words "full or short" in rule 7 were added along with `why`, and aren't the ticket's.
2. **Shell quoting can change a line without warning.** `ann: bulk set lot=No #5 where place=Goa` sets `lot` to "No" in every record, since the comment takes the `where` with it. `ann: enter v title=Ann's place=John's` enters the title "Anns place=Johns", and no place.
3. **One misspelling turns off the refusal of that misspelling for good.** After `bulk set plce=Goa` and its undo, no record has `plce`. Yet `bulk set status=unplaced where plce=` is accepted, and overwrites every record's status.
4. **Texts that look the same may not match.** `where place=Bogotá` misses a record whose accent was typed as a separate character. The trace then says `no match: place was "Bogotá"`.
5. **A full trace is held in memory.** On 100,000 records after 200 renames, `trace ann` took 4 GB and 12 seconds. `why ann` took 177 MB and 1 second.
6. **Many catalogers cost more than README.md says.** It gives "two or three times as long" for concurrent edits that test the field that they change. With 100 of those on 100,000 records, `show` took about 3 times as long from 20 nodes as from one, and about 10 times (6 seconds) from 50.

These are still so, and earlier tickets accepted them:
- Two concurrent `bulk replace 00 with 0 in price where price=1000` take 1000 to 10.
- A correction that itself lost still stops a concurrent rename, so the field can end as "Bombay".
- With `crash=5` on a bad network, 100,000 records take about a minute to settle.

## 2027-01-07, at 2e117e5
**One bug, of speed.** I saw no wrong answer, lost operation or panic.

### Bug: `edits` takes over a minute on replacements that have nothing to do with each other
**Input.** There are 100,000 records, each with a description that has 30 of 100 terms. One replacement for each term adds its number in a thesaurus. No replacement finds or alters another's text. Run what this Python prints, and then again with `show ann` as the last line:

    import random
    random.seed(1)
    words = ["".join(random.choices("aeinorst", k=10)) for _ in range(100)]
    print("nodes ann")
    for i in range(100000):
        print(f'ann: enter r{i} "t={" and the ".join(random.sample(words, 30))}"')
    for i, word in enumerate(words):
        print(f'ann: bulk replace {word} with "{word} ({i})" in t')
    print("edits ann")

**The right answer.** `edits ann` takes "up to about twice as long as `show ann`", says README.md, so about 15 seconds at most. The ticket for undo asked for "about as long as `show`" at just this size. The one exception in README.md, NOTES.md and the ticket for `why` is for replacements that build on one another, and these don't.

**What it did.** It took about 80 seconds, and `show ann` took 7. The counts were right. It's also over the limit with fewer terms, and where each term is replaced outright, by `W{i}X`. These are seconds for the whole script, in two runs:

| Terms in a record | Replaced with | `show ann` | `edits ann` |
|-|-|-|-|
| 30 | `{word} ({i})` | 7.4, 6.7 | 85.8, 75.7 |
| 30 | `W{i}X` | 3.2, 2.9 | 14.9, 14.6 |
| 10 | `{word} ({i})` | 2.4, 1.9 | 7.2, 6.8 |
| 5 | `{word} ({i})` | 1.9, 1.5 | 2.7, 3.4 |

### What I tried
The last review compared answers with a model, so I looked at other shapes of large input, and at slips in typing.
- Long descriptions with unrelated replacements, 100,000 hand corrections, 20,000 operations on one field, a 4 MB text, 300 fields, 300 nodes, a partition of up to 100 nodes, and `delay=1000`.
- Two cases that README.md calls slow. Undoing 2,000 edits last first, on 1,000 records, took 7 seconds. Testing a field 100 times while 2,000 edits to it arrived took under 1.
- 1,000 random scripts with faults. The same seed gave the same output, and putting `show`, `edits`, `why` and `trace` between the lines changed nothing after them.
- Mistyped tests, no-break and zero-width spaces, `$'…'` escapes, a field called `record`, odd options, and closed input and output.

### For the owner to decide
1. **Some slips in a condition still match nothing, without warning.** `where place==Bombay` looks for the text "=Bombay", and `where place~=Bom` for "=Bom". Curly quotes become part of the text. `where year<=1950` was made a misspelled line for the same harm.
2. **No-break spaces can swallow a condition.** If `bulk set note=x where place=Bombay` is pasted with one on each side of `where`, every record's note becomes "x where place=Bombay".
3. **Tracing records one at a time is slow in a large catalog.** With 100,000 records and 200 renames, 1,000 lines like `why ann ann/coin-7 place` took 43 seconds. `why ann`, for all the records, took 1.4.
4. **With very many nodes, the time to settle depends on which are split off.** With `nodes n1` to `n100`, `partition n99 n100`, `n100: enter coin*100000 place=Bombay` and `settle` took 202 seconds. The same with n1 and n2 took 7. With 50 nodes it was 15 seconds against 1, and with 30 it was 2 at most. I didn't count this as a bug, since it takes so many nodes.

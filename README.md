# bulk-edits

This program shows how several people can each keep a copy of a museum's catalog, and still correct it in bulk. Say that Ann renames Bombay to Mumbai in every record, while Bo is offline entering more objects from Bombay. An ordinary search and replace would miss Bo's objects. Here, Ann's edit reaches them as soon as the two copies meet. It leaves alone anything that Bo corrected by hand in the meantime, and anything that he enters once he has seen the rename.

The program is a simulation. You write a script that says what each cataloger does, and when the network or the power fails. It runs the script, prints the catalogs, and explains how each field got its text. It saves nothing.

## Running a script
This script is in examples/rename.txt. Each copy of the catalog is called a node, and `settle` lets the nodes catch up with one another.

    nodes ann bo
    ann: enter vase place=Bombay
    ann: enter jar place=Bombay
    settle

    # Ann renames Bombay while Bo works offline.
    offline bo
    ann: bulk set place=Mumbai where place=Bombay
    bo: enter coin place=Bombay
    bo: correct ann/jar place=Poona
    online bo
    settle

    # Bo has now seen the rename, and means the old name.
    bo: enter map place=Bombay
    settle
    show
    trace ann bo/coin place

Build the program, and run the script:

    stet build
    tmp/main examples/rename.txt

The script prints:

    settled at tick 2 (so far 6 messages, 0 lost, 0 crashes)

    settled at tick 4 (so far 14 messages, 0 lost, 0 crashes)

    settled at tick 6 (so far 20 messages, 0 lost, 0 crashes)

    catalog at ann, bo (6 operations)
    record    place
    ann/vase  Mumbai
    ann/jar   Poona
    bo/coin   Mumbai
    bo/map    Bombay

    trace at ann
    bo/coin place = "Mumbai"
        bo#1   entered "Bombay"
      * ann#3  bulk set place="Mumbai" where place="Bombay"
                 gave "Mumbai", though ann hadn't seen this record

The rename reached Bo's coin, though Ann had never seen it. It didn't overwrite his correction to the jar, and it didn't touch the map that he entered afterward.

Each thing that a cataloger does is called an operation, and `ann#3` is Ann's third. A trace lists the operations that were aimed at a field, and its star marks the one that the text comes from.

If you name no file, the program reads the script from standard input. examples/museum.txt tells a longer story, with lost messages and crashes. The option `--seed 7` chooses which messages are lost and when nodes crash, and the same seed always gives the same run.

The program exits with 1 for a line that's misspelled or refused, with 2 if the script or the options can't be read, and with 3 if output was lost.

## The lines of a script
Words are quoted as in a shell, and a `#` at a word's start begins a comment, except as "Slips in typing" says. Messages only move during `wait` and `settle`.

| Line | What it does |
|-|-|
| `nodes ann bo cy` | Names the nodes. It comes first. |
| `ann: enter vase title="Blue vase" place=Bombay` | Enters the record `ann/vase`. |
| `bo: enter coin*50 place=Bombay` | Enters `bo/coin-1` to `bo/coin-50`. |
| `ann: correct ann/vase place=Poona` | Corrects one field by hand. |
| `ann: bulk set place=Mumbai where place=Bombay` | Sets a field of each matching record. |
| `ann: bulk replace Siam with Thailand in title where place=Goa and title~map` | Replaces text inside a field. `=` tests the whole text, and `~` any part. With no `where`, every record matches. |
| `ann: undo bo#3` | Undoes a bulk edit, whoever made it. |
| `faults loss=30 duplicate=10 delay=3 crash=5` | Sets the percentage of messages that are lost or repeated, their most extra ticks of delay, and each node's percent chance of a crash and restart in each tick. |
| `offline bo cy` | Cuts each of these off from every other node. |
| `partition bo cy` | Cuts these off from the rest, but not from each other. |
| `online bo cy` | Brings them back. |
| `crash bo`, `crash bo after 20` | Cuts a node's power now, or in the write that follows its next 20. |
| `restart bo` | Starts it again from its disk. |
| `wait 10` | Runs that many ticks. |
| `settle` | Runs until all the nodes that can reach each other hold the same operations. |
| `show`, `show bo` | Prints the catalog of every node, or of one. Nodes that agree share a table. |
| `trace ann`, `trace ann bo/coin-1`, `trace ann bo/coin-1 place` | Traces each field that a node holds, or one record, or one field. |
| `why ann`, `why ann bo/coin-1`, `why ann bo/coin-1 place` | Prints a short trace of the same fields, without the operations that changed nothing. |
| `edits ann`, `edits ann bo#3` | Lists a node's bulk edits, with how many records undoing each would change, or one edit with those records. |

Every name and text is taken in Unicode's composed form (NFC), and printed so. So `where place=Bogotá` matches however either accent was typed, and `replace Bogota` finds nothing in that text. Apart from that, text is compared exactly.

A node refuses these lines, and a refusal stops the script after what it has already printed:
- It refuses any action, trace or `edits` while it's down.
- It refuses to enter a label that it has used, and to correct or trace a record that it doesn't hold.
- It refuses a bulk edit that tests a field against blank text, as in `where plce=`, unless that edit changes the field or the node holds an operation that enters, corrects or bulk edits it.
- It refuses to undo an operation that it doesn't hold, that isn't a bulk edit, or that's already undone there.

## Slips in typing
A misspelled line stops the script before anything runs, with the line's number. These rules make a line misspelled where a slip would otherwise change its meaning, and their messages say how to mend it. A character that's inside quotes, escaped by a backslash, or in a permitted comment is never the slip.

| Rule | Misspelled | Mended |
|-|-|-|
| A quote (`'`, `"` or `$'`) may open only at a word's start or straight after `=` or `~`, and must close at the word's end. | `place=Xi'an` | `place="Xi'an"` or `place=Xi\'an` |
| A line that enters, corrects or bulk edits can't end in a comment. Other lines can. | `lot=No #5` | `lot="No #5"` |
| The only whitespace in a line is a plain space or a tab. It may end in LF or CR LF. | a no-break space beside `where` | a plain space |
| A test's text can't begin with `=` or `~`. Entering or setting `date=~1900` is allowed. | `where place==Goa`, `where date=~1900` | `where place=Goa`, `where date="~1900"` |
| No line can have a curly double quote. Curly apostrophes are plain letters. | `place=“Goa”` | `place="Goa"` |

A field's name can't have `!`, `<` or `>`, so `where place!=` and `where year<=1950` are misspelled too. "Limits" lists the slips that no rule catches.

## Bulk edits made at the same time
Two operations are concurrent if neither's author had seen the other. All nodes put the operations in one agreed order, in which each comes after all that its author had seen.

A condition ignores the bulk edits that its author hadn't seen, so Bo's `bulk set coast=west where place=Bombay` still works while Ann renames Bombay. The edits that match then make their changes in the agreed order, each to the text that it finds. So of two `set`s of one field, the later stands.

## Undoing a bulk edit
`edits ann ann#4` shows what `ann: undo ann#4` would change, and changes nothing itself:

    edits at ann
    ann#4  bulk replace "Siam" with "Thailand" in title
             undoing it would change 1 record
    record   now                if undone
    ann/cat  "Thailandese cat"  "Siamese cat"

An undo is an operation like any other, and anyone who holds the edit can make it. On a node that holds it, the edit changes no record, even one that arrives later, and traces say `undone by ann#6`. Hand corrections stand, and the other bulk edits each change the text that they now find.

A condition is judged without an undone edit just if its author had seen an undo of it. So if Bo, seeing Ann's rename, sets `coast=west where place=Mumbai`, his coast survives her undo. He can undo his own edit too.

An undo can't be undone. To bring an edit back, make it again.

## A short trace
After 200 renames of places, `why ann bo/coin place` prints:

    short trace at ann
    bo/coin place = "Mumbai"
        bo#1     entered "Bombay"
      * ann#200  bulk set place="Mumbai" where place="Bombay"
                   gave "Mumbai", though ann hadn't seen this record
        and 199 more that changed nothing

It lists the entry, and each hand correction or bulk edit that changed the text at its turn, even if that was later overwritten. The rest are counted. **The starred row is always listed, and isn't counted,** even if it's a `set` or a correction that found the text already so, since that's the operation that the text comes from.

## Limits

### A replacement that's made twice
Two concurrent replacements both act, even if they're the same. If two catalogers each run `bulk replace 00 with 0 in price`, each sees 1000 become 100, but it ends as 10. Adding `where price=1000` doesn't prevent that, but `bulk set price=100 where price=1000` is safe to repeat.

### Slips that can't be caught
- Two apostrophes that happen to be where quotes may go. `bulk set era='20s where maker=Jones'` gives every record the era "20s where maker=Jones". A closing quote that's typed after the condition swallows it too.
- A condition that's joined to the text by something that isn't whitespace, such as a zero-width space (U+200B), or by escaped spaces.
- A backslash that isn't quoted, which is dropped. `path=C:\scans` gives "C:scans", so write `path='C:\scans'`.
- Anything inside quotes. `where "place==Goa"` looks for "=Goa", and a no-break space in `"Old Goa"` doesn't match a plain one.
- Other marks used as quotes. In `where place=‘Goa’` or `where place=«Goa»` they're part of the text, as is the `>` in `where year=>1950`.
- A misspelled text or field in a test, the wrong case, or a look-alike such as `’` for `'` or a Cyrillic letter for a Latin one. These match nothing.
- A replacement that puts a lone accent after a letter. Its result isn't composed, so it won't match the single letter.

After such a slip, `edits` shows how many records a bulk edit accounts for, and `undo` takes it back.

### Speed and memory
A script with 100,000 records and 100 bulk edits usually takes a few seconds on three nodes, even on a bad network. The cases below cost more. The times are rough, and are for 100,000 records unless they say otherwise.

- **Many nodes edit one field.** Concurrent edits that test the field that they change get slower with each node that makes them. With 100 of them, `show` took 0.8 seconds if they came from one node, 2.4 from 20, and 8.5 from 50. Each node also keeps its own copy of every operation, so 50 nodes took about 3 GB.
- **A full trace is held in memory.** After 200 renames, `trace ann` took 8 seconds and 4.2 GB. `why ann` took under a second, but it costs about as much as `trace` if it has nothing to leave out.
- **Each `show`, `trace`, `why` or `edits` goes through all of a node's operations,** even if it names one record. After the same renames, 1,000 one-record `why` lines took 10 seconds.
- **With many nodes, `settle` depends on which are split off.** With 50 nodes, it took 13 seconds if the last two were split off, and 1 if the first two were.
- **Each crash reads the node's whole disk again.** With `crash=5`, a run of a few seconds took from half a minute to several minutes.
- **A condition may have to replay earlier edits.** That happens if a cataloger keeps testing a field while a backlog of edits to it arrives, or while its edits are undone, last first. Undoing 2,000 edits in that way, with a test after each, took 20 seconds on just 1,000 records.
- **`edits ann` can take two or three times as long as `show ann`,** even if no replacement finds or alters another's text. It's far slower if many replacements build on one another. With 100 of those in each of many different texts, it has taken 50 times as long as `show`, and with 20,000 in a single text it took 8 seconds. Naming one edit avoids that cost.

## What's proved and what's only tested
The proofs begin once a line has been read, and end before anything is printed. They say nothing of a run that panics or runs out of memory.

These are proved, for any operations:
- **Nodes agree.** Nodes with the same operations list the same records, each once, with identical text in every field.
- **A bulk edit reaches the right records.** In the agreed order, it changes the text that it finds just if the record meets its condition, whoever entered the record hadn't seen the edit, the field has no concurrent hand correction, and the node holds no undo of the edit.
- **A condition ignores the bulk edits and undos that its author hadn't seen.** This assumes that whoever has seen an operation has seen all that its author had, which is only tested once operations have passed between nodes.
- **A hand correction stands.** It only gives way to a correction that's later in the agreed order, or to a bulk edit whose author had seen it.
- **The star is right.** It goes to the operation that the field's text comes from. Of the operations that are found for a field, `why` keeps just those that changed its text or have the star, in the same order.
- **A preview comes true.** If you undo an edit straight after `edits` lists its records, just those records change, in that field alone, from and to the texts that were listed.
- **Nothing that's saved is lost.** A node saves each operation before it shows or sends it, nothing ever leaves its disk, and a restart brings back just what's there. A peer that's behind, and asks, is sent something that it can use.
- **A refusal changes nothing.** A node refuses an entry, a correction, a bulk edit or an undo just for the reasons above, and then nothing changes. Nor does `trace` or `why` change anything, and no line of a script runs if reading it found a mistake.

One rule is checked at run time, and the agreed order rests on it. Before a node adds an operation, it checks that it holds all that the author had seen, and that the operation comes later. It drops a peer's operation that fails this, and panics at one from its own disk.

The rest is only tested, much of it by comparing random runs with a slow, plain model:
- The tests check that all nodes catch up in the end, despite losses, repeats, delays, splits and power cuts, and that no two records get the same name.
- They check how a script is read, including its names, slips and accents.
- They check all that's printed, including the order of rows and columns, the operations and reasons in a trace, the counts that `why` and `edits` give, and that `edits` finds the edit that you name.
- They check the finer rules in NOTES.md, such as which node goes first in a tie, that a replacement never gives New New York, and that a field which only an undone edit gave a record is gone.

src/rules.stet says exactly what a condition, `set` and `replace` mean. The code could share a mistake with that file, so src/promises.stet proves the main promises in other terms too. `stet prove --list-claims` lists every claim.

## Working on the code
Each operation has a version vector, which says what its author had seen, and a Lamport time, which gives the agreed order. NOTES.md has the rules that must always hold, and those for the cases that the spec leaves open.

| In src/ | What it does |
|-|-|
| script.stet, spelling.stet, word.stet | These read a script, refuse its slips and compose its text. |
| session.stet, cluster.stet, network.stet | These run its lines on simulated machines. |
| node.stet, log.stet | A node saves its operations, and asks one peer in each tick for what it lacks. |
| catalog.stet, record.stet | A record is worked out from its entry, its hand corrections, and then each bulk edit in order. |
| history.stet | It works out a tested field without the edits and undos that the test's author hadn't seen. |
| preview.stet, counts.stet | The first lists what undoing one edit would change. The second counts that for every edit, and explains its shortcuts. |
| report.stet, trace.stet, edits.stet | These print a catalog, a trace and a list of edits, in the words of wording.stet. |
| end_to_end/ | These tests run whole scripts, with a file for each subject. |
| model.tests, printout.tests, rehearsal.tests | These are the tests' model, which calls nothing in the program. |

A change has to pass `stet prove --thorough` and `stet test --thorough --scripts`. The second also runs the scripts in test/, which try the built program, mostly on large inputs.

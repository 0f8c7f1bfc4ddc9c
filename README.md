# bulk-edits

Replicas of a museum catalog, in which a bulk edit is a standing operation. It carries its condition, its change and a record of what its author had seen, so it also reaches matching records that were entered elsewhere at the same time. This command runs several nodes on a simulated network, prints their catalogs, and traces how each field got its text.

    stet build
    tmp/main examples/museum.txt
    tmp/main --seed 7 < examples/museum.txt

In that example, Ann renames Bombay while Bo is offline, entering coins and correcting a jar. Cy enters a map after seeing the rename. The seed changes which messages are lost and when nodes crash. The output includes:

    catalog at ann, bo, cy (8 operations)
    record     title        place
    ann/vase   Blue vase    Mumbai
    ann/jar    Spice jar    Poona
    bo/coin-1  Rupee        Mumbai
    bo/coin-2  Rupee        Mumbai
    bo/coin-3  Rupee        Mumbai
    cy/map     Map of 1909  Bombay

    trace at cy
    bo/coin-1 place = "Mumbai"
        bo#1   entered "Bombay"
      * ann#3  bulk set place="Mumbai" where place="Bombay"
                 gave "Mumbai", though ann hadn't seen this record

`ann#3` is Ann's third operation, and the star marks the one that the text comes from.

## Scripts
Words are quoted as in a shell, and a `#` at a word's start begins a comment, within the limits under "Slips in typing". Messages only move during `wait` and `settle`.

| Line | What it does |
|-|-|
| `nodes ann bo cy` | Names the nodes. It comes first. |
| `ann: enter vase title="Blue vase" place=Bombay` | Enters the record `ann/vase`. |
| `bo: enter coin*50 place=Bombay` | Enters `bo/coin-1` to `bo/coin-50`. |
| `ann: correct ann/vase place=Poona` | Corrects one field by hand. |
| `ann: bulk set place=Mumbai where place=Bombay` | Sets a field of each matching record. |
| `ann: bulk replace Siam with Thailand in title where place=Goa and title~map` | Replaces text inside a field. `=` tests the whole text, and `~` any part. With no `where`, every record matches. |
| `ann: undo bo#3` | Undoes a bulk edit, whoever made it. |
| `faults loss=30 duplicate=10 delay=3 crash=5` | Sets the percentage of messages that are lost or repeated, their most extra ticks of delay, and each node's percent chance of a crash and restart in each tick. |
| `offline bo cy` | Cuts each of these off from every other node. |
| `partition bo cy` | Cuts these off from the rest, but not from each other. |
| `online bo cy` | Brings them back. |
| `crash bo`, `crash bo after 20` | Cuts a node's power now, or in the write that follows its next 20. |
| `restart bo` | Starts it again from its disk. |
| `wait 10` | Runs that many ticks. |
| `settle` | Runs until all the nodes that can reach each other hold the same operations. |
| `show`, `show bo` | Prints the catalog of every node, or of one. Nodes that agree share a table. |
| `trace ann`, `trace ann bo/coin-1`, `trace ann bo/coin-1 place` | Traces each field that a node holds, or one record, or one field. |
| `why ann`, `why ann bo/coin-1`, `why ann bo/coin-1 place` | Prints a short trace of the same fields, without the operations that changed nothing. |
| `edits ann`, `edits ann bo#3` | Lists a node's bulk edits, with how many records undoing each would change, or one edit with those records. |

A field's name can't have `!`, `<` or `>`, so `where place!=` and `where year<=1950` are misspelled lines. A node refuses a bulk edit that tests a field against blank text, as in `where plce=`, unless that edit changes the field or the node holds an operation that enters, corrects or bulk edits it.

Every name and text is taken in Unicode's composed form (NFC), and printed so. So `where place=Bogotá` matches however either accent was typed, and `replace Bogota` finds nothing in that text.

A node refuses a label that it has used, a correction to a record that it doesn't hold, and any action, trace or `edits` while it's down. A refusal stops the script, after what it has already printed.

It exits with 1 for a line that's wrong or refused, with 2 if the script or the options can't be read, and with 3 if output was lost.

## Slips in typing
A misspelled line stops the script before anything runs, with the line's number. These rules make a line misspelled where a slip would otherwise change its meaning, and their messages say how to mend it. A character that's inside quotes, escaped by a backslash, or in a permitted comment is never the slip.

| Rule | Misspelled | Mended |
|-|-|-|
| A quote (`'`, `"` or `$'`) may open only at a word's start or straight after `=` or `~`, and must close at the word's end. | `place=Xi'an` | `place="Xi'an"` or `place=Xi\'an` |
| A line that enters, corrects or bulk edits can't end in a comment. Other lines can. | `lot=No #5` | `lot="No #5"` |
| The only whitespace in a line is a plain space or a tab. It may end in LF or CR LF. | a no-break space beside `where` | a plain space |
| A test's text can't begin with `=` or `~`. Entering or setting `date=~1900` is allowed. | `where place==Goa`, `where date=~1900` | `where place=Goa`, `where date="~1900"` |
| No line can have a curly double quote. Curly apostrophes are plain letters. | `place=“Goa”` | `place="Goa"` |

**Slips that these can't catch:**
- Two apostrophes that happen to be where quotes may go. `bulk set era='20s where maker=Jones'` gives every record the era "20s where maker=Jones". A closing quote that's typed after the condition swallows it too.
- A condition that's joined to the text by something that isn't whitespace, such as a zero-width space (U+200B), or by escaped spaces.
- Anything inside quotes. `where "place==Goa"` looks for "=Goa", and a no-break space in `"Old Goa"` doesn't match a plain one.
- Other marks used as quotes. In `where place=‘Goa’` or `where place=«Goa»` they're part of the text, as is the `>` in `where year=>1950`.
- A misspelled text or field in a test, the wrong case, or a look-alike such as `’` for `'` or a Cyrillic letter for a Latin one. These match nothing.
- A replacement that puts a lone accent after a letter. Its result isn't composed, so it won't match the single letter.

`edits` shows how many records a bulk edit accounts for, and `undo` takes it back.

## A short trace
After 200 renames of places, `why ann bo/coin place` prints:

    short trace at ann
    bo/coin place = "Mumbai"
        bo#1     entered "Bombay"
      * ann#200  bulk set place="Mumbai" where place="Bombay"
                   gave "Mumbai", though ann hadn't seen this record
        and 199 more that changed nothing

It lists the entry, and each hand correction or bulk edit that changed the text at its turn, even if that was later overwritten. The rest are counted. **The starred row is always listed, and isn't counted,** even if it's a `set` or a correction that found the text already so, since that's the operation that the text comes from.

## Bulk edits made at the same time
A condition ignores the bulk edits that its author hadn't seen, so Bo's `bulk set coast=west where place=Bombay` still works while Ann renames Bombay. The edits that match then make their changes in the agreed order, each to the text that it finds. So of two `set`s of one field, the later stands.

**A limit:** two concurrent replacements both act, even if they're the same. If two catalogers each run `bulk replace 00 with 0 in price`, each sees 1000 become 100, but it ends as 10. Adding `where price=1000` doesn't prevent that, but `bulk set price=100 where price=1000` is safe to repeat.

## Undoing a bulk edit
`edits ann ann#4` shows what `ann: undo ann#4` would change, and changes nothing itself:

    edits at ann
    ann#4  bulk replace "Siam" with "Thailand" in title
             undoing it would change 1 record
    record   now                if undone
    ann/cat  "Thailandese cat"  "Siamese cat"

An undo is an operation like any other. On a node that holds it, the edit changes no record, even one that arrives later, and traces say `undone by ann#6`. Hand corrections stand, and the other bulk edits each change the text that they now find.

A condition is judged without an undone edit just if its author had seen an undo of it. So if Bo, seeing Ann's rename, sets `coast=west where place=Mumbai`, his coast survives her undo. He can undo his own edit too.

A node refuses to undo an operation that it doesn't hold, that isn't a bulk edit, or that's already undone there. To bring an edit back, make it again.

## How it works
Each operation has a version vector, which says what its author had seen, and a Lamport time, which gives all nodes one order. A node saves an operation before it shows or sends it, and asks one peer in each tick for what it lacks (src/node.stet). A record is worked out from its entry, its hand corrections, and then each bulk edit in that order (src/record.stet). To judge a condition, it works out the tested field without the edits and undos that its author hadn't seen (src/history.stet). To preview an undo, it replays that one field without the edit (src/preview.stet). NOTES.md has the rules for the cases that the spec leaves open.

100,000 records and 100 bulk edits take about 5 seconds. Each crash replays the node's whole journal, so the same run with `crash=5` takes minutes. Concurrent bulk edits that test the very field that they all change take two or three times as long as others. It's more if a cataloger keeps testing that field while a backlog of edits to it arrives, since each such test replays the edits that come after the newly arrived ones. Undoing thousands of such edits, last first, is slow too.

`why` takes about as long as `trace` if it leaves nothing out, and about a tenth as long if it leaves out nearly everything.

`edits ann` takes up to about twice as long as `show ann`. On replacements that don't find or alter one another's text, it has taken from 1.3 to 2.6 times as long, the most where nothing separates the terms. There's one exception. If the records' texts all differ, and each is changed by most of 100 replacements that act on one another's text, each of those may have to be left out in turn (src/lasting.stet and src/footprints.stet say when not). That has taken 50 times as long. So too for a single text that 20,000 replacements change, each building on the last, which took 7 seconds. Naming one edit never has that cost.

## What's proved
The proofs start once a script's line has been read, and stop before anything is printed. They say nothing of a run that panics or runs out of memory. Below, "later" means later in the agreed order, which also ranks operations that were made at the same time.

**A script** (src/main.stet):
- None of its lines runs if reading it found a mistake. Finding the mistakes is only tested.

**The catalog,** on any node, whatever operations it holds (src/catalog.stet):
- It lists each record that was entered, once, and no others.
- Nodes with the same operations list the same records, with identical text in every field. That they all get those operations in the end is only tested.
- The agreed order has each operation once, after all that its author had seen. That rests on a check at run time (below).
- Every bulk edit gets its turn at every record, in that order. It changes the text that it finds just if the record meets its condition, whoever entered the record hadn't seen the edit, the field has no concurrent hand correction, and the node holds no undo of the edit.

The last of those is proved against src/rules.stet, which says exactly what a condition, `set` and `replace` mean. The code could share a mistake with that file, so src/promises.stet also proves these, in other terms:
- A bulk edit changes a record that matched as it was entered, if its cataloger hadn't seen the edit, it isn't undone, and nothing else was aimed at the fields that it tests or changes. A bulk edit that its author hadn't seen can't prevent that, unless it changes the same field.
- A condition is judged on just the record's entry, the corrections by those who hadn't seen the edit, and the bulk edits and undos that its author had seen. This assumes that whoever has seen an operation has seen all that its author had. That's proved when a node makes an operation, but only tested once operations have passed between nodes.
- The last operation to write a field is never a bulk edit that's undone, or one that the record's cataloger had seen before entering it.
- A hand correction only gives way to a later correction, which may be a concurrent one, or to a bulk edit whose author had seen it.
- A trace's star goes to the record's entry, or to a correction or bulk edit of that field. Unless that's a replacement, it spells out the very text that the field has.

**Undoing** (src/preview.stet):
- If you undo an edit straight after `edits` lists its records, just those records change, in that field alone, from and to the texts that were listed. Finding the edit by its name, listing each record once and in order, and the counts are only tested.

**Short traces** (src/events.stet, src/session.stet):
- Of the operations that are found for a field, `why` keeps just those that changed its text or have the star, in the same order. Finding those operations and the text that each wrote, and counting the rest, are only tested.
- Neither `why` nor `trace` changes any node, disk or message, even when it's refused.

**A node** (src/node.stet, src/cluster.stet):
- It refuses an action just if the node is down, the label is taken, it doesn't hold the record, a bulk edit tests an unknown field against blank text, or an undo names anything but a bulk edit that it holds and that isn't undone there. A refused action changes no node, disk or message.
- Unless the power fails, it saves any other action under its own name, with an exact record of what it had seen.
- It saves each operation before it shows or sends it, and nothing ever leaves its disk. After a restart, it holds just what its disk does.
- It only sends operations that it holds, and saves a peer's just as they arrived. That the simulated network doesn't alter them on the way is only tested.
- When a peer that's behind asks, it replies with at least one operation that the peer lacks and can add at once.

## What's checked at run time
- Each time that a node adds an operation, it checks that it holds all that the author had seen, and that the operation's time is later. It drops a peer's operation that fails this, and panics at one from its own disk.

## What's only tested
- That all nodes catch up in the end, under random losses, repeats, delays, splits and power cuts, that those faults really happen, and that a restart passes the check above.
- That no two entries in a log have the same name. Only the refusal at the node that enters one is proved.
- That a node takes a peer's bulk edit whatever fields it tests, and a peer's undo of an edit that's already undone.
- The counts that `edits` gives when no edit is named, which take shortcuts. They're compared with the model's, with the proved lists, and with leaving each edit out in turn.
- That a field which only an undone edit gave a record is gone from its row, and which undo a trace names.
- Reading scripts, with the rules for names, slips in typing and accents, and printing tables and traces, full or short, with the reason that a trace gives for each operation, the text that it quotes, and when it says "wins". Random scripts are run through `main`, and what they print, apart from `settle`'s line, is compared with a plain model's (src/model.tests, src/printout.tests, src/rehearsal.tests).
- That the rule for `replace` really avoids New New York, even when the replacement is made twice, which node goes first in a tie, and the order of rows and columns.

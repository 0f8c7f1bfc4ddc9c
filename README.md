# bulk-edits

Replicas of a museum catalog, in which a bulk edit is a standing operation. It carries its condition, its change and a record of what its author had seen, so it also reaches matching records that were entered elsewhere at the same time. This command runs several nodes on a simulated network, prints their catalogs, and traces how each field got its text.

    stet build
    tmp/main examples/museum.txt
    tmp/main --seed 7 < examples/museum.txt

In that example, Ann renames Bombay while Bo is offline, entering coins and correcting a jar. Cy enters a map after seeing the rename. The seed changes which messages are lost and when nodes crash. The output includes:

    catalog at ann, bo, cy (8 operations)
    record     title        place
    ann/vase   Blue vase    Mumbai
    ann/jar    Spice jar    Poona
    bo/coin-1  Rupee        Mumbai
    bo/coin-2  Rupee        Mumbai
    bo/coin-3  Rupee        Mumbai
    cy/map     Map of 1909  Bombay

    trace at cy
    bo/coin-1 place = "Mumbai"
        bo#1   entered "Bombay"
      * ann#3  bulk set place="Mumbai" where place="Bombay"
                 gave "Mumbai", though ann hadn't seen this record

`ann#3` is Ann's third operation, and the star marks the one that the text comes from.

## Scripts
Words are quoted as in a shell, and `#` begins a comment. Messages only move during `wait` and `settle`.

| Line | What it does |
|-|-|
| `nodes ann bo cy` | Names the nodes. It comes first. |
| `ann: enter vase title="Blue vase" place=Bombay` | Enters the record `ann/vase`. |
| `bo: enter coin*50 place=Bombay` | Enters `bo/coin-1` to `bo/coin-50`. |
| `ann: correct ann/vase place=Poona` | Corrects one field by hand. |
| `ann: bulk set place=Mumbai where place=Bombay` | Sets a field of each matching record. |
| `ann: bulk replace Siam with Thailand in title where place=Goa and title~map` | Replaces text inside a field. `=` tests the whole text, and `~` any part. With no `where`, every record matches. |
| `faults loss=30 duplicate=10 delay=3 crash=5` | Sets the percentage of messages that are lost or repeated, their most extra ticks of delay, and each node's percent chance of a crash and restart in each tick. |
| `offline bo cy` | Cuts each of these off from every other node. |
| `partition bo cy` | Cuts these off from the rest, but not from each other. |
| `online bo cy` | Brings them back. |
| `crash bo`, `crash bo after 20` | Cuts a node's power now, or in the write that follows its next 20. |
| `restart bo` | Starts it again from its disk. |
| `wait 10` | Runs that many ticks. |
| `settle` | Runs until all the nodes that can reach each other hold the same operations. |
| `show`, `show bo` | Prints the catalog of every node, or of one. Nodes that agree share a table. |
| `trace ann`, `trace ann bo/coin-1`, `trace ann bo/coin-1 place` | Traces each field that a node holds, or one record, or one field. |

A field's name can't have `!`, `<` or `>`, so `where place!=` and `where year<=1950` are misspelled lines. A node refuses a bulk edit that tests a field against blank text, as in `where plce=`, unless that edit changes the field or the node holds an operation that enters, corrects or bulk edits it.

It exits with 1 for a line that's wrong or refused, with 2 if the script or the options can't be read, and with 3 if output was lost.

## Bulk edits made at the same time
A condition ignores the bulk edits that its author hadn't seen, so Bo's `bulk set coast=west where place=Bombay` still works while Ann renames Bombay. The edits that match then make their changes in the agreed order, each to the text that it finds. So of two `set`s of one field, the later stands.

**A limit:** two concurrent replacements both act, even if they're the same. If two catalogers each run `bulk replace 00 with 0 in price`, each sees 1000 become 100, but it ends as 10. Adding `where price=1000` doesn't prevent that, but `bulk set price=100 where price=1000` is safe to repeat.

## How it works
Each operation has a version vector, which says what its author had seen, and a Lamport time, which gives all nodes one order. A node saves an operation before it shows or sends it, and asks one peer in each tick for what it lacks (src/node.stet). A record is worked out from its entry, its hand corrections, and then each bulk edit in that order (src/record.stet). To judge a condition, it works out the tested field without the edits that its author hadn't seen (src/history.stet). NOTES.md has the rules for the cases that the spec leaves open.

100,000 records and 100 bulk edits take about 5 seconds. Each crash replays the node's whole journal, so the same run with `crash=5` takes minutes. Concurrent bulk edits that test the very field that they all change take two or three times as long as others. It's more if a cataloger keeps testing that field while a backlog of edits to it arrives, since each such test replays the edits that come after the newly arrived ones.

## What's proved
These hold for the catalog of any node, whatever operations it has:
- It lists each record that was entered, once, and no others.
- Every bulk edit gets its turn at every record, in the agreed order. It makes its change, to the text at that turn, just if the record meets its condition, whoever entered it hadn't seen the edit, and the field has no concurrent hand correction. src/rules.stet says this exactly, with which text a condition is judged on and what `=`, `~`, `set` and `replace` mean, and each field is proved to have the text that it gives.
- Nodes with the same operations list the same records, with identical text in every field.
- The agreed order has each operation once, after all that its author had seen. That rests on a check at run time (below).

A mistake in src/rules.stet could be shared by the code, so src/promises.stet also proves, in other terms:
- A bulk edit changes a record that matched as it was entered, if its cataloger hadn't seen the edit and nothing else was aimed at the fields that the edit reads or writes. A colleague's bulk edit that its author hadn't seen can't prevent that, unless it changes the same field.
- A condition is judged on the record as it would stand with only its entry, the corrections by those who hadn't seen the edit, and the bulk edits that its author had seen. So no other bulk edit has a say in whether it reaches the record. This assumes that whoever had seen an operation had seen all that its author had. That's proved of each stamp at the node that makes it, and only tested of a whole log.
- A field's text never comes from a bulk edit that the record's cataloger had seen before entering it.
- A hand correction only gives way to a later one, or to a bulk edit whose author had seen it.
- The operation that's chosen for a trace's star is that record's entry, or a correction or bulk edit of that field. Unless it's a replacement, it spells out the very text that the field has.

These hold for a node:
- It refuses an action just if it's down, the label is taken, it doesn't hold the record, or the action is a bulk edit that tests an unknown field against blank text. A refused action changes nothing on any node or disk, or in the network. Unless its disk fails, it saves any other action under its own name, with a stamp that says just what it held.
- It only takes an operation once it has saved it, and then never forgets it. It only sends what it holds, and from a peer it saves only what was sent, unaltered.
- All that a running node holds is on its simulated disk, and no step of the simulation takes anything off a disk. A restarted node holds just what its disk does.
- Asked by a peer that's behind, it replies, and starts with an operation that the peer lacks and has the whole past of.

The proofs start at an action and stop at a record's text. They say nothing of a run that panics or runs out of memory.

## What's checked at run time
- Each time that a node adds an operation, it checks that it holds all that the author had seen, and that the operation's time is later. It drops a peer's operation that fails this, and panics at one from its own disk.

## What's only tested
- That all nodes catch up in the end, under random losses, repeats, delays, splits and power cuts, that those faults really happen, and that a restart passes the check above.
- That no two entries in a log have the same name. Only the refusal at the node that enters one is proved.
- That a node takes a peer's bulk edit whatever fields it tests.
- Reading scripts, with the rules for names, and printing tables and traces, with the reason that a trace gives for each operation, the text that it quotes, and when it says "wins". Random scripts are run through `main`, and what they print, apart from `settle`'s line, is compared with a plain model's (src/model.tests, src/printout.tests, src/rehearsal.tests).
- That the rule for `replace` really avoids New New York, even when the replacement is made twice, which node goes first in a tie, and the order of rows and columns.

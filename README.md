# bulk-edits

Replicas of a museum catalog, in which a bulk edit is a standing operation. It carries its condition, its change and a record of what its author had seen, so it also reaches matching records that were entered elsewhere at the same time. This command runs several nodes on a simulated network, prints their catalogs, and traces how each field got its text.

    stet build
    tmp/main examples/museum.txt
    tmp/main --seed 7 < examples/museum.txt

In that example, Ann renames Bombay while Bo is offline, entering coins and correcting a jar. Cy enters a map after seeing the rename. The seed changes which messages are lost and when nodes crash. The output includes:

    catalog at ann, bo, cy (8 operations)
    record     title        place
    ann/vase   Blue vase    Mumbai
    ann/jar    Spice jar    Poona
    bo/coin-1  Rupee        Mumbai
    bo/coin-2  Rupee        Mumbai
    bo/coin-3  Rupee        Mumbai
    cy/map     Map of 1909  Bombay

    trace at cy
    bo/coin-1 place = "Mumbai"
        bo#1   entered "Bombay"
      * ann#3  bulk set place="Mumbai" where place="Bombay"
                 gave "Mumbai", though ann hadn't seen this record

`ann#3` is Ann's third operation, and the star marks the one that the text comes from.

## Scripts
Words are quoted as in a shell, and `#` begins a comment. Messages only move during `wait` and `settle`.

| Line | What it does |
|-|-|
| `nodes ann bo cy` | Names the nodes. It comes first. |
| `ann: enter vase title="Blue vase" place=Bombay` | Enters the record `ann/vase`. |
| `bo: enter coin*50 place=Bombay` | Enters `bo/coin-1` to `bo/coin-50`. |
| `ann: correct ann/vase place=Poona` | Corrects one field by hand. |
| `ann: bulk set place=Mumbai where place=Bombay` | Sets a field of each matching record. |
| `ann: bulk replace Siam with Thailand in title where place=Goa and title~map` | Replaces text inside a field. `=` tests the whole text, and `~` any part. With no `where`, every record matches. |
| `faults loss=30 duplicate=10 delay=3 crash=5` | Sets the percentage of messages that are lost or repeated, their most extra ticks of delay, and each node's percent chance of a crash and restart in each tick. |
| `offline bo cy` | Cuts each of these off from every other node. |
| `partition bo cy` | Cuts these off from the rest, but not from each other. |
| `online bo cy` | Brings them back. |
| `crash bo`, `crash bo after 20` | Cuts a node's power now, or in the write that follows its next 20. |
| `restart bo` | Starts it again from its disk. |
| `wait 10` | Runs that many ticks. |
| `settle` | Runs until all the nodes that can reach each other hold the same operations. |
| `show`, `show bo` | Prints the catalog of every node, or of one. Nodes that agree share a table. |
| `trace ann`, `trace ann bo/coin-1`, `trace ann bo/coin-1 place` | Traces each field that a node holds, or one record, or one field. |

It exits with 1 for a line that's wrong or refused, with 2 if the script or the options can't be read, and with 3 if output was lost.

## How it works
Each operation has a version vector, which says what its author had seen, and a Lamport time, which gives all nodes one order. A node saves an operation before it shows or sends it, and asks one peer in each tick for what it lacks (src/node.stet). A record is worked out from its entry, its hand corrections, and then each bulk edit in that order (src/record.stet). NOTES.md has the rules for the cases that the spec leaves open.

100,000 records and 100 bulk edits take about 5 seconds. Each crash replays the node's whole journal, so the same run with `crash=5` takes minutes.

## What's proved
- Nodes with the same operations list the same records, with identical text in every field.
- An operation's stamp says just what its node held, and it comes after all of that in the agreed order.
- A node only takes an operation once it has saved it.

These are proved of a record, given its entry, its corrections and the bulk edits:
- A bulk edit never writes to it if whoever entered it had seen that edit.
- A bulk edit never writes to a field that has a concurrent hand correction. A field's last correction stands, unless someone saw it and then bulk edited that field.
- Otherwise, a bulk edit that matches at its turn writes its change, whether or not its author had seen the record. It writes nothing else.

## What's only tested
- Finding each record's corrections and bulk edits and giving each its turn, which text a condition is judged on, and what tests and changes do to text. Random histories are compared with a plain model (src/model.tests), and there are examples.
- That nothing a node has shown is lost, and that all nodes catch up, under random losses, repeats, delays, splits and power cuts.
- Reading scripts, and printing tables and traces.

That an operation is only added after all that its author had seen is checked at run time.

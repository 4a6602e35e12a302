# Parts that change shards

This program simulates a parts catalog that's spread over several machines, called *nodes*. It shows
that a part can move between them without being lost or sharing its number, even while nodes crash
and messages go astray. You give it a script of buyers' requests, and it prints what happens.

A part's row is kept on its supplier's *shard*, so a part moves when its supplier changes. *Index
nodes* say which shard has each part number. Each buyer has a node too, called a *desk*, which
carries out that buyer's requests. While a desk changes a part, it has a *marker* put on each entry
that will change, and other buyers have to wait for that entry. Simulated time is counted in
*ticks*, and by default a message takes one.

## A first run
In examples/first.txt, Ann adds a bolt and then gives it a new supplier. Seven ticks into that move,
her desk crashes for 20 ticks, and Bob looks for the bolt.

    ann: add B-1 acme hex bolt
    wait
    ann: edit B-1 supplier=bolton
    wait 7
    crash ann 20
    bob: lookup B-1

Build the program, and run that script:

    stet build
    tmp/main examples/first.txt

It prints each event with its tick and its node, then the catalog, and then some totals:

         6  ann      add B-1: done, B-1 (acme, shard-3)
        15  ann      crashed
        15  ann      abandoned move 2 of B-1: lost in the crash
        17  bob      lookup B-1: wait
        35  ann      restarted
        38  shard-3  cleanup: cleared the marker on B-1 (ann, move 2)
        38  index-2  cleanup: cleared the marker on B-1 (ann, move 2)
        43  bob      lookup B-1: found B-1 (acme, shard-3), "hex bolt"
        49  ann      edit B-1: done, B-1 (acme, shard-3) -> B-1 (bolton, shard-2)

    NUMBER  SUPPLIER  SHARD    DESCRIPTION
    B-1     bolton    shard-2  hex bolt

    ticks: 51, crashes: 1
    messages delivered: 88, lost: 14, repeated: 0
    requests: 3, lookups told to wait: 1, collisions refused: 0
    moves abandoned: 1, markers cleared: 2, markers left: 0
    live parts: 1

Bob is told to wait, and is never told that the bolt is missing. When Ann's desk is back, the
markers of its lost move are cleared, and it makes the move again.

examples/tour.txt is a longer script, with a race for a number and two mergers of suppliers. Its
output is in examples/tour.out.

## Options
The program reads the script that you name, or else standard input. The network has no faults unless
you ask for them, like this:

    tmp/main examples/tour.txt --loss 20 --repeats 20 --delay 5 --crashes 10 --seed 7

| Option | What it does |
|-|-|
| `--delay N` | Each message takes from 1 to N ticks, so one can overtake another. N is 1 by default, and at most 1,000. |
| `--loss N` | N percent of the messages are lost. N is at most 90. |
| `--repeats N` | N percent of the messages that arrive do so again later. N is at most 90. |
| `--crashes N` | Nodes crash at random, up to N times in all. Each comes back after a short while. |
| `--seed N` | This decides every random choice, so the same seed gives the same run. It's 1 by default. |
| `--shards N`, `--indexes N` | These set how many shards and index nodes there are. The defaults are 3 and 2, and the limit is 1,000 of each. |
| `-q`, `--quiet` | Only the totals are printed. |
| `--answers` | Only each request's final answer is printed, in the script's order, and then the catalog. The run itself is the same. It can't go with `-q`. |

To see whether faults changed anything, compare two runs' `--answers` with `diff`.

The program exits with 1 for a mistake in the script, with 2 for a bad option or a file that it
can't read, and with 101 if it can't write its output.

## Scripts
The whole script is checked before any of it runs. Time passes only at a `wait` and at the script's
end. Each buyer's requests run in order, and race with other buyers' and with mergers. A line that
starts with `#` is a comment.

| Line | What it does |
|-|-|
| `ann: add B-100 acme hex bolt` | Adds a part, with its number, supplier and description. |
| `ann: lookup B-100` | Looks one up. If it's held up, it says "wait", and asks again until it has an answer. |
| `ann: list acme` | Shows all of a supplier's parts. If it's held up, it says "wait" as a lookup does. |
| `ann: edit B-100 supplier=bolton number=B-7 description=M8 bolt` | Sets any of these at once. A description goes last. It's refused if another part has the new number. |
| `ann: begin` and `ann: end` | Make the lines between them a *group*, which happens all at once or not at all. |
| `merge acme bolton` | Starts a *merger*, which closes Acme to new parts for good, and moves its parts to Bolton one at a time. No later `merge` may name Acme. |
| `crash shard-2 50` | Takes a node down for 50 ticks: `shard-N`, `index-N`, a buyer's desk, or `mergers`, which is the desk that runs mergers. It comes back with all that it had saved. |
| `wait 7` | Lets 7 ticks pass. |
| `wait` | Waits until every request is answered and every marker is gone. It then waits for no node that's down, and nor does the script's end. |

### Numbers and names
A part number may hold only the ASCII characters `!` to `~`. Any other is a mistake in the script.
Suppliers, buyers and descriptions needn't be ASCII, so `Würth` works.

A supplier's or a buyer's name can't hold a character that Unicode calls white space or
default-ignorable, such as a no-break or zero-width space. The mistake gives its code, as `U+00A0`.
Names with the same composed form (NFC) are one name, and are printed in that form, so it doesn't
matter how an accent was typed. Other look-alikes, such as a Cyrillic `а` for a Latin `a`, remain
different names. Descriptions stay as they were typed.

A part number, a supplier or a word of a description can't begin with `supplier=`, `number=` or
`description=`. That's a misplaced field, and a mistake in the script. `pitch=1.25` is fine.

### Lists
A list prints a line for each part, and then their count:

    list acme: found B-100 (acme, shard-3), "hex bolt"
    list acme: found W-7 (acme, shard-3), "washer"
    list acme: done, 2 parts

The parts are in the catalog's order, as they all were at one instant. An unknown supplier has
`0 parts`, and a closed one is listed like any other.

A list asks only its supplier's shard, so other nodes may be down. But it waits for a change to one
of that supplier's parts that's under way, and so for the desk that's making it, if that's down.

### Groups
This group has two parts trade their numbers:

    ann: begin
    ann: edit L-1 number=R-1
    ann: edit R-1 number=L-1
    ann: end

A group holds 1 to 100 of one buyer's adds and edits, and nothing else but blanks and comments. Each
edit names its part by the number that it has before the group, and collisions are judged on the
catalog after it. So parts can trade numbers, and an add can take a number that the group frees. No
two lines may edit one number, or leave their parts with the same one.

Each line prints its usual "done", and then comes `group: done, 2 parts`. Or else nothing changes,
and the answer is one line, such as `group: refused, L-1 is missing`.

### What can hold a request up
A move is *stuck* if it needs a shard or an index node that's down. Its desk waits a while,
abandons it, and rests before it tries again, so that others can reach the part. With one stuck
request and no other fault, however long the crash, another buyer's lookup or list is answered
within 5,000 times `--delay` ticks, if it doesn't need that node too. A stuck add, edit or group is
answered within as long of the node's return.

**These waits have no such limit:**
- A list may wait for a change to its supplier's parts, and so for that change's desk, for as long
  as that's down. So may a lookup or an edit of the part that's changing.
- A run of other buyers' changes can hold up a list, an edit or a group until it ends, even with no
  fault at all.

## How a part moves
A desk makes each move by a two-phase commit (src/desks.stet and src/coordinators.stet). The shards
and index nodes follow the same rules, and are both called *stores* (src/stores.stet).

1. The desk has a marker put on each entry that will change: the original row, the new number, the
   old number and the new row. A lookup that meets a marker is told to wait.
2. If the new number is taken, the desk releases its markers and refuses the edit.
3. With every marker in place, it saves its decision. The move has now *committed*, and the stores
   make the writes.
4. A store asks about any marker that gets old. If the desk has moved on with no decision saved for
   that marker, as after a crash, the store clears it.
5. A store remembers each desk's latest move to have a marker there cleared or written. It puts no
   more markers for that move or an earlier one, however late a message comes.

A group is one such commit for all of its parts (src/groups.stet). Its desk first looks up each part
and each new number. It then marks the original rows, and then the new numbers, each in the numbers'
order, so two groups don't wait for each other. It all goes a message at a time, so a group of 100
takes about 1,000 ticks, and lookups of its parts wait for much of that.

A merger asks the old supplier's shard to *close* that supplier and say which of its parts *remain*.
It moves those, and asks again until none do. Once a supplier is closed, the shard flags each new
marker for one of its rows, and a desk that would bring it a part releases its markers and says
`add B-2: refused, acme is closed`. A part that was already arriving counts as remaining, and so is
moved.

A list puts no marker on anything. If it meets markers on its supplier's rows, the shard gives it a
*stamp* to ask again with. Once those markers are gone, with no row of the supplier written
meanwhile, the shard answers, whatever newer markers it has. Otherwise the list starts over.

## What's proved
`stet prove` proves these of the nodes' real code, for any number of nodes, any order of steps, and
any crashes and lost or repeated messages. The main claims are in src/clusters.stet.

- **No part is lost or doubled, and no two share a number.** Each has one row, on its supplier's
  shard, and one index entry, counting writes that have committed and are still on their way. If it
  has no markers, its index node and its shard find it.
- **A move or a group happens whole, at one instant, or not at all.** It's the one that was asked
  for, and it's reported just when it commits. An add, an edit or a group is answered in that same
  step, so it's never made twice, and one that's refused changes no part. A number that's in use
  before and after a group is in use throughout.
- **Each buyer's requests are answered in order,** each at most once, and none is dropped.
- **A lookup's answer, a list, or a reason to refuse was true at some instant during its request.**
  So a list never shows half of a group, though it may show half of a merger. "is closed" is only
  said once that supplier's merger has begun. An answer may be out of date when it's printed.
- **A list has each of its supplier's parts once, in order, and no others.** It changes no part, and
  leaves the shard just as it was.
- **A merger changes only the supplier of the old supplier's parts.** From the moment that it says
  "done", no part has the old supplier, ever again.
- **A finished move marks nothing more.** Once a store has cleared one of a move's markers or made
  its write, it puts no new marker for that move. One that's already there stays until the desk says
  how it ends.
- **The catalog is made from just the live parts,** each once and with its shard. It and its count
  are printed only once every request is answered and every marker is gone.
- **A lookup, add or edit is accepted only if its part numbers hold just `!` to `~`.**
- **The simulator's log doesn't grow with the length of a run,** since each tick's events are taken
  before the next. `--answers` still keeps each answer until the earlier ones are out.

The proofs have limits. No disk is simulated, so they take it as given that a crash comes between a
node's steps. They also assume that it costs a store nothing, and a desk only its open move and its
progress on the current request. No claim says that a step never panics: overflow, out-of-range
indexes and the few `require` and `panic` lines are checked at run time where the compiler couldn't
rule them out.

## What's only tested
The proofs cover what a desk answers, and not how that's printed. Nor do they say that an answer
ever comes. So these are only tested, by `stet test --scripts`:

- Every request is answered in the end, and every marker is cleared. That includes groups that want
  the same parts, and a group of 100 on the worst network.
- A stuck move's wait and rest double, and it keeps to the limit of 5,000 times `--delay` ticks.
- While its desk is up, a lookup or a list is answered or says "wait" within 10 times `--delay`
  ticks of its turn coming.
- A request doesn't wait for a shard that it no longer needs, and only a timer makes a node try
  again. A `wait`, or the end of a run, sits out a crash only for a request or a marker.
- A list is answered while the other nodes are down, if none of its supplier's rows is marked. A
  move that's stuck on one of them holds it up until that try ends.
- A group that has several reasons to refuse gives the right one.
- The answers of a whole run fit one order. src/histories.tests checks random racing runs against
  one plain catalog, and also checks a merger's count of parts, and that its supplier closes before
  its first line. For a group that's done, it only asks that the new suppliers were open at some
  earlier point of its turn.
- The simulator really loses, reorders and repeats messages and crashes nodes, and each option
  reaches it. A hash picks each supplier's shard and each number's index node.
- The rest of a script is read correctly, including misplaced fields, the spelling of names and a
  group's lines.
- Answers, rows and totals are printed correctly and in order, and each abandoned move and each
  cleared marker is reported.

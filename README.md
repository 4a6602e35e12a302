# Parts that change shards

A simulated parts catalog. Rows are sharded by supplier, and an index of part numbers is sharded by
number on other nodes. The command plays a script of lookups, lists, edits, renumberings, groups
and supplier mergers through crashes and lost, repeated and reordered messages. It prints each
answer, refused collision, abandoned move and cleanup, and then the catalog and some totals.

    stet build
    tmp/main examples/tour.txt
    tmp/main examples/tour.txt --loss 20 --repeats 20 --delay 5 --crashes 10 --seed 7
    tmp/main --help

The first run's whole output is in examples/tour.out. Here a crash interrupts a move, at tick 37:

        37  ann      crashed
        37  ann      abandoned move 4 of B-100: lost in the crash
        39  bob      lookup B-100: wait
        57  ann      restarted
        59  shard-3  cleanup: cleared the marker on B-100 (ann, move 4)
        59  index-2  cleanup: cleared the marker on B-100 (ann, move 4)
        64  bob      lookup B-100: found B-100 (acme, shard-3), "hex bolt"
        70  ann      edit B-100: done, B-100 (acme, shard-3) -> B-100 (bolton, shard-2)

`--answers` prints just each request's final answer, in the script's order, and then the catalog. So
two runs can be compared with `diff`, to see whether faults changed anything. It changes only what's
printed, and not the run. It can't go with `-q`.

It exits with 1 for a mistake in the script, with 2 for a bad option or a file it can't read, and
with 101 if it can't write its output.

## Scripts
Time passes only at a `wait` and at the script's end. Each buyer's requests run in order, and race
with other buyers' and with mergers. A line that starts with `#` is a comment. The whole script is
checked before any of it runs. A crashed node always comes back, with all that it had saved.

| Line | What it does |
|-|-|
| `ann: add B-100 acme hex bolt` | Adds a part, with its number, supplier and description. |
| `ann: lookup B-100` | Looks one up. If it's held up, it says "wait", and asks again until it has an answer. |
| `ann: list acme` | Shows all of a supplier's parts. If it's held up, it says "wait" as a lookup does. |
| `ann: edit B-100 supplier=bolton number=B-7 description=M8 bolt` | Sets any of these at once. A description goes last. |
| `ann: begin` and `ann: end` | Make the lines between them a group, which happens all at once or not at all. |
| `merge acme bolton` | Closes Acme for good, and moves all of its parts to Bolton. No later `merge` may name Acme. |
| `crash shard-2 50` | Takes a node down for 50 ticks: `shard-N`, `index-N`, a buyer's desk or `mergers`. |
| `wait 7` | Lets 7 ticks pass. |
| `wait` | Waits until every request is answered and every marker is gone. It then waits for no node that's down, and nor does the script's end. |

A part number may hold only the ASCII characters `!` to `~`. Any other is a mistake in the script.
Suppliers, buyers and descriptions needn't be ASCII, so `Würth` works.

A supplier's or a buyer's name can't hold a character that Unicode calls white space or
default-ignorable, such as a no-break or zero-width space. The mistake gives its code, as `U+00A0`.
Names with the same composed form (NFC) are one name, and are printed in that form, so it doesn't
matter how an accent was typed. Other look-alikes, such as a Cyrillic `а` for a Latin `a`, remain
different names. Descriptions stay as they were typed.

A part number, a supplier or a word of a description can't begin with `supplier=`, `number=` or
`description=`. That's a misplaced field, and a mistake in the script. `pitch=1.25` is fine.

### Lists
    list acme: found B-100 (acme, shard-3), "hex bolt"
    list acme: found W-7 (acme, shard-3), "washer"
    list acme: done, 2 parts

The parts are in the catalog's order, as they all were at one instant. An unknown supplier has
`0 parts`, and a closed one is listed like any other.

A list asks only its supplier's shard, so other nodes may be down. But it waits for a change to one
of that supplier's parts that's under way, and so for the desk that's making it, if that's down.

### Groups
    ann: begin
    ann: edit L-1 number=R-1
    ann: edit R-1 number=L-1
    ann: end

A group holds 1 to 100 of one buyer's adds and edits, and nothing else but blanks and comments. Each
edit names its part by the number that it has before the group, and collisions are judged on the
catalog after it. So parts can trade numbers, and an add can take a number that the group frees. No
two lines may edit one number, or leave their parts with the same one.

Each line prints its usual "done", and then comes `group: done, 2 parts`. Or else nothing changes,
and the answer is one line, such as `group: refused, L-1 is missing`.

### What can hold a request up
A move is *stuck* if it needs a shard or an index node that's down. Its desk keeps abandoning it and
trying again, so that others can reach the part. With one stuck request and no other fault, however
long the crash, another buyer's lookup or list is answered within 5,000 times `--delay` ticks, if it
doesn't need that node too. A stuck add, edit or group is answered within as long of the node's
return.

**These waits have no such limit:**
- A list may wait for a change to its supplier's parts, and so for that change's desk, for as long
  as that's down. So may a lookup or an edit of the part that's changing.
- A run of other buyers' changes can hold up a list, an edit or a group until it ends, even with no
  fault at all.

## How a part moves
Each buyer has a node, a *desk*, which runs a two-phase commit (src/desks.stet and
src/coordinators.stet). The shards and index nodes are *stores* (src/stores.stet).

1. The desk has a *marker* put on each entry that will change: the original row, the new number, the
   old number and the new row. A lookup that meets a marker is told to wait.
2. If the new number is taken, the desk releases its markers and refuses the edit.
3. With every marker in place, it saves its decision, and the stores make the writes.
4. A store asks about any marker that gets old. If the desk has moved on with no decision saved for
   that marker, as after a crash, the store clears it.
5. A store remembers each desk's latest move to have a marker there cleared or written. It puts no
   more markers for that move or an earlier one, however late a message comes.

A group is one such commit for all of its parts (src/groups.stet). Its desk first looks up each part
and each new number. It then marks the original rows, and then the new numbers, each in the numbers'
order, so two groups don't wait for each other. It all goes a message at a time, so a group of 100
takes about 1,000 ticks, and lookups of its parts wait for much of that.

A merger asks the old supplier's shard for its parts, and moves them until the shard lists none. Its
first question closes the supplier. From then on the shard flags each new marker for a row of that
supplier, and a desk that would bring it a part releases its markers and says
`add B-2: refused, acme is closed`. A part that was already arriving is listed, and so is moved.

A buyer's list puts no marker on anything. If it meets markers on its supplier's rows, the shard
gives it a *stamp* to ask again with. Once those markers are gone, with no row of the supplier
written meanwhile, the shard answers, whatever newer markers it has. Otherwise the list starts over.

## What's proved, and what's tested
These are proved of the nodes' real code, for any layout, any order of steps, and any crashes and
lost or repeated messages. The main claims are in src/clusters.stet, and their terms in
src/invariants.stet, src/answers.stet, src/closings.stet and src/stamps.stet.

No disk is simulated. The proofs take it as given that a crash comes between a node's steps, and that
it costs a store nothing, and a desk only its open move and its progress on the current request.

**The parts**
- Each live part has exactly one row, on its supplier's shard, and one index entry that points to
  it, counting writes that have committed and are still on their way. No two share a number.
- Parts change only by a whole move or a whole group, at one instant. Each starts from the current
  parts, and takes no number that another part keeps. No part is lost, and a move that doesn't
  commit changes nothing.
- So a number that's in use before and after a group is in use throughout. No store calls it
  missing, and no other request can take it.
- Once a store has cleared one of a move's markers or made its write, it never puts another marker
  for that move, under any number. One that's already there stays until the desk says how it ends.
- If a part has no markers, its index node points to its shard, and that shard returns it.
- The catalog and its count are printed only once every request is answered and every marker is
  gone. They're made from just the live parts, each once and with its supplier's shard.

**The command**
- A lookup, add or edit line is accepted only if its part numbers hold just `!` to `~`.
- Each tick's events are taken from the simulator's log before the next tick, so the log doesn't
  grow with the length of a run. `--answers` still keeps each answer until the earlier ones are out.

**What a desk tells its buyer**
- Each buyer's requests are answered in order, each at most once, and none is dropped.
- A lookup's answer is for the number that was asked. The part that it gives was the current one at
  some instant during that request. If a lookup or an edit ends with "missing", no live part had
  that number at some such instant.
- A list has all the parts that its supplier had at some one instant during that request, and no
  others, each once and in the order of their numbers. So it never shows half of a group. It may
  show half of a merger, whose parts move one at a time.
- A list changes no part and closes no supplier. It leaves the shard just as it was.
- A move commits only if it's the one that was asked for, and it's reported just when it commits.
  An add or an edit is answered in that same step, so it's never made twice. A merger moves only
  the old supplier's parts, and changes only their supplier.
- "is taken" names the number that the add or the edit asked for. At some instant during the request
  another part had that number, while the part to be edited had its own.
- "is closed" names the supplier that the add or the edit asked for, and its merger has begun. At
  some instant during the request no other part had the number that was wanted, and the part to be
  edited was with another supplier.
- A group commits just the moves that its lines ask for, and is answered in that same step, so it's
  never made twice.
- A group's refusal was true at some instant during its turn. For "is missing", no part had a number
  that it edits. For "is taken", all of its parts were there, and another had a number that it
  wanted. For "is closed", nothing was missing or taken, a line would have brought a part to that
  supplier, and its merger has begun.
- An add, an edit or a group that's refused changes no part.
- From the moment a merger says "done", no part has the old supplier, ever again.

An answer that was right at "some instant" may be out of date when it's printed, since another buyer
may have changed a part meanwhile.

The proofs cover what a desk answers, and not how that's printed. Nor do they say that an answer
ever comes. So these are only tested:

- Every request is answered in the end, and every marker is cleared, both in the simulator and after
  steps in random order. Groups that want the same parts are all answered, and a group of 100 gets
  through the worst network.
- The doubling of a stuck move's wait and rest, and the limit of 5,000 times `--delay` ticks.
- A `wait`, or the end of a run, sits out a crash only for a request or a marker.
- Which reason a group gives, if it has several.
- While its desk is up, a lookup or a list is answered or says "wait" within 10 times `--delay`
  ticks of its turn coming.
- A list is answered while the other nodes are down, if none of its supplier's rows is marked. A
  move that's stuck on one of them holds it up until that try ends.
- A request doesn't wait for a shard that it no longer needs, and only a timer makes a node try
  again.
- Each abandoned move and each cleared marker is reported.
- The answers of a whole run fit one order, as the simulator logs them. src/histories.tests checks
  random racing runs against one plain catalog, and also checks a merger's count of parts, and that
  its supplier closes before its first line. For a group that's done, it only asks that the new
  suppliers were open at some earlier point of its turn.
- The hash that picks a supplier's shard and a number's index node.
- The simulator really loses, reorders and repeats messages and crashes nodes, and each option
  reaches it.
- The rest of reading scripts, including misplaced fields, the spelling of names and gathering a
  group's lines.
- Turning answers, rows and totals into the printed text, including the order of the catalog and of
  `--answers`.

Overflow, out-of-range indexes and the few `require` and `panic` lines are checked at run time where
the compiler couldn't rule them out. No claim says that a step never panics.

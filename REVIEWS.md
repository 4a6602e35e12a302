# Reviews

## 2027-01-08, after lists were added
One small bug, which delays an answer. I saw no wrong answer, lost part or panic.

### Bug: a list waits for another desk that's down, with no change under way
With `--repeats 20`:

    ann: add B-1 acme
    ann: add B-2 acme
    ann: edit B-1 number=B-2
    wait
    crash ann 1000
    wait 50
    bob: list acme

**The right answer** is both parts at tick 73, as it is without `--repeats`. The ticket has a list
answered while the other desks are down, and README.md excepts only a change "that's under way".
Here the edit was refused, and the shard had cleared its marker, 50 ticks before Bob asked.

**The program** holds the list until Ann's desk is back. Of seeds 1 to 100, 19 tell Bob to wait.

        20  ann      edit B-1: refused, B-2 is taken
        21  shard-3  cleanup: cleared the marker on B-1 (ann, move 3)
        21  ann      crashed
        73  bob      list acme: wait
      1021  ann      restarted
      1022  shard-3  cleanup: cleared the marker on B-1 (ann, move 3)
      1025  bob      list acme: found B-1 (acme, shard-3), ""

NOTES.md's wording, that a list waits for any marker that would change its rows, does allow this.
But its reason is that only the desk knows how the move ended, and here the shard had been told.

### For the owner to decide
README.md or NOTES.md allows each of these, but they could hurt a buyer. All use the default options.

1. **A list waits for a desk that crashed in the middle of an edit.** This is the open question in
   NOTES.md. After `ann: add B-1 acme`, `wait`, `ann: edit B-1 description=x`, `wait 5` and
   `crash ann 1000`, `bob: list acme` takes 1,006 ticks.
2. **A list or a lookup can wait out another shard's crash.** A stuck move holds a list up "for one
   try at most", but tries double without limit. After `ann: add B-1 acme`, `wait`,
   `crash shard-2 1000000`, `ann: edit B-1 supplier=bolton` and `wait 790000`, `bob: list acme` and
   `cy: lookup B-1` each take 210,000 ticks, though Acme's shard and every desk are up. Rests double
   too: if the crash lasts 600,000 ticks, the edit is done 186,554 ticks after the shard is back.
3. **Three busy buyers can keep a list waiting, with no fault at all.** Give each 1,000 adds to
   Acme, with `wait 2` after each buyer's. After `wait 20`, `cy: list acme` is only answered at tick
   6,008, when they've all finished.
4. **A supplier can pass for another.** With a no-break space pasted after `acme` in
   `ann: add B-1 acme bolt`, `list acme` says "0 parts" and `merge acme bolton` says "done, 0 parts
   moved", while the catalog seems to show B-1 with Acme. A zero-width space does the same.

### What I tried
- 30,000 random racing scripts of every kind of request, over several layouts and every fault,
  against a separate model. It checked each printed answer, the catalog, `--answers` and the counts
  of requests, waits, collisions and cleanups. All agreed, and every run ended.
- About 900 runs with up to 20 stuck edits or 5 stuck groups on one part, early in a long crash.
  Each lookup and list got through before the shard came back.
- Odd text, bad lines, extreme seeds, an empty script, a link, a pipe, a full output device and the
  program's own output as a script. A left-to-right or right-to-left mark in a description is refused
  as a control character. A lone CR ends no line, so a script saved that way which starts with `#`
  is all comment.
- Large runs. A merger of 100,000 parts took 2 s, and 1,000 groups of 100 took 4 s. Crashes of a
  million ticks, and 2,000 stores on the worst network, each took under 20 s. The slowest, at 49 s,
  was a merger of 20,000 parts that 20,000 different buyers had added.

## 2027-01-09, a second look at the same program
One more small bug, in when a script goes on. I saw no wrong answer, lost part or panic. The bug
above is still open.

### Bug: `wait` sits out a desk's crash, though every request is answered and every marker is gone
With the default options:

    ann: add B-1 acme
    wait 7
    crash ann 1000
    wait
    ann: add B-2 bolton
    bob: add B-2 acme

**The right answer** is that the `wait` takes no time. README.md has it wait "until every request is
answered and every marker is gone". The add was done at tick 6, and its markers were gone at 7: a
`bob: lookup B-1` put just after the crash finds the part, with no "wait". So Bob should get B-2
while Ann's desk is down, and Ann should be refused, as happens with `wait 8` in place of `wait 7`.

**The program** holds the rest of the script until Ann's desk is back, and prints no reason. The
crash is then over before the requests that were meant to meet it, and B-2 ends with Bolton.

         6  ann      add B-1: done, B-1 (acme, shard-3)
         7  ann      crashed
      1007  ann      restarted
      1016  ann      add B-2: done, B-2 (bolton, shard-2)
      1019  bob      add B-2: refused, B-2 is taken

The end of a run does the same. The first three lines alone take 1,010 ticks, and 9 with `wait 8`,
though NOTES.md says that a run doesn't wait for a crashed node that nothing needs.

### For the owner to decide
Nothing rules these out, but they could hurt a buyer. All use the default options.

1. **One buyer's edits can shut out another's change, with no fault at all.** Add P-0 to P-99 to
   Acme, `wait`, and give Ann a group that moves them all to Bolton. Alone, it takes 1,000 ticks.
   Now follow it with 1,000 rounds of `wait 300` and `bob: edit P-0 description=v1` (then `v2`, and
   so on). The group is abandoned 747 times, and is only done at tick 301,896, after Bob's last
   edit. If Bob edits one part 1,000 times without a pause, a merger of its supplier, or a single
   edit of it, can likewise wait until he's finished.
2. **A field in the wrong place is taken as text, and the answer is "done".** With B-1 at Acme,
   `ann: edit B-1 description=M8 bolt supplier=bolton` leaves it there, described as "M8 bolt
   supplier=bolton". README.md does say that a description goes last. And
   `ann: add B-2 supplier=acme description=nut` makes a supplier named `supplier=acme`, so
   `list acme` leaves B-2 out.
3. **A line that's indented with a no-break space belongs to another buyer**, who looks the same.
   After `ann: add B-1 acme`, an `ann: edit B-1 number=B-2` that's indented so overtakes the add. It
   says "missing", and the part keeps its old number.
4. **`Würth` can be two suppliers**, with no stray character: one with `ü` as U+00FC, and one with
   `u` and U+0308, as text that's copied from a file name may have it. A merger of the first says
   "done" and leaves the second's parts. This is akin to item 4 of the review above.

### What I tried
- The tickets' promises that older scripts print just what they did. 10,000 random faulty scripts
  printed the same bytes as builds from before lists, or from before groups.
- The timing of 10,000 faulty runs. Each lookup and list answered or said "wait" by its deadline,
  and said so only once between crashes. No node printed an answer while it was down.
- 10,000 adds, edits and groups, each with every store down that NOTES.md says it doesn't need. All
  were answered before those came back, and each refusal gave the first reason in the ticket's rank.
- Lists during a merger, two crashes of one node that overlap, trailing comments, scripts joined
  with no line end, bad options, a folder as the script, and closed input and output.
- Large runs of other shapes. 5,000 lists or mergers over 100,000 parts, a chain of 1,000 mergers
  and 1,000 buyers editing one part each took under 4 s. A group of 100 took 12 s with `--loss 90
  --delay 1000`, and 18 s when its desk crashed for a million ticks. 100 such groups on the same
  parts took 70 s with `--repeats 90`. One with `--crashes 1000000000 --loss 10` hadn't ended after
  150 s, which NOTES.md allows and the owner has settled.

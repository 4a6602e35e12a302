# Reviews

## 2027-01-08, after lists were added
One small bug, which delays an answer. I saw no wrong answer, lost part or panic.

### Bug: a list waits for another desk that's down, with no change under way
With `--repeats 20`:

    ann: add B-1 acme
    ann: add B-2 acme
    ann: edit B-1 number=B-2
    wait
    crash ann 1000
    wait 50
    bob: list acme

**The right answer** is both parts at tick 73, as it is without `--repeats`. The ticket has a list
answered while the other desks are down, and README.md excepts only a change "that's under way".
Here the edit was refused, and the shard had cleared its marker, 50 ticks before Bob asked.

**The program** holds the list until Ann's desk is back. Of seeds 1 to 100, 19 tell Bob to wait.

        20  ann      edit B-1: refused, B-2 is taken
        21  shard-3  cleanup: cleared the marker on B-1 (ann, move 3)
        21  ann      crashed
        73  bob      list acme: wait
      1021  ann      restarted
      1022  shard-3  cleanup: cleared the marker on B-1 (ann, move 3)
      1025  bob      list acme: found B-1 (acme, shard-3), ""

NOTES.md's wording, that a list waits for any marker that would change its rows, does allow this.
But its reason is that only the desk knows how the move ended, and here the shard had been told.

### For the owner to decide
README.md or NOTES.md allows each of these, but they could hurt a buyer. All use the default options.

1. **A list waits for a desk that crashed in the middle of an edit.** This is the open question in
   NOTES.md. After `ann: add B-1 acme`, `wait`, `ann: edit B-1 description=x`, `wait 5` and
   `crash ann 1000`, `bob: list acme` takes 1,006 ticks.
2. **A list or a lookup can wait out another shard's crash.** A stuck move holds a list up "for one
   try at most", but tries double without limit. After `ann: add B-1 acme`, `wait`,
   `crash shard-2 1000000`, `ann: edit B-1 supplier=bolton` and `wait 790000`, `bob: list acme` and
   `cy: lookup B-1` each take 210,000 ticks, though Acme's shard and every desk are up. Rests double
   too: if the crash lasts 600,000 ticks, the edit is done 186,554 ticks after the shard is back.
3. **Three busy buyers can keep a list waiting, with no fault at all.** Give each 1,000 adds to
   Acme, with `wait 2` after each buyer's. After `wait 20`, `cy: list acme` is only answered at tick
   6,008, when they've all finished.
4. **A supplier can pass for another.** With a no-break space pasted after `acme` in
   `ann: add B-1 acme bolt`, `list acme` says "0 parts" and `merge acme bolton` says "done, 0 parts
   moved", while the catalog seems to show B-1 with Acme. A zero-width space does the same.

### What I tried
- 30,000 random racing scripts of every kind of request, over several layouts and every fault,
  against a separate model. It checked each printed answer, the catalog, `--answers` and the counts
  of requests, waits, collisions and cleanups. All agreed, and every run ended.
- About 900 runs with up to 20 stuck edits or 5 stuck groups on one part, early in a long crash.
  Each lookup and list got through before the shard came back.
- Odd text, bad lines, extreme seeds, an empty script, a link, a pipe, a full output device and the
  program's own output as a script. A left-to-right or right-to-left mark in a description is refused
  as a control character. A lone CR ends no line, so a script saved that way which starts with `#`
  is all comment.
- Large runs. A merger of 100,000 parts took 2 s, and 1,000 groups of 100 took 4 s. Crashes of a
  million ticks, and 2,000 stores on the worst network, each took under 20 s. The slowest, at 49 s,
  was a merger of 20,000 parts that 20,000 different buyers had added.

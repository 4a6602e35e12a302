# Notes

## Rules that must always hold
These hold with groups too.

1. No two live parts share a number, even when renumberings race.
2. A lookup returns the current part or asks me to wait. It never says that a part is missing while
   that part exists with the number that I asked for, even if it's moving.
3. A move that would collide is refused. A request is refused as closed only if that supplier's
   merger has begun. Either refusal leaves every part intact.
4. No part is lost, doubled or half moved, whatever crashes and whatever the network does. An edit
   that I'm told is done happened exactly once.
5. A group happens whole and exactly once, or not at all, whatever crashes and whatever the network
   does. Once any buyer has been shown one of its changes, no later request finds another unmade. It
   never makes a number look missing or free if that's in use both before and after.
6. From the moment a merger says "done", no part has the old supplier, ever again, whatever crashes
   and whatever the network does.
7. A list changes nothing in the catalog. It shows no other supplier's part, and none twice.
8. Markers are temporary. Once the nodes can talk again, every request is answered and every marker
   is gone, even those of abandoned moves.
9. A marker that's gone never comes back for the same move. Once a store has cleared a move's marker
   or made its write, that move gets no new marker there. A marker that's already at the store waits
   for its own word from the desk.
10. While my desk is up, my lookup or list soon gives me an answer or tells me to wait, counting
    from its turn. One that's queued behind my own stuck edit is silent until then.
11. With one request stuck on a shard or an index node, and no other fault, however long the crash,
    another buyer's lookup or list that doesn't need that node is answered within 5,000 times
    `--delay` ticks. A stuck add, edit or group is answered within as long of the node's return.
12. No supplier or buyer has two spellings that differ only by invisible characters or by how an
    accent was typed.

## Other rules
These are the ones that neither SPEC.md nor README.md gives.

### Parts and requests
- A request names a part by its number, and applies to whichever part has that number at the time.
- Only numbers collide, and they're unique across all suppliers. So a change of supplier alone can't
  collide, and nor can a merger.
- A part can't be deleted. Once a renumbering commits, the old number is "missing", and is free.
- "missing" comes before "is taken", and that before "is closed". In a group that nothing races
  with, the earliest line then decides.
- A list waits while a marker at its shard would add, change or remove one of its supplier's rows,
  and for no other marker. It waits for newer markers only if one of those rows is written
  meanwhile. Failing that, a stuck move holds it up for one try at most. It holds nothing up itself.

### Mergers
- Mergers run one after another, in the script's order. A supplier can't be merged into itself.
- A supplier closes when its merger's first question reaches its shard. A part whose new row was
  marked before then still arrives, so its "done" may follow one of the merger's "moved" lines.
  In a group, that's so even if the group's other parts and numbers were marked after the closing.
- Until a closed supplier's part is moved, it can be looked up and edited, alone or in a group, even
  by an edit that names that supplier. If it keeps its supplier, the merger still moves it, under
  its new number.
- A merger waits for every marker on a row of its supplier, even one whose move will be refused, and
  even while that move's desk is down. So refused requests may hold up its "done".

### Faults and waits
- A request needs a shard only if it names a supplier or a part that's on it now. It needs the index
  node of each number that it names, and a merger needs that of each part that it has yet to move.
  It waits for a node that it needs. If its own desk is down, it's kept until that comes back.
- A request never fails because of a fault, since its desk tries an abandoned move again. Each new
  try of a stuck move waits, and then rests, twice as long as the one before, up to 1,024 periods of
  the timer, each of twice `--delay` ticks plus one. That starts over with each request or part of a
  merger, and after a crash of the desk.
- A group is abandoned, cleaned up and tried again as one move, which is named by its first line's
  part number. It starts again when its desk crashes, so under constant crashes a large one may only
  get through when they stop.
- A lookup or a list prints "wait" when a store tells it to, or else if it's still unanswered at
  some point between 4 and 10 times `--delay` ticks after its turn came or its desk restarted. It
  prints that only once, and once more after each crash of its desk.
- Once every request is answered and every marker is gone, a `wait` or a run's end still lets the
  desks hear that their writes were made, which may take a few ticks. It doesn't if that needs a
  node that's down, so a run may end with no "restarted" line.

### What's printed
- A cleanup line is printed for every marker that's dropped without its write, whether its move was
  abandoned or refused, or a late message left it at a store that didn't know the move was over.
- A count of 1,000 parts or more has commas, in a list's "done" as in a merger's.
- A list or a group is one request, in its buyer's queue and in the totals. A list's "wait" counts
  among the lookups told to wait. A group's "is taken" is one collision, and "is closed" is never
  one.
- The count of lost messages includes those to a node that's down, and the first question of a
  request that's given to an idle desk while it's down.

### Scripts
- A script's lines may end in CR LF, and a byte-order mark at the start of any line is ignored.
- Numbers, suppliers and buyers are single words, and case matters, so `b-1` isn't `B-1`. Runs of
  spaces in a description become one.
- A buyer can't be named `mergers`, or have a name that starts with `shard-` or `index-`.
- A `wait` or a `crash` lasts from 1 to 1,000,000 ticks.
- A desk exists only if the script gives it a request, so `crash mergers 5` needs a `merge`.
- The node in a `crash` line is read as a name is, and so is a line's first word, unless that's
  `wait`, `crash` or `merge`. So an invisible character there is reported by its code too.
- In looking for a misplaced field, any white space ends a word of a description, even a no-break
  space.
- A mistake in a group is reported at the line that shows it: the second of two that clash, the
  101st, the `end` of an empty group, or a `begin` that has no `end`. Its message says "group".
- Only one mistake is reported: that of the first bad line, or else a `begin` with no `end`, or else
  a `crash` of a desk that doesn't exist. In a line that isn't UTF-8 or has a control character,
  that's the mistake, unless the first one in its words is a bad number or a bad name.

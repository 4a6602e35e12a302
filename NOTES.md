# Notes

## Open questions about the spec
- **If a move has two markers at one store, should the end of one end the other?** The ticket says
  that once a store has cleared a move's marker or made its write, that move should never hold
  anyone up there again. I took that to mean that it gets no new marker there. One that's already
  there still waits for its own word from the desk, so it holds people up if the desk goes down
  before that word gets through. The ticket accepts waiting for a change's desk, and ending them
  together would change the order of cleanup lines with the default options, which must stay.

## Rules that must always hold
1. No two live parts share a number, even when renumberings race.
2. A lookup returns the current part or asks me to wait. It never says that a part is missing while
   that part exists with the number that I asked for, even if it's moving.
3. A move that would collide is refused, and my original part is intact.
4. No part is lost, doubled or half moved, whatever crashes and whatever the network does. An edit
   that I'm told is done happened exactly once.
5. From the moment a merger says "done", no part has the old supplier, ever again, whatever crashes
   and whatever the network does.
6. Markers are temporary. Once the nodes can talk again, every request is answered and every marker
   is gone, even those of abandoned moves.
7. A request that's refused as closed leaves every part intact, and is refused only if that
   supplier's merger has begun.
8. While my desk is up, my lookup or list soon gives me an answer or tells me to wait, counting from
   its turn. One that's queued behind my own stuck edit is silent until then.
9. A group happens whole and exactly once, or not at all, whatever crashes and whatever the network
   does. Once any buyer has been shown one of its changes, no later request finds another unmade.
10. A group never makes a number look missing or free if it's in use both before and after.
11. A list changes nothing in the catalog.
12. A list shows no other supplier's part, and none twice.
13. No supplier or buyer has two spellings that differ only by invisible characters or by how an
    accent was typed.
14. A marker that's gone never comes back for the same move. Once a store has cleared a move's marker
    or made its write, that move gets no new marker there.
15. With one request stuck on a shard or an index node, and no other fault, however long the crash,
    another buyer's lookup or list that doesn't need that node is answered within 5,000 times
    `--delay` ticks. A stuck add, edit or group is answered within as long of the node's return.

Rules 1 to 8 hold with groups too.

## Other rules
- A request names a part by its number, and applies to whichever part has that number at the time.
- Only numbers collide, and they're unique across all suppliers. So a change of supplier alone can't
  collide, and nor can a merger.
- A part can't be deleted. Once a renumbering commits, the old number is "missing", and is free.
- A crashed node always comes back, with all that it had saved. Whatever needs it waits for it.
- Numbers, suppliers and buyers are single words, and case matters, so `b-1` isn't `B-1`. Runs of
  spaces in a description become one.
- The node in a `crash` line is read as a name is, and so is a line's first word, unless that's
  `wait`, `crash` or `merge`. So an invisible character there is reported by its code too.
- In looking for a misplaced field, any white space ends a word of a description, even a no-break
  space.
- A move that's abandoned is tried again by its desk, so a request never fails because of a fault.
- A move that's stuck, as when a shard is down, is abandoned so that lookups can reach the part.
  Each new try waits, and then rests, twice as long as the one before, up to 1,024 periods of the
  timer, each of twice `--delay` ticks plus one. That starts over with each request or part of a
  merger, and after a crash of the desk.
- A request needs a shard only if it names a supplier or a part that's on it now. It needs the index
  node of each number that it names, and a merger needs that of each number on its list.
- While a desk is down, lookups of the part that it was moving wait for it. A request that's given
  to a desk that's down is kept until it comes back.
- A lookup or a list prints "wait" when a store tells it to, or else if it's still unanswered at
  some point between 4 and 10 times `--delay` ticks after its turn came or its desk restarted. It
  prints that only once, and once more after each crash of its desk. Both count among the lookups
  told to wait.
- A list shows all of its supplier's parts as they were at one instant of its turn. It's one
  request, in its buyer's queue and in the totals.
- A list asks only its supplier's shard. It waits while a marker there would add, change or remove
  one of that supplier's rows, and for no other marker. It waits for newer markers only if one of
  the supplier's rows is written meanwhile. Failing that, a stuck move holds it up for one try at
  most. Changes that keep overlapping can do so for as long as they last. It holds nothing up.
- A count of 1,000 parts or more has commas, in a list's "done" as in a merger's.
- A merger isn't atomic: its parts move one at a time. It waits for every marker on a row of its
  supplier, even one whose move will be refused, and even while that move's desk is down. So
  refused requests may hold up its "done". Mergers run one after another, in the script's order. A
  supplier can't be merged into itself.
- A supplier closes when its merger's first question reaches its shard. A part whose new row was
  marked before then still arrives, so its "done" may follow one of the merger's "moved" lines.
  In a group, that's so even if the group's other parts and numbers were marked after the closing.
- Closing costs no ticks or messages in a run where nothing is refused as closed.
- "missing" and "is taken" come before "is closed", which isn't counted as a collision. Until a
  closed supplier's part is moved, it can be looked up and edited, even by an edit that names that
  supplier.
- A group is one request, in its buyer's queue and in the totals. Its edits name their parts by the
  numbers from before it, and collisions are judged on the catalog after it.
- A group's refusal was true at some instant of its turn. If nothing races with it, "is missing"
  comes before "is taken" and that before "is closed", and then the earliest line decides. "is
  taken" counts as one collision.
- A group may edit a part that a merger hasn't moved yet. If the part keeps its supplier, the merger
  still moves it, under its new number.
- A group is abandoned, cleaned up and tried again as one move, which is named by its first line's
  part number. Groups that want the same parts, in any order, are all answered.
- A group starts again when its desk crashes, so under constant crashes a large one may only get
  through when they stop.
- A mistake in a group is reported at the line that shows it: the second of two that clash, the
  101st, the `end` of an empty group, or a `begin` that has no `end`. Its message says "group".
- `--answers` changes only what's printed, and not the run.
- A cleanup line is printed for every marker that's dropped without its write, whether its move was
  abandoned or refused, or a late message left it at a store that didn't know the move was over.
- The whole script is checked before any of it runs. A `wait` or a `crash` lasts from 1 to 1,000,000
  ticks, and a buyer can't be named `mergers` or have a name that starts with `shard-` or `index-`.
- A desk exists only if the script gives it a request, so `crash mergers 5` needs a `merge`.
- Once every request is answered and every marker is gone, a `wait` or a run's end still lets the
  desks hear that their writes were made, which may take a few ticks. It doesn't if that needs a node
  that's down, so a run may end with no "restarted" line.
- The count of lost messages includes those to a node that's down, and the first question of a
  request that's given to an idle desk while it's down.
- A script's lines may end in CR LF, and a byte-order mark at the start of any line is ignored.

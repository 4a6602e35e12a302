# Notes

## Open questions about the spec
- **What can a move collide with?** The spec names only one unique thing, the part number, and it's
  unique across all suppliers. So an add, or an edit that gives a new number, can collide. A change
  of supplier alone can't, and nor can a merger.
- **Is a merged supplier closed for good?** The spec doesn't say so, and here it isn't. A merger ends
  once the supplier has no parts, and a later add or edit may name that supplier again.
- **Can a part be deleted?** The spec lists no such request, so there's none. A number is free again
  once its part has been renumbered.
- **Does a crashed node come back?** Here it always does, with all that it had saved. There are no
  replicas, so whatever needs that node waits for it.

## Rules that must always hold
1. No two live parts share a number, even when renumberings race.
2. A lookup returns the current part or asks me to wait. It never says that a part is missing while
   that part exists, even if it's moving.
3. A move that would collide is refused, and my original part is intact.
4. No part is lost, doubled or half moved, whatever crashes and whatever the network does. An edit
   that I'm told is done happened exactly once.
5. When a merger is done, the old supplier has no parts left.
6. Markers are temporary. Once the nodes can talk again, every request is answered and every marker
   is gone, even those of abandoned moves.

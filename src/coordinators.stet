// Makes all of a move's writes or none of them, by two-phase commit. The writes are marked one at
// a time, and the move commits in the step that saves its markers in `decided`. Nothing is saved
// about a move that doesn't commit, so a marker that's unknown here is one to release. Several
// parts' moves can be made as one, with one serial number.
import ./messages { Marker, MoveId, ToDesk, ToStore }
import ./parts { Entry, Layout, Move, Write, are_apart }

// A move that's collecting its markers. `held` has one for each of the first writes.
pub data OpenMove { moves: List<Move>, writes: List<Write>, held: List<Marker> }

// Whether this move's new row was marked after its supplier had closed.
pub spec fn OpenMove.has_late_row(self, last: Marker, move: Move) -> Bool {
  any marker in @held + [last] {
    marker.is_after_closing and marker.write.after == Entry.row(move.after)
  }
}

pub type Coordinator {
  pub readonly desk: Text,
  pub readonly layout: Layout,
  // Saved. This is the open move's serial number, or else the next one's. Earlier moves are over.
  pub readonly serial: Int = 1,
  // Saved. These markers' moves have committed, and their stores haven't confirmed the writes yet.
  pub readonly decided: List<Marker> = [],
  // Lost in a crash.
  pub readonly open: OpenMove? = none,
}
  claim every marker in @decided { marker.move.desk == @desk and marker.move.serial < @serial }
  claim if @open is some(open) {
    @layout.is_plan(open.moves, open.writes)
      and open.moves.size > 0
      and open.held.size < open.writes.size
      and every at, marker in open.held {
        marker.move == @move_id() and marker.write == open.writes[at]
      }
  }

// Whether the open move is counting on this marker.
pub spec fn Coordinator.counts_on(self, marker: Marker) -> Bool {
  @open is some(open) and open.held.has(marker)
}

// Whether the open move has this write, and has already marked all of those before it.
pub spec fn Coordinator.has_reached(self, write: Write) -> Bool {
  @open is some(open) and any at, other in open.writes { other == write and at <= open.held.size }
}

// All that one step of a desk can do to its coordinator.
pub spec fn is_desk_step(
  before: Coordinator,
  after: Coordinator,
  heard: ToDesk?,
  committed: [Move],
) -> Bool {
  counts_on_replies = every marker: Marker {
    if after.counts_on(marker) { before.counts_on(marker) or heard == ToDesk.marked(marker) }
  }

  decides_rightly = if committed.is_empty() {
    every marker: Marker {
      after.decided.has(marker) == (before.decided.has(marker) and heard != ToDesk.applied(marker))
    }
  } else {
    heard is some(:marked(last))
      and before.open is some(open)
      and open.moves == committed
      and open.held.size + 1 == open.writes.size
      and last.move == before.move_id()
      and last.write == open.writes[open.held.size]
      and before.closed_supplier(last) is none
      and after.decided == before.decided + open.held + [last]
  }

  after.desk == before.desk
    and after.layout == before.layout
    and after.serial >= before.serial
    and counts_on_replies
    and decides_rightly
}

// A desk commits only what it has decided, and releases only what it never will.
pub spec fn Coordinator.may_send(self, message: ToStore) -> Bool {
  match message {
    :commit(marker) => @decided.has(marker)
    :release(marker) =>
      marker.move.desk == @desk and marker.move.serial < @serial and not @decided.has(marker)
    :look_up(_, _) | :close(_, _) | :list(_, _, _) | :mark(_, _) => true
  }
}

pub fn Coordinator.new(desk: Str, layout: Layout) -> Coordinator { Coordinator { desk, layout } }

pub fn Coordinator.move_id(self) -> MoveId { MoveId { desk: @desk, serial: @serial } }

pub fn Coordinator.begin(edit self, take moves: List<Move>, suspect: Text? = none) {
  require @open is none
  proved require moves.size > 0, are_apart(moves)

  @open = OpenMove { writes: @layout.plan(moves, suspect), moves, held: [] }
}

// The request for the next marker that the open move needs.
pub fn Coordinator.next_mark(self) -> ToStore? {
  open = try @open
  ToStore.mark(@move_id(), open.writes[open.held.size])
}

pub fn Coordinator.awaits(self, move: MoveId, write: Write) -> Bool {
  @next_mark() == ToStore.mark(move, write)
}

// If this is the open move's last marker, the first closed supplier that it would bring a part to.
// Waiting for the last one lets every other reason to refuse come first.
pub fn Coordinator.closed_supplier(self, last: Marker) -> Text? {
  claim if result is some(supplier) {
    @open is some(open) and open.held.size + 1 == open.writes.size and any move in open.moves {
      move.new_supplier() == supplier and open.has_late_row(last, move)
    }
  }

  claim if result is none and @open is some(open) and open.held.size + 1 == open.writes.size {
    every move in open.moves {
      move.new_supplier() is none or not open.has_late_row(last, move)
    }
  }

  open = try @open
  if open.held.size + 1 < open.writes.size { return none }
  for move in open.moves {
    if move.new_supplier() is some(supplier)
        and (is_too_late(last, move) or open.held.any(marker => is_too_late(marker, move))) {
      return supplier
    }
  }

  none
}

// Whether this is the marker for the move's new row, and that row's supplier had already closed.
fn is_too_late(marker: Marker, move: Move) -> Bool {
  marker.is_after_closing and marker.write.after == Entry.row(move.after)
}

// Returns the moves if this was their last marker, in which case they have now committed.
pub fn Coordinator.accept(edit self, marker: Marker) -> List<Move>? {
  require @awaits(marker.move, marker.write)
  proved require @closed_supplier(marker) is none

  var open = @open.take() else panic("only an open move awaits a marker")
  open.held.push(marker)
  if open.held.size < open.writes.size {
    @open = open
    return none
  }

  @decided.extend(open.held)
  @serial += 1
  open.moves
}

// Ends the open move without making it, and returns the messages that free its markers.
pub fn Coordinator.abandon(edit self) -> List<ToStore> {
  open = @open.take() else return []
  @serial += 1
  open.held.map(marker => ToStore.release(marker))
}

// A restarted node can't know whether a move was open, so it always skips that serial number.
pub fn Coordinator.restart(edit self) {
  @open = none
  @serial += 1
}

// What a store should do with one of this desk's markers, or none if that isn't settled yet.
pub fn Coordinator.verdict(self, marker: Marker) -> ToStore? {
  if @decided.has(marker) { return ToStore.commit(marker) }
  if marker.move.serial < @serial { ToStore.release(marker) } else { none }
}

pub fn Coordinator.commits(self) -> List<ToStore> { @decided.map(marker => ToStore.commit(marker)) }

pub fn Coordinator.confirm(edit self, marker: Marker) { @decided.retain(other => other != marker) }

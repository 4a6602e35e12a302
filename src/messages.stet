// What the nodes say to each other. Any message may be lost, repeated, or overtaken by later ones.
import ./parts { Part, Place, Write }

// One try at a move. A desk never uses a serial number twice.
pub data MoveId { desk: Text, serial: Int }

// A write that a store has promised to make if its move commits. A store's tickets go up, so they
// say which of its markers are older.
pub data Marker {
  move: MoveId,
  write: Write,
  ticket: Int,
  // The write is of a row whose supplier had already closed when it was marked.
  is_after_closing: Bool = false,
}

// One question from a desk to a store. The reply repeats it, so that a late one can be told apart.
pub data Query { desk: Text, serial: Int, place: Place }

pub type Answer =
  | found(Part)
  | missing
  | wait        // The part may be moving, so ask again.
  | see(Place)  // Ask this shard.

// An instant at which a shard held up a list: the version of the supplier's rows, and the ticket of
// the next marker.
pub data Stamp { version: Int, next_ticket: Int }

pub fn Stamp.waits_for(self, marker: Marker, supplier: Str) -> Bool {
  marker.ticket < @next_ticket and marker.write.changes_row_of(supplier)
}

// A shard's reply to a list.
pub type Listing =
  | found(List<Part>)
  | wait(Stamp)  // They may be changing, so ask again with this.

pub type ToStore =
  | look_up(Query, number: Text)
  | close(Query, supplier: Text)  // A merger closes it for good, and asks which parts remain.
  | list(Query, supplier: Text, Stamp?)  // A buyer's list asks this, and it changes nothing.
  | mark(MoveId, Write)
  | commit(Marker)
  | release(Marker)  // This marker's write will never be made.

pub type ToDesk =
  | answer(Query, Answer)
  | remaining(Query, numbers: List<Text>)  // The parts that a closed supplier may still have.
  | listing(Query, Listing)
  | marked(Marker)
  | conflict(MoveId, Write)  // The store doesn't hold what this write would replace.
  | applied(Marker)
  | inquire(Marker)  // This marker is getting old. What became of its move?

pub fn ToStore.place(self) -> Place {
  match self {
    :look_up(query, _) | :close(query, _) | :list(query, _, _) => query.place
    :mark(_, write) => write.place
    :commit(marker) | :release(marker) => marker.write.place
  }
}

pub fn ToDesk.desk(self) -> Str {
  match self {
    :answer(query, _) | :remaining(query, _) | :listing(query, _) => query.desk
    :conflict(move, _) => move.desk
    :marked(marker) | :applied(marker) | :inquire(marker) => marker.move.desk
  }
}

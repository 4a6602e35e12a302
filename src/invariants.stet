// What's true of the nodes taken together, though none of them can see it. Only proofs use this.
import ./coordinators { is_desk_step }
import ./desks { Desk }
import ./messages { Marker, ToDesk, ToStore }
import ./networks { Message }
import ./parts {
  Entry, Layout, Move, Part, Place, Write, are_apart, is_written, part_after, part_before, touches,
}
import ./stores { Store }

pub type Stores = Map<Place, Store>
pub type Desks = Map<Text, Desk>

// The live parts, by number.
pub type Catalog = SpecMap<Text, Part>

// Each part is kept under its own number.
pub spec fn is_keyed_by_number(catalog: Catalog) -> Bool {
  every number: Text {
    if catalog.get(number) is some(part) { part.number == number }
  }
}

// Each move starts from its part as it is now, and takes no number that another part still has
// once they're all made.
pub spec fn can_make(catalog: Catalog, moves: [Move]) -> Bool {
  are_apart(moves) and every move in moves {
    catalog.get(move.after.number) == part_before(moves, move.after.number)
      and if move.before is some(part) { catalog.get(part.number) == part }
  }
}

pub spec fn after_moves(catalog: Catalog, moves: [Move]) -> Catalog {
  opaque

  with_results(without_originals(catalog, moves), moves)
}

spec fn without_originals(catalog: Catalog, moves: [Move]) -> Catalog {
  claim every number: Text {
    result.get(number)
      == if any move in moves { move.before?.number == number } {
        none
      } else {
        catalog.get(number)
      }
  }

  last = moves.last() else return catalog
  rest = without_originals(catalog, moves[..moves.size - 1])
  if last.before is some(part) { rest.without(part.number) } else { rest }
}

spec fn with_results(catalog: Catalog, moves: [Move]) -> Catalog {
  claim every number: Text {
    (any move in moves { move.after.number == number }) or result.get(number) == catalog.get(number)
  }

  claim if are_apart(moves) {
    every move in moves { result.get(move.after.number) == move.after }
  }

  last = moves.last() else return catalog
  with_results(catalog, moves[..moves.size - 1]).with_entry(last.after.number, last.after)
}

// All of the moves are made, and nothing else is. So a number is only freed if its part has left it
// and no other has come to it.
pub spec fn changes_only(before: Catalog, after: Catalog, moves: [Move]) -> Bool {
  opaque

  are_all_made = every move in moves { after.get(move.after.number) == move.after }
  are_all_kept = every number: Text {
    (any move in moves { move.after.number == number })
      or after.get(number)
        == if any move in moves { move.before?.number == number } {
          none
        } else {
          before.get(number)
        }
  }

  are_all_made and are_all_kept
}

// The moves change the numbers that they touch, and no others.
pub proof fn moves_are_made(catalog: Catalog, moves: [Move]) {
  require are_apart(moves)

  claim changes_only(catalog, after_moves(catalog, moves), moves)
  claim if is_keyed_by_number(catalog) { is_keyed_by_number(after_moves(catalog, moves)) }
  claim if moves.is_empty() { identical(after_moves(catalog, moves), catalog) }
  claim every number: Text {
    after_moves(catalog, moves).get(number)
      == if touches(moves, number) { part_after(moves, number) } else { catalog.get(number) }
  }
}

// No part is lost or doubled.
pub proof fn moves_keep_count(catalog: Catalog, moves: [Move]) {
  require can_make(catalog, moves)

  claim after_moves(catalog, moves).size()
    == catalog.size() + moves.count(move => move.before is none)

  originals_are_counted(catalog, moves)
  results_are_counted(without_originals(catalog, moves), moves)
}

proof fn originals_are_counted(catalog: Catalog, moves: [Move]) {
  require are_apart(moves),
    every move in moves {
      if move.before is some(part) { catalog.has(part.number) }
    }

  claim without_originals(catalog, moves).size()
    == catalog.size() - moves.size + moves.count(move => move.before is none)

  if moves.size > 0 { originals_are_counted(catalog, moves[..moves.size - 1]) }
}

proof fn results_are_counted(catalog: Catalog, moves: [Move]) {
  require are_apart(moves), every move in moves { not catalog.has(move.after.number) }

  claim with_results(catalog, moves).size() == catalog.size() + moves.size

  if moves.size > 0 { results_are_counted(catalog, moves[..moves.size - 1]) }
}

pub spec fn is_held(stores: Stores, marker: Marker) -> Bool {
  stores.get(marker.write.place) is some(store) and store.holds(marker)
}

// Its ticket has been used, so once this marker is gone, it can't come back.
pub spec fn is_issued(stores: Stores, marker: Marker) -> Bool {
  stores.get(marker.write.place) is some(store) and marker.ticket < store.next_ticket
}

pub spec fn is_counted_on(desks: Desks, marker: Marker) -> Bool {
  desks.get(marker.move.desk) is some(desk) and desk.coordinator.counts_on(marker)
}

pub spec fn is_decided(desks: Desks, marker: Marker) -> Bool {
  desks.get(marker.move.desk) is some(desk) and desk.coordinator.decided.has(marker)
}

// Its move has committed or been abandoned.
pub spec fn is_over(desks: Desks, marker: Marker) -> Bool {
  desks.get(marker.move.desk) is some(desk) and marker.move.serial < desk.coordinator.serial
}

// What a place keeps under a number, counting a write that has committed but hasn't been made yet.
pub spec fn current_entry(stores: Stores, desks: Desks, place: Place, number: Text) -> Entry? {
  store = stores.get(place) else return none
  if store.markers.get(number) is some(marker) and is_decided(desks, marker) {
    marker.write.after
  } else {
    store.entries.get(number)
  }
}

// Each live part has one row, on its supplier's shard, and one pointer to it. There's nothing else.
pub spec fn nodes_keep(layout: Layout, stores: Stores, desks: Desks, catalog: Catalog) -> Bool {
  every place: Place {
    every number: Text {
      current_entry(stores, desks, place, number) == layout.entry_for(place, catalog.get(number))
    }
  }
}

// No store drops a marker that an open move is counting on, or later makes one that's decided.
pub spec fn promises_are_kept(stores: Stores, desks: Desks) -> Bool {
  every marker: Marker {
    (not is_counted_on(desks, marker) or is_held(stores, marker))
      and (not is_decided(desks, marker) or is_issued(stores, marker))
  }
}

// What a message's receiver relies on. Each of these stays true for good, which is why it doesn't
// matter how late a message comes, or how often.
pub spec fn is_reliable(stores: Stores, desks: Desks, message: Message) -> Bool {
  match message {
    :to_desk(:marked(marker)) =>
      is_issued(stores, marker) and (is_held(stores, marker) or is_over(desks, marker))
    :to_desk(:applied(marker)) => is_issued(stores, marker) and not is_held(stores, marker)
    :to_store(:commit(marker)) =>
      is_issued(stores, marker) and (is_decided(desks, marker) or not is_held(stores, marker))
    :to_store(:release(marker)) => is_over(desks, marker) and not is_decided(desks, marker)
    else => true
  }
}

// A desk's step breaks no promise, and leaves every message reliable, as is what it sends.
pub proof fn desk_keeps_reliable(
  stores: Stores,
  before: Desks,
  after: Desks,
  name: Text,
  heard: ToDesk?,
  committed: [Move],
  sent: [ToStore],
) {
  require promises_are_kept(stores, before)
  require if heard is some(message) { is_reliable(stores, before, :to_desk(message)) }
  require before.has(name), after.has(name), before[name].coordinator.desk == name
  require is_desk_step(before[name].coordinator, after[name].coordinator, heard, committed)
  require every message in sent { after[name].coordinator.may_send(message) }
  require every other: Text {
    other == name or identical(after.get(other), before.get(other))
  }

  claim promises_are_kept(stores, after)
  claim every message: Message {
    if is_reliable(stores, before, message) { is_reliable(stores, after, message) }
  }

  claim every message in sent { is_reliable(stores, after, :to_store(message)) }
}

// If every write of a plan finds what it expects, then the move is a valid one, and its writes
// make just the changes that it calls for.
pub proof fn plan_makes_move(layout: Layout, catalog: Catalog, moves: [Move], writes: [Write]) {
  require layout.is_plan(moves, writes), is_keyed_by_number(catalog)
  require every write in writes {
    write.before == layout.entry_for(write.place, catalog.get(write.number))
  }

  spec next = after_moves(catalog, moves)
  claim can_make(catalog, moves)
  claim every write in writes {
    write.after == layout.entry_for(write.place, next.get(write.number))
  }

  claim every place: Place {
    every number: Text {
      is_written(writes, place, number)
        or layout.entry_for(place, next.get(number)) == layout.entry_for(place, catalog.get(number))
    }
  }

  moves_are_made(catalog, moves)
  prove every number: Text {
    layout.covers(writes, number, part_before(moves, number), part_after(moves, number))
  }

  prove every number: Text {
    if part_before(moves, number) is some(part) { catalog.get(number) == part }
  }

  prove every number: Text {
    if touches(moves, number) { catalog.get(number) == part_before(moves, number) }
  }
}

// A closed supplier is only refused with the last marker. So the move has all of its markers in
// place, and could be made.
pub proof fn last_marker_is_current(
  layout: Layout,
  stores: Stores,
  desks: Desks,
  catalog: Catalog,
  last: Marker,
) {
  spec name = last.move.desk

  require is_keyed_by_number(catalog), nodes_keep(layout, stores, desks, catalog)
  require promises_are_kept(stores, desks), is_reliable(stores, desks, :to_desk(:marked(last)))
  require desks.has(name), desks[name].coordinator.layout == layout
  require desks[name].coordinator.desk == name,
    every place, store in stores { store.place == place }

  claim if desks[name].coordinator.closed_supplier(last) is not none
      and desks[name].coordinator.awaits(last.move, last.write) {
    desks[name].coordinator.open is some(open) and can_make(catalog, open.moves)
  }

  if desks[name].coordinator.closed_supplier(last) is not none
      and desks[name].coordinator.awaits(last.move, last.write)
      and desks[name].coordinator.open is some(open) {
    prove is_held(stores, last)
    markers = open.held + [last]
    prove every marker in markers { is_held(stores, marker) and not is_decided(desks, marker) }
    prove every marker in markers {
      current_entry(stores, desks, marker.write.place, marker.write.number) == marker.write.before
    }

    plan_makes_move(layout, catalog, open.moves, open.writes)
  }
}

// When a move commits, all of its markers are in place, so its writes take effect together.
pub proof fn commit_keeps(
  layout: Layout,
  stores: Stores,
  before: Desks,
  after: Desks,
  catalog: Catalog,
  last: Marker,
  moves: [Move],
) {
  spec name = last.move.desk

  require moves.size > 0, is_keyed_by_number(catalog), nodes_keep(layout, stores, before, catalog)
  require promises_are_kept(stores, before), is_reliable(stores, before, :to_desk(:marked(last)))
  require before.has(name), after.has(name), before[name].coordinator.layout == layout
  require before[name].coordinator.desk == name,
    every place, store in stores { store.place == place }
  require is_desk_step(
    before[name].coordinator,
    after[name].coordinator,
    ToDesk.marked(last),
    moves,
  )
  require every other: Text {
    other == name or identical(after.get(other), before.get(other))
  }

  claim can_make(catalog, moves)
  claim nodes_keep(layout, stores, after, after_moves(catalog, moves))

  if before[name].coordinator.open is some(open) {
    markers = open.held + [last]
    prove every at in 0..open.writes.size { markers[at].write == open.writes[at] }
    prove every marker in markers { is_held(stores, marker) and not is_decided(before, marker) }
    prove every marker: Marker {
      is_decided(after, marker) == (is_decided(before, marker) or markers.has(marker))
    }

    prove every marker in markers {
      current_entry(stores, before, marker.write.place, marker.write.number) == marker.write.before
        and current_entry(stores, after, marker.write.place, marker.write.number)
          == marker.write.after
    }

    prove every at, write in open.writes {
      markers[at].write == write
        and write.before == layout.entry_for(write.place, catalog.get(write.number))
    }

    plan_makes_move(layout, catalog, moves, open.writes)
    prove every at, write in open.writes {
      markers[at].write == write
        and current_entry(stores, after, write.place, write.number) == write.after
    }

    prove every place: Place {
      every number: Text {
        is_written(open.writes, place, number)
          or current_entry(stores, after, place, number)
            == current_entry(stores, before, place, number)
      }
    }
  }
}

// Why a merged supplier never has a part again, and why nothing else is refused as closed. Only
// proofs use this.
import ./answers { has_no_parts }
import ./coordinators { Coordinator, is_desk_step }
import ./desks { Desk, Output, serves_buyer }
import ./invariants {
  Catalog, Desks, Stores, after_moves, can_make, is_counted_on, is_held, is_reliable,
  promises_are_kept,
}
import ./messages { Marker, ToDesk }
import ./networks { Message }
import ./parts { Entry, Layout, Move, part_after, part_before }

pub type Suppliers = SpecSet<Text>

// The supplier whose merger is at the front of this desk's queue.
pub spec fn merging(desk: Desk) -> Text? {
  if desk.requests.first() is some(:merge(from, _)) { from } else { none }
}

// The supplier's shard has closed it, and has no marker for a row of it from before then.
pub spec fn is_shut(layout: Layout, stores: Stores, supplier: Text) -> Bool {
  stores.get(layout.shard_of(supplier)) is some(store)
    and store.closed.has(supplier)
    and every _, marker in store.markers {
      if marker.write.after is some(:row(part)) and part.supplier == supplier {
        marker.is_after_closing
      }
    }
}

// A shard is only asked to close a supplier once its merger has begun. If a desk may still act on a
// reply that no parts remain, then that supplier is gone.
pub spec fn is_backed(begun: Suppliers, gone: Suppliers, desks: Desks, message: Message) -> Bool {
  match message {
    :to_store(:close(_, supplier)) => begun.has(supplier)
    :to_desk(:remaining(query, [])) => desks.get(query.desk) is some(desk)
      and (query.serial < desk.query_serial
        or (query.serial == desk.query_serial
          and desk.supplier_to_close() is some(supplier)
          and gone.has(supplier)))
    else => true
  }
}

// Each new row has a marker. So if its supplier is shut, the move only commits if the part was
// already there.
pub proof fn commit_keeps_empty(
  layout: Layout,
  stores: Stores,
  catalog: Catalog,
  before: Coordinator,
  after: Coordinator,
  last: Marker,
  moves: [Move],
) {
  require moves.size > 0,
    before.layout == layout,
    is_desk_step(before, after, ToDesk.marked(last), moves)
  require is_held(stores, last), can_make(catalog, moves)
  require every marker: Marker {
    if before.counts_on(marker) { is_held(stores, marker) }
  }

  claim every supplier: Text {
    if is_shut(layout, stores, supplier) and has_no_parts(catalog, supplier) {
      has_no_parts(after_moves(catalog, moves), supplier)
    }
  }

  invariants.moves_are_made(catalog, moves)
  if before.open is some(open) {
    prove every move in moves {
      if is_shut(layout, stores, move.after.supplier) { open.has_late_row(last, move) }
    } by {
      part = move.after
      home = layout.shard_of(part.supplier)
      prove part_after(moves, part.number) == part
      prove layout.covers(open.writes, part.number, part_before(moves, part.number), part)
      if open.writes.find_where(write => write.place == home and write.number == part.number)
          is some(at) {
        row = (open.held + [last])[at]
        prove row.write == open.writes[at] and is_held(stores, row)
        prove row.write.after == Entry.row(part)
      }
    }
  }
}

// A supplier is only refused as closed if some store has closed it.
pub proof fn refusal_is_backed(stores: Stores, desks: Desks, begun: Suppliers, last: Marker) {
  spec name = last.move.desk

  require desks.has(name), desks[name].coordinator.desk == name
  require promises_are_kept(stores, desks), is_reliable(stores, desks, :to_desk(:marked(last)))
  require every _, store in stores {
    every supplier: Text {
      if store.closed.has(supplier) { begun.has(supplier) }
    }
  }

  claim if desks[name].coordinator.awaits(last.move, last.write)
      and desks[name].coordinator.closed_supplier(last) is some(supplier) {
    begun.has(supplier)
  }

  if desks[name].coordinator.awaits(last.move, last.write)
      and desks[name].coordinator.open is some(open) {
    prove every marker in open.held { is_counted_on(desks, marker) }
    prove every marker in open.held + [last] { is_held(stores, marker) }
  }
}

// Why a merged supplier never has a part again, and why nothing else is refused as closed. Only
// proofs use this.
import ./answers { has_no_parts }
import ./coordinators { Coordinator, is_desk_step }
import ./desks { Desk, Output, serves_buyer }
import ./invariants { Catalog, Desks, Stores, after_moves, can_make, is_held }
import ./messages { Marker, ToDesk }
import ./networks { Message }
import ./parts { Layout, Move }

pub type Suppliers = SpecSet<Text>

// The supplier whose merger is at the front of this desk's queue.
pub spec fn merging(desk: Desk) -> Text? {
  if desk.requests.first() is some(:merge(from, _)) { from } else { none }
}

// The supplier's shard has closed it, and has no marker for a row of it from before then.
pub spec fn is_shut(layout: Layout, stores: Stores, supplier: Text) -> Bool {
  stores.get(layout.shard_of(supplier)) is some(store)
    and store.closed.has(supplier)
    and every _, marker in store.markers {
      if marker.write.after is some(:row(part)) and part.supplier == supplier {
        marker.is_after_closing
      }
    }
}

// A list is only asked for once its merger has begun, and an empty one that a desk may still act on
// is of a supplier that's gone.
pub spec fn is_backed(begun: Suppliers, gone: Suppliers, desks: Desks, message: Message) -> Bool {
  match message {
    :to_store(:list(_, supplier)) => begun.has(supplier)
    :to_desk(:listed(query, [])) => desks.get(query.desk) is some(desk)
      and (query.serial < desk.query_serial
        or (query.serial == desk.query_serial
          and desk.supplier_to_list() is some(supplier)
          and gone.has(supplier)))
    else => true
  }
}

// A move's last marker is for its new row. So if that supplier is shut, the move only commits if
// the part was already there.
pub proof fn commit_keeps_empty(
  layout: Layout,
  stores: Stores,
  catalog: Catalog,
  before: Coordinator,
  after: Coordinator,
  last: Marker,
  moves: [Move],
) {
  require before.layout == layout, is_desk_step(before, after, ToDesk.marked(last), moves)
  require is_held(stores, last), can_make(catalog, moves)

  claim every supplier: Text {
    if is_shut(layout, stores, supplier) and has_no_parts(catalog, supplier) {
      has_no_parts(after_moves(catalog, moves), supplier)
    }
  }
}

// Why a list that was held up is right, even if its rows have newer markers by then. Only proofs
// use this.
import ./answers { Snapshot, ends_with, is_apt, is_list_of, was_right }
import ./desks { Output, Turn, serves_buyer }
import ./invariants {
  Catalog, Desks, Stores, current_entry, is_keyed_by_number, is_decided, is_held, is_reliable,
  nodes_keep,
}
import ./messages { Listing, Marker, Query, Stamp, ToDesk, ToStore }
import ./networks { Message }
import ./parts { Entry, Layout, Part, Place }
import ./stores { Store, is_store_step, keeps_versions }

// The store's rows for this supplier, leaving its markers aside, are the catalog's.
spec fn shows(store: Store, catalog: Catalog, supplier: Text) -> Bool {
  is_keyed_by_number(catalog) and every number: Text {
    store.row(supplier, number)
      == if catalog.get(number) is some(part) and part.supplier == supplier { part } else { none }
  }
}

spec fn was_shown(past: [Snapshot], turn: Turn, store: Store, supplier: Text) -> Bool {
  any then in past { then.is_during(turn) and shows(store, then.live, supplier) }
}

spec fn awaits_commit(store: Store, desks: Desks, supplier: Text, stamp: Stamp) -> Bool {
  any marker: Marker {
    store.holds(marker) and stamp.waits_for(marker, supplier) and is_decided(desks, marker)
  }
}

// A stamp is *sound* if the shard will ignore it, or if the supplier's rows were right during the
// list's turn, or if it waits for a marker that has committed. That marker can only go by being
// written, after which the shard ignores the stamp.
pub spec fn is_sound(
  layout: Layout,
  past: [Snapshot],
  stores: Stores,
  desks: Desks,
  turn: Turn,
  stamp: Stamp,
) -> Bool {
  opaque

  turn.request is :list(supplier)
    and stores.get(layout.shard_of(supplier)) is some(store)
    and stamp.version <= store.version(supplier)
    and (stamp.version < store.version(supplier)
      or was_shown(past, turn, store, supplier)
      or awaits_commit(store, desks, supplier, stamp))
}

// So is each stamp that a desk has.
pub spec fn desks_are_sound(
  layout: Layout,
  past: [Snapshot],
  stores: Stores,
  desks: Desks,
) -> Bool {
  every _, desk in desks {
    if desk.stamp() is some(stamp) {
      desk.turn() is some(turn) and is_sound(layout, past, stores, desks, turn, stamp)
    }
  }
}

// And each that's on its way to a desk, unless the desk will ignore it.
pub spec fn brings_sound_stamp(
  layout: Layout,
  past: [Snapshot],
  stores: Stores,
  desks: Desks,
  message: Message,
) -> Bool {
  if message is :to_desk(:listing(query, :wait(stamp))) {
    desks.get(query.desk) is some(desk)
      and (query.serial < desk.query_serial
        or (query.serial == desk.query_serial
          and desk.turn() is some(turn)
          and is_sound(layout, past, stores, desks, turn, stamp)))
  } else {
    true
  }
}

pub proof fn time_keeps_sound(layout: Layout, past: [Snapshot], stores: Stores, now: Snapshot) {
  claim every turn: Turn {
    every stamp: Stamp {
      if is_sound(layout, past, stores, now.desks, turn, stamp) {
        is_sound(layout, past + [now], stores, now.desks, turn, stamp)
      }
    }
  }
}

// A desk forgets a decision only once its marker is gone.
pub proof fn desk_keeps_sound(
  layout: Layout,
  past: [Snapshot],
  stores: Stores,
  before: Desks,
  after: Desks,
  name: Text,
  heard: ToDesk?,
  output: Output,
) {
  require desks_are_sound(layout, past, stores, before)
  require if heard is some(message) {
    message.desk() == name and brings_sound_stamp(layout, past, stores, before, :to_desk(message))
  }

  require before.has(name), after.has(name), serves_buyer(before[name], after[name], heard, output)
  require every other: Text {
    other == name or identical(after.get(other), before.get(other))
  }

  require every place, store in stores { store.place == place }
  require every marker: Marker {
    if is_held(stores, marker) and is_decided(before, marker) { is_decided(after, marker) }
  }

  claim desks_are_sound(layout, past, stores, after)
  claim every message: Message {
    if brings_sound_stamp(layout, past, stores, before, message) {
      brings_sound_stamp(layout, past, stores, after, message)
    }
  }

  prove every turn: Turn {
    every stamp: Stamp {
      if is_sound(layout, past, stores, before, turn, stamp) {
        is_sound(layout, past, stores, after, turn, stamp)
      }
    }
  }
}

// Unless the version goes up, a store keeps the supplier's rows, and its markers that have
// committed.
spec fn keeps_rows(before: Store, after: Store, desks: Desks, supplier: Text) -> Bool {
  are_rows_kept = every number: Text { after.row(supplier, number) == before.row(supplier, number) }
  are_markers_kept = every marker: Marker {
    if before.holds(marker)
        and marker.write.changes_row_of(supplier)
        and is_decided(desks, marker) {
      after.holds(marker)
    }
  }

  after.version(supplier) > before.version(supplier)
    or (after.version(supplier) == before.version(supplier) and are_rows_kept and are_markers_kept)
}

// With no message, the store has only swept.
pub proof fn store_keeps_sound(
  layout: Layout,
  past: [Snapshot],
  before: Stores,
  after: Stores,
  desks: Desks,
  place: Place,
  heard: ToStore?,
) {
  require before.has(place), after.has(place)
  require every other: Place {
    other == place or identical(after.get(other), before.get(other))
  }

  require if heard is some(message) {
    is_reliable(before, desks, :to_store(message))
      and is_store_step(before[place], after[place], message)
      and keeps_versions(before[place], after[place], message)
  } else {
    identical(after[place].entries, before[place].entries)
      and identical(after[place].markers, before[place].markers)
      and identical(after[place].versions, before[place].versions)
  }

  claim every turn: Turn {
    every stamp: Stamp {
      if is_sound(layout, past, before, desks, turn, stamp) {
        is_sound(layout, past, after, desks, turn, stamp)
      }
    }
  }

  prove every supplier: Text { keeps_rows(before[place], after[place], desks, supplier) }
}

// A shard's reply to a list is a sound stamp, or else rows that were right during the list's turn.
proof fn listing_is_right(
  layout: Layout,
  past: [Snapshot],
  stores: Stores,
  desks: Desks,
  live: Catalog,
  turn: Turn,
  supplier: Text,
  last_try: Stamp?,
  reply: Listing,
) {
  spec shard = layout.shard_of(supplier)

  require is_keyed_by_number(live),
    nodes_keep(layout, stores, desks, live),
    ends_with(past, live, desks)
  require turn.request == :list(supplier), past[past.size - 1].is_during(turn)
  require if last_try is some(stamp) { is_sound(layout, past, stores, desks, turn, stamp) }
  require stores.has(shard), stores[shard].may_list(supplier, last_try, reply)

  claim match reply {
    :found(parts) => was_right(past, turn, :listed(parts))
    :wait(stamp) => is_sound(layout, past, stores, desks, turn, stamp)
  }

  // Unless a marker on one of the supplier's rows has committed, those rows are right now.
  store = stores[shard]
  if not awaits_commit(store, desks, supplier, store.stamp(supplier)) {
    prove every number: Text {
      current_entry(stores, desks, shard, number) == layout.entry_for(shard, live.get(number))
    }

    prove shows(store, live, supplier)
  }

  if reply is :found(parts) { prove was_shown(past, turn, store, supplier) }
}

// So the reply is one that its desk can rely on, whenever it comes.
pub proof fn reply_is_sound(
  layout: Layout,
  past: [Snapshot],
  stores: Stores,
  desks: Desks,
  live: Catalog,
  query: Query,
  supplier: Text,
  last_try: Stamp?,
  reply: Listing,
) {
  require is_keyed_by_number(live),
    nodes_keep(layout, stores, desks, live),
    ends_with(past, live, desks)
  require every name, desk in desks {
    desk.coordinator.desk == name and desk.coordinator.layout == layout
  }

  require desks_are_sound(layout, past, stores, desks)
  require is_apt(past, desks, :to_store(:list(query, supplier, last_try)))
  require stores.has(query.place), stores[query.place].may_list(supplier, last_try, reply)

  claim is_apt(past, desks, :to_desk(:listing(query, reply)))
  claim brings_sound_stamp(layout, past, stores, desks, :to_desk(:listing(query, reply)))

  answers.listing_is_apt(past, desks, query, supplier, last_try, reply)
  if desks[query.desk].query_serial == query.serial and desks[query.desk].turn() is some(turn) {
    listing_is_right(layout, past, stores, desks, live, turn, supplier, last_try, reply)
  }
}

// The rules of a shard or an index node. A store saves each change before it replies, so all that
// a crash costs it is the messages that it misses.
import ./messages { Answer, Listing, Marker, MoveId, Stamp, ToDesk, ToStore }
import ./parts { Entry, Layout, Part, Place, Write, are_sorted_by_number }

pub type Store {
  pub readonly place: Place,
  pub readonly layout: Layout,
  pub readonly entries: Map<Text, Entry> = Map(),
  // While a number has a marker, its entry may be out of date, and nobody else may read or mark it.
  pub readonly markers: Map<Text, Marker> = Map(),
  pub readonly next_ticket: Int = 0,
  // The suppliers that a merger has asked this shard to close.
  pub readonly closed: Set<Text> = Set(),
  // A supplier's goes up with each write to one of its rows.
  pub readonly versions: Map<Text, Int> = Map(),
  // Markers with a lower ticket were already here at the last sweep.
  first_young_ticket: Int = 0,
  // For each desk, the serial number of its latest move to have a marker here cleared or written.
  last_finished: Map<Text, Int> = Map(),
  // The moves that have had a marker here cleared or written.
  pub readonly finished: ProofOnly<SpecSet<MoveId>> = proof_only(SpecSet<MoveId>()),
}
  claim every number, marker in @markers {
    marker.write.place == @place and marker.write.number == number and marker.ticket < @next_ticket
  }
  // An entry doesn't change while it's marked.
  claim every number, marker in @markers { @entries.get(number) == marker.write.before }
  claim every _, marker in @markers {
    if marker.is_after_closing { @is_closed_to(marker.write) }
  }
  claim every move: MoveId {
    if @finished.has(move) { @knows_is_over(move) }
  }
  // Once one of a move's markers is gone, that move never gets another here, under any number.
  claim every method {
    @finished.has_all(old @finished) and every marker: Marker {
      if (old self).holds(marker) {
        @holds(marker) or @finished.has(marker.move)
      } else {
        not (@holds(marker) and @finished.has(marker.move))
      }
    }
  }

pub type Reaction = reply(ToDesk) | cleared(Marker) | nothing

pub fn Store.new(place: Place, layout: Layout) -> Store { Store { place, layout } }

// All that a message can do to a store.
pub spec fn is_store_step(before: Store, after: Store, message: ToStore) -> Bool {
  markers_are_new = every marker: Marker {
    if after.holds(marker) {
      before.holds(marker)
        or (marker.ticket >= before.next_ticket
          and marker.is_after_closing == after.is_closed_to(marker.write))
    }
  }

  markers_stay = every marker: Marker {
    if before.holds(marker) {
      after.holds(marker) != (message == :commit(marker) or message == :release(marker))
    }
  }

  only_commits_write = every number: Text {
    if message is :commit(marker) and before.holds(marker) and marker.write.number == number {
      after.entries.get(number) == marker.write.after
    } else {
      after.entries.get(number) == before.entries.get(number)
    }
  }

  only_mergers_close = every supplier: Text {
    after.closed.has(supplier)
      == (before.closed.has(supplier) or (message is :close(_, named) and named == supplier))
  }

  after.place == before.place
    and after.layout == before.layout
    and after.next_ticket >= before.next_ticket
    and markers_are_new
    and markers_stay
    and only_commits_write
    and only_mergers_close
}

pub spec fn keeps_versions(before: Store, after: Store, message: ToStore) -> Bool {
  every supplier: Text {
    if message is :commit(marker)
        and before.holds(marker)
        and marker.write.changes_row_of(supplier) {
      after.version(supplier) > before.version(supplier)
    } else {
      after.version(supplier) >= before.version(supplier)
    }
  }
}

pub fn Store.receive(edit self, message: ToStore) -> Reaction {
  require message.place() == @place
  claim if message is :look_up(query, number) {
    result == :reply(:answer(query, (old self).look_up(number)))
  }

  claim if message is :close(query, supplier) {
    result == :reply(:remaining(query, (old self).remaining_numbers(supplier)))
  }

  // A buyer's list leaves no trace: it marks nothing, and closes nothing.
  claim if message is :list(query, supplier, last_try) {
    identical(self, old self)
      and result is :reply(:listing(same, listing))
      and same == query
      and @may_list(supplier, last_try, listing)
  }

  claim if result is :reply(:conflict(move, write)) {
    message == :mark(move, write)
      and not (old @markers).has(write.number)
      and (old @entries).get(write.number) != write.before
  }

  claim is_store_step(old self, self, message), keeps_versions(old self, self, message)
  claim if result is :reply(:marked(marker)) { @holds(marker) }
  claim if result is :reply(:applied(marker)) { message == :commit(marker) and not @holds(marker) }

  match message {
    :look_up(query, number) => :reply(:answer(query, @look_up(number)))
    :close(query, supplier) => {
      numbers = @remaining_numbers(supplier)
      @closed.add(supplier)
      :reply(:remaining(query, numbers))
    }
    :list(query, supplier, last_try) => :reply(:listing(query, @list(supplier, last_try)))
    :mark(move, write) => @mark(move, write)
    :commit(marker) => @commit(marker)
    :release(marker) => @release(marker)
  }
}

// Asks about each marker that has lasted since the sweep before. A store never drops a marker on
// its own, however old, since its move may have committed.
pub fn Store.sweep(edit self) -> List<ToDesk> {
  claim every message in result { message is :inquire(_) }

  old_markers = @markers.values().filter(marker => marker.ticket < @first_young_ticket)
  @first_young_ticket = @next_ticket
  old_markers.map(marker => ToDesk.inquire(marker))
}

pub fn Store.holds(self, marker: Marker) -> Bool { @markers.get(marker.write.number) == marker }

pub fn Store.is_closed_to(self, write: Write) -> Bool {
  write.after is some(:row(part)) and @closed.has(part.supplier)
}

pub fn Store.look_up(self, number: Str) -> Answer {
  if @markers.has(number) { return :wait }
  match @entries.get(number) {
    some(:row(part)) => :found(part)
    some(:pointer(shard)) => :see(shard)
    // Only the number's own index node can say that it's missing. A shard may just have lost it.
    none => if @place == @layout.index_of(number) { :missing } else { :wait }
  }
}

// What a merger has left to move. A row that's still arriving counts too, since its move may
// already have committed.
pub fn Store.remaining_numbers(self, supplier: Str) -> List<Text> {
  claim every number, entry in @entries {
    if entry is :row(part) and part.supplier == supplier { result.has(number) }
  }

  claim every number, marker in @markers {
    if marker.write.after is some(:row(part)) and part.supplier == supplier { result.has(number) }
  }

  var numbers = List<Text>()
  for number, entry in @entries {
    if entry is :row(part) and part.supplier == supplier { numbers.push(number) }
  }

  for number, marker in @markers {
    if marker.write.after is some(:row(part)) and part.supplier == supplier { numbers.push(number) }
  }

  numbers
}

pub fn Store.version(self, supplier: Str) -> Int { @versions.get(supplier) else 0 }

pub fn Store.stamp(self, supplier: Str) -> Stamp {
  Stamp { version: @version(supplier), next_ticket: @next_ticket }
}

// A list waits for each marker that may change its rows. Only that marker's desk knows whether it
// has committed, so an answer could be out of date, or show half of a group. But if those from its
// last try have all gone with the rows unchanged, none had committed, and the rows were right then.
// So it needn't wait for newer ones, which stuck moves may keep making.
pub fn Store.list(self, supplier: Str, last_try: Stamp?) -> Listing {
  claim @may_list(supplier, last_try, result)

  now = @stamp(supplier)
  since = if last_try is some(stamp) and stamp.version == now.version { stamp } else { now }
  if @markers.any((_, marker) => since.waits_for(marker, supplier)) { return :wait(since) }
  :found(@rows_of(supplier))
}

pub spec fn Store.may_list(self, supplier: Text, last_try: Stamp?, reply: Listing) -> Bool {
  now = @stamp(supplier)
  since = if last_try is some(stamp) and stamp.version == now.version { stamp } else { now }
  is_held_up = any _, marker in @markers { since.waits_for(marker, supplier) }
  match reply {
    :found(parts) => not is_held_up and @are_rows(supplier, parts)
    :wait(stamp) => is_held_up and stamp == since
  }
}

pub spec fn Store.row(self, supplier: Text, number: Text) -> Part? {
  if @entries.get(number) is some(:row(part)) and part.supplier == supplier { part } else { none }
}

// If the supplier's rows are kept under their own numbers, these are all of them, in order.
pub spec fn Store.are_rows(self, supplier: Text, parts: [Part]) -> Bool {
  are_theirs = every part in parts { @row(supplier, part.number) == part }
  are_all = every number: Text {
    if @row(supplier, number) is some(part) { parts.has(part) }
  }

  not @is_keyed_by_number(supplier) or (are_theirs and are_all and are_sorted_by_number(parts))
}

pub spec fn Store.is_keyed_by_number(self, supplier: Text) -> Bool {
  every number: Text {
    if @row(supplier, number) is some(part) { part.number == number }
  }
}

fn Store.rows_of(self, supplier: Str) -> List<Part> {
  claim @are_rows(supplier, result)

  var rows = List<Part>()
  for _, entry in @entries {
    invariant if @is_keyed_by_number(supplier) {
      rows.all_distinct(part => part.number) and every part in rows {
        @row(supplier, part.number) == part and not _rest.has(part.number)
      }
    }

    invariant every number: Text {
      if @row(supplier, number) is some(part) { _rest.has(number) or rows.has(part) }
    }

    if entry is :row(part) and part.supplier == supplier { rows.push(part) }
  }

  rows.sort_by(part => part.number[..])
  rows
}

// A desk makes one move at a time, so those before a finished one are over too.
fn Store.knows_is_over(self, move: MoveId) -> Bool {
  @last_finished.get(move.desk) is some(serial) and move.serial <= serial
}

// If another move has the number, there's no reply, and the desk will ask again.
fn Store.mark(edit self, move: MoveId, write: Write) -> Reaction {
  require write.place == @place

  if @markers.get(write.number) is some(marker) {
    return if marker.move == move { :reply(:marked(marker)) } else { :nothing }
  }

  if @entries.get(write.number) != write.before { return :reply(:conflict(move, write)) }
  if @knows_is_over(move) { return :nothing }  // This message is late, and nobody awaits a reply.

  // A closed supplier's row is marked like any other. Only the desk knows whether the part is new
  // to that supplier, or whether this is a late copy of a message, so it's the desk that refuses.
  marker = Marker { move, write, ticket: @next_ticket, is_after_closing: @is_closed_to(write) }
  @next_ticket += 1
  @markers[write.number] = marker
  :reply(:marked(marker))
}

fn Store.commit(edit self, marker: Marker) -> Reaction {
  if @holds(marker) {
    number = marker.write.number
    @remove(marker)
    if marker.write.before is some(:row(part)) { @versions.get_or_insert(part.supplier, 0) += 1 }
    if marker.write.after is some(:row(part)) { @versions.get_or_insert(part.supplier, 0) += 1 }
    match marker.write.after {
      some(entry) => @entries[number] = entry
      none => { @entries.swap_remove(number) }
    }
  }

  :reply(:applied(marker))
}

fn Store.release(edit self, marker: Marker) -> Reaction {
  if not @holds(marker) { return :nothing }
  @remove(marker)
  :cleared(marker)
}

fn Store.remove(edit self, marker: Marker) {
  proved require @holds(marker)

  @markers.swap_remove(marker.write.number)
  if not @knows_is_over(marker.move) { @last_finished[marker.move.desk] = marker.move.serial }
  @finished = proof_only(@finished.with_key(marker.move))
}

// All the nodes, and the messages on their way between them. Each method is one step of one node,
// and whoever drives the cluster chooses the order of the steps.
import ./answers { Snapshot, are_right, ends_with, has_no_parts, is_apt }
import ./closings { Suppliers, is_backed, is_shut, merging }
import ./desks { Desk, News, keeps_queue, reports_truly }
import ./invariants {
  Catalog, Desks, after_moves, can_make, changes_only, current_entry, is_keyed_by_number,
  is_reliable, nodes_keep, promises_are_kept,
}
import ./messages { Marker, ToDesk, ToStore }
import ./networks { Network, Node }
import ./parts { Entry, Layout, Move, Part, Place }
import ./requests { Request }
import ./stamps { brings_sound_stamp, desks_are_sound }
import ./stores { Store }

// What happened in one step.
pub data Report { news: List<News> = [], committed: List<Move> = [], cleared: Marker? = none }

pub spec fn Report.gives_no_answer(self, may_say_wait: Bool) -> Bool {
  @committed.is_empty() and every item in @news {
    item is :abandoned(_, _, _) or (may_say_wait and item is :told_to_wait(_))
  }
}

spec fn keeps_other_queues(before: Desks, after: Desks, node: Node) -> Bool {
  every name, earlier in before {
    node == :desk(name) or (after.get(name) is some(desk) and keeps_queue(earlier, desk, [], []))
  }
}

pub type Cluster {
  pub readonly layout: Layout,
  pub readonly stores: Map<Place, Store>,
  pub readonly desks: Map<Text, Desk>,
  pub readonly network: Network = Network(),
  // The live parts, as if one machine kept them all. A move changes this at the instant it commits.
  pub readonly live: ProofOnly<Catalog> = proof_only(SpecMap<Text, Part>()),
  // How things stood just before each delivery.
  pub readonly past: ProofOnly<List<Snapshot>> = proof_only([]),
  // The suppliers whose mergers have begun.
  pub readonly begun: ProofOnly<Suppliers> = proof_only(SpecSet<Text>()),
  // The suppliers whose shards have said that no parts remain, which a merger needs to say "done".
  pub readonly merged: ProofOnly<Suppliers> = proof_only(SpecSet<Text>()),
}
  claim every place, store in @stores { store.place == place and store.layout == @layout }
  claim every name, desk in @desks {
    desk.coordinator.desk == name and desk.coordinator.layout == @layout
  }
  claim is_keyed_by_number(@live)
  claim nodes_keep(@layout, @stores, @desks, @live)
  claim promises_are_kept(@stores, @desks)
  claim every _, message in @network.in_flight { is_reliable(@stores, @desks, message) }
  claim every _, message in @network.in_flight { is_apt(@past, @desks, message) }
  claim desks_are_sound(@layout, @past, @stores, @desks)
  claim every _, message in @network.in_flight {
    brings_sound_stamp(@layout, @past, @stores, @desks, message)
  }
  // From the moment that a merger says "done", no part has the old supplier, ever again.
  claim every supplier: Text {
    if @merged.has(supplier) { has_no_parts(@live, supplier) }
  }
  claim every method { @merged.has_all(old @merged) }
  claim every supplier: Text {
    if @merged.has(supplier) { is_shut(@layout, @stores, supplier) }
  }
  // A supplier closes only once its merger has begun, by reaching the front of a desk's queue.
  claim every _, store in @stores {
    every supplier: Text {
      if store.closed.has(supplier) { @begun.has(supplier) }
    }
  }
  claim every method {
    every supplier: Text {
      if @begun.has(supplier) {
        (old @begun).has(supplier) or any _, desk in @desks { merging(desk) == supplier }
      }
    }
  }
  claim every _, message in @network.in_flight { is_backed(@begun, @merged, @desks, message) }
  // The past is never rewritten or made up.
  claim every method {
    identical(@past, old @past)
      or identical(@past, old @past + [Snapshot { live: old @live, desks: old @desks }])
  }
  // No crash, timer or lost message changes a part, or drops a request.
  claim every method except [submit, deliver, step_desk] {
    identical(@live, old @live) and every name, earlier in old @desks {
      @desks.get(name) is some(desk) and keeps_queue(earlier, desk, [], [])
    }
  }

pub fn Cluster.new(layout: Layout, desk_names: [Text]) -> Cluster {
  var stores = Map<Place, Store>(), desks = Map<Text, Desk>()
  for place in layout.places() { stores[place] = Store(place, layout) }
  for name in desk_names {
    invariant every _, desk in desks { desk.stamp() is none }

    desks[name] = Desk(name, layout)
  }

  Cluster { layout, stores, desks }
}

// A merger says "done" only of a supplier that's gone for good, and a request is refused as closed
// only if that supplier's merger has begun.
pub spec fn Cluster.backs(self, news: [News]) -> Bool {
  every item in news {
    match item {
      :answered(:merge(from, _), :merged(_)) => @merged.has(from)
      :answered(_, :closed(supplier)) => @begun.has(supplier)
      else => true
    }
  }
}

pub fn Cluster.submit(edit self, desk: Str, request: Request) -> Report {
  claim identical(@live, old @live), result.gives_no_answer(may_say_wait: false)
  claim keeps_queue((old @desks)[desk], @desks[desk], [request], result.news)
  claim keeps_other_queues(old @desks, @desks, :desk(desk))

  @step_desk(desk, :request(request))
}

// The packet stays in flight, so it can be delivered again until it's dropped.
pub fn Cluster.deliver(edit self, packet: Int) -> Report {
  // The live parts change only by whole moves, which start from the current parts and don't
  // collide. So no other part is touched, and none is lost.
  claim identical(@live, after_moves(old @live, result.committed))
  claim can_make(old @live, result.committed)
  claim changes_only(old @live, @live, result.committed)
  claim @live.size() == (old @live).size() + result.committed.count(move => move.before is none)

  // A move is reported as made just when it commits, and a step that refuses one changes no part.
  claim reports_truly(result.news, result.committed)

  // What a buyer is told is what one plain catalog would have said, at some instant of the request.
  // That request then leaves its queue.
  claim if (old @network).in_flight[packet] is :to_desk(message) {
    are_right(@past, (old @desks)[message.desk()], result.news)
      and keeps_queue((old @desks)[message.desk()], @desks[message.desk()], [], result.news)
  } else {
    result.news.is_empty()
  }

  claim @backs(result.news)

  // A desk that's serving a list changes no part.
  claim if (old @network).in_flight[packet] is :to_desk(message)
      and (old @desks)[message.desk()].requests.first() is some(:list(_)) {
    identical(@live, old @live)
  }

  // No other buyer's queue gains or loses a request.
  claim keeps_other_queues(old @desks, @desks, (old @network).in_flight[packet].receiver())

  spec now = Snapshot { live: @live, desks: @desks }
  proof answers.time_keeps_apt(@past, now)
  proof stamps.time_keeps_sound(@layout, @past, @stores, now)
  @past = proof_only(@past + [now])

  match copy @network.in_flight[packet] {
    :to_desk(message) => @step_desk(message.desk(), :message(message))
    :to_store(message) => @step_store(message)
  }
}

pub fn Cluster.drop_packet(edit self, packet: Int) { @network.drop_packet(packet) }

pub fn Cluster.fire_timer(edit self, node: Node) -> Report {
  claim identical(@live, old @live), result.gives_no_answer(may_say_wait: true)
  claim if node is :desk(name) { are_right(@past, (old @desks)[name], result.news) }

  match node {
    :desk(name) => @step_desk(name, :timer)
    :store(place) => {
      inquiries = @stores[place].sweep()
      proof stamps.store_keeps_sound(@layout, @past, old @stores, @stores, @desks, place, none)
      @network.send_to_desks(inquiries)
      Report {}
    }
  }
}

// Wipes a node's memory. A store has saved all that it knows, so it loses nothing.
pub fn Cluster.crash(edit self, node: Node) -> Report {
  claim identical(@live, old @live), result.gives_no_answer(may_say_wait: false)

  :desk(name) = node else return Report {}
  @step_desk(name, :crash)
}

type Input = request(Request) | message(ToDesk) | timer | crash

fn Cluster.step_desk(edit self, name: Str, input: Input) -> Report {
  proved require if input is :message(message) {
    message.desk() == name and is_reliable(@stores, @desks, :to_desk(message))
  }

  proved require if input is :message(message) {
    is_apt(@past, @desks, :to_desk(message)) and ends_with(@past, @live, @desks)
  }

  proved require if input is :message(message) {
    is_backed(@begun, @merged, @desks, :to_desk(message))
      and brings_sound_stamp(@layout, @past, @stores, @desks, :to_desk(message))
  }

  claim are_right(@past, (old @desks)[name], result.news), @backs(result.news)
  claim identical(@live, after_moves(old @live, result.committed))
  claim reports_truly(result.news, result.committed)
  claim every other: Text {
    other == name or identical(@desks.get(other), (old @desks).get(other))
  }

  claim input is :message(_) or result.gives_no_answer(may_say_wait: input is :timer)
  claim keeps_queue(
    (old @desks)[name],
    @desks[name],
    if input is :request(request) { [request] } else { [] },
    result.news,
  )
  claim can_make(old @live, result.committed)
  claim changes_only(old @live, @live, result.committed)

  proof if input is :message(message) { answers.finds_wanted_part(@past, @desks, message) }
  edit desk = @desks[name]
  output = match input {
    :request(request) => desk.submit(request)
    :message(message) => desk.receive(message)
    :timer => desk.on_timer()
    :crash => desk.crash()
  }

  proof if output.committed.size > 0 and input is :message(:marked(last)) {
    invariants.commit_keeps(@layout, @stores, old @desks, @desks, @live, last, output.committed)
    closings.commit_keeps_empty(
      @layout,
      @stores,
      @live,
      (old @desks)[name].coordinator,
      @desks[name].coordinator,
      last,
      output.committed,
    )
  }

  proof invariants.moves_are_made(@live, output.committed)
  proof invariants.moves_keep_count(@live, output.committed)
  spec heard: ToDesk? = if input is :message(message) { message } else { none }
  proof invariants.desk_keeps_reliable(
    @stores,
    old @desks,
    @desks,
    name,
    heard,
    output.committed,
    output.sent,
  )
  proof answers.desk_keeps_apt(@past, old @desks, @desks, name, heard, output)
  proof stamps.desk_keeps_sound(@layout, @past, @stores, old @desks, @desks, name, heard, output)
  proof if heard is some(:marked(last)) {
    invariants.last_marker_is_current(@layout, @stores, old @desks, @live, last)
    closings.refusal_is_backed(@stores, old @desks, @begun, last)
  }

  proof if heard is some(message) {
    answers.tells_rightly(@past, @live, old @desks, message, output.news)
  }

  @begun = proof_only(
    if merging(@desks[name]) is some(supplier) { @begun.with_key(supplier) } else { @begun }
  )
  @network.send_to_stores(output.sent)
  @live = proof_only(after_moves(@live, output.committed))
  Report { news: output.news, committed: output.committed }
}

fn Cluster.step_store(edit self, message: ToStore) -> Report {
  proved require is_reliable(@stores, @desks, :to_store(message))
  proved require is_apt(@past, @desks, :to_store(message)), ends_with(@past, @live, @desks)
  proved require is_backed(@begun, @merged, @desks, :to_store(message))

  proof if message is :close(_, supplier) { none_remaining_is_true(self, supplier) }
  reaction = @stores[message.place()].receive(message)
  proof stamps.store_keeps_sound(
    @layout,
    @past,
    old @stores,
    @stores,
    @desks,
    message.place(),
    message,
  )
  match take reaction {
    :reply(reply) => {
      proof if reply is :conflict(move, write) {
        answers.conflict_is_apt(@layout, old @stores, @past, @live, @desks, move, write)
      } else if message is :list(query, supplier, last_try) and reply is :listing(_, listing) {
        stamps.reply_is_sound(
          @layout, @past, @stores, @desks, @live, query, supplier, last_try, listing,
        )
      } else {
        answers.reply_is_apt(@layout, @past, @live, @desks, message, reply)
      }

      @merged = proof_only(
        if message is :close(query, supplier)
            and query.place == @layout.shard_of(supplier)
            and reply is :remaining(_, []) {
          @merged.with_key(supplier)
        } else {
          @merged
        }
      )
      @network.send(:to_desk(reply))
    }
    :cleared(marker) => return Report { cleared: marker }
    :nothing => {}
  }

  Report {}
}

pub fn Cluster.nodes(self) -> List<Node> {
  @stores.map((place, _) => Node.store(place)) + @desks.map((name, _) => Node.desk(name))
}

// Whether every request has been answered, and every marker is gone. The rows are then the catalog,
// though a desk may not have heard yet that its writes were made.
pub fn Cluster.has_no_requests_or_markers(self) -> Bool {
  @desks.all((_, desk) => desk.requests.is_empty())
    and @stores.all((_, store) => store.markers.is_empty())
}

// The rows on the shards, by number.
pub fn Cluster.rows(self) -> List<(Part, Place)> {
  // With no request or marker left, these are the live parts, each once and on its own shard.
  claim if @has_no_requests_or_markers() {
    every row in result { @is_live_row(row) }
  }

  claim if @has_no_requests_or_markers() {
    every number: Text {
      if @live.get(number) is some(part) { result.has((part, @layout.shard_of(part.supplier))) }
    }
  }

  claim if @has_no_requests_or_markers() {
    result.all_distinct(row => row.0.number) and result.size == @live.size()
  }

  proof unmarked_rows_are_live(self)
  var rows = List<(Part, Place)>()
  for place, store in @stores {
    invariant if @has_no_requests_or_markers() {
      rows.all_distinct(row => row.0.number)
        and every row in rows { @is_live_row(row) and not _rest.has(row.1) }
    }

    invariant every done, other in @stores {
      _rest.has(done) or every _, entry in other.entries {
        if entry is :row(part) { rows.has((part, done)) }
      }
    }

    spec earlier = rows
    for _, entry in store.entries {
      invariant if @has_no_requests_or_markers() {
        rows.all_distinct(row => row.0.number) and every row in rows {
          @is_live_row(row)
            and (earlier.has(row) or (row.1 == place and not _rest.has(row.0.number)))
        }
      }

      invariant every row in earlier { rows.has(row) }
      invariant every number, other in store.entries {
        if other is :row(part) { _rest.has(number) or rows.has((part, place)) }
      }

      if entry is :row(part) { rows.push((part, place)) }
    }
  }

  spec unsorted = rows
  rows.sort_by(row => row.0.number[..])
  proof permutation_distinct(unsorted, rows, row => row.0.number)
  proof if @has_no_requests_or_markers() {
    pigeonhole(rows, row => row.0.number, @live.keys())
    prove every number in @live.keys() { rows.map(row => row.0.number).has(number) }
    pigeonhole(@live.keys(), number => number, rows.map(row => row.0.number))
  }

  rows
}

pub spec fn Cluster.is_live_row(self, row: (Part, Place)) -> Bool {
  @live.get(row.0.number) == row.0 and row.1 == @layout.shard_of(row.0.supplier)
}

proof fn unmarked_rows_are_live(cluster: Cluster) {
  claim if cluster.has_no_requests_or_markers() {
    every place, store in cluster.stores {
      every number, entry in store.entries {
        if entry is :row(part) { part.number == number and cluster.is_live_row((part, place)) }
      }
    }
  }

  claim if cluster.has_no_requests_or_markers() {
    every number: Text {
      if cluster.live.get(number) is some(part) {
        cluster.stores.get(cluster.layout.shard_of(part.supplier)) is some(store)
          and store.entries.get(number) == Entry.row(part)
      }
    }
  }
}

// No two live parts share a number, wherever their rows are, and even if they're still arriving.
pub proof fn numbers_are_unique(cluster: Cluster, a: (Place, Text), b: (Place, Text)) {
  claim if current_entry(cluster.stores, cluster.desks, a.0, a.1) is some(:row(first))
      and current_entry(cluster.stores, cluster.desks, b.0, b.1) is some(:row(second))
      and first.number == second.number {
    a == b
  }
}

// Whichever store is asked, and whenever, it never gives a stale part or calls a live one missing.
pub proof fn lookups_are_true(cluster: Cluster, place: Place, number: Text) {
  require cluster.stores.has(place)

  claim match cluster.stores[place].look_up(number) {
    :found(part) => cluster.live.get(number) == part
    :missing => cluster.live.get(number) is none
    :wait | :see(_) => true
  }
}

// A live part that has no markers is found, by asking its index node and then its shard.
pub proof fn unmarked_parts_are_found(cluster: Cluster, part: Part) {
  spec index = cluster.layout.index_of(part.number)
  spec shard = cluster.layout.shard_of(part.supplier)

  require cluster.live.get(part.number) == part
  require every _, store in cluster.stores { not store.markers.has(part.number) }

  claim cluster.stores.get(index) is some(store) and store.look_up(part.number) == :see(shard)
  claim cluster.stores.get(shard) is some(store) and store.look_up(part.number) == :found(part)
}

// A shard tells a merger of all its supplier's live parts, so "none remain" can be trusted.
pub proof fn remaining_parts_are_complete(cluster: Cluster, part: Part) {
  require cluster.live.get(part.number) == part

  claim cluster.stores.get(cluster.layout.shard_of(part.supplier)) is some(store)
    and store.remaining_numbers(part.supplier).has(part.number)
}

proof fn none_remaining_is_true(cluster: Cluster, supplier: Text) {
  claim if cluster.stores.get(cluster.layout.shard_of(supplier)) is some(store) {
    store.remaining_numbers(supplier).size > 0 or has_no_parts(cluster.live, supplier)
  }

  prove every number: Text {
    if cluster.live.get(number) is some(part) and part.supplier == supplier {
      cluster.stores.get(cluster.layout.shard_of(supplier)) is some(store)
        and store.remaining_numbers(supplier).has(number)
    }
  }
}

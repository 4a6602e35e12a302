// Judges whole runs from the outside. Every answer has to be one that a single, plain catalog could
// have given at some instant between the request and its answer (linearizability).
import random
import ./groups { Group, Line }
import ./parts { Entry, Layout, Move, Part }
import ./requests { Change, Outcome, Request }
import ./simulations { Faults, Record, Simulation }
import ./workloads { Suppliers, Weather, desk_names, pick, random_group, random_step }

// What happens to the plain catalog at one instant.
type Action =
  | answer(Request, Outcome)  // Each move of a merger is one of these too.
  | close(supplier: Text)     // A merger does this before its first line.
  // A group sees which suppliers are closed. It may commit after one of its own closes, if that row
  // was marked in time.
  | see_closed

// An action whose instant lies between two positions in the log.
data Operation { action: Action, start: Int, end: Int }

// One desk's operations. This also checks that it answers all of its requests, in order.
fn operations_of(desk: Str, log: [Record]) -> Deque<Operation> {
  var operations = Deque<Operation>(), waiting = Deque<Request>(), start = 0, moved = 0
  for at, record in log {
    if record.node != :desk(desk) { continue }
    if record.event is :news(:moved(_) | :answered(:merge(_, _), _)) and moved == 0 {
      :merge(from, _) = waiting[0] else panic("only a merger has such news")
      operations.push_back(Operation { action: :close(from), start, end: at })
    }

    match record.event {
      :submitted(request) => {
        if waiting.is_empty() { start = at }
        waiting.push_back(request)
      }
      :news(:moved(move)) => {
        operations.push_back(Operation { action: :answer(waiting[0], :done(move)), start, end: at })
        (start, moved) = (at, moved + 1)
      }
      :news(:answered(request, outcome)) => {
        expect waiting.pop_front() == request
        if outcome is :merged(count) { expect count == moved }
        if outcome is :group_done(_) {
          operations.push_back(Operation { action: :see_closed, start, end: at })
        }

        operations.push_back(Operation { action: :answer(request, outcome), start, end: at })
        (start, moved) = (at, 0)
      }
      else => {}
    }
  }

  expect waiting.is_empty()
  operations
}

fn changed(part: Part, change: Change) -> Part {
  var after = copy part
  if change.number is some(new_number) { after.number = new_number }
  if change.supplier is some(supplier) { after.supplier = supplier }
  if change.description is some(description) { after.description = description }
  after
}

// The model of a group: its reasons to refuse of the highest rank, in the lines' order, or else its
// moves.
fn outcomes_of(catalog: Map<Text, Part>, closed: [Text], lines: [Line]) -> List<Outcome> {
  var others = copy catalog, moves = List<Move>(), missing = List<Outcome>()
  for line in lines {
    match line {
      :add(part) => moves.push(Move { before: none, after: part })
      :change(number, change) => match others.swap_remove(number) {
        some(before) => moves.push(Move { before, after: changed(before, change) })
        none => missing.push(:part_missing(number))
      }
    }
  }

  if not missing.is_empty() { return missing }
  taken = moves.filter(move => others.has(move.after.number))
  if not taken.is_empty() {
    return taken.map(move => Outcome.collision(move.after.number))
  }

  late = moves.filter(
    move => closed.has(move.after.supplier) and move.before?.supplier != move.after.supplier
  )
  if not late.is_empty() { return late.map(move => Outcome.closed(move.after.supplier)) }
  [:group_done(moves)]
}

// The model: whether a plain catalog could give this outcome now.
fn allows(catalog: Map<Text, Part>, closed: [Text], request: Request, outcome: Outcome) -> Bool {
  match request {
    :look_up(number) => outcome
      == if catalog.get(number) is some(part) { :found(part) } else { :missing }
    :list(supplier) => outcome == :listed(
      catalog.values().filter(part => part.supplier == supplier).sorted_by(part => part.number[..])
    )
    :add(part) if catalog.has(part.number) => outcome == :collision(part.number)
    :add(part) if closed.has(part.supplier) => outcome == :closed(part.supplier)
    :add(part) => outcome == :done(Move { before: none, after: part })
    :change(number, change) => {
      before = catalog.get(number) else return outcome == :missing
      after = changed(before, change)
      if after.number != number and catalog.has(after.number) {
        return outcome == :collision(after.number)
      }

      if after.supplier != before.supplier and closed.has(after.supplier) {
        return outcome == :closed(after.supplier)
      }

      outcome == :done(Move { before, after })
    }
    :group(group) => outcomes_of(catalog, closed, group.lines).has(outcome)
    :merge(from, into) => {
      theirs = catalog.values().filter(part => part.supplier == from)
      if outcome is :merged(_) { return theirs.is_empty() }
      if closed.has(into) { return outcome == :closed(into) and not theirs.is_empty() }
      theirs.any(
        part => outcome == :done(Move { before: part, after: Part { ..part, supplier: into } })
      )
    }
  }
}

// How many of each desk's operations have been put in order, and what they left.
data Progress {
  done: List<Int>,
  parts: List<Part> = [],
  closed: List<Text> = [],
  seen_closed: List<List<Text>>,  // By each desk's group, until it's answered.
}

// Returns none if the model doesn't allow this to be the desk's next action.
fn Progress.after(self, desk: Int, action: Action) -> Progress? {
  var next = copy self
  next.done[desk] += 1
  next.seen_closed[desk] = []
  match action {
    :close(supplier) => next.closed.push(supplier)
    :see_closed => next.seen_closed[desk] = @closed
    :answer(request, outcome) => {
      catalog = Map.of(@parts, part => (part.number, part))
      closed = if outcome is :group_done(_) { @seen_closed[desk] } else { @closed }
      if not allows(catalog, closed, request, outcome) { return none }
      next.parts = parts_after(catalog, outcome)
    }
  }

  next
}

fn parts_after(take catalog: Map<Text, Part>, outcome: Outcome) -> List<Part> {
  moves: List<Move> = match outcome {
    :done(move) => [move]
    :group_done(made) => made
    else => []
  }

  for move in moves {
    if move.before is some(before) { catalog.swap_remove(before.number) }
  }

  for move in moves { catalog[move.after.number] = move.after }
  catalog.values().sorted_by(part => part.number[..])
}

// Searches for an order of the remaining operations that the model allows, and that leaves `rows`.
fn can_order(
  desks: [Deque<Operation>],
  now: Progress,
  rows: [Part],
  edit tried: Set<Progress>,
) -> Bool {
  if tried.has(now) { return false }
  tried.add(now)
  next = List.filled_by(desks.size, desk => copy desks[desk].get(now.done[desk]))
  first_end = next.filter_map(operation => operation?.end).min() else return now.parts == rows
  for desk, candidate in next {
    operation = candidate else continue
    if operation.start > first_end { continue }
    after = now.after(desk, operation.action) else continue
    if can_order(desks, after, rows, edit tried) { return true }
  }

  false
}

fn is_linearizable(desks: [Deque<Operation>], rows: [Part]) -> Bool {
  var tried = Set<Progress>()
  can_order(
    desks,
    Progress {
      done: List.filled(desks.size, 0),
      seen_closed: List.filled(desks.size, List<Text>()),
    },
    rows,
    edit tried,
  )
}

// While its desk is up, a lookup or a list is answered or says to wait within 10 delays of its turn
// coming or of a restart. It says so only once, and once more after each crash.
fn check_lookups_speak(desk: Str, log: [Record], max_delay: Int) {
  var waiting = Deque<Request>(), since = 0, is_up = true, has_spoken = false
  for record in log {
    if record.node != :desk(desk) { continue }
    if waiting.first() is some(:look_up(_) | :list(_)) and is_up and not has_spoken {
      expect record.tick - since <= 10 * max_delay
    }

    match record.event {
      :submitted(request) => {
        if waiting.is_empty() { since = record.tick }
        waiting.push_back(request)
      }
      :news(:told_to_wait(request)) => {
        expect waiting.first() == request
          and request is :look_up(_) | :list(_)
          and is_up
          and not has_spoken
        has_spoken = true
      }
      :news(:answered(_, _)) => {
        waiting.pop_front()
        (since, has_spoken) = (record.tick, false)
      }
      :crashed => is_up = false
      :restarted => (since, is_up, has_spoken) = (record.tick, true, false)
      else => {}
    }
  }
}

fn check_run(
  layout: Layout,
  faults: Faults,
  seed: Int,
  has_groups: Bool = false,
  has_lists: Bool = false,
) {
  var rng = random.stream(seed, 1), simulation = Simulation(layout, desk_names, faults, seed)
  var suppliers = Suppliers {}
  for n in 0..40 {
    if has_groups and rng.below(2) == 0 {
      random_group(edit rng, suppliers, "group {n}").run(edit simulation)
    }

    random_step(edit rng, edit suppliers, "version {n}").run(edit simulation)
    if has_lists and rng.below(2) == 0 {
      simulation.submit(pick(edit rng, desk_names[..3]), :list(pick(edit rng, suppliers.names())))
    }
  }

  simulation.finish()
  log = simulation.take_log()
  rows = simulation.cluster.rows()
  expect is_linearizable(desk_names.map(desk => operations_of(desk, log)), rows.map(row => row.0))
  for desk in desk_names { check_lookups_speak(desk, log, faults.max_delay) }

  // All that's left is each part's row on its supplier's shard, and a pointer to it.
  stores = simulation.cluster.stores
  for (part, place) in rows {
    expect place == layout.shard_of(part.supplier)
    expect stores[layout.index_of(part.number)].entries.get(part.number) == Entry.pointer(place)
  }

  expect stores.values().sum(store => store.entries.size + store.markers.size) == 2 * rows.size
}

test "racing buyers and mergers see one plain catalog" (seed: Int, weather: Weather) {
  check_run(Layout { shards: 3, indexes: 2 }, weather.faults, seed)
}

test "racing buyers and mergers see one plain catalog on one shard and one index node" (
  seed: Int,
  weather: Weather,
) {
  check_run(Layout { shards: 1, indexes: 1 }, weather.faults, seed)
}

test "racing buyers, mergers and groups see one plain catalog" (seed: Int, weather: Weather) {
  layout = each(Layout { shards: 3, indexes: 2 }, Layout { shards: 1, indexes: 1 })
  check_run(layout, weather.faults, seed, has_groups: true)
}

test "racing buyers, mergers, groups and lists see one plain catalog" (
  seed: Int,
  weather: Weather,
) {
  layout = each(Layout { shards: 3, indexes: 2 }, Layout { shards: 1, indexes: 1 })
  check_run(layout, weather.faults, seed, has_groups: true, has_lists: true)
}

test "a group that nothing races with gives its first reason to refuse" (
  seed: Int,
  weather: Weather,
) {
  var simulation = Simulation(Layout { shards: 3, indexes: 2 }, desk_names, weather.faults, seed)
  var rng = random.stream(seed, 1), suppliers = Suppliers {}, closed = List<Text>()
  for n in 0..20 {
    step = random_step(edit rng, edit suppliers, "version {n}")
    if step is :submit(_, :merge(from, _)) { closed.push(from) }
    step.run(edit simulation)
    simulation.settle()

    // Any supplier may be named, so that several may be closed.
    catalog = Map.of(simulation.cluster.rows(), row => (row.0.number, row.0))
    :submit(desk, :group(group)) = random_group(
      edit rng,
      Suppliers { open: suppliers.open + closed },
      "group {n}",
    ) else panic("it isn't a group")
    simulation.submit(desk, :group(group))
    simulation.settle()
    answer =
      simulation.take_log().last_where(record => record.event is :news(:answered(_, _)))?.event
    expect answer == :news(:answered(:group(group), outcomes_of(catalog, closed, group.lines)[0]))
  }
}

test "the judge refuses a run in which half of a group is seen" {
  parts = ["B-1", "B-2"].map(number => Part { number, supplier: "acme", description: "" })
  request = Request.group(Group([:add(parts[0]), :add(parts[1])]))
  moves = List.filled_by(2, at => Move { before: none, after: parts[at] })
  group = Operation { action: :answer(request, :group_done(moves)), start: 0, end: 9 }
  (hit_at, miss_at) = each((1, 3), (3, 1))
  hit = Operation {
    action: :answer(:look_up("B-1"), :found(parts[0])),
    start: hit_at,
    end: hit_at + 1,
  }

  miss = Operation { action: :answer(:look_up("B-2"), :missing), start: miss_at, end: miss_at + 1 }
  expect is_linearizable([Deque.of([group]), Deque.of([hit]), Deque.of([miss])], parts)
    == (miss_at < hit_at)
}

test "the judge refuses a lookup that misses a part, unless it overlaps the add" {
  bolt = Part { number: "B-1", supplier: "acme", description: "bolt" }
  add = Operation {
    action: :answer(:add(bolt), :done(Move { before: none, after: bolt })),
    start: 0,
    end: 2,
  }

  miss = Operation { action: :answer(:look_up("B-1"), :missing), start: 3, end: 4 }
  expect not is_linearizable([Deque.of([add]), Deque.of([miss])], [bolt])
  expect is_linearizable([Deque.of([add]), Deque.of([Operation { ..miss, start: 1 }])], [bolt])
  expect not is_linearizable([Deque.of([add])], [])
}

test "the judge has a supplier close between its merger's start and its first line" {
  bolt = Part { number: "B-1", supplier: "acme", description: "bolt" }
  closing = Operation { action: :close("acme"), start: 2, end: 3 }
  (start, is_early) = each((0, true), (4, false))
  refused = Operation { action: :answer(:add(bolt), :closed("acme")), start, end: start + 1 }
  added = Operation {
    ..refused,
    action: :answer(:add(bolt), :done(Move { before: none, after: bolt })),
  }

  expect is_linearizable([Deque.of([closing]), Deque.of([added])], [bolt]) == is_early
  expect is_linearizable([Deque.of([closing]), Deque.of([refused])], []) != is_early
}

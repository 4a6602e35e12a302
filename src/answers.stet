// What it means for an answer to be right, and why a late reply can't make a desk give a wrong one.
// Only proofs use this.
import ./desks { Desk, News, Output, Turn, serves_buyer }
import ./groups { Group, Line }
import ./invariants {
  Catalog, Desks, Stores, can_make, current_entry, is_keyed_by_number, is_counted_on, is_decided,
  is_held, nodes_keep, promises_are_kept,
}
import ./messages { Answer, Listing, MoveId, Query, Stamp, ToDesk, ToStore }
import ./networks { Message }
import ./parts { Layout, Move, Part, Write, are_sorted_by_number, part_after, part_before }
import ./requests { Outcome, Request }

pub spec fn has_no_parts(catalog: Catalog, supplier: Text) -> Bool {
  every number: Text {
    if catalog.get(number) is some(part) { part.supplier != supplier }
  }
}

// These are all of the supplier's parts and no others, each once, in the order of their numbers.
pub spec fn is_list_of(catalog: Catalog, supplier: Text, parts: [Part]) -> Bool {
  are_theirs = every part in parts {
    part.supplier == supplier and catalog.get(part.number) == part
  }

  are_all = every number: Text {
    if catalog.get(number) is some(part) and part.supplier == supplier { parts.has(part) }
  }

  are_theirs and are_all and are_sorted_by_number(parts)
}

spec fn has_parts(catalog: Catalog, group: Group) -> Bool {
  every line in group.lines {
    if line is :change(number, _) { catalog.has(number) }
  }
}

// Whether a line asks for this number, and none of the group's own parts has it.
spec fn needs_free(group: Group, wanted: Text) -> Bool {
  is_asked_for = any line in group.lines {
    match line {
      :add(part) => part.number == wanted
      :change(_, change) => change.number == wanted
    }
  }

  is_asked_for and every line in group.lines {
    if line is :change(number, _) { number != wanted }
  }
}

spec fn brings_part(catalog: Catalog, line: Line, supplier: Text) -> Bool {
  match line {
    :add(part) => part.supplier == supplier
    :change(number, change) => change.supplier == supplier
      and catalog.get(number) is some(part)
      and part.supplier != supplier
  }
}

// Whether one machine that kept this catalog would end the request this way.
pub spec fn is_right(catalog: Catalog, request: Request, outcome: Outcome) -> Bool {
  match outcome {
    :found(part) =>
      request is :look_up(number) and part.number == number and catalog.get(number) == part
    :missing => request is :look_up(number) | :change(number, _) and catalog.get(number) is none
    :listed(parts) => request is :list(supplier) and is_list_of(catalog, supplier, parts)
    :merged(_) => request is :merge(from, _) and has_no_parts(catalog, from)
    :done(move) =>
      request is not :merge(_, _) and request.calls_for(move) and can_make(catalog, [move])
    :group_done(moves) =>
      request is :group(group) and group.calls_for(moves) and can_make(catalog, moves)
    :part_missing(number) => request is :group(group)
      and (any line in group.lines { line is :change(edited, _) and edited == number })
      and catalog.get(number) is none
    :collision(taken) => catalog.has(taken) and match request {
      :add(part) => part.number == taken
      :change(number, change) => catalog.has(number) and change.number == taken and taken != number
      :group(group) => has_parts(catalog, group) and needs_free(group, taken)
      :look_up(_) | :list(_) | :merge(_, _) => false
    }
    // It would have brought a part to this supplier, and there was no other reason to refuse it.
    :closed(supplier) => match request {
      :add(part) => part.supplier == supplier and not catalog.has(part.number)
      :change(number, change) => change.supplier == supplier
        and catalog.get(number) is some(part)
        and part.supplier != supplier
        and if change.number is some(wanted) { wanted == number or not catalog.has(wanted) }
      :merge(_, into) => into == supplier
      :group(group) => has_parts(catalog, group)
        and (every number: Text {
          if needs_free(group, number) { not catalog.has(number) }
        })
        and any line in group.lines { brings_part(catalog, line, supplier) }
      :look_up(_) | :list(_) => false
    }
  }
}

// The live parts and the desks at one instant.
pub spec data Snapshot { live: Catalog, desks: Desks }

pub spec fn Snapshot.is_during(self, turn: Turn) -> Bool {
  @desks.get(turn.desk) is some(desk) and desk.turn() == turn
}

// Whether the outcome was right at some instant while the desk was serving this very request.
pub spec fn was_right(past: [Snapshot], turn: Turn, outcome: Outcome) -> Bool {
  any then in past {
    then.is_during(turn) and is_right(then.live, turn.request, outcome)
  }
}

// All the news is of the request that the desk was serving, and each answer was right during that.
pub spec fn are_right(past: [Snapshot], desk: Desk, news: [News]) -> Bool {
  opaque

  every item in news {
    match item {
      :answered(request, outcome) =>
        desk.turn() is some(turn) and turn.request == request and was_right(past, turn, outcome)
      :moved(move) =>
        desk.turn() is some(turn) and turn.request is :merge(_, _) and turn.request.calls_for(move)
      :told_to_wait(request) =>
        desk.turn() is some(turn) and turn.request == request and request is :look_up(_) | :list(_)
      :abandoned(_, _, _) => true
    }
  }
}

pub spec fn ends_with(past: [Snapshot], live: Catalog, desks: Desks) -> Bool {
  past.size > 0 and identical(past[past.size - 1], Snapshot { live, desks })
}

pub spec fn is_true_answer(catalog: Catalog, number: Text, answer: Answer) -> Bool {
  match answer {
    :found(part) => part.number == number and catalog.get(number) == part
    :missing => catalog.get(number) is none
    :wait | :see(_) => true
  }
}

spec fn was_true_answer(past: [Snapshot], turn: Turn, number: Text, answer: Answer) -> Bool {
  any then in past {
    then.is_during(turn) and is_true_answer(then.live, number, answer)
  }
}

spec fn had_no_parts(past: [Snapshot], turn: Turn, supplier: Text) -> Bool {
  any then in past { then.is_during(turn) and has_no_parts(then.live, supplier) }
}

// The desk has gone on to a later question, so it will ignore the reply to this one.
spec fn is_stale(desk: Desk, query: Query) -> Bool { query.serial < desk.query_serial }

// The desk on whose behalf a message was sent, if the message can affect what its buyer is told.
spec fn asker(message: Message) -> Text? {
  match message {
    :to_store(:look_up(query, _) | :close(query, _) | :list(query, _, _)) => query.desk
    :to_desk(:answer(query, _) | :remaining(query, _) | :listing(query, :found(_))) => query.desk
    :to_store(:mark(move, write)) | :to_desk(:conflict(move, write)) if write.takes_number() =>
      move.desk
    else => none
  }
}

// A reply doesn't say what was asked. So a message is *apt* if the desk will ignore it, or if it's
// about what the desk wants to know now, and was true during the desk's present turn.
spec fn is_apt_for(past: [Snapshot], desk: Desk, message: Message) -> Bool {
  match message {
    :to_store(:look_up(query, number)) =>
      is_stale(desk, query) or desk.may_ask(:look_up(query, number))
    :to_store(:close(query, supplier)) =>
      is_stale(desk, query) or desk.may_ask(:close(query, supplier))
    :to_store(:list(query, supplier, stamp)) =>
      is_stale(desk, query) or desk.may_ask(:list(query, supplier, stamp))
    :to_desk(:listing(query, :found(parts))) => is_stale(desk, query)
      or (query.serial == desk.query_serial
        and desk.turn() is some(turn)
        and was_right(past, turn, :listed(parts)))
    :to_desk(:answer(query, answer)) => is_stale(desk, query)
      or (query.serial == desk.query_serial
        and desk.turn() is some(turn)
        and desk.number() is some(number)
        and was_true_answer(past, turn, number, answer))
    :to_desk(:remaining(query, numbers)) => is_stale(desk, query)
      or (query.serial == desk.query_serial
        and desk.turn() is some(turn)
        and desk.supplier_to_close() is some(supplier)
        and (numbers.size > 0 or had_no_parts(past, turn, supplier)))
    :to_store(:mark(move, write)) =>
      move.serial < desk.coordinator.serial or desk.may_ask(:mark(move, write))
    :to_desk(:conflict(move, write)) => move.serial < desk.coordinator.serial
      or (move.serial == desk.coordinator.serial
        and desk.coordinator.open is not none
        and desk.turn() is some(turn)
        and was_right(past, turn, :collision(write.number)))
    else => true
  }
}

pub spec fn is_apt(past: [Snapshot], desks: Desks, message: Message) -> Bool {
  opaque

  name = asker(message) else return true
  desks.get(name) is some(desk) and is_apt_for(past, desk, message)
}

pub proof fn time_keeps_apt(past: [Snapshot], now: Snapshot) {
  claim every message: Message {
    if is_apt(past, now.desks, message) { is_apt(past + [now], now.desks, message) }
  }
}

// A store's reply is apt if the question was, and the reply is true now. That no parts remain need
// only be true if it's from the supplier's own shard, since a desk asks no other.
pub proof fn reply_is_apt(
  layout: Layout,
  past: [Snapshot],
  live: Catalog,
  desks: Desks,
  asked: ToStore,
  reply: ToDesk,
) {
  require ends_with(past, live, desks), is_apt(past, desks, :to_store(asked))
  require every _, desk in desks { desk.coordinator.layout == layout }
  require match reply {
    :answer(query, answer) =>
      asked is :look_up(same, number) and same == query and is_true_answer(live, number, answer)
    :remaining(query, numbers) => asked is :close(same, supplier)
      and same == query
      and (numbers.size > 0
        or query.place != layout.shard_of(supplier)
        or has_no_parts(live, supplier))
    :conflict(_, _) | :listing(_, _) => false
    else => true
  }

  claim is_apt(past, desks, :to_desk(reply))
}

// A list's question is the desk's latest or a stale one, and rows that were right are an apt reply.
pub proof fn listing_is_apt(
  past: [Snapshot],
  desks: Desks,
  query: Query,
  supplier: Text,
  stamp: Stamp?,
  reply: Listing,
) {
  require is_apt(past, desks, :to_store(:list(query, supplier, stamp)))

  claim desks.get(query.desk) is some(desk)
    and (query.serial < desk.query_serial or desk.may_ask(:list(query, supplier, stamp)))
  claim is_apt(past, desks, :to_desk(:listing(query, reply)))
    or (reply is :found(parts)
      and desks.get(query.desk) is some(desk)
      and query.serial == desk.query_serial
      and desk.turn() is some(turn)
      and not was_right(past, turn, :listed(parts)))
}

// A desk's step leaves every message apt, and so is what it sends.
pub proof fn desk_keeps_apt(
  past: [Snapshot],
  before: Desks,
  after: Desks,
  name: Text,
  heard: ToDesk?,
  output: Output,
) {
  require before.has(name), after.has(name), after[name].coordinator.desk == name
  require after[name].coordinator.layout == before[name].coordinator.layout
  require serves_buyer(before[name], after[name], heard, output)
  require every other: Text {
    other == name or identical(after.get(other), before.get(other))
  }

  claim every message: Message {
    if is_apt(past, before, message) { is_apt(past, after, message) }
  }

  claim every sent in output.sent { is_apt(past, after, :to_store(sent)) }
}

// Whatever a desk may tell its buyer on hearing an apt reply is right.
pub proof fn tells_rightly(
  past: [Snapshot],
  live: Catalog,
  desks: Desks,
  heard: ToDesk,
  news: [News],
) {
  spec name = heard.desk()

  require ends_with(past, live, desks), is_apt(past, desks, :to_desk(heard))
  require desks.has(name), desks[name].coordinator.desk == name
  require every item in news { desks[name].may_report(heard, item) }
  require every item in news {
    if item is :answered(_, :done(move)) { can_make(live, [move]) }
  }

  require every item in news {
    if item is :answered(_, :group_done(moves)) { can_make(live, moves) }
  }

  require if heard is :marked(last)
      and desks[name].coordinator.closed_supplier(last) is not none
      and desks[name].coordinator.awaits(last.move, last.write) {
    desks[name].coordinator.open is some(open) and can_make(live, open.moves)
  }

  claim are_right(past, desks[name], news)

  if desks[name].turn() is some(turn) {
    if heard is :marked(last)
        and desks[name].coordinator.awaits(last.move, last.write)
        and desks[name].coordinator.closed_supplier(last) is some(supplier)
        and desks[name].coordinator.open is some(open) {
      closing_is_right(live, turn.request, open.moves, supplier)
    }
  }
}

// A part that's found for a desk's latest question has the number that the desk wants.
pub proof fn finds_wanted_part(past: [Snapshot], desks: Desks, heard: ToDesk) {
  require is_apt(past, desks, :to_desk(heard))
  claim if heard is :answer(query, :found(part))
      and desks.get(query.desk) is some(desk)
      and query.serial == desk.query_serial {
    desk.number() == part.number
  }
}

// A move asks for a new number only while it holds every original row. So if the index has that
// number, all of those parts are live at this one instant.
pub proof fn conflict_is_apt(
  layout: Layout,
  stores: Stores,
  past: [Snapshot],
  live: Catalog,
  desks: Desks,
  move: MoveId,
  write: Write,
) {
  require is_keyed_by_number(live),
    nodes_keep(layout, stores, desks, live),
    promises_are_kept(stores, desks)
  require every name, desk in desks {
    desk.coordinator.desk == name and desk.coordinator.layout == layout
  }

  require ends_with(past, live, desks), is_apt(past, desks, :to_store(:mark(move, write)))
  require current_entry(stores, desks, write.place, write.number) != write.before

  claim is_apt(past, desks, :to_desk(:conflict(move, write)))

  if write.takes_number()
      and desks.get(move.desk) is some(desk)
      and desk.coordinator.serial == move.serial
      and desk.coordinator.open is some(open)
      and desk.turn() is some(turn) {
    prove open.writes.has(write)
    prove live.has(write.number) and write.place == layout.index_of(write.number)
    prove write.before == layout.entry_for(write.place, part_before(open.moves, write.number))

    // The number that's taken is a new one, and not one of the parts' own.
    prove part_before(open.moves, write.number) is none
      and part_after(open.moves, write.number) is not none
    prove every move_made in open.moves {
      if move_made.before is some(part) { live.has(part.number) }
    } by {
      if move_made.before is some(part) {
        original_is_live(layout, stores, live, desks, move.desk, write, move_made, part)
      }
    }

    collision_is_right(live, turn.request, open.moves, write.number)

    // So the latest snapshot is an instant at which the refusal is right.
    prove is_right(live, turn.request, :collision(write.number))
  }
}

proof fn original_is_live(
  layout: Layout,
  stores: Stores,
  live: Catalog,
  desks: Desks,
  name: Text,
  taking: Write,
  move: Move,
  part: Part,
) {
  require is_keyed_by_number(live),
    nodes_keep(layout, stores, desks, live),
    promises_are_kept(stores, desks)
  require desks.has(name),
    desks[name].coordinator.desk == name,
    desks[name].coordinator.layout == layout
  require taking.takes_number(), desks[name].coordinator.has_reached(taking)
  require desks[name].coordinator.open is some(open) and open.moves.has(move), move.before == part

  claim live.has(part.number)

  if desks[name].coordinator.open is some(open) {
    home = layout.shard_of(part.supplier)
    prove part_before(open.moves, part.number) == part
    prove layout.covers(open.writes, part.number, part, part_after(open.moves, part.number))
    if open.writes.find_where(write => write.place == home and write.number == part.number)
        is some(at) {
      prove open.writes[at].before is some(:row(_))
      row = open.held[at]
      prove current_entry(stores, desks, home, part.number) == row.write.before
    }
  }
}

proof fn collision_is_right(live: Catalog, request: Request, moves: [Move], taken: Text) {
  require request.calls_for_all(moves), live.has(taken)
  require part_before(moves, taken) is none, part_after(moves, taken) is not none
  require every move in moves {
    if move.before is some(part) { live.has(part.number) }
  }

  claim is_right(live, request, :collision(taken))
}

proof fn closing_is_right(live: Catalog, request: Request, moves: [Move], supplier: Text) {
  require request.calls_for_all(moves), can_make(live, moves)
  require any move in moves { move.new_supplier() == supplier }

  claim is_right(live, request, :closed(supplier))
}

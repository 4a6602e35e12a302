// What each step of a desk may do, which is all that the cluster's proofs rely on. Only proofs use
// this.
part of desks

// Every step claims this. `submitted` has the request that it was given, if any, and `heard` the
// message.
pub spec fn keeps_contract(
  before: Desk,
  after: Desk,
  submitted: [Request],
  heard: ToDesk?,
  output: Output,
) -> Bool {
  keeps_queue(before, after, submitted, output.news)
    and serves_buyer(before, after, heard, output)
    and is_desk_step(before.coordinator, after.coordinator, heard, output.committed)
    and reports_truly(output.news, output.committed)
    and every sent in output.sent { after.coordinator.may_send(sent) }
}

// A move is reported as made if it commits in this step, and only then. Nothing is refused in a
// step that commits.
pub spec fn reports_truly(news: [News], committed: [Move]) -> Bool {
  if committed.is_empty() {
    every item in news {
      item is not (:answered(_, :done(_) | :group_done(_)) | :moved(_))
    }
  } else if news is [:answered(_, :group_done(made))] {
    committed == made
  } else {
    news is [:answered(_, :done(made)) | :moved(made)] and committed == [made]
  }
}

// A request joins the end of the queue, and leaves its front just when it's answered. So each is
// answered at most once, in order, and none is dropped.
pub spec fn keeps_queue(before: Desk, after: Desk, submitted: [Request], news: [News]) -> Bool {
  opaque

  if news is [:answered(request, _)] {
    before.requests.items() + submitted == [request] + after.requests.items()
      and after.answer_count == before.answer_count + 1
  } else {
    before.requests.items() + submitted == after.requests.items()
      and after.answer_count == before.answer_count
      and every item in news { item is not :answered(_, _) }
  }
}

// One request's time at the front of its desk's queue, which lies between its submission and its
// answer.
pub data Turn { desk: Text, earlier_answers: Int, request: Request }

pub spec fn Desk.turn(self) -> Turn? {
  request = @requests.first() else return none
  Turn { desk: @coordinator.desk, earlier_answers: @answer_count, request }
}

pub spec fn Desk.stamp(self) -> Stamp? { @attempt.stamp }

// What a desk wants to know never changes without a new serial number.
pub spec fn keeps_question(before: Desk, after: Desk) -> Bool {
  is_same = after.turn() == before.turn()
    and after.number() == before.number()
    and after.supplier_to_close() == before.supplier_to_close()
    and after.stamp() == before.stamp()

  after.query_serial > before.query_serial
    or (after.query_serial == before.query_serial and (before.turn() is none or is_same))
}

// Nor does its open move change without a new serial number, except to gain markers.
spec fn keeps_move(before: Desk, after: Desk) -> Bool {
  is_same = if before.coordinator.open is some(earlier) {
    after.turn() == before.turn()
      and after.coordinator.open is some(later)
      and later.moves == earlier.moves
      and later.writes == earlier.writes
      and later.held.size >= earlier.held.size
  } else {
    true
  }

  after.coordinator.serial > before.coordinator.serial
    or (after.coordinator.serial == before.coordinator.serial and is_same)
}

// A stamp comes from the reply to the latest question, and is only kept for that request.
pub spec fn keeps_stamp(before: Desk, after: Desk, heard: ToDesk?) -> Bool {
  stamp = after.stamp() else return true
  is_heard = heard is some(:listing(query, :wait(given)))
    and given == stamp
    and query.serial == before.query_serial
  (before.stamp() == stamp or is_heard) and (before.turn() is none or after.turn() == before.turn())
}

// A desk asks only for what it wants to know now.
pub spec fn Desk.may_ask(self, message: ToStore) -> Bool {
  match message {
    :look_up(query, number) =>
      query.desk == @coordinator.desk and query.serial == @query_serial and @number() == number
    :close(query, supplier) => query.place == @coordinator.layout.shard_of(supplier)
      and query.desk == @coordinator.desk
      and query.serial == @query_serial
      and @supplier_to_close() == supplier
    :list(query, supplier, stamp) => query.place == @coordinator.layout.shard_of(supplier)
      and query.desk == @coordinator.desk
      and query.serial == @query_serial
      and @requests.first() == Request.list(supplier)
      and @attempt.stamp == stamp
    :mark(move, write) => not write.takes_number()
      or (move == @coordinator.move_id() and @coordinator.has_reached(write))
    :commit(_) | :release(_) => true
  }
}

// What a buyer hears of a part, or of a merger's end, is a store's reply to the latest question.
spec fn Desk.may_answer(self, heard: ToDesk?, request: Request, outcome: Outcome) -> Bool {
  @requests.first() == request and match outcome {
    :found(part) => request is :look_up(_)
      and heard is some(:answer(query, :found(found)))
      and found == part
      and @awaits(query)
    :missing => request is :look_up(_) | :change(_, _)
      and heard is some(:answer(query, :missing))
      and @awaits(query)
    :listed(parts) =>
      heard is some(:listing(query, :found(rows))) and rows == parts and @awaits(query)
    :merged(_) => heard is some(:remaining(query, [])) and @awaits(query)
    :done(move) =>
      heard is some(:marked(_)) and request is not :merge(_, _) and request.calls_for(move)
    :group_done(moves) =>
      heard is some(:marked(_)) and request is :group(group) and group.calls_for(moves)
    :part_missing(number) => request is :group(group)
      and group.edits(number)
      and @number() == number
      and heard is some(:answer(query, :missing))
      and @awaits(query)
    :closed(supplier) => heard is some(:marked(marker))
      and @coordinator.awaits(marker.move, marker.write)
      and @coordinator.closed_supplier(marker) == supplier
    :collision(taken) => match heard {
      some(:answer(query, :found(found))) =>
        request is :add(_) and found.number == taken and @awaits(query)
      some(:conflict(move, write)) =>
        write.takes_number() and write.number == taken and move == @coordinator.move_id()
      else => false
    }
  }
}

pub spec fn Desk.may_report(self, heard: ToDesk?, news: News) -> Bool {
  match news {
    :answered(request, outcome) => @may_answer(heard, request, outcome)
    :moved(move) => heard is some(:marked(_))
      and @requests.first() is some(request)
      and request is :merge(_, _)
      and request.calls_for(move)
    :told_to_wait(request) => heard is none | some(:answer(_, :wait) | :listing(_, :wait(_)))
      and @requests.first() == request
      and request.only_reads()
    :abandoned(_, _, _) => true
  }
}

// All that one step of a desk may ask the stores, and tell its buyer.
pub spec fn serves_buyer(before: Desk, after: Desk, heard: ToDesk?, output: Output) -> Bool {
  opaque

  asks_rightly = every sent in output.sent { after.may_ask(sent) }
  tells_rightly = every news in output.news { before.may_report(heard, news) }
  keeps_question(before, after)
    and keeps_move(before, after)
    and keeps_stamp(before, after, heard)
    and asks_rightly
    and tells_rightly
}

// The rules of a desk, which is the node that serves one buyer. It takes requests in order. Each
// begins with a lookup, and one that changes a part goes on to a move. A merger does that for each
// of its supplier's parts, until the shard says that none remain. A group looks up all of its
// numbers, and then makes its parts' moves as one. A list needs no lookup, and reads one shard.
// What each step is proved to do is in desk_contract.stet.
part desk_contract

import ./attempts { Attempt, Survey }
import ./coordinators { Coordinator, is_desk_step }
import ./messages { Answer, Listing, Marker, MoveId, Query, Stamp, ToDesk, ToStore }
import ./parts { Layout, Move, Part, Place, Write, are_apart }
import ./requests { Outcome, Request }

pub type Cause = crashed | timed_out | outdated

pub type News =
  | answered(Request, Outcome)
  | told_to_wait(Request)
  | moved(Move)                     // One part of a merger.
  | abandoned(MoveId, Move, Cause)  // A group is known by its first move.

// What one step of a desk sends and reports.
pub data Output { sent: List<ToStore> = [], news: List<News> = [], committed: List<Move> = [] }

// How far a merger has got.
data Merger { to_move: Deque<Text> = Deque(), moved: Int = 0 }

pub type Desk {
  pub readonly coordinator: Coordinator,
  // Saved. A request leaves in the same step that commits its move, so it can't be made twice.
  pub readonly requests: Deque<Request> = Deque(),
  // Saved. It tells the first request from an earlier one that was just like it.
  pub readonly answer_count: Int = 0,
  // Saved. It goes up with each new question, so replies to earlier ones are ignored.
  pub readonly query_serial: Int = 0,
  // Saved.
  merger: Merger = Merger {},
  // Lost in a crash.
  attempt: Attempt = Attempt {},
}
  // The only move that a desk tries is one that its first request calls for.
  claim if @coordinator.open is some(open) {
    @requests.first() is some(request) and request.calls_for_all(open.moves)
  }

pub fn Desk.new(name: Str, layout: Layout) -> Desk {
  Desk { coordinator: Coordinator(name, layout) }
}

pub fn Desk.submit(edit self, request: Request) -> Output {
  claim keeps_contract(old self, self, [request], none, result)

  var output = Output {}
  @requests.push_back(request)
  if @requests.size == 1 { @ask(edit output) }
  output
}

pub fn Desk.receive(edit self, message: ToDesk) -> Output {
  require message.desk() == @coordinator.desk
  proved require if message is :answer(query, :found(part)) and @awaits(query) {
    @number() == part.number
  }

  claim keeps_contract(old self, self, [], message, result)

  var output = Output {}
  match message {
    :answer(query, answer) => if @awaits(query) { @hear_answer(answer, edit output) }
    :remaining(query, numbers) => if @awaits(query) { @hear_remaining(numbers, edit output) }
    :listing(query, listing) => if @awaits(query) { @hear_listing(listing, edit output) }
    :marked(marker) => if @coordinator.awaits(marker.move, marker.write) {
      @hear_marked(marker, edit output)
    }
    :conflict(move, write) => if @coordinator.awaits(move, write) {
      @hear_conflict(write, edit output)
    }
    :applied(marker) => @coordinator.confirm(marker)
    :inquire(marker) => if @coordinator.verdict(marker) is some(verdict) {
      output.sent.push(verdict)
    }
  }

  output
}

// Repeats the commits that haven't been confirmed, and keeps the first request going.
pub fn Desk.on_timer(edit self) -> Output {
  claim keeps_contract(old self, self, [], none, result)

  var output = Output { sent: @coordinator.commits() }
  @abandon_if_stuck(edit output)
  @tell_to_wait_if_slow(edit output)
  @ask_again(edit output)
  output
}

// Loses all that wasn't saved. Nobody is told, so an open move's markers are left behind.
pub fn Desk.crash(edit self) -> Output {
  claim keeps_contract(old self, self, [], none, result)

  var output = Output {}
  @report_abandoned(:crashed, edit output)
  @coordinator.restart()
  @start_afresh()
  output
}

// The number that the first request has to look up.
pub fn Desk.number(self) -> Str? {
  match try @requests.first() {
    :look_up(number) | :change(number, _) => number
    :list(_) => none
    :add(part) => part.number
    :merge(_, _) => try @merger.to_move.first()
    :group(group) => try group.numbers.get(@attempt.survey.count)
  }
}

// The supplier whose shard a merger has to ask next. That closes it, and says which parts remain.
pub fn Desk.supplier_to_close(self) -> Str? {
  if @requests.first() is some(:merge(from, _)) and @merger.to_move.is_empty() {
    from
  } else {
    none
  }
}

// The supplier that a buyer's list is of.
fn Desk.supplier_to_list(self) -> Str? {
  if @requests.first() is some(:list(supplier)) { supplier } else { none }
}

// The question that this desk is waiting to have answered, if any.
fn Desk.query(self) -> Query? {
  if @coordinator.open is not none { return none }
  place = match @supplier_to_close() else @supplier_to_list() {
    some(supplier) => @coordinator.layout.shard_of(supplier)
    none => @attempt.shard else @coordinator.layout.index_of(try @number())
  }

  Query { desk: @coordinator.desk, serial: @query_serial, place }
}

// Whether a reply is to that question, from whichever store.
fn Desk.awaits(self, query: Query) -> Bool { @query()?.serial == query.serial }

fn Desk.next_query(edit self, shard: Place?) {
  @query_serial += 1
  @attempt.shard = shard
}

// Sends the message that the first request needs next.
fn Desk.ask(self, edit output: Output) {
  if @coordinator.next_mark() is some(mark) { output.sent.push(mark) }
  query = @query() else return
  if @number() is some(number) { output.sent.push(:look_up(query, number)) }
  if @supplier_to_close() is some(supplier) { output.sent.push(:close(query, supplier)) }
  if @supplier_to_list() is some(supplier) {
    output.sent.push(:list(query, supplier, @attempt.stamp))
  }
}

fn Desk.ask_again(self, edit output: Output) {
  if not @attempt.backoff.is_resting() { @ask(edit output) }
  @ask_index_again(edit output)
}

// A shard that hasn't answered may be down, and the part may have left it.
fn Desk.ask_index_again(self, edit output: Output) {
  if @attempt.shard is not none and @query() is some(query) and @number() is some(number) {
    output.sent.push(
      :look_up(Query { ..query, place: @coordinator.layout.index_of(number) }, number)
    )
  }
}

fn Desk.hear_answer(edit self, answer: Answer, edit output: Output) {
  proved require @coordinator.open is none, if answer is :found(part) { @number() == part.number }

  match answer {
    :found(part) => @act_on(part, edit output)
    :missing => @act_on(none, edit output)
    :see(shard) if @attempt.shard == shard => return  // It has already been asked.
    :see(shard) => @act_on_pointer(shard)
    :wait => {
      @tell_to_wait(edit output)
      @next_query(none)
      return  // The timer asks again.
    }
  }

  // A merger that has passed over its last part may hear of it again, so the timer asks.
  if @supplier_to_close() is none { @ask(edit output) }
}

// Goes on with the first request, now that the index has said which shard has its number.
fn Desk.act_on_pointer(edit self, shard: Place) {
  proved require @coordinator.open is none

  if @number_to_take() is some(number) {
    // The group will be refused, unless this number is freed while its own parts are marked.
    @begin_group(suspect: number)
  } else if @has_left_merger(shard) {
    @go_to_next_part()
  } else {
    @next_query(shard)
  }
}

// Goes on with the first request, now that its lookup has ended.
fn Desk.act_on(edit self, current: Part?, edit output: Output) {
  proved require @coordinator.open is none, if current is some(part) { @number() == part.number }

  match (@requests[0], current) {
    (:look_up(_), some(part)) => @finish(:found(part), edit output)
    (:look_up(_) | :change(_, _), none) => @finish(:missing, edit output)
    (:add(_), some(part)) => @finish(:collision(part.number), edit output)
    (:add(part), none) => @begin([Move { before: none, after: part }])
    (:change(_, change), some(part)) => @begin([Move { before: part, after: change.apply(part) }])
    (:merge(from, into), some(part)) if part.supplier == from =>
      @begin([Move { before: part, after: Part { ..part, supplier: into } }])
    // Someone else has moved or renumbered it. If it's still this supplier's, it will remain.
    (:merge(_, _), _) => @go_to_next_part()
    (:group(_), _) => @go_on_with_survey(current, edit output)
    (:list(_), _) => panic("a list looks up no number")
  }
}

fn Desk.tell_to_wait_if_slow(edit self, edit output: Output) {
  if @requests.first() is some(request) and request.only_reads() {
    if @attempt.notice.count_firing() { @tell_to_wait(edit output) }
  }
}

fn Desk.tell_to_wait(edit self, edit output: Output) {
  if @requests[0].only_reads() and @attempt.notice.give() {
    output.news.push(:told_to_wait(@requests[0]))
  }
}

fn Desk.hear_listing(edit self, listing: Listing, edit output: Output) {
  proved require @coordinator.open is none

  match listing {
    :found(parts) => {
      @finish(:listed(parts), edit output)
      @ask(edit output)
    }
    :wait(stamp) => {
      @tell_to_wait(edit output)
      @attempt.stamp = stamp
      @next_query(none)  // The timer asks again.
    }
  }
}

fn Desk.hear_remaining(edit self, numbers: [Text], edit output: Output) {
  proved require @coordinator.open is none

  if numbers.is_empty() {
    @finish(:merged(@merger.moved), edit output)
  } else {
    @merger.to_move = Deque.of(numbers)
    @next_query(none)
  }

  @ask(edit output)
}

// Whether a merger's part is now on this other shard, because someone else has taken it away.
fn Desk.has_left_merger(self, shard: Place) -> Bool {
  @requests[0] is :merge(from, _) and shard != @coordinator.layout.shard_of(from)
}

fn Desk.go_to_next_part(edit self) {
  @merger.to_move.pop_front()
  @start_afresh()
}

// The number that a group is looking up, if it has to be free because none of its parts has it.
fn Desk.number_to_take(self) -> Str? {
  number = try @number()
  if @requests[0] is :group(group) and not group.edits(number) { number } else { none }
}

fn Desk.go_on_with_survey(edit self, current: Part?, edit output: Output) {
  proved require @coordinator.open is none

  :group(group) = @requests[0] else panic("only a group has a survey")
  number = group.numbers[@attempt.survey.count]
  if current is none and group.edits(number) { return @finish(:part_missing(number), edit output) }
  if current is some(part) { @attempt.survey.found.push(part) }
  @attempt.survey.count += 1
  if @attempt.survey.count < group.numbers.size {
    @next_query(none)
  } else {
    @begin_group(suspect: none)
  }
}

// This uses up the survey, so a later try looks everything up again.
fn Desk.begin_group(edit self, take suspect: Text?) {
  :group(group) = @requests[0] else panic("only a group has a survey")
  survey = replace(edit @attempt.survey, Survey {})
  @begin(group.moves(survey.found), suspect)
}

fn Desk.begin(edit self, take moves: List<Move>, suspect: Text? = none) {
  proved require @requests.first() is some(request) and request.calls_for_all(moves)
  proved require are_apart(moves)

  @coordinator.begin(moves, suspect)
  @attempt.backoff.note_progress()
  @next_query(none)
}

fn Desk.hear_marked(edit self, marker: Marker, edit output: Output) {
  @attempt.backoff.note_progress()
  if @coordinator.closed_supplier(marker) is some(supplier) {
    output.sent.extend(@coordinator.abandon())
    output.sent.push(:release(marker))
    @finish(:closed(supplier), edit output)
  } else if @coordinator.accept(marker) is some(moves) {
    output.sent.extend(@coordinator.commits())
    if @requests[0] is :merge(_, _) {
      output.news.push(:moved(moves[0]))
      @merger.moved += 1
      @go_to_next_part()
    } else if @requests[0] is :group(_) {
      @finish(:group_done(moves), edit output)
    } else {
      @finish(:done(moves[0]), edit output)
    }

    output.committed = moves
  }

  @ask(edit output)
}

fn Desk.hear_conflict(edit self, write: Write, edit output: Output) {
  if write.takes_number() {
    output.sent.extend(@coordinator.abandon())
    @finish(:collision(write.number), edit output)
  } else {
    // Someone else changed the part after it was looked up, so it's looked up again.
    @abandon(:outdated, edit output)
  }

  @ask(edit output)
}

fn Desk.abandon_if_stuck(edit self, edit output: Output) {
  is_stuck = @attempt.backoff.count_firing(has_open_move: @coordinator.open is not none)
  if is_stuck { @abandon(:timed_out, edit output) }
}

fn Desk.abandon(edit self, cause: Cause, edit output: Output) {
  @report_abandoned(cause, edit output)
  output.sent.extend(@coordinator.abandon())
}

fn Desk.report_abandoned(self, cause: Cause, edit output: Output) {
  if @coordinator.open is some(open) {
    output.news.push(:abandoned(@coordinator.move_id(), open.moves[0], cause))
  }
}

fn Desk.finish(edit self, outcome: Outcome, edit output: Output) {
  proved require @coordinator.open is none

  request = @requests.pop_front() else panic("a desk only asks on behalf of a request")
  output.news.push(:answered(request, outcome))
  @answer_count += 1
  @merger = Merger {}
  @start_afresh()
}

fn Desk.start_afresh(edit self) {
  @attempt = Attempt {}
  @next_query(none)
}

// Words the events of a run, and its end, for a person to read.
import unicode
import ./desks { Cause, News }
import ./networks { Node }
import ./parts { Layout, Move, Part }
import ./requests { Outcome, Request }
import ./simulations { Event, Record, Simulation }

// Returns no lines for an event that isn't worth one, and several for a list, or a group that's
// done.
pub fn lines(record: Record, layout: Layout) -> List<Text> {
  texts: List<Text> = match record.event {
    :submitted(_) => return []
    :news(news) => describe_lines(news, layout)
    :cleared(marker) => [
      "cleanup: cleared the marker on {marker.write.number} ({marker.move.desk}, move {marker.move.serial})",
    ]
    :crashed => ["crashed"]
    :restarted => ["restarted"]
  }

  tick = "{record.tick}"
  texts.map(text => "{tick.pad_start(6)}  {record.node.name().pad_end(8)} {text}")
}

// Puts the final answers in the order in which their requests were submitted.
pub type AnswerQueue {
  // The desk of each request whose answer hasn't been given out yet.
  order: Deque<Node> = Deque(),
  // Each desk answers its own requests in order, so these only wait for other desks.
  early: Map<Node, Deque<News>> = Map(),
}

pub fn AnswerQueue.new() -> AnswerQueue { AnswerQueue {} }

// Returns the lines whose turn has come with this event.
pub fn AnswerQueue.add(edit self, record: Record, layout: Layout) -> List<Text> {
  match record.event {
    :submitted(_) => @order.push_back(record.node)
    :news(news) if news is :answered(_, _) =>
      @early.get_or_insert(record.node, Deque()).push_back(news)
    else => {}
  }

  var due = List<Text>()
  while @order.first() is some(desk)
      and @early.get_or_insert(desk, Deque()).pop_front() is some(news) {
    for text in describe_lines(news, layout) { due.push("{desk.name()}: {text}") }
    @order.pop_front()
  }

  due
}

// Each line of a group says "done" as it would alone, and then the group does. Each part of a list
// is "found" as by a lookup, and then comes their count.
fn describe_lines(news: News, layout: Layout) -> List<Text> {
  var texts = List<Text>()
  if news is :answered(:group(group), :group_done(moves)) {
    for at, line in group.lines {
      texts.push(describe_news(:answered(line.request(), :done(moves[at])), layout))
    }
  }

  if news is :answered(request, :listed(parts)) {
    for part in parts {
      texts.push(describe_news(:answered(copy request, :found(part)), layout))
    }
  }

  texts.push(describe_news(news, layout))
  texts
}

fn describe_news(news: News, layout: Layout) -> Text {
  match news {
    :answered(request, outcome) =>
      "{describe_request(request)}: {describe_outcome(outcome, layout)}"
    :told_to_wait(request) => "{describe_request(request)}: wait"
    :moved(move) => "moved {describe_move(move, layout)}"
    :abandoned(id, move, cause) =>
      "abandoned move {id.serial} of {(move.before else move.after).number}: {reason(cause)}"
  }
}

table reason(cause: Cause) -> Str {
  :crashed   => "lost in the crash"
  :timed_out => "it was stuck"
  :outdated  => "the part had changed"
}

fn describe_request(request: Request) -> Text {
  match request {
    :look_up(number) => "lookup {number}"
    :list(supplier) => "list {supplier}"
    :add(part) => "add {part.number}"
    :change(number, _) => "edit {number}"
    :merge(from, into) => "merge {from} into {into}"
    :group(_) => "group"
  }
}

fn describe_outcome(outcome: Outcome, layout: Layout) -> Text {
  match outcome {
    :found(part) => "found {locate(part, layout)}, \"{part.description}\""
    :missing => "missing"
    :listed(parts) => "done, {parts.size.with_noun("part", "parts")}"
    :done(move) => "done, {describe_move(move, layout)}"
    :collision(number) => "refused, {number} is taken"
    :closed(supplier) => "refused, {supplier} is closed"
    :merged(count) => "done, {count.with_noun("part", "parts")} moved"
    :group_done(moves) => "done, {moves.size.with_noun("part", "parts")}"
    :part_missing(number) => "refused, {number} is missing"
  }
}

fn describe_move(move: Move, layout: Layout) -> Text {
  after = locate(move.after, layout)
  before = locate(move.before else return after, layout)
  if before == after { after } else { "{before} -> {after}" }
}

fn locate(part: Part, layout: Layout) -> Text {
  "{part.number} ({part.supplier}, {layout.shard_of(part.supplier).name()})"
}

// The rows as the shards really hold them. While it has markers, a moving part may have two rows or
// none.
pub fn catalog(simulation: Simulation) -> Text {
  proved require simulation.cluster.has_no_requests_or_markers()

  var rows: List<List<Text>> = [["NUMBER", "SUPPLIER", "SHARD", "DESCRIPTION"]]
  for (part, place) in simulation.cluster.rows() {
    rows.push([part.number, part.supplier, place.name(), part.description])
  }

  unicode.format_table(rows, [])
}

pub type Tally {
  requests: Int = 0,
  waits: Int = 0,
  collisions: Int = 0,
  crashes: Int = 0,
  abandoned: Int = 0,
  cleared: Int = 0,
}

pub fn Tally.new() -> Tally { Tally {} }

pub fn Tally.count(edit self, event: Event) {
  match event {
    :submitted(_) => @requests += 1
    :news(:told_to_wait(_)) => @waits += 1
    :news(:answered(_, :collision(_))) => @collisions += 1
    :news(:abandoned(_, _, _)) => @abandoned += 1
    :cleared(_) => @cleared += 1
    :crashed => @crashes += 1
    :news(_) | :restarted => {}
  }
}

pub fn Tally.summary(self, simulation: Simulation) -> Text {
  traffic = simulation.traffic
  markers = simulation.cluster.stores.map((_, store) => store.markers.size).sum()
  """
    ticks: {simulation.now}, crashes: {@crashes}
    messages delivered: {traffic.delivered}, lost: {traffic.lost}, repeated: {traffic.repeated}
    requests: {@requests}, lookups told to wait: {@waits}, collisions refused: {@collisions}
    moves abandoned: {@abandoned}, markers cleared: {@cleared}, markers left: {markers}
    live parts: {simulation.cluster.rows().size}
    """
}

// These tests play the stores' side by hand.
import ./attempts { first_patience }
import ./requests { Change }

const layout = Layout { shards: 3, indexes: 2 }
const bolt = Part { number: "B-1", supplier: "acme", description: "bolt" }
const renumber = Request.change("B-1", Change { number: "B-2" })
const renumbering = Move { before: bolt, after: Part { ..bolt, number: "B-2" } }

fn Desk.reply(edit self, asked: Output, answer: Answer) -> Output {
  some(:look_up(query, _)) = asked.sent.last() else panic("it didn't send a lookup")
  @receive(:answer(query, answer))
}

fn marker_for(asked: Output) -> Marker {
  some(:mark(move, write)) = asked.sent.last() else panic("it didn't ask for a marker")
  Marker { move, write, ticket: 0 }
}

// Returns a desk that has asked to mark the bolt's row.
fn start_renumbering() -> (Desk, Output) {
  var desk = Desk("ann", layout)
  at_index = desk.submit(renumber)
  at_shard = desk.reply(at_index, :see(:shard(3)))
  output = desk.reply(at_shard, :found(bolt))
  (desk, output)
}

test "a lookup that's told to wait starts again at the index, and ignores late answers" {
  var desk = Desk("ann", layout)
  at_index = desk.submit(:look_up("B-1"))
  at_shard = desk.reply(at_index, :see(:shard(3)))
  expect at_shard.sent.map(message => message.place()) == [:shard(3)]
  expect desk.reply(at_shard, :wait) == Output { news: [:told_to_wait(:look_up("B-1"))] }
  expect desk.reply(at_index, :missing) == Output {}

  again = desk.on_timer()
  expect again.sent.map(message => message.place()) == [:index(2)]
  expect desk.reply(again, :missing).news == [:answered(:look_up("B-1"), :missing)]
}

test "while a shard is silent the index is asked too, and the shard's answer still counts" {
  var desk = Desk("ann", layout)
  at_index = desk.submit(:look_up("B-1"))
  at_shard = desk.reply(at_index, :see(:shard(3)))
  again = desk.on_timer()
  expect again.sent.map(message => message.place()) == [:shard(3), :index(2)]
  expect desk.reply(again, :see(:shard(3))) == Output {}
  expect desk.reply(at_shard, :found(bolt)).news == [:answered(:look_up("B-1"), :found(bolt))]
}

test "an edit is answered when it commits, and a crash doesn't repeat it" {
  var (desk, output) = start_renumbering()
  for _ in 0..4 { output = desk.receive(:marked(marker_for(output))) }
  expect output.committed == [renumbering]
  expect output.news == [:answered(renumber, :done(renumbering))]
  expect desk.crash() == Output {}
  expect desk.on_timer().sent == output.sent
}

test "a number that's taken refuses the edit, and releases the original" {
  var (desk, output) = start_renumbering()
  row = marker_for(output)
  number = marker_for(desk.receive(:marked(row)))
  expect desk.receive(:conflict(number.move, number.write))
    == Output { sent: [:release(row)], news: [:answered(renumber, :collision("B-2"))] }
}

test "a part that changed after its lookup is looked up again" {
  var (desk, output) = start_renumbering()
  row = marker_for(output)
  output = desk.receive(:conflict(row.move, row.write))
  expect output.news == [:abandoned(row.move, renumbering, :outdated)]
  expect output.sent is [:look_up(_, "B-1")]
}

test "a move that's stuck is abandoned, and tried again after a rest" {
  var (desk, output) = start_renumbering()
  row = marker_for(output)
  _ = desk.receive(:marked(row))
  for _ in 0..first_patience { expect desk.on_timer().news.is_empty() }
  output = desk.on_timer()
  expect output.news == [:abandoned(row.move, renumbering, :timed_out)]
  expect output.sent == [:release(row)]
  for _ in 1..first_patience { expect desk.on_timer() == Output {} }
  expect desk.on_timer().sent is [:look_up(_, "B-1")]
}

// Fires the timer until the open move is abandoned, and then until the desk starts again. Returns
// how many firings it waited through, how many it rested for, and the request for its next marker.
fn Desk.sit_out_try(edit self) -> (Int, Int, Output) {
  var waited = 0, rested = 1
  while @on_timer().news.is_empty() { waited += 1 }

  var output = @on_timer()
  while output.sent.is_empty() {
    rested += 1
    output = @on_timer()
  }

  (waited, rested, @reply(output, :found(bolt)))
}

test "each try at a stuck move waits, and then rests, twice as long as the one before, up to a limit" {
  var (desk, _) = start_renumbering()
  for expected in [4, 8, 16, 32, 64, 128, 256, 512, 1024, 1024, 1024] {
    (waited, rested, _) = desk.sit_out_try()
    expect waited == expected and rested == expected
  }
}

test "a move that keeps getting its markers isn't stuck, however long it takes" {
  var (desk, output) = start_renumbering()
  for _ in 0..4 {
    for _ in 0..first_patience { expect desk.on_timer().news.is_empty() }
    output = desk.receive(:marked(marker_for(output)))
  }

  expect output.committed == [renumbering]
}

test "the request after a stuck one starts with the first patience again" {
  var (desk, _) = start_renumbering()
  _ = desk.submit(renumber)
  (_, _, asked) = desk.sit_out_try()
  number = marker_for(desk.receive(:marked(marker_for(asked))))
  refused = desk.receive(:conflict(number.move, number.write))
  _ = desk.reply(refused, :found(bolt))
  expect desk.sit_out_try().0 == first_patience
}

test "a lookup says to wait only once, and once more after a crash" {
  var desk = Desk("ann", layout)
  _ = desk.submit(:look_up("B-1"))
  for _ in 0..2 {
    first = desk.on_timer()
    expect desk.reply(first, :wait).news == [:told_to_wait(:look_up("B-1"))]
    second = desk.on_timer()
    expect desk.reply(second, :wait).news.is_empty()
    _ = desk.crash()
  }
}

fn Desk.reply_to_list(edit self, asked: Output, listing: Listing) -> Output {
  [:list(query, "acme", _)] = asked.sent else panic("it didn't just ask for Acme's rows")
  expect query.place == :shard(3)
  @receive(:listing(query, listing))
}

test "a list says to wait only once, asks again on its timer, and ignores late replies" {
  var desk = Desk("ann", layout)
  stamp = Stamp { version: 2, next_ticket: 5 }
  first = desk.submit(:list("acme"))
  expect desk.reply_to_list(first, :wait(stamp)) == Output { news: [:told_to_wait(:list("acme"))] }
  second = desk.on_timer()
  expect desk.reply_to_list(second, :wait(stamp)) == Output {}
  third = desk.on_timer()
  expect desk.reply_to_list(third, :found([bolt]))
    == Output { news: [:answered(:list("acme"), :listed([bolt]))] }

  expect desk.submit(:list("acme")).sent is [:list(_, "acme", none)]
  expect desk.reply_to_list(third, :found([bolt])) == Output {}
}

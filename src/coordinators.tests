import ./parts { Part }

const bolt = Part { number: "B-1", supplier: "acme", description: "bolt" }
const renumbering = Move { before: bolt, after: Part { ..bolt, number: "B-2" } }

fn with_open_move() -> Coordinator {
  var coordinator = Coordinator("ann", Layout { shards: 3, indexes: 2 })
  coordinator.begin([renumbering])
  coordinator
}

// The marker that a store would give for the next write.
fn Coordinator.next_marker(self) -> Marker {
  some(:mark(move, write)) = @next_mark() else panic("no move is open")
  Marker { move, write, ticket: 7 }
}

test "a move commits with its last marker, and is forgotten once every write is confirmed" {
  var coordinator = with_open_move(), markers = List<Marker>()
  for step in 1..=4 {
    expect markers.all(marker => coordinator.verdict(marker) is none)
    marker = coordinator.next_marker()
    markers.push(marker)
    made: List<Move>? = if step == 4 { [renumbering] } else { none }
    expect coordinator.accept(marker) == made
    expect not coordinator.awaits(marker.move, marker.write)
  }

  coordinator.restart()
  expect coordinator.commits() == markers.map(marker => ToStore.commit(marker))
  expect coordinator.verdict(markers[0]) == ToStore.commit(markers[0])

  stray = Marker { ..markers[0], ticket: 8 }
  expect coordinator.verdict(stray) == ToStore.release(stray)

  for marker in markers { coordinator.confirm(marker) }
  expect coordinator.decided.is_empty()
}

test "an abandoned move releases its markers" {
  var coordinator = with_open_move()
  marker = coordinator.next_marker()
  _ = coordinator.accept(marker)
  expect coordinator.abandon() == [:release(marker)]
  expect coordinator.verdict(marker) == ToStore.release(marker)
}

test "a marker from before a crash can't count toward the next try" {
  var coordinator = with_open_move()
  marker = coordinator.next_marker()
  coordinator.restart()
  coordinator.begin([renumbering])
  expect not coordinator.awaits(marker.move, marker.write)
  expect coordinator.verdict(marker) == ToStore.release(marker)
}

// Elgin shares a shard with Acme, so the bolt's new row takes the place of its original.
const to_elgin = Move { before: bolt, after: Part { ..bolt, supplier: "elgin" } }

const add_nut = Move {
  before: none,
  after: Part { number: "B-2", supplier: "crane", description: "nut" },
}

// Returns a coordinator that has all but the last of its markers, and that one.
fn almost_marked(moves: [Move], closed: [Text]) -> (Coordinator, Marker) {
  var coordinator = Coordinator("ann", Layout { shards: 3, indexes: 2 })
  coordinator.begin(moves)
  loop {
    var marker = coordinator.next_marker()
    marker.is_after_closing = marker.write.after is some(:row(part)) and closed.has(part.supplier)
    if coordinator.open is some(open) and open.held.size + 1 == open.writes.size {
      return (coordinator, marker)
    }

    expect coordinator.closed_supplier(marker) is none
    expect coordinator.accept(marker) is none and coordinator.decided.is_empty()
  }
}

test "several moves commit together, with the last marker of them all" {
  var (coordinator, last) = almost_marked([add_nut, to_elgin], closed: ["acme"])
  expect coordinator.closed_supplier(last) is none
  expect coordinator.accept(last) is some(made) and made == [add_nut, to_elgin]
  expect coordinator.decided.size == 3
}

fn first_closed(moves: [Move], closed: [Text]) -> Text? {
  (coordinator, last) = almost_marked(moves, closed)
  coordinator.closed_supplier(last)
}

test "of several moves, the first to a closed supplier refuses all, whenever its row was marked" {
  expect first_closed([add_nut, to_elgin], closed: ["elgin"]) == "elgin"
  expect first_closed([add_nut, to_elgin], closed: ["elgin", "crane"]) == "crane"
  expect first_closed([to_elgin, add_nut], closed: ["elgin", "crane"]) == "elgin"
}

import ./parts { Part }

const bolt = Part { number: "B-1", supplier: "acme", description: "bolt" }
const renumbering = Move { before: bolt, after: Part { ..bolt, number: "B-2" } }

fn with_open_move() -> Coordinator {
  var coordinator = Coordinator("ann", Layout { shards: 3, indexes: 2 })
  coordinator.begin(renumbering)
  coordinator
}

// The marker that a store would give for the next write.
fn Coordinator.next_marker(self) -> Marker {
  some(:mark(move, write)) = @next_mark() else panic("no move is open")
  Marker { move, write, ticket: 7 }
}

test "a move commits with its last marker, and is forgotten once every write is confirmed" {
  var coordinator = with_open_move(), markers = List<Marker>()
  for step in 1..=4 {
    expect markers.all(marker => coordinator.verdict(marker) is none)
    marker = coordinator.next_marker()
    markers.push(marker)
    expect coordinator.accept(marker) == if step == 4 { renumbering } else { none }
    expect not coordinator.awaits(marker.move, marker.write)
  }

  coordinator.restart()
  expect coordinator.commits() == markers.map(marker => ToStore.commit(marker))
  expect coordinator.verdict(markers[0]) == ToStore.commit(markers[0])

  stray = Marker { ..markers[0], ticket: 8 }
  expect coordinator.verdict(stray) == ToStore.release(stray)

  for marker in markers { coordinator.confirm(marker) }
  expect coordinator.decided.is_empty()
}

test "an abandoned move releases its markers" {
  var coordinator = with_open_move()
  marker = coordinator.next_marker()
  _ = coordinator.accept(marker)
  expect coordinator.abandon() == [:release(marker)]
  expect coordinator.verdict(marker) == ToStore.release(marker)
}

test "a marker from before a crash can't count toward the next try" {
  var coordinator = with_open_move()
  marker = coordinator.next_marker()
  coordinator.restart()
  coordinator.begin(renumbering)
  expect not coordinator.awaits(marker.move, marker.write)
  expect coordinator.verdict(marker) == ToStore.release(marker)
}

const layout = Layout { shards: 3, indexes: 2 }
const bolt = Part { number: "B-1", supplier: "acme", description: "bolt" }

// Says where each write goes, and whether it fills, empties or replaces the entry there.
fn outline_all(moves: [Move], suspect: Text? = none) -> List<Text> {
  layout.plan(moves, suspect).map(write => {
    verb = if write.before is none {
      "fill"
    } else if write.after is none {
      "empty"
    } else {
      "replace"
    }

    "{verb} {write.number} on {write.place.name()}"
  })
}

fn outline(before: Part?, after: Part) -> List<Text> { outline_all([Move { before, after }]) }

test "every supplier and every number has a place" (any_layout: Layout, key: Text) {
  expect any_layout.places().has(any_layout.shard_of(key))
  expect any_layout.places().has(any_layout.index_of(key))
}

test "a new part takes its number, and then gets a row" {
  expect outline(none, bolt) == ["fill B-1 on index-2", "fill B-1 on shard-3"]
}

test "an edit that keeps the placement key writes only the row" {
  expect outline(bolt, Part { ..bolt, description: "hex bolt" }) == ["replace B-1 on shard-3"]
}

test "a new supplier moves the row, and turns the index to it" {
  expect outline(bolt, Part { ..bolt, supplier: "bolton" })
    == ["empty B-1 on shard-3", "replace B-1 on index-2", "fill B-1 on shard-2"]
}

test "a new number and a new supplier take four places" {
  expect outline(bolt, Part { ..bolt, number: "B-4", supplier: "bolton" }) == [
    "empty B-1 on shard-3",
    "fill B-4 on index-1",
    "empty B-1 on index-2",
    "fill B-4 on shard-2",
  ]
}

fn trade(first: Part, second: Part) -> List<Move> {
  [
    Move { before: first, after: Part { ..first, number: second.number } },
    Move { before: second, after: Part { ..second, number: first.number } },
  ]
}

test "parts that trade numbers leave both in the index, and are marked in one order" {
  nut = Part { number: "B-4", supplier: "bolton", description: "nut" }
  expect outline_all(each(trade(bolt, nut), trade(nut, bolt))) == [
    "empty B-1 on shard-3",
    "empty B-4 on shard-2",
    "replace B-1 on index-2",
    "replace B-4 on index-1",
    "fill B-1 on shard-2",
    "fill B-4 on shard-3",
  ]
}

test "parts that trade numbers on one shard only replace each other's rows" {
  expect outline_all(trade(bolt, Part { ..bolt, number: "B-4" }))
    == ["replace B-1 on shard-3", "replace B-4 on shard-3"]
}

test "new numbers are taken in order, unless one is suspected of being in use" {
  adds = ["B-4", "B-1"].map(number => Move { before: none, after: Part { ..bolt, number } })
  expect outline_all(adds)[..2] == ["fill B-1 on index-2", "fill B-4 on index-1"]
  expect outline_all(adds, suspect: "B-4")[..2] == ["fill B-4 on index-1", "fill B-1 on index-2"]
}

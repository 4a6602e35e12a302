import ./messages { MoveId }
import ./simulations { Faults }

const layout = Layout { shards: 3, indexes: 2 }
const bolt = Part { number: "B-1", supplier: "acme", description: "bolt" }

test "an abandoned move is named by the number that its part still has" {
  id = MoveId { desk: "ann", serial: 2 }
  renumbering = Move { before: bolt, after: Part { ..bolt, number: "B-2" } }
  expect describe_news(:abandoned(id, renumbering, :outdated), layout)
    == "abandoned move 2 of B-1: the part had changed"
  expect describe_news(:abandoned(id, Move { before: none, after: bolt }, :crashed), layout)
    == "abandoned move 2 of B-1: lost in the crash"
}

// The scripts in test/ rely on "markers left: 0".
test "the totals would show a marker that was left" {
  var simulation = Simulation(layout, ["ann"], Faults {}, 1)
  simulation.submit("ann", :add(bolt))
  simulation.advance(5)
  expect Tally().summary(simulation).contains("markers left: 2\n")
}

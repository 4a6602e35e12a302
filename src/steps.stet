// What a script can tell the simulator to do.
import ./networks { Node }
import ./requests { Request }
import ./simulations { Simulation, Ticks, keep_log }

pub type Step = submit(desk: Text, Request) | crash(Node, downtime: Ticks) | advance(Ticks) | settle

pub fn Step.run(self, edit simulation: Simulation, after_tick: fn(edit Simulation) = keep_log) {
  match self {
    :submit(desk, request) => simulation.submit(desk, request)
    :crash(node, downtime) => simulation.crash(node, downtime)
    :advance(ticks) => simulation.advance(ticks, after_tick)
    :settle => simulation.settle(after_tick)
  }
}

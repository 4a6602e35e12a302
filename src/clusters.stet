// All the nodes, and the messages on their way between them. Each method is one step of one node,
// and whoever drives the cluster chooses the order of the steps.
import ./desks { Desk, News, Output }
import ./messages { Marker, ToDesk, ToStore }
import ./parts { Layout, Move, Part, Place }
import ./requests { Request }
import ./stores { Store }

pub type Node = store(Place) | desk(Text)

pub fn Node.name(self) -> Text {
  match self {
    :store(place) => place.name()
    :desk(name) => name
  }
}

pub type Message = to_store(ToStore) | to_desk(ToDesk)

pub fn Message.receiver(self) -> Node {
  match self {
    :to_store(message) => :store(message.place())
    :to_desk(message) => :desk(message.desk())
  }
}

// What happened in one step.
pub data Report { news: List<News> = [], committed: Move? = none, cleared: Marker? = none }

pub type Cluster {
  pub readonly layout: Layout,
  pub readonly stores: Map<Place, Store>,
  pub readonly desks: Map<Text, Desk>,
  // Packets are numbered in the order that they're sent.
  pub readonly in_flight: Map<Int, Message> = Map(),
  pub readonly next_packet: Int = 0,
}

pub fn Cluster.new(layout: Layout, desk_names: [Text]) -> Cluster {
  var stores = Map<Place, Store>(), desks = Map<Text, Desk>()
  for place in layout.places() { stores[place] = Store(place, layout) }
  for name in desk_names { desks[name] = Desk(name, layout) }
  Cluster { layout, stores, desks }
}

pub fn Cluster.submit(edit self, desk: Str, request: Request) -> Report {
  output = @desks[desk].submit(request)
  @send_output(output)
}

// The packet stays in flight, so it can be delivered again until it's dropped.
pub fn Cluster.deliver(edit self, packet: Int) -> Report {
  match @in_flight[packet] {
    :to_desk(message) => {
      output = @desks[message.desk()].receive(message)
      @send_output(output)
    }
    :to_store(message) => {
      match @stores[message.place()].receive(message) {
        :reply(reply) => @send(:to_desk(reply))
        :cleared(marker) => return Report { cleared: marker }
        :nothing => {}
      }

      Report {}
    }
  }
}

pub fn Cluster.drop_packet(edit self, packet: Int) { @in_flight.swap_remove(packet) }

pub fn Cluster.fire_timer(edit self, node: Node) -> Report {
  match node {
    :desk(name) => {
      output = @desks[name].on_timer()
      @send_output(output)
    }
    :store(place) => {
      inquiries = @stores[place].sweep()
      for inquiry in inquiries { @send(:to_desk(inquiry)) }
      Report {}
    }
  }
}

// Wipes a node's memory. A store has saved all that it knows, so it loses nothing.
pub fn Cluster.crash(edit self, node: Node) -> Report {
  :desk(name) = node else return Report {}
  output = @desks[name].crash()
  @send_output(output)
}

pub fn Cluster.nodes(self) -> List<Node> {
  @stores.map((place, _) => Node.store(place)) + @desks.map((name, _) => Node.desk(name))
}

// Whether every request has been answered, and every marker is gone.
pub fn Cluster.is_settled(self) -> Bool {
  @desks.all((_, desk) => desk.is_idle()) and @stores.all((_, store) => store.markers.is_empty())
}

// The rows on the shards, by number. Once the cluster has settled, these are the live parts.
pub fn Cluster.rows(self) -> List<(Part, Place)> {
  var rows = List<(Part, Place)>()
  for place, store in @stores {
    for _, entry in store.entries {
      if entry is :row(part) { rows.push((part, place)) }
    }
  }

  rows.sort_by(row => row.0.number[..])
  rows
}

fn Cluster.send_output(edit self, output: Output) -> Report {
  for message in output.sent { @send(:to_store(message)) }
  Report { news: output.news, committed: output.committed }
}

fn Cluster.send(edit self, take message: Message) {
  @in_flight[@next_packet] = message
  @next_packet += 1
}

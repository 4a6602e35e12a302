// The messages on their way between nodes.
import ./messages { ToDesk, ToStore }
import ./parts { Place }

pub type Node = store(Place) | desk(Text)

pub fn Node.name(self) -> Text {
  match self {
    :store(place) => place.name()
    :desk(name) => name
  }
}

pub type Message = to_store(ToStore) | to_desk(ToDesk)

pub fn Message.receiver(self) -> Node {
  match self {
    :to_store(message) => :store(message.place())
    :to_desk(message) => :desk(message.desk())
  }
}

// Packets are numbered in the order that they're sent.
pub type Network {
  pub readonly in_flight: Map<Int, Message> = Map(),
  pub readonly next_packet: Int = 0,
}

pub fn Network.new() -> Network { Network {} }

pub fn Network.send(edit self, take message: Message) {
  @in_flight[@next_packet] = message
  @next_packet += 1
}

pub fn Network.send_to_stores(edit self, messages: [ToStore]) {
  claim every packet, message in @in_flight {
    (old @in_flight).get(packet) == message or (message is :to_store(sent) and messages.has(sent))
  }

  for message in messages { @send(:to_store(message)) }
}

pub fn Network.send_to_desks(edit self, messages: [ToDesk]) {
  claim every packet, message in @in_flight {
    (old @in_flight).get(packet) == message or (message is :to_desk(sent) and messages.has(sent))
  }

  for message in messages { @send(:to_desk(message)) }
}

pub fn Network.drop_packet(edit self, packet: Int) { @in_flight.swap_remove(packet) }

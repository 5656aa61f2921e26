fn network_with(faults: Faults) -> Network<Int> {
  var network = Network.new<Int>(3, 7)
  network.faults = faults
  network
}

fn drain(edit network: Network<Int>) -> List<Int> {
  var arrived = List<Int>()
  while network.skip_to_next_arrival() {
    while network.receive() is some(envelope) { arrived.push(envelope.message) }
  }

  arrived
}

fn send_hundred(faults: Faults) -> List<Int> {
  var network = network_with(faults)
  for message in 0..100 { network.send(Envelope { from: 0, to: 1, message }) }
  arrived = drain(edit network)
  expect arrived.size == network.traffic.sent + network.traffic.repeated - network.traffic.lost
  arrived
}

test "a message arrives after its delay, and not before" {
  var network = network_with(Faults { min_delay: 2, max_delay: 2 })
  network.send(Envelope { from: 0, to: 1, message: 5 })
  network.tick()
  expect network.receive() is none
  network.tick()
  expect network.receive() == Envelope { from: 0, to: 1, message: 5 }
}

test "each kind of fault happens when it's asked for, and only then" {
  in_order = List.filled_by(100, index => index)
  expect send_hundred(Faults {}) == in_order
  expect send_hundred(Faults { loss: 100 }).is_empty()
  expect 30 < send_hundred(Faults { loss: 50 }).size < 70
  expect send_hundred(Faults { repeats: 100 }) == (in_order + in_order).sorted()

  delayed = send_hundred(Faults { max_delay: 9 })
  expect delayed != in_order and delayed.sorted() == in_order
}

test "a split stops what crosses it, even if it's already on its way" {
  var network = network_with(Faults {})
  network.send(Envelope { from: 0, to: 1, message: 1 })
  network.split([[0]])
  network.send(Envelope { from: 1, to: 0, message: 2 })
  network.send(Envelope { from: 1, to: 2, message: 3 })
  expect network.is_split() and drain(edit network) == [3]

  network.heal()
  network.send(Envelope { from: 1, to: 0, message: 4 })
  expect not network.is_split() and drain(edit network) == [4]
}

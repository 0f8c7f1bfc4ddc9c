fn numbered(number: Size, to: NodeId = 1) -> Packet {
  Packet { from: 0, to, message: :have([number]) }
}

// Sends packets numbered from 0 at once, and returns the numbers that arrive at each tick.
fn arrivals_of(faults: NetworkFaults, count: Size, ticks: Size) -> List<List<Size>> {
  var network = Network(2, random.new(1))
  network.faults = faults
  for number in 0..count { network.send(numbered(number)) }
  List.filled_by(ticks, _ => network.advance().filter_map(packet => {
    if packet.message is :have([number]) { number } else { none }
  }))
}

test "without faults, each packet arrives once, at the next tick" {
  arrivals = arrivals_of(NetworkFaults {}, 4, 2)
  expect arrivals[0].sorted() == [0, 1, 2, 3] and arrivals[1].is_empty()
}

test "packets are lost and repeated at about the given rates" {
  expect 650 < arrivals_of(NetworkFaults { loss: 30 }, 1000, 1)[0].size < 750
  expect 1250 < arrivals_of(NetworkFaults { duplicate: 30 }, 1000, 1)[0].size < 1350
}

test "a delay spreads packets over that many more ticks" {
  arrivals = arrivals_of(NetworkFaults { delay: 3 }, 100, 5)
  expect arrivals.map(numbers => numbers.is_empty()) == [false, false, false, false, true]
  expect arrivals.sum(numbers => numbers.size) == 100
}

test "a split stops new packets, and those in flight" {
  var network = Network(3, random.new(1))
  network.send(numbered(1))
  network.split_off([0, 2])
  network.send(numbered(2, to: 2))
  expect network.advance() == [numbered(2, to: 2)]

  network.send(numbered(3))
  network.rejoin(0)
  network.send(numbered(4))
  expect network.advance() == [numbered(4)]
}

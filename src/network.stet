// A simulated network, which loses, repeats, delays and reorders packets, and can be split.
import random
import ./node { Packet }
import ./operation { NodeId }

// A fault is never certain, so nodes that are connected always catch up in the end.
pub type Percent = Int where 0 <= it <= 99

// A packet takes one tick, plus up to `delay` more.
pub data NetworkFaults { loss: Percent = 0, duplicate: Percent = 0, delay: u32 = 0 }

pub type Network {
  pub faults: NetworkFaults = NetworkFaults {},
  pub readonly now: Size = 0,
  pub readonly sent: Size = 0,
  pub readonly lost: Size = 0,  // This leaves out packets that a split stopped.
  rng: random.Rng,
  arrivals: Map<Size, List<Packet>> = Map(),  // The packets in flight, by their tick of arrival.
  groups: List<Size>,  // Nodes can talk if they're in the same group. The main one is 0.
  last_group: Size = 0,
}

pub fn Network.new(node_count: Size, take rng: random.Rng) -> Network {
  Network { rng, groups: List.filled(node_count, Size(0)) }
}

// Cuts these nodes off from all the others, but not from each other.
pub fn Network.split_off(edit self, nodes: [NodeId]) {
  @last_group += 1
  for node in nodes { @groups[node] = @last_group }
}

pub fn Network.rejoin(edit self, node: NodeId) { @groups[node] = 0 }

pub fn Network.connects(self, a: NodeId, b: NodeId) -> Bool { @groups[a] == @groups[b] }

pub fn Network.send(edit self, take packet: Packet) {
  if not @connects(packet.from, packet.to) { return }
  @sent += 1
  if @rng.below(100) < @faults.loss {
    @lost += 1
    return
  }

  if @rng.below(100) < @faults.duplicate { @schedule(packet) }
  @schedule(packet)
}

fn Network.schedule(edit self, take packet: Packet) {
  arrival = @now + 1 + @rng.between(0, @faults.delay)
  @arrivals.get_or_insert(arrival, []).push(packet)
}

// Moves on by one tick, and returns the packets that arrive.
pub fn Network.advance(edit self) -> List<Packet> {
  @now += 1
  var packets = @arrivals.swap_remove(@now) else return []
  packets.retain(packet => @connects(packet.from, packet.to))
  @rng.shuffle(edit packets)
  packets
}

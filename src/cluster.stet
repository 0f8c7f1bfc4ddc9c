// Runs several nodes on simulated machines, which can lose power at any write. A seed decides
// every fault, so a run can be repeated exactly.
import random
import ./network { Network, NetworkFaults, Percent }
import ./node { Journal, Node, Packet, PowerCut, Refusal }
import ./operation { Action, NodeId, Operation }

// A random crash comes after fewer than this many writes, or else at the end of its tick.
const random_crash_window = 8

// A power cut that's waiting for a write to interrupt.
data PlannedCut {
  writes_left: Size,
  saves_last_write: Bool,  // Either way, the node is never told that this write succeeded.
  is_random: Bool,         // The machine restarts by itself at the end of the tick.
}

type SimulatedDisk { saved: List<Operation> = [], cut: PlannedCut? = none }

SimulatedDisk is Journal {
  fn append(edit self, operation: Operation) fails PowerCut {
    claim @saved == old @saved + [operation] or fails and @saved == old @saved

    if edit @cut is some(cut) {
      if cut.writes_left == 0 {
        if cut.saves_last_write { @saved.push(operation) }
        fail PowerCut {}
      }

      cut.writes_left -= 1
    }

    @saved.push(operation)
  }
}

// `node` is all of the machine's memory, and is none while it's down.
type Machine { disk: SimulatedDisk = SimulatedDisk {}, node: Node? }

pub data NodeDown { id: NodeId }

pub type Cluster {
  pub network: Network,
  pub readonly crash_count: Size = 0,
  crash_rate: Percent = 0,  // The chance for each machine in each tick.
  machines: List<Machine>,
  rng: random.Rng,
}
  // All that a running node holds, and so all that it can show or send, is on its disk.
  claim every machine in @machines {
    if machine.node is some(node) {
      every operation: Operation {
        if node.log.holds(operation) { machine.disk.saved.has(operation) }
      }
    }
  }

  // A node never acts under another's name, even after a restart.
  claim every id, machine in @machines {
    if machine.node is some(node) { node.id == id }
  }

  // Nothing ever leaves a disk.
  claim every method {
    @machines.size == old @machines.size and every id, machine in old @machines {
      machine.disk.saved.is_prefix_of(@machines[id].disk.saved)
    }
  }

pub fn Cluster.new(node_count: Size, seed: u64) -> Cluster {
  Cluster {
    network: Network(node_count, random.stream(seed, 0)),
    machines: List.filled_by(node_count, id => Machine { node: Node.recover(id, node_count, []) }),
    rng: random.stream(seed, 1),
  }
}

pub fn Cluster.set_faults(edit self, faults: NetworkFaults, crash_rate: Percent) {
  @network.faults = faults
  @crash_rate = crash_rate
}

pub fn Cluster.node(self, id: NodeId) -> read Node? {
  if @machines[id].node is some(node) { node } else { none }
}

// If this fails with PowerCut, the action may still turn out to have been saved.
pub fn Cluster.perform(edit self, id: NodeId, take action: Action) {
  claim (fails NodeDown) == ((old @machines)[id].node is none)

  // An action that's accepted is on that node's disk, stamped with what the node held.
  claim if succeeds {
    (old @machines)[id].node is some(node)
      and @machines[id].disk.saved.has(Operation { stamp: node.log.next_stamp(id), action })
  }

  // One that's refused leaves every node, every disk and the network as they were.
  claim if fails Refusal(_) or fails NodeDown(_) { identical(self, old self) }

  edit machine = @machines[id]
  edit node = machine.node else fail NodeDown { id }
  with Journal = edit machine.disk { node.perform(action) } catch PowerCut(cut) {
    @crash(id)
    fail cut
  }
}

pub fn Cluster.crash(edit self, id: NodeId) {
  if @machines[id].node.take() is not none { @crash_count += 1 }
}

// Lets the machine finish this many more writes, and crashes it in the next.
pub fn Cluster.crash_after(edit self, id: NodeId, writes: Size) {
  @plan_cut(id, writes, is_random: false)
}

fn Cluster.plan_cut(edit self, id: NodeId, writes_left: Size, is_random: Bool) {
  @machines[id].disk.cut = PlannedCut { writes_left, saves_last_write: @rng.chance(0.5), is_random }
}

// Starts the node again from its disk alone, and calls off any crash that was planned.
pub fn Cluster.restart(edit self, id: NodeId) {
  claim @machines[id].node is some(node) and every operation: Operation {
    node.log.holds(operation) == @machines[id].disk.saved.has(operation)
  }

  @machines[id].disk.cut = none
  @machines[id].node = Node.recover(id, @machines.size, @machines[id].disk.saved)
}

pub fn Cluster.tick(edit self) {
  for id in 0..@machines.size {
    node = @node(id) else continue
    if node.request(@network.now) is some(request) { @network.send(request) }
    if @machines[id].disk.cut is none and @rng.below(100) < @crash_rate {
      @plan_cut(id, @rng.below(random_crash_window), is_random: true)
    }
  }

  for packet in @network.advance() { @deliver(packet) }

  for id in 0..@machines.size {
    if @machines[id].disk.cut is some(cut) and cut.is_random {
      @crash(id)
      @restart(id)
    }
  }
}

fn Cluster.deliver(edit self, packet: Packet) {
  edit machine = @machines[packet.to]
  edit node = machine.node else return
  reply = with Journal = edit machine.disk { node.receive(packet) } catch PowerCut(_) {
    @crash(packet.to)
    return
  }

  if reply is some(answer) { @network.send(answer) }
}

// Returns whether all the running nodes that can reach each other hold the same operations.
pub fn Cluster.is_settled(self) -> Bool {
  for a in 0..@machines.size {
    first = @node(a) else continue
    for b in 0..a {
      second = @node(b) else continue
      if @network.connects(a, b) and first.log.version() != second.log.version() { return false }
    }
  }

  true
}

pub fn Cluster.settle(edit self) {
  while not @is_settled() { @tick() }
}

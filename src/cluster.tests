import ./catalog { Catalog }
import ./model { Event }
import ./operation { Entry, Version }
import ./samples

fn enter(label: Str) -> Action { :enter(Entry { label, fields: [] }) }

fn Cluster.versions(self) -> List<Version?> {
  @machines.map(machine => machine.node?.log.version())
}

test "operations spread as far as the network and the running nodes allow" {
  var cluster = Cluster(3, 1)
  cluster.perform(0, enter("vase"))
  cluster.network.split_off([2])
  cluster.settle()
  expect cluster.versions() == [[1, 0, 0], [1, 0, 0], [0, 0, 0]]

  cluster.crash(0)
  expect cluster.perform(0, enter("jar")) fails NodeDown { id: 0 }
  cluster.network.rejoin(2)
  cluster.settle()
  expect cluster.versions() == [none, [1, 0, 0], [1, 0, 0]]
}

test "an interrupted write may or may not be saved, and the nodes agree either way" {
  var counts = Set<Size>()
  for seed in 0..10 {
    var cluster = Cluster(2, u64(seed))
    cluster.crash_after(0, 1)
    cluster.perform(0, enter("vase"))
    expect cluster.perform(0, enter("jar")) fails PowerCut {}
    expect cluster.node(0) is none

    cluster.restart(0)
    cluster.perform(0, enter("bowl"))
    cluster.settle()
    expect cluster.node(0)?.log == cluster.node(1)?.log
    counts.add(cluster.machines[1].disk.saved.size)
  }

  expect counts == Set.of([Size(2), 3])
}

// Drives a cluster at random, and keeps its own account of what each cataloger did and saw.
type Trial {
  cluster: Cluster,
  rng: random.Rng,
  node_count: Size,
  attempts: Int = 0,
  events: Map<(NodeId, Size), Event> = Map(),  // By author and index.
  shown: Map<NodeId, List<Operation>> = Map(),
}

fn Trial.held_by(self, node: Node) -> List<Event> {
  node.log.in_order().map(operation => @events[(operation.stamp.author, operation.stamp.index)])
}

fn Trial.act(edit self, id: NodeId) {
  node = copy (@cluster.node(id) else return)
  @attempts += 1
  action =
    samples.random_action(edit @rng, "r{@attempts}", Catalog(node.log).names(), @held_by(node))
  if model.unknown_field(@held_by(node), action) is some(field) {
    before = copy @cluster.machines
    expect @cluster.perform(id, action) fails Refusal.unknown_field(field)
    expect @cluster.machines == before
    return
  }

  index = node.log.version()[id]
  @events[(id, index)] = model.new_event(@attempts, id, @held_by(node), action)
  @cluster.perform(id, action) catch PowerCut(_) { return }
  expect @cluster.node(id)?.log.by_author[id][index].action == action
}

fn Trial.step(edit self) {
  id = @rng.below(@node_count)
  match @rng.below(16) {
    0 => @cluster.crash(id)
    1 => @cluster.crash_after(id, @rng.below(3))
    2 => @cluster.network.split_off([id, @rng.below(@node_count)])
    3 | 4 => @cluster.network.rejoin(id)
    5 | 6 => @cluster.restart(id)
    7..=10 => for _ in 0..3 { @cluster.tick() }
    else => @act(id)
  }
}

// Each running node still holds all that it has ever shown, and its catalog is the model's.
fn Trial.check_nodes(edit self) {
  for id in 0..@node_count {
    node = @cluster.node(id) else continue
    operations = node.log.in_order()
    if @shown.get(id) == operations { continue }
    expect @shown.get_or_insert(id, []).all(operation => operations.has(operation))
    expect samples.rows_of(node.log) == model.catalog_of(@held_by(node))
    expect_transitive_seeing(operations)
    @shown[id] = operations
  }
}

// `unseen_edits_have_no_say` takes this for granted.
fn expect_transitive_seeing(operations: [Operation]) {
  for first in operations {
    for second in operations {
      if second.stamp.has_seen(first.stamp) { expect second.stamp.has_seen_as_much_as(first.stamp) }
    }
  }
}

type NodeCount = Int where 1 <= it <= 4
type Rate = Int where 0 <= it <= 60
type Delay = u32 where it <= 8

test "whatever fails, nothing is lost and all nodes end with the model's catalog" (
  seed: u64,
  node_count: NodeCount,
  loss: Rate,
  duplicate: Rate,
  delay: Delay,
  crash_rate: Rate,
) {
  var trial = Trial { cluster: Cluster(node_count, seed), rng: random.new(seed), node_count }
  trial.cluster.set_faults(NetworkFaults { loss, duplicate, delay }, crash_rate)
  for _ in 0..80 {
    trial.step()
    trial.check_nodes()
  }

  for id in 0..node_count {
    trial.cluster.restart(id)
    trial.cluster.network.rejoin(id)
  }

  trial.cluster.settle()
  trial.check_nodes()
  for id in 0..node_count { expect trial.shown[id] == trial.shown[0] }
}

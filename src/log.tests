import ./operation { Entry }

// Makes an operation at this log's node.
fn OperationLog.make(edit self, author: NodeId) -> Operation {
  made = Operation { stamp: @next_stamp(author), action: :enter(Entry { label: "a", fields: [] }) }
  @add(made)
  made
}

test "a stamp tells earlier operations from concurrent ones" {
  var ann = OperationLog(2), bo = OperationLog(2)
  first = ann.make(0)
  offline = bo.make(1)
  bo.add(first)
  later = bo.make(1)

  expect first.stamp.is_concurrent_with(offline.stamp)
  expect later.stamp.has_seen(first.stamp) and later.stamp.has_seen(offline.stamp)
  expect not first.stamp.is_concurrent_with(later.stamp)
  expect not later.stamp.is_concurrent_with(first.stamp)
  expect bo.in_order() == [first, offline, later]
}

test "an operation waits for all that its author had seen, and is only added once" {
  var ann = OperationLog(3), bo = OperationLog(3), cy = OperationLog(3)
  first = ann.make(0)
  second = ann.make(0)
  bo.add(first)
  reply = bo.make(1)

  expect not cy.is_next(second.stamp) and not cy.is_next(reply.stamp)
  cy.add(first)
  expect cy.is_next(second.stamp) and cy.is_next(reply.stamp)
  expect not cy.is_next(first.stamp)
}

test "a stamp that would sort before what its author had seen is refused" {
  var ann = OperationLog(2)
  first = ann.make(0)
  next = ann.next_stamp(each(0, 1))
  expect ann.is_next(next)
  expect not ann.is_next(Stamp { ..next, time: first.stamp.time })
  expect not ann.is_next(Stamp { ..ann.next_stamp(0), seen: Frozen.of([0, 0]) })
}

type ThreeNodes = Int where 0 <= it < 3
type BatchSize = Int where 1 <= it <= 3
type Step = make(ThreeNodes) | pull(to: ThreeNodes, from: ThreeNodes, BatchSize)

test "each batch can be added as it is, and leaves out nothing that fits" (steps: List<Step>) {
  var logs = List.filled(3, OperationLog(3))
  for step in steps {
    match step {
      :make(author) => _ = logs[author].make(author)
      :pull(to, from, limit) => {
        held = logs[to].in_order()
        lacking = logs[from].in_order().filter(operation => not held.has(operation))
        batch = logs[from].missing_from(logs[to].version(), limit)
        expect batch == lacking.first_items(limit)
        for operation in batch { logs[to].add(operation) }
      }
    }
  }
}

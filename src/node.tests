import ./bulk { BulkEdit, Test }
import ./operation { Correction }

type FakeJournal { saved: List<Operation> = [], room: Size = 1000 }

FakeJournal is Journal {
  fn append(edit self, operation: Operation) fails PowerCut {
    if @room == 0 { fail PowerCut {} }
    @room -= 1
    @saved.push(operation)
  }
}

with Journal = FakeJournal {}

fn enter(label: Str) -> Action { :enter(Entry { label, fields: [] }) }

fn correct(author: NodeId, label: Str) -> Action {
  :correct(Correction { record: RecordName { author, label }, field: "place", text: "Goa" })
}

fn node_with_entries(id: NodeId, count: Size) -> Node {
  var node = Node.recover(id, 2, [])
  for number in 0..count { node.perform(enter("coin-{number}")) }
  node
}

fn Node.reply_to(edit self, asker: Node) -> Packet? { @receive(try asker.request(0)) }

test "a node refuses a label that it has used, and a record that it doesn't hold" {
  var ann = node_with_entries(0, 1)
  expect ann.perform(enter("coin-0")) fails Refusal.label_taken(_)
  expect ann.perform(correct(1, "coin-0")) fails Refusal.unknown_record(_)
  expect Journal.saved.size == 1 and ann.log.version() == [1, 0]
  expect ann.perform(correct(0, "coin-0")) succeeds
}

test "a node refuses a blank test of an unknown field from its cataloger, but not from a peer" {
  condition: List<Test> = [Test { field: "plce", comparison: each(:equals, :contains), text: "" }]
  action = Action.bulk(BulkEdit { condition, field: "status", change: :set("unplaced") })
  var ann = Node.recover(0, 2, [])
  expect ann.perform(action) fails Refusal.unknown_field("plce")
  expect Journal.saved.is_empty() and ann == Node.recover(0, 2, [])

  operation = Operation { stamp: ann.log.next_stamp(1), action }
  _ = ann.receive(Packet { from: 1, to: 0, message: :operations([operation]) })
  expect ann.log.in_order() == [operation] and Node.recover(0, 2, Journal.saved) == ann
}

test "a node only undoes a bulk edit that it holds, and only once, but takes a peer's second undo" {
  undo = Action.undo(OperationName { author: 0, number: 2 })
  var ann = node_with_entries(0, 1)
  expect ann.perform(undo) fails Refusal.unknown_operation(_)
  ann.perform(:bulk(BulkEdit { condition: [], field: "place", change: :set("Goa") }))
  concurrent = Operation { stamp: ann.log.next_stamp(1), action: undo }
  ann.perform(undo)
  expect ann.perform(undo) fails Refusal.already_undone(_)
  expect ann.perform(:undo(OperationName {
    author: 0,
    number: each(1, 3),
  })) fails Refusal.not_a_bulk_edit(_)

  expect Journal.saved.size == 3 and Node.recover(0, 2, Journal.saved) == ann

  _ = ann.receive(Packet { from: 1, to: 0, message: :operations([concurrent]) })
  expect ann.log.version() == [3, 1]
}

test "a node asks each of its peers in turn" {
  node = Node.recover(1, 4, [])
  expect [0, 1, 2, 3].filter_map(tick => node.request(tick)?.to) == [2, 3, 0, 2]
  expect Node.recover(0, 1, []).request(0) is none
}

test "a node catches up a batch at a time, and ignores repeats" {
  var ann = node_with_entries(0, 50), bo = node_with_entries(1, 1)
  for expected in [32, 50] {
    reply = ann.reply_to(bo) else panic("bo is behind")
    for _ in 0..2 { expect bo.receive(reply) is none }
    expect bo.log.version() == [expected, 1]
  }

  expect ann.reply_to(bo) is none
  expect bo.perform(correct(0, "coin-49")) succeeds
}

test "a node drops operations that come too early" {
  ann = node_with_entries(0, 3)
  var bo = node_with_entries(1, 0)
  _ = bo.receive(Packet { from: 0, to: 1, message: :operations(copy ann.log.in_order()[1..]) })
  expect bo.log.version() == [0, 0]
}

test "after a power cut in a batch, a node recovers all that it had shown" {
  var ann = node_with_entries(0, 5)
  Journal.saved.clear()
  var bo = node_with_entries(1, 1)
  Journal.room = 2
  reply = ann.reply_to(bo) else panic("bo is behind")
  expect bo.receive(reply) fails PowerCut {}
  expect bo.log.version() == [2, 1]
  expect Node.recover(1, 2, Journal.saved) == bo
}

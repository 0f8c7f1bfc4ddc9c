// The rules that each node follows. It saves an operation before it shows or sends it, and keeps
// asking its peers for whatever it lacks, so no single message matters.
import ./log { OperationLog }
import ./operation { Action, Entry, NodeId, Operation, OperationName, RecordName, Version }

const max_operations_per_message = 32

// The operation may or may not have been saved, so the node must be dropped and then recovered.
pub data PowerCut {}

// A node's durable storage.
pub port Journal {
  append(operation: Operation) keeps fails PowerCut
}

pub type Message = have(Version) | operations(List<Operation>)
pub data Packet { from: NodeId, to: NodeId, message: Message }

pub type Refusal =
  | label_taken(RecordName)
  | unknown_record(RecordName)
  | unknown_field(Text)
  | unknown_operation(OperationName)
  | not_a_bulk_edit(OperationName)
  | already_undone(OperationName)

pub type Node {
  pub readonly id: NodeId,
  pub readonly log: OperationLog,
  records: Set<RecordName> = Set(),
  fields: Set<Text> = Set(),
  undone: Set<OperationName> = Set(),
}
  claim @id < @log.by_author.size
  claim every name: RecordName { @records.has(name) == @log.has_record(name) }
  claim every field: Text { @fields.has(field) == @log.knows_field(field) }
  claim every name: OperationName { @undone.has(name) == @log.has_undo_of(name) }

// Starts a node from all that its journal holds, which is nothing the first time.
pub fn Node.recover(id: NodeId, node_count: Size, journal: [Operation]) -> Node {
  require id < node_count

  claim result.id == id and result.log.by_author.size == node_count
  claim every operation: Operation { result.log.holds(operation) == journal.has(operation) }

  var node = Node { id, log: OperationLog(node_count) }
  for operation in journal { node.remember(operation) }

  node
}

// Carries out the action of this node's cataloger, which needs no network.
pub fn Node.perform(edit self, take action: Action) {
  // The operation records just what this node held when its cataloger acted.
  claim before Journal.append(operation) { operation.stamp == (old @log).next_stamp(old @id) }
  claim if succeeds { Journal.append returned _ }
  claim before OperationLog.add(_, operation) { last Journal.append(operation) returned _ }

  // It's refused just if the label is taken, the record is unknown, it tests an unknown field
  // against blank text, or it undoes anything but a bulk edit that stands here. If it succeeds, the
  // node holds that action and all that it held before, and otherwise nothing changes.
  claim (fails Refusal) == not (old self).allows(action)
  claim if fails Refusal(_) { Journal.append never called }
  claim if fails PowerCut { Journal.append failed _ }
  claim if succeeds {
    every other: Operation {
      @log.holds(other)
        == ((old @log).holds(other)
          or other.stamp == (old @log).next_stamp(@id) and other.action == action)
    }
  } else {
    identical(self, old self)
  }

  if @refusal(action) is some(reason) { fail reason }
  @save(Operation { stamp: @log.next_stamp(@id), action })
}

spec fn Node.allows(self, action: Action) -> Bool {
  match action {
    :enter(entry) => not @log.has_record(RecordName { author: @id, label: entry.label })
    :correct(correction) => @log.has_record(correction.record)
    :bulk(bulk) => every test in bulk.condition {
      test.text != "" or test.field == bulk.field or @log.knows_field(test.field)
    }
    :undo(name) => @log.has_bulk_edit(name) and not @log.has_undo_of(name)
  }
}

fn Node.refusal(self, action: Action) -> Refusal? {
  match action {
    :enter(entry) => {
      name = RecordName { author: @id, label: entry.label }
      if @records.has(name) { :label_taken(name) } else { none }
    }
    :correct(correction) if not @records.has(correction.record) =>
      :unknown_record(correction.record)
    :correct(_) => none
    // A misspelled field is blank in every record, so such a test would pass them all.
    :bulk(bulk) => {
      slip = try bulk.condition.first_where(test => {
        test.text.is_empty() and test.field != bulk.field and not @fields.has(test.field)
      })

      :unknown_field(slip.field)
    }
    :undo(name) if @missing_edit(name) is some(reason) => reason
    :undo(name) => if @undone.has(name) { :already_undone(name) } else { none }
  }
}

// Returns why this isn't the name of a bulk edit that the node holds, or none if it is.
pub fn Node.missing_edit(self, name: OperationName) -> Refusal? {
  claim (result is none) == @log.has_bulk_edit(name)

  operation = @log.get(name) else return :unknown_operation(name)
  if operation.action is :bulk(_) { none } else { :not_a_bulk_edit(name) }
}

// Returns this tick's request, which goes to each peer in turn, or none if there are no peers.
pub fn Node.request(self, tick: Size) -> Packet? {
  node_count = @log.by_author.size
  if node_count < 2 { return none }
  peer = (@id + 1 + tick % (node_count - 1)) % node_count
  Packet { from: @id, to: peer, message: :have(@log.version()) }
}

// Returns the reply, if there is one.
pub fn Node.receive(edit self, packet: Packet) -> Packet? {
  claim before OperationLog.add(_, operation) { last Journal.append(operation) returned _ }

  // It saves nothing but what the peer sent, just as it was sent.
  claim before Journal.append(operation) {
    packet.message is :operations(batch) and batch.has(operation)
  }

  // Even if the power fails partway, it keeps all that it held, and gains just what it saved.
  claim every operation: Operation {
    @log.holds(operation) == ((old @log).holds(operation) or Journal.append(operation) returned _)
  }

  // A peer that's behind always gets a reply that it can use.
  claim if packet.message is :have(version) and (old @log).is_ahead_of(version) {
    succeeds
      and result is some(reply)
      and reply.to == packet.from
      and reply.message is :operations(batch)
      and log.makes_progress(batch, version)
  }

  claim if fails { Journal.append failed _ }

  // It only sends what it holds, and it takes a batch's first operation if that can be added.
  claim if succeeds and result is some(reply) {
    reply.message is :operations(sent) and every operation in sent { @log.holds(operation) }
  }

  claim if succeeds and packet.message is :operations(batch) and batch.first() is some(first) {
    if (old @log).is_next(first.stamp) { @log.holds(first) }
  }

  match packet.message {
    :have(version) => {
      missing = @log.missing_from(version, max_operations_per_message)
      if missing.is_empty() { return none }
      Packet { from: @id, to: packet.from, message: :operations(missing) }
    }
    :operations(operations) => {
      // One that's too early can be dropped, because a later request will bring it again.
      for done, operation in operations {
        invariant if done == 0 {
          identical(@log, old @log)
        } else if (old @log).is_next(operations[0].stamp) {
          @log.holds(operations[0])
        }

        if @log.is_next(operation.stamp) { @save(operation) }
      }

      none
    }
  }
}

// Saving first matters even for a peer's operation. If a crash could make a node forget a bulk edit
// that its cataloger had seen, that edit would reach the records they entered next.
fn Node.save(edit self, take operation: Operation) {
  Journal.append(operation)
  @remember(operation)
}

fn Node.remember(edit self, take operation: Operation) {
  match operation.action {
    :enter(entry) => {
      @records.add(RecordName { author: operation.stamp.author, label: entry.label })
      add_fields(edit @fields, entry)
    }
    :correct(correction) => @fields.add(correction.field)
    :bulk(bulk) => @fields.add(bulk.field)
    :undo(name) => @undone.add(name)
  }

  // allow(slow-guard): it has one step for each node, and stops a journal that's out of order.
  @log.add(operation)
}

fn add_fields(edit fields: Set<Text>, entry: Entry) {
  claim every field: Text {
    fields.has(field)
      == ((old fields).has(field) or any each in entry.fields { each.field == field })
  }

  for each in entry.fields { fields.add(each.field) }
}

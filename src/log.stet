// The operations that one node holds. An operation is only added after all that its author had
// seen, so a count for each author says exactly what's here.
import ./operation { NodeId, Operation, OperationName, RecordName, Stamp, Version }

// The layout keeps no trace of the order in which operations arrived.
pub type OperationLog { pub readonly by_author: List<List<Operation>>, latest_time: Size = 0 }
  claim every author, operations in @by_author {
    every index, operation in operations {
      operation.stamp.author == author
        and operation.stamp.index == index
        and operation.stamp.time <= @latest_time
        and operation.stamp.seen.size == @by_author.size
        and operation.stamp.seen[author] == index
    }
  }

  // All that an operation's author had seen is here, and has an earlier time.
  claim every operations in @by_author {
    every operation in operations { follows_its_past(operation.stamp, @by_author) }
  }

spec fn follows_its_past(stamp: Stamp, by_author: [List<Operation>]) -> Bool {
  every author, count in stamp.seen {
    author < by_author.size
      and count <= by_author[author].size
      and every index in 0..count { by_author[author][index].stamp.time < stamp.time }
  }
}

pub spec fn OperationLog.holds(self, operation: Operation) -> Bool {
  @by_author.get(operation.stamp.author) is some(operations)
    and operations.get(operation.stamp.index) == operation
}

pub spec fn OperationLog.has_record(self, name: RecordName) -> Bool {
  any operation: Operation { @holds(operation) and operation.enters(name) }
}

pub spec fn OperationLog.knows_field(self, field: Text) -> Bool {
  any operation: Operation { @holds(operation) and operation.is_aimed_at(field) }
}

pub spec fn OperationLog.has_bulk_edit(self, name: OperationName) -> Bool {
  any operation: Operation {
    @holds(operation) and operation.stamp.name() == name and operation.action is :bulk(_)
  }
}

pub spec fn OperationLog.has_undo_of(self, name: OperationName) -> Bool {
  any operation: Operation { @holds(operation) and operation.action == :undo(name) }
}

// Whoever had seen an operation had seen all that its author had. `next_stamp` only makes such
// stamps, but a node doesn't check this of a peer's.
pub spec fn OperationLog.seeing_is_transitive(self) -> Bool {
  every first: Operation {
    every second: Operation {
      if @holds(first) and @holds(second) and second.stamp.has_seen(first.stamp) {
        second.stamp.has_seen_as_much_as(first.stamp)
      }
    }
  }
}

pub fn OperationLog.new(node_count: Size) -> OperationLog {
  claim result.by_author.size == node_count
  claim every operation: Operation { not result.holds(operation) }

  OperationLog { by_author: List.filled(node_count, List<Operation>()) }
}

pub fn OperationLog.version(self) -> Version { @by_author.map(operations => operations.size) }

pub fn OperationLog.get(self, name: OperationName) -> read Operation? {
  claim if result is some(operation) { @holds(operation) and operation.stamp.name() == name }
  claim every operation: Operation {
    if @holds(operation) and operation.stamp.name() == name { result == operation }
  }

  if name.number < 1 { return none }
  (try @by_author.get(name.author)).get(name.number - 1)
}

// Returns the stamp for an operation that `author` makes now.
pub fn OperationLog.next_stamp(self, author: NodeId) -> Stamp {
  require author < @by_author.size

  // It has seen just what's here, and comes after all of that in the agreed order.
  claim every other: Stamp {
    result.has_seen(other)
      == (other.author < @by_author.size and other.index < @by_author[other.author].size)
  }

  claim every operations in @by_author {
    every operation in operations { operation.stamp.turn() < result.turn() }
  }

  claim every operation: Operation {
    if @holds(operation) { result.has_seen_as_much_as(operation.stamp) }
  }

  claim @is_next(result)

  Stamp {
    author,
    index: @by_author[author].size,
    time: @latest_time + 1,
    seen: Frozen.of(@version()),
  }
}

// Returns false for a repeat, and for an operation whose author had seen something that's missing.
// It also refuses a stamp that no node would make, such as one that's no later than what it saw.
pub fn OperationLog.is_next(self, stamp: Stamp) -> Bool {
  stamp.author < @by_author.size
    and stamp.index == @by_author[stamp.author].size
    and stamp.seen.size == @by_author.size
    and stamp.seen[stamp.author] == stamp.index
    and every author, count in stamp.seen {
      count <= @by_author[author].size
        and (count == 0 or @by_author[author][count - 1].stamp.time < stamp.time)
    }
}

pub fn OperationLog.add(edit self, take operation: Operation) {
  require @is_next(operation.stamp)

  claim @by_author.size == old @by_author.size
  claim every other: Operation {
    @holds(other) == ((old self).holds(other) or other == operation)
  }

  @latest_time = max(@latest_time, operation.stamp.time)
  @by_author[operation.stamp.author].push(operation)
}

// Returns the earliest operations that a node at `version` lacks, up to `limit` of them. It can add
// them in the order given.
pub fn OperationLog.missing_from(self, version: Version, limit: Size) -> List<Operation> {
  require version.size == @by_author.size

  claim every operation in result { @holds(operation) and is_beyond(operation.stamp, version) }

  claim if limit > 0 and @is_ahead_of(version) { makes_progress(result, version) }

  var missing = List<Operation>()
  for author, operations in @by_author {
    invariant every operation in missing {
      @holds(operation) and is_beyond(operation.stamp, version)
    }

    invariant every done in 0..author {
      if limit > 0 and version[done] < @by_author[done].size {
        missing.has(@by_author[done][version[done]])
      }
    }

    if version[author] < operations.size {
      missing.extend(operations[version[author]..].first_items(limit))
    }
  }

  missing.sort_by(operation => operation.stamp.turn())

  // The first is no later than any node's earliest missing operation, so it hadn't seen one.
  prove every author, operations in @by_author {
    if limit > 0 and version[author] < operations.size {
      missing.size > 0 and missing[0].stamp.time <= operations[version[author]].stamp.time
    }
  }

  missing.truncate(limit)
  missing
}

pub spec fn OperationLog.is_ahead_of(self, version: Version) -> Bool {
  any author, operations in @by_author {
    version.get(author) is some(count) and count < operations.size
  }
}

// A node at `version` lacks the batch's first operation, and has all that its author had seen.
pub spec fn makes_progress(batch: [Operation], version: Version) -> Bool {
  batch.first() is some(first)
    and version.get(first.stamp.author) == first.stamp.index
    and every author, count in first.stamp.seen {
      version.get(author) is some(held) and count <= held
    }
}

spec fn is_beyond(stamp: Stamp, version: Version) -> Bool {
  version.get(stamp.author) is some(count) and stamp.index >= count
}

// Returns every operation, in the agreed order.
pub fn OperationLog.in_order(self) -> List<Operation> {
  claim every operation: Operation { result.has(operation) == @holds(operation) }
  claim is_agreed_order(result)

  var all = List<Operation>()
  for author, operations in @by_author {
    invariant every operation in all { @holds(operation) and operation.stamp.author < author }
    invariant all.all_distinct(operation => operation.stamp.turn())

    all.extend(operations)
  }

  all.sort_by(operation => operation.stamp.turn())

  // What an author had seen has an earlier time, so the sort has put it first.
  prove every first in all {
    every second in all {
      if second.stamp.has_seen(first.stamp) { first.stamp.time < second.stamp.time }
    }
  }

  all
}

// No operation is repeated, and each comes after all that its author had seen.
pub spec fn is_agreed_order(operations: [Operation]) -> Bool {
  every i, first in operations {
    every j, second in operations {
      (if i < j { first.stamp.turn() < second.stamp.turn() })
        and (if second.stamp.has_seen(first.stamp) { i < j })
    }
  }
}

pub spec fn OperationLog.holds_all_of(self, other: OperationLog) -> Bool {
  every theirs in other.by_author {
    every operation in theirs {
      any ours in @by_author { ours.has(operation) }
    }
  }
}

// Logs with the same operations put them in the same order.
pub proof fn order_is_agreed(a: OperationLog, b: OperationLog) {
  require a.by_author.size == b.by_author.size, a.holds_all_of(b), b.holds_all_of(a)

  claim a.by_author == b.by_author
  claim a.in_order() == b.in_order()
}

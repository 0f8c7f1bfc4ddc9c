// The operations that one node holds. An operation is only added after all that its author had
// seen, so a count for each author says exactly what's here.
import ./operation { NodeId, Operation, Stamp, Version }

// The layout keeps no trace of the order in which operations arrived.
pub type OperationLog { pub readonly by_author: List<List<Operation>>, latest_time: Size = 0 }
  claim every author, operations in @by_author {
    every index, operation in operations {
      operation.stamp.author == author
        and operation.stamp.index == index
        and operation.stamp.time <= @latest_time
    }
  }

pub fn OperationLog.new(node_count: Size) -> OperationLog {
  OperationLog { by_author: List.filled(node_count, List<Operation>()) }
}

pub fn OperationLog.version(self) -> Version { @by_author.map(operations => operations.size) }

// Returns the stamp for an operation that `author` makes now.
pub fn OperationLog.next_stamp(self, author: NodeId) -> Stamp {
  require author < @by_author.size

  // It has seen just what's here, and comes after all of that in the agreed order.
  claim every other: Stamp {
    result.has_seen(other)
      == (other.author < @by_author.size and other.index < @by_author[other.author].size)
  }

  claim every operations in @by_author {
    every operation in operations { operation.stamp.turn() < result.turn() }
  }

  claim @is_next(result)

  Stamp { author, index: @by_author[author].size, time: @latest_time + 1, seen: @version() }
}

// Returns false for a repeat, and for an operation whose author had seen something that's missing.
pub fn OperationLog.is_next(self, stamp: Stamp) -> Bool {
  stamp.author < @by_author.size
    and stamp.index == @by_author[stamp.author].size
    and stamp.seen.size == @by_author.size
    and every author, count in stamp.seen { count <= @by_author[author].size }
}

pub fn OperationLog.add(edit self, take operation: Operation) {
  require @is_next(operation.stamp)

  @latest_time = max(@latest_time, operation.stamp.time)
  @by_author[operation.stamp.author].push(operation)
}

// Returns the earliest operations that a node at `version` lacks, up to `limit` of them. It can add
// them in the order given.
pub fn OperationLog.missing_from(self, version: Version, limit: Size) -> List<Operation> {
  require version.size == @by_author.size

  var missing = List<Operation>()
  for author, operations in @by_author {
    if version[author] < operations.size {
      missing.extend(operations[version[author]..].first_items(limit))
    }
  }

  missing.sort_by(operation => operation.stamp.turn())
  missing.truncate(limit)
  missing
}

// Returns every operation, in the agreed order.
pub fn OperationLog.in_order(self) -> List<Operation> {
  var all = List<Operation>()
  for operations in @by_author { all.extend(operations) }
  all.sort_by(operation => operation.stamp.turn())
  all
}

pub spec fn OperationLog.holds_all_of(self, other: OperationLog) -> Bool {
  every theirs in other.by_author {
    every operation in theirs {
      any ours in @by_author { ours.has(operation) }
    }
  }
}

// Logs with the same operations put them in the same order.
pub proof fn order_is_agreed(a: OperationLog, b: OperationLog) {
  require a.by_author.size == b.by_author.size, a.holds_all_of(b), b.holds_all_of(a)

  claim a.by_author == b.by_author
  claim a.in_order() == b.in_order()
}

// The operations that nodes exchange, and how they're related in time.
import ./bulk { BulkEdit }

// A node's position in the list of nodes, which all of them know.
pub type NodeId = Size

// For each node, how many of its operations have been seen. Those are always its earliest ones.
pub type Version = List<Size>

// Who made an operation, and what they had seen.
pub data Stamp {
  author: NodeId,
  index: Size,            // How many operations the author had made before this one.
  time: Size,             // A Lamport clock, which is later than that of everything in `seen`.
  seen: Frozen<Version>,  // Shared, since every write to every record has a copy of its stamp.
}

// A label only has to be unique among one node's records, so offline nodes can't clash.
pub data RecordName { author: NodeId, label: Text }

// A node's first operation has the number 1.
pub data OperationName { author: NodeId, number: Int }

pub data FieldText { field: Text, text: Text }
pub data Entry { label: Text, fields: List<FieldText> }
pub data Correction { record: RecordName, field: Text, text: Text }

pub type Action = enter(Entry) | correct(Correction) | bulk(BulkEdit) | undo(OperationName)

pub data Operation { stamp: Stamp, action: Action }

// An operation whose kind is known.
pub data Stamped<T> { stamp: Stamp, body: T }

pub spec fn Operation.enters(self, name: RecordName) -> Bool {
  @action is :enter(entry) and @stamp.author == name.author and entry.label == name.label
}

pub spec fn Operation.is_aimed_at(self, field: Text) -> Bool {
  match @action {
    :enter(entry) => any each in entry.fields { each.field == field }
    :correct(correction) => correction.field == field
    :bulk(bulk) => bulk.field == field
    :undo(_) => false
  }
}

pub fn Stamp.name(self) -> OperationName { OperationName { author: @author, number: @index + 1 } }

pub fn Stamp.has_seen(self, other: Stamp) -> Bool {
  @seen.get(other.author) is some(count) and other.index < count
}

pub fn Stamp.has_seen_as_much_as(self, other: Stamp) -> Bool {
  every author, count in other.seen { @seen.get(author) is some(ours) and count <= ours }
}

pub fn Stamp.is_later_by_same_author(self, other: Stamp) -> Bool {
  @author == other.author and other.index < @index
}

pub fn Stamp.is_concurrent_with(self, other: Stamp) -> Bool {
  not @has_seen(other) and not other.has_seen(self)
}

// Sorting by this gives the agreed order. No two operations tie, as each node's times only rise.
pub fn Stamp.turn(self) -> (Size, NodeId) { (@time, @author) }

// The catalog that a log describes. It's worked out afresh from the operations, so an operation
// that arrives late has the same effect as if it had come first.
import ./bulk { BulkEdit }
import ./log { OperationLog }
import ./operation { Correction, Entry, RecordName, Stamped }
import ./record { Record }

// Each list is in the agreed order.
pub type Catalog {
  entries: Map<RecordName, Stamped<Entry>> = Map(),
  corrections: Map<RecordName, List<Stamped<Correction>>> = Map(),
  pub readonly bulk_edits: List<Stamped<BulkEdit>> = [],
}

pub fn Catalog.new(log: OperationLog) -> Catalog {
  var catalog = Catalog {}
  for operation in log.in_order() {
    stamp = operation.stamp
    match operation.action {
      :enter(body) => {
        name = RecordName { author: stamp.author, label: body.label }
        catalog.entries[name] = Stamped { stamp, body }
      }
      :correct(body) =>
        catalog.corrections.get_or_insert(body.record, []).push(Stamped { stamp, body })
      :bulk(body) => catalog.bulk_edits.push(Stamped { stamp, body })
    }
  }

  catalog
}

// Lists each node's records together, in the order that it entered them.
pub fn Catalog.names(self) -> List<RecordName> { @entries.keys().sorted_by(name => name.author) }

pub fn Catalog.record(self, name: RecordName) -> Record? {
  entry = try @entries.get(name)
  corrections = @corrections.get(name) else return Record(entry, [], @bulk_edits)
  Record(entry, corrections, @bulk_edits)
}

// Nodes with the same operations hold the same records, with identical text in every field.
pub proof fn catalogs_agree(a: OperationLog, b: OperationLog, name: RecordName, field: Text) {
  require a.by_author.size == b.by_author.size, a.holds_all_of(b), b.holds_all_of(a)

  claim Catalog(a).names() == Catalog(b).names()
  claim Catalog(a).record(name)?.text(field) == Catalog(b).record(name)?.text(field)

  log.order_is_agreed(a, b)
}

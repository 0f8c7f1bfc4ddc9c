// The catalog that a log describes. It's worked out afresh from the operations, so an operation
// that arrives late has the same effect as if it had come first.
part promises, proofs/promises, proofs/unseen

import ./bulk { BulkEdit }
import ./log { OperationLog }
import ./operation { Correction, Entry, Operation, OperationName, RecordName, Stamp, Stamped }
import ./record { Record }
import ./rules
import ./undos { Undos }

// Each list is in the agreed order.
pub type Catalog {
  pub readonly entries: Map<RecordName, Stamped<Entry>> = Map(),
  pub readonly corrections: Map<RecordName, List<Stamped<Correction>>> = Map(),
  pub readonly bulk_edits: List<Stamped<BulkEdit>> = [],
  pub readonly undos: Undos = Undos(),
}

pub fn Catalog.new(log: OperationLog) -> Catalog {
  claim result.has_gathered(log.in_order())
  claim every name: RecordName { result.entries.has(name) == log.has_record(name) }

  var catalog = Catalog {}
  operations = log.in_order()
  for done, operation in operations {
    invariant catalog.has_gathered(operations[..done])

    stamp = operation.stamp
    match operation.action {
      :enter(body) => {
        name = RecordName { author: stamp.author, label: body.label }
        catalog.entries[name] = Stamped { stamp, body }
      }
      :correct(body) =>
        catalog.corrections.get_or_insert(body.record, []).push(Stamped { stamp, body })
      :bulk(body) => catalog.bulk_edits.push(Stamped { stamp, body })
      :undo(body) => catalog.undos.add(Stamped { stamp, body })
    }
  }

  catalog
}

pub spec fn Catalog.has_gathered(self, operations: [Operation]) -> Bool {
  @bulk_edits == rules.bulk_edits_of(operations)
    and @undos.all == rules.undos_of(operations)
    and every name: RecordName {
      @entries.get(name) == rules.entry_of(name, operations)
        and (@corrections.get(name) else []) == rules.corrections_of(name, operations)
    }
}

// Lists each node's records together, in the order that it entered them.
pub fn Catalog.names(self) -> List<RecordName> { @entries.keys().sorted_by(name => name.author) }

pub fn Catalog.record(self, name: RecordName) -> Record? {
  entry = try @entries.get(name)
  corrections = @corrections.get(name) else return Record(entry, [], @bulk_edits, @undos)
  Record(entry, corrections, @bulk_edits, @undos)
}

// The catalog lists each record that was entered, once, and no others.
pub proof fn lists_every_record(log: OperationLog, name: RecordName) {
  claim Catalog(log).names().has(name) == log.has_record(name)
  claim (Catalog(log).record(name) is not none) == log.has_record(name)
  claim Catalog(log).names().all_distinct(each => each)
}

// Each field has the text that the rules give it, from the operation that they name.
pub proof fn follows_rules(log: OperationLog, name: RecordName, field: Text) {
  claim if Catalog(log).record(name) is some(record) {
    rules.field_of(log.in_order(), name, field) is some(write) and record.shows(field, write)
  }

  // The agreed order gives `Record.new` what its claim asks for.
  prove rules.are_all_in_turn(
    rules.corrections_of(name, log.in_order()),
    rules.bulk_edits_of(log.in_order()),
  )
}

// Nodes with the same operations hold the same records, with identical text in every field.
pub proof fn catalogs_agree(a: OperationLog, b: OperationLog, name: RecordName, field: Text) {
  require a.by_author.size == b.by_author.size, a.holds_all_of(b), b.holds_all_of(a)

  claim Catalog(a).names() == Catalog(b).names()
  claim Catalog(a).record(name)?.text(field) == Catalog(b).record(name)?.text(field)

  log.order_is_agreed(a, b)
}

// The hand corrections and bulk edits that were aimed at one field of a record.
import ./bulk { BulkEdit }
import ./operation { Stamp, Stamped }
import ./record { Record }

// A position among the field's corrections, or the catalog's bulk edits.
pub type Origin = correction(Size) | bulk(Size)

pub data Event { stamp: Stamp, origin: Origin }

// Lists them in the agreed order. `bulk_edits` must be those that the record was worked out from.
pub fn of_field(record: Record, name: Str, bulk_edits: [Stamped<BulkEdit>]) -> List<Event> {
  var events = List<Event>()
  if record.fields.get(name) is some(field) {
    for at, correction in field.corrections {
      events.push(Event { stamp: correction.stamp, origin: :correction(at) })
    }
  }

  for at, bulk in bulk_edits {
    if bulk.body.field == name { events.push(Event { stamp: bulk.stamp, origin: :bulk(at) }) }
  }

  events.sort_by(event => event.stamp.turn())
  events
}

// The hand corrections and bulk edits that were aimed at one field of a record.
import ./bulk { BulkEdit }
import ./operation { Stamp, Stamped }
import ./record { Record }

// A position among the field's corrections, or the catalog's bulk edits.
pub type Origin = correction(Size) | bulk(Size)

// `written` is the text that it put in the field, if it put any.
pub data Event { stamp: read Stamp, origin: Origin, written: Str? }

// Lists them in the agreed order. `bulk_edits` must be those that the record was worked out from.
pub fn of_field(record: Record, name: Str, bulk_edits: [Stamped<BulkEdit>]) -> List<Event> {
  var events = List<Event>()
  if record.fields.get(name) is some(field) {
    for at, correction in field.corrections {
      events.push(Event {
        stamp: correction.stamp,
        origin: :correction(at),
        written: correction.text,
      })
    }
  }

  for at, bulk in bulk_edits {
    if bulk.body.field != name { continue }
    written: Str? = if record.outcomes[at] is :applied(text) { text } else { none }
    events.push(Event { stamp: bulk.stamp, origin: :bulk(at), written })
  }

  events.sort_by(event => event.stamp.turn())
  events
}

// Keeps the events that changed the text. It also keeps `source`, which may have written the text
// that it found, since a trace must always name the operation that the text comes from.
pub fn shortened(events: [Event], entered: Str, source: Stamp) -> List<Event> {
  var kept = List<Event>(), found = entered
  kept.reserve(events.size)
  for event in events {
    left = event.written else found
    if left != found or event.stamp == source { kept.push(event) }
    found = left
  }

  kept
}

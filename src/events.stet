// The hand corrections and bulk edits that were aimed at one field of a record.
import ./bulk { BulkEdit }
import ./operation { Stamp, Stamped }
import ./record { Record }

// A position among the field's corrections, or the catalog's bulk edits.
pub type Origin = correction(Size) | bulk(Size)

// `written` is the text that it put in the field, if it put any.
pub data Event { stamp: read Stamp, origin: Origin, written: Str? }

// Lists them in the agreed order. `bulk_edits` must be those that the record was worked out from.
pub fn of_field(record: Record, name: Str, bulk_edits: [Stamped<BulkEdit>]) -> List<Event> {
  var events = List<Event>()
  if record.fields.get(name) is some(field) {
    for at, correction in field.corrections {
      events.push(Event {
        stamp: correction.stamp,
        origin: :correction(at),
        written: correction.text,
      })
    }
  }

  for at, bulk in bulk_edits {
    if bulk.body.field != name { continue }
    written: Str? = if record.outcomes[at] is :applied(text) { text } else { none }
    events.push(Event { stamp: bulk.stamp, origin: :bulk(at), written })
  }

  events.sort_by(event => event.stamp.turn())
  events
}

// Keeps the events that changed the text. It also keeps `source`, which may have written the text
// that it found, since a trace must always name the operation that the text comes from.
pub fn shortened(events: [Event], entered: Str, source: Stamp) -> List<Event> {
  claim result == worth_listing(events, entered, source)

  // No change is hidden, and neither is the star.
  claim every at, event in events {
    if changes_text(events, at, entered) or event.stamp == source { result.has(event) }
  }

  // Someone who reads only what's kept ends up with the same text.
  claim text_after(result, entered) == text_after(events, entered)

  var kept = List<Event>(), found = entered
  kept.reserve(events.size)
  for done, event in events {
    invariant found == text_after(events[..done], entered) and found == text_after(kept, entered)

    left = event.written else found
    if left != found or event.stamp == source { kept.push(event) }
    found = left
  }

  kept
}

spec fn worth_listing(events: [Event], entered: [u8], source: Stamp) -> List<Event> {
  last = events.last() else return []
  at = events.size - 1
  earlier = worth_listing(events[..at], entered, source)
  if changes_text(events, at, entered) or last.stamp == source { earlier + [last] } else { earlier }
}

spec fn changes_text(events: [Event], at: Int, entered: [u8]) -> Bool {
  0 <= at < events.size
    and text_after(events[..at], entered) != text_after(events[..at + 1], entered)
}

spec fn text_after(events: [Event], entered: [u8]) -> List<u8> {
  last = events.last() else return entered
  last.written else text_after(events[..events.size - 1], entered)
}

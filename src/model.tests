// A slow, plain model of the rules. It calls nothing in the program, and has no stamps: each event
// lists every event that its author had seen.
import ./bulk { BulkEdit }
import ./operation { Action, Entry, RecordName }

// `id` is the event's position among all that were made, and `past` holds such ids.
pub data Event { id: Int, author: Size, time: Int, past: Set<Int>, action: Action }

// A record's text, by field.
pub type Row = Map<Text, Text>

pub fn new_event(id: Int, author: Size, held: [Event], action: Action) -> Event {
  time = 1 + (held.map(event => event.time).max() else 0)
  Event { id, author, time, past: Set.of(held.map(event => event.id)), action }
}

pub fn text_in(row: Row, field: Str) -> Text { row.get(field) else "" }

// Returns what the bulk edit would write to this row if there were only one cataloger.
pub fn bulk_text(bulk: BulkEdit, row: Row) -> Text? {
  for test in bulk.condition {
    found = text_in(row, test.field)
    if found != test.text and (test.comparison is :equals or not found.contains(test.text)) {
      return none
    }
  }

  text = text_in(row, bulk.field)
  match bulk.change {
    :set(new_text) => new_text
    :replace(from, to) => replaced(text, from, to)
  }
}

// Reads the text from left to right. Returns none if it would stay as it is.
pub fn replaced(text: Str, from: Str, to: Str) -> Text? {
  var result = List<u8>(), at = 0
  while at < text.size {
    rest = text.bytes[at..]

    // This is where the next "New York" starts, if "York" is being replaced with it.
    current_at = if to.contains(from) { rest.find_bytes(to) else rest.size } else { rest.size }
    if current_at == 0 {
      result.extend(to)
      at += to.size
    } else if rest[..current_at].starts_with(from) {
      result.extend(to)
      at += from.size
    } else {
      result.push(rest[0])
      at += 1
    }
  }

  if result == text.bytes { none } else { result.into_text() }
}

data ModelWrite { event: Event, field: Text, text: Text }

fn replay(entered: Row, writes: [ModelWrite]) -> Row {
  var row = copy entered
  for write in writes.sorted_by(write => (write.event.time, write.event.author)) {
    row[write.field] = write.text
  }

  row
}

pub fn catalog_of(held: [Event]) -> Map<RecordName, Row> {
  var rows = Map<RecordName, Row>()
  for event in held {
    :enter(entry) = event.action else continue
    name = RecordName { author: event.author, label: entry.label }
    rows[name] = replay(entered_row(entry), writes_to(event, entry, held))
  }

  rows
}

// Returns the last event to write to this field of the record that `entry_event` entered.
pub fn source_of(entry_event: Event, entry: Entry, field: Str, held: [Event]) -> Event {
  writes = writes_to(entry_event, entry, held).filter(write => write.field == field)
  writes.max_by(write => (write.event.time, write.event.author))?.event else entry_event
}

fn entered_row(entry: Entry) -> Row { Map.of(entry.fields, each => (each.field, each.text)) }

fn writes_to(entry_event: Event, entry: Entry, held: [Event]) -> List<ModelWrite> {
  name = RecordName { author: entry_event.author, label: entry.label }
  var by_hand = List<ModelWrite>(), by_bulk = List<ModelWrite>()
  for event in held {
    if event.action is :correct(correction) and correction.record == name {
      by_hand.push(ModelWrite { event, field: correction.field, text: correction.text })
    }
  }

  for event in held.sorted_by(event => (event.time, event.author)) {
    :bulk(bulk) = event.action else continue
    if entry_event.past.has(event.id) { continue }
    unaware = by_hand.filter(write => not write.event.past.has(event.id))
    if unaware.any(write => write.field == bulk.field and not event.past.has(write.event.id)) {
      continue
    }

    text = bulk_text(bulk, replay(entered_row(entry), unaware + by_bulk)) else continue
    by_bulk.push(ModelWrite { event, field: bulk.field, text })
  }

  by_hand + by_bulk
}

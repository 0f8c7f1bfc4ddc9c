// A slow, plain model of the rules. It calls nothing in the program, and has no stamps: each event
// lists every event that its author had seen.
import ./bulk { BulkEdit, Change }
import ./operation { Action, Entry, OperationName, RecordName }

// `id` is the event's position among all that were made, and `past` holds such ids.
pub data Event { id: Int, author: Size, number: Int, time: Int, past: Set<Int>, action: Action }

// A record's text, by field.
pub type Row = Map<Text, Text>

pub fn new_event(id: Int, author: Size, held: [Event], action: Action) -> Event {
  time = 1 + (held.map(event => event.time).max() else 0)
  number = 1 + held.count(event => event.author == author)
  Event { id, author, number, time, past: Set.of(held.map(event => event.id)), action }
}

pub fn Event.name(self) -> OperationName { OperationName { author: @author, number: @number } }

pub fn first_undo(bulk: Event, held: [Event]) -> Event? {
  held.filter(event => event.action == :undo(bulk.name())).min_by(undo => (undo.time, undo.author))
}

// Returns the bulk edits that a node with these events may undo.
pub fn undoable(held: [Event]) -> List<OperationName> {
  edits = held.filter(event => event.action is :bulk(_) and first_undo(event, held) is none)
  edits.map(event => event.name())
}

pub fn text_in(row: Row, field: Str) -> Text { row.get(field) else "" }

// Returns the field for which a node that holds these events refuses the action, if there is one.
pub fn unknown_field(held: [Event], action: Action) -> Text? {
  :bulk(bulk) = action else return none
  var known: List<Text> = [bulk.field]
  for event in held {
    match event.action {
      :enter(entry) => known.append(entry.fields.map(each => each.field))
      :correct(correction) => known.push(correction.field)
      :bulk(earlier) => known.push(earlier.field)
      :undo(_) => {}
    }
  }

  bulk.condition.first_where(test => test.text == "" and not known.has(test.field))?.field
}

// What a bulk edit did to one record.
pub type Verdict =
  | wrote(Text)
  | undone_by(Event)
  | entered_after
  | lost_to(correction: Event)
  | mismatch(field: Text, found: Text)

// Returns what the bulk edit does to this row, if its condition is judged on `judged`.
pub fn verdict_on(bulk: BulkEdit, judged: Row, row: Row) -> Verdict {
  for test in bulk.condition {
    found = text_in(judged, test.field)
    if found != test.text and (test.comparison is :equals or not found.contains(test.text)) {
      return :mismatch(test.field, found)
    }
  }

  text = text_in(row, bulk.field)
  match bulk.change {
    :set(new_text) => :wrote(new_text)
    :replace(from, to) => :wrote(replaced(text, from, to) else return :mismatch(bulk.field, text))
  }
}

// Reads the text from left to right. Returns none if it would stay as it is.
pub fn replaced(text: Str, from: Str, to: Str) -> Text? {
  if from.is_empty() { return none }

  // Marks every letter of every "New York", if "York" is being replaced with it.
  var is_current = List.filled(text.size, false)
  for start in 0..text.size {
    if to.contains(from) and text.bytes[start..].starts_with(to) {
      for at in start..start + to.size { is_current[at] = true }
    }
  }

  var result = List<u8>(), at = 0
  while at < text.size {
    rest = text.bytes[at..]
    if rest.starts_with(from) and not is_current[at..at + from.size].has(true) {
      result.extend(to)
      at += from.size
    } else {
      result.push(rest[0])
      at += 1
    }
  }

  if result == text.bytes { none } else { result.into_text() }
}

// Returns the text that the changes leave, one after another.
pub fn replayed(start: Str, changes: [Change]) -> Text {
  var text: Text = start
  for change in changes {
    text = match change {
      :set(given) => given
      :replace(from, to) => replaced(text, from, to) else text
    }
  }

  text
}

pub data ModelWrite { event: Event, field: Text, text: Text }

// All that happened to one record. `writes` has the hand corrections, and then the bulk edits.
pub data Story {
  name: RecordName,
  entry: Event,
  entered: Row,
  writes: List<ModelWrite> = [],
  verdicts: Map<Int, Verdict> = Map(),  // By the bulk edit's id.
}

pub fn in_order(events: [Event]) -> List<Event> {
  events.sorted_by(event => (event.time, event.author))
}

fn replay(entered: Row, writes: [ModelWrite]) -> Row {
  var row = copy entered
  for write in writes.sorted_by(write => (write.event.time, write.event.author)) {
    row[write.field] = write.text
  }

  row
}

pub fn Story.row(self) -> Row { replay(@entered, @writes) }

// Returns the last event to write to this field.
pub fn Story.source_of(self, field: Str) -> Event {
  writes = @writes.filter(write => write.field == field)
  writes.max_by(write => (write.event.time, write.event.author))?.event else @entry
}

// Returns whether the field's text differs just before and just after the event's turn.
pub fn Story.is_changed_by(self, field: Str, event: Event) -> Bool {
  turn = (event.time, event.author)
  before = @writes.filter(write => (write.event.time, write.event.author) < turn)
  after = @writes.filter(write => (write.event.time, write.event.author) <= turn)
  text_in(replay(@entered, before), field) != text_in(replay(@entered, after), field)
}

pub fn catalog_of(held: [Event]) -> Map<RecordName, Row> {
  Map.of(stories_of(held), story => (story.name, story.row()))
}

// Lists the records by node, and then in the order that they were entered.
pub fn stories_of(held: [Event]) -> List<Story> {
  held.sorted_by(event => (event.author, event.id)).filter_map(event => {
    :enter(entry) = event.action else return none
    var known = KnownRows()
    story_of(event, entry, in_order(held), edit known)
  })
}

// One record's row, by the ids of the events that it was worked out from. Without these, each bulk
// edit would double the time.
type KnownRows = Map<List<Int>, Row>

fn story_of(entry_event: Event, entry: Entry, events: [Event], edit known: KnownRows) -> Story {
  var story = Story {
    name: RecordName { author: entry_event.author, label: entry.label },
    entry: entry_event,
    entered: Map.of(entry.fields, each => (each.field, each.text)),
  }

  for event in events {
    if event.action is :correct(correction) and correction.record == story.name {
      story.writes.push(ModelWrite { event, field: correction.field, text: correction.text })
    }
  }

  for event in events {
    :bulk(bulk) = event.action else continue
    if first_undo(event, events) is some(undo) {
      story.verdicts[event.id] = :undone_by(undo)
      continue
    }

    counted = events.filter(other => counts_for(event, other))
    ids = counted.map(other => other.id)
    if not known.has(ids) {
      row = story_of(entry_event, entry, counted, edit known).row()
      known[ids] = row
    }

    verdict = story.next_verdict(event, bulk, known[ids])
    if verdict is :wrote(text) {
      story.writes.push(ModelWrite { event, field: bulk.field, text })
    }

    story.verdicts[event.id] = verdict
  }

  story
}

// A bulk edit is judged on the record as it would stand with only its entry and these events.
fn counts_for(bulk: Event, other: Event) -> Bool {
  match other.action {
    :enter(_) => false
    :correct(_) => not other.past.has(bulk.id)
    :bulk(_) | :undo(_) => bulk.past.has(other.id)
  }
}

fn Story.next_verdict(self, event: Event, bulk: BulkEdit, judged: Row) -> Verdict {
  if @entry.past.has(event.id) { return :entered_after }
  unaware = @writes.filter(write => not write.event.past.has(event.id))
  rival = unaware.last_where(write => {
    write.event.action is :correct(_)
      and write.field == bulk.field
      and not event.past.has(write.event.id)
  })

  if rival is some(correction) { return :lost_to(correction.event) }
  verdict_on(bulk, judged, replay(@entered, unaware))
}

pub data Difference { name: RecordName, now: Text, if_undone: Text }

// Makes the undo, and compares every record's text in the edit's field.
pub fn if_undone(bulk: Event, held: [Event]) -> List<Difference> {
  :bulk(body) = bulk.action else panic("only a bulk edit can be undone")
  after = catalog_of(held + [new_event(-1, 0, held, :undo(bulk.name()))])
  catalog_of(held).filter_map((name, row) => {
    now = text_in(row, body.field)
    if_undone = text_in(after[name], body.field)
    if now == if_undone { none } else { Difference { name, now, if_undone } }
  })
}

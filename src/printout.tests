// What the program should print for the model's events. Like the model, it calls nothing in the
// program.
import ./bulk { BulkEdit }
import ./model { Event, Story }

pub const nodes: List<Text> = ["ann", "bo", "cy", "dee"]

pub fn record_title(story: Story) -> Text { "{nodes[story.name.author]}/{story.name.label}" }

// Returns the fields that the record has, in the order that they're printed.
pub fn fields_of(story: Story) -> List<Text> {
  var fields = story.entered.keys()
  for write in story.writes { fields.push_unique(write.field) }
  fields
}

pub fn table_of(held: [Event]) -> Text {
  stories = model.stories_of(held)
  if stories.is_empty() { return "no records\n" }
  fields = Set.of(stories.flat_map(story => fields_of(story))).keys()
  var rows: List<List<Text>> = [["record"]]
  rows[0].extend(fields)
  for story in stories {
    var row: List<Text> = [record_title(story)]
    for field in fields { row.push(model.text_in(story.row(), field)) }
    rows.push(row)
  }

  aligned(rows)
}

pub fn trace_of(story: Story, field: Str, held: [Event], is_short: Bool = false) -> Text {
  var rows: List<List<Text>> = [
    [marked(story, field, story.entry), "entered {quoted(model.text_in(story.entered, field))}"],
  ]

  var previous: Event? = none  // The last correction so far.
  var left_out = 0
  for event in model.in_order(held) {
    is_listed =
      not is_short or story.is_changed_by(field, event) or story.source_of(field).id == event.id
    match event.action {
      :correct(correction) if correction.record == story.name and correction.field == field => {
        var words = "corrected by hand to {quoted(correction.text)}"
        if previous is some(other) and not event.past.has(other.id) {
          words.add(", over the concurrent {event_title(other)}")
        }

        if is_listed { rows.push([marked(story, field, event), words]) } else { left_out += 1 }

        previous = event
      }
      :bulk(bulk) if bulk.field == field and not is_listed => left_out += 1
      :bulk(bulk) if bulk.field == field => {
        rows.push([marked(story, field, event), bulk_words(bulk)])
        rows.push(["", "  {reason(story, field, event)}"])
      }
      else => {}
    }
  }

  heading = "{record_title(story)} {field} = {quoted(model.text_in(story.row(), field))}"
  ending = if left_out > 0 {
    "    and {left_out.with_commas()} more that changed nothing\n"
  } else {
    ""
  }

  "{heading}\n{aligned(rows)}{ending}"
}

fn marked(story: Story, field: Str, event: Event) -> Text {
  star = if story.source_of(field).id == event.id { "*" } else { " " }
  "  {star} {event_title(event)}"
}

pub fn event_title(event: Event) -> Text { "{nodes[event.author]}#{event.number}" }

fn reason(story: Story, field: Str, event: Event) -> Text {
  match story.verdicts[event.id] {
    :wrote(text) if event.past.has(story.entry.id) => "gave {quoted(text)}"
    :wrote(text) => "gave {quoted(text)}, though {nodes[event.author]} hadn't seen this record"
    :undone_by(undo) => "undone by {event_title(undo)}"
    :entered_after => "skipped: {nodes[story.entry.author]} had seen it before entering this record"
    :lost_to(rival) if story.source_of(field).id == rival.id =>
      "skipped: the concurrent hand correction {event_title(rival)} wins"
    :lost_to(rival) => "skipped: the concurrent hand correction {event_title(rival)} stopped it"
    :mismatch(tested, found) => "no match: {tested} was {quoted(found)}"
  }
}

// Returns what `edits` prints, below its heading.
pub fn edits_of(held: [Event]) -> Text {
  rows = model.in_order(held).flat_map(event => edit_rows(event, held))
  if rows.is_empty() { "no bulk edits\n" } else { aligned(rows) }
}

// Returns what `edits` prints for one bulk edit, below its heading.
pub fn preview_of(bulk: Event, held: [Event]) -> Text {
  var rows: List<List<Text>> = [["record", "now", "if undone"]]
  for each in model.if_undone(bulk, held) {
    record = "{nodes[each.name.author]}/{each.name.label}"
    rows.push([record, quoted(each.now), quoted(each.if_undone)])
  }

  aligned(edit_rows(bulk, held)) + if rows.size > 1 { aligned(rows) } else { "" }
}

fn edit_rows(bulk: Event, held: [Event]) -> List<List<Text>> {
  :bulk(body) = bulk.action else return []
  effect = if model.first_undo(bulk, held) is some(undo) {
    "undone by {event_title(undo)}"
  } else {
    count = model.if_undone(bulk, held).size
    "undoing it would change {count} record{if count == 1 { "" } else { "s" }}"
  }

  [[event_title(bulk), bulk_words(body)], ["", "  {effect}"]]
}

// A script spells a bulk edit just as a trace does.
pub fn bulk_words(bulk: BulkEdit) -> Text {
  var words = match bulk.change {
    :set(text) => "bulk set {bulk.field}={quoted(text)}"
    :replace(from, to) => "bulk replace {quoted(from)} with {quoted(to)} in {bulk.field}"
  }

  for index, test in bulk.condition {
    keyword = if index == 0 { "where" } else { "and" }
    symbol = if test.comparison is :equals { "=" } else { "~" }
    words.add(" {keyword} {test.field}{symbol}{quoted(test.text)}")
  }

  words
}

pub fn quoted(text: Str) -> Text {
  var inside = ""
  for c in text.chars {
    if c is '"' | '\\' { inside.add("\\") }
    inside.push_char(c)
  }

  "\"{inside}\""
}

// Every row must have the same number of cells, and every character must be one column wide.
fn aligned(rows: [List<Text>]) -> Text {
  var text = ""
  for row in rows {
    var padding = 0  // This is only written if some text follows it.
    for column, cell in row {
      if not cell.is_empty() {
        text.add(" ".repeat(padding) + cell)
        padding = 0
      }

      width = rows.map(each => each[column].char_count()).max() else 0
      padding += width - cell.char_count() + 2
    }

    text.add("\n")
  }

  text
}

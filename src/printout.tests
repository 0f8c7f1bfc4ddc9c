// What the program should print for the model's events. Like the model, it calls nothing in the
// program.
import ./bulk { BulkEdit }
import ./model { Event, Story }

pub const nodes: List<Text> = ["ann", "bo", "cy", "dee"]

pub fn record_title(story: Story) -> Text { "{nodes[story.name.author]}/{story.name.label}" }

// Returns the fields that the record has, in the order that they're printed.
pub fn fields_of(story: Story) -> List<Text> {
  var fields = story.entered.keys()
  for write in story.writes { fields.push_unique(write.field) }
  fields
}

pub fn trace_of(story: Story, field: Str, held: [Event]) -> Text {
  var rows: List<List<Text>> = [
    [
      marked(story, field, story.entry, held),
      "entered {quoted(model.text_in(story.entered, field))}",
    ],
  ]

  var previous: Event? = none  // The last correction so far.
  for event in model.in_order(held) {
    match event.action {
      :correct(correction) if correction.record == story.name and correction.field == field => {
        var words = "corrected by hand to {quoted(correction.text)}"
        if previous is some(other) and not event.past.has(other.id) {
          words.add(", over the concurrent {event_title(other, held)}")
        }

        rows.push([marked(story, field, event, held), words])
        previous = event
      }
      :bulk(bulk) if bulk.field == field => {
        rows.push([marked(story, field, event, held), bulk_words(bulk)])
        rows.push(["", "  {reason(story, event, held)}"])
      }
      else => {}
    }
  }

  "{record_title(story)} {field} = {quoted(model.text_in(story.row(), field))}\n{aligned(rows)}"
}

fn marked(story: Story, field: Str, event: Event, held: [Event]) -> Text {
  star = if story.source_of(field).id == event.id { "*" } else { " " }
  "  {star} {event_title(event, held)}"
}

fn event_title(event: Event, held: [Event]) -> Text {
  number = held.count(other => other.author == event.author and other.id <= event.id)
  "{nodes[event.author]}#{number}"
}

fn reason(story: Story, event: Event, held: [Event]) -> Text {
  match story.verdicts[event.id] {
    :wrote(text) if event.past.has(story.entry.id) => "gave {quoted(text)}"
    :wrote(text) => "gave {quoted(text)}, though {nodes[event.author]} hadn't seen this record"
    :entered_after => "skipped: {nodes[story.entry.author]} had seen it before entering this record"
    :lost_to(rival) => "skipped: the concurrent hand correction {event_title(rival, held)} wins"
    :mismatch(field, found) => "no match: {field} was {quoted(found)}"
  }
}

fn bulk_words(bulk: BulkEdit) -> Text {
  var words = match bulk.change {
    :set(text) => "bulk set {bulk.field}={quoted(text)}"
    :replace(from, to) => "bulk replace {quoted(from)} with {quoted(to)} in {bulk.field}"
  }

  for index, test in bulk.condition {
    keyword = if index == 0 { "where" } else { "and" }
    symbol = if test.comparison is :equals { "=" } else { "~" }
    words.add(" {keyword} {test.field}{symbol}{quoted(test.text)}")
  }

  words
}

fn quoted(text: Str) -> Text {
  var inside = ""
  for c in text.chars {
    if c is '"' | '\\' { inside.add("\\") }
    inside.push_char(c)
  }

  "\"{inside}\""
}

// Every row must have the same number of cells, and every character must be one column wide.
fn aligned(rows: [List<Text>]) -> Text {
  var text = ""
  for row in rows {
    var line = ""
    for column, cell in row {
      width = rows.map(each => each[column].char_count()).max() else 0
      line.add(cell + " ".repeat(width - cell.char_count() + 2))
    }

    text.add("{line.trim_end()}\n")
  }

  text
}

// Explains how each field of a record got its text. `nodes` always holds the nodes' names.
import unicode
import ./catalog { Catalog }
import ./events { Event }
import ./field { Field, Write }
import ./operation { Stamp }
import ./record { Record }
import ./wording { operation_title, quoted, record_title }

// `trace` prints the full form, and `why` the short one.
pub table Form | heading: Str {
  full         | "trace"
  short        | "short trace"
}

// The record must be the catalog's. A star marks the operation that the text comes from.
pub fn of_field(nodes: [Text], record: Record, name: Str, catalog: Catalog, form: Form) -> Text {
  blank = Field("")
  field = record.fields.get(name) else blank
  source = record.source(name)
  all = events.of_field(record, name, catalog.bulk_edits)
  listed: [Event] = if form is :short { events.shortened(all, field.entered, source) } else { all }

  var rows = List<List<Text>>()
  rows.push([marked_title(nodes, record.entered_at, source), "entered {quoted(field.entered)}"])
  for event in listed {
    title = marked_title(nodes, event.stamp, source)
    match event.origin {
      :correction(at) => rows.push([title, describe_correction(nodes, field.corrections, at)])
      :bulk(at) => {
        effect = describe_outcome(nodes, record, catalog, at)
        wording.add_bulk_edit_rows(edit rows, title, catalog.bulk_edits[at].body, effect)
      }
    }
  }

  heading = "{record_title(nodes, record.name)} {name} = {quoted(field.text())}"
  "{heading}\n{unicode.format_table(rows, [])}{describe_left_out(all.size - listed.size)}"
}

fn describe_left_out(count: Int) -> Text {
  if count == 0 { "" } else { "    and {count.with_commas()} more that changed nothing\n" }
}

fn marked_title(nodes: [Text], stamp: Stamp, source: Stamp) -> Text {
  marker = if stamp == source { "  *" } else { "   " }
  "{marker} {operation_title(nodes, stamp.name())}"
}

fn describe_correction(nodes: [Text], corrections: [Write], at: Size) -> Text {
  correction = corrections[at]
  var action = "corrected by hand to {quoted(correction.text)}"
  if corrections[..at].last() is some(previous)
      and previous.stamp.is_concurrent_with(correction.stamp) {
    action.add(", over the concurrent {operation_title(nodes, previous.stamp.name())}")
  }

  action
}

// Says what the catalog's bulk edit at this position did to the record, or why it did nothing.
fn describe_outcome(nodes: [Text], record: Record, catalog: Catalog, at: Size) -> Text {
  bulk = catalog.bulk_edits[at]
  match record.outcomes[at] {
    :undone(undo) => wording.undone_by(nodes, undo)
    // An undo is also the reason for a record that the edit never reached.
    _ if catalog.undos.first_of(bulk.stamp) is some(undo) => wording.undone_by(nodes, undo)
    :applied(text) if bulk.stamp.has_seen(record.entered_at) => "gave {quoted(text)}"
    :applied(text) =>
      "gave {quoted(text)}, though {nodes[bulk.stamp.author]} hadn't seen this record"
    :seen_before_entry =>
      "skipped: {nodes[record.name.author]} had seen it before entering this record"
    :yielded_to(correction) => {
      verdict = if record.source(bulk.body.field) == correction { "wins" } else { "stopped it" }
      title = operation_title(nodes, correction.name())
      "skipped: the concurrent hand correction {title} {verdict}"
    }
    :failed_test(index, found) => "no match: {bulk.body.condition[index].field} was {quoted(found)}"
    :nothing_to_replace(found) => "no match: {bulk.body.field} was {quoted(found)}"
  }
}

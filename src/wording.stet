// How names, texts and bulk edits are written in all that the program prints. `nodes` always holds
// the nodes' names.
import printf
import ./bulk { BulkEdit }
import ./operation { OperationName, RecordName }

pub fn record_title(nodes: [Text], name: RecordName) -> Text { "{nodes[name.author]}/{name.label}" }

pub fn operation_title(nodes: [Text], name: OperationName) -> Text {
  "{nodes[name.author]}#{name.number}"
}

pub fn quoted(text: Str) -> Text {
  escaped = text.replace("\\", "\\\\").replace("\"", "\\\"")
  "\"{printf.replace_control_chars(escaped)}\""
}

// A bulk edit takes two rows of a table: what it says, and below that its effect.
pub fn add_bulk_edit_rows(
  edit rows: List<List<Text>>,
  take title: Text,
  bulk: BulkEdit,
  effect: Str,
) {
  rows.push([title, describe_bulk_edit(bulk)])
  rows.push(["", "  {effect}"])
}

fn describe_bulk_edit(bulk: BulkEdit) -> Text {
  change = match bulk.change {
    :set(text) => "bulk set {bulk.field}={quoted(text)}"
    :replace(outdated, current) =>
      "bulk replace {quoted(outdated)} with {quoted(current)} in {bulk.field}"
  }

  tests = bulk.condition.map(test => "{test.field}{test.comparison.symbol}{quoted(test.text)}")
  if tests.is_empty() { change } else { "{change} where {tests.join(" and ")}" }
}

pub fn undone_by(nodes: [Text], undo: OperationName) -> Text {
  "undone by {operation_title(nodes, undo)}"
}

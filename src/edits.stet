// Prints a catalog's bulk edits, with what undoing each would change. `nodes` always holds the
// nodes' names.
import unicode
import ./catalog { Catalog }
import ./operation { OperationName }
import ./preview
import ./report
import ./trace { describe_bulk_edit, describe_undo, quoted }

pub fn of_all(nodes: [Text], catalog: Catalog) -> Text {
  if catalog.bulk_edits.is_empty() { return "no bulk edits\n" }
  var rows = List<List<Text>>()
  for at, count in preview.counts(catalog) { rows.append(summary_rows(nodes, catalog, at, count)) }

  unicode.format_table(rows, [])
}

// Describes one of the catalog's bulk edits, and lists the records that undoing it would change.
pub fn of_one(nodes: [Text], catalog: Catalog, name: OperationName) -> Text {
  at = catalog.bulk_edits.find_where(bulk => bulk.stamp.name() == name)
    else panic("the catalog has this edit")
  differences = preview.differences(catalog, at)
  summary = unicode.format_table(summary_rows(nodes, catalog, at, differences.size), [])
  if differences.is_empty() { return summary }
  var rows: List<List<Text>> = [["record", "now", "if undone"]]
  for each in differences {
    rows.push([report.record_title(nodes, each.record), quoted(each.now), quoted(each.if_undone)])
  }

  summary + unicode.format_table(rows, [])
}

// `count` is how many records undoing the edit would change.
fn summary_rows(nodes: [Text], catalog: Catalog, at: Size, count: Size) -> List<List<Text>> {
  bulk = catalog.bulk_edits[at]
  effect = describe_undo(nodes, catalog, bulk.stamp)
    else "undoing it would change {count.with_noun("record", "records")}"
  [
    [report.operation_title(nodes, bulk.stamp.name()), describe_bulk_edit(bulk.body)],
    ["", "  {effect}"],
  ]
}

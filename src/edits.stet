// Prints a catalog's bulk edits, with what undoing each would change. `nodes` always holds the
// nodes' names.
import unicode
import ./catalog { Catalog }
import ./counts
import ./operation { OperationName }
import ./preview
import ./wording { operation_title, quoted, record_title }

pub fn of_all(nodes: [Text], catalog: Catalog) -> Text {
  if catalog.bulk_edits.is_empty() { return "no bulk edits\n" }
  var rows = List<List<Text>>()
  for at, count in counts.of_every_edit(catalog) {
    add_summary(edit rows, nodes, catalog, at, count)
  }

  unicode.format_table(rows, [])
}

// Describes one of the catalog's bulk edits, and lists the records that undoing it would change.
pub fn of_one(nodes: [Text], catalog: Catalog, name: OperationName) -> Text {
  at = catalog.bulk_edits.find_where(bulk => bulk.stamp.name() == name)
    else panic("the catalog has this edit")
  differences = preview.differences(catalog, at)
  var summary = List<List<Text>>()
  add_summary(edit summary, nodes, catalog, at, differences.size)
  if differences.is_empty() { return unicode.format_table(summary, []) }
  var rows: List<List<Text>> = [["record", "now", "if undone"]]
  for each in differences {
    rows.push([record_title(nodes, each.record), quoted(each.now), quoted(each.if_undone)])
  }

  unicode.format_table(summary, []) + unicode.format_table(rows, [])
}

// `count` is how many records undoing the edit would change.
fn add_summary(
  edit rows: List<List<Text>>,
  nodes: [Text],
  catalog: Catalog,
  at: Size,
  count: Size,
) {
  bulk = catalog.bulk_edits[at]
  effect = if catalog.undos.first_of(bulk.stamp) is some(undo) {
    wording.undone_by(nodes, undo)
  } else {
    "undoing it would change {count.with_noun("record", "records")}"
  }

  wording.add_bulk_edit_rows(
    edit rows,
    operation_title(nodes, bulk.stamp.name()),
    bulk.body,
    effect,
  )
}

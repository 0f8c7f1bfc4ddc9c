// Prints a catalog as a table. `nodes` always holds the nodes' names.
import unicode
import ./catalog { Catalog }
import ./wording { record_title }

// Has a row for each record, and a column for each field that any record has.
pub fn catalog_table(nodes: [Text], catalog: Catalog) -> Text {
  var columns = Set<Text>(), rows = List<List<Text>>()
  for name in catalog.names() {
    record = catalog.record(name) else panic("a listed record exists")
    for field, _ in record.fields { columns.add(field) }
    var row: List<Text> = [record_title(nodes, name)]
    for field in columns { row.push(record.text(field)) }
    rows.push(row)
  }

  if rows.is_empty() { return "no records\n" }
  var heading: List<Text> = ["record"]
  heading.append(columns.keys())
  rows.insert(0, heading)
  unicode.format_table(rows, [])
}

// Works out what undoing a bulk edit would change. Nobody has seen an undo that's yet to be made,
// so it can't change which edits reach a record, and only the edit's own field has to be replayed.
import ./bulk { BulkEdit }
import ./catalog { Catalog }
import ./lasting { Exposure }
import ./operation { RecordName, Stamped }
import ./record { Record }

// A record whose text would change, in the edit's field.
pub data Difference { record: RecordName, now: Text, if_undone: Text }

// All that a field's text rests on: what was last typed into it, and the standing bulk edits that
// have reached it since. Those are given by their positions in the catalog's list.
data Chain { typed: Text, edits: List<Size> }

// Lists the records in the catalog's order. `undone` is the position of a bulk edit.
pub fn differences(catalog: Catalog, undone: Size) -> List<Difference> {
  require undone < catalog.bulk_edits.size

  field = catalog.bulk_edits[undone].body.field
  others = standing_edits(catalog, field).filter(at => at != undone)
  var found = List<Difference>()
  for name in catalog.names() {
    record = catalog.record(name) else panic("a listed record exists")
    now = record.text(field)
    if_undone = chain_of(record, field, others, catalog.bulk_edits).text(catalog.bulk_edits)
    if now != if_undone { found.push(Difference { record: name, now, if_undone }) }
  }

  found
}

// Returns how many records undoing each bulk edit would change. Records with the same chain are
// only worked out once.
pub fn counts(catalog: Catalog) -> List<Size> {
  var counts = List.filled(catalog.bulk_edits.size, Size(0)), exposures = Map<Size, Exposure>()
  for chain, record_count in chains(catalog) {
    for at in chain.decisive_edits(catalog.bulk_edits, edit exposures) {
      counts[at] += record_count
    }
  }

  counts
}

// Returns how many records have each chain.
fn chains(catalog: Catalog) -> Map<Chain, Int> {
  var standing = Map<Text, List<Size>>(), chains = Map<Chain, Int>()
  for bulk in catalog.bulk_edits {
    _ = standing.get_or_insert_by(bulk.body.field, () => standing_edits(catalog, bulk.body.field))
  }

  for name in catalog.names() {
    record = catalog.record(name) else panic("a listed record exists")
    for field, edits in standing {
      chain = chain_of(record, field, edits, catalog.bulk_edits)
      if not chain.edits.is_empty() { chains.increment(chain) }
    }
  }

  chains
}

// Returns the positions of the field's bulk edits that aren't undone.
fn standing_edits(catalog: Catalog, field: Str) -> List<Size> {
  var positions = List<Size>()
  for at, bulk in catalog.bulk_edits {
    if bulk.body.field == field and not catalog.undos.has_undone(bulk.stamp) { positions.push(at) }
  }

  positions
}

// Only the edits in `standing` are considered.
fn chain_of(record: Record, name: Str, standing: [Size], bulk_edits: [Stamped<BulkEdit>]) -> Chain {
  reached = standing.filter(at => record.outcomes[at].is_reached())
  field = record.fields.get(name) else return Chain { typed: "", edits: reached }
  correction = field.corrections.last() else return Chain { typed: field.entered, edits: reached }
  since = reached.filter(at => bulk_edits[at].stamp.has_seen(correction.stamp))
  Chain { typed: correction.text, edits: since }
}

fn Chain.text(self, bulk_edits: [Stamped<BulkEdit>]) -> Text {
  var text = @typed
  for at in @edits {
    if bulk_edits[at].body.change.applied_to(text) is some(changed) { text = changed }
  }

  text
}

// Returns each edit without which the chain would end in another text. `exposures` keeps those that
// have been worked out, by the edit's position.
fn Chain.decisive_edits(
  self,
  bulk_edits: [Stamped<BulkEdit>],
  edit exposures: Map<Size, Exposure>,
) -> List<Size> {
  var texts: List<Text> = [@typed]  // What each edit finds, and then the final text.
  for step, at in @edits {
    texts.push(bulk_edits[at].body.change.applied_to(texts[step]) else texts[step])
  }

  last_set = @edits.find_last_where(at => bulk_edits[at].body.change is :set(_)) else 0
  var decisive = List<Size>()
  for step, at in @edits {
    if step < last_set or texts[step] == texts[step + 1] { continue }
    bulk = bulk_edits[at].body
    exposure = exposures.get_or_insert_by(at, () => Exposure(bulk, bulk_edits[at + 1..]))
    if exposure.is_sure_to_last(bulk.change, texts[@edits.size])
        or not rejoins(texts[step], @edits[step + 1..], texts[step + 1..], bulk_edits) {
      decisive.push(at)
    }
  }

  decisive
}

// Returns whether the edits end in the same text from `start` as they really did. `texts` has what
// each really found, and then the final text. Once the two agree, the rest needn't be replayed.
fn rejoins(start: Str, edits: [Size], texts: [Text], bulk_edits: [Stamped<BulkEdit>]) -> Bool {
  var text: Text = start
  for step, at in edits {
    if text == texts[step] { return true }
    if bulk_edits[at].body.change.applied_to(text) is some(changed) { text = changed }
  }

  text == texts[edits.size]
}

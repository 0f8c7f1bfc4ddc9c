// Counts the records that undoing each bulk edit would change.
import ./bulk { BulkEdit }
import ./catalog { Catalog }
import ./operation { Stamped }
import ./preview { Chain, chain_of, standing_edits }
import ./shortcuts/exposure { Exposure }
import ./shortcuts/footprints { Footprints }

// Comparing two edits takes about as long as checking one against this many places in a text.
const places_per_comparison = 50

// Returns how many records undoing each bulk edit would change. Records with the same chain are
// only worked out once.
pub fn of_every_edit(catalog: Catalog) -> List<Size> {
  var counts = List.filled(catalog.bulk_edits.size, Size(0))
  var exposures = List<Exposure?>.filled(catalog.bulk_edits.size, none)
  record_counts = chains(catalog)

  // Comparing every two edits beforehand saves following footprints, but only pays for much text.
  text_size = record_counts.map((chain, _) => chain.typed.size).sum(size => Int(size))
  if text_size >= places_per_comparison * catalog.bulk_edits.size {
    for at in 0..exposures.size { _ = exposure_of(at, catalog.bulk_edits, edit exposures) }
  }

  for chain, record_count in record_counts {
    for at in decisive_edits(chain, catalog.bulk_edits, edit exposures) {
      counts[at] += record_count
    }
  }

  counts
}

// Returns how many records have each chain.
fn chains(catalog: Catalog) -> Map<Chain, Int> {
  var standing = Map<Text, List<Size>>(), chains = Map<Chain, Int>()
  for bulk in catalog.bulk_edits {
    _ = standing.get_or_insert_by(bulk.body.field, () => standing_edits(catalog, bulk.body.field))
  }

  for name in catalog.names() {
    record = catalog.record(name) else panic("a listed record exists")
    for field, edits in standing {
      chain = chain_of(record, field, edits, catalog.bulk_edits)
      if not chain.edits.is_empty() { chains.increment(chain) }
    }
  }

  chains
}

// Returns each edit without which the chain would end in another text. `exposures` keeps those that
// have been worked out, by the edit's position. An edit is only left out in a replay if neither its
// footprint nor its exposure shows that it lasts.
fn decisive_edits(
  chain: Chain,
  bulk_edits: [Stamped<BulkEdit>],
  edit exposures: [Exposure?],
) -> List<Size> {
  // These are what each edit finds, and then the final text.
  var texts: List<Frozen<Text>> = [Frozen.of(chain.typed)]
  var footprints = Footprints()
  for step, at in chain.edits {
    change = bulk_edits[at].body.change
    is_likely_to_last = exposures[at] is some(exposure) and exposure.is_likely_to_last(change)
    changed = footprints.apply(step, change, texts[step], is_followed: not is_likely_to_last)
    texts.push(if take changed is some(text) { Frozen.of(text) } else { texts[step] })
  }

  last_set = chain.edits.find_last_where(at => bulk_edits[at].body.change is :set(_)) else 0
  undisturbed = footprints.lasting_steps()
  var decisive = List<Size>()
  for step, at in chain.edits {
    if step < last_set or texts[step] == texts[step + 1] { continue }
    if undisturbed.has(step)
        or exposure_of(at, bulk_edits, edit exposures)
          .is_sure_to_last(bulk_edits[at].body.change, texts[chain.edits.size])
        or not rejoins(texts[step], chain.edits[step + 1..], texts[step + 1..], bulk_edits) {
      decisive.push(at)
    }
  }

  decisive
}

fn exposure_of(at: Size, bulk_edits: [Stamped<BulkEdit>], edit exposures: [Exposure?]) -> Exposure {
  exposure = exposures[at] else Exposure(bulk_edits[at].body, bulk_edits[at + 1..])
  exposures[at] = exposure
  exposure
}

// Returns whether the edits end in the same text from `start` as they really did. `texts` has what
// each really found, and then the final text. Once the two agree, the rest needn't be replayed.
fn rejoins(
  start: Str,
  edits: [Size],
  texts: [Frozen<Text>],
  bulk_edits: [Stamped<BulkEdit>],
) -> Bool {
  var text: Text = start
  for step, at in edits {
    if text == texts[step].value { return true }
    if bulk_edits[at].body.change.applied_to(text) is some(changed) { text = changed }
  }

  text == texts[edits.size].value
}

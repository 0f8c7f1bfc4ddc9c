// Counts the records that undoing each bulk edit would change. The counts are the sizes of
// preview.stet's lists, but take shortcuts, and are tested and not proved.
//
// A field's text rests on its chain alone, so records with the same chain are worked out once. An
// edit is decisive if the chain would end in another text without it. Replaying a chain of 100
// edits without each in turn takes 5,000 steps, so `Counter.is_decisive` has four ways to tell. It
// takes the first that applies, and each is exact when it does.
//
// 1. No, if the edit left the text as it was, or a later `set` overwrote it. Either way, all that
//    follows is the same without it.
// 2. Yes, by its footprints, if in this text no later replacement looked at a place that it
//    changed, or would have without it. They then do the same around those places, so the
//    difference stays.
// 3. Yes, by its exposure, which compares it with the later replacements themselves. If they can't
//    overlap either of its texts, the difference stays, as in 2. If they can't alter the text that
//    it replaced, and none of that is left at the end, then some would be left without it.
// 4. Otherwise, by replaying the later edits without it. That stops if the text rejoins the real
//    one, since the rest is then the same.
//
// Footprints are followed afresh in each chain, while an exposure is worked out once and serves
// them all. So if there's much text, the exposures come first, and an edit that its exposure will
// probably settle isn't followed. A wrong guess there only costs time, as it falls through to 4.
import ./bulk { BulkEdit }
import ./catalog { Catalog }
import ./operation { Stamped }
import ./preview { Chain, chain_of, standing_edits }
import ./shortcuts/exposure { Exposures }
import ./shortcuts/footprints { Footprints }

// Comparing two edits takes about as long as checking one against this many places in a text.
const places_per_comparison = 50

type Counter { bulk_edits: [Stamped<BulkEdit>], exposures: Exposures }

// What happened in one chain. A step is a position in its list of edits.
data Replay {
  edits: [Size],
  texts: List<Frozen<Text>>,  // What each step found, and then the final text.
  last_set: Size,             // The last step that's a `set`, or 0 if there's none.
  undisturbed: Set<Size>,     // The steps whose footprints no later step looked at.
}

// Returns a count for each of the catalog's bulk edits.
pub fn of_every_edit(catalog: Catalog) -> List<Size> {
  record_counts = chains(catalog)
  var counter = Counter { bulk_edits: catalog.bulk_edits, exposures: Exposures(catalog.bulk_edits) }
  text_size = record_counts.map((chain, _) => chain.typed.size).sum(size => Int(size))
  if text_size >= places_per_comparison * catalog.bulk_edits.size {
    counter.exposures.work_out_all()
  }

  var counts = List.filled(catalog.bulk_edits.size, Size(0))
  for chain, record_count in record_counts {
    replay = counter.replay(chain)
    for step, at in chain.edits {
      if counter.is_decisive(replay, step) { counts[at] += record_count }
    }
  }

  counts
}

// Returns how many records have each chain.
fn chains(catalog: Catalog) -> Map<Chain, Int> {
  var standing = Map<Text, List<Size>>(), chains = Map<Chain, Int>()
  for bulk in catalog.bulk_edits {
    _ = standing.get_or_insert_by(bulk.body.field, () => standing_edits(catalog, bulk.body.field))
  }

  for name in catalog.names() {
    record = catalog.record(name) else panic("a listed record exists")
    for field, edits in standing {
      chain = chain_of(record, field, edits, catalog.bulk_edits)
      if not chain.edits.is_empty() { chains.increment(chain) }
    }
  }

  chains
}

fn Counter.replay(self, chain: read Chain) -> Replay {
  from chain

  var texts: List<Frozen<Text>> = [Frozen.of(chain.typed)]
  var footprints = Footprints()
  for step, at in chain.edits {
    change = @bulk_edits[at].body.change
    changed = footprints.apply(step, change, texts[step], is_followed: @needs_footprints(at))
    texts.push(if take changed is some(text) { Frozen.of(text) } else { texts[step] })
  }

  last_set = chain.edits.find_last_where(at => @bulk_edits[at].body.change is :set(_)) else 0
  Replay { edits: chain.edits, texts, last_set, undisturbed: footprints.undisturbed_steps() }
}

// This only affects speed.
fn Counter.needs_footprints(self, at: Size) -> Bool { not @exposures.will_probably_settle(at) }

// Tries the four ways at the top of this file, in that order.
fn Counter.is_decisive(edit self, replay: Replay, step: Size) -> Bool {
  if step < replay.last_set or replay.texts[step] == replay.texts[step + 1] { return false }
  if replay.undisturbed.has(step) { return true }
  if @exposures.is_sure_to_last(replay.edits[step], replay.final_text()) { return true }
  not @rejoins_without(replay, step)
}

// Returns whether the chain ends in the same text without this step.
fn Counter.rejoins_without(self, replay: Replay, left_out: Size) -> Bool {
  var text: Text = replay.texts[left_out].value
  for step in left_out + 1..replay.edits.size {
    if text == replay.texts[step].value { return true }
    change = @bulk_edits[replay.edits[step]].body.change
    if change.applied_to(text) is some(changed) { text = changed }
  }

  text == replay.final_text()
}

fn Replay.final_text(self) -> Str { @texts[@edits.size].value }

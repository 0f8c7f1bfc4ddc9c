// One of counts.stet's shortcuts. It compares a replacement with the later ones in its field, to
// tell when its effect is sure to last. Unlike footprints.stet, it goes by what could overlap in
// any text, so one answer serves every record.
import ../bulk { BulkEdit, Change }
import ../operation { Stamped }
import ./ends { common_ends }

// The exposure of each bulk edit, by its position. Each is worked out when it's first needed.
pub type Exposures { bulk_edits: [Stamped<BulkEdit>], known: List<Exposure?> }

// What the later replacements in the same field could do to a replacement's two texts.
data Exposure { can_alter_outdated: Bool = false, can_see_either: Bool = false }

pub fn Exposures.new(bulk_edits: [Stamped<BulkEdit>]) -> Exposures {
  Exposures { bulk_edits, known: List<Exposure?>.filled(bulk_edits.size, none) }
}

pub fn Exposures.work_out_all(edit self) {
  for at in 0..@bulk_edits.size { _ = @of(at) }
}

// Returns true only if the field would end in another text without this edit. The edit must have
// altered the text, and only replacements may follow it.
pub fn Exposures.is_sure_to_last(edit self, at: Size, final_text: Str) -> Bool {
  @of(at).is_sure_to_last(@bulk_edits[at].body.change, final_text)
}

// Guesses what `is_sure_to_last` will say, before the final text is known, by taking that to be the
// replacement's own new text. It's false if the exposure hasn't been worked out.
pub fn Exposures.will_probably_settle(self, at: Size) -> Bool {
  change = @bulk_edits[at].body.change
  @known[at] is some(exposure)
    and change is :replace(_, current)
    and exposure.is_sure_to_last(change, current)
}

fn Exposures.of(edit self, at: Size) -> Exposure {
  exposure = @known[at] else Exposure(@bulk_edits[at].body, @bulk_edits[at + 1..])
  @known[at] = exposure
  exposure
}

fn Exposure.new(bulk: BulkEdit, later: [Stamped<BulkEdit>]) -> Exposure {
  exposed = Exposure { can_alter_outdated: true, can_see_either: true }
  :replace(outdated, current) = bulk.change else return exposed
  var exposure = Exposure {}
  for each in later {
    if each.body.field != bulk.field { continue }
    :replace(from, to) = each.body.change else continue
    if can_alter(from, to, outdated) { return exposed }
    if can_see(from, to, outdated) or can_see(from, to, current) { exposure.can_see_either = true }
  }

  exposure
}

fn Exposure.is_sure_to_last(self, change: Change, final_text: Str) -> Bool {
  :replace(outdated, _) = change else return false
  not @can_see_either or not @can_alter_outdated and not final_text.contains(outdated)
}

// A replacement that lengthens a name also looks for the current one, to leave that alone.
fn can_see(from: [u8], to: [u8], text: [u8]) -> Bool {
  can_overlap(from, text) or to.contains(from) and can_overlap(to, text)
}

// Returns whether replacing `from` with `to` could break up an occurrence of `text`.
fn can_alter(from: [u8], to: [u8], text: [u8]) -> Bool {
  (head, tail) = common_ends(from, to)
  any start in 1 + tail - from.size..text.size - head { agrees_at(from, start, text) }
}

// Returns whether an occurrence of `sought` could include part of `text`, or span it if it's empty.
fn can_overlap(sought: [u8], text: [u8]) -> Bool {
  any start in 1 - sought.size..text.size { agrees_at(sought, start, text) }
}

// `start` is where `sought` would begin, which may be before `text` does.
fn agrees_at(sought: [u8], start: Int, text: [u8]) -> Bool {
  every at in max(start, 0)..min(start + sought.size, text.size) { sought[at - start] == text[at] }
}

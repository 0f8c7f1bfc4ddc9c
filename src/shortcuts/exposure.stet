// Tells when a replacement's effect is sure to last, whatever the later replacements find. Without
// this, a record that 100 replacements changed would take 5,000 steps to try leaving each one out.
import ../bulk { BulkEdit, Change }
import ../operation { Stamped }

// What the later replacements in the same field could do to a replacement's two texts.
pub data Exposure { can_alter_outdated: Bool = false, can_see_either: Bool = false }

pub fn Exposure.new(bulk: BulkEdit, later: [Stamped<BulkEdit>]) -> Exposure {
  exposed = Exposure { can_alter_outdated: true, can_see_either: true }
  :replace(outdated, current) = bulk.change else return exposed
  var exposure = Exposure {}
  for each in later {
    if each.body.field != bulk.field { continue }
    :replace(from, to) = each.body.change else continue
    if can_alter(from, to, outdated) { return exposed }
    if can_see(from, to, outdated) or can_see(from, to, current) { exposure.can_see_either = true }
  }

  exposure
}

// Returns true only if the field would end in another text without this change. The change must
// have altered the text, and only replacements may follow it.
//
// If those can't see either text, they do just the same around both, and so the difference stays.
// If they can't alter the outdated one, it would still be there at the end.
pub fn Exposure.is_sure_to_last(self, change: Change, final_text: Str) -> Bool {
  :replace(outdated, _) = change else return false
  not @can_see_either or not @can_alter_outdated and not final_text.contains(outdated)
}

// Returns what `is_sure_to_last` will probably say, before the final text is known.
pub fn Exposure.is_likely_to_last(self, change: Change) -> Bool {
  change is :replace(_, current) and @is_sure_to_last(change, current)
}

// A replacement that lengthens a name also looks for the current one, to leave that alone.
fn can_see(from: [u8], to: [u8], text: [u8]) -> Bool {
  can_overlap(from, text) or to.contains(from) and can_overlap(to, text)
}

// A replacement doesn't alter what both its texts start or end with, such as the spaces around a
// word.
fn can_alter(from: [u8], to: [u8], text: [u8]) -> Bool {
  shorter = min(from.size, to.size)
  var head = 0, tail = 0
  while head < shorter and from[head] == to[head] { head += 1 }
  while head + tail < shorter and from[from.size - 1 - tail] == to[to.size - 1 - tail] { tail += 1 }

  any start in 1 + tail - from.size..text.size - head { agrees_at(from, start, text) }
}

// Returns whether an occurrence of `sought` could include part of `text`, or span it if it's empty.
fn can_overlap(sought: [u8], text: [u8]) -> Bool {
  any start in 1 - sought.size..text.size { agrees_at(sought, start, text) }
}

// `start` is where `sought` would begin, which may be before `text` does.
fn agrees_at(sought: [u8], start: Int, text: [u8]) -> Bool {
  every at in max(start, 0)..min(start + sought.size, text.size) { sought[at - start] == text[at] }
}

// Tells when a replacement's effect is sure to last, whatever the later replacements find. Without
// this, a record that 100 replacements changed would take 5,000 steps to try leaving each one out.
import ./bulk { BulkEdit, Change }
import ./operation { Stamped }

// Whether a later replacement in the same field could touch each of a replacement's two texts.
pub data Exposure { of_outdated: Bool, of_current: Bool }

pub fn Exposure.new(bulk: BulkEdit, later: [Stamped<BulkEdit>]) -> Exposure {
  :replace(outdated, current) = bulk.change
    else return Exposure { of_outdated: true, of_current: true }
  Exposure {
    of_outdated: is_exposed(outdated, bulk.field, later),
    of_current: is_exposed(current, bulk.field, later),
  }
}

// Returns true only if the field would end in another text without this change. The change must
// have altered the text, and only replacements may follow it.
//
// Without it, the outdated text would stay to the end. That makes a difference if `final_text`
// lacks it. It also does if the current text stayed to the end, as the later replacements would
// then do just the same around either of them.
pub fn Exposure.is_sure_to_last(self, change: Change, final_text: Str) -> Bool {
  change is :replace(outdated, _)
    and not @of_outdated
    and (not @of_current or not final_text.contains(outdated))
}

fn is_exposed(text: Str, field: Str, later: [Stamped<BulkEdit>]) -> Bool {
  later.any(each => {
    :replace(outdated, current) = each.body.change else return false

    // A replacement that lengthens a name also looks for the current one, to leave that alone.
    each.body.field == field
      and (can_overlap(outdated, text) or current.contains(outdated) and can_overlap(current, text))
  })
}

// Returns whether an occurrence of `sought` could include part of `text`, or span it if it's empty.
fn can_overlap(sought: [u8], text: [u8]) -> Bool {
  any start in 1 - sought.size..text.size {
    every at in max(start, 0)..min(start + sought.size, text.size) {
      sought[at - start] == text[at]
    }
  }
}

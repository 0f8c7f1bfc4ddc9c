// Works out what one field of one record holds without the bulk edits that someone hadn't seen.
import ./bulk { BulkEdit }
import ./field { Field, Write }
import ./operation { Stamp, Stamped }

// The bulk edits that have reached the field, in the agreed order. That includes a replacement that
// found nothing to change, since it might have without an edit that went before it.
pub type History { pub readonly edits: List<read Stamped<BulkEdit>> = [] }

pub fn History.new() -> History { History {} }

pub fn History.add(edit self, bulk: read Stamped<BulkEdit>) {
  from bulk

  @edits.push(bulk)
}

// Returns the text that the bulk edit with this stamp is judged on.
pub fn History.judged_text(self, field: Field, viewer: Stamp) -> Text {
  var last: Write? = none
  for bulk in @edits {
    if viewer.has_seen(bulk.stamp)
        and bulk.body.change.applied_to(field.text_for(bulk.stamp, last)) is some(text) {
      last = Write { stamp: bulk.stamp, text }
    }
  }

  field.text_for(viewer, last)
}

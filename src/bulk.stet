// What a bulk edit says: which records it's for, and what it does to one of their fields.
import ./rules

// A bulk edit is for the records that pass every test in `condition`.
pub data BulkEdit { condition: List<Test>, field: Text, change: Change }

pub data Test { field: Text, comparison: Comparison, text: Text }

pub table Comparison | symbol: Str {
  equals             | "="
  contains           | "~"
}

pub type Change = set(Text) | replace(outdated: Text, current: Text)

pub fn Test.accepts(self, text: Str) -> Bool {
  claim result == rules.passes(self, text)

  match @comparison {
    :equals => text == @text
    :contains => text.contains(@text)
  }
}

// Returns a copy of the text if it fails the test.
pub fn Test.mismatch(self, text: Str) -> Text? {
  if @accepts(text) { none } else { text }
}

// Returns the field's new text, or none if there's nothing in it to replace.
pub fn Change.applied_to(self, text: Str) -> Text? {
  claim result == rules.changed(self, text)

  match self {
    :set(new_text) => new_text
    :replace(outdated, _) if not text.contains(outdated) => none
    :replace(outdated, current) => {
      replaced = replace_outdated(text, outdated, current)
      if replaced == text { none } else { replaced }
    }
  }
}

// If the current name contains the outdated one, text that already has it is left alone. Otherwise
// two catalogers who each replaced "York" with "New York" would get "New New York" between them.
//
// shortcuts/footprints.stet redoes this, and must agree with it. shortcuts/exposure.stet relies on
// what it looks for.
fn replace_outdated(text: Str, outdated: Str, current: Str) -> Text {
  claim result == rules.replaced(text, outdated, current)

  if outdated.is_empty() or not current.contains(outdated) {
    return text.replace(outdated, current)
  }

  var replaced = "", done = 0
  for at in 0..text.size {
    invariant replaced.bytes
        + text.bytes[done..max(at, done)]
        + rules.lengthened_from(text, max(at, done), outdated, current)
      == rules.lengthened_from(text, 0, outdated, current)

    if at < done or not text.bytes[at..].starts_with(outdated) { continue }
    end = at + outdated.size
    if overlaps(text, at, end, current) { continue }
    replaced.add(text[done..at])
    replaced.add(current)
    done = end
  }

  replaced + text[done..]
}

// Returns whether an occurrence of `name` includes any of the bytes from `start` to `end`.
fn overlaps(text: [u8], start: Size, end: Size, name: [u8]) -> Bool {
  require end <= text.size

  claim result == rules.overlaps(text, start, end, name)

  earliest = max(start - name.size + 1, 0)
  any at in earliest..end { text[at..].starts_with(name) }
}

import ./model
import ./samples { texts_of }

test "a test compares the exact text" {
  equals = Test { field: "place", comparison: :equals, text: "Bombay" }
  expect equals.accepts("Bombay")
  expect not equals.accepts(each("bombay", "Bombay, India", ""))

  contains = Test { ..equals, comparison: :contains }
  expect contains.accepts(each("Bombay", "near Bombay, India"))
  expect not contains.accepts(each("bombay", "Bomb", ""))
}

test "set overwrites any text" {
  expect Change.set("Mumbai").applied_to(each("Bombay", "")) == "Mumbai"
}

test "replace changes every occurrence, and needs one" {
  rename = Change.replace("Bombay", "Mumbai")
  expect rename.applied_to("Bombay Fort, Bombay") == "Mumbai Fort, Mumbai"
  expect rename.applied_to(each("Poona", "")) is none
  expect Change.replace("Old ", "").applied_to("Old Goa") == "Goa"
  expect Change.replace("New York", "York").applied_to("New York") == "York"
}

test "replace doesn't lengthen a name that's already current" {
  rename = Change.replace("York", "New York")
  expect rename.applied_to("York and New York") == "New York and New York"
  expect rename.applied_to("New York") is none
  expect Change.replace("京", "東京").applied_to("京都, 東京, 京") == "東京都, 東京, 東京"
}

// With two letters, names overlap themselves and each other in every way.
const two_letters: [Str] = ["a", "b"]

test "replace agrees with the model on every short text" {
  texts = texts_of(two_letters, 6)
  for outdated in texts_of(two_letters, 2)[1..] {
    for current in texts_of(two_letters, 3) {
      rename = Change.replace(outdated, current)
      for text in texts {
        expect rename.applied_to(text) == model.replaced(text, outdated, current)
      }
    }
  }
}

test "lengthening any name leaves the current one alone, and twice is the same as once" {
  texts = texts_of(two_letters, 7)
  for outdated in texts_of(two_letters, 3)[1..] {
    for current in texts_of(two_letters, 4).filter(name => name.contains(outdated)) {
      rename = Change.replace(outdated, current)
      for text in texts {
        once = rename.applied_to(text) else text
        expect rename.applied_to(once) is none
        expect once.contains(current) == text.contains(outdated)
        if is_made_of(current, text) { expect once == text }
      }
    }
  }
}

// Returns whether each letter of the text is part of some occurrence of the name.
fn is_made_of(name: Str, text: Str) -> Bool {
  every at in 0..text.size {
    any start in 0..=at { at < start + name.size and text[start..].starts_with(name) }
  }
}

type Piece = new | york | shire | space

test "however a text is made up, replacing York with New York twice is the same as once" (
  pieces: List<Piece>,
) {
  text = pieces.map(piece => ["New", "York", "shire", " "][Int(piece)]).join("")
  rename = Change.replace("York", each("New York", "Yorkshire"))
  once = rename.applied_to(text) else text
  expect rename.applied_to(once) is none
  expect once.count("York") == text.count("York")
  expect once.count("New New York") == text.count("New New York")
}

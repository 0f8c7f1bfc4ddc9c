import random
import ../model { replayed }
import ../samples { letters, texts_of }

// Also expects each change to give its usual result.
fn lasting(start: Str, changes: [Change], unfollowed: Size? = none) -> List<Size> {
  var footprints = Footprints(), text: Text = start
  for step, change in changes {
    changed = footprints.apply(step, change, text, is_followed: step != unfollowed)
    expect changed == change.applied_to(text)
    text = changed else text
  }

  footprints.undisturbed_steps().keys().sorted()
}

test "a replacement gives just the text that bulk.stet's does, on every short text" {
  texts = texts_of(["a", "b"], 6)
  for outdated in texts_of(["a", "b"], 3) {
    for current in texts_of(["a", "b"], 4) {
      for text in texts { _ = lasting(text, [:replace(outdated, current)]) }
    }
  }
}

test "names that could overlap last if they don't in this text" {
  renames: List<Change> = [:replace("Siam", "Thailand"), :replace("mat", "rug")]
  expect lasting("Siam mat", renames) == [0, 1]
  expect lasting("Siamat mat", renames) == [1]
}

test "a step may not last if a later one would act without it, where the text has since changed" {
  expect lasting("ac", [:replace("a", "x"), :replace("c", "b"), :replace("ab", "xb")]) == [1]
  expect lasting("a-a", [:replace("a", ""), :replace("-", ""), :replace("aa", "")]) == [1]
}

// Returns a replacement that would make up for a missing step, which is rare by chance.
fn making_up(edit rng: random.Rng, without: [Char], real: [Char]) -> Change {
  shorter = min(without.size, real.size)
  var head = 0, tail = 0
  while head < shorter and without[head] == real[head] and rng.below(8) > 0 { head += 1 }
  while head + tail < shorter
      and without[without.size - 1 - tail] == real[real.size - 1 - tail]
      and rng.below(8) > 0 {
    tail += 1
  }

  var sides = [without, real].map(side => side[head..side.size - tail].map(c => "{c}").join(""))
  rng.shuffle(edit sides)
  :replace(sides[0], sides[1])
}

test "without a step that's said to last, the text always ends differently" (seed: u64) {
  var rng = random.new(seed)
  for _ in 0..100 {
    alphabet = "abéè!".char_list()[..2 + rng.below(4)]
    start = letters(edit rng, alphabet, rng.below(12))
    var changes = List<Change>()
    for done in 0..2 + rng.below(5) {
      outdated = letters(edit rng, alphabet, 1 + rng.below(2))
      other = letters(edit rng, alphabet, rng.below(3))
      changes.push(match rng.below(16) {
        0 => :set(other)
        1 => :replace(outdated, outdated + other)
        2 => :replace(outdated, other + outdated)
        3..=8 if done > 0 => {
          missing = rng.below(done)
          without = replayed(start, changes[..missing] + changes[missing + 1..])
          making_up(edit rng, without.char_list(), replayed(start, changes).char_list())
        }
        else => :replace(outdated, other)
      })
    }

    for step in lasting(start, changes, unfollowed: rng.below(12)) {
      expect replayed(start, changes[..step] + changes[step + 1..]) != replayed(start, changes)
    }
  }
}

// This is what keeps `edits` quick.
test "every replacement lasts if none finds or alters another's text" (seed: u64) {
  var rng = random.new(seed)
  alphabet = ["ab", "aeinorst", "αβγ"][rng.below(3)].char_list()
  words = Set.of(List.filled_by(20, _ => letters(edit rng, alphabet, 6))).keys()
  terms = if rng.below(2) == 0 { words } else { words.map(word => "{words[0]}-{word}") }
  text = " "
    + List.filled_by(12, _ => terms[rng.below(terms.size)]).join([" ", " and the "][rng.below(2)])
    + " "
  changes = List.filled_by(terms.size, number => {
    term = terms[number]
    current = ["{term} ({number})", "{number}: {term}", "W{number}X", ""][rng.below(4)]
    Change.replace(term, current)
  })

  expect lasting(text, changes)
    == List.filled_by(terms.size, step => step).filter(step => text.contains(terms[step]))
}

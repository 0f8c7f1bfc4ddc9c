import random
import ./bulk { Change, Test }
import ./log { OperationLog }
import ./model { replayed }
import ./operation { Action, Entry, FieldText, Operation }
import ./samples { letters }

// With so few letters, replacements often overlap, and often don't.
const alphabet: List<Char> = ['a', 'b', 'c', 'd', 'e']

fn random_change(edit rng: random.Rng) -> Change {
  outdated = letters(edit rng, alphabet, 1 + rng.below(2))
  other = letters(edit rng, alphabet, rng.below(3))
  match rng.below(12) {
    0 => :set(outdated + other)
    1 | 2 => :replace(outdated, outdated + other)
    3 | 4 => :replace(outdated, other + outdated)
    5 | 6 => {
      (head, tail) =
        (letters(edit rng, alphabet, rng.below(2)), letters(edit rng, alphabet, rng.below(2)))
      :replace(head + outdated + tail, head + other + tail)
    }
    else => :replace(outdated, other)
  }
}

fn catalog_of(texts: [Text], changes: [Change]) -> Catalog {
  var actions = List<Action>(), log = OperationLog(1)
  for index, text in texts {
    actions.push(:enter(Entry { label: "r{index}", fields: [FieldText { field: "t", text }] }))
  }

  for change in changes {
    actions.push(:bulk(BulkEdit { condition: [], field: "t", change }))
  }

  for action in actions { log.add(Operation { stamp: log.next_stamp(0), action }) }

  Catalog(log)
}

fn expect_plain_counts(texts: [Text], changes: [Change]) {
  for at, count in of_every_edit(catalog_of(texts, changes)) {
    others = changes[..at] + changes[at + 1..]
    expect count == texts.count(text => replayed(text, changes) != replayed(text, others))
  }
}

test "the counts are those that replaying every text without each edit gives" (seed: u64) {
  var rng = random.new(seed)
  for _ in 0..10 {
    texts = List.filled_by(30, _ => letters(edit rng, alphabet, rng.below(7)))
    expect_plain_counts(texts, List.filled_by(2 + rng.below(4), _ => random_change(edit rng)))
  }
}

test "the counts are exact with little text or much, which take different shortcuts" (seed: u64) {
  var rng = random.new(seed)
  for _ in 0..10 {
    texts = List.filled_by(
      [3, 2 * places_per_comparison][rng.below(2)],
      _ => letters(edit rng, alphabet, rng.below(20)),
    )
    expect_plain_counts(texts, List.filled_by(4 + rng.below(6), _ => random_change(edit rng)))
  }
}

test "a replacement doesn't count where later ones make up for it" {
  expect of_every_edit(catalog_of(["Siam"], [:replace("Siam", "Goa"), :replace("Goa", "Siam")]))
    == [0, 1]
  expect of_every_edit(catalog_of(["Siam"], [:replace("Siam", "Goa"), :set("Poona")])) == [0, 1]
  expect of_every_edit(catalog_of(["ab"], [:replace("a", "c"), :replace("ab", "cb")])) == [0, 0]

  // The second replacement finds neither of the first one's texts, but only acts without it.
  expect of_every_edit(catalog_of(["xb"], [:replace("x", "xa"), :replace("b", "ab")])) == [0, 0]
}

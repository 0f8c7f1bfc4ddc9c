// One of counts.stet's shortcuts. It follows the places that each replacement changed in one text,
// as the later ones act on it. A step is undisturbed if nothing that those look for overlaps its
// places, either as they are or as they would be without it. Unlike exposure.stet, this goes by the
// text, and not by what could overlap in some other.
import ../bulk { Change }
import ./ends { common_ends }
import ./needle { Needle, Piece }

// `places` are in the text's order, and don't overlap. A step loses all of its places once a later
// step could see any of them.
pub type Footprints { places: List<Place> }

// A step put the bytes from `start` to `end` where `removed` had been.
data Place {
  step: Size,
  start: Int,
  end: Int,
  removed: Piece,
  edges: [(u8, u8); 2] = [(0, 0); 2],  // The bytes that would meet at each end of `removed`.
}

pub fn Footprints.new() -> Footprints { Footprints { places: [] } }

// Returns steps without which the text would now be different. There may be others.
pub fn Footprints.undisturbed_steps(self) -> Set<Size> { Set.of(@places.map(place => place.step)) }

// Returns what `change.applied_to(text)` does. Each call needs a step of its own, and the text that
// the last call left. A step that isn't followed keeps no places, which makes later calls quicker.
pub fn Footprints.apply(
  edit self,
  step: Size,
  change: read Change,
  text: Str,
  is_followed: Bool,
) -> Text? {
  from change

  match change {
    :set(given) => {
      @places.clear()
      given
    }
    :replace("", _) => none
    :replace(outdated, current) => {
      starts = @find_outdated(text, outdated, current)
      if starts.is_empty() { return none }
      replaced = spliced(text, starts, outdated.size, current)
      if @places.is_empty() and not is_followed { return replaced }
      @add_places(step, starts, outdated, current)
      @update_edges(step, replaced)
      if not is_followed { @places.retain(place => place.step != step) }
      replaced
    }
  }
}

// Returns the starts of the occurrences that are to be replaced. A replacement that lengthens a
// name also looks for the current one, to leave that alone.
//
// This and `spliced` redo bulk.stet's `replace_outdated`, which doesn't tell where it looked. They
// must give just the text that it does, so change all three together. A test compares them.
fn Footprints.find_outdated(edit self, text: [u8], outdated: [u8], current: [u8]) -> List<Int> {
  var starts = @look_for(outdated, text), done = 0
  if starts.is_empty() { return starts }
  spared: List<Int> = if current.contains(outdated) { @look_for(current, text) } else { [] }
  starts.retain(start => {
    end = start + outdated.size
    nearest = spared.get(spared.partition_point(at => at + current.size <= start))
    if start < done or nearest is some(at) and at < end { return false }
    done = end
    true
  })

  starts
}

// Returns the start of each occurrence, even where they overlap, and forgets each step that could
// make a difference to them.
fn Footprints.look_for(edit self, sought: [u8], text: [u8]) -> List<Int> {
  var starts = List<Int>(), seen = @steps_hiding(sought, text), done = 0
  while text[done..].find_bytes(sought) is some(skipped) {
    start = done + skipped
    for place in @places[@places.partition_point(place => place.end <= start)..] {
      if place.start >= start + sought.size { break }
      seen.add(place.step)
    }

    starts.push(start)
    done = start + 1
  }

  if not seen.is_empty() { @places.retain(place => not seen.has(place.step)) }

  starts
}

// Returns the steps without which an occurrence would overlap one of their places. It would lie
// inside what was removed there, or across one of its ends.
fn Footprints.steps_hiding(self, sought: [u8], text: [u8]) -> Set<Size> {
  needle = Needle(sought)
  var steps = Set<Size>()
  for index, place in @places {
    size = place.removed.bytes.size
    if needle.is_inside(place.removed)
        or needle.spans(place.edges[0], offset => @byte_without(text, index, offset))
        or needle.spans(place.edges[1], offset => @byte_without(text, index, size + offset)) {
      steps.add(place.step)
    }
  }

  steps
}

// Returns the byte that would be at `offset` from a place's start, had its step left that place and
// its following ones alone. An occurrence that reached an earlier one would be found from there.
fn Footprints.byte_without(self, text: [u8], index: Size, offset: Int) -> u8? {
  var at = @places[index].start + offset
  for place in @places[index..] {
    if at < place.start { break }
    if place.step != @places[index].step { continue }
    if place.removed.bytes.get(at - place.start) is some(byte) { return byte }
    at += place.end - place.start - place.removed.bytes.size
  }

  text.get(at)
}

// Adds a place for each occurrence that's replaced, and moves the others along.
fn Footprints.add_places(edit self, step: Size, starts: [Int], outdated: [u8], current: [u8]) {
  from outdated

  (head, tail) = common_ends(outdated, current)
  removed = Piece(outdated[head..outdated.size - tail])
  fresh = Place { step, start: head, end: current.size - tail, removed }
  growth = current.size - outdated.size
  var unmoved = @places.size
  @places.grow_by(starts.size, fresh)
  for earlier, start in reverse starts {
    while unmoved > 0 and @places[unmoved - 1].start > start {
      @places[unmoved + earlier] = @places[unmoved - 1].moved_by(growth * (earlier + 1))
      unmoved -= 1
    }

    @places[unmoved + earlier] = fresh.moved_by(start + growth * earlier)
  }
}

fn Place.moved_by(self, bytes: Int) -> Place {
  Place { ..self, start: @start + bytes, end: @end + bytes }
}

// An older place's edges can only have changed if it touches another place.
fn Footprints.update_edges(edit self, step: Size, text: [u8]) {
  for index in 0..@places.size {
    place = @places[index]
    if place.step == step
        or @places.get(index - 1)?.end == place.start
        or @places.get(index + 1)?.start == place.end {
      size = place.removed.bytes.size
      @places[index].edges = [@edge(text, index, 0), @edge(text, index, size)]
    }
  }
}

// Nothing spans an end of the text, so any byte will do there.
fn Footprints.edge(self, text: [u8], index: Size, offset: Int) -> (u8, u8) {
  (@byte_without(text, index, offset - 1) else 0, @byte_without(text, index, offset) else 0)
}

// Returns the text with `current` in place of the `size` bytes at each start.
fn spliced(text: Str, starts: [Int], size: Size, current: Str) -> Text {
  var spliced = "", done = 0
  spliced.reserve(text.size + (current.size - size) * starts.size)
  for start in starts {
    spliced.add(text[done..start])
    spliced.add(current)
    done = start + size
  }

  spliced.add(text[done..])
  spliced
}
